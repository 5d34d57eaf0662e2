// Keeps a large value from being written into a remainder once for each tag that waits for it, as
// a table would be for each pass of an unrolled loop. Such values go in a loop of one pass around
// the whole remainder, which the next stage unrolls like any other:
//
//     {% for shared in [[{"gold": …}]] %}… {{ shared[0][tier].fig }} …{% endfor %}

import ../depth { is_block_within, is_within, max_nesting }
import ../names { add_names, unused_name }
import ../print_expr { add_expr }
import ../progress { is_plain }
import ../tree { Expr, Node }
import ../value { Origin }
import ./labels { opened }
import ./rewrite { OnePass, replace_in_block }
import ./sizes { is_small }
import ./survey { Step, Survey }

// Two expressions with the same identity are the same. A table that's put together anew in each
// pass has no origin, so it goes by how it's written.
type Identity = text(Frozen<Text>) | origin(Origin) | spelling(Text)

// Returns a block that gives the same text, or none if no large value is repeated. It fails if the
// block is too near a limit on nesting. `levels` is how deep the result's blocks may nest.
internal fn share_repeats(block: [Node], levels: Int = max_nesting) -> List<Node>? fails TooDeep {
  claim if is_plain(block) { succeeds and result is none }

  if block is [] | [:text(_)] { return none }
  var survey = Survey(), tally = Tally {}

  // One level is for the loop that will go around it all.
  survey.add_block(block, max_nesting - 1, (expr, _) => tally.look_at(expr))
  repeats = tally.movable_repeats(survey.variables)
  if repeats.is_empty() { return none }

  pass =
    OnePass.of_list(unused_name("shared", tally.names.union(survey.variables)), repeats.values())
  var body = copy block
  replace_in_block(edit body, expr => pass.item_at(try repeats.position(try identity_of(expr))))

  // Once its large parts are shared, a table can be recognized too.
  if tally.has_nested_tables and is_block_within(body, levels - 2) {
    // allow(may-not-terminate): `levels` counts down to 0.
    if share_repeats(body, levels - 1) is some(shared) { body = shared }
  }

  pass.loop_around(body)
}

// What's been found in a tree so far.
type Tally {
  names: Set<Text> = Set(),
  seen: Set<Identity> = Set(),
  repeats: Map<Identity, Expr> = Map(),
  has_nested_tables: Bool = false,
}
  // However many values there are, each is kept under its own identity.
  claim every identity, expr in @repeats { identity_of(expr) == identity }

// A table that may use a variable has to stay inside that variable's loop or sum.
fn Tally.movable_repeats(self, variables: Set<Text>) -> Map<Identity, Expr> {
  claim every identity, expr in result { identity_of(expr) == identity }

  @repeats.filter((_, expr) => {
    var names = Set<Text>()
    add_names(edit names, expr)
    not names.any(name => variables.has(name))
  })
}

fn Tally.look_at(edit self, expr: Expr) -> Step {
  match expr.bare() {
    :name(name) => {
      @names.add(name)
      return :skip
    }
    :known(_) | :list(_) | :record(_) => @add_value(expr)
    else => {}
  }

  // An unrolled sum's terms aren't a table, and would take long to spell.
  :enter_terms
}

fn Tally.add_value(edit self, expr: Expr) {
  if identity_of(expr) is some(identity) {
    if @seen.has(identity) and not @repeats.has(identity) { @repeats[identity] = expr }
    @seen.add(identity)
  } else if not is_small(expr.bare()) {
    @has_nested_tables = true
  }
}

// Returns none unless this is a large value or table that can be recognized.
fn identity_of(expr: Expr) -> Identity? {
  match expr.bare() {
    :known(_) if is_small(expr) => none
    :known(:text(text)) => :text(text)
    :known(:list(_, some(origin)) | :record(_, some(origin))) if origin is not :labeled(_) =>
      :origin(origin)
    :known(_) | :list(_) | :record(_) if is_flat_table(opened(expr)) => :spelling(spelling_of(expr))
    else => none
  }
}

// Whether it's large only because it has many entries. They have to be quick too, since a shared
// table is worked out even if no tag comes to use it.
fn is_flat_table(expr: Expr) -> Bool {
  are_entries_small = match expr {
    :list(items) => items.all(item => is_small(item))
    :record(fields) => fields.all((_, field) => is_small(field))
    else => false
  }

  are_entries_small and not is_small(expr) and is_within(expr, max_nesting)
}

fn spelling_of(expr: Expr) -> Text {
  var text = ""
  add_expr(edit text, expr)
  text
}

// Only equal texts have the same identity, or lists and records that were read at the same place or
// are written alike.
pub proof fn identities_differ(one: Expr, other: Expr) {
  claim if identity_of(one) is some(identity) and identity_of(other) == identity {
    match (one, other) {
      (:known(:text(a)), :known(:text(b))) => a.value == b.value
      (
        :known(:list(_, some(a)) | :record(_, some(a))),
        :known(:list(_, some(b)) | :record(_, some(b))),
      ) if a is not :labeled(_) => a == b
      else => spelling_of(one) == spelling_of(other)
    }
  }
}
