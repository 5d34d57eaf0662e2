// Keeps a large value from being written into a remainder once for each tag that waits for it, as
// a table would be for each pass of an unrolled loop. Such values go in a loop of one pass around
// the whole remainder, which the next stage unrolls like any other:
//
//     {% for shared in [[{"gold": …}]] %}… {{ shared[0][tier].fig }} …{% endfor %}

import ../depth { is_block_within, is_within, max_nesting }
import ../names { add_names, add_variables, unused_name }
import ../print_expr { add_expr }
import ../progress { is_plain }
import ../tree { Expr, Node, list_of }
import ../value { Origin }
import ../walks { map_exprs, map_parts, parts_of }
import ./bindings { item_of, loop_of_one }
import ./sizes { is_small }

// Two expressions with the same identity are the same. A table that's put together anew in each
// pass has no origin, so it goes by how it's written.
type Identity = text(Frozen<Text>) | origin(Origin) | spelling(Text)

// Returns a block that gives the same text, or none if no large value is repeated. It fails if the
// block is too near a limit on nesting. `levels` is how deep the result's blocks may nest.
pub fn share_repeats(block: [Node], levels: Int = max_nesting) -> List<Node>? fails TooDeep {
  claim if succeeds and is_plain(block) { result is none }

  if block is [] | [:text(_)] { return none }
  var survey = Survey {}
  survey.add_block(block)
  repeats = survey.movable_repeats()
  if repeats.is_empty() { return none }

  var taken = copy survey.names
  taken.add_all(survey.variables)
  variable = unused_name("shared", taken)
  var body = copy block
  map_exprs(edit body, expr => rewritten(expr, variable, repeats))

  // Once its large parts are shared, a table can be recognized too.
  if survey.has_nested_tables and is_block_within(body, levels - 2) {
    // allow(may-not-terminate): `levels` counts down to 0.
    if share_repeats(body, levels - 1) is some(shared) { body = shared }
  }

  [loop_of_one(variable, list_of(repeats.values()), body)]
}

// What's been found in a tree so far.
type Survey {
  names: Set<Text> = Set(),
  // Those of loops and sums.
  variables: Set<Text> = Set(),
  seen: Set<Identity> = Set(),
  repeats: Map<Identity, Expr> = Map(),
  has_nested_tables: Bool = false,
}
  // However many values there are, each is kept under its own identity.
  claim every identity, expr in @repeats { identity_of(expr) == identity }

// A table that may use a variable has to stay inside that variable's loop or sum.
fn Survey.movable_repeats(self) -> Map<Identity, Expr> {
  claim every identity, expr in result { identity_of(expr) == identity }

  @repeats.filter((_, expr) => {
    var names = Set<Text>()
    add_names(edit names, expr)
    not names.any(name => @variables.has(name))
  })
}

fn Survey.add_block(edit self, block: [Node]) fails TooDeep {
  max_depth max_nesting  // The first call stands for the loop that will go around it all.

  for node in block {
    match node {
      :text(_) => {}
      :blank(blank) => @add_expr(blank.expr)
      :choice(choice) => {
        for branch in choice.branches {
          @add_expr(branch.condition.expr)
          @add_block(branch.body)
        }

        @add_block(choice.otherwise)
      }
      :for_each(for_each) => {
        add_variables(edit @variables, for_each.variables)
        @add_expr(for_each.source.expr)
        @add_block(for_each.body)
      }
      :labeled_pass(pass) => @add_block(pass.body)
    }
  }
}

fn Survey.add_expr(edit self, expr: Expr) fails TooDeep {
  max_depth max_nesting

  if expr.bare() is :sum(sum) { add_variables(edit @variables, sum.variables) }
  match expr.bare() {
    :name(name) => @names.add(name)
    :known(_) | :list(_) | :record(_) => {
      @add_value(expr)
      for part in parts_of(expr.opened()) { @add_expr(part) }
    }
    // An unrolled sum's terms aren't a table, and would take long to spell.
    :sum(sum) if sum.source is :list(terms) => {
      @add_expr(sum.term)
      for term in terms { @add_expr(term) }
    }
    else => for part in parts_of(expr.bare()) { @add_expr(part) }
  }
}

fn Survey.add_value(edit self, expr: Expr) {
  if identity_of(expr) is some(identity) {
    if @seen.has(identity) and not @repeats.has(identity) { @repeats[identity] = expr }
    @seen.add(identity)
  } else if not is_small(expr.bare()) {
    @has_nested_tables = true
  }
}

// `variable` holds the repeats, in order.
fn rewritten(expr: Expr, variable: Str, repeats: Map<Identity, Expr>) -> Expr {
  if identity_of(expr) is some(identity) and repeats.position(identity) is some(place) {
    return item_of(variable, place)
  }

  // allow(may-not-terminate): each call is on a part of the expression.
  map_parts(expr.opened(), part => rewritten(part, variable, repeats))
}

// Returns none unless this is a large value or table that can be recognized.
fn identity_of(expr: Expr) -> Identity? {
  match expr.bare() {
    :known(_) if is_small(expr) => none
    :known(:text(text)) => :text(text)
    :known(:list(_, some(origin)) | :record(_, some(origin))) if origin is not :labeled(_) =>
      :origin(origin)
    :known(_) | :list(_) | :record(_) if is_flat_table(expr.opened()) =>
      :spelling(spelling_of(expr))
    else => none
  }
}

// Whether it's large only because it has many entries. They have to be quick too, since a shared
// table is worked out even if no tag comes to use it.
fn is_flat_table(expr: Expr) -> Bool {
  are_entries_small = match expr {
    :list(items) => items.all(item => is_small(item))
    :record(fields) => fields.all((_, field) => is_small(field))
    else => false
  }

  are_entries_small and not is_small(expr) and is_within(expr, max_nesting)
}

fn spelling_of(expr: Expr) -> Text {
  var text = ""
  add_expr(edit text, expr)
  text
}

// Only equal texts have the same identity, or lists and records that were read at the same place or
// are written alike.
pub proof fn identities_differ(one: Expr, other: Expr) {
  claim if identity_of(one) is some(identity) and identity_of(other) == identity {
    match (one, other) {
      (:known(:text(a)), :known(:text(b))) => a.value == b.value
      (
        :known(:list(_, some(a)) | :record(_, some(a))),
        :known(:list(_, some(b)) | :record(_, some(b))),
      ) if a is not :labeled(_) => a == b
      else => spelling_of(one) == spelling_of(other)
    }
  }
}
