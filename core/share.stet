// Keeps a large value from being written into a remainder once for each tag that waits for it, as
// a table would be for each pass of an unrolled loop. Such values go in a loop of one pass around
// the whole remainder, which the next stage unrolls like any other:
//
//     {% for shared in [[{"gold": …}]] %}… {{ shared[0][tier].fig }} …{% endfor %}

import ./bindings { item_of, loop_of_one }
import ./names { add_variables, unused_name }
import ./progress { is_plain }
import ./tree { Expr, Node, list_of, map_exprs }
import ./value { Origin, Value, max_nesting }

// Two values with the same identity are the same.
type Identity = text(Frozen<Text>) | origin(Origin)

// Returns a block that gives the same text, or none if no large value is repeated. It fails if the
// block is too near a limit on nesting.
pub fn share_repeats(block: [Node]) -> List<Node>? fails TooDeep {
  claim if succeeds and is_plain(block) { result is none }

  if block is [] | [:text(_)] { return none }
  var survey = Survey {}
  survey.add_block(block)
  if survey.repeats.is_empty() { return none }

  sharing = Sharing { variable: unused_name("shared", survey.names), places: survey.places }
  var body = copy block
  map_exprs(edit body, expr => sharing.rewritten(expr))
  [loop_of_one(sharing.variable, list_of(survey.repeats), body)]
}

// What's been found in a tree so far.
type Survey {
  // These include the variables of loops and sums.
  names: Set<Text> = Set(),
  seen: Set<Identity> = Set(),
  repeats: List<Expr> = [],
  // Where each value is in `repeats`.
  places: Map<Identity, Int> = Map(),
}
  // However many values there are, each one's place holds a value with its identity.
  claim every identity, place in @places {
    0 <= place < @repeats.size and identity_of(@repeats[place]) == identity
  }

fn Survey.add_block(edit self, block: [Node]) fails TooDeep {
  max_depth max_nesting  // The first call stands for the loop that will go around it all.

  for node in block {
    match node {
      :text(_) => {}
      :blank(blank) => @add_expr(blank.expr)
      :choice(choice) => {
        for branch in choice.branches {
          @add_expr(branch.condition.expr)
          @add_block(branch.body)
        }

        @add_block(choice.otherwise)
      }
      :for_each(for_each) => {
        add_variables(edit @names, for_each.variables)
        @add_expr(for_each.source.expr)
        @add_block(for_each.body)
      }
      :naming(naming) => @add_block(naming.body)
    }
  }
}

fn Survey.add_expr(edit self, expr: Expr) fails TooDeep {
  max_depth max_nesting

  if expr.bare() is :name(name) { @names.add(name) }
  if expr.bare() is :sum(sum) { add_variables(edit @names, sum.variables) }
  if identity_of(expr) is some(identity) {
    if @seen.has(identity) and not @places.has(identity) {
      @places[identity] = @repeats.size
      @repeats.push(expr)
    }

    @seen.add(identity)
  }

  for part in expr.opened().parts() { @add_expr(part) }
}

// The variable that holds the repeated values, and the index of each in it.
type Sharing { variable: Text, places: Map<Identity, Int> }

fn Sharing.rewritten(self, expr: Expr) -> Expr {
  if identity_of(expr) is some(identity) and @places.get(identity) is some(place) {
    return item_of(@variable, place)
  }

  // allow(may-not-terminate): each call is on a part of the expression.
  expr.opened().map_parts(part => @rewritten(part))
}

// Returns none unless this is a large value that can be recognized.
fn identity_of(expr: Expr) -> Identity? {
  :known(value) = expr else return none
  if not value.is_large() { return none }
  match value {
    :text(text) => :text(text)
    :list(_, :named(_)) | :record(_, :named(_)) => none
    :list(_, origin) | :record(_, origin) => :origin(try origin)
    :null | :bool(_) | :number(_) => none
  }
}

// Only equal texts have the same identity, or lists and records that were read at the same place.
pub proof fn identities_differ(one: Value, other: Value) {
  claim if identity_of(:known(one)) is some(identity) and identity_of(:known(other)) == identity {
    match (one, other) {
      (:text(a), :text(b)) => a.value == b.value
      (:list(_, some(a)) | :record(_, some(a)), :list(_, some(b)) | :record(_, some(b))) => a == b
      else => false
    }
  }
}
