// Runs one stage: fills what's known into a tree, and returns the tree that remains.

import ./logic { as_condition }
import ./scope { Scope }
import ./simplify { simplify }
import ./tree { Branch, Choice, Expr, Located, Loop, Node, add_text }
import ./value { Value }

// The template can't be filled, whatever the unknown names turn out to be.
pub data Fault { offset: Size, message: Text }

pub fn run(template: [Node], take values: Map<Text, Value>) -> List<Node> fails Fault {
  var out = List<Node>()
  fill_block(edit out, template, Scope.new(values))
  out
}

fn fill_block(edit out: List<Node>, block: [Node], scope: Scope) fails Fault {
  for node in block {
    match node {
      :text(text) => add_text(edit out, text)
      :blank(blank) => fill_blank(edit out, blank, scope)
      // allow(may-not-terminate): each call is on an inner block, and the parser limits their depth.
      :choice(choice) => fill_choice(edit out, choice, scope)
      :for_each(for_each) => fill_loop(edit out, for_each, scope)
    }
  }
}

// Fills a block that an unknown name may yet cause to be skipped. Filling all at once wouldn't fail
// on a block that's skipped, so a fault is left in the block's place, for a later stage to reach.
fn fill_uncertain(block: [Node], scope: Scope) -> List<Node> {
  var out = List<Node>()
  fill_block(edit out, block, scope) catch fault { return failing_block(fault) }
  out
}

fn failing_block(fault: Fault) -> List<Node> {
  [:blank(Located { expr: :failure(fault.message), offset: fault.offset })]
}

fn fill_blank(edit out: List<Node>, blank: Located, scope: Scope) {
  expr = simplify(blank.expr, scope)
  if expr.first_failure() is some(message) { fail Fault { offset: blank.offset, message } }
  :known(value) = expr else return out.push(:blank(Located { expr, offset: blank.offset }))

  text = value.shown()
    else fail Fault { offset: blank.offset, message: "a blank can't show {value.kind()}" }
  add_text(edit out, text)
}

fn fill_choice(edit out: List<Node>, choice: Choice, scope: Scope) {
  var undecided = List<Branch>()
  for branch in choice.branches {
    expr = as_condition(simplify(branch.condition.expr, scope))
    offset = branch.condition.offset
    if expr is :failure(message) {
      return end_choice(edit out, undecided, failing_block(Fault { offset, message }), scope)
    }

    match expr.truth() {
      some(true) => return end_choice(edit out, undecided, branch.body, scope)
      some(false) => {}
      none => {
        body = fill_uncertain(branch.body, scope)
        undecided.push(Branch { condition: Located { expr, offset }, body })
      }
    }
  }

  end_choice(edit out, undecided, choice.otherwise, scope)
}

// `fallback` is the block that's taken if none of the undecided branches is.
fn end_choice(edit out: List<Node>, take undecided: List<Branch>, fallback: [Node], scope: Scope) {
  if undecided.is_empty() { return fill_block(edit out, fallback, scope) }
  out.push(:choice(Choice { branches: undecided, otherwise: fill_uncertain(fallback, scope) }))
}

fn fill_loop(edit out: List<Node>, for_each: Loop, scope: Scope) {
  source = Located { expr: simplify(for_each.source.expr, scope), offset: for_each.source.offset }
  var inner = copy scope

  entries = entries_of(source) else {
    (key, item) = inner.enter_kept_loop(for_each)
    body = fill_uncertain(for_each.body, inner)  // The list may turn out to be empty.
    return out.push(:for_each(Loop { key, item, source, body }))
  }

  for (key, item) in take entries {
    if for_each.key is some(variable) { inner.bind(variable, :known(key)) }
    inner.bind(for_each.item, item)
    fill_block(edit out, for_each.body, inner)
  }
}

// Returns the key and the item for each pass of a loop, or none if the passes aren't known yet. The
// items themselves needn't be known.
fn entries_of(source: Located) -> List<(Value, Expr)>? fails Fault {
  offset = source.offset
  match source.expr {
    :known(:list(items)) => numbered(items.map(item => Expr.known(item)))
    :list(items) => numbered(items)
    :known(:record(fields)) => fields.map((name, field) => (Value.of_text(name), Expr.known(field)))
    :record(fields) => fields.map((name, field) => (Value.of_text(name), field))
    :known(other) => fail Fault { offset, message: "can't loop over {other.kind()}" }
    :failure(message) => fail Fault { offset, message }
    else => none
  }
}

fn numbered(items: [Expr]) -> List<(Value, Expr)> {
  List.filled_by(items.size, at => (Value.of_int(at), items[at]))
}
