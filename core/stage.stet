// Runs one stage: fills what's known into a tree, and returns the tree that remains.

import ./logic { as_condition }
import ./simplify { Scope, simplify }
import ./tree { Branch, Choice, Expr, Located, Node, add_text }
import ./value { Value }

// The template can't be filled, whatever the unknown names turn out to be.
pub data Fault { offset: Size, message: Text }

pub fn run(template: [Node], values: Map<Text, Value>) -> List<Node> fails Fault {
  scope = Map.of_pairs(values.map((name, value) => (name, Expr.known(value))))
  var out = List<Node>()
  fill_block(edit out, template, scope)
  out
}

fn fill_block(edit out: List<Node>, block: [Node], scope: Scope) fails Fault {
  for node in block {
    match node {
      :text(text) => add_text(edit out, text)
      :blank(blank) => fill_blank(edit out, blank, scope)
      :choice(choice) => fill_choice(edit out, choice, scope)
    }
  }
}

// Fills a block that an unknown name may yet cause to be skipped. Filling all at once wouldn't fail
// on a block that's skipped, so a fault is left in the block's place, for a later stage to reach.
fn fill_uncertain(block: [Node], scope: Scope) -> List<Node> {
  var out = List<Node>()
  fill_block(edit out, block, scope) catch fault { return failing_block(fault) }
  out
}

fn failing_block(fault: Fault) -> List<Node> {
  [:blank(Located { expr: :failure(fault.message), offset: fault.offset })]
}

fn fill_blank(edit out: List<Node>, blank: Located, scope: Scope) {
  expr = simplify(blank.expr, scope)
  if expr.first_failure() is some(message) { fail Fault { offset: blank.offset, message } }
  :known(value) = expr else return out.push(:blank(Located { expr, offset: blank.offset }))

  text = value.shown()
    else fail Fault { offset: blank.offset, message: "a blank can't show {value.kind()}" }
  add_text(edit out, text)
}

fn fill_choice(edit out: List<Node>, choice: Choice, scope: Scope) {
  var undecided = List<Branch>()
  for branch in choice.branches {
    expr = as_condition(simplify(branch.condition.expr, scope))
    offset = branch.condition.offset
    if expr is :failure(message) {
      return end_choice(edit out, undecided, failing_block(Fault { offset, message }), scope)
    }

    match expr.truth() {
      some(true) => return end_choice(edit out, undecided, branch.body, scope)
      some(false) => {}
      none => {
        body = fill_uncertain(branch.body, scope)
        undecided.push(Branch { condition: Located { expr, offset }, body })
      }
    }
  }

  end_choice(edit out, undecided, choice.otherwise, scope)
}

// `fallback` is the block that's taken if none of the undecided branches is.
fn end_choice(edit out: List<Node>, take undecided: List<Branch>, fallback: [Node], scope: Scope) {
  if undecided.is_empty() { return fill_block(edit out, fallback, scope) }
  out.push(:choice(Choice { branches: undecided, otherwise: fill_uncertain(fallback, scope) }))
}
