// Runs one stage: fills what's known into a tree, and returns the tree that remains.

import ./simplify { Scope, simplify }
import ./tree { Expr, Located, Node, add_text }
import ./value { Value }

// The template can't be filled, whatever the unknown names turn out to be.
pub data Fault { offset: Size, message: Text }

pub fn run(template: [Node], values: Map<Text, Value>) -> List<Node> fails Fault {
  scope = Map.of_pairs(values.map((name, value) => (name, Expr.known(value))))
  var out = List<Node>()
  for node in template {
    match node {
      :text(text) => add_text(edit out, text)
      :blank(blank) => fill_blank(edit out, blank, scope)
    }
  }

  out
}

fn fill_blank(edit out: List<Node>, blank: Located, scope: Scope) {
  expr = simplify(blank.expr, scope)
  if expr.first_failure() is some(message) { fail Fault { offset: blank.offset, message } }
  :known(value) = expr else return out.push(:blank(Located { expr, offset: blank.offset }))

  text = value.shown()
    else fail Fault { offset: blank.offset, message: "a blank can't show {value.kind()}" }
  add_text(edit out, text)
}
