// Runs one stage: fills what's known into a tree, and returns the tree that remains.

import ./tree { Expr, Located, Node, add_text }
import ./value { Value }

// The template can't be filled, whatever the unknown names turn out to be.
pub data Fault { offset: Size, message: Text }

pub fn run(template: [Node], values: Map<Text, Value>) -> List<Node> fails Fault {
  var out = List<Node>()
  for node in template {
    match node {
      :text(text) => add_text(edit out, text)
      :blank(blank) => fill_blank(edit out, blank, values)
    }
  }

  out
}

fn fill_blank(edit out: List<Node>, blank: Located, values: Map<Text, Value>) {
  value = match blank.expr {
    :known(value) => value
    :name(name) => values.get(name) else return out.push(:blank(blank))
  }

  text = value.shown()
    else fail Fault { offset: blank.offset, message: "a blank can't show {value.kind()}" }
  add_text(edit out, text)
}
