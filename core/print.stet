// Writes a tree as a template.

import json
import ./escape { escape }
import ./tree { Expr, Node }

pub fn print(block: [Node]) -> Text {
  var out = ""
  for node in block {
    match node {
      :text(text) => out.add(escape(text))
      :blank(blank) => add_tag(edit out, `{{`, blank.expr, `}}`)
    }
  }

  out
}

fn add_tag(edit out: Text, opening: Str, expr: Expr, closing: Str) {
  out.add("{opening} ")
  match expr {
    :known(value) => out.add(json.quote(value.shown() else panic("a literal is text")))
    :name(name) => out.add(name)
  }

  out.add(" {closing}")
}
