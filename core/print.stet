// Writes a tree as a template.

import ./escape { escape }
import ./print_expr { add_expr }
import ./tree { Expr, Node }
import ./value { max_nesting }

// Fails if the parser would refuse the result, as it may once values are inside its expressions.
pub fn print(block: [Node]) -> Text fails TooDeep {
  var out = ""
  for node in block {
    match node {
      :text(text) => out.add(escape(text))
      :blank(blank) => add_tag(edit out, `{{`, blank.expr, `}}`)
    }
  }

  out
}

fn add_tag(edit out: Text, opening: Str, expr: Expr, closing: Str) {
  if not expr.is_within(max_nesting) { fail TooDeep {} }
  out.add("{opening} ")
  add_expr(edit out, expr)
  out.add(" {closing}")
}
