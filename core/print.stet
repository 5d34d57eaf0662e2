// Writes a tree as a template.

import ./depth { is_within, max_nesting }
import ./escape { escape, reading }
import ./meaning { World }
import ./once/layouts { Layout, layouts_for }
import ./output { output }
import ./print_expr { add_expr, for_clause }
import ./progress { is_plain }
import ./tree { Choice, Expr, Loop, Node }

// Fails if the parser would refuse the result, as it may once values are inside its expressions.
pub fn print(block: [Node]) -> Text fails TooDeep {
  claim if is_plain(block) {
    succeeds
      and reading(result) is not none
      and every world: World { output(block, world) == reading(result) }
  }

  for layout in layouts_for(block) {
    return written(block, layout) catch TooDeep(_) { continue }
  }

  fail TooDeep {}
}

fn written(block: [Node], layout: Layout) -> Text fails TooDeep {
  claim if is_plain(block) and layout.binding is none {
    succeeds
      and reading(result) is not none
      and every world: World { output(block, world) == reading(result) }
  }

  var out = ""
  if layout.apply(block) is some(changed) {
    add_block(edit out, changed)
  } else {
    add_block(edit out, block)
  }

  out
}

fn add_block(edit out: Text, block: [Node]) {
  claim if block.size == 0 { succeeds and out == old out }
  claim if block is [:text(text)] { succeeds and is_escaped_onto(old out, out, text) }

  for node in block { add_node(edit out, node) }
}

fn add_node(edit out: Text, node: Node) {
  // Text is always escaped, wherever it is in the tree.
  claim if node is :text(text) { succeeds and is_escaped_onto(old out, out, text) }

  match node {
    :text(text) => out.add(escape(text))
    :blank(blank) => add_tag(edit out, `{{`, blank.expr, `}}`)
    :choice(choice) => add_choice(edit out, choice)
    :for_each(for_each) => add_loop(edit out, for_each)
    :labeled_pass(pass) => add_block(edit out, pass.body)
  }
}

fn add_choice(edit out: Text, choice: Choice) {
  for at, branch in choice.branches {
    add_tag(edit out, if at == 0 { `{% if` } else { `{% elif` }, branch.condition.expr, `%}`)
    add_block(edit out, branch.body)
  }

  if not choice.otherwise.is_empty() { out.add(`{% else %}`) }
  add_block(edit out, choice.otherwise)
  out.add(`{% endif %}`)
}

fn add_loop(edit out: Text, for_each: Loop) {
  add_tag(edit out, "\{% {for_clause(for_each.variables)}", for_each.source.expr, `%}`)
  add_block(edit out, for_each.body)
  out.add(`{% endfor %}`)
}

fn add_tag(edit out: Text, opening: Str, expr: Expr, closing: Str) {
  if not is_within(expr, max_nesting) { fail TooDeep {} }
  out.add("{opening} ")
  add_expr(edit out, expr)
  out.add(" {closing}")
}

spec fn is_escaped_onto(before: [u8], after: [u8], text: [u8]) -> Bool {
  before.is_prefix_of(after) and reading(after[before.size..]) is some(shown) and shown == text
}
