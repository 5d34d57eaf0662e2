// The limit on nesting, and the checks against it.

import ./tree { Expr, Node }
import ./value { Value }
import ./walks { parts_of }

// How deep values, expressions and blocks may each nest. The code that walks them is recursive, so
// without a limit, input could overflow the stack.
pub const max_nesting = 100

// Whether the expression has at most this many levels, counting those of the values in it.
pub fn is_within(expr: Expr, levels: Int) -> Bool {
  if expr is :known(value) { return is_value_within(value, levels) }

  // allow(may-not-terminate): `levels` counts down to 0.
  levels > 0 and parts_of(expr.bare()).all(part => is_within(part, levels - 1))
}

// Whether the value has at most this many levels. One with nothing inside it has one.
fn is_value_within(value: Value, levels: Int) -> Bool {
  levels > 0 and match value {
    :list(items, _) => items.all(item => is_value_within(item, levels - 1))
    :record(fields, _) => fields.all((_, field) => is_value_within(field, levels - 1))
    :null | :bool(_) | :number(_) | :text(_) => true
  }
}

// Whether the blocks in this one nest at most this deep.
pub fn is_block_within(block: [Node], levels: Int) -> Bool {
  levels >= 0 and block.all(node => match node {
    :text(_) | :blank(_) => true
    :choice(choice) => is_block_within(choice.otherwise, levels - 1)
      and choice.branches.all(branch => is_block_within(branch.body, levels - 1))
    :for_each(for_each) => is_block_within(for_each.body, levels - 1)
    :labeled_pass(pass) => is_block_within(pass.body, levels)
  })
}
