// What it means for a stage to leave nothing undone. Only claims use this module.

import ./gaps { is_gap }
import ./tree { Expr, Node }

// Whether there's nothing left to work out. A list or a record like this has a failure or a gap
// inside it, since otherwise it would be a known value.
pub spec fn is_finished(expr: Expr) -> Bool {
  match expr {
    :known(_) | :failure(_) => true
    :list(items) => (every item in items { is_finished(item) })
      and any item in items { item is not :known(_) }
    :record(fields) => (every at in 0..fields.size { is_finished(fields.entry_list()[at].value) })
      and any at in 0..fields.size { fields.entry_list()[at].value is not :known(_) }
    :lookup(whole, key) => is_gap(expr) and is_finished(whole) and is_finished(key)
    :labeled(labeled) => is_finished(labeled.expr)
    else => false
  }
}

// Whether the block is a final text.
pub spec fn is_plain(block: [Node]) -> Bool {
  block.size == 0 or (block.size == 1 and block[0] is :text(_))
}
