// Lists the mistakes that a stage found and put off.
//
// They're read from the tree that remains, so one that was dropped along the way is never listed.

import ./stage { Fault }
import ./tree { Expr, Node }

// Returns each once, ordered by its offset and then by where it first comes in the tree.
pub fn found_faults(remaining: [Node]) -> List<Fault> {
  var faults = Set<Fault>()
  add_block(edit faults, remaining)

  var list = faults.into_list()
  list.sort_by_int(fault => fault.offset)
  list
}

fn add_block(edit faults: Set<Fault>, block: [Node]) {
  for node in block { add_node(edit faults, node) }
}

fn add_node(edit faults: Set<Fault>, node: Node) {
  match node {
    :text(_) => {}
    :blank(blank) => add_expr(edit faults, blank.expr, blank.offset)
    :choice(choice) => {
      for branch in choice.branches {
        add_expr(edit faults, branch.condition.expr, branch.condition.offset)
        add_block(edit faults, branch.body)
      }

      add_block(edit faults, choice.otherwise)
    }
    :for_each(for_each) => {
      add_expr(edit faults, for_each.source.expr, for_each.source.offset)
      add_block(edit faults, for_each.body)
    }
  }
}

// `offset` is that of the tag's whole expression.
fn add_expr(edit faults: Set<Fault>, expr: Expr, offset: Size) {
  if expr is :failure(failure) and failure is :found(_) { faults.add(Fault { offset, failure }) }

  // allow(may-not-terminate): each call is on a part of the expression.
  for part in expr.parts() { add_expr(edit faults, part, offset) }
}
