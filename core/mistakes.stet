// Lists the mistakes that a stage found and put off.
//
// They're read from the tree that remains, so one that was dropped along the way is never listed.

import ./stage { Fault }
import ./tree { Branch, Expr, Failure, Node }
import ./walks { parts_of }

// Returns each once, ordered by its offset and then by where it first comes in the tree.
pub fn found_faults(remaining: [Node]) -> List<Fault> {
  claim every failure: Failure {
    (any fault in result { fault.failure == failure })
      == (failure is :found(_) and block_holds(remaining, failure))
  }

  var faults = Set<Fault>()
  add_block(edit faults, remaining)

  var list = faults.into_list()
  list.sort_by_int(fault => fault.offset)
  list
}

// Returns the failures in an expression that this stage found, once each and in order.
pub fn found_failures(expr: Expr) -> List<Failure> {
  claim every failure: Failure {
    result.has(failure) == (failure is :found(_) and holds(expr, failure))
  }

  var faults = Set<Fault>()
  add_expr(edit faults, expr, 0)
  faults.into_list().map(fault => fault.failure)
}

fn add_block(edit faults: Set<Fault>, block: [Node]) {
  claim every failure: Failure {
    is_collected(faults, old faults, failure, block_holds(block, failure))
  }

  for node in block { add_node(edit faults, node) }
}

fn add_node(edit faults: Set<Fault>, node: Node) {
  claim every failure: Failure {
    is_collected(faults, old faults, failure, node_holds(node, failure))
  }

  match node {
    :text(_) => {}
    :blank(blank) => add_expr(edit faults, blank.expr, blank.offset)
    :choice(choice) => {
      for at, branch in choice.branches {
        invariant every failure: Failure {
          is_collected(faults, old faults, failure, any i in 0..at {
            branch_holds(choice.branches[i], failure)
          })
        }

        add_expr(edit faults, branch.condition.expr, branch.condition.offset)
        add_block(edit faults, branch.body)
      }

      add_block(edit faults, choice.otherwise)
    }
    :for_each(for_each) => {
      add_expr(edit faults, for_each.source.expr, for_each.source.offset)
      add_block(edit faults, for_each.body)
    }
    :labeled_pass(pass) => add_block(edit faults, pass.body)
  }
}

// `offset` is that of the tag's whole expression.
fn add_expr(edit faults: Set<Fault>, expr: Expr, offset: Size) {
  claim every failure: Failure {
    is_collected(faults, old faults, failure, holds(expr, failure))
  }

  if expr is :failure(failure) and failure is :found(_) { faults.add(Fault { offset, failure }) }
  if expr is :labeled(labeled) {
    for at, found in labeled.found_failures {
      invariant every failure: Failure {
        is_collected(faults, old faults, failure, labeled.found_failures[..at].has(failure))
      }

      faults.add(Fault { offset, failure: found })
    }

    return
  }

  spec before = faults
  parts = parts_of(expr)
  for at, part in parts {
    invariant every failure: Failure {
      is_collected(faults, before, failure, any i in 0..at { holds(parts[i], failure) })
    }

    // allow(may-not-terminate): each call is on a part of the expression.
    add_expr(edit faults, part, offset)
  }
}

// The claims above are written in terms of these definitions.

// Whether a step did its job for one failure, which was to add it if it's there and was found.
spec fn is_collected(
  after: Set<Fault>,
  before: Set<Fault>,
  failure: Failure,
  is_there: Bool,
) -> Bool {
  lists(after, failure) == (lists(before, failure) or (is_there and failure is :found(_)))
}

spec fn lists(faults: Set<Fault>, failure: Failure) -> Bool {
  any offset: Size { faults.has(Fault { offset, failure }) }
}

// Whether the failure is anywhere in the expression.
pub spec fn holds(expr: Expr, failure: Failure) -> Bool {
  match expr {
    :known(_) | :name(_) => false
    :failure(held) => held == failure
    :list(items) => any item in items { holds(item, failure) }
    :record(fields) => any at in 0..fields.size { holds(fields.entry_list()[at].value, failure) }
    :negation(operand) => holds(operand, failure)
    :filtered(_, operand, arguments) => holds(operand, failure)
      or any argument in arguments { holds(argument, failure) }
    :lookup(left, right) | :junction(_, left, right) | :operation(_, left, right) =>
      holds(left, failure) or holds(right, failure)
    :sum(sum) => holds(sum.term, failure) or holds(sum.source, failure)
    :labeled(labeled) => holds(labeled.expr, failure)
  }
}

pub spec fn block_holds(block: [Node], failure: Failure) -> Bool {
  any node in block { node_holds(node, failure) }
}

pub spec fn node_holds(node: Node, failure: Failure) -> Bool {
  match node {
    :text(_) => false
    :blank(blank) => holds(blank.expr, failure)
    :choice(choice) => block_holds(choice.otherwise, failure)
      or any branch in choice.branches { branch_holds(branch, failure) }
    :for_each(for_each) =>
      holds(for_each.source.expr, failure) or block_holds(for_each.body, failure)
    :labeled_pass(pass) => block_holds(pass.body, failure)
  }
}

pub spec fn branch_holds(branch: Branch, failure: Failure) -> Bool {
  holds(branch.condition.expr, failure) or block_holds(branch.body, failure)
}

// Whether each failure in the expression came from one of the operands, or else counts as found.
pub spec fn hides_nothing(expr: Expr, operands: [Expr]) -> Bool {
  every failure: Failure {
    if holds(expr, failure) {
      failure is :found(_) or any operand in operands { holds(operand, failure) }
    }
  }
}
