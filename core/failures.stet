// Finds a failure that a simplified expression is certain to give, whatever the unknown names are.

import ./gaps { gap_failure, is_gap }
import ./meaning { World, has_mistake, meaning }
import ./mistakes { holds }
import ./progress { is_finished }
import ./tree { Expr, Failure }
import ./walks { parts_of }

// Returns a failure that's certain if all of this simplified expression is used.
pub fn first_failure(expr: Expr) -> Failure? {
  claim if result is not none {
    expr.bare() is :failure(_) | :list(_) | :record(_) or is_gap(expr)
  }

  claim if expr is :failure(_) { result is not none }
  claim if result is not none {
    every later: World { has_mistake(meaning(expr, later)) }
  }

  claim if is_finished(expr) and expr is not :known(_) { result is not none }
  claim if result is some(failure) { failure is :found(_) or holds(expr, failure) }

  if expr is :failure(failure) { return failure }
  if expr is :labeled(labeled) { return labeled.first_failure }
  if expr is :lookup(_, _) { return gap_failure(expr) }
  if expr is not :list(_) | :record(_) { return none }
  first_failure_in(parts_of(expr))
}

pub fn first_failure_in(parts: [Expr]) -> Failure? {
  claim if result is some(failure) {
    any part in parts {
      (failure is :found(_) or holds(part, failure))
        and every later: World { has_mistake(meaning(part, later)) }
    }
  }

  claim if any part in parts { is_finished(part) and part is not :known(_) } { result is not none }

  for part in parts {
    // allow(may-not-terminate): each call is on a part of the expression.
    if first_failure(part) is some(failure) { return failure }
  }

  none
}
