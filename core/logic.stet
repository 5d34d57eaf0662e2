// Simplifies `not`, `and` and `or`, whose operands have already been simplified.
//
// Either side can settle an `and` or an `or`, even if the other side fails. If the left side went
// first, as in most languages, `customer.vip and false` would have to wait for `customer`, in case
// it had no such field.

import ./gaps { close_gaps }
import ./meaning { World, flag, joined, meaning, opposite, truth }
import ./mistakes { hides_nothing }
import ./names { mentions }
import ./progress { is_finished }
import ./tree { Connective, Expr }

pub fn negate(operand: Expr) -> Expr {
  claim every later: World {
    identical(meaning(result, later), flag(opposite(truth(meaning(operand, later)))))
  }

  claim if is_finished(operand) { is_finished(result) }
  claim every name: Text {
    if mentions(result, name) { mentions(operand, name) }
  }

  claim hides_nothing(result, [operand])

  if operand.truth() is some(holds) { return :known(:bool(not holds)) }
  condition = as_condition(operand)
  if condition is :failure(_) { condition } else { :negation(Frozen.of(condition)) }
}

pub fn connect(connective: Connective, left: Expr, right: Expr) -> Expr {
  claim every later: World {
    identical(
      meaning(result, later),
      flag(joined(connective, truth(meaning(left, later)), truth(meaning(right, later)))),
    )
  }

  claim if is_finished(left) and is_finished(right) { is_finished(result) }
  claim every name: Text {
    if mentions(result, name) { mentions(left, name) or mentions(right, name) }
  }

  claim hides_nothing(result, [left, right])

  settling = connective.settled_by
  if left.truth() == settling or right.truth() == settling { return :known(:bool(settling)) }
  if left.truth() is not none { return as_bool(right) }
  if right.truth() is not none { return as_bool(left) }

  (first, second) = (as_condition(left), as_condition(right))
  if first is :failure(_) and second is :failure(_) { return first }
  :junction(connective, Frozen.of(first), Frozen.of(second))
}

// Where only its truth matters, `not not x` is just x, and a list's or a record's parts aren't
// used.
pub fn as_condition(expr: Expr) -> Expr {
  claim every later: World { truth(meaning(result, later)) == truth(meaning(expr, later)) }
  claim if is_finished(expr) { is_finished(result) }
  claim every name: Text {
    if mentions(result, name) { mentions(expr, name) }
  }

  claim hides_nothing(result, [expr])

  match expr {
    :negation(:negation(inner)) => inner
    :known(_) | :list(_) | :record(_) => expr
    else => close_gaps(expr)
  }
}

// `x and true` is true or false whatever x holds, so it can't be replaced by a plain x.
fn as_bool(expr: Expr) -> Expr {
  claim every later: World {
    identical(meaning(result, later), flag(truth(meaning(expr, later))))
  }

  claim if is_finished(expr) { is_finished(result) }
  claim every name: Text {
    if mentions(result, name) { mentions(expr, name) }
  }

  claim hides_nothing(result, [expr])

  match expr.bare() {
    :negation(_) | :junction(_, _, _) => expr
    :operation(operator, _, _) if operator.level == :comparison => expr
    else => negate(negate(expr))
  }
}
