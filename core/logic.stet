// Simplifies `not`, `and` and `or`, whose operands have already been simplified.
//
// Either side can settle an `and` or an `or`, even if the other side fails. If the left side went
// first, as in most languages, `customer.vip and false` would have to wait for `customer`, in case
// it had no such field.

import ./tree { Connective, Expr }

pub fn negate(operand: Expr) -> Expr {
  claim every later: Outcomes { verdict(result, later) == opposite(verdict(operand, later)) }

  if operand.truth() is some(flag) { return :known(:bool(not flag)) }
  if operand is :failure(_) { return operand }
  :negation(Frozen.of(as_condition(operand)))
}

pub fn connect(connective: Connective, left: Expr, right: Expr) -> Expr {
  claim every later: Outcomes {
    verdict(result, later) == joined(connective, verdict(left, later), verdict(right, later))
  }

  settling = connective.settled_by
  if left.truth() == settling or right.truth() == settling { return :known(:bool(settling)) }
  if left.truth() is not none { return as_bool(right) }
  if right.truth() is not none { return as_bool(left) }
  if left is :failure(_) and right is :failure(_) { return left }
  :junction(connective, Frozen.of(as_condition(left)), Frozen.of(as_condition(right)))
}

// Where only its truth matters, `not not x` is just x.
pub fn as_condition(expr: Expr) -> Expr {
  claim every later: Outcomes { verdict(result, later) == verdict(expr, later) }

  if expr is :negation(:negation(inner)) { inner } else { expr }
}

// `x and true` is true or false whatever x holds, so it can't be replaced by a plain x.
fn as_bool(expr: Expr) -> Expr {
  claim every later: Outcomes { verdict(result, later) == verdict(expr, later) }

  match expr {
    :negation(_) | :junction(_, _, _) => expr
    :operation(operator, _, _) if operator.is_comparison => expr
    else => negate(negate(expr))
  }
}

// The claims above are written in terms of these definitions.

pub type Verdict = yes | no | mistake

// One way for a condition's unknown parts to turn out. Those in neither list are mistakes.
pub data Outcomes { holding: List<Expr>, not_holding: List<Expr> }

pub spec fn verdict(expr: Expr, later: Outcomes) -> Verdict {
  match expr {
    :negation(operand) => opposite(verdict(operand, later))
    :junction(connective, left, right) =>
      joined(connective, verdict(left, later), verdict(right, later))
    :failure(_) => :mistake
    :known(:bool(flag)) => if flag { :yes } else { :no }
    :known(_) | :list(_) | :record(_) => if expr.truth() == true { :yes } else { :no }
    _ if later.holding.any(part => identical(part, expr)) => :yes
    _ if later.not_holding.any(part => identical(part, expr)) => :no
    else => :mistake
  }
}

pub spec fn opposite(operand: Verdict) -> Verdict {
  match operand {
    :yes => :no
    :no => :yes
    :mistake => :mistake
  }
}

pub spec fn joined(connective: Connective, left: Verdict, right: Verdict) -> Verdict {
  match (connective, left, right) {
    (:both, :yes, :yes) | (:either, :yes, _) | (:either, _, :yes) => :yes
    (:either, :no, :no) | (:both, :no, _) | (:both, _, :no) => :no
    else => :mistake
  }
}
