// Works out as much of `operand | default(fallback)` as the known values allow.

import ./gaps { gap_failure, is_index, waiting_default }
import ./scope { Scope }
import ./simplify { simplify }
import ./tree { Expr, Failure }

// What's known about an operand. Null counts as lacking.
type Presence = there | lacking | unknown

pub fn simplify_default(operand: Expr, fallback: Expr, scope: Scope) -> Expr {
  first = simplify(operand, scope)
  presence = presence_of(first) catch failure { return :failure(failure) }
  match presence {
    :there => first
    :lacking => simplify(fallback, scope)
    :unknown => waiting_default(first, simplify(fallback, scope))
  }
}

// A name that hasn't been given is unknown, and not lacking, since a later stage may give it.
fn presence_of(operand: Expr) -> Presence fails Failure {
  match operand {
    :failure(failure) => fail failure
    :known(:null) => :lacking
    :known(_) | :list(_) | :record(_) => :there
    _ if gap_failure(operand) is not none and has_known_keys(operand) => :lacking
    else => :unknown
  }
}

// A gap's keys find nothing whatever they are, but a mistake in one mustn't be hidden.
fn has_known_keys(gap: Expr) -> Bool fails Failure {
  :lookup(whole, key) = gap else return true
  are_others_known = has_known_keys(whole)
  if key.first_failure() is some(failure) { fail failure }
  :known(value) = key.value else return false
  if value is :text(_) or (value is :number(number) and is_index(number)) {
    return are_others_known
  }

  fail Failure.found("a key has to be text, or an index with no fraction or exponent")
}
