// Works out as much of `operand | default(fallback)` as the known values allow.

import ./failures { first_failure }
import ./gaps { gap_failure, is_gap, is_index, waiting_default }
import ./meaning { World, filtered, meaning }
import ./mistakes { holds }
import ./progress { is_finished }
import ./scope { Scope }
import ./simplify { simplify }
import ./tree { Expr, Failure }

// What's known about an operand. Null counts as lacking.
type Presence = there | lacking | unknown

pub fn simplify_default(operand: Expr, fallback: Expr, scope: Scope) -> Expr {
  claim every later: World {
    world = scope.world(later)
    identical(
      meaning(result, later),
      filtered(:default, meaning(operand, world), [meaning(fallback, world)]),
    )
  }

  claim if scope.settles(operand) and scope.settles(fallback) { is_finished(result) }
  claim scope.can_give_all(result)
  claim every failure: Failure {
    if holds(result, failure) {
      holds(operand, failure) or holds(fallback, failure) or scope.can_add(failure)
    }
  }

  // allow(may-not-terminate): each call is on a part of the expression.
  first = simplify(operand, scope)
  presence = presence_of(first) catch failure { return :failure(failure) }
  match presence {
    :there => first
    :lacking => simplify(fallback, scope)
    :unknown => waiting_default(first, simplify(fallback, scope))
  }
}

// A name that hasn't been given is unknown, and not lacking, since a later stage may give it.
fn presence_of(operand: Expr) -> Presence fails Failure {
  claim every later: World {
    datum = meaning(operand, later)
    if fails {
      datum is :mistake
    } else {
      result == :unknown or (result == :lacking) == (datum is :absent | :simple(:null))
    }
  }

  claim if succeeds and is_finished(operand) { result != :unknown }
  claim if fails Failure(failure) { failure is :found(_) or holds(operand, failure) }

  match operand.bare() {
    :failure(failure) => fail failure
    :known(:null) => :lacking
    :known(_) | :list(_) | :record(_) => :there
    _ if gap_failure(operand) is not none and has_known_keys(operand) => :lacking
    else => :unknown
  }
}

// A gap's keys find nothing whatever they are, but a mistake in one mustn't be hidden.
fn has_known_keys(gap: Expr) -> Bool fails Failure {
  claim if is_gap(gap) {
    every later: World {
      if fails {
        meaning(gap, later) is :mistake
      } else {
        not result or meaning(gap, later) is :absent
      }
    }
  }

  claim if gap.bare() is not :lookup(_, _) { succeeds and result }
  claim if succeeds and is_finished(gap) { result }
  claim if fails Failure(failure) { failure is :found(_) or holds(gap, failure) }

  :lookup(whole, key) = gap.bare() else return true
  are_others_known = has_known_keys(whole)
  if first_failure(key) is some(failure) { fail failure }
  :known(value) = key.value else return false
  if value is :text(_) or (value is :number(number) and is_index(number)) {
    return are_others_known
  }

  fail Failure.found("a key has to be text, or an index with no fraction or exponent")
}
