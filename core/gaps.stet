// A gap is a lookup that's known to find nothing: `{}.nick`, `[][2]`, a lookup in `null`, or a
// lookup in another gap. A `default` may yet make it good, so `simplify` leaves it as a lookup,
// which a later stage can read back. Anything else that uses an expression closes its gaps, which
// turns them into failures.

import json
import ./likeness { is_like, like_loops, like_picks, like_sums }
import ./meaning { World, is_whole, meaning, sum_meaning }
import ./mistakes { hides_nothing }
import ./names { mentions }
import ./output { node_output, passes_of }
import ./progress { is_finished }
import ./reach {
  block_reaching_names, is_reaching, loop_variable_reaches, reaching_names, sum_variable_reaches,
}
import ./tree { Expr, Failure, Located, Loop, Node, Sum }
import ./value { Value }

// Whether it's written as an index has to be. It needn't fit in an Int.
pub fn is_index(number: json.Number) -> Bool {
  claim result == is_whole(number.source)

  not number.source.bytes.any(byte => byte is '.' | 'e' | 'E')
}

pub fn no_item(index: json.Number) -> Failure { :found("the list has no item {index.source}") }

// These two keep the key, for the message, and nothing of the list or the record that lacked it.
pub fn missing_item(index: Value) -> Expr { gap(:list(Frozen.of(List<Value>()), none), index) }

pub fn missing_field(name: Value) -> Expr {
  gap(:record(Frozen.of(Map<Text, Value>()), none), name)
}

fn gap(empty: Value, key: Value) -> Expr {
  :lookup(Frozen.of(Expr.known(empty)), Frozen.of(Expr.known(key)))
}

// Returns the mistake that it would be to use this expression, if it's a gap.
pub fn gap_failure(expr: Expr) -> Failure? {
  claim (result is not none) == is_gap(expr)
  claim if result is some(failure) {
    failure is :found(_) and every later: World { meaning(expr, later) is :absent | :mistake }
  }

  :lookup(whole, key) = expr.bare() else return none
  lack_of(whole, key) else gap_failure(whole)
}

// Returns a failure if this is the lookup at which a gap starts.
fn lack_of(whole: Expr, key: Expr) -> Failure? {
  match (whole, key) {
    (:known(:null), _) => :found("null has no fields or items")
    (:known(:list(items, _)), :known(:number(index))) if items.is_empty() => no_item(index)
    (:known(:record(fields, _)), :known(:text(name))) if fields.is_empty() =>
      :found("the record has no field {json.quote(name)}")
    else => none
  }
}

// Closes a gap that's the whole of this simplified expression, and leaves those in its parts.
pub fn close_outer_gap(take expr: Expr) -> Expr {
  claim (result is :known(_)) == (expr is :known(_))
  claim if is_gap(expr) { result is :failure(_) }
  claim every later: World {
    identical(meaning(result, later), meaning(expr, later))
      or (meaning(expr, later) is :absent and meaning(result, later) is :mistake)
  }

  claim if is_finished(expr) { is_finished(result) and not is_gap(result) }
  claim every name: Text {
    if mentions(result, name) { mentions(expr, name) }
  }

  claim hides_nothing(result, [expr])

  if expr is :labeled(labeled) { return labeled.outer_closed else expr }
  if expr is :filtered(:default, operand, [fallback]) {
    return waiting_default(operand, close_outer_gap(fallback))
  }

  if gap_failure(expr) is some(failure) { :failure(failure) } else { expr }
}

pub fn has_outer_gap(expr: Expr) -> Bool {
  claim if is_gap(expr) { result }

  match expr {
    :labeled(labeled) => labeled.outer_closed is not none
    :filtered(:default, _, [fallback]) => has_outer_gap(fallback)
    else => gap_failure(expr) is not none
  }
}

// Closes each gap that this simplified expression may turn out to be, or to have as a part.
pub fn close_gaps(take expr: Expr) -> Expr {
  claim has_closed_gaps(result, expr)

  // Few expressions have a gap, and the others are kept without being rebuilt.
  if has_gap(expr) { rebuilt_without_gaps(expr) } else { expr }
}

// This doesn't look in keys or operands. Their gaps were closed when they were used, or else are
// waiting for a `default`.
pub fn has_gap(expr: Expr) -> Bool {
  claim if is_gap(expr) { result }

  match expr {
    :list(items) => items.any(item => has_gap(item))
    :record(fields) => fields.any((_, field) => has_gap(field))
    :lookup(whole, key) => lack_of(whole, key) is not none or has_gap(whole)
    :filtered(:default, _, [fallback]) => has_gap(fallback)
    :labeled(labeled) => labeled.closed is not none
    else => false
  }
}

// The recursive half of `close_gaps`. It doesn't ask `has_gap` again for each part, since that
// would take time that's quadratic in the depth.
fn rebuilt_without_gaps(expr: Expr) -> Expr {
  claim has_closed_gaps(result, expr)

  match expr {
    // allow(may-not-terminate): each call is on a part of the expression.
    :list(items) => :list(Frozen.of(items.map(item => rebuilt_without_gaps(item))))
    :record(fields) => {
      var closed = copy fields.value
      for _, edit field in closed { field = rebuilt_without_gaps(field) }
      :record(Frozen.of(closed))
    }
    :lookup(whole, key) => {
      if lack_of(whole, key) is some(failure) { return :failure(failure) }
      closed = rebuilt_without_gaps(whole)
      if closed is :failure(_) { closed } else { :lookup(Frozen.of(closed), key) }
    }
    :filtered(:default, operand, [fallback]) =>
      waiting_default(operand, rebuilt_without_gaps(fallback))
    :labeled(labeled) => labeled.closed else expr
    else => expr
  }
}

pub fn waiting_default(take operand: Expr, take fallback: Expr) -> Expr {
  :filtered(:default, Frozen.of(operand), Frozen.of([fallback]))
}

// A loop or a sum that stays hands its source's parts on, so their gaps are left open if its
// variable reaches a `default`.
pub fn close_loop_gaps(take kept: Loop) -> Loop {
  claim every later: World {
    node_output(:for_each(result), later) == node_output(:for_each(kept), later)
  } by {
    if not identical(result, kept) { like_loops(result, kept, later, later) }
  }

  claim identical(result.body, kept.body) and result.variables == kept.variables
  claim every name: Text {
    if mentions(result.source.expr, name) { mentions(kept.source.expr, name) }
  }

  claim hides_nothing(result.source.expr, [kept.source.expr])

  // Nothing else keeps a gap from being listed.
  claim loop_variable_reaches(kept) or identical(result.source.expr, close_gaps(kept.source.expr))

  if not has_gap(kept.source.expr) { return kept }
  if is_reaching(kept.variables, block_reaching_names(kept.body)) { return kept }
  Loop { ..kept, source: Located { ..kept.source, expr: rebuilt_without_gaps(kept.source.expr) } }
}

pub fn close_sum_gaps(take kept: Sum) -> Sum {
  claim every later: World {
    identical(sum_meaning(result, later), sum_meaning(kept, later))
  } by {
    if not identical(result, kept) { like_sums(result, kept, later, later) }
  }

  claim identical(result.term, kept.term) and result.variables == kept.variables
  claim every name: Text {
    if mentions(result.source, name) { mentions(kept.source, name) }
  }

  claim hides_nothing(result.source, [kept.source])
  claim sum_variable_reaches(kept) or identical(result.source, close_gaps(kept.source))

  if not has_gap(kept.source) { return kept }
  if is_reaching(kept.variables, reaching_names(kept.term)) { return kept }
  Sum { ..kept, source: rebuilt_without_gaps(kept.source) }
}

// The claims above are written in terms of these definitions.

// Whether only a `default` could tell the two apart, and `closed` isn't a gap, has no new name and
// leaves no more to work out.
pub spec fn has_closed_gaps(closed: Expr, original: Expr) -> Bool {
  (closed is :known(_)) == (original is :known(_))
    and (not is_gap(original) or closed is :failure(_))
    and (every later: World { is_like(meaning(closed, later), meaning(original, later)) })
    and (not is_finished(original) or (is_finished(closed) and not is_gap(closed)))
    and hides_nothing(closed, [original])
    and every name: Text {
      if mentions(closed, name) { mentions(original, name) }
    }
}

pub spec fn is_gap(expr: Expr) -> Bool {
  if expr is :labeled(labeled) { return is_gap(labeled.expr) }
  :lookup(whole, key) = expr else return false
  match (whole.value, key.value) {
    (:known(:null), _) => true
    (:known(:list(items, _)), :known(:number(_))) => items.size == 0
    (:known(:record(fields, _)), :known(:text(_))) => fields.size == 0
    else => is_gap(whole)
  }
}
