// A gap is a lookup that's known to find nothing: `{}.nick`, `[][2]`, a lookup in `null`, or a
// lookup in another gap. It isn't a mistake until it's used, so `simplify` leaves it as a lookup.
// Whatever uses an expression closes its gaps, which turns them into failures.

import json
import ./tree { Expr, Failure }
import ./value { Value }

// These two keep the key, for the message, and nothing of the list or the record that lacked it.
pub fn missing_item(index: Value) -> Expr { gap(:list(Frozen.of(List<Value>()), none), index) }

pub fn missing_field(name: Value) -> Expr {
  gap(:record(Frozen.of(Map<Text, Value>()), none), name)
}

fn gap(empty: Value, key: Value) -> Expr {
  :lookup(Frozen.of(Expr.known(empty)), Frozen.of(Expr.known(key)))
}

// Returns the mistake that it would be to use this expression, if it's a gap.
pub fn gap_failure(expr: Expr) -> Failure? {
  :lookup(whole, key) = expr else return none
  lack_of(whole, key) else gap_failure(whole)
}

// Returns a failure if this is the lookup at which a gap starts.
fn lack_of(whole: Expr, key: Expr) -> Failure? {
  match (whole, key) {
    (:known(:null), _) => :found("null has no fields or items")
    (:known(:list(items, _)), :known(:number(index))) if items.is_empty() =>
      :found("the list has no item {index.source}")
    (:known(:record(fields, _)), :known(:text(name))) if fields.is_empty() =>
      :found("the record has no field {json.quote(name)}")
    else => none
  }
}

// Closes a gap that's the whole of this simplified expression, and leaves those in its parts.
pub fn close_outer_gap(take expr: Expr) -> Expr {
  if gap_failure(expr) is some(failure) { :failure(failure) } else { expr }
}

// Closes each gap that this simplified expression may turn out to be, or to have as a part.
pub fn close_gaps(take expr: Expr) -> Expr {
  if has_gap(expr) { without_gaps(expr) } else { expr }
}

// This doesn't look in keys or operands, since their gaps were closed when they were used.
fn has_gap(expr: Expr) -> Bool {
  match expr {
    :list(items) => items.any(item => has_gap(item))
    :record(fields) => fields.any((_, field) => has_gap(field))
    :lookup(whole, key) => lack_of(whole, key) is not none or has_gap(whole)
    else => false
  }
}

fn without_gaps(expr: Expr) -> Expr {
  match expr {
    :list(_) | :record(_) => expr.map_parts(part => without_gaps(part))
    :lookup(whole, key) => {
      if lack_of(whole, key) is some(failure) { return :failure(failure) }
      closed = without_gaps(whole)
      if closed is :failure(_) { closed } else { :lookup(Frozen.of(closed), key) }
    }
    else => expr
  }
}
