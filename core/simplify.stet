// Works out as much of an expression as the known values allow.
//
// Nothing here fails. A mistake becomes a :failure, which is passed along like a value, because
// whether it matters may depend on a name that's still unknown. A missing field or item stays a
// lookup until it's used, as gaps.stet explains.

import ./defaults { simplify_default }
import ./failures { first_failure, first_failure_in }
import ./filters { Filter }
import ./gaps { close_gaps, gap_failure, is_index, missing_field, missing_item, no_item }
import ./logic { connect, negate }
import ./meaning { World, field_meanings, filtered, meaning, operated, picked }
import ./mistakes { hides_nothing }
import ./names { mentions }
import ./operators { Operator }
import ./progress { is_finished }
import ./scope { Scope }
import ./sums { simplify_sum }
import ./tree { Expr, known_values, list_of, record_of }
import ./value { Value }

pub fn simplify(expr: Expr, scope: Scope) -> Expr {
  // However the unknown names turn out, the result means just what the expression would have.
  claim every later: World {
    identical(meaning(result, later), meaning(expr, scope.world(later)))
  }

  claim if scope.settles(expr) { is_finished(result) }
  claim scope.can_give_all(result)
  claim scope.hides_nothing(result, expr)

  match expr {
    :known(_) | :failure(_) => expr
    :name(name) => scope.resolve(name)
    :list(items) => list_of(simplify_items(items, scope))
    :record(fields) => record_of(simplify_fields(fields, scope))
    :lookup(whole, key) => look_up(simplify(whole, scope), simplify(key, scope))
    :negation(operand) => negate(simplify(operand, scope))
    :junction(connective, left, right) => {
      // The right side may be slow, so it's skipped if the left settles the whole.
      first = simplify(left, scope)
      if first.truth() == connective.settled_by { return :known(:bool(connective.settled_by)) }
      connect(connective, first, simplify(right, scope))
    }
    :operation(operator, left, right) =>
      operate(operator, simplify(left, scope), simplify(right, scope))
    :filtered(:default, operand, [fallback]) => simplify_default(operand, fallback, scope)
    :filtered(filter, operand, arguments) =>
      apply_filter(filter, simplify(operand, scope), simplify_items(arguments, scope))
    :sum(sum) => simplify_sum(sum, scope)
    :labeled(labeled) => simplify(labeled.expr, scope)
  }
}

fn simplify_items(items: [Expr], scope: Scope) -> List<Expr> {
  claim every later: World {
    identical(
      result.map(item => meaning(item, later)),
      items.map(item => meaning(item, scope.world(later))),
    )
  }

  claim if every item in items { scope.settles(item) } {
    every item in result { is_finished(item) }
  }

  claim every item in result { scope.can_give_all(item) }
  claim result.size == items.size
    and every at in 0..items.size { scope.hides_nothing(result[at], items[at]) }

  items.map(item => simplify(item, scope))
}

fn simplify_fields(fields: Map<Text, Expr>, scope: Scope) -> Map<Text, Expr> {
  claim every later: World {
    identical(
      field_meanings(result, result.size, later),
      field_meanings(fields, fields.size, scope.world(later)),
    )
  }

  claim if every at in 0..fields.size { scope.settles(fields.value_at(at)) } {
    every at in 0..result.size { is_finished(result.value_at(at)) }
  }

  claim every at in 0..result.size { scope.can_give_all(result.value_at(at)) }
  claim result.size == fields.size and every at in 0..fields.size {
    scope.hides_nothing(result.value_at(at), fields.value_at(at))
  }

  var simplified = Map<Text, Expr>()
  for at in 0..fields.size {
    invariant simplified.size == at
      and every i in 0..at { simplified.key_at(i) == fields.key_at(i) }
    invariant every later: World {
      every i in 0..at {
        identical(
          meaning(simplified.value_at(i), later),
          meaning(fields.value_at(i), scope.world(later)),
        )
      }
    }

    simplified[fields.key_at(at)] = simplify(fields.value_at(at), scope)
  }

  simplified
}

fn apply_filter(filter: Filter, operand: Expr, take arguments: List<Expr>) -> Expr {
  require filter != :default
  claim if result is :known(_) {
    operand.bare() is :known(_) | :list(_) | :record(_)
      and every each in arguments { each is :known(_) }
  }

  claim every later: World {
    identical(
      meaning(result, later),
      filtered(filter, meaning(operand, later), arguments.map(each => meaning(each, later))),
    )
  }

  claim if is_finished(operand) and every each in arguments { is_finished(each) } {
    is_finished(result)
  }

  claim every name: Text {
    if mentions(result, name) {
      mentions(operand, name) or any each in arguments { mentions(each, name) }
    }
  }

  claim hides_nothing(result, [operand] + arguments)

  match operand.bare() {
    :known(value) if known_values(arguments) is some(values) =>
      :known(filter.apply(value, values) catch misuse { return mistake(misuse.message) })
    :list(items) if filter == :size and arguments.is_empty() => :known(Value.of_int(items.size))
    :record(fields) if filter == :size and arguments.is_empty() => :known(Value.of_int(fields.size))
    _ if (first_failure(operand) else first_failure_in(arguments)) is some(failure) =>
      :failure(failure)
    else => waiting_filter(filter, operand, arguments)
  }
}

fn waiting_filter(filter: Filter, operand: Expr, arguments: [Expr]) -> Expr {
  require filter != :default
  claim result is :filtered(_, _, _)
  claim every later: World {
    identical(
      meaning(result, later),
      filtered(filter, meaning(operand, later), arguments.map(each => meaning(each, later))),
    )
  }

  :filtered(
    filter,
    Frozen.of(close_gaps(operand)),
    Frozen.of(arguments.map(each => close_gaps(each))),
  )
}

fn operate(operator: Operator, left: Expr, right: Expr) -> Expr {
  // Nothing is compared with an unknown value, or added to one, before it's known.
  claim if result is :known(_) { left is :known(_) and right is :known(_) }
  claim every later: World {
    identical(
      meaning(result, later),
      operated(operator, meaning(left, later), meaning(right, later)),
    )
  }

  claim if is_finished(left) and is_finished(right) { is_finished(result) }
  claim every name: Text {
    if mentions(result, name) { mentions(left, name) or mentions(right, name) }
  }

  claim hides_nothing(result, [left, right])

  if (first_failure(left) else first_failure(right)) is some(failure) { return :failure(failure) }
  (:known(a), :known(b)) = (left, right)
    else return :operation(operator, Frozen.of(close_gaps(left)), Frozen.of(close_gaps(right)))

  :known(operator.apply(a, b) catch misuse { return mistake(misuse.message) })
}

// Only the part that's picked matters, so the others may be unknown, or even failures.
fn look_up(whole: Expr, key: Expr) -> Expr {
  claim if result is :known(_) {
    whole.bare() is :known(_) | :list(_) | :record(_) and key is :known(_)
  }

  claim every later: World {
    identical(meaning(result, later), picked(meaning(whole, later), meaning(key, later)))
  }

  claim if is_finished(whole) and is_finished(key) { is_finished(result) }
  claim every used: Text {
    if mentions(result, used) { mentions(whole, used) or mentions(key, used) }
  }

  claim hides_nothing(result, [whole, key])

  if whole is :failure(_) { return whole }

  // If a gap is used, its own mistake is reported, so it stays whatever its key is.
  if first_failure(key) is some(failure) and gap_failure(whole) is none { return :failure(failure) }

  match (whole.bare(), key) {
    (:known(:list(items, _)), :known(wanted)) =>
      pick_item(items.size, wanted, at => :known(items[at]))
    (:list(items), :known(wanted)) => pick_item(items.size, wanted, at => items[at])
    (:known(:record(fields, _)), :known(wanted)) =>
      pick_field(wanted, name => Expr.known(try fields.get(name)))
    (:record(fields), :known(wanted)) => pick_field(wanted, name => fields.get(name))
    (:known(other), _) if other is :bool(_) | :number(_) | :text(_) =>
      mistake("{other.kind()} has no fields or items")
    else => :lookup(Frozen.of(whole), Frozen.of(close_gaps(key)))
  }
}

fn pick_item(count: Size, key: Value, item: fn(Int) -> Expr) -> Expr {
  :number(number) = key else return mistake("a list's index has to be a number, not {key.kind()}")
  if number.int() is some(at) and 0 <= at < count { return item(at) }
  if is_index(number) { missing_item(key) } else { :failure(no_item(number)) }
}

fn pick_field(key: Value, field: fn(Str) -> Expr?) -> Expr {
  :text(name) = key else return mistake("a field's name has to be text, not {key.kind()}")
  field(name) else missing_field(key)
}

fn mistake(take message: Text) -> Expr { :failure(:found(message)) }
