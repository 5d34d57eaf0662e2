// What each operator does to known values.

import ./amount { Amount, max_digits }
import ./meaning {
  are_alike, datum_of, field, finds_known_field, has_no_mistake, known_fields, operated,
}
import ./value { Value, compare_numbers }

// How tightly an expression holds together, from the loosest to the tightest.
pub type Level = either | both | negation | comparison | addition | product | filter | lookup

// A sign comes before any other that it starts with, since the parser tries them in order.
pub table Operator | sign: Str | level: Level {
  equal            | "=="      | :comparison
  not_equal        | "!="      | :comparison
  at_most          | "<="      | :comparison
  less             | "<"       | :comparison
  at_least         | ">="      | :comparison
  greater          | ">"       | :comparison
  is_in            | "in"      | :comparison
  plus             | "+"       | :addition
  minus            | "-"       | :addition
  times            | "*"       | :product
}

// An operation was given a value that it doesn't work on.
pub data Misuse { message: Text }

pub fn Operator.apply(self, left: Value, right: Value) -> Value fails Misuse {
  spec wanted = operated(self, datum_of(left), datum_of(right))

  claim if succeeds { identical(datum_of(result), wanted) } else { wanted is :mistake }

  proof {
    has_no_mistake(left)
    has_no_mistake(right)
  }

  match self {
    :equal => :bool(are_equal(left, right))
    :not_equal => :bool(not are_equal(left, right))
    :at_most => :bool(compare(left, right) <= 0)
    :less => :bool(compare(left, right) < 0)
    :at_least => :bool(compare(left, right) >= 0)
    :greater => :bool(compare(left, right) > 0)
    :is_in => :bool(contains(right, left))
    :plus => answer(operand(@sign, left).plus(operand(@sign, right)))
    :minus => answer(operand(@sign, left).minus(operand(@sign, right)))
    :times => answer(operand(@sign, left).times(operand(@sign, right)))
  }
}

// Unlike `==`, this takes 1.0 to equal 1.
fn are_equal(left: Value, right: Value) -> Bool {
  claim result == are_alike(datum_of(left), datum_of(right))

  match (left, right) {
    (:null, :null) => true
    (:bool(a), :bool(b)) => a == b
    (:number(a), :number(b)) => compare_numbers(a, b) == 0
    (:text(a), :text(b)) => a.value == b.value
    (:list(a, _), :list(b, _)) => a.size == b.size
      and every at, item in a { are_equal(item, b[at]) }
    (:record(a, _), :record(b, _)) => a.size == b.size and has_fields(b, a)
    else => false
  }
}

fn has_fields(record: Map<Text, Value>, wanted: Map<Text, Value>) -> Bool {
  spec there = known_fields(record, record.size)

  claim result == every each in known_fields(wanted, wanted.size) {
    are_alike(each.datum, field(there, each.name.value))
  }

  for at in 0..wanted.size {
    proof finds_known_field(record, wanted.key_at(at))
    other = record.get(wanted.key_at(at)) else return false
    if not are_equal(wanted.value_at(at), other) { return false }
  }

  true
}

fn compare(left: Value, right: Value) -> Int {
  match (left, right) {
    (:number(a), :number(b)) => compare_numbers(a, b)
    (:text(a), :text(b)) => if a.value < b.value { -1 } else if a.value == b.value { 0 } else { 1 }
    else => fail Misuse { message: "can't compare {left.kind()} with {right.kind()}" }
  }
}

fn contains(whole: Value, part: Value) -> Bool {
  match (whole, part) {
    (:list(items, _), _) => items.any(item => are_equal(item, part))
    (:record(fields, _), :text(name)) => fields.has(name.value)
    (:text(text), :text(piece)) => text.contains(piece.value)
    else => fail Misuse { message: "can't look for {part.kind()} in {whole.kind()}" }
  }
}

// `user` is how the operator or the filter that needs an amount is written, for a message.
pub fn operand(user: Str, value: Value) -> Amount fails Misuse {
  :number(number) = value else fail Misuse { message: "`{user}` doesn't work on {value.kind()}" }
  Amount.read(number)
    else fail Misuse { message: "`{user}` doesn't work on a number of over {max_digits} digits" }
}

pub fn fitting(amount: Amount?) -> Amount fails Misuse {
  amount else fail Misuse { message: "the result has over {max_digits} digits" }
}

pub fn answer(amount: Amount?) -> Value fails Misuse { :number(fitting(amount).number()) }
