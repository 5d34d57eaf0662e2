// What an expression means when all of its values are given at once. Only claims use this module.
// It takes from the code what a filter other than `round` does to a simple value, and how an amount
// is written. It defines the rest for itself.

import json
import ./amount { Amount }
import ./exact { added, multiplied, rounded, spelled, subtracted, total_of }
import ./filters { Filter }
import ./operators { Operator }
import ./output { Pass, during, passes_of }
import ./tree { Connective, Expr, Sum }
import ./value { Value }

// :absent is a field or an item that isn't there, which is a mistake to anything but `default`.
// Either can sit in a list or a record without spoiling the rest.
pub spec type Datum = mistake | absent | simple(Value) | list(List<Datum>) | record(List<Field>)

pub spec data Field { name: Frozen<Text>, datum: Datum }

// What each name stands for. The first field with a name counts, and using any other is a mistake.
pub spec data World { fields: List<Field> }

// The world that has these values, and in which every other name is as it is in `later`.
pub spec fn given(values: Map<Text, Value>, later: World) -> World {
  World { fields: known_fields(values, values.size) + later.fields }
}

pub spec fn datum_of(value: Value) -> Datum {
  match value {
    :list(items, _) => :list(items.map(item => datum_of(item)))
    :record(fields, _) => :record(known_fields(fields, fields.size))
    :null | :bool(_) | :number(_) | :text(_) => :simple(value)
  }
}

// The first `count` fields. The prover can't see that a recursion through a Map's `map` ends, so
// this counts its way along, as `field_meanings` does.
pub spec fn known_fields(fields: Map<Text, Value>, count: Int) -> [Field] {
  claim if 0 <= count <= fields.size { result.size == count }
  claim if count <= fields.size {
    every at in 0..count {
      identical(result[at], Field {
        name: Frozen.of(fields.entry_list()[at].key),
        datum: datum_of(fields.entry_list()[at].value),
      })
    }
  }

  if count <= 0 or count > fields.size { return [] }
  last = fields.entry_list()[count - 1]
  known_fields(fields, count - 1)
    + [Field { name: Frozen.of(last.key), datum: datum_of(last.value) }]
}

pub spec fn field_meanings(fields: Map<Text, Expr>, count: Int, world: World) -> [Field] {
  claim if 0 <= count <= fields.size { result.size == count }
  claim if count <= fields.size {
    every at in 0..count {
      identical(result[at], Field {
        name: Frozen.of(fields.entry_list()[at].key),
        datum: meaning(fields.entry_list()[at].value, world),
      })
    }
  }

  if count <= 0 or count > fields.size { return [] }
  last = fields.entry_list()[count - 1]
  field_meanings(fields, count - 1, world)
    + [Field { name: Frozen.of(last.key), datum: meaning(last.value, world) }]
}

pub spec fn meaning(expr: Expr, world: World) -> Datum {
  match expr {
    :known(value) => datum_of(value)
    :name(name) => field(world.fields, name)
    :failure(_) => :mistake
    :list(items) => :list(items.map(item => meaning(item, world)))
    :record(fields) => :record(field_meanings(fields, fields.size, world))
    :lookup(whole, key) => picked(meaning(whole, world), meaning(key, world))
    :negation(operand) => flag(opposite(truth(meaning(operand, world))))
    :junction(connective, left, right) =>
      flag(joined(connective, truth(meaning(left, world)), truth(meaning(right, world))))
    :operation(operator, left, right) =>
      operated(operator, meaning(left, world), meaning(right, world))
    :filtered(filter, operand, arguments) =>
      filtered(filter, meaning(operand, world), arguments.map(argument => meaning(argument, world)))
    :sum(sum) => sum_meaning(sum, world)
    :labeled(labeled) => meaning(labeled.expr, world)
  }
}

pub spec fn sum_meaning(sum: Sum, world: World) -> Datum {
  passes = passes_of(meaning(sum.source, world)) else return :mistake
  written(total_of(terms_of(sum, passes, passes.size, world)))
}

// The terms of a sum's first `count` passes.
pub spec fn terms_of(sum: Sum, passes: [Pass], count: Int, world: World) -> [Amount?] {
  claim if 0 <= count <= passes.size { result.size == count }
  claim if count <= passes.size {
    every at in 0..count {
      result[at] == amount_in(meaning(sum.term, during(sum.variables, passes[at], world)))
    }
  }

  if count <= 0 or count > passes.size { return [] }
  terms_of(sum, passes, count - 1, world)
    + [amount_in(meaning(sum.term, during(sum.variables, passes[count - 1], world)))]
}

pub spec fn field(fields: [Field], name: [u8]) -> Datum {
  at = fields.find_where(each => each.name.value == name) else return :mistake
  fields[at].datum
}

pub spec fn has_field(fields: [Field], name: [u8]) -> Bool {
  any each in fields { each.name.value == name }
}

pub spec fn picked(whole: Datum, key: Datum) -> Datum {
  match (whole, key) {
    (:list(items), :simple(:number(number))) if number.int() is some(at) and 0 <= at < items.size =>
      items[at]
    (:record(fields), :simple(:text(name))) if has_field(fields, name.value) =>
      field(fields, name.value)
    (:list(_) | :simple(:null) | :absent, :simple(:number(number))) if is_whole(number.source) =>
      :absent
    (:record(_) | :simple(:null) | :absent, :simple(:text(_))) => :absent
    else => :mistake
  }
}

// Whether a JSON number is written without a fraction or an exponent.
pub spec fn is_whole(source: [u8]) -> Bool {
  not source.has('.') and not source.has('e') and not source.has('E')
}

pub type Verdict = yes | no | mistake

pub spec fn truth(datum: Datum) -> Verdict {
  match datum {
    :mistake | :absent => :mistake
    :simple(:null | :bool(false)) => :no
    :simple(:number(number)) if number.compare(json.Number.from_int(0)) == 0 => :no
    :simple(:text(text)) if text.value.size == 0 => :no
    :list(items) if items.size == 0 => :no
    :record(fields) if fields.size == 0 => :no
    else => :yes
  }
}

pub spec fn flag(verdict: Verdict) -> Datum {
  if verdict == :mistake { :mistake } else { :simple(:bool(verdict == :yes)) }
}

pub spec fn opposite(operand: Verdict) -> Verdict {
  match operand {
    :yes => :no
    :no => :yes
    :mistake => :mistake
  }
}

pub spec fn joined(connective: Connective, left: Verdict, right: Verdict) -> Verdict {
  match (connective, left, right) {
    (:both, :yes, :yes) | (:either, :yes, _) | (:either, _, :yes) => :yes
    (:either, :no, :no) | (:both, :no, _) | (:both, _, :no) => :no
    else => :mistake
  }
}

pub spec fn has_mistake(datum: Datum) -> Bool {
  match datum {
    :mistake | :absent => true
    :simple(_) => false
    :list(items) => any item in items { has_mistake(item) }
    :record(fields) => any each in fields { has_mistake(each.datum) }
  }
}

pub spec fn operated(operator: Operator, left: Datum, right: Datum) -> Datum {
  if has_mistake(left) or has_mistake(right) { return :mistake }
  match operator {
    :equal => :simple(:bool(are_alike(left, right)))
    :not_equal => :simple(:bool(not are_alike(left, right)))
    :at_most if order(left, right) is some(sign) => :simple(:bool(sign <= 0))
    :less if order(left, right) is some(sign) => :simple(:bool(sign < 0))
    :at_least if order(left, right) is some(sign) => :simple(:bool(sign >= 0))
    :greater if order(left, right) is some(sign) => :simple(:bool(sign > 0))
    :is_in if is_inside(left, right) is some(found) => :simple(:bool(found))
    :plus if amount_in(left) is some(a) and amount_in(right) is some(b) => written(added(a, b))
    :minus if amount_in(left) is some(a) and amount_in(right) is some(b) =>
      written(subtracted(a, b))
    :times if amount_in(left) is some(a) and amount_in(right) is some(b) =>
      written(multiplied(a, b))
    else => :mistake
  }
}

// Numbers are alike if their values are, and records whatever the order of their fields.
pub spec fn are_alike(left: Datum, right: Datum) -> Bool {
  match (left, right) {
    (:simple(:null), :simple(:null)) => true
    (:simple(:bool(a)), :simple(:bool(b))) => a == b
    (:list(a), :list(b)) => a.size == b.size and every at in 0..a.size { are_alike(a[at], b[at]) }
    (:record(a), :record(b)) => a.size == b.size
      and every each in a { are_alike(each.datum, field(b, each.name.value)) }
    else => order(left, right) == 0
  }
}

pub spec fn order(left: Datum, right: Datum) -> Int? {
  match (left, right) {
    (:simple(:number(a)), :simple(:number(b))) => a.compare(b)
    (:simple(:text(a)), :simple(:text(b))) => if a.value == b.value {
      0
    } else if a.value < b.value {
      -1
    } else {
      1
    }
    else => none
  }
}

pub spec fn is_inside(part: Datum, container: Datum) -> Bool? {
  match (part, container) {
    (_, :list(items)) => any item in items { are_alike(item, part) }
    (:simple(:text(name)), :record(fields)) => has_field(fields, name.value)
    (:simple(:text(piece)), :simple(:text(text))) => text.contains(piece.value)
    else => none
  }
}

pub spec fn amount_in(datum: Datum) -> Amount? {
  if datum is :simple(:number(number)) { spelled(number.source) } else { none }
}

pub spec fn written(amount: Amount?) -> Datum {
  if amount is some(fitting) and number_for(fitting) is some(number) {
    :simple(:number(number))
  } else {
    :mistake
  }
}

pub spec fn counted(count: Int) -> Datum {
  if Int.min_value() <= count <= Int.max_value() { :simple(Value.of_int(count)) } else { :mistake }
}

pub spec fn filtered(filter: Filter, operand: Datum, arguments: [Datum]) -> Datum {
  match (filter, operand, arguments) {
    (:default, :absent | :simple(:null), [fallback]) => fallback
    (:default, _, [_]) => operand
    (_, :simple(value), [])
      if filter.argument_count == 0 and filter_answer(filter, value) is some(answer) =>
        datum_of(answer)
    (:size, :list(items), []) => counted(items.size)
    (:size, :record(fields), []) => counted(fields.size)
    (:round, _, [:simple(:number(count))])
      if amount_in(operand) is some(amount) and count.int() is some(places) and 0 <= places <= 18 =>
        written(rounded(amount, places))
    (:grouped, _, [:simple(:text(gap)), :simple(:text(point))])
      if amount_in(operand) is some(amount) and grouped_text(amount, gap, point) is some(text) =>
        :simple(text)
    else => :mistake
  }
}

// A spec function has to return, and the prover takes these to be none for a call that doesn't.
pub fn number_for(amount: Amount) -> json.Number? { amount.number() }

pub fn grouped_text(amount: Amount, gap: Str, point: Str) -> Value? {
  Value.of_text(amount.grouped(gap, point))
}

pub fn filter_answer(filter: Filter, value: Value) -> Value? {
  filter.apply(value) catch _ { none }
}

pub proof fn has_no_mistake(value: Value) {
  claim not has_mistake(datum_of(value))

  if value is :list(items, _) {
    prove every item in items { not has_mistake(datum_of(item)) } by { has_no_mistake(item) }
  }

  if value is :record(fields, _) {
    prove every at in 0..fields.size {
      not has_mistake(datum_of(fields.entry_list()[at].value))
    } by {
      has_no_mistake(fields.entry_list()[at].value)
    }
  }
}

pub proof fn finds_known_field(fields: Map<Text, Value>, name: Text) {
  claim identical(
    field(known_fields(fields, fields.size), name),
    if fields.get(name) is some(value) { datum_of(value) } else { :mistake },
  )
}
