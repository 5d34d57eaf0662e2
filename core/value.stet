// The values that a caller gives, which are JSON's.

import json
import ./depth { max_nesting }
import ./meaning { datum_of, truth }
import ./once/labels { Label }
import ./output

// The large cases are shared, since a value is passed around each time that a template names it.
pub type Value =
  | null
  | bool(Bool)
  | number(json.Number)
  | text(Frozen<Text>)
  // One that a stage has put together has no origin, until a variable stands for it.
  | list(Frozen<List<Value>>, Origin?)
  | record(Frozen<Map<Text, Value>>, Origin?)

// Where a list or a record came from, so that a repeat can be recognized without looking inside it.
// Within one call, two that were read at the same place are the same.
pub type Origin =
  // Its number among the caller's values, counting every value inside them.
  | values(Int)
  // The byte offset just after its opening bracket.
  | template(Size)
  // A stage put it together, and it's too large to copy to each use of a variable.
  | labeled(Frozen<Label>)

pub fn Value.of_text(take text: Text) -> Value { :text(Frozen.of(text)) }

pub fn Value.of_int(number: Int) -> Value { :number(json.Number.from_int(number)) }

// Returns none unless this is a JSON number that can be compared, which takes an exponent of at
// most 15 digits.
pub fn Value.of_digits(digits: Str) -> Value? {
  number = try json.Number.of(digits)
  _ = try number.compare(number)
  :number(number)
}

// Returns -1, 0 or 1, by the numbers' exact values.
pub fn compare_numbers(a: json.Number, b: json.Number) -> Int {
  a.compare(b) else panic("Value.of_digits refuses a number that can't be compared")
}

// Reads a JSON object, whose members are the names that are known.
pub fn read_values(source: Str) -> Map<Text, Value> fails json.Error | TooDeep {
  document = json.parse_with(source, json.Options { max_depth: max_nesting })
  var count = 0
  read_fields(document.root().entries(), edit count)
}

fn read_fields(members: json.Members, edit count: Int) -> Map<Text, Value>
    fails json.Error | TooDeep {
  claim if succeeds { count >= old count }

  Map.of_pairs(members.map(member => (copy member.name, read_value(member.value, edit count))))
}

// `count` is how many values have been read so far.
fn read_value(node: json.Node, edit count: Int) -> Value fails json.Error | TooDeep {
  max_depth max_nesting

  // Each list and record takes a number that's never used again, and that no template's value has.
  claim if succeeds { count > old count }
  claim if succeeds and result is :list(_, origin) | :record(_, origin) {
    origin is some(:values(number)) and number == old count + 1
  }

  count += 1
  origin = Origin.values(count)
  match node.value() {
    :null => :null
    :bool(flag) => :bool(flag)
    :number(digits) => Value.of_digits(digits) else fail node.error("has too large an exponent")
    :text(text) => Value.of_text(text)
    :list(items) => :list(Frozen.of(items.map(item => read_value(item, edit count))), origin)
    :object(members) => :record(Frozen.of(read_fields(members, edit count)), origin)
    :missing | :raw => panic("each node of a document that was parsed in full has a value")
  }
}

// Whether a condition with this value holds.
pub fn Value.is_true(self) -> Bool {
  claim truth(datum_of(self)) == if result { :yes } else { :no }

  match self {
    :null => false
    :bool(flag) => flag
    :number(number) => compare_numbers(number, json.Number.from_int(0)) != 0
    :text(text) => not text.value.is_empty()
    :list(items, _) => not items.value.is_empty()
    :record(fields, _) => not fields.value.is_empty()
  }
}

// Returns the text that a blank shows for this value, or none if it has no one obvious text.
pub fn Value.shown(self) -> Text? {
  claim result == output.shown(datum_of(self))

  match self {
    :bool(flag) => "{flag}"
    :number(number) => number.source
    :text(text) => text.value
    :null | :list(_, _) | :record(_, _) => none
  }
}

// Names this kind of value, for a message.
pub fn Value.kind(self) -> Str {
  match self {
    :null => "null"
    :bool(_) => "true or false"
    :number(_) => "a number"
    :text(_) => "text"
    :list(_, _) => "a list"
    :record(_, _) => "a record"
  }
}
