// A template as a tree. A stage turns one such tree into another.

import ./filters { Filter }
import ./meaning { World, field_meanings, meaning }
import ./mistakes { block_holds, hides_nothing }
import ./names { block_uses, mentions }
import ./once/labels { Labeled }
import ./operators { Operator }
import ./output { adds_node, followed, output }
import ./progress { is_finished, is_plain }
import ./value { Origin, Value }

// The parts are shared, since one expression may be put in many places.
pub type Expr =
  | known(Value)
  | name(Text)
  // Filling fails if the expression is ever used. It's written `fail("…")`.
  | failure(Failure)
  // A list or a record of expressions. One from the parser or a stage has a part that isn't known,
  // since `list_of` and `record_of` make any other a value. In once/, every part may be known.
  | list(Frozen<List<Expr>>)
  | record(Frozen<Map<Text, Expr>>)
  // Both `whole[key]` and `whole.key`.
  | lookup(Frozen<Expr>, Frozen<Expr>)
  | negation(Frozen<Expr>)
  | junction(Connective, Frozen<Expr>, Frozen<Expr>)
  | operation(Operator, Frozen<Expr>, Frozen<Expr>)
  // The filter's operand, and its arguments.
  | filtered(Filter, Frozen<Expr>, Frozen<List<Expr>>)
  | sum(Frozen<Sum>)
  // What a variable stood for, if that was too long or slow to copy. It means what's inside it.
  | labeled(Frozen<Labeled>)

// `sum(term for key, item in source)`. Only the term sees the variables.
pub data Sum {
  term: Expr,
  variables: Variables,
  source: Expr,
  // If the source is the terms of an unrolled sum whose items were labeled, that sum's variables.
  label_owner: Variables? = none,
}

// Each case holds the failure's message.
pub type Failure =
  // It was already in the template, whether its author or an earlier stage put it there.
  | written(Text)
  // It stands for a mistake that this stage found.
  | found(Text)

pub fn Failure.message(self) -> Str {
  match self {
    :written(message) | :found(message) => message
  }
}

// One side with the truth `settled_by` gives the whole that truth.
pub table Connective | settled_by: Bool {
  both               | false
  either             | true
}

// An expression, and the byte offset in the template at which a message should point.
pub data Located { expr: Expr, offset: Size }

pub type Node =
  | text(Text)
  | blank(Located)
  | choice(Choice)
  | for_each(Loop)
  | labeled_pass(LabeledPass)

// An `if` and its `elif`s, of which there's at least one in all, and the body of its `else`.
pub data Choice { branches: List<Branch>, otherwise: List<Node> }

pub data Branch { condition: Located, body: List<Node> }

pub data Loop { variables: Variables, source: Located, body: List<Node> }

// What's left of one pass of an unrolled loop whose items were labeled. It gives its body's text.
// `owner` is that loop's variables.
pub data LabeledPass { owner: Variables, body: List<Node> }

// `key` is the variable for each item's index in a list, or for its name in a record. `offset` is
// where they are in the template, which tells one loop or sum from another.
pub data Variables { key: Text?, item: Text, offset: Size = 0 }

pub fn Variables.has(self, name: Str) -> Bool { @item == name or @key == name }

// Adds text to the end of a block. Two texts are never left side by side, because the printer
// escapes each one separately.
pub fn add_text(edit block: List<Node>, text: Str) {
  claim every later: World {
    output(block, later) == followed(output(old block, later), text.bytes)
  } by {
    if block.last() is some(last) { adds_node(block[..block.size - 1], last) }
    if (old block).last() is some(last) { adds_node((old block)[..(old block).size - 1], last) }
  }

  claim if is_plain(old block) { is_plain(block) }
  claim every name: Text {
    if block_uses(block, name) { block_uses(old block, name) }
  }

  claim every failure: Failure {
    if block_holds(block, failure) { block_holds(old block, failure) }
  }

  if text.is_empty() { return }
  if edit block.last() is some(:text(last)) { last.add(text) } else { block.push(:text(text)) }
}

pub fn list_of(take items: List<Expr>, origin: Origin? = none) -> Expr {
  claim every later: World {
    identical(meaning(result, later), :list(items.map(item => meaning(item, later))))
  }

  claim if every item in items { is_finished(item) } { is_finished(result) }
  claim every name: Text {
    if mentions(result, name) {
      any item in items { mentions(item, name) }
    }
  }

  claim hides_nothing(result, items)

  values = known_values(items) else return :list(Frozen.of(items))
  :known(:list(Frozen.of(values), origin))
}

// Returns none unless every item is known.
pub fn known_values(items: [Expr]) -> List<Value>? {
  var values = List<Value>()
  for item in items {
    :known(value) = item else return none
    values.push(value)
  }

  values
}

pub fn record_of(take fields: Map<Text, Expr>, origin: Origin? = none) -> Expr {
  claim every later: World {
    identical(meaning(result, later), :record(field_meanings(fields, fields.size, later)))
  }

  claim if every at in 0..fields.size { is_finished(fields.value_at(at)) } { is_finished(result) }
  claim result is :known(_) or (result is :record(same) and identical(same.value, fields))

  var values = Map<Text, Value>()
  for name, field in fields {
    :known(value) = field else return :record(Frozen.of(fields))
    values[name] = value
  }

  :known(:record(Frozen.of(values), origin))
}

// Returns what's inside a labeled expression, and any other as it is. Outside once/, this is all
// that's needed to see past a label.
pub fn Expr.bare(self) -> read Expr {
  if self is :labeled(labeled) { labeled.expr } else { self }
}

// Returns whether this simplified expression counts as true, or none if it's unknown or a failure.
pub fn Expr.truth(self) -> Bool? {
  match @bare() {
    :known(value) => value.is_true()
    :list(items) => not items.value.is_empty()
    :record(fields) => not fields.value.is_empty()
    else => none
  }
}
