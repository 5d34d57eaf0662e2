// The rules that compare several calls, such as filling in stages with filling at once.

import ./core/amount { Amount }
import ./core/escape { reading }
import ./core/exact { padded }
import ./core/meaning { World, datum_of, field, finds_known_field, given, meaning, picked }
import ./core/names { has_all }
import ./core/output { agree, output, same_output }
import ./core/parse { parse }
import ./core/scope { Scope }
import ./core/simplify { simplify }
import ./core/stage
import ./core/tree { Expr, Node }
import ./core/value { Value, read_values }
import ./stagefill { fill, render }

// Two stages leave the same text as one with all their values. If both stages give a name, the
// first one wins. `later` is whatever any further stages give.
// - This passes a tree from one stage to the next. Printing it and reading it back aren't covered.
pub proof fn stages_agree(
  template: List<Node>,
  early: Map<Text, Value>,
  late: Map<Text, Value>,
  all: Map<Text, Value>,
  later: World,
) {
  require every name: Text {
    identical(all.get(name), early.get(name) else late.get(name))
  }

  claim if stage.run(template, early) returns first
      and stage.run(first, late) returns second
      and stage.run(template, all) returns at_once {
    output(second, later) == output(at_once, later)
  }

  // If one way fails, the other can never give a text.
  claim if stage.run(template, early) fails _ and stage.run(template, all) returns at_once {
    output(at_once, later) is none
  }

  claim if stage.run(template, early) returns first
      and stage.run(first, late) fails _
      and stage.run(template, all) returns at_once {
    output(at_once, later) is none
  }

  claim if stage.run(template, early) returns first
      and stage.run(first, late) returns second
      and stage.run(template, all) fails _ {
    output(second, later) is none
  }

  rest = given(late, later)
  prove every name: Text { agree(given(early, rest), given(all, later), name) } by {
    finds_given(early, rest, name)
    finds_given(late, later, name)
  }

  same_output(template, given(early, rest), given(all, later))
}

// Once every value is in, no later value can change the text, whatever tags the first ones spell.
// This goes through the real printer and parser.
pub proof fn inserted_values_stay_text(template: Text, values: Text, more: Text) {
  claim if parse(template) returns tree
      and read_values(values) returns known
      and has_all(known, tree)
      and fill(template, values) returns remainder
      and render(remainder.template, more) returns staged
      and render(template, values) returns at_once {
    staged == at_once
  } by {
    if parse(template) returns tree and read_values(values) returns known and has_all(known, tree) {
      spec text = output(tree, given(known, World { fields: [] }))
      prove if fill(template, values) returns remainder {
        text is not none and reading(remainder.template) == text
      }

      prove if render(template, values) returns at_once { text == at_once.bytes }
    }
  }
}

// No digit is lost in adding: taking the same amount away again leaves just what there was.
pub proof fn nothing_is_lost(balance: Amount, payment: Amount) {
  claim if balance.plus(payment) is some(total) and total.minus(payment) is some(rest) {
    rest.places >= balance.places and rest.units == padded(balance, rest.places)
  }
}

// Whatever a stage makes of `operand | default(fallback)`, and however the unknown names turn out,
// the fallback takes the place of null and of what isn't there, and of no other value or mistake.
pub proof fn only_what_is_lacking_is_replaced(
  operand: Expr,
  fallback: Expr,
  scope: Scope,
  later: World,
) {
  spec expr = Expr.filtered(:default, Frozen.of(operand), Frozen.of([fallback]))
  spec datum = meaning(operand, scope.world(later))
  claim if simplify(expr, scope) returns remaining {
    identical(
      meaning(remaining, later),
      if datum is :absent | :simple(:null) { meaning(fallback, scope.world(later)) } else { datum },
    )
  }
}

// A `default` has nothing to hide in a `fail("…")`, an operator, a sum or another filter, whatever
// their operands lacked, nor in a lookup in text, a number, a flag or a mistake, nor in one whose
// key isn't text or a number.
pub proof fn no_mistake_is_taken_for_lacking(expr: Expr, world: World) {
  claim if meaning(expr, world) is :absent {
    expr.bare() is :name(_) | :lookup(_, _) | :filtered(:default, _, _)
  }

  claim if expr is :lookup(whole, key) and meaning(expr, world) is :absent {
    meaning(whole, world) is :list(_) | :record(_) | :simple(:null) | :absent
      and meaning(key, world) is :simple(:text(_) | :number(_))
  }
}

// A field that the caller gave is never taken not to be there.
pub proof fn given_fields_are_there(fields: Map<Text, Value>, name: Frozen<Text>) {
  claim (picked(datum_of(:record(Frozen.of(fields), none)), :simple(:text(name))) is :absent)
    == not fields.has(name.value)
}

proof fn finds_given(values: Map<Text, Value>, later: World, name: Text) {
  claim identical(
    field(given(values, later).fields, name),
    if values.get(name) is some(value) { datum_of(value) } else { field(later.fields, name) },
  )
}
