// Tries the rules of NOTES.md on random templates.

import json
import random
import stagefill { Mistake, Remainder, fill }
import ../core/filters { Filter }
import ../core/operators { Operator }
import ./helpers { filled, left_after, pick, rendered }
import ./model { Bindings, datum_source, model_text }
import ./samples { all_names, sample }

fn values_of(bindings: Bindings, names: [Text]) -> Text {
  datum_source(:record(names.map(name => (name, bindings[name]))))
}

// Gives each name in a stage of its own, in this order.
fn filled_one_by_one(template: Str, bindings: Bindings, names: [Text]) -> Text? {
  left_after(template, names.map(name => values_of(bindings, [name])))
}

test "filling all at once gives the model's text" (seed: u32) {
  var rng = random.new(seed)
  case = sample(edit rng)
  expect rendered(case.template, values_of(case.bindings, all_names))
    == model_text(case.parts, case.bindings)
}

test "every split into two stages gives the model's text" (seed: u32) {
  var rng = random.new(seed)
  case = sample(edit rng)
  expected = model_text(case.parts, case.bindings)
  for split in 0..(1 << all_names.size) {
    early = all_names.filter(name => all_names.find(name) is some(at) and ((split >> at) & 1) == 1)
    remainder = filled(case.template, values_of(case.bindings, early)) else {
      expect expected is none
      continue
    }

    // What's said to be needed is enough, and has nothing that was given already.
    expect not remainder.needs.any(name => early.has(name))
    expect rendered(remainder.template, values_of(case.bindings, remainder.needs)) == expected
  }
}

test "a stage for each name gives the model's text" (seed: u32) {
  var rng = random.new(seed)
  case = sample(edit rng)
  order = rng.sample(all_names, all_names.size)
  rest = filled_one_by_one(case.template, case.bindings, order)
  expect (if rest is some(template) { rendered(template, `{}`) } else { none })
    == model_text(case.parts, case.bindings)
}

test "stages don't change whether a name can be left out" (seed: u32) {
  var rng = random.new(seed)
  case = sample(edit rng)
  given = rng.sample(all_names, all_names.size - 1)
  at_once = filled(case.template, values_of(case.bindings, given))
  rest = filled_one_by_one(case.template, case.bindings, given) else {
    expect at_once is none
    return
  }

  expect at_once?.needs == fill(rest, `{}`).needs
}

test "a remainder is valid, is as simple as it gets, and uses just what it needs" (seed: u32) {
  var rng = random.new(seed)
  case = sample(edit rng)
  given = rng.sample(all_names, rng.below(all_names.size))
  remainder = filled(case.template, values_of(case.bindings, given)) else return
  unchanged = Remainder { ..remainder, mistakes: [] }
  expect fill(remainder.template, `{}`) == unchanged
  for name in all_names {
    has_effect = filled(remainder.template, values_of(case.bindings, [name])) != unchanged
    expect has_effect == remainder.needs.has(name)
  }
}

// The message of each `fail("…")` that the samples write.
const written_message = "on purpose"

// Returns the message of each `fail("…")` in a remainder. No text in the samples looks like one.
fn failures_in(template: Str) -> List<Text> {
  pieces = template.split_text(`fail("`).list()
  pieces[1..].map(piece => json.decode<Text>("\"{piece.cut_text(`")`).0}\""))
}

// Gives each name in a stage of its own, and returns how many mistakes were listed in all.
fn check_listed_mistakes(edit rng: random.Rng) -> Int {
  case = sample(edit rng)
  var rest = case.template, count = 0
  for name in rng.sample(all_names, all_names.size) {
    remainder = filled(rest, values_of(case.bindings, [name])) else break
    (before, after) = (failures_in(rest), failures_in(remainder.template))
    listed = remainder.mistakes.map(mistake => mistake.message)
    expect after.all(message => before.has(message) or listed.has(message))
    expect listed.all(message => after.has(message) and message != written_message)
    rest = remainder.template
    count += listed.size
  }

  count
}

test "each stage lists the new failures that it leaves, and no others" (seed: u32) {
  var rng = random.new(seed)
  _ = check_listed_mistakes(edit rng)
}

test "the samples often have a mistake to list" {
  var rng = random.new(1), count = 0
  for _ in 0..300 { count += check_listed_mistakes(edit rng) }
  expect count >= 30
}

test "a mistake that's put off is listed as :cant_fill would have reported it" (seed: u32) {
  var rng = random.new(seed)
  for _ in 0..10 {
    case = sample(edit rng)
    values = values_of(case.bindings, rng.sample(all_names, rng.below(all_names.size + 1)))
    expected: List<Mistake> = fill(
      "\n" + case.template,
      values,
    ).mistakes catch :cant_fill(mistake) {
      if mistake.message == written_message { [] } else { [mistake] }
    }

    expect fill("\{% if vip %}\n{case.template}\{% endif %}", values).mistakes == expected
  }
}

test "the samples often succeed, fail, put off a mistake and rename a variable" {
  var rng = random.new(1), succeeded = 0, put_off = 0, renamed = 0
  for _ in 0..500 {
    case = sample(edit rng)
    if model_text(case.parts, case.bindings) is none { continue }
    succeeded += 1
    rest = fill(case.template, `{}`).template
    if rest.contains("fail(") { put_off += 1 }
    if ["_2_2", "_3_2", "a_4", "b_3"].any(name => rest.contains(name)) { renamed += 1 }
  }

  expect 250 <= succeeded <= 450 and put_off >= 25 and renamed >= 10
}

test "the samples often leave a total in a loop of one pass" {
  var rng = random.new(1), count = 0
  for _ in 0..500 {
    rest = filled(sample(edit rng).template, `{}`)?.template else continue
    if all_names.any(name => rest.contains("% for {name} in [")) { count += 1 }
  }

  expect count >= 25
}

test "the samples leave every filter and operator, sums, null and fractions for a later stage" {
  var rng = random.new(1), remainders = List<Text>()
  for _ in 0..500 {
    case = sample(edit rng)
    if model_text(case.parts, case.bindings) is none { continue }
    remainders.push(fill(case.template, `{}`).template)
  }

  filters = Filter.all.map(filter => " | {filter.name}")
  operators = Operator.all.map(operator => " {operator.sign} ")
  pieces = filters + operators + ["null", "0.50", "2E+0", "sum(a", "sum(term"]
  expect pieces.filter(piece => remainders.count(text => text.contains(piece)) < 5) == []
}

const scraps: List<Text> = [
  `{{`,
  `}}`,
  `{%`,
  `%}`,
  `{#`,
  `#}`,
  `{`,
  `}`,
  "-",
  " ",
  "\"",
  "\\",
  "é",
  "a",
  "1",
  ".",
  "e",
  "(",
  ")",
  "[",
  "]",
  ",",
  ":",
  " not ",
  " and ",
  " in ",
  "|size",
  "==",
  "fail",
  "*",
  "|round(",
  "sum(",
  " for ",
  "null",
]

test "a damaged template is refused, or else leaves a valid remainder" (seed: u32) {
  var rng = random.new(seed)
  template = sample(edit rng).template
  for _ in 0..20 {
    at = template.first_bytes(rng.below(template.size + 1)).size
    end = template.first_bytes(at + rng.below(3)).size
    damaged = template[..at] + pick(edit rng, scraps) + template[end..]
    remainder = fill(damaged, `{}`) catch e {
      expect e is :bad_template(_) | :cant_fill(_)
      continue
    }

    expect fill(remainder.template, `{}`) == Remainder { ..remainder, mistakes: [] }
  }
}
