import random { Rng }
import stagefill { Remainder, fill, render }

// Returns the template that remains after one stage.
pub fn left(template: Str, values: Str = `{}`) -> Text { fill(template, values).template }

// These two return none for a mistake in the values, and pass on any other failure.
pub fn filled(template: Str, values: Str) -> Remainder? {
  fill(template, values) catch :cant_fill(_) { return none }
}

pub fn rendered(template: Str, values: Str) -> Text? {
  render(template, values) catch :cant_fill(_) { return none }
}

// Fills each stage's values in turn, and returns what then remains, or none for a mistake.
pub fn left_after(template: Str, stages: [Text]) -> Text? {
  var rest: Text = template
  for values in stages { rest = (try filled(rest, values)).template }
  rest
}

// Fills each stage's values in turn, and checks that each remainder gives the expected text with
// the `last` values. If that's none, a stage may find the mistake first. Returns the remainders.
pub fn check_stages(template: Str, stages: [Text], last: Str, expected: Text?) -> List<Text> {
  var rest: Text = template, remainders = List<Text>()
  for values in stages {
    rest = filled(rest, values)?.template else {
      expect expected is none
      break
    }

    expect rendered(rest, last) == expected
    remainders.push(rest)
  }

  remainders
}

// Returns the message with which rendering fails, or "no failure".
pub fn complaint(template: Str, values: Str = `{}`) -> Text {
  _ = render(template, values) catch e { return "{e}" }
  "no failure"
}

// Returns a template that's just one blank.
pub fn blank(expr: Str) -> Text { `{{ ` + expr + ` }}` }

// Returns what an expression with no names shows.
pub fn answer(expr: Str) -> Text { render(blank(expr), `{}`) }

pub fn pick<T: Copy>(edit rng: Rng, choices: [T]) -> T { choices[rng.below(choices.size)] }
