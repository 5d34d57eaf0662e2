// Tries which missing fields a `default` inside a waiting loop or sum keeps out of `mistakes`.

import random { Rng }
import stagefill { Mistake, fill, render }
import ./helpers { blank, pick }

const shop = `{"shop": {}}`

fn misspelling_at(column: Int) -> Mistake {
  Mistake { line: 1, column, message: `the record has no field "nmae"` }
}

test "an unrelated default doesn't hide a misspelling in a waiting list" {
  opening = `{% for p in {"a": [shop.nmae]}[tier] %}{{ p }}`
  (template, column) = each(
    (opening + `{{ q | default(1) }}{% endfor %}`, 13),
    ("x".repeat(100) + opening + `{{ q | default(1) }}{% endfor %}`, 113),
    ("x".repeat(100) + opening + `{% endfor %}`, 113),
    (Text(`{{ sum(p * q | default(1) for p in {"a": [shop.nmae]}[tier]) }}`), 4),
  )
  expect fill(template, shop).mistakes == [misspelling_at(column)]
}

test "a default on the variable holds it back, directly or through an inner one" {
  template = each(
    `{% for p in {"a": [shop.nmae]}[tier] %}{{ p | default("-") }}{% endfor %}`,
    `{% for ps in {"a": [[shop.nmae]]}[tier] %}`
      + `{% for p in ps %}{{ p | default("-") }}{% endfor %}{% endfor %}`,
  )
  rest = fill(template, shop)
  expect rest.mistakes.is_empty()
  expect render(rest.template, `{"tier": "a"}`) == "-"
}

const few_names: List<Text> = ["p", "q", "r"]

// What's inside a loop or a sum, and whether it has a `default` whose operand uses the variable.
data Inside { source: Text, holds_back: Bool }

// `reached` is the names that stand for the variable here, or for something made from it.
fn any_term(edit rng: Rng, reached: [Text], depth: Int) -> Inside {
  [a, b, ..] = rng.sample(few_names, 2) else panic("there are three names")
  if depth == 0 {
    return match rng.below(4) {
      0 => Inside { source: "{a}.n", holds_back: false }
      1 => Inside { source: "{a}.n | default({b})", holds_back: reached.has(a) }
      2 => Inside { source: "1 + z | default({a} | default(1))", holds_back: reached.has(a) }
      else => Inside { source: "z | default({a}) | default({b})", holds_back: reached.has(a) }
    }
  }

  (heading, inner) = any_heading(edit rng, reached)
  term = any_term(edit rng, inner, rng.below(depth))
  Inside {
    source: "sum({term.source} {heading.source})",
    holds_back: heading.holds_back or term.holds_back,
  }
}

// Returns the start of an inner loop or sum, and the names that are reached inside it.
fn any_heading(edit rng: Rng, reached: [Text]) -> (Inside, List<Text>) {
  (variables, list) = (rng.sample(few_names, 1 + rng.below(2)), pick(edit rng, few_names))
  filter = if rng.chance(0.2) { " | default([])" } else { "" }
  heading = Inside {
    source: "for {variables.join(", ")} in {list}{filter}",
    holds_back: filter != "" and reached.has(list),
  }

  others = reached.filter(name => not variables.has(name))
  (heading, if reached.has(list) { others + variables } else { others })
}

fn any_body(edit rng: Rng, reached: [Text], depth: Int) -> Inside {
  term = any_term(edit rng, reached, 2)
  if depth == 0 { return Inside { ..term, source: blank(term.source) } }
  if rng.chance(0.5) {
    (heading, inner) = any_heading(edit rng, reached)
    body = any_body(edit rng, inner, rng.below(depth))
    return Inside {
      source: "\{% {heading.source} %}{body.source}\{% endfor %}",
      holds_back: heading.holds_back or body.holds_back,
    }
  }

  body = any_body(edit rng, reached, rng.below(depth))
  before = pick(edit rng, ["", `{% elif z %}`, `{% else %}`])
  Inside {
    source: "\{% if {term.source} %}{before}{body.source}\{% endif %}",
    holds_back: term.holds_back or body.holds_back,
  }
}

test "a misspelling is listed unless a default uses the variable, wherever it is" (seed: u32) {
  var rng = random.new(seed)
  for _ in 0..10 {
    variables = rng.sample(few_names, 1 + rng.below(2))
    heading = "for {variables.join(", ")} in \{\"a\": [shop.nmae]}[tier]"
    (opening, closing) = pick(edit rng, [
      ("", ""),
      (`{% if z %}`, `{% endif %}`),
      (`{% for p in zs %}{{ p | default(1) }}`, `{% endfor %}`),
      (`{% for z in [z, z] %}`, `{% endfor %}`),
    ])

    before = "x".repeat(rng.below(1 << rng.below(14))) + opening
    body = any_body(edit rng, variables, rng.below(4))
    in_loop = before + "\{% {heading} %}{body.source}\{% endfor %}" + closing
    column = before.size + (in_loop[before.size..].find_bytes(`{"a"`) else panic("it's there")) + 1
    expect fill(in_loop, shop).mistakes
      == if body.holds_back { [] } else { [misspelling_at(column)] }

    term = any_term(edit rng, variables, rng.below(3))
    in_sum = before + blank("sum({term.source} {heading})") + closing
    expect fill(in_sum, shop).mistakes
      == if term.holds_back { [] } else { [misspelling_at(before.size + 4)] }
  }
}
