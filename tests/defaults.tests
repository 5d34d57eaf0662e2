import random { Rng }
import stagefill { Mistake, Remainder, fill, render }
import ./helpers { answer, blank, check_stages, complaint, left, pick, rendered }

// Returns the final text, or none for :cant_fill, and checks that an earlier stage changes nothing.
fn outcome(template: Str, values: Str) -> Text? {
  at_once = rendered(template, values)
  _ = check_stages(template, [`{}`], values, at_once)
  at_once
}

test "a field that's null or isn't there gives the fallback" {
  template = `Hi {{ c.nick | default("friend") }}`
  expect outcome(template, `{"c": {"nick": "Ada"}}`) == "Hi Ada"
  expect outcome(template, each(`{"c": {}}`, `{"c": {"nick": null}}`, `{"c": null}`)) == "Hi friend"
  expect outcome(template, `{"c": "Ada"}`) is none
}

test "zero, false and empty values are kept" {
  template = `{{ c.n | default(1) }} {{ c.ok | default(true) }} <{{ c.s | default("x") }}> `
    + `{{ c.xs | default([1]) | size }}`
  expect outcome(template, `{"c": {"n": 0.0, "ok": false, "s": "", "xs": []}}`) == "0.0 false <> 0"
}

test "a field of something that's null or isn't there gives the fallback" {
  template = `{% for c in cs %}{{ c.address.city | default("your town") }};{% endfor %}`
  values = `{"cs": [{"address": {"city": "Ulm"}}, {"address": {}}, {"address": null}, {}, null]}`
  expect outcome(template, values) == "Ulm;your town;your town;your town;your town;"
}

test "an item that the list lacks gives the fallback, whatever the size of its index" {
  template = `{% for i, x in xs %}{{ xs[i - 1] | default("^") }}{{ x }}`
    + `{{ xs[i + 1] | default("$") }} {% endfor %}`
  expect outcome(template, `{"xs": ["a", "b"]}`) == "^ab ab$ "

  index = each("1", "-1", "9".repeat(50), "-" + "9".repeat(50))
  expect answer("{each("[7]", "[]", "null", "[][0]")}[{index}] | default(1)") == "1"
}

test "default binds as a filter, takes any fallback, and is still a name" {
  values = `{"c": {"name": "<Bo>"}, "default": 7}`
  template = `{{ c.nick | default(c.name) | html }} `
    + `{{ c.a | default(c.b) | default(default) }} `
    + `{{ 9.90 * (1 - c.discount | default(0)) }} `
    + `{{ sum(l.qty | default(1) for l in [{"qty": 3}, {}]) }}`
  expect outcome(template, values) == "&lt;Bo&gt; 7 9.90 4"
  expect outcome(`{% for tag in c.tags | default([]) %}{{ tag }}{% endfor %}.`, values) == "."
  expect outcome(`{{ c.a | default(c.b | default(default + 1)) }}`, values) == "8"
}

test "any other mistake stays a mistake" {
  bad_key = "a key has to be text, or an index with no fraction or exponent"
  (expr, message) = each(
    (`fail("no") | default(1)`, "no"),
    ("c.name.first | default(1)", "text has no fields or items"),
    ("[1][0.0] | default(1)", "the list has no item 0.0"),
    (`[1]["a"] | default(1)`, "a list's index has to be a number, not text"),
    (`{"gold": 1}[c.tier] | default(1)`, `the record has no field "tier"`),
    ("(c.age + 1) | default(1)", `the record has no field "age"`),
    ("c.nick | upper | default(1)", `the record has no field "nick"`),
    ("(1e35 * 10) | default(1)", "the result has over 36 digits"),
    ("c.nick | default(c.alias)", `the record has no field "alias"`),
    ("c.nick | default(null)", "a blank can't show null"),
    ("(not c.nick) | default(1)", `the record has no field "nick"`),
    ("(c.nick and true) | default(1)", `the record has no field "nick"`),
    ("sum(x for x in c.xs) | default(1)", `the record has no field "xs"`),
    ("sum(c.qty for x in [1]) | default(1)", `the record has no field "qty"`),
    ("c[0] | default(1)", "a field's name has to be text, not a number"),
    (`c.prices[fail("no")].p | default(1)`, "no"),
    ("c.prices[c.tier] | default(1)", `the record has no field "tier"`),
    ("null[c.tier] | default(1)", `the record has no field "tier"`),
    ("c.tags[1e0] | default(1)", bad_key),
    ("null[null].p | default(1)", bad_key),
  )
  values = `{"c": {"name": "Bo"}}`
  expect outcome(blank(expr), values) is none
  expect complaint(blank(expr), values) == "line 1, column 4: {message}"
}

test "default takes one argument" {
  expr = each("c | default", "c | default()", "c | default(1, 2)")
  expect fill(blank(expr), `{"c": {"name": "Bo"}}`) fails :bad_template(_)
}

test "a fallback's names are needed only if it may be used" {
  template = `{{ c.nick | default(shop.greeting) }}`
  expect fill(template, `{}`) == Remainder { template, needs: ["c", "shop"], mistakes: [] }
  expect fill(template, `{"c": {"nick": "Ada"}}`)
    == Remainder { template: "Ada", needs: [], mistakes: [] }

  rest = fill(template, `{"c": {}}`)
  expect rest.needs == ["shop"] and rest.mistakes.is_empty()
  expect render(rest.template, `{"shop": {"greeting": "friend"}}`) == "friend"
}

test "a fallback's mistakes matter only if it's used" {
  template = `{{ c.nick | default(fail("no nick")) }}`
  expect fill(template, `{"c": {"nick": "Ada"}}`)
    == Remainder { template: "Ada", needs: [], mistakes: [] }
  expect fill(template, `{"c": {}}`) fails :cant_fill(_)
  expect complaint(template, `{"c": {}}`) == "line 1, column 4: no nick"
}

test "a mistake in a fallback that may yet be used is put off and listed" {
  rest = fill(`{{ c.nick | default(shop.nmae) }}`, `{"shop": {}}`)
  expect rest.template == `{{ c.nick | default(fail("the record has no field \"nmae\"")) }}`
  expect rest.mistakes.map(mistake => mistake.message) == [`the record has no field "nmae"`]
}

test "a name that hasn't been given is waited for, and never taken to be missing" {
  template = blank(each(`nick | default("friend")`, `nick.short | default("friend")`))
  expect fill(template, `{}`) == Remainder { template, needs: ["nick"], mistakes: [] }
  expect render(template, `{}`) fails :missing(["nick"])
  expect render(template, `{"nick": null}`) == "friend"
}

test "a field that arrives in a later copy of the record doesn't replace the fallback" {
  rest = left(`{{ c.nick | default("friend") }}`, `{"c": {"id": 1}}`)
  expect render(rest, `{"c": {"id": 1, "nick": "Ada"}}`) == "friend"
}

test "what isn't there is carried to a later stage's default, and isn't listed" {
  (expr, remainder) = each(
    ("[c.nick, 5][at] | default(1)", `[{}.nick, 5][at] | default(1)`),
    ("[c.xs[2].p][at] | default(1)", "[[][2].p][at] | default(1)"),
    ("c.tags[at] | default(1)", `{}.tags[at] | default(1)`),
    ("c.gone[at] | default(1)", "null[at] | default(1)"),
    ("a | default(c.nick) | default(1)", `a | default({}.nick) | default(1)`),
    ("(a | default([c.nick]))[0] | default(1)", `(a | default([{}.nick]))[0] | default(1)`),
  )
  rest = fill(blank(expr), `{"c": {"xs": [7], "gone": null}}`)
  expect rest.template == blank(remainder) and rest.mistakes.is_empty()
  expect render(rest.template, `{"at": 0, "a": null}`) == "1"
}

test "a key is waited for even if nothing is there, since it may be a mistake" {
  rest = left(`{{ c.tags[order.at] | default(1) }}`, `{"c": {}}`)
  expect render(rest, `{"order": {"at": 0}}`) == "1"
  expect render(rest, each(`{"order": {}}`, `{"order": {"at": 0.5}}`)) fails :cant_fill(_)
}

test "a variable can stand for something that isn't there" {
  template = `{% for p in [c.home, c.work] %}{{ p | default("-") }}{% endfor %}`
  expect outcome(template, `{"c": {"work": 5}}`) == "-5"
  expect outcome(`{{ sum(n | default(1) for n in [c.a, c.b]) }}`, `{"c": {"b": 5}}`) == "6"
}

test "so can the variable of a loop or a sum that waits" {
  template = each(
    `{% for p in [[c.a]][at] %}{{ p | default(1) }}{% endfor %}`,
    `{% for p in [[c.a]][at] %}{% if p | default(true) %}1{% endif %}{% endfor %}`,
    `{% for p in [[c.a]][at] %}{% if at %}{% else %}{{ p | default(1) }}{% endif %}{% endfor %}`,
    `{% for p in [[c.a]][at] %}{% if not at %}{{ p | default(1) }}{% endif %}{% endfor %}`,
    `{% for p in [[c.a]][at] %}{% for q in p | default([1]) %}{{ q }}{% endfor %}{% endfor %}`,
    `{% for p in [[[c.a]]][at] %}{% for q in p %}{{ q | default(1) }}{% endfor %}{% endfor %}`,
    `{% for p in [[[c.a]]][at] %}{{ sum(q | default(1) for q in p) }}{% endfor %}`,
    `{{ sum(1 * p | default(1) for p in [[c.a]][at]) }}`,
    `{{ sum(p | default(1) for p in null | default(a | default([c.a]))) }}`,
  )
  rest = fill(template, `{"c": {}}`)
  expect rest.mistakes.is_empty()
  expect render(rest.template, `{"at": 0, "a": null}`) == "1"
}

test "a default that can't reach a missing field doesn't keep it from being listed" {
  template = each(
    `{{ a | default(1) }}{{ [c.nmae][at] }}`,
    `{{ [c.nmae + 1][at] | default(1) }}`,
    `{{ (a + [c.nmae][at]) | default(1) }}`,
    `{{ a[[c.nmae][at]] | default(1) }}`,
    `{% for x in a | default(c.nmae) %}{{ x | default(1) }}{% endfor %}`,
    `{{ sum(x | default(1) for x in a | default(c.nmae)) }}`,
    `{% for x in [[c.nmae]][at] %}{{ c.nick | default(x) }}{% endfor %}`,
  )
  expect fill(template, `{"c": {}}`).mistakes.map(mistake => mistake.message)
    == [`the record has no field "nmae"`]
}

// The rest try which missing fields a `default` inside a waiting loop or sum keeps out of
// `mistakes`.

const shop = `{"shop": {}}`

fn misspelling_at(column: Int) -> Mistake {
  Mistake { line: 1, column, message: `the record has no field "nmae"` }
}

test "an unrelated default doesn't hide a misspelling in a waiting list" {
  opening = `{% for p in {"a": [shop.nmae]}[tier] %}{{ p }}`
  (template, column) = each(
    (opening + `{{ q | default(1) }}{% endfor %}`, 13),
    ("x".repeat(100) + opening + `{{ q | default(1) }}{% endfor %}`, 113),
    ("x".repeat(100) + opening + `{% endfor %}`, 113),
    (Text(`{{ sum(p * q | default(1) for p in {"a": [shop.nmae]}[tier]) }}`), 4),
  )
  expect fill(template, shop).mistakes == [misspelling_at(column)]
}

test "a default on the variable holds it back, directly or through an inner one" {
  template = each(
    `{% for p in {"a": [shop.nmae]}[tier] %}{{ p | default("-") }}{% endfor %}`,
    `{% for ps in {"a": [[shop.nmae]]}[tier] %}`
      + `{% for p in ps %}{{ p | default("-") }}{% endfor %}{% endfor %}`,
  )
  rest = fill(template, shop)
  expect rest.mistakes.is_empty()
  expect render(rest.template, `{"tier": "a"}`) == "-"
}

const few_names: List<Text> = ["p", "q", "r"]

// What's inside a loop or a sum, and whether it has a `default` whose operand uses the variable.
data Inside { source: Text, holds_back: Bool }

// `reached` is the names that stand for the variable here, or for something made from it.
fn any_term(edit rng: Rng, reached: [Text], depth: Int) -> Inside {
  [a, b, ..] = rng.sample(few_names, 2) else panic("there are three names")
  if depth == 0 {
    return match rng.below(4) {
      0 => Inside { source: "{a}.n", holds_back: false }
      1 => Inside { source: "{a}.n | default({b})", holds_back: reached.has(a) }
      2 => Inside { source: "1 + z | default({a} | default(1))", holds_back: reached.has(a) }
      else => Inside { source: "z | default({a}) | default({b})", holds_back: reached.has(a) }
    }
  }

  (heading, inner) = any_heading(edit rng, reached)
  term = any_term(edit rng, inner, rng.below(depth))
  Inside {
    source: "sum({term.source} {heading.source})",
    holds_back: heading.holds_back or term.holds_back,
  }
}

// Returns the start of an inner loop or sum, and the names that are reached inside it.
fn any_heading(edit rng: Rng, reached: [Text]) -> (Inside, List<Text>) {
  (variables, list) = (rng.sample(few_names, 1 + rng.below(2)), pick(edit rng, few_names))
  filter = if rng.chance(0.2) { " | default([])" } else { "" }
  heading = Inside {
    source: "for {variables.join(", ")} in {list}{filter}",
    holds_back: filter != "" and reached.has(list),
  }

  others = reached.filter(name => not variables.has(name))
  (heading, if reached.has(list) { others + variables } else { others })
}

fn any_body(edit rng: Rng, reached: [Text], depth: Int) -> Inside {
  term = any_term(edit rng, reached, 2)
  if depth == 0 { return Inside { ..term, source: blank(term.source) } }
  if rng.chance(0.5) {
    (heading, inner) = any_heading(edit rng, reached)
    body = any_body(edit rng, inner, rng.below(depth))
    return Inside {
      source: "\{% {heading.source} %}{body.source}\{% endfor %}",
      holds_back: heading.holds_back or body.holds_back,
    }
  }

  body = any_body(edit rng, reached, rng.below(depth))
  before = pick(edit rng, ["", `{% elif z %}`, `{% else %}`])
  Inside {
    source: "\{% if {term.source} %}{before}{body.source}\{% endif %}",
    holds_back: term.holds_back or body.holds_back,
  }
}

test "a misspelling is listed unless a default uses the variable, wherever it is" (seed: u32) {
  var rng = random.new(seed)
  for _ in 0..10 {
    variables = rng.sample(few_names, 1 + rng.below(2))
    heading = "for {variables.join(", ")} in \{\"a\": [shop.nmae]}[tier]"
    (opening, closing) = pick(edit rng, [
      ("", ""),
      (`{% if z %}`, `{% endif %}`),
      (`{% for p in zs %}{{ p | default(1) }}`, `{% endfor %}`),
      (`{% for z in [z, z] %}`, `{% endfor %}`),
    ])

    before = "x".repeat(rng.below(1 << rng.below(14))) + opening
    body = any_body(edit rng, variables, rng.below(4))
    in_loop = before + "\{% {heading} %}{body.source}\{% endfor %}" + closing
    column = before.size + (in_loop[before.size..].find_bytes(`{"a"`) else panic("it's there")) + 1
    expect fill(in_loop, shop).mistakes
      == if body.holds_back { [] } else { [misspelling_at(column)] }

    term = any_term(edit rng, variables, rng.below(3))
    in_sum = before + blank("sum({term.source} {heading})") + closing
    expect fill(in_sum, shop).mistakes
      == if term.holds_back { [] } else { [misspelling_at(before.size + 4)] }
  }
}
