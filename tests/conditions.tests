import stagefill { fill, render }
import ./helpers { complaint, left }

const ladder = `{% if a %}A{% elif b %}B{% elif c %}C{% else %}D{% endif %}`

test "the first branch that holds is taken" {
  expect render(ladder, `{"a": false, "b": true, "c": true}`) == "B"
  expect render(ladder, `{"a": false, "b": false, "c": false}`) == "D"
  expect render(`<{% if a %}A{% endif %}>`, `{"a": false}`) == "<>"
}

test "only false, null, zero and what's empty count as false" {
  template = `{% if v %}yes{% else %}no{% endif %}`
  for value in ["false", "null", "0", "-0.0", "0e5", `""`, "[]", `{}`] {
    expect render(template, "\{\"v\": {value}}") == "no"
  }

  for value in ["true", "-1", "1e-400", `"0"`, `" "`, "[null]", `{"a": 0}`] {
    expect render(template, "\{\"v\": {value}}") == "yes"
  }
}

test "an unknown condition isn't taken to be false" {
  expect left(ladder) == ladder
  expect render(ladder, `{"b": true}`) fails :missing(["a"])
}

test "a false branch is dropped, and a true one becomes the else" {
  expect left(ladder, `{"a": false}`) == `{% if b %}B{% elif c %}C{% else %}D{% endif %}`
  expect left(ladder, `{"b": false}`) == `{% if a %}A{% elif c %}C{% else %}D{% endif %}`
  expect left(ladder, `{"b": true}`) == `{% if a %}A{% else %}B{% endif %}`
}

test "a name that only a dropped branch uses isn't needed" {
  template = `{% if a %}{{ x }}{% else %}{{ y }}{% endif %}`
  expect fill(template, `{}`).needs == ["a", "x", "y"]
  expect fill(template, `{"a": true}`).needs == ["x"]
  expect render(template, `{"a": false, "y": 1}`) == "1"
}

test "a list with unknown items is still known not to be empty" {
  expect render(`{% if [a] %}yes{% endif %}`, `{}`) == "yes"
}

test "a mistake in a branch waits to see whether the branch is taken" {
  first = left(`{% if vip %}Use {{ shop.code }}{% else %}Hi{% endif %}`, `{"shop": {"key": 1}}`)
  expect first
    == `{% if vip %}{{ fail("the record has no field \"code\"") }}{% else %}Hi{% endif %}`
  expect render(first, `{"vip": false}`) == "Hi"
  expect complaint(first, `{"vip": true}`) == `line 1, column 16: the record has no field "code"`
}

test "a mistake in a condition waits for the conditions above it" {
  template = `{% if a %}A{% elif fail("no") %}B{% else %}C{% endif %}`
  expect left(template) == `{% if a %}A{% else %}{{ fail("no") }}{% endif %}`
  expect complaint(template, `{"a": false}`) == "line 1, column 20: no"
}

test "texts that meet when a condition goes don't form a tag" {
  first = left(`{{ "{" }}{% if a %}x{% endif %}{ b }}`, `{"a": false}`)
  expect render(first, `{"b": 1}`) == `{{ b }}`
}

test "blocks that don't match up are refused" {
  expect complaint(`a {% if a %}b`) == "line 1, column 3: this block has no `endif`"
  expect complaint(`a {% endif %}`) == "line 1, column 3: this `endif` has no block to belong to"
  expect complaint(`{% if a %}{% else %}{% elif b %}`) == "line 1, column 21: expected `endif`"
  expect fill(
    each(`{%`, `{% iffy %}`, `{% if %}{% endif %}`, `{% if a %}{% endif a %}`),
    `{}`,
  ) fails :bad_template(_)
}

test "blocks may nest 100 deep, and an if may have any number of branches" {
  deepest = `{% if a %}`.repeat(100) + `{% endif %}`.repeat(100)
  expect left(deepest) == deepest
  expect complaint(`{% if a %}` + deepest).ends_with("blocks are nested more than 100 deep")

  long = `{% if a %}` + `{% elif b %}`.repeat(5000) + `{% endif %}`
  expect left(long) == long
}

test "a number that can't be compared is refused where it comes in" {
  expect fill("", `{"a": 1e9999999999999999}`) fails :bad_values(_)
  expect fill(`{{ 0e9999999999999999 }}`, `{}`) fails :bad_template(_)
}
