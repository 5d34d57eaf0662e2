import json
import stagefill { fill, render }
import ./helpers { blank, complaint, left }

const shop = `{"shop": {"name": "Fern", "tags": ["new", "green"], "a b": 1, "null": 2}}`

test "fields and items are looked up" {
  template = `{{ shop.name }} {{ shop.tags[1] }} {{ shop["a b"] }} {{ shop.null }}`
  expect render(template, shop) == "Fern green 1 2"
}

test "a lookup in an unknown name needs that name" {
  remainder = fill(`{{ (user)["name"] }} {{ user.tags[ at ]["a b"] }}`, `{}`)
  expect remainder.template == `{{ user.name }} {{ user.tags[at]["a b"] }}`
  expect remainder.needs == ["user", "at"]
}

test "a known table is carried along until its key is known" {
  first = fill(`{{ rates[tier] }}`, `{"rates": {"gold": 0.20, "}}": "{{ tier }}"}}`)
  expect first.template == `{{ {"gold": 0.20, "}}": "{{ tier }}"}[tier] }}`
  expect first.needs == ["tier"]
  expect render(first.template, `{"tier": "}}"}`) == `{{ tier }}`
}

test "any value is carried along exactly" (sample: json.Sample) {
  values = json.object().put("v", sample.tree()).finish()
  carried = left(`{{ [v][at] }}`, values)
  expect left(carried) == carried
  expect json.equals(carried[4..carried.size - 8], sample.tree().json())
}

test "only the part that's picked from a list or a record matters" {
  expect left(`{{ [a, b, fail("no")][1] }} {{ {"x": a, "y": 2}.y }}`) == `{{ b }} 2`

  first = left(`{{ ["ok", shop.typo][at] }}`, shop)
  expect first == `{{ ["ok", fail("the record has no field \"typo\"")][at] }}`
  expect render(first, `{"at": 0}`) == "ok"
  expect render(first, `{"at": 1}`) fails :cant_fill(_)
}

test "a part that isn't there is a mistake, and isn't left empty" {
  expect complaint(`{{ shop.nmae }}`, shop) == `line 1, column 4: the record has no field "nmae"`
  expect complaint(`{{ shop.tags[2] }}`, shop) == "line 1, column 4: the list has no item 2"
  expr = each("shop.tags[-1]", "shop.tags[0.5]", "shop.tags.a", "shop[0]", "1.a", "null[unknown]")
  expect fill(blank(expr), shop) fails :cant_fill(_)
}

test "a part that isn't there is left as a fail, whatever waits to use it" {
  (before, after) = each(
    (`{{ `, ` }}`),
    (`{{ a[`, `] }}`),
    (`{{ not `, ` }}`),
    (`{{ a or `, ` }}`),
    (`{{ a + `, ` }}`),
    (`{{ `, ` | size }}`),
    (`{{ a | round(`, `) }}`),
    (`{{ sum(`, ` for x in a) }}`),
    (`{{ sum(x for x in `, `) }}`),
    (`{% if `, ` %}{% endif %}`),
    (`{% for x in `, ` %}{% endfor %}`),
  )
  (missing, message) = each(
    ("shop.nmae", `the record has no field "nmae"`),
    ("shop.tags[2][key].p", "the list has no item 2"),
    ("null[key]", "null has no fields or items"),
    (`shop.nmae[fail("no")]`, `the record has no field "nmae"`),
  )

  remainder = fill("{before}[\{\"p\": {missing}}][at].p{after}", shop)
  expect remainder.template == "{before}[\{\"p\": fail({json.quote(message)})}][at].p{after}"
  expect remainder.mistakes.map(mistake => mistake.message) == [message]
}

test "fail is only special before a parenthesis" {
  expect complaint(`{{ fail("no stock") }}`) == "line 1, column 4: no stock"
  expect render(`{{ fail }} {{ nullable }}`, `{"fail": 1, "nullable": -2.5e+3}`) == "1 -2.5e+3"
}

test "a badly written expression is refused" {
  expr = each(
    "a.",
    "a.1",
    "a[",
    "[1 2]",
    "[,]",
    "(a",
    "01",
    "-",
    "1e",
    "fail(a)",
    `{a: 1}`,
    `{"a": 1, "a": 2}`,
  )
  expect fill(blank(expr), `{}`) fails :bad_template(_)
}

fn nested(lists: Int, inner: Str) -> Text { "[".repeat(lists) + inner + "]".repeat(lists) }

test "an expression may have 100 levels, and no more" {
  for expr in [nested(99, "a"), "a" + ".b".repeat(99)] { expect left(blank(expr)) == blank(expr) }

  expr = each(nested(100, "a"), "a" + ".b".repeat(100), "(".repeat(9999), "a" + ".b".repeat(99_999))
  expect complaint(blank(expr)) == "line 1, column 4: this expression has more than 100 levels"
}

test "a remainder that couldn't be read back is refused" {
  values = "\{\"v\": {nested(98, "1")}}"
  expect fill(left(`{{ v[a] }}`, values), `{}`).needs == ["a"]
  expect fill(`{{ v[a][a] }}`, values) fails :remainder_too_deep
  expect fill("", "\{\"v\": {nested(101, "1")}}") fails :bad_values(_)
}
