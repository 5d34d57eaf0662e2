import stagefill { fill, render }
import ./helpers { blank, left }

fn test_of(condition: Str) -> Text { `{% if ` + condition + ` %}x{% endif %}` }

test "not binds more tightly than and, and that more tightly than or" {
  (a, b, c) = (each(false, true), each(false, true), each(false, true))
  values = "\{\"a\": {a}, \"b\": {b}, \"c\": {c}}"
  expect render(blank("a or not b and c"), values) == "{a or (not b and c)}"
  expect render(blank("not (a or b) and c"), values) == "{not (a or b) and c}"
}

test "a known side that settles nothing is dropped" {
  values = `{"yes": 1, "no": ""}`
  condition = each("yes and a", "a and yes", "no or a", "a or no", "not not a", "not (not a or no)")
  expect left(test_of(condition), values) == test_of("a")
}

test "either side can settle the whole, and then the other isn't needed" {
  expect render(test_of(each("a.b and false", "false and a.b")), `{}`) == ""
  expect render(test_of(each("a.b or true", "true or a.b")), `{}`) == "x"
}

test "a side that fails matters only if the other doesn't settle the whole" {
  template = test_of(each("shop.typo and a", "a and shop.typo"))
  first = left(template, `{"shop": {}}`)
  expect render(first, `{"a": false}`) == ""
  expect render(template, `{"shop": {}, "a": false}`) == ""
  expect render(first, `{"a": true}`) fails :cant_fill(_)
  expect fill(test_of(`not fail("a") or fail("b")`), `{}`) fails :cant_fill(_)
}

test "an unknown name isn't false under not" {
  expect render(test_of("not a"), `{}`) fails :missing(["a"])
}

test "and gives true or false, even after one side is dropped" {
  first = left(blank("name and yes"), `{"yes": true}`)
  expect first == blank("not not name")
  expect render(first, `{"name": "Ada"}`) == "true"
}

test "the remainder keeps the parentheses that it needs" {
  expr =
    each("(a or b) and c", "a and (b and c)", "not (a and b)", "(not a).b", "a or b and c or d")
  expect left(blank(expr)) == blank(expr)
}

test "a keyword isn't a name, but may begin one" {
  expect fill(blank(each("and", "a or", "not", "a not b")), `{}`) fails :bad_template(_)
  expect fill(blank("note or order.and"), `{}`).needs == ["note", "order"]
}

test "a search behind a flag that's off takes no time" {
  ids = List.filled_by(50_000, at => "{at}").join(",")
  template = `{% for id in ids %}` + test_of("has_sale and id in ids") + `{% endfor %}`
  expect render(template, "\{\"has_sale\": false, \"ids\": [{ids}]}") == ""
}
