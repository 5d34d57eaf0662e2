import stagefill { fill, render }
import ./helpers { blank, complaint, left }

test "each filter does its job" {
  values = `{"v": "<É & 'x'/\"y\">"}`
  expect render(blank("v | html"), values) == "&lt;É &amp; &#39;x&#39;/&quot;y&quot;&gt;"
  expect render(blank("v | url"), values) == "%3C%C3%89%20%26%20%27x%27%2F%22y%22%3E"
  expect render(blank("v | upper"), values) == `<É & 'X'/"Y">`
  expect render(blank("v | lower"), values) == `<é & 'x'/"y">`
  expect render(blank("v | size"), values) == "13"
  expect render(`{{ [1, 2] | size }} {{ {"a": 1} | size }} {{ 1.50 | html }}`, `{}`) == "2 1 1.50"
}

test "a value is escaped once, whichever stage gives it" {
  template = `{{ a | html }} {{ b | upper | html }}`
  first = left(template, `{"a": "&"}`)
  expect first == `&amp; {{ b | upper | html }}`
  expect render(first, `{"b": "x&"}`) == "&amp; X&amp;"
}

test "a size doesn't wait for the items" {
  expect render(`{{ [a, fail("no")] | size }} {{ {"x": a} | size }}`, `{}`) == "2 1"
}

test "an unknown name has no size yet" {
  expect render(blank("a | size"), `{}`) fails :missing(["a"])
}

test "a filter binds more tightly than an operator" {
  expect render(blank("a.b | size - 1 == 0"), `{"a": {"b": "x"}}`) == "true"
  expr = each("(a + b) | html", "a + b | size", "(a | upper)[0]")
  expect left(blank(expr)) == blank(expr)
}

test "a filter refuses values that it doesn't work on" {
  expect complaint(blank("null | html")) == "line 1, column 4: `html` doesn't work on null"
  expect fill(blank(each("1 | size", "[] | upper", `fail("no") | url`)), `{}`) fails :cant_fill(_)
}

test "a filter that doesn't exist is refused, even where it isn't reached" {
  expect complaint(`{% if false %}{{ a | htm }}{% endif %}`)
    == "line 1, column 22: expected a filter: html, url, upper, lower, size, round, grouped, default"
}
