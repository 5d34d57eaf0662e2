// Tries the dashes that trim whitespace, and those at the start of a blank that could be meant as a
// minus sign.

import stagefill { Mistake, fill, render }
import ./helpers { complaint, left }

const values = `{"discount": 5}`

test "whitespace is kept unless a dash asks for it to go" {
  expect render(" {`{{ 1 }}`} \n {`{% if true %}`} \r\n{`{% endif %}`}\n", `{}`) == " 1 \n  \r\n\n"
  expect render(`a {{- 1 }} b {{ 2 -}} c {#- #} d {# -#} e`, `{}`) == "a1 b 2c d e"
}

test "dashes work on every tag of a block" {
  gap = " \t\r\n"
  tags = [
    `{%- for x in [0, 1, 2] -%}`,
    `{%-if x == 0-%}`,
    "a",
    `{%- elif x - 1 -%}`,
    "b",
    `{%- else -%}`,
    "c",
    `{%- endif -%}`,
    `{%- endfor -%}`,
  ]
  expect render(gap + tags.join(gap) + gap, `{}`) == "acb"
}

test "a comment's dash trims, though a digit follows it" {
  expect render(`a {#-2027 prices-#} b`, `{}`) == "ab"
}

// Returns a comment that starts with each character but the dash, and a blank that starts with each
// kind of expression but a number with no sign. Each comes with its edges and the text that it
// shows.
fn tight_tags() -> List<(Text, Text, Text, Text)> {
  var tags = List<(Text, Text, Text, Text)>()
  for byte in 0..256 {
    if byte != '-' { tags.push((`{#`, "{Char(u8(byte))}", `#}`, "")) }
  }

  for expr in ["x", "(1)", "[1][0]", `{"a":1}.a`, `"1"`, "x+0"] {
    tags.push((`{{`, expr, `}}`, "1"))
  }

  tags.push((`{{`, "-1", `}}`, "-1"))
  tags
}

test "a dash trims just its own side, whatever it touches inside the tag" {
  (before, after) = (each("", "-"), each("", "-"))
  for (opening, inside, closing, shown) in tight_tags() {
    // A blank's first dash is the only one that needs a space.
    space = if opening == `{{` { " ".repeat(before.size) } else { "" }
    expect render("a {opening}{before}{space}{inside}{after}{closing} b", `{"x": 1}`)
      == "a{gap_beside(before)}{shown}{gap_beside(after)}b"
  }
}

fn gap_beside(dash: Str) -> Text {
  if dash.is_empty() { " " } else { "" }
}

test "a dash never trims a value, whichever stage gives it" {
  template = `{{ a }} {{- b -}} {{ c }}`
  expect render(left(template, `{"a": "a ", "c": " c"}`), `{"b": "b"}`) == "a b c"
  expect render(template, `{"a": "a ", "b": "b", "c": " c"}`) == "a b c"
}

test "braces that a comment or a dash brings together don't form a tag" {
  template = each(`{{ "{" }}{# #}{ a }}`, `{ {#- -#} { a }}`)
  expect render(left(template), `{"a": 1}`) == `{{ a }}`
  expect fill(left(`{ {{- a }}`), `{}`).needs == ["a"]
}

test "a dash before a digit is a minus sign" {
  expect render(`a {{-1}} {{- x-}} b`, `{"x": 2}`) == "a -12b"
}

test "a dash that could be a minus sign is refused, with both ways to write it" {
  template = `Total: {{-` + each("discount", "(discount + 1)", `"x"`, "-5", "") + `}}`
  expect fill(template, values) fails :bad_template(_)
  expect render(template, values) fails :bad_template(_)

  message = complaint(template, values)
  expect message.starts_with("line 1, column 10: ")
  expect message.contains(`{{- x }}`) and message.contains(`{{ 0 - x }}`)
}

test "a dash trims before whitespace, and is a minus sign before a digit" {
  (template, expected) = each(
    (`Total: {{- discount }}`, "Total:5"),
    ("Total: \{\{-\ndiscount }}", "Total:5"),
    (`Total: {{-5}}`, "Total: -5"),
    (`Total: {{ 0 - discount }}`, "Total: -5"),
    (`a {{ discount-}} b {%-if discount%}c{%endif%} {#-x#}`, "a 5bc"),
  )
  expect render(template, values) == expected
}

test "a dash that touches an expression either shows as a minus sign or is refused" {
  (rest, closing) = (each("", "1", "x", "1)", "1][0]", `1"`, `"p": 1}.p`), each(`}}`, ` -}}`))
  for first in List.filled_by(256, code => Char(u8(code))) {
    if first is ' ' | '\t' | '\n' | '\r' | '\u{c}' { continue }
    text = render("a \{\{-{first}{rest}{closing}", `{"x": 1, "xx": 1, "x1": 1}`) catch e {
      expect first.is_digit() or e is :bad_template(Mistake { line: 1, column: 5, .. })
      continue
    }

    expect text.starts_with("a -{first}")
  }
}

test "any whitespace after the dash makes it trim" {
  expect render("a \{\{-{each(" ", "\t", "\n", "\r\n", "\u{c}")}discount}}", values) == "a5"
}
