// Tries a dash at the start of a blank, where it could be meant as a minus sign.

import stagefill { Mistake, fill, render }
import ./helpers { complaint }

const values = `{"discount": 5}`

test "a dash that could be a minus sign is refused, with both ways to write it" {
  template = `Total: {{-` + each("discount", "(discount + 1)", `"x"`, "-5", "") + `}}`
  expect fill(template, values) fails :bad_template(_)
  expect render(template, values) fails :bad_template(_)

  message = complaint(template, values)
  expect message.starts_with("line 1, column 10: ")
  expect message.contains(`{{- x }}`) and message.contains(`{{ 0 - x }}`)
}

test "a dash trims before whitespace, and is a minus sign before a digit" {
  (template, expected) = each(
    (`Total: {{- discount }}`, "Total:5"),
    ("Total: \{\{-\ndiscount }}", "Total:5"),
    (`Total: {{-5}}`, "Total: -5"),
    (`Total: {{ 0 - discount }}`, "Total: -5"),
    (`a {{ discount-}} b {%-if discount%}c{%endif%} {#-x#}`, "a 5bc"),
  )
  expect render(template, values) == expected
}

test "a dash that touches an expression either shows as a minus sign or is refused" {
  (rest, closing) = (each("", "1", "x", "1)", "1][0]", `1"`, `"p": 1}.p`), each(`}}`, ` -}}`))
  for first in List.filled_by(256, code => Char(u8(code))) {
    if first is ' ' | '\t' | '\n' | '\r' | '\u{c}' { continue }
    text = render("a \{\{-{first}{rest}{closing}", `{"x": 1, "xx": 1, "x1": 1}`) catch e {
      expect first.is_digit() or e is :bad_template(Mistake { line: 1, column: 5, .. })
      continue
    }

    expect text.starts_with("a -{first}")
  }
}

test "any whitespace after the dash makes it trim" {
  expect render("a \{\{-{each(" ", "\t", "\n", "\r\n", "\u{c}")}discount}}", values) == "a5"
}
