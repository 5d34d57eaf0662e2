// Tries a dash at the start of a blank, where it could be meant as a minus sign.

import stagefill { fill, render }
import ./helpers { complaint }

const values = `{"discount": 5}`

test "a dash that could be a minus sign is refused, with both ways to write it" {
  template = `Total: {{-` + each("discount", "(discount + 1)", `"x"`, "-5", "") + `}}`
  expect fill(template, values) fails :bad_template(_)
  expect render(template, values) fails :bad_template(_)

  message = complaint(template, values)
  expect message.starts_with("line 1, column 10: ")
  expect message.contains(`{{- x }}`) and message.contains(`{{ 0 - x }}`)
}

test "a dash trims before whitespace, and is a minus sign before a digit" {
  (template, expected) = each(
    (`Total: {{- discount }}`, "Total:5"),
    ("Total: \{\{-\ndiscount }}", "Total:5"),
    (`Total: {{-5}}`, "Total: -5"),
    (`Total: {{ 0 - discount }}`, "Total: -5"),
    (`a {{ discount-}} b {%-if discount%}c{%endif%} {#-x#}`, "a 5bc"),
  )
  expect render(template, values) == expected
}
