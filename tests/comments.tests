// Tries comments, and text that looks like one.

import stagefill { fill, render }
import ./helpers { complaint, left }

const values = `{"total": 5, "cost": 3}`

test "a comment with another opener inside it is refused at its start" {
  (template, column) = each(
    (`<style>@media print{#nav{display:none}}</style>Total: {{ total }} {# in euros #}Thanks`, 20),
    (`{# old {# note #} price: {{ cost }} #}`, 1),
  )
  expect fill(template, values) fails :bad_template(_)
  expect render(template, values) fails :bad_template(_)
  expect complaint(template, values).starts_with("line 1, column {column}: ")
  expect complaint(template, values).contains(`{{ "{#" }}`)
}

test "an opener that's split or quoted is text" {
  expect render(`print{ #nav{}}{{ total }}{# {{ a }} #}`, values) == `print{ #nav{}}5`

  quoted = `print{{ "{#" }}nav{}}{# a #}{# b #}`
  expect render(each(Text(quoted), left(quoted)), values) == `print{#nav{}}`
}
