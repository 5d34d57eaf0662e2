// Tries waiting expressions that a loop's or a sum's variable stands for.

import stagefill { Remainder, fill, render }
import ./helpers { left }

fn lines(count: Int) -> Text { "\"lines\": [{List.filled(count, `{"qty": 1}`).join(", ")}]" }

const shares = `{{ shop }}{% for total in [sum(l.qty for l in lines)] %}`
  + `{% for l in lines %}{{ l.qty }} of {{ total }};{% endfor %}{% endfor %}`

test "a named total stays outside the loop that uses it" {
  rest = fill(shares, `{"shop": "Fern"}`)
  expect rest.template == shares.replace(`{{ shop }}`, "Fern") and rest.needs == ["lines"]
  expect render(rest.template, "\{{lines(3)}}") == "Fern" + "1 of 3;".repeat(3)

  filter =
    `{% for ok in [me in xs] %}{% for x in xs %}{% if ok %}.{% endif %}{% endfor %}{% endfor %}`
  expect left(filter) == filter
  expect render(left(filter), `{"me": -1, "xs": [0, 1]}`) == ""
}

test "a total that a sum names stays outside its term" {
  template = `{{ sum(sum(l.qty * total for l in lines) for total in [sum(l.qty for l in lines)]) }}`
  expect left(template) == template
  expect render(left(template), "\{{lines(3)}}") == "9"
}

test "a named total is written once, though its uses are unrolled" {
  template = shares.replace("sum(l.qty", "sum(l.qty * rate")
  rest = fill(template, "\{\"shop\": \"Fern\", {lines(50)}}")
  expect rest.needs == ["rate"] and rest.template.count("rate") == 50
  expect render(rest.template, `{"rate": 2}`) == "Fern" + "1 of 100;".repeat(50)
}

test "each month's balance is written once" {
  (balance, months, values, expected) = each(
    ("(b * 1.01 + 5) | round(2)", 36, `{}`, "358.48"),
    ("(b + b * rate) | round(2)", 24, `{"rate": 0.01}`, "126.96"),
  )
  template =
    "\{% for b in [{balance}] %}".repeat(months) + `{{ b }}` + `{% endfor %}`.repeat(months)
  rest = fill(template, values)
  expect rest.template.size < 100_000 and rest.needs == ["b"]
  expect render(rest.template, `{"b": 100}`) == expected
}

test "what's known of a named record is still filled in" {
  template =
    `{% for t in [{"a": 1, "b": sum(l.qty for l in lines)}] %}{{ t.a }}{{ t.a }}{% endfor %}`
  expect fill(template, `{}`) == Remainder { template: "11", needs: [], mistakes: [] }
}

test "a mistake in a named total matters only if it's used" {
  template = `{% for t in [sum(l.qty for l in lines)] %}{{ shop }}`
    + `{% if show %}{{ t }} {{ t }}{% endif %}{% endfor %}`
  rest = left(template, `{"shop": "Fern"}`)
  expect render(rest, each(`{"show": false}`, `{"show": false, "lines": 7}`)) == "Fern"
  expect render(rest, `{"show": true, "lines": 7}`) fails :cant_fill(_)
  expect render(rest, `{"show": true, "lines": [{"qty": 2}, {"qty": 3}]}`) == "Fern5 5"
}
