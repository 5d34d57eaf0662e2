// Tries which missing fields a `default` inside a waiting loop or sum keeps out of `mistakes`.

import stagefill { Mistake, fill, render }

const shop = `{"shop": {}}`

fn misspelling_at(column: Int) -> Mistake {
  Mistake { line: 1, column, message: `the record has no field "nmae"` }
}

test "an unrelated default doesn't hide a misspelling in a waiting list" {
  opening = `{% for p in {"a": [shop.nmae]}[tier] %}{{ p }}`
  (template, column) = each(
    (opening + `{{ q | default(1) }}{% endfor %}`, 13),
    ("x".repeat(100) + opening + `{{ q | default(1) }}{% endfor %}`, 113),
    ("x".repeat(100) + opening + `{% endfor %}`, 113),
    (Text(`{{ sum(p * q | default(1) for p in {"a": [shop.nmae]}[tier]) }}`), 4),
  )
  expect fill(template, shop).mistakes == [misspelling_at(column)]
}

test "a default on the variable holds it back, directly or through an inner one" {
  template = each(
    `{% for p in {"a": [shop.nmae]}[tier] %}{{ p | default("-") }}{% endfor %}`,
    `{% for ps in {"a": [[shop.nmae]]}[tier] %}`
      + `{% for p in ps %}{{ p | default("-") }}{% endfor %}{% endfor %}`,
  )
  rest = fill(template, shop)
  expect rest.mistakes.is_empty()
  expect render(rest.template, `{"tier": "a"}`) == "-"
}
