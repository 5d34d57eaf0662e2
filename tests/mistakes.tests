// Tries the list of the mistakes that `fill` puts off.

import json
import stagefill { fill, render }

const shop = `{"shop": {"name": "Fern"}}`

fn listed(template: Str, values: Str = shop) -> List<(Int, Int, Text)> {
  fill(template, values).mistakes.map(mistake => (mistake.line, mistake.column, mistake.message))
}

fn no_field(name: Str) -> Text { "the record has no field \"{name}\"" }

test "a misspelled field under an unknown condition is listed, and the call succeeds" {
  template = "Hi\n" + `{% if vip %}{{ shop.nmae }}{% else %}{{ shop.name }}{% endif %}`
  expect listed(template) == [(2, 16, no_field("nmae"))]

  remainder = fill(template, shop)
  expect remainder.needs == ["vip"]
  expect render(remainder.template, `{"vip": false}`) == "Hi\nFern"
  expect render(remainder.template, `{"vip": true}`) fails :cant_fill(_)
}

test "a mistake's place is the start of the expression in the tag that uses it" {
  (template, column) = each(
    (`{% if vip and shop.nmae %}x{% endif %}`, 7),
    (`{% if vip %}a{% elif shop.nmae %}x{% endif %}`, 22),
    (`{{ [shop.name, shop.nmae][at] }}`, 4),
    (`{% for x in xs %}{{ shop.nmae }}{{ shop.mtto }}{% endfor %}`, 21),
    (`{% for x in [shop.nmae] %}{% if vip %}{{ x }}{% endif %}{% endfor %}`, 42),
    (`{% if vip %}a{% elif new or shop.nmae %}x{% endif %}`, 22),
    (`{% if vip %}a{% else %}b{{-   shop.nmae }}{% endif %}`, 31),
    (`{% for x in {"p": shop.nmae}[at] %}{% endfor %}`, 13),
    (`{% if vip %}{% for x in shop.nmae %}{% endfor %}{% endif %}`, 25),
  )
  expect listed(template) == [(1, column, no_field("nmae"))]
}

test "each kind of mistake is listed, with the message of its fail" {
  (body, column, message) = each(
    (`{{ shop }}`, 16, "a blank can't show a record"),
    (`{{ shop.name.p }}`, 16, "text has no fields or items"),
    (`{{ shop[1] }}`, 16, "a field's name has to be text, not a number"),
    (`{{ [new][1] }}`, 16, "the list has no item 1"),
    (`{{ [new].p }}`, 16, "a list's index has to be a number, not text"),
    (`{{ shop | upper }}`, 16, "`upper` doesn't work on a record"),
    (`{{ shop < 1 }}`, 16, "can't compare a record with a number"),
    (`{% for x in 1 %}{% endfor %}`, 25, "can't loop over a number"),
  )
  template = `{% if vip %}` + body + `{% endif %}`
  expect listed(template) == [(1, column, message)]
  expect fill(template, shop).template.contains("fail({json.quote(message)})")
}

test "the same message at the same place is listed once" {
  template = `{% for p in ps %}{% if vip %}{{ p.price }}{% endif %}{% endfor %}`
  expect listed(template, `{"ps": [{"price": 1}, {}, {}, {"price": null}]}`)
    == [(1, 33, no_field("price")), (1, 33, "a blank can't show null")]
  expect listed(template, `{"ps": [{"price": null}, {}, {"price": null}, {}]}`)
    == [(1, 33, "a blank can't show null"), (1, 33, no_field("price"))]
}

test "the list is ordered by place, and then by order in the remainder" {
  template = `{% for k in ["z", "a"] %}{{ [shop[k], shop.m][at] }}{{ at or shop[k] }}{% endfor %}`
  expect listed(template) == [
    (1, 29, no_field("z")),
    (1, 29, no_field("m")),
    (1, 29, no_field("a")),
    (1, 56, no_field("z")),
    (1, 56, no_field("a")),
  ]
}

test "ties keep their order in a long list" {
  keys = List.filled_by(300, at => "k{at * 7 % 300}")
  template = `{% for k in keys %}{{ a or {}[k] }}{{ b or {}[k] }}{% endfor %}`
  expect listed(template, json.object().put("keys", keys).finish())
    == [23, 39].flat_map(column => keys.map(key => (1, column, no_field(key))))
}

test "lines and columns count characters, in the template as it was given" {
  tag = `{{ a or shop.nmae }}`
  template = "é😀{tag}\t{tag}\r\n\n  \{#- é\n-#} {tag}é{tag}"
  expect listed(template)
    == [(1, 6), (1, 27), (4, 8), (4, 29)].map(((line, column)) => (line, column, no_field("nmae")))
}

test "a written fail and a mistake that was dropped aren't listed" {
  template = `{% if vip %}{{ fail("no club") }}{% endif %}`
    + `{% if false %}{{ shop.nmae }}{% endif %}{{ "nick" in shop and shop.nick }}`
  expect listed(template) == []
  expect fill(template, shop).template == `{% if vip %}{{ fail("no club") }}{% endif %}false`
}

test "no way of dropping a mistake leaves it in the list" {
  template = each(
    `{{ (vip and shop.nmae) or true }}`,
    `{{ [shop.nmae, vip][1] }}`,
    `{{ [shop.nmae] | size }}`,
    `{% if [shop.nmae] %}x{% endif %}`,
    `{% for x in [shop.nmae] %}x{% endfor %}`,
    `{% for x in [] %}{{ vip or shop.nmae }}{% endfor %}`,
    `{% if vip %}{% elif true %}{% else %}{{ shop.nmae }}{% endif %}`,
    `{% if vip %}{{ new or shop.nmae }}{{ fail("no club") }}{% endif %}`,
    `{% if vip %}{{ fail("no club") or shop.nmae }}{% endif %}`,
  )
  expect listed(template) == []
}

test "a mistake that takes a block's place is the only one listed for the block" {
  body = `{% if new %}{{ shop.a }}{% endif %}{{ new or shop.b }}{{ shop.nmae }}{{ shop.c }}`
  expect listed(`{% if vip %}` + body + `{% endif %}`) == [(1, 70, no_field("nmae"))]
}

test "a written fail isn't listed, wherever it's moved to" {
  body = each(
    `{{ x }}`,
    `{{ [x] }}`,
    `{{ x.p }}`,
    `{{ shop[x] }}`,
    `{{ not x }}`,
    `{{ x | size }}`,
    `{{ 1 + x }}`,
    `{{ new and x }}`,
    `{% if x %}{% endif %}`,
    `{% if new %}{% elif x %}{% endif %}`,
    `{% for y in x %}{% endfor %}`,
  )
  template = "\{% for x in [fail(\"no\")] %}\{% if vip %}{body}\{% endif %}\{% endfor %}"
  expect fill(template, shop).template.contains(`fail("no")`)
  expect listed(template) == []
}

test "a written fail doesn't hide a mistake with the same message" {
  written = "fail({json.quote(no_field("nmae"))})"
  expect listed("\{\{ [{written}, shop.nmae][at] }}\n\{\{ vip or {written} }}")
    == [(1, 4, no_field("nmae"))]
}

test "a name that no value could fit is still needed, and nothing is listed" {
  (template, name, value) = each((`{{ n | round(19) }}`, "n", "1"), (`{{ a < null }}`, "a", "null"))
  rest = fill(template, `{}`)
  expect rest.needs.join(" ") == name and rest.mistakes.is_empty()
  expect render(rest.template, "\{\"{name}\": {value}}") fails :cant_fill(_)
}

test "only the stage that finds a mistake reports it" {
  template =
    `{% if vip %}{{ shop.nmae }}{% endif %}` + "\n" + `{% if vip %}{{ customer.emial }}{% endif %}`
  expect listed(template) == [(1, 16, no_field("nmae"))]
  expect listed(fill(template, shop).template, `{"customer": {}}`) == [(2, 16, no_field("emial"))]
}
