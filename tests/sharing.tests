// Tries large values that a remainder needs in many tags.

import json
import random
import stagefill { fill, render }
import ./helpers { blank, check_stages, filled, left, rendered }
import ./model { term_source }
import ./pairs { wrappings }
import ./samples { sample }

test "a price list isn't repeated for each product while the tier is unknown" {
  products = List.filled_by(300, at => "product_{at}")
  prices = Map.of_pairs([("gold", Map.of(products, product => (product, 5)))])
  site = json.object().put("products", products).put("prices", prices).finish()

  remainder = left(`{% for p in products %}{{ prices[tier][p] }}{% endfor %}`, site)
  expect render(remainder, `{"tier": "gold"}`) == "5".repeat(300)
  expect remainder.size < 2 * site.size
}

// Returns a large value of each shape, as JSON. Each has the word "marker" in it once.
fn large_values() -> List<Text> {
  padding = "x".repeat(1000)
  numbers = List.filled_by(300, at => "{at}")
  [
    "\"marker{padding}\"",
    "[\"marker\", {numbers.join(", ")}]",
    "\{\"marker{padding}\": 1}",
    "\{\"marker\": 1, {numbers.map(number => "\"{number}\": 1").join(", ")}}",
    "[[\"marker{padding}\"]]",
  ]
}

// Checks two stages, in which `b` and `bs` are unknown, and the text that comes after them.
fn check_written_once(template: Str, value: Str) {
  early = "\"a\": {value}, \"site\": \{\"a\": {value}}"
  late = `"b": 0, "bs": [0, 0]`
  at_once = rendered(template, "\{{early}, {late}}")
  for rest in check_stages(template, ["\{{early}}", `{}`], "\{{late}}", at_once) {
    // A template may have written the value out several times itself.
    expect rest.count("marker") <= max(1, template.count("marker"))
  }
}

test "a large value is written once, whichever operation is waiting for it" {
  value = each(large_values())
  for term in wrappings(:name("a"), "b") {
    check_written_once(blank("{term_source(term)} == b").repeat(2), value)
  }
}

test "a large value is written once, wherever it came from and however it's repeated" {
  value = each(large_values())
  source = each("a", "site.a", "[a, 1]", `{"p": a}`, "[a, b]", value)
  use = "{source} == b"
  for body in [
    blank(use),
    "\{% if {use} %}x\{% endif %}",
    "\{% if b %}{blank(use)}\{% elif {use} %}x\{% else %}{blank(use)}\{% endif %}",
    "\{% for x in bs %}{blank(use)}\{% endfor %}",
    "\{% for x in [[{source}]][b] %}x\{% endfor %}",
  ] {
    check_written_once(`{% for pass in [1, 2, 3] %}` + body + `{% endfor %}`, value)
  }
}

fn long_text() -> Text { json.quote("x".repeat(1000)) }

test "only a value that's both large and repeated is moved" {
  values = "\{\"big\": [{long_text()}], \"small\": [1]}"
  expect left(`{{ big[at] }}`, values) == blank("[{long_text()}][at]")

  remainder = fill(`{{ big[at] }}{{ small[at] }}`.repeat(2), values)
  expect remainder.needs == ["at"]
  expect remainder.template
    == "\{% for shared in [[[{long_text()}]]] %}"
      + `{{ shared[0][at] }}{{ [1][at] }}`.repeat(2)
      + `{% endfor %}`
  expect fill(remainder.template, `{}`) == remainder
}

test "a text of up to 196 bytes is repeated, and a longer one is shared" {
  template = `{{ a == t }}{{ b == t }}`
  (short, long) = (json.quote("x".repeat(196)), json.quote("x".repeat(197)))
  expect left(template, "\{\"t\": {short}}") == blank("a == {short}") + blank("b == {short}")
  expect left(template, "\{\"t\": {long}}")
    == "\{% for shared in [[{long}]] %}" + `{{ a == shared[0] }}{{ b == shared[0] }}{% endfor %}`
}

test "sharing a value changes nothing else in a remainder" (seed: u32) {
  var rng = random.new(seed)
  template = sample(edit rng).template
  alone = filled(template, `{}`) else return

  (uses, values) = (`{{ big[at] }}`.repeat(2), "\{\"big\": [{long_text()}]}")
  start = left(uses, values)
  expect left(uses + template, values)
    == start.trim_suffix(`{% endfor %}`) + alone.template + `{% endfor %}`
}

test "large values that are equal, but show differently, aren't mixed up" {
  records = [`"p": 1, "q": 2`, `"q": 2, "p": 1`, `"p": 1.0, "q": 2`]
  tables = records.map(fields => "[\{{fields}}, {long_text()}]").join(", ")
  body = `{% for k, v in table[at] %}{{ k }}{{ v }}{% endfor %} `.repeat(2)
  template = "\{% for table in {each("tables", "[{tables}]")} %}{body}\{% endfor %}"
  expect render(left(template, "\{\"tables\": [{tables}]}"), `{"at": 0}`)
    == "p1q2 p1q2 q2p1 q2p1 p1.0q2 p1.0q2 "
}

test "the variable for shared values never collides with another name" {
  use = `{{ big[at] }}`.repeat(2)
  (template, expected) = each(
    (use, "77"),
    (use + `{{ shared }}{{ shared_2 }}`, "7789"),
    (`{% for shared in xs %}` + use + `{% endfor %}`, "77"),
    (`{{ sum(big[at] for shared in xs) }}`.repeat(2), "77"),
    (`{{ sum(big[at] for shared, shared_2 in xs) }}`.repeat(2), "77"),
    (`{% for shared, shared_2 in xs %}` + use + `{% endfor %}`, "77"),
  )
  remainder = left(template, "\{\"big\": [7, {long_text()}]}")
  expect render(remainder, `{"at": 0, "xs": [0], "shared": 8, "shared_2": 9}`) == expected
}

test "sharing never takes a remainder past a limit on nesting" {
  (blocks, lists, links) =
    each((99, 1, 0), (100, 1, 0), (0, 97, 0), (0, 98, 0), (0, 0, 97), (0, 0, 98))
  uses = blank("big != b" + " and b".repeat(links)).repeat(2)
  template = `{% if b %}`.repeat(blocks) + uses + `{% endif %}`.repeat(blocks)
  values = "\{\"big\": {"[".repeat(lists)}{long_text()}{"]".repeat(lists)}}"
  expect render(left(template, values), `{"b": 1}`) == "truetrue"
}
