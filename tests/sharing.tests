// Tries large values that a remainder needs in many tags.

import json
import stagefill { render }
import ./helpers { blank, filled, left, rendered }
import ./model { term_source }
import ./pairs { wrappings }

test "a price list isn't repeated for each product while the tier is unknown" {
  products = List.filled_by(300, at => "product_{at}")
  prices = Map.of_pairs([("gold", Map.of(products, product => (product, 5)))])
  site = json.object().put("products", products).put("prices", prices).finish()

  remainder = left(`{% for p in products %}{{ prices[tier][p] }}{% endfor %}`, site)
  expect render(remainder, `{"tier": "gold"}`) == "5".repeat(300)
  expect remainder.size < 2 * site.size
}

// Returns a large value of each shape, as JSON. Each has the word "marker" in it once.
fn large_values() -> List<Text> {
  padding = "x".repeat(1000)
  numbers = List.filled_by(300, at => "{at}")
  [
    "\"marker{padding}\"",
    "[\"marker\", {numbers.join(", ")}]",
    "\{\"marker{padding}\": 1}",
    "\{\"marker\": 1, {numbers.map(number => "\"{number}\": 1").join(", ")}}",
    "[[\"marker{padding}\"]]",
  ]
}

// Checks two stages, in which `b` and `bs` are unknown, and the text that comes after them.
fn check_written_once(template: Str, value: Str) {
  early = "\"a\": {value}, \"site\": \{\"a\": {value}}"
  late = `"b": 0, "bs": [0, 0]`
  at_once = rendered(template, "\{{early}, {late}}")
  var rest: Text = template
  for values in ["\{{early}}", `{}`] {
    rest = filled(rest, values)?.template else {
      expect at_once is none
      return
    }

    // A template may have written the value out several times itself.
    expect rest.count("marker") <= max(1, template.count("marker"))
    expect rendered(rest, "\{{late}}") == at_once
  }
}

test "a large value is written once, whichever operation is waiting for it" {
  value = each(large_values())
  for term in wrappings(:name("a"), "b") {
    check_written_once(blank("{term_source(term)} == b").repeat(2), value)
  }
}

test "a large value is written once, wherever it came from and however it's repeated" {
  value = each(large_values())
  source = each("a", "site.a", "[a, 1]", `{"p": a}`, "[a, b]", value)
  use = "{source} == b"
  for body in [
    blank(use),
    "\{% if {use} %}x\{% endif %}",
    "\{% if b %}{blank(use)}\{% elif {use} %}x\{% else %}{blank(use)}\{% endif %}",
    "\{% for x in bs %}{blank(use)}\{% endfor %}",
    "\{% for x in [[{source}]][b] %}x\{% endfor %}",
  ] {
    check_written_once(`{% for pass in [1, 2, 3] %}` + body + `{% endfor %}`, value)
  }
}
