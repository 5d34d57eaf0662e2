// Large tables, and stages to fill them in, for the tests of both binding and sharing.

import random { Rng }
import stagefill { render }
import ../helpers { check_stages, pick }

pub const table_source: Text =
  "\{{List.filled_by(200, at => "\"k{at}\": {at}").join(", ")}, \"other\": shop.rate}"

pub const passes: Text = "\"ps\": [{"0, ".repeat(49)}0]"

// Returns a large table that has this entry, and the lookup that picks a number from it.
pub fn any_table(edit rng: Rng, entry: Str) -> (Text, Text) {
  (numbers, fields) = ("7, ".repeat(101), List.filled_by(50, at => "\"p{at}\": 7"))
  pick(edit rng, [
    ("[{numbers}\"marker\", {entry}]", "[hundred]"),
    ("[{numbers}\"marker\", [\{\"p\": {entry}}]]", "[hundred]"),
    ("\{\"marker\": {entry}, {fields.join(", ")}}", "[[\"p0\"][hundred - 100]]"),
    ("\{\"q\": {entry}, \"p\": [{numbers}\"marker\"]}", "[[\"p\"][hundred - 100]][0]"),
    ("[[{numbers}{entry}], [{numbers}\"marker\", {entry}]]", "[hundred - 100][0]"),
  ])
}

pub const plain_entries: List<Text> = ["zero", "shop.rate", "shop.terms", "shop.nmae", `fail("no")`]

const other_values: List<Text> = [
  `"xs": [1, 2, 3]`,
  `"zero": 0`,
  `"key": "a"`,
  "\"shop\": \{\"rate\": 2, \"terms\": [\"{"x".repeat(300)}\"]}",
  `"nothing": null`,
]

// Returns the remainder after each stage, and checks that it gives the right text. The template has
// the word "marker" in it once, and so must each remainder.
pub fn check_marker_once(edit rng: Rng, template: Str) -> List<Text> {
  last = `"marker": [5, 6], "hundred": 100, "enter": 0, "leave": 0`
  all = "\{{other_values.join(", ")}, {last}}"
  stages = (rng.sample(other_values, other_values.size) + [""]).map(values => "\{{values}}")
  remainders = check_stages(template, stages, all, render(template, all))
  expect remainders.all(rest => rest.count("marker") == 1)
  remainders
}
