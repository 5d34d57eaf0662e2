// Tries each way to name something and then use it many times, in random orders of stages.

import random { Rng }
import stagefill { render }
import ./helpers { blank, check_stages, pick }

// In these, `IT` is what's named, and `USE` is one use of it. Each item comes with the way to get
// `IT` back out of the variable `t`.
const items: List<(Text, Text)> = [
  ("IT", "t"),
  ("not IT", "t"),
  ("nothing | default(IT)", "t"),
  ("[1, IT]", "t[1]"),
  ("[IT]", "t[zero]"),
  (`{"a": [IT], "b": zero}`, "t.a[0]"),
  (`{"a": IT, "b": shop.nmae}`, "t[key]"),
  (`{"a": IT, "b": shop.nmae}`, "t[key] | default(1)"),
  ("\{\"a\": [IT], \"b\": [{"1, ".repeat(100)}1]}", "[t[key][0], t.a[0]][zero]"),
]

const repeated_terms: List<Text> = [
  "USE + USE",
  "sum(USE for x in xs)",
  "sum(USE for x in [1, 2])",
  "sum(sum(USE * u for x in xs) for u in [zero + 1])",
]

const repeated_blocks: List<Text> = [
  `{% for x in xs %}{{ USE }}{% endfor %}`,
  `{% if USE %}{{ USE }}{% endif %}`,
  `{% if zero %}{% elif USE %}{% for u in [USE] %}{{ u }}{% endfor %}{% endif %}`,
  `{% for x in xs %}{% for u in [[USE]][zero] %}{{ u }}{% endfor %}{% endfor %}`,
]

const other_values: List<Text> = [
  `"xs": [1, 2, 3]`,
  `"zero": 0`,
  `"key": "a"`,
  "\"shop\": \{\"rate\": 2, \"terms\": [\"{"x".repeat(300)}\"]}",
  `"nothing": null`,
]

// Returns a template that names `it`, and uses it repeatedly with `lookup` after it. Each use comes
// between the names `enter` and `leave`.
fn naming(edit rng: Rng, item: (Text, Text), it: Str, lookup: Str = "") -> Text {
  heading = "for t in [{item.0.replace("IT", "({it})")}]"
  use = "(enter + [{item.1}][zero]{lookup} | upper | size + leave)"
  term = pick(edit rng, repeated_terms).replace("USE", use)
  inner = match rng.below(4) {
    0 => return blank("sum({term} {heading})")
    1 => blank(term)
    else => pick(edit rng, repeated_blocks).replace("USE", use)
  }

  "\{% {heading} %}{inner}\{% endfor %}"
}

// Returns the remainder after each stage, and checks that it gives the right text. The template has
// the word "marker" in it once, and so must each remainder.
fn stages_of(edit rng: Rng, template: Str) -> List<Text> {
  last = `"marker": [5, 6], "hundred": 100, "enter": 0, "leave": 0`
  all = "\{{other_values.join(", ")}, {last}}"
  stages = (rng.sample(other_values, other_values.size) + [""]).map(values => "\{{values}}")
  remainders = check_stages(template, stages, all, render(template, all))
  expect remainders.all(rest => rest.count("marker") == 1)
  remainders
}

test "a waiting expression is written once and worked out once, however it's named" (seed: u32) {
  var rng = random.new(seed)
  for it in [
    "sum(n for n in marker)",
    "sum(n * marker[0] for n in [shop.rate])",
    "zero in marker",
    "marker == xs",
    "marker | size",
    "marker[0] * shop.rate",
    "[{"1, ".repeat(100)}marker[0]][hundred]",
  ] {
    for rest in stages_of(edit rng, naming(edit rng, pick(edit rng, items), it)) {
      // Inside a use, it would be worked out again each time.
      uses = rest.split_text("enter").list()[1..].map(after => after.cut_text("leave").0)
      expect not uses.any(use => use.contains("marker"))
    }
  }
}

// Returns a large table that has this entry, and the lookup that picks a number from it.
fn any_table(edit rng: Rng, entry: Str) -> (Text, Text) {
  (numbers, fields) = ("7, ".repeat(101), List.filled_by(50, at => "\"p{at}\": 7"))
  pick(edit rng, [
    ("[{numbers}\"marker\", {entry}]", "[hundred]"),
    ("[{numbers}\"marker\", [\{\"p\": {entry}}]]", "[hundred]"),
    ("\{\"marker\": {entry}, {fields.join(", ")}}", "[[\"p0\"][hundred - 100]]"),
    ("\{\"q\": {entry}, \"p\": [{numbers}\"marker\"]}", "[[\"p\"][hundred - 100]][0]"),
    ("[[{numbers}{entry}], [{numbers}\"marker\", {entry}]]", "[hundred - 100][0]"),
  ])
}

const plain_entries: List<Text> = ["zero", "shop.rate", "shop.terms", "shop.nmae", `fail("no")`]

test "a named table is written once, wherever its entries come from" (seed: u32) {
  var rng = random.new(seed)
  for entry in plain_entries + ["shop.rate * zero", "sum(n for n in xs)"] {
    (it, lookup) = any_table(edit rng, entry)
    item = pick(edit rng, items.filter(each => each.0 != "not IT"))
    _ = stages_of(edit rng, naming(edit rng, item, it, lookup))
  }
}

test "so is one that's written inside a loop or a sum" (seed: u32) {
  var rng = random.new(seed)
  for entry in plain_entries {
    (it, lookup) = any_table(edit rng, entry)
    template = pick(edit rng, [
      `{% for x in xs %}{{ USE }}{% endfor %}`,
      `{% for x in xs %}{% if enter %}{{ USE + x }}{% endif %}{% endfor %}`,
      `{{ sum(USE for x in xs) }}`,
    ])
    _ = stages_of(edit rng, template.replace("USE", it + lookup))
  }
}
