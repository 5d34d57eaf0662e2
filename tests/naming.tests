// Tries each way to name something and then use it many times, in random orders of stages.

import random { Rng }
import stagefill { render }
import ./helpers { blank, left }

// In these, `IT` is what's named, and `USE` is one use of it. Each item comes with the way to get
// `IT` back out of the variable `t`.
const items: List<(Text, Text)> = [
  ("IT", "t"),
  ("not IT", "t"),
  ("nothing | default(IT)", "t"),
  ("[1, IT]", "t[1]"),
  ("[IT]", "t[zero]"),
  (`{"a": [IT], "b": zero}`, "t.a[0]"),
  (`{"a": IT, "b": shop.nmae}`, "t[key]"),
  (`{"a": IT, "b": shop.nmae}`, "t[key] | default(1)"),
  ("\{\"a\": [IT], \"b\": [{"1, ".repeat(100)}1]}", "[t[key][0], t.a[0]][zero]"),
]

const repeated_terms: List<Text> = [
  "USE + USE",
  "sum(USE for x in xs)",
  "sum(USE for x in [1, 2])",
  "sum(sum(USE * u for x in xs) for u in [zero + 1])",
]

const repeated_blocks: List<Text> = [
  `{% for x in xs %}{{ USE }}{% endfor %}`,
  `{% if USE %}{{ USE }}{% endif %}`,
  `{% if zero %}{% elif USE %}{% for u in [USE] %}{{ u }}{% endfor %}{% endif %}`,
  `{% for x in xs %}{% for u in [[USE]][zero] %}{{ u }}{% endfor %}{% endfor %}`,
]

const other_values: List<Text> = [
  `"xs": [1, 2, 3]`,
  `"zero": 0`,
  `"key": "a"`,
  `"shop": {"rate": 2}`,
  `"nothing": null`,
]

fn pick<T: Copy>(edit rng: Rng, choices: [T]) -> T { choices[rng.below(choices.size)] }

// Each use comes between the names `enter` and `leave`.
fn naming(edit rng: Rng, it: Str) -> Text {
  (shape, access) = pick(edit rng, items)
  heading = "for t in [{shape.replace("IT", "({it})")}]"
  use = "(enter + [{access}][zero] | upper | size + leave)"
  term = pick(edit rng, repeated_terms).replace("USE", use)
  inner = match rng.below(4) {
    0 => return blank("sum({term} {heading})")
    1 => blank(term)
    else => pick(edit rng, repeated_blocks).replace("USE", use)
  }

  "\{% {heading} %}{inner}\{% endfor %}"
}

// `it` has the word "marker" in it once. After each stage, that has to be in the remainder once,
// and outside every use, since it would otherwise be worked out again for each.
fn check_named_once(edit rng: Rng, it: Str) {
  template = naming(edit rng, it)
  last = `"marker": [5, 6], "hundred": 100, "enter": 0, "leave": 0`
  all = "\{{other_values.join(", ")}, {last}}"
  var rest = template
  for values in rng.sample(other_values, other_values.size) + [""] {
    rest = left(rest, "\{{values}}")
    expect rest.count("marker") == 1
    expect not rest.split_text("enter")
      .list()[1..]
      .any(use => use.cut_text("leave").0.contains("marker"))
    expect render(rest, all) == render(template, all)
  }
}

test "a waiting expression is written once and worked out once, however it's named" (seed: u32) {
  var rng = random.new(seed)
  for it in [
    "sum(n for n in marker)",
    "sum(n * marker[0] for n in [shop.rate])",
    "zero in marker",
    "marker == xs",
    "marker | size",
    "marker[0] * shop.rate",
    "[{"1, ".repeat(100)}marker[0]][hundred]",
  ] {
    check_named_once(edit rng, it)
  }
}
