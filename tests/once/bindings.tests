// Tries writing once what a loop's or a sum's variable stands for. Here that's called naming it, as
// it is in NOTES.md.

import random { Rng }
import stagefill { Remainder, fill, render }
import ../helpers { blank, left, pick }
import ./fixtures { any_table, check_marker_once, passes, plain_entries, table_source }

fn lines(count: Int) -> Text { "\"lines\": [{List.filled(count, `{"qty": 1}`).join(", ")}]" }

const shares = `{{ shop }}{% for total in [sum(l.qty for l in lines)] %}`
  + `{% for l in lines %}{{ l.qty }} of {{ total }};{% endfor %}{% endfor %}`

test "a named total stays outside the loop that uses it" {
  rest = fill(shares, `{"shop": "Fern"}`)
  expect rest.template == shares.replace(`{{ shop }}`, "Fern") and rest.needs == ["lines"]
  expect render(rest.template, "\{{lines(3)}}") == "Fern" + "1 of 3;".repeat(3)

  filter =
    `{% for ok in [me in xs] %}{% for x in xs %}{% if ok %}.{% endif %}{% endfor %}{% endfor %}`
  expect left(filter) == filter
  expect render(left(filter), `{"me": -1, "xs": [0, 1]}`) == ""
}

test "a total that a sum names stays outside its term" {
  template = `{{ sum(sum(l.qty * total for l in lines) for total in [sum(l.qty for l in lines)]) }}`
  expect left(template) == template
  expect render(left(template), "\{{lines(3)}}") == "9"
}

test "a named total is written once, though its uses are unrolled" {
  template = shares.replace("sum(l.qty", "sum(l.qty * rate")
  rest = fill(template, "\{\"shop\": \"Fern\", {lines(50)}}")
  expect rest.needs == ["rate"] and rest.template.count("rate") == 50
  expect render(rest.template, `{"rate": 2}`) == "Fern" + "1 of 100;".repeat(50)
}

test "each month's balance is written once" {
  (balance, months, values, expected) = each(
    ("(b * 1.01 + 5) | round(2)", 36, `{}`, "358.48"),
    ("(b + b * rate) | round(2)", 24, `{"rate": 0.01}`, "126.96"),
  )
  template =
    "\{% for b in [{balance}] %}".repeat(months) + `{{ b }}` + `{% endfor %}`.repeat(months)
  rest = fill(template, values)
  expect rest.template.size < 100_000 and rest.needs == ["b"]
  expect render(rest.template, `{"b": 100}`) == expected
}

test "what's known of a named record is still filled in" {
  template =
    `{% for t in [{"a": 1, "b": sum(l.qty for l in lines)}] %}{{ t.a }}{{ t.a }}{% endfor %}`
  expect fill(template, `{}`) == Remainder { template: "11", needs: [], mistakes: [] }
}

test "a mistake in a named total matters only if it's used" {
  template = `{% for t in [sum(l.qty for l in lines)] %}{{ shop }}`
    + `{% if show %}{{ t }} {{ t }}{% endif %}{% endfor %}`
  rest = left(template, `{"shop": "Fern"}`)
  expect render(rest, each(`{"show": false}`, `{"show": false, "lines": 7}`)) == "Fern"
  expect render(rest, `{"show": true, "lines": 7}`) fails :cant_fill(_)
  expect render(rest, `{"show": true, "lines": [{"qty": 2}, {"qty": 3}]}`) == "Fern5 5"
}

test "something short is copied, and something that's used once is written where it's used" {
  expect left(`{% for u in [user.id] %}{{ u }}{{ u }}{% endfor %}`) == `{{ user.id }}{{ user.id }}`
  expect left(`{% for t in [a + 1, b * 2] %}{% if c %}{{ t }}{% endif %}{% endfor %}`)
    == `{% if c %}{{ a + 1 }}{% endif %}{% if c %}{{ b * 2 }}{% endif %}`
}

test "only the parts that are used are kept, and only their names are needed" {
  rest =
    fill(`{% for t in [[a + 1, b + 1, c + 1]] %}{{ t[2] * t[0] * t[0] * t[2] }}{% endfor %}`, `{}`)
  expect rest.template
    == `{% for t in [[a + 1, c + 1]] %}{{ t[1] * t[0] * t[0] * t[1] }}{% endfor %}`
  expect rest.needs == ["c", "a"]
}

test "a total is never moved out of the condition that it was named in" {
  template = `{% if a %}{% for t in [b + 1] %}{{ t * t }}{% endfor %}{% endif %}`
  expect left(template) == template
}

test "a total's variable never hides a name, and is never hidden" {
  (body, expected) = each(
    (`{{ t }}{{ t }}{{ u }}`, "335"),
    (`{% for x in [t] %}{% for t in xs %}{{ x }}{{ t }}{% endfor %}{% endfor %}`, "37"),
    (`{% for x in [t] %}{{ sum(x * t for t in xs) }}{% endfor %}`, "21"),
    (`{% for x in [t] %}{% for t in [a * 5] %}{{ x * t * x * t }}{% endfor %}{% endfor %}`, "900"),
  )
  template = `{% for u in [t * 1] %}{% for t in [a + 1] %}` + body + `{% endfor %}{% endfor %}`
  expect render(left(template), `{"a": 2, "t": 5, "xs": [7]}`) == expected
}

test "a mistake in a named total is listed at each tag that uses it" {
  total = each("a or shop.nmae", "[shop.nmae, a + 1][a]", "a | default(shop.nmae)")
  template = "\{% for t in [{total}] %}\n" + `{{ t }} {{ t }}{% endfor %}`
  rest = fill(template, `{"shop": {}}`)
  expect rest.mistakes.map(mistake => (mistake.line, mistake.column)) == [(2, 4), (2, 12)]
  expect rest.template.count("nmae") == 1
}

test "what a named total lacks is listed where it's used, and still left for a default" {
  template = `{% for t in [a | default(shop.nmae)] %}`
    + "\n"
    + `{{ t | default(1) }}{{ t | default(2) }}{% if b %}{{ t }}{{ t }}{% endif %}`
    + "\n"
    + `{% if b %}{% for x in t %}{{ x | default(3) }}{% endfor %}{% endif %}{% endfor %}`
  rest = fill(template, `{"shop": {}}`)
  expect rest.mistakes.map(mistake => (mistake.line, mistake.column)) == [(2, 54), (2, 61), (3, 23)]
  expect render(rest.template, `{"a": null, "b": false}`) == "\n12\n"
  expect render(rest.template, `{"a": null, "b": true}`) fails :cant_fill(_)
}

test "as many totals can be chained in stages as at once" {
  loops = `{% for b in [b + 1] %}`.repeat(100) + `{{ b }}` + `{% endfor %}`.repeat(100)
  expect render(left(left(loops)), `{"b": 0}`) == "100"

  var sums = "b"
  for _ in 0..45 { sums = "sum(b + 1 for b in [{sums}])" }
  expect render(left(left(blank(sums))), `{"b": 0}`) == "45"
}

test "a total is still copied if there's no level left to bind it" {
  var sums = "b"
  for _ in 0..2 { sums = "sum(b * b for b in [0, {sums} + 1])" }
  template = blank(sums + " + 1".repeat(each(86..92)))
  expect render(left(template), `{"b": 1}`) == render(template, `{"b": 1}`)
}

test "each part of a variable's item keeps its own place, however many there are" {
  numbers = List.filled_by(each(6, 300), at => at + 1)
  template = "\{% for t in [[{numbers.map(number => "a + {number}").join(", ")}]] %}"
    + `{% for x in t %}{{ x }},{{ x }};{% endfor %}{% endfor %}`
  rest = fill(template, `{}`)
  expect rest.needs == ["a"] and rest.template.count("a +") == numbers.size
  expect render(rest.template, `{"a": 0}`) == numbers.map(number => "{number},{number};").join("")
}

test "a name of up to 56 letters is copied, and a longer one is written once" {
  template = `{% for t in [NAME] %}{{ t }}{{ t }}{% endfor %}`
  (short, long) = ("n".repeat(56), "n".repeat(57))
  expect left(template.replace("NAME", short)) == blank(short).repeat(2)
  expect left(template.replace("NAME", long)) == template.replace("NAME", long)
}

test "a total's names are needed in the place where it's used" {
  template = `{% for ok in [me in xs] %}{{ z }}{% for x in xs %}{{ ok }}{% endfor %}{% endfor %}`
  expect fill(template, `{}`) == Remainder { template, needs: ["z", "xs", "me"], mistakes: [] }
}

test "a named table is written once, whenever its entry is given" {
  template =
    "\{% for t in [{table_source}] %}" + `{% for p in ps %}{{ t[zone] }}{% endfor %}{% endfor %}`
  (early, needs) = each((`"shop": {"rate": 1}, `, "zone"), ("", "shop zone"))
  rest = fill(template, "\{{early}{passes}}")
  expect rest.template.count("k199") == 1 and rest.needs.join(" ") == needs
  expect render(rest.template, `{"shop": {"rate": 1}, "zone": "k1"}`) == "1".repeat(50)
}

// The rest try each way to name something and then use it many times, in random orders of stages.

// In these, `IT` is what's named, and `USE` is one use of it. Each item comes with the way to get
// `IT` back out of the variable `t`.
const items: List<(Text, Text)> = [
  ("IT", "t"),
  ("not IT", "t"),
  ("nothing | default(IT)", "t"),
  ("[1, IT]", "t[1]"),
  ("[IT]", "t[zero]"),
  (`{"a": [IT], "b": zero}`, "t.a[0]"),
  (`{"a": IT, "b": shop.nmae}`, "t[key]"),
  (`{"a": IT, "b": shop.nmae}`, "t[key] | default(1)"),
  ("\{\"a\": [IT], \"b\": [{"1, ".repeat(100)}1]}", "[t[key][0], t.a[0]][zero]"),
]

const repeated_terms: List<Text> = [
  "USE + USE",
  "sum(USE for x in xs)",
  "sum(USE for x in [1, 2])",
  "sum(sum(USE * u for x in xs) for u in [zero + 1])",
]

const repeated_blocks: List<Text> = [
  `{% for x in xs %}{{ USE }}{% endfor %}`,
  `{% if USE %}{{ USE }}{% endif %}`,
  `{% if zero %}{% elif USE %}{% for u in [USE] %}{{ u }}{% endfor %}{% endif %}`,
  `{% for x in xs %}{% for u in [[USE]][zero] %}{{ u }}{% endfor %}{% endfor %}`,
]

// Returns a template that names `it`, and uses it repeatedly with `lookup` after it. Each use comes
// between the names `enter` and `leave`.
fn template_naming(edit rng: Rng, item: (Text, Text), it: Str, lookup: Str = "") -> Text {
  heading = "for t in [{item.0.replace("IT", "({it})")}]"
  use = "(enter + [{item.1}][zero]{lookup} | upper | size + leave)"
  term = pick(edit rng, repeated_terms).replace("USE", use)
  inner = match rng.below(4) {
    0 => return blank("sum({term} {heading})")
    1 => blank(term)
    else => pick(edit rng, repeated_blocks).replace("USE", use)
  }

  "\{% {heading} %}{inner}\{% endfor %}"
}

test "a waiting expression is written once and worked out once, however it's named" (seed: u32) {
  var rng = random.new(seed)
  for it in [
    "sum(n for n in marker)",
    "sum(n * marker[0] for n in [shop.rate])",
    "zero in marker",
    "marker == xs",
    "marker | size",
    "marker[0] * shop.rate",
    "[{"1, ".repeat(100)}marker[0]][hundred]",
  ] {
    for rest in check_marker_once(edit rng, template_naming(edit rng, pick(edit rng, items), it)) {
      // Inside a use, it would be worked out again each time.
      uses = rest.split_text("enter").list()[1..].map(after => after.cut_text("leave").0)
      expect not uses.any(use => use.contains("marker"))
    }
  }
}

test "a named table is written once, wherever its entries come from" (seed: u32) {
  var rng = random.new(seed)
  for entry in plain_entries + ["shop.rate * zero", "sum(n for n in xs)"] {
    (it, lookup) = any_table(edit rng, entry)
    item = pick(edit rng, items.filter(each => each.0 != "not IT"))
    _ = check_marker_once(edit rng, template_naming(edit rng, item, it, lookup))
  }
}
