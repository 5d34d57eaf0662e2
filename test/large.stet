// Fills large templates through the built package, in sizes at which quadratic work would take
// hours, and checks the final text.

import json
import stagefill { Mistake, fill, render }

const count = 200_000

fn check(name: Str, template: Str, early: Str, late: Str, expected: Str) {
  start = Clock.monotonic()
  remainder = fill(template, early)
  if render(remainder.template, late) != expected { panic("{name}: the final text is wrong") }
  Console.print("{name}: {remainder.template.size} bytes remained, {Clock.monotonic() - start}")
}

fn check_size(name: Str, template: Str, values: Str, most: Size) {
  if fill(template, values).template.size > most { panic("{name}: the remainder is too large") }
}

fn check_long_templates(numbers: List<Int>, keys: List<Text>, by_key: Map<Text, Int>, digits: Str) {
  rows = `{% for row in rows %}{% if vip %}{{ row + bonus }}{% else %}-{% endif %}{% endfor %}`
  check("a long loop", rows, one_value("rows", numbers), `{"vip": true, "bonus": 0}`, digits)

  lookups = `{% for key in keys %}{{ prices[key] }}{% endfor %}`
  check("a large table", lookups, one_value("prices", by_key), one_value("keys", keys), digits)

  blanks = keys.map(key => "\{\{ {key} }}").join("")
  check("many names", blanks, `{}`, json.encode(by_key), digits)

  loops = `{% for x in xs %}{{ x }}{% endfor %}`.repeat(count)
  check("many loops", loops, json.encode(by_key), `{"xs": [7]}`, "7".repeat(count))
}

fn check_long_texts(numbers: List<Int>, digits: Str) {
  braces = `{`.repeat(10 * count + 1)
  check("nothing but braces", `{{ v }}`, one_value("v", braces), `{}`, braces)

  tests = `{% for row in rows %}{% if long %}{{ row }}{% endif %}{% endfor %}`
  values = json.object().put("long", braces).put("rows", numbers).finish()
  check("a long text in a loop", tests, values, `{}`, digits)
}

fn check_shared_values(keys: List<Text>, by_key: Map<Text, Int>, digits: Str) {
  by_tier = `{% for key in keys %}{{ prices[tier][key] }}{% endfor %}`
  site = json.object().put("keys", keys).put("prices", [by_key]).finish()
  check("a large table in each pass", by_tier, site, `{"tier": 0}`, digits)

  // There are more of these than 16 bits can count.
  padded: List<List<Text>> = keys[..70_000].map(key => [key, "x".repeat(200)])
  twice = `{% for t in ts %}{{ t[at] }}{{ t[at] }}{% endfor %}`
  doubled = padded.map(pair => pair[0].repeat(2)).join("")
  check("many shared values", twice, one_value("ts", padded), `{"at": 0}`, doubled)

  alike = List.filled_by(3000, at => "x".repeat(at) + "y" + "x".repeat(2999 - at))
  picks = `{% for t in ts %}{{ [t][at] }}{% endfor %}`.repeat(2)
  check(
    "texts that are nearly alike",
    picks,
    one_value("ts", alike),
    `{"at": 0}`,
    alike.join("").repeat(2),
  )
}

// No work is done on a part that an earlier one has ruled out.
fn check_skipped_parts() {
  // Here `x` has 2^60 items, so comparing it would never end.
  (opening, closing) = (`{% for x in [[x, x]] %}`.repeat(60), `{% endfor %}`.repeat(60))
  for body in [
    `{% if no %}{{ x == x }}{% endif %}`,
    `{% if yes %}{% elif x == x %}{% else %}{{ x == x }}{% endif %}`,
    `{% if later %}{% elif yes %}{% elif x == x %}{% endif %}`,
    `{% for item in [] %}{{ x == x }}{% endfor %}`,
    `{{ no and x == x }}`,
    `{{ yes or x == x }}`,
    `{{ later and no and x == x }}`,
    `{{ [later] or x == x }}`,
    `{{ no | default(x == x) }}`,
  ] {
    remainder = fill(opening + body + closing, `{"x": 1, "yes": true, "no": false}`)
    if remainder != fill(body, `{"yes": true, "no": false}`) {
      panic("{body}: the remainder is wrong")
    }
  }
}

// `expected` gives the mistake at each position in the list.
fn check_mistakes(name: Str, template: Str, values: Str, expected: fn(Int) -> Mistake) {
  start = Clock.monotonic()
  mistakes = fill(template, values).mistakes
  Console.print("{name}: {mistakes.size} were listed, {Clock.monotonic() - start}")
  if mistakes != List.filled_by(count, at => expected(at)) { panic("{name}: the list is wrong") }
}

fn check_many_mistakes(keys: List<Text>) {
  tag = `é{% if vip %}{{ shop.nmae }}{% endif %}`
  (width, message) = (tag.char_count(), `the record has no field "nmae"`)
  check_mistakes("mistakes on one line", tag.repeat(count), `{"shop": {}}`, at => {
    Mistake { line: 1, column: 17 + at * width, message }
  })

  check_mistakes("a mistake on each line", "{tag}\n".repeat(count), `{"shop": {}}`, at => {
    Mistake { line: 1 + at, column: 17, message }
  })

  passes = `{% for key in keys %}{{ vip or {}[key] }}{% endfor %}`
  check_mistakes("mistakes at one place", passes, one_value("keys", keys + keys), at => {
    Mistake { line: 1, column: 25, message: "the record has no field \"{keys[at]}\"" }
  })
}

fn check_long_sums(numbers: List<Int>, keys: List<Text>, by_key: Map<Text, Int>) {
  total = "{numbers.sum()}"
  rows = one_value("rows", numbers)
  scaled = `{{ sum(row * rate + fee for row in rows) }}`
  check("a long sum", scaled, rows, `{"rate": 1, "fee": 0}`, total)
  waiting = fill(scaled, rows).template
  check("its second stage", waiting, `{"rate": 1.0}`, `{"fee": 0}`, "{total}.0")

  by_tier = `{{ sum(prices[tier][key] for key in keys) }}`
  site = json.object().put("keys", keys).put("prices", [by_key]).finish()
  check("a large table in each term", by_tier, site, `{"tier": 0}`, total)

  nested = `{{ sum(sum(row * x for x in xs) for row in rows) }}`
  check("a sum in each term", nested, rows, `{"xs": [3, -2]}`, total)
}

// Each sum gives its variable the expression that it wraps, so copying those to their uses would
// make one that's about a million levels deep.
fn check_deep_sums() {
  var expr = "x" + " + 1".repeat(60)
  for _ in 0..14 { expr = "sum({expr} for x in [{expr}])" }
  template = "\{\{ {expr} }}"
  if render(template, `{"x": 0}`) != "{60 << 14}" { panic("deep sums: the final text is wrong") }

  missing = render(template, `{}`) catch :missing(names) { names.join(", ") }
  if missing != "x" { panic("deep sums: the failure is wrong") }
  check("deep sums", template, `{}`, `{"x": 0}`, "{60 << 14}")
}

fn check_named_totals(numbers: List<Int>) {
  lines = "\"lines\": [{List.filled(count, `{"qty": 1}`).join(", ")}]"
  shares = `{{ shop }}{% for total in [sum(l.qty for l in lines)] %}`
    + `{% for l in lines %}{{ l.qty }} of {{ total }};{% endfor %}{% endfor %}`
  expected = "Fern" + "1 of {count};".repeat(count)
  check("a named total", shares, `{"shop": "Fern"}`, "\{{lines}}", expected)

  scaled = shares.replace("sum(l.qty", "sum(l.qty * rate")
  check("its lines first", scaled, "\{\"shop\": \"Fern\", {lines}}", `{"rate": 1}`, expected)
  few_lines = "\{\"shop\": \"Fern\", \"lines\": [{List.filled(5000, `{"qty": 1}`).join(", ")}]}"
  check_size("5,000 lines", scaled, few_lines, 1_000_000)

  squared = `{{ sum(sum(l.qty * total for l in lines) for total in [sum(l.qty for l in lines)]) }}`
  check("a total in a sum", squared, `{}`, "\{{lines}}", "{count * count}")

  search =
    `{% for ok in [me in xs] %}{% for x in xs %}{% if ok %}.{% endif %}{% endfor %}{% endfor %}`
  check("a named search", search, `{}`, json.object().put("me", -1).put("xs", numbers).finish(), "")

  in_each = `{% for row in rows %}{% for t in [row * rate] %}{{ t - t }}{% endfor %}{% endfor %}`
  check(
    "a total in each pass",
    in_each,
    one_value("rows", numbers),
    `{"rate": 2}`,
    "0".repeat(count),
  )
}

fn check_named_tables(numbers: List<Int>, keys: List<Text>) {
  entries = numbers.map(number => "\"{keys[number]}\": {number}").join(", ")
  template = "\{% for t in [\{{entries}, \"other\": shop.rate}] %}"
    + `{% for p in ps %}{{ t[zone] }}{% endfor %}{% endfor %}`
  (shop, passes) = (`"shop": {"rate": 1}`, "\"ps\": [{"0, ".repeat(count - 1)}0]")
  ones = "1".repeat(count)
  check("a named table", template, "\{{shop}, {passes}}", `{"zone": "k1"}`, ones)
  check("its entry last", template, "\{{passes}}", "\{{shop}, \"zone\": \"k1\"}", ones)
  check("its passes last", template, `{}`, "\{{shop}, {passes}, \"zone\": \"k1\"}", ones)
  check("its entry missing", template, "\{\"shop\": \{}, {passes}}", `{"zone": "k1"}`, ones)

  // The table and the passes each take some 15 bytes for each item.
  for early in ["\{{shop}, {passes}}", "\{{passes}}"] {
    check_size("a named table", template, early, 40 * count)
  }

  // Here `x` has 2^90 items, whether or not they're known.
  picks = `{{ x` + "[at]".repeat(90) + ` }}`
  doubled = `{% for x in [[x, x]] %}`.repeat(90) + picks + `{% endfor %}`.repeat(90)
  for early in [`{"x": 7}`[..], `{}`] {
    check("tables of tables", doubled, early, `{"x": 7, "at": 1}`, "7")
  }
}

// Each total uses the one before it three times, as deep as blocks or sums may nest.
fn check_chained_totals() {
  loops = `{% for b in [b + b - b + 1] %}`.repeat(100) + `{{ b }}` + `{% endfor %}`.repeat(100)
  check("totals in 100 loops", fill(loops, `{}`).template, `{}`, `{"b": 0}`, "100")

  var sums = "b"
  for _ in 0..48 { sums = "sum(b + b - b + 1 for b in [{sums}])" }
  check("totals in 48 sums", fill("\{\{ {sums} }}", `{}`).template, `{}`, `{"b": 0}`, "48")
}

fn check_many_fallbacks(keys: List<Text>, by_key: Map<Text, Int>, digits: Str) {
  site = json.object().put("keys", keys).put("prices", by_key).finish()
  chained =
    `{% for key in keys %}{{ c[key] | default(prices.no) | default(prices[key]) }}{% endfor %}`
  check("a fallback in each pass", chained, site, `{"c": {}}`, digits)

  missing = keys.map(key => "c.{key}").join(", ")
  waiting = "\{% for x in [[{missing}]][at] %}" + `{{ x | default(7) }}{% endfor %}`
  check("many missing fields", waiting, `{"c": {}}`, `{"at": 0}`, "7".repeat(count))
}

// Each loop and each sum adds to a chain of lookups, which ends up some 14,000 levels deep.
fn check_deep_lookups() {
  links = ".p".repeat(97)
  (opening, closing) = ("\{% for x in [x{links}] %}".repeat(100), `{% endfor %}`.repeat(100))
  var expr = "x | default(7)"
  for level in 2..98 { expr = "sum({expr} for x in [x{links[..2 * level]}])" }
  template = "{opening}\{\{ {expr} }}{closing}"
  if render(template, `{"x": {}}`) != "7" { panic("deep lookups: the final text is wrong") }

  for each in [template, template.replace("x | default(7)", "x + 1")] {
    missing = render(each, `{}`) catch :missing(names) { names.join(", ") }
    if missing != "x" { panic("deep lookups: the failure is wrong") }
  }
}

fn one_value<T: json.Json>(name: Str, value: T) -> Text { json.object().put(name, value).finish() }

fn main() {
  numbers = List.filled_by(count, at => at)
  keys = numbers.map(number => "k{number}")
  by_key = Map.of(numbers, number => (keys[number], number))
  digits = numbers.map(number => "{number}").join("")

  check_long_templates(numbers, keys, by_key, digits)
  check_long_texts(numbers, digits)
  check_shared_values(keys, by_key, digits)
  check_long_sums(numbers, keys, by_key)
  check_deep_sums()
  check_named_totals(numbers)
  check_named_tables(numbers, keys)
  check_chained_totals()
  check_many_fallbacks(keys, by_key, digits)
  check_deep_lookups()
  check_skipped_parts()
  check_many_mistakes(keys)
}
