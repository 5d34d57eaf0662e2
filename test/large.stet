// Fills large templates through the built package, in sizes at which quadratic work would take
// hours, and checks the final text.

import json
import stagefill { fill, render }

const count = 200_000

fn check(name: Str, template: Str, early: Str, late: Str, expected: Str) {
  start = Clock.monotonic()
  remainder = fill(template, early)
  if render(remainder.template, late) != expected { panic("{name}: the final text is wrong") }
  Console.print("{name}: {remainder.template.size} bytes remained, {Clock.monotonic() - start}")
}

fn one_value<T: json.Json>(name: Str, value: T) -> Text { json.object().put(name, value).finish() }

fn main() {
  numbers = List.filled_by(count, at => at)
  keys = numbers.map(number => "k{number}")
  by_key = Map.of(numbers, number => (keys[number], number))
  digits = numbers.map(number => "{number}").join("")

  rows = `{% for row in rows %}{% if vip %}{{ row + bonus }}{% else %}-{% endif %}{% endfor %}`
  check("a long loop", rows, one_value("rows", numbers), `{"vip": true, "bonus": 0}`, digits)

  lookups = `{% for key in keys %}{{ prices[key] }}{% endfor %}`
  check("a large table", lookups, one_value("prices", by_key), one_value("keys", keys), digits)

  blanks = keys.map(key => "\{\{ {key} }}").join("")
  check("many names", blanks, `{}`, json.encode(by_key), digits)

  loops = `{% for x in xs %}{{ x }}{% endfor %}`.repeat(count)
  check("many loops", loops, json.encode(by_key), `{"xs": [7]}`, "7".repeat(count))

  braces = `{`.repeat(10 * count + 1)
  check("nothing but braces", `{{ v }}`, one_value("v", braces), `{}`, braces)

  tests = `{% for row in rows %}{% if long %}{{ row }}{% endif %}{% endfor %}`
  values = json.object().put("long", braces).put("rows", numbers).finish()
  check("a long text in a loop", tests, values, `{}`, digits)
}
