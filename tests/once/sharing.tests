// Tries writing once the large values and tables that a remainder needs in many tags.

import json
import random { Rng }
import stagefill { fill, render }
import ../helpers { blank, check_stages, filled, left, pick, rendered }
import ../model { Datum, datum_source, term_source }
import ../pairs { wrappings }
import ../samples { sample }
import ./fixtures { any_table, check_marker_once, passes, plain_entries, table_source }

test "a price list isn't repeated for each product while the tier is unknown" {
  products = List.filled_by(300, at => "product_{at}")
  prices = Map.of_pairs([("gold", Map.of(products, product => (product, 5)))])
  site = json.object().put("products", products).put("prices", prices).finish()

  remainder = left(`{% for p in products %}{{ prices[tier][p] }}{% endfor %}`, site)
  expect render(remainder, `{"tier": "gold"}`) == "5".repeat(300)
  expect remainder.size < 2 * site.size
}

// Returns a large value of each shape, as JSON. Each has the word "marker" in it once.
fn large_values() -> List<Text> {
  padding = "x".repeat(1000)
  numbers = List.filled_by(300, at => "{at}")
  [
    "\"marker{padding}\"",
    "[\"marker\", {numbers.join(", ")}]",
    "\{\"marker{padding}\": 1}",
    "\{\"marker\": 1, {numbers.map(number => "\"{number}\": 1").join(", ")}}",
    "[[\"marker{padding}\"]]",
  ]
}

// Checks two stages, in which `b` and `bs` are unknown, and the text that comes after them.
fn check_written_once(template: Str, value: Str) {
  early = "\"a\": {value}, \"site\": \{\"a\": {value}}"
  late = `"b": 0, "bs": [0, 0]`
  at_once = rendered(template, "\{{early}, {late}}")
  for rest in check_stages(template, ["\{{early}}", `{}`], "\{{late}}", at_once) {
    // A template may have written the value out several times itself.
    expect rest.count("marker") <= max(1, template.count("marker"))
  }
}

test "a large value is written once, whichever operation is waiting for it" {
  value = each(large_values())
  for term in wrappings(:name("a"), "b") {
    check_written_once(blank("{term_source(term)} == b").repeat(2), value)
  }
}

test "a large value is written once, wherever it came from and however it's repeated" {
  value = each(large_values())
  source = each("a", "site.a", "[a, 1]", `{"p": a}`, "[a, b]", value)
  use = "{source} == b"
  for body in [
    blank(use),
    "\{% if {use} %}x\{% endif %}",
    "\{% if b %}{blank(use)}\{% elif {use} %}x\{% else %}{blank(use)}\{% endif %}",
    "\{% for x in bs %}{blank(use)}\{% endfor %}",
    "\{% for x in [[{source}]][b] %}x\{% endfor %}",
  ] {
    check_written_once(`{% for pass in [1, 2, 3] %}` + body + `{% endfor %}`, value)
  }
}

fn long_text() -> Text { json.quote("x".repeat(1000)) }

test "only a value that's both large and repeated is moved" {
  values = "\{\"big\": [{long_text()}], \"small\": [1]}"
  expect left(`{{ big[at] }}`, values) == blank("[{long_text()}][at]")

  remainder = fill(`{{ big[at] }}{{ small[at] }}`.repeat(2), values)
  expect remainder.needs == ["at"]
  expect remainder.template
    == "\{% for shared in [[[{long_text()}]]] %}"
      + `{{ shared[0][at] }}{{ [1][at] }}`.repeat(2)
      + `{% endfor %}`
  expect fill(remainder.template, `{}`) == remainder
}

test "a text of up to 196 bytes is repeated, and a longer one is shared" {
  template = `{{ a == t }}{{ b == t }}`
  (short, long) = (json.quote("x".repeat(196)), json.quote("x".repeat(197)))
  expect left(template, "\{\"t\": {short}}") == blank("a == {short}") + blank("b == {short}")
  expect left(template, "\{\"t\": {long}}")
    == "\{% for shared in [[{long}]] %}" + `{{ a == shared[0] }}{{ b == shared[0] }}{% endfor %}`
}

test "sharing a value changes nothing else in a remainder" (seed: u32) {
  var rng = random.new(seed)
  template = sample(edit rng).template
  alone = filled(template, `{}`) else return

  (uses, values) = (`{{ big[at] }}`.repeat(2), "\{\"big\": [{long_text()}]}")
  start = left(uses, values)
  expect left(uses + template, values)
    == start.trim_suffix(`{% endfor %}`) + alone.template + `{% endfor %}`
}

test "large values that are equal, but show differently, aren't mixed up" {
  records = [`"p": 1, "q": 2`, `"q": 2, "p": 1`, `"p": 1.0, "q": 2`]
  tables = records.map(fields => "[\{{fields}}, {long_text()}]").join(", ")
  body = `{% for k, v in table[at] %}{{ k }}{{ v }}{% endfor %} `.repeat(2)
  template = "\{% for table in {each("tables", "[{tables}]")} %}{body}\{% endfor %}"
  expect render(left(template, "\{\"tables\": [{tables}]}"), `{"at": 0}`)
    == "p1q2 p1q2 q2p1 q2p1 p1.0q2 p1.0q2 "
}

test "the variable for shared values never collides with another name" {
  use = `{{ big[at] }}`.repeat(2)
  (template, expected) = each(
    (use, "77"),
    (use + `{{ shared }}{{ shared_2 }}`, "7789"),
    (`{% for shared in xs %}` + use + `{% endfor %}`, "77"),
    (`{{ sum(big[at] for shared in xs) }}`.repeat(2), "77"),
    (`{{ sum(big[at] for shared, shared_2 in xs) }}`.repeat(2), "77"),
    (`{% for shared, shared_2 in xs %}` + use + `{% endfor %}`, "77"),
  )
  remainder = left(template, "\{\"big\": [7, {long_text()}]}")
  expect render(remainder, `{"at": 0, "xs": [0], "shared": 8, "shared_2": 9}`) == expected
}

test "sharing never takes a remainder past a limit on nesting" {
  (blocks, lists, links) =
    each((99, 1, 0), (100, 1, 0), (0, 97, 0), (0, 98, 0), (0, 0, 97), (0, 0, 98))
  uses = blank("big != b" + " and b".repeat(links)).repeat(2)
  template = `{% if b %}`.repeat(blocks) + uses + `{% endif %}`.repeat(blocks)
  values = "\{\"big\": {"[".repeat(lists)}{long_text()}{"]".repeat(lists)}}"
  expect render(left(template, values), `{"b": 1}`) == "truetrue"
}

// These tables are written in the template, with an entry that comes from a value.

test "a table that's written inside a loop is written once, whenever its entry is given" {
  template = "\{% for p in ps %}\{\{ {table_source}[zone] }}\{% endfor %}"
  rest = left(template, "\{{each(`"shop": {"rate": 1}, `, "")}{passes}}")
  expect rest.count("k199") == 1
  expect render(rest, `{"shop": {"rate": 1}, "zone": "k1"}`) == "1".repeat(50)
}

test "tables that are put together in a loop are the same only if they're written alike" {
  template =
    "\{% for p in ps %}\{\{ {table_source.replace("shop.rate", "p")}[zone] }};\{% endfor %}"
  rest = left(template, `{"ps": [1, 1.0, "1", 1, 1.0]}`)
  expect rest.count("k199") == 3
  expect render(rest, `{"zone": "other"}`) == "1;1.0;1;1;1.0;"
}

test "a table that uses a variable stays where that variable is" {
  use = "\{\{ {table_source}[zone] }}"
  template = each(
    "{use}{use}\{% for shop in shops %}{use}{use}\{% endfor %}",
    "{use}{use}\{\{ sum({table_source}[zone] * 11 for shop in shops) }}",
  )
  expect render(left(template), `{"shop": {"rate": 1}, "shops": [{"rate": 2}], "zone": "other"}`)
    == "1122"
}

test "so does one whose variable isn't also a name outside the loop" {
  use = "\{\{ [{"0, ".repeat(60)}s.rate][at] }}"
  rest = fill("\{% for s in shops %}{use}{use}\{% endfor %}", `{}`)
  expect rest.needs == ["shops", "at"]
  expect render(rest.template, `{"at": 60, "shops": [{"rate": 2}, {"rate": 3}]}`) == "2233"
}

test "a table in a loop or a sum is written once, wherever its entries come from" (seed: u32) {
  var rng = random.new(seed)
  for entry in plain_entries {
    (it, lookup) = any_table(edit rng, entry)
    template = pick(edit rng, [
      `{% for x in xs %}{{ USE }}{% endfor %}`,
      `{% for x in xs %}{% if enter %}{{ USE + x }}{% endif %}{% endfor %}`,
      `{{ sum(USE for x in xs) }}`,
    ])
    _ = check_marker_once(edit rng, template.replace("USE", it + lookup))
  }
}

// The rest try to make sharing put one large value in the place of another.

const pad: Text = "x".repeat(300)

test "six shared lists each keep their own place" {
  lists = List.filled_by(6, at => "[{at + 1}, \"{pad}\"]").join(", ")
  remainder = left(`{% for t in ts %}{{ t[at] }}{{ t[at] }}{% endfor %}`, "\{\"ts\": [{lists}]}")
  expect render(remainder, `{"at": 0}`) == "112233445566"
}

test "two long texts of the same size aren't mixed up" {
  remainder = left(`{{ [a, b][at] }}{{ [b, a][at] }}`, "\{\"a\": \"{pad}1\", \"b\": \"{pad}2\"}")
  expect render(remainder, `{"at": 0}`) == "{pad}1{pad}2"
}

test "a large list in the template isn't mixed up with one from the caller" {
  values = "\{\"p\": 0, \"q\": 0, \"r\": 0, \"a\": [\"v\", \"{pad}\"]}"
  remainder = left(blank("[\"t\", \"{pad}\"][at]") + `{{ a[at] }}`, values)
  expect render(remainder, `{"at": 0}`) == "tv"
}

// A large value, and the expression that gives it.
data Use { source: Text, value: Datum }

// Returns a template that compares each value twice with its copy in `copies`, which is given last.
fn comparisons(uses: [Use]) -> Text {
  List.filled_by(uses.size, at => blank("{uses[at].source} == copies[{at}]")).join("").repeat(2)
}

fn check_kept_apart(template: Str, stages: [Datum], uses: [Use]) {
  var rest: Text = template
  for values in stages { rest = left(rest, datum_source(values)) }
  copies = Datum.record([("copies", :list(uses.map(use => use.value)))])
  expect render(rest, datum_source(copies)) == "true".repeat(2 * uses.size)
}

fn items_of(name: Str, values: [Datum]) -> List<Use> {
  List.filled_by(values.size, at => Use { source: "{name}[{at}]", value: values[at] })
}

// Gives the values in one list, and then fills in nothing, which reads them from the template.
fn check_values(values: List<Datum>) {
  uses = items_of("values", values)
  given = Datum.record([("values", :list(values))])
  check_kept_apart(comparisons(uses), [given], uses)
  check_kept_apart(comparisons(uses), [given, :record([])], uses)
}

type Shape = text | list | record

fn Shape.around(self, text: Str) -> Datum {
  match self {
    :text => :text(text)
    :list => :list([:text(text)])
    :record => :record([("p", :text(text))])
  }
}

// test/large.stet goes further.
test "any number of shared values each keep their own place" {
  (shape, count) = (each(Shape.all), each(2, 11, 300))
  check_values(List.filled_by(count, at => shape.around("{at}{pad}")))
}

fn changed_at(text: Str, at: Size) -> Text { text[..at] + "y" + text[at + 1..] }

test "long texts are told apart by any one byte" {
  shape = each(Shape.all)
  check_values(List.filled_by(pad.size, at => shape.around(changed_at(pad, at))))
}

test "long texts are told apart however little they differ" {
  ends = ["", " ", "\n", "\u{0}", "x", "X", "ab", "ba", "Aa", "BB", "é", "e\u{301}", "1", "1.0"]
  middle = pad.repeat(each(1, 20))
  texts = ends.flat_map(end => [end + middle, middle + end, middle + end + middle])
  check_values(texts.map(text => Datum.text(text)))
}

// The caller's values are numbered in order, and those in the template by their offsets. Between
// the two shifts, the caller's large values get every number up to 600, and so each of the offsets.
test "a value in the template is never taken for one of the caller's, wherever each is" {
  (written, given, shift) = (each(Shape.list, :record), each(Shape.list, :record), each(0, 1))
  literals = ["t", "u"].map(letter => written.around(letter + pad))
  values = List.filled_by(300, at => given.around("{at}{pad}"))
  uses = List.filled_by(2, at => Use { source: datum_source(literals[at]), value: literals[at] })
    + items_of("values", values)

  stage = Datum.record([("unused", :list(List.filled(shift, :null))), ("values", :list(values))])
  check_kept_apart(comparisons(uses), [stage], uses)
}

fn any_large_value(edit rng: Rng, depth: Int) -> Datum {
  if depth == 0 { return :text(changed_at(pad, rng.below(pad.size))) }
  parts = List.filled_by(1 + rng.below(2), _ => any_large_value(edit rng, rng.below(depth)))
  if rng.chance(0.5) { return :list(parts) }
  :record(List.filled_by(parts.size, at => ("p{at}", parts[at])))
}

// Returns a use of the value, and one of each value inside it.
fn uses_within(source: Str, value: Datum) -> List<Use> {
  inner: List<Use> = match value {
    :list(items) => items_of(source, items)
    :record(fields) =>
      fields.map(((name, field)) => Use { source: "{source}.{name}", value: field })
    else => []
  }

  [Use { source, value }] + inner.flat_map(use => uses_within(use.source, use.value))
}

test "no large values are mixed up, whichever stage or template they come from" (seed: u32) {
  var rng = random.new(seed), uses = List<Use>(), opening = "", closing = ""
  var stages = List.filled(3, List<(Text, Datum)>())
  for name in ["a", "b", "c", "d", "e"] {
    value = any_large_value(edit rng, 3)
    uses.append(uses_within(name, value))

    // The stage puts these two together itself.
    uses.push(Use { source: "[{name}]", value: :list([value]) })
    uses.push(Use { source: "\{\"p\": {name}}", value: :record([("p", value)]) })

    if rng.chance(0.3) {
      opening.add("\{% for {name} in [{datum_source(value)}] %}")
      closing.add(`{% endfor %}`)
    } else {
      stages[rng.below(stages.size)].push((name, value))
    }
  }

  rng.shuffle(edit uses)
  template = opening + comparisons(uses) + closing
  check_kept_apart(template, stages.map(values => Datum.record(values)), uses)
}

test "a list or a record that's put together in a loop is a new one in each pass" {
  (source, at) = each((`[t]`, "0"), (`{"p": t}`, `"p"`))
  body = blank("{source}[at]").repeat(2)
  remainder = left("\{% for t in ts %}{body}\{% endfor %}", "\{\"ts\": [\"{pad}1\", \"{pad}2\"]}")
  expect render(remainder, "\{\"at\": {at}}") == "{pad}1{pad}1{pad}2{pad}2"
}
