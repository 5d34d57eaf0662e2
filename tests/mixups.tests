// Tries to make sharing put one large value in the place of another.

import random { Rng }
import stagefill { render }
import ./helpers { blank, left }
import ./model { Datum, datum_source }

const pad: Text = "x".repeat(300)

test "six shared lists each keep their own place" {
  lists = List.filled_by(6, at => "[{at + 1}, \"{pad}\"]").join(", ")
  remainder = left(`{% for t in ts %}{{ t[at] }}{{ t[at] }}{% endfor %}`, "\{\"ts\": [{lists}]}")
  expect render(remainder, `{"at": 0}`) == "112233445566"
}

test "two long texts of the same size aren't mixed up" {
  remainder = left(`{{ [a, b][at] }}{{ [b, a][at] }}`, "\{\"a\": \"{pad}1\", \"b\": \"{pad}2\"}")
  expect render(remainder, `{"at": 0}`) == "{pad}1{pad}2"
}

test "a large list in the template isn't mixed up with one from the caller" {
  values = "\{\"p\": 0, \"q\": 0, \"r\": 0, \"a\": [\"v\", \"{pad}\"]}"
  remainder = left(blank("[\"t\", \"{pad}\"][at]") + `{{ a[at] }}`, values)
  expect render(remainder, `{"at": 0}`) == "tv"
}

// A large value, and the expression that gives it.
data Use { source: Text, value: Datum }

// Returns a template that compares each value twice with its copy in `copies`, which is given last.
fn comparisons(uses: [Use]) -> Text {
  List.filled_by(uses.size, at => blank("{uses[at].source} == copies[{at}]")).join("").repeat(2)
}

fn check_kept_apart(template: Str, stages: [Datum], uses: [Use]) {
  var rest: Text = template
  for values in stages { rest = left(rest, datum_source(values)) }
  copies = Datum.record([("copies", :list(uses.map(use => use.value)))])
  expect render(rest, datum_source(copies)) == "true".repeat(2 * uses.size)
}

fn items_of(name: Str, values: [Datum]) -> List<Use> {
  List.filled_by(values.size, at => Use { source: "{name}[{at}]", value: values[at] })
}

// Gives the values in one list, and then fills in nothing, which reads them from the template.
fn check_values(values: List<Datum>) {
  uses = items_of("values", values)
  given = Datum.record([("values", :list(values))])
  check_kept_apart(comparisons(uses), [given], uses)
  check_kept_apart(comparisons(uses), [given, :record([])], uses)
}

type Shape = text | list | record

fn Shape.around(self, text: Str) -> Datum {
  match self {
    :text => :text(text)
    :list => :list([:text(text)])
    :record => :record([("p", :text(text))])
  }
}

// test/large.stet goes further.
test "any number of shared values each keep their own place" {
  (shape, count) = (each(Shape.all), each(2, 11, 300))
  check_values(List.filled_by(count, at => shape.around("{at}{pad}")))
}

fn changed_at(text: Str, at: Size) -> Text { text[..at] + "y" + text[at + 1..] }

test "long texts are told apart by any one byte" {
  shape = each(Shape.all)
  check_values(List.filled_by(pad.size, at => shape.around(changed_at(pad, at))))
}

test "long texts are told apart however little they differ" {
  ends = ["", " ", "\n", "\u{0}", "x", "X", "ab", "ba", "Aa", "BB", "é", "e\u{301}", "1", "1.0"]
  middle = pad.repeat(each(1, 20))
  texts = ends.flat_map(end => [end + middle, middle + end, middle + end + middle])
  check_values(texts.map(text => Datum.text(text)))
}

// The caller's values are numbered in order, and those in the template by their offsets. Between
// the two shifts, the caller's large values get every number up to 600, and so each of the offsets.
test "a value in the template is never taken for one of the caller's, wherever each is" {
  (written, given, shift) = (each(Shape.list, :record), each(Shape.list, :record), each(0, 1))
  literals = ["t", "u"].map(letter => written.around(letter + pad))
  values = List.filled_by(300, at => given.around("{at}{pad}"))
  uses = List.filled_by(2, at => Use { source: datum_source(literals[at]), value: literals[at] })
    + items_of("values", values)

  stage = Datum.record([("unused", :list(List.filled(shift, :null))), ("values", :list(values))])
  check_kept_apart(comparisons(uses), [stage], uses)
}

fn any_large_value(edit rng: Rng, depth: Int) -> Datum {
  if depth == 0 { return :text(changed_at(pad, rng.below(pad.size))) }
  parts = List.filled_by(1 + rng.below(2), _ => any_large_value(edit rng, rng.below(depth)))
  if rng.chance(0.5) { return :list(parts) }
  :record(List.filled_by(parts.size, at => ("p{at}", parts[at])))
}

// Returns a use of the value, and one of each value inside it.
fn uses_within(source: Str, value: Datum) -> List<Use> {
  inner: List<Use> = match value {
    :list(items) => items_of(source, items)
    :record(fields) =>
      fields.map(((name, field)) => Use { source: "{source}.{name}", value: field })
    else => []
  }

  [Use { source, value }] + inner.flat_map(use => uses_within(use.source, use.value))
}

test "no large values are mixed up, whichever stage or template they come from" (seed: u32) {
  var rng = random.new(seed), uses = List<Use>(), opening = "", closing = ""
  var stages = List.filled(3, List<(Text, Datum)>())
  for name in ["a", "b", "c", "d", "e"] {
    value = any_large_value(edit rng, 3)
    uses.append(uses_within(name, value))

    // The stage puts these two together itself.
    uses.push(Use { source: "[{name}]", value: :list([value]) })
    uses.push(Use { source: "\{\"p\": {name}}", value: :record([("p", value)]) })

    if rng.chance(0.3) {
      opening.add("\{% for {name} in [{datum_source(value)}] %}")
      closing.add(`{% endfor %}`)
    } else {
      stages[rng.below(stages.size)].push((name, value))
    }
  }

  rng.shuffle(edit uses)
  template = opening + comparisons(uses) + closing
  check_kept_apart(template, stages.map(values => Datum.record(values)), uses)
}

test "a list or a record that's put together in a loop is a new one in each pass" {
  (source, at) = each((`[t]`, "0"), (`{"p": t}`, `"p"`))
  body = blank("{source}[at]").repeat(2)
  remainder = left("\{% for t in ts %}{body}\{% endfor %}", "\{\"ts\": [\"{pad}1\", \"{pad}2\"]}")
  expect render(remainder, "\{\"at\": {at}}") == "{pad}1{pad}1{pad}2{pad}2"
}
