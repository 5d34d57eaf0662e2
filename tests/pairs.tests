// Tries every kind of expression inside every other, so that none depends on being drawn at random.

import stagefill { fill, render }
import ../core/filters { Filter }
import ../core/operators { Operator }
import ./helpers { blank, check_stages, left }
import ./model { Bindings, Datum, Term, datum_source, model_text, term_source }

// Returns each way to use `inner` in one more operation, whose other operand is the name `other`.
pub fn wrappings(inner: Term, other: Str) -> List<Term> {
  name = Term.name(other)
  var terms: List<Term> = [
    :negated(inner),
    :index(inner, name),
    :index(name, inner),
    :list([inner, name]),
    :record([("p", inner), ("q", name)]),
    :total(inner, none, "x", name),
    :total(inner, "i", other, name),
    :total(name, none, "x", inner),
  ]

  for filter in Filter.all {
    others = List.filled(filter.argument_count, name)
    terms.push(:piped(inner, filter.name, others))
    for at in 0..others.size {
      terms.push(:piped(name, filter.name, others[..at] + [inner] + others[at + 1..]))
    }
  }

  for sign in Operator.all.map(operator => Text(operator.sign)) + ["and", "or"] {
    terms.push(:infix(inner, sign, name))
    terms.push(:infix(name, sign, inner))
  }

  terms
}

// Adds sums that take their operands apart when they're unrolled, which no other operation does.
fn all_wrappings(inner: Term, other: Str) -> List<Term> {
  name = Term.name(other)
  wrappings(inner, other) + [
    Term.total(inner, none, other, :list([name, :constant(:number(1))])),
    Term.total(:infix(:name("x"), "*", name), none, "x", inner),
  ]
}

const few_values: List<Datum> = [
  :null,
  :flag(false),
  :flag(true),
  :number(0),
  :number(1),
  :written("1.0"),
  :text(""),
  :text("a B&c"),
  :list([]),
  :list([:number(1), :text("")]),
  :list([:written("0.50"), :number(2)]),
  :record([("", :number(1))]),
]

// Fills the term with `a` early, with `b` early and with both late.
fn check_splits(term: Term, a: Datum, b: Datum) {
  bindings: Bindings = Map.of_pairs([("a", a), ("b", b)])
  expected = model_text([:blank(term)], bindings)
  both = datum_source(:record([("a", a), ("b", b)]))
  for early in [Datum.record([("a", a)]), :record([("b", b)]), :record([])] {
    _ = check_stages(blank(term_source(term)), [datum_source(early)], both, expected)
  }
}

test "each operation gives the model's text, whichever of its values comes late" {
  for term in all_wrappings(:name("a"), "b") {
    for a in few_values {
      for b in few_values { check_splits(term, a, b) }
    }
  }
}

test "so does each operation inside each other one" {
  (a, b): (Datum, Datum) = each(
    (:text("a B&c"), :text("&")),
    (:number(1), :number(1)),
    (:number(0), :number(2)),
    (:list([:number(0)]), :number(0)),
  )

  for inner in all_wrappings(:name("a"), "b") {
    for term in all_wrappings(inner, "b") { check_splits(term, a, b) }
  }
}

test "something that isn't there reaches a default through just the operations that pass it on" {
  (a, b): (Datum, Datum) = (each(Datum.record([]), :null), each(Datum.number(0), :text("p"), :null))
  missing = Term.index(:name("a"), :constant(:text("p")))
  for inner in all_wrappings(missing, "b") {
    for term in all_wrappings(inner, "b") {
      check_splits(:piped(term, "default", [:constant(:number(7))]), a, b)
    }

    // This sum waits for `b`, and its variable stands for `inner`.
    source = Term.index(:list([:list([inner])]), :name("b"))
    check_splits(:total(:piped(:name("x"), "default", [:name("b")]), none, "x", source), a, b)
  }
}

test "a late filter or comparison is the one that was written" {
  expect render(left(`{{ a | url }}`), `{"a": "a b&c"}`) == "a%20b%26c"
  expect render(left(`{{ a <= b }}`, `{"a": 1}`), `{"b": 1}`) == "true"
  expect render(left(`{{ a | html | html }}`), `{"a": "&"}`) == "&amp;amp;"
}

test "no operation on an unknown name is taken to be empty or false" {
  for term in wrappings(:name("a"), "b") {
    if term is :list(_) | :record(_) { continue }  // Their sizes are known.
    source = term_source(term)
    for template in ["\{% if {source} %}x\{% endif %}", "\{% for x in {source} %}x\{% endfor %}"] {
      expect fill(template, `{}`).needs.has("a")
    }
  }
}

test "each operation leaves a valid remainder up to the limit on nesting, and none past it" {
  (opening, closing) = each(("[", "]"), (`{"p": `, `}`))
  (before, after) =
    each((`{{ `, ` }}`), (`{% if `, ` %}{% endif %}`), (`{% for x in `, ` %}{% endfor %}`))
  for term in wrappings(:index(:name("a"), :name("b")), "b") {
    if term is :list(_) | :record(_) { continue }  // A condition or a loop would leave these out.
    template = before + term_source(term) + after

    // The number, the lookup and the operation are a level each.
    deepest = left(template, "\{\"a\": {opening.repeat(97)}1{closing.repeat(97)}}")
    expect left(deepest) == deepest
    too_deep = "\{\"a\": {opening.repeat(98)}1{closing.repeat(98)}}"
    expect fill(template, too_deep) fails :remainder_too_deep
  }
}
