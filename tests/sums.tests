import random { Rng }
import stagefill { Mistake, fill, render }
import ./helpers { answer, blank, complaint, left, left_after, pick }
import ./model { Bindings, Term, datum_source, model_text, term_source }

test "a sum adds a term for each pass that a loop would make" {
  (expr, expected) = each(
    ("sum(x for x in [1, 2.50, 1e1])", "13.50"),
    ("sum(x for x in [1e2])", "100"),
    ("sum(x for x in [])", "0"),
    ("sum(i * x for i, x in [5, 6, 7])", "20"),
    (`sum(k | size * v for k, v in {"ab": 1, "c": 0.5})`, "2.5"),
    ("sum(sum(a * b for a in [1, 2]) for b in [sum(c for c in [10]), 100])", "330"),
    ("[7, 8][sum (1 for x in [null])] + 1", "9"),
    (`sum(1 for x in [fail("no")])`, "1"),
  )
  expect answer(expr) == expected
}

test "a sum may stand in any tag" {
  template =
    `{% if sum(x for x in xs) %}{% for y in [sum(1 for x in xs)] %}{{ y }}{% endfor %}{% endif %}`
  expect render(left(template), `{"xs": [1, 2]}`) == "2"
  expect render(left(template), `{"xs": [1, -1]}`) == ""
}

test "a mistake in its source or in any term makes a sum a mistake" {
  (expr, message) = each(
    ("sum(x for x in 3)", "can't loop over a number"),
    (`sum(x for x in fail("no"))`, "no"),
    (`sum(x for x in ["1"])`, "`sum` doesn't work on text"),
    ("sum(x for x in [a, null])", "`sum` doesn't work on null"),
    ("sum(x for x in [a, 1e36])", "`sum` doesn't work on a number of over 36 digits"),
    (`sum(x.p for x in [a, {}])`, `the record has no field "p"`),
    ("sum(x for x in [9e35, 1e35, -1e35])", "the result has over 36 digits"),
  )
  expect fill(blank(expr), `{}`) fails :cant_fill(_)
  expect complaint(blank(expr)) == "line 1, column 4: {message}"
}

test "a badly written sum is refused" {
  expr = each(
    "sum(xs)",
    "sum()",
    "sum(x for x, x in xs)",
    "sum(x for x xs)",
    "sum(x for x in xs",
    "sum(x for x in xs, 1)",
    "sum(x forx in xs)",
    "sum(for x in xs)",
    "x for x in xs",
  )
  expect fill(blank(expr), `{}`) fails :bad_template(_)
}

const order_total = `{{ (sum(l.qty * prices[l.sku] for l in lines) * (1 - discount) * (1 + vat))`
  + ` | round(2) | grouped(style.gap, style.point) }}`

const order_stages: List<Text> = [
  `{"prices": {"fern": 9.9, "palm": 249.50}, "vat": 0.19}`,
  `{"discount": 0.1, "style": {"gap": ".", "point": ","}}`,
  `{"lines": [{"sku": "fern", "qty": 3}, {"sku": "palm", "qty": 5}]}`,
]

test "an order's total needs less after each stage" {
  first = fill(order_total, order_stages[0])
  expect first.needs == ["lines", "discount", "style"]
  expect fill(first.template, order_stages[1]).needs == ["lines"]
}

test "an order's total is the same in any order of its stages" {
  (a, b, c) = each((0, 1, 2), (0, 2, 1), (1, 0, 2), (1, 2, 0), (2, 0, 1), (2, 1, 0))
  expect render(left(left(order_total, order_stages[a]), order_stages[b]), order_stages[c])
    == "1.367,88"
}

test "a sum over a known list keeps only what its terms use" {
  template = `{{ sum(p.price * qty[p.sku] for p in ps) }}`
  first = fill(
    template,
    `{"ps": [{"sku": "a", "price": 2.50, "cost": 777}, {"sku": "b", "price": 1, "cost": 888}]}`,
  )
  expect first.template == `{{ sum(term for term in [2.50 * qty.a, 1 * qty.b]) }}`
  expect first.needs == ["qty"]
  expect render(first.template, `{"qty": {"a": 2, "b": 3}}`) == "8.00"

  empty = fill(template, `{"ps": []}`)
  expect empty.template == "0" and empty.needs == []
}

test "only the terms before the first that waits are added early" {
  (items, remaining) =
    each(("1, 2.5, a, 3, 4", "3.5, a, 3, 4"), ("1, -1, a", "a"), ("1.0, -1, a", "0.0, a"))
  expect left(blank("sum(x for x in [{items}])")) == blank("sum(term for term in [{remaining}])")
}

test "the running total passes the limit in stages just when it would at once" {
  fits = left(`{{ sum(x for x in [a, 9e35, 9e35]) }}`)
  expect render(fits, `{"a": -9e35}`) == "9" + "0".repeat(35)
  passes = left(`{{ sum(x for x in [a, 9e35, -9e35]) }}`)
  expect render(passes, `{"a": 9e35}`) fails :cant_fill(_)
}

test "a list's length doesn't make a remainder deep" {
  first = left(`{{ sum(x * a + b for x in xs) }}`, "\{\"xs\": [{"1, ".repeat(499)}1]}")
  expect render(left(first, `{"a": 0.5}`), `{"b": 1}`) == "750.0"
}

test "a sum's variable is seen only in its term, and is never asked for" {
  template = `{{ sum(x for x in x) + x | size }}`
  expect fill(template, `{}`).needs == ["x"]
  expect render(template, `{"x": [10, 20]}`) == "32"
  expect left(`{{ sum(k + x for k, x in xs) }}`, `{"k": 1, "x": 2}`)
    == `{{ sum(k + x for k, x in xs) }}`
  expect render(left(`{{ sum(x * term for x in [2, 3]) }}`), `{"term": 10}`) == "50"
}

test "a variable that would hide an unrolled item is renamed" {
  first = fill(`{% for who in [x] %}{{ sum(who * x for x in xs) }}{% endfor %}`, `{}`)
  expect first.template == `{{ sum(x * x_2 for x_2 in xs) }}`
  expect first.needs == ["x", "xs"]
  expect render(first.template, `{"x": 10, "xs": [1, 2]}`) == "30"

  expect left(`{{ sum(sum(y * x for x, v in xs) for y in [x]) }}`)
    == `{{ sum(term for term in [sum(x * x_2 for x_2, v in xs)]) }}`
  expect left(
    `{% for t in [sum(v * x for v in vs)] %}{% for x in xs %}{{ t }}{% endfor %}{% endfor %}`
  ) == `{% for t in [sum(v * x for v in vs)] %}{% for x_2 in xs %}{{ t }}{% endfor %}{% endfor %}`
}

test "sum, for, round and grouped are still names" {
  template = `{{ sum(i * sum(n for n in sum) for i, sum in sum) }}`
  expect render(left(template), `{"sum": [[5], [1, 2], [4]]}`) == "11"

  values = `{"for": [1.5], "round": 0, "grouped": "!", "sum": {"for": 1}}`
  names = `{{ sum(for for for in for) | round(round) }}{{ grouped }}{{ sum.for }}`
  expect render(left(names), values) == "2!1"
}

test "a mistake in the term is put off and listed while the source is unknown" {
  (term, message) = each(
    ("x * shop.rat", `the record has no field "rat"`),
    ("shop", "`sum` doesn't work on a record"),
  )
  first = fill(blank("sum({term} for x in xs)"), `{"shop": {"rate": 2}}`)
  expect first.needs == ["xs"]
  expect first.mistakes == [Mistake { line: 1, column: 4, message }]
  expect render(first.template, `{"xs": []}`) == "0"
  expect render(first.template, `{"xs": [1]}`) fails :cant_fill(_)
}

const few_names: List<Text> = ["x", "x_2", "term"]

// Makes nested sums that use so few names that they keep colliding. Outside any sum, each is a
// number, and so is each item of `xs` and `ys`.
fn tangled(edit rng: Rng, depth: Int) -> Term {
  names = rng.sample(few_names, 2)
  if depth == 0 { return :name(names[0]) }
  (a, b) = (tangled(edit rng, depth - 1), tangled(edit rng, rng.below(depth)))
  key: Text? = if rng.chance(0.3) { names[1] } else { none }
  match rng.below(4) {
    0 => :infix(a, pick(edit rng, ["-", "*"]), b)
    1 => :total(a, key, names[0], :list([b, :name(names[1])]))
    else => :total(:infix(a, "-", b), key, names[0], :name(pick(edit rng, ["xs", "ys"])))
  }
}

test "nested sums never mix up their names, in any order of stages" (seed: u32) {
  var rng = random.new(seed)
  bindings: Bindings = Map.of_pairs([
    ("x", :number(3)),
    ("x_2", :written("0.7")),
    ("term", :number(-11)),
    ("xs", :list([:number(13), :written("1.9")])),
    ("ys", :list([:number(23)])),
  ])

  term = tangled(edit rng, 3)
  order = rng.sample(bindings.keys(), bindings.size)
  stages = order.map(name => datum_source(:record([(name, bindings[name])])))
  expect left_after(blank(term_source(term)), stages) == model_text([:blank(term)], bindings)
}
