// Tries arithmetic on decimal numbers.

import random { Rng }
import stagefill { fill, render }
import ./helpers { answer, blank, complaint, left, pick, rendered }
import ./model { Datum, Term, model_text, term_source }

test "a result is exact, has the places of its operands, and is written plainly" {
  (expr, expected) = each(
    ("0.1 + 0.2", "0.3"),
    ("9.90 + 4.5", "14.40"),
    ("2 + 9.90 * 3", "31.70"),
    ("1.5 * 1.50", "2.250"),
    ("-1.5 * 0", "0.0"),
    ("-2*-3-1", "5"),
    (`2 * "abc" | size`, "6"),
    ("1e2 - 1", "99"),
    ("1.50e1 + 0", "15.0"),
    ("5E-3 - 1E+0", "-0.995"),
    ("-0.50 + 0.5", "0.00"),
    ("-0 - 0", "0"),
    ("9223372036854775807 + 1", "9223372036854775808"),
    ("-9223372036854775808 - 1", "-9223372036854775809"),
    ("1e2", "1e2"),
  )
  expect answer(expr) == expected
}

test "a number may have 36 digits when it's written plainly" {
  (zeros, nines) = ("0".repeat(34), "9".repeat(35))
  expect answer("1e35 + 0") == "10{zeros}"
  expect answer("1e-35 + 0") == "0.{zeros}1"
  expect answer("-{nines}8 - 1") == "-{nines}9"
  expect answer("1e35 - {nines}.9") == "0.1"
  expect answer("0e999999999999999 + 1") == "1"
  expect answer("0.{zeros}{zeros}7e69 + 1e{zeros}1") == "17"
}

test "an operand or a result with more is a mistake" {
  (zeros, nines) = ("0".repeat(36), "9".repeat(36))
  expr = each(
    "1e36 + 0",
    "1e36 - 1e36",
    "1e-36 + 0",
    "0e-36 + 0",
    "1.{zeros} - 1",
    "1e18 * 1e18",
    "1e35 * 1e35",
    "1e-18 * 1e-18",
    "1e35 * 10 * 0",
    "1e999999999999999 * 0",
    "1e999999999999999 + 0",
    "1e-999999999999999 + 0",
    "{nines} + 1",
    "-{nines} - 1",
    "1e35 + 0.0",
    "1e35 + 1e-35",
    "{nines} + 1 - 1",
  )
  expect fill(blank(expr), `{}`) fails :cant_fill(_)
}

test "a mistake says what's wrong" {
  (expr, message) = each(
    (`"1" + 1`, "`+` doesn't work on text"),
    ("0 - 1e36", "`-` doesn't work on a number of over 36 digits"),
    ("[] | round(0)", "`round` doesn't work on a list"),
    ("1 | round(19)", "`round` takes 0 to 18 places, with no fraction or exponent"),
    (`1 | grouped(1, ".")`, "`grouped` takes text for its gap and its point, not a number"),
    ("9e35 + 1e35", "the result has over 36 digits"),
  )
  expect complaint(blank(expr)) == "line 1, column 4: {message}"
}

test "a result is an index only if it has no places" {
  expect answer("[7, 8][1e0 + 0]") == "8"
  expect fill(blank(each("[7, 8][1e0]", "[7, 8][0.5 + 0.5]")), `{}`) fails :cant_fill(_)
}

test "a product with 0 still waits for the other operand's places" {
  first = fill(`{{ 0 * n }}`, `{}`)
  expect first.needs == ["n"]
  expect render(first.template, `{"n": 1.50}`) == "0.00"
}

test "the remainder keeps the order of its arithmetic" {
  expr =
    each("a * (b * c)", "(a + b) * c", "a - b * c", "(a * b) | size", "a * b | size", "a * 2 * 3")
  expect left(blank(expr)) == blank(expr)
  expect left(blank("(a * b) * c + (d * e)")) == blank("a * b * c + d * e")
}

test "there's no division, and no power" {
  expect fill(blank(each("4 / 2", "2 ** 2", "2 *", "* 2")), `{}`) fails :bad_template(_)
}

test "round pads with zeros, and a tie goes away from zero" {
  (expr, expected) = each(
    ("1.005 | round(2)", "1.01"),
    ("1.00499 | round(2)", "1.00"),
    ("-2.5 | round(0)", "-3"),
    ("9.9 | round(2)", "9.90"),
    ("-0.004 | round(2)", "0.00"),
    ("999.995 | round(2)", "1000.00"),
    ("9.90 * 2.6 | round(0)", "29.70"),
    ("(9.90 * 2.6) | round(0)", "26"),
    ("1e17 | round (20 - 2)", "1{"0".repeat(17)}.{"0".repeat(18)}"),
    ("9.{"9".repeat(35)} | round(0)", "10"),
  )
  expect answer(expr) == expected
}

test "round refuses an operand, an argument or a result that doesn't fit" {
  expr = each(
    "1e35 | round(1)",
    "1e-36 | round(2)",
    `"1" | round(2)`,
    "1 | round(19)",
    "1 | round(-1)",
    "1 | round(1.0)",
    "1 | round(1e0)",
    `1 | round("1")`,
    `n | round(fail("no"))`,
    `fail("no") | round(n)`,
  )
  expect fill(blank(expr), `{}`) fails :cant_fill(_)
}

test "an argument may come in any stage" {
  template = `{{ n | round(style.places) }}`
  expect fill(template, `{}`).needs == ["n", "style"]
  expect left(template, `{"n": 1.25}`) == `{{ 1.25 | round(style.places) }}`
  expect left(template, `{"style": {"places": 1}}`) == `{{ n | round(1) }}`
}

test "grouped writes a number plainly, with the marks that it's given" {
  (expr, expected) = each(
    (`-123456.5 | round(2) | grouped(".", ",")`, "-123.456,50"),
    (`999 | grouped(",", ".")`, "999"),
    (`1e6 | grouped(",", ".")`, "1,000,000"),
    (`1234.56789 | grouped("", ",")`, "1234,56789"),
    (`12345.6789 | grouped("’ ", "")`, "12’ 3456789"),
    (`-0.0 | grouped(",", ".")`, "0.0"),
    (`1 | grouped(",", ".") == "1"`, "true"),
  )
  expect answer(expr) == expected
}

test "grouped refuses an operand or an argument that doesn't fit" {
  expr = each(
    `"1" | grouped(",", ".")`,
    `1e36 | grouped(",", ".")`,
    `1 | grouped(1, ".")`,
    `1 | grouped(",", null)`,
    `n | grouped(gap, [fail("no")])`,
  )
  expect fill(blank(expr), `{}`) fails :cant_fill(_)
}

test "a gap and a point stay text, whichever stage gives them" {
  first = fill(`{{ n | grouped(gap, point) }}`, `{"n": 1234.5, "gap": "{{"}`)
  expect first.needs == ["point"]
  expect render(first.template, `{"point": "}}"}`) == `1{{234}}5`
  expect render(left(first.template, `{"point": "}}"}`), `{}`) == `1{{234}}5`
}

test "the wrong count of arguments is a bad template" {
  (expr, message) = each(
    ("1 | round", "`round` takes 1 argument"),
    ("1 | round()", "`round` takes 1 argument"),
    ("1 | round(1, 2)", "`round` takes 1 argument"),
    (`1 | grouped(",")`, "`grouped` takes 2 arguments"),
    ("1 | html(1)", "`html` takes no parentheses"),
    ("1 | html()", "`html` takes no parentheses"),
  )
  expect fill(blank(expr), `{}`) fails :bad_template(_)
  expect complaint(blank(expr)) == "line 1, column 8: {message}"
}

// Runs of nines and zeros make carries, and the sizes crowd around the limit.
fn any_digits(edit rng: Rng) -> Text {
  most = pick(edit rng, [3, 19, 37])
  size = 1 + rng.below(most)
  alphabet = pick(edit rng, ["0123456789", "9", "0", "0459"])
  List.filled_by(size, _ => "{Char(pick(edit rng, alphabet.bytes))}").join("")
}

fn any_number(edit rng: Rng) -> Term {
  var source = if rng.chance(0.3) { "-" } else { "" }
  source.add(if rng.chance(0.3) { "0" } else { "{1 + rng.below(9)}{any_digits(edit rng)[1..]}" })
  if rng.chance(0.6) { source.add(".{any_digits(edit rng)}") }
  if rng.chance(0.3) {
    source.add("{pick(edit rng, ["e", "E", "e+", "e-"])}{rng.below(38)}")
  }

  :constant(Datum.of_number(source))
}

fn check_on_paper(term: Term) {
  expect rendered(blank(term_source(term)), `{}`) == model_text([:blank(term)], Map())
}

test "numbers of every size give what they would on paper" (seed: u32) {
  var rng = random.new(seed)
  for _ in 0..20 {
    (a, b) = (any_number(edit rng), any_number(edit rng))
    for sign in ["+", "-", "*"] { check_on_paper(:infix(a, sign, b)) }
    check_on_paper(:piped(a, "round", [:constant(:number(rng.below(20)))]))
    check_on_paper(:piped(b, "grouped", [:constant(:text(".")), :constant(:text("-"))]))
  }
}
