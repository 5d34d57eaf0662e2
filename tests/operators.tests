import stagefill { fill, render }
import ./helpers { answer, blank, complaint, left }

test "whole numbers compare, add and subtract as they do in Stet" (a: i32, b: i32) {
  expect answer("{a} == {b}") == "{a == b}" and answer("{a} != {b}") == "{a != b}"
  expect answer("{a} < {b}") == "{a < b}" and answer("{a} <= {b}") == "{a <= b}"
  expect answer("{a} > {b}") == "{a > b}" and answer("{a} >= {b}") == "{a >= b}"
  expect answer("{a}+{b}") == "{Int(a) + b}" and answer("{a}-{b}-1") == "{Int(a) - b - 1}"
}

test "these hold" {
  expr = each(
    "1 == 1.0",
    "9.99 < 1e1",
    "9007199254740993 > 9007199254740992",
    "2 <= 2",
    "2 >= 2",
    `"B" < "a"`,
    `"b" > "a"`,
    `"a" <= "a"`,
    "null == null",
    "true != false",
    `[1, {"a": 2, "b": 3}] == [1.0, {"b": 3, "a": 2}]`,
    "2.0 in [1, 2]",
    `"a" in {"a": null}`,
    `"ell" in "hello"`,
    "not 1 + 1 == 3",
  )
  expect answer(expr) == "true"
}

test "these don't hold" {
  expr = each(
    `1 == "1"`,
    "0 == false",
    `null == ""`,
    `"a" == "b"`,
    "2 < 2",
    "2 > 2",
    "[1] == [1, 1]",
    "[1] == [2]",
    `{"a": 1} == {"a": 1, "b": 1}`,
    `{"a": 1} == {"b": 1}`,
    `{"a": 1} == {"a": 2}`,
    "3 in [1, 2]",
    `"b" in {"a": "b"}`,
    `"hello" in "ell"`,
  )
  expect answer(expr) == "false"
}

test "text is ordered and measured by code points" {
  rest = left(`{{ "\uffff" < v }} {{ w | size }}`)
  expect render(rest, `{"v": "😀", "w": "e\u0301😀"}`) == "true 3"
}

test "an operator refuses values that it doesn't work on" {
  expect complaint(blank(`1 < "2"`)) == "line 1, column 4: can't compare a number with text"
  expr = each(
    "null < 1",
    "1 in 1",
    `1 in "1"`,
    `"a" + "b"`,
    `"1" + 1`,
    "1 - null",
    `[fail("no")] == a`,
    `a + fail("no")`,
  )
  expect fill(blank(expr), `{}`) fails :cant_fill(_)
}

test "an unknown name isn't compared as if it were null, empty or zero" {
  expr = each("a == null", `a == ""`, "a != 0", "a in []", "1 in a", "[a] == []", "a + 0")
  expect render(blank(expr), `{}`) fails :missing(["a"])
}

test "the known parts of an expression are worked out" {
  values = `{"limit": 50, "open": true}`
  expect left(blank("total >= limit - 10 and open"), values) == blank("total >= 40")
}

test "the remainder keeps the parentheses that it needs" {
  expr = each("a - (b - c)", "a - b - -1", "(a < b) == (c in d)", "(not a) == b", "(a + b).c")
  expect left(blank(expr)) == blank(expr)
}

test "a badly written operation is refused" {
  expect fill(blank(each("a < b < c", "a = b", "a +", "a inside", "in")), `{}`) fails :bad_template(
    _
  )
}
