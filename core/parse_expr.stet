// Reads the expression inside a tag.

import scan { Scanner }
import ./depth { is_within, max_nesting }
import ./filters { Filter }
import ./operators { Level, Operator }
import ./strings { Quoted, eat_string, is_at_blank_end, is_at_lone_string, reads_lone_string }
import ./tags { is_at_trimming_end }
import ./tree { Expr, Sum, Variables, list_of, record_of }
import ./value { Origin, Value }
import ./words { is_name, is_word, word_bytes }

const digits = ascii_set("0123456789")

pub fn parse_expr(edit input: Scanner) -> Expr fails scan.ParseError | TooDeep {
  claim if succeeds { reads_lone_string(old input, input, result) }

  expr = parse_nested(edit input)

  // A chain such as a.b.c makes a deep tree without any recursion here.
  if not is_within(expr, max_nesting) { fail TooDeep {} }
  expr
}

fn parse_nested(edit input: Scanner) -> Expr {
  max_depth max_nesting
  claim if succeeds { reads_lone_string(old input, input, result) }

  parse_or(edit input)
}

fn parse_or(edit input: Scanner) -> Expr {
  claim if succeeds { reads_lone_string(old input, input, result) }

  var left = parse_and(edit input)
  while eat_sign(edit input, "or") {
    left = :junction(:either, Frozen.of(left), Frozen.of(parse_and(edit input)))
  }

  left
}

fn parse_and(edit input: Scanner) -> Expr {
  claim if succeeds { reads_lone_string(old input, input, result) }

  var left = parse_negation(edit input)
  while eat_sign(edit input, "and") {
    left = :junction(:both, Frozen.of(left), Frozen.of(parse_negation(edit input)))
  }

  left
}

fn parse_negation(edit input: Scanner) -> Expr {
  claim if succeeds { reads_lone_string(old input, input, result) }

  var count = 0
  while input.eat_keyword("not", word_bytes) {
    invariant every string: Quoted {
      if is_at_lone_string(old input, string) { count == 0 and identical(input, old input) }
    }

    count += 1
  }

  var expr = parse_comparison(edit input)
  for _ in 0..count { expr = :negation(Frozen.of(expr)) }
  expr
}

// Comparisons don't chain, since `a < b < c` wouldn't mean what it seems to.
fn parse_comparison(edit input: Scanner) -> Expr {
  claim if succeeds { reads_lone_string(old input, input, result) }

  left = parse_addition(edit input)
  operator = eat_operator(edit input, :comparison) else return left
  :operation(operator, Frozen.of(left), Frozen.of(parse_addition(edit input)))
}

fn parse_addition(edit input: Scanner) -> Expr {
  claim if succeeds { reads_lone_string(old input, input, result) }

  var left = parse_product(edit input)
  while eat_operator(edit input, :addition) is some(operator) {
    left = :operation(operator, Frozen.of(left), Frozen.of(parse_product(edit input)))
  }

  left
}

fn parse_product(edit input: Scanner) -> Expr {
  claim if succeeds { reads_lone_string(old input, input, result) }

  var left = parse_filters(edit input)
  while eat_operator(edit input, :product) is some(operator) {
    left = :operation(operator, Frozen.of(left), Frozen.of(parse_filters(edit input)))
  }

  left
}

fn eat_operator(edit input: Scanner, level: Level) -> Operator? {
  claim every string: Quoted {
    if is_at_blank_end(old input, string.after) {
      result is none and is_at_blank_end(input, string.after)
    }
  }

  if is_at_trimming_end(edit input) { return none }
  for operator in Operator.all {
    invariant every string: Quoted {
      if is_at_blank_end(old input, string.after) { is_at_blank_end(input, string.after) }
    }

    if operator.level != level { continue }
    if eat_sign(edit input, operator.sign) { return operator }
  }

  none
}

// Consumes a word or a symbol that continues an expression, if it comes next.
fn eat_sign(edit input: Scanner, sign: Str) -> Bool {
  require not sign.is_empty() and sign[0] != '}'
  claim every string: Quoted {
    if is_at_blank_end(old input, string.after) {
      not result and is_at_blank_end(input, string.after)
    }
  }

  if input.skip_to_token() != sign[0] { return false }  // This only saves time.
  if is_word(sign) { input.eat_keyword(sign, word_bytes) } else { input.eat_token(sign) }
}

fn parse_filters(edit input: Scanner) -> Expr {
  claim if succeeds { reads_lone_string(old input, input, result) }

  var expr = parse_lookups(edit input)
  while eat_sign(edit input, "|") {
    start = next_offset(edit input)
    filter = Filter.from_name(input.eat_while(word_bytes)) else fail input.error_at(
      start,
      "expected a filter: {Filter.all.map(each => each.name).join(", ")}",
    )

    expr = :filtered(filter, Frozen.of(expr), Frozen.of(parse_arguments(edit input, filter, start)))
  }

  expr
}

// The filter's name is at `start`. One that takes no arguments has no parentheses either.
fn parse_arguments(edit input: Scanner, filter: Filter, start: Size) -> List<Expr> {
  has_parentheses = input.eat_token("(")
  arguments: List<Expr> = if has_parentheses { parse_items(edit input, ")") } else { [] }
  count = filter.argument_count
  if arguments.size == count and has_parentheses == (count > 0) { return arguments }

  wanted = if count == 0 { "no parentheses" } else { count.with_noun("argument", "arguments") }
  fail input.error_at(start, "`{filter.name}` takes {wanted}")
}

fn parse_lookups(edit input: Scanner) -> Expr {
  claim if succeeds { reads_lone_string(old input, input, result) }

  var whole = parse_atom(edit input)
  loop {
    key = if eat_sign(edit input, ".") {
      Expr.known(Value.of_text(parse_word(edit input, "a field's name", is_word)))
    } else if eat_sign(edit input, "[") {
      parse_until(edit input, "]")
    } else {
      return whole
    }

    whole = :lookup(Frozen.of(whole), Frozen.of(key))
  }
}

fn parse_atom(edit input: Scanner) -> Expr {
  claim if succeeds { reads_lone_string(old input, input, result) }

  if input.eat_token("(") { return parse_until(edit input, ")") }
  if input.eat_token("[") { return parse_list(edit input) }
  if input.eat_token(`{`) { return parse_record(edit input) }
  if input.eat_keyword("null", word_bytes) { return :known(:null) }
  if input.eat_keyword("true", word_bytes) { return :known(:bool(true)) }
  if input.eat_keyword("false", word_bytes) { return :known(:bool(false)) }

  next = input.skip_to_token()
  prove every string: Quoted {
    if is_at_lone_string(old input, string) { identical(input, old input) and next == '"' }
  }

  if next is some('"') { return :known(Value.of_text(parse_string(edit input))) }
  if next is some('-' | '0'..='9') { return :known(parse_number(edit input)) }

  name = parse_word(edit input, "an expression", is_name)
  if name is not "fail" | "sum" or not input.eat_token("(") { return :name(name) }
  if name == "sum" { return :sum(Frozen.of(parse_sum(edit input))) }
  message = parse_string(edit input)
  input.expect_token(")")
  :failure(:written(message))
}

// Reads what follows `sum(`.
fn parse_sum(edit input: Scanner) -> Sum {
  term = parse_nested(edit input)
  if not input.eat_keyword("for", word_bytes) { fail input.error("expected `for`") }
  variables = parse_variables(edit input)
  Sum { term, variables, source: parse_until(edit input, ")") }
}

fn parse_until(edit input: Scanner, closing: Str) -> Expr {
  expr = parse_nested(edit input)
  input.expect_token(closing)
  expr
}

fn parse_list(edit input: Scanner) -> Expr {
  origin = Origin.template(input.offset())
  list_of(parse_items(edit input, "]"), origin)
}

fn parse_items(edit input: Scanner, closing: Str) -> List<Expr> {
  var items = List<Expr>()
  while not input.eat_token(closing) {
    if not items.is_empty() { input.expect_token(",") }
    items.push(parse_nested(edit input))
  }

  items
}

fn parse_record(edit input: Scanner) -> Expr {
  origin = Origin.template(input.offset())
  var fields = Map<Text, Expr>()
  while not input.eat_token(`}`) {
    if not fields.is_empty() { input.expect_token(",") }
    start = next_offset(edit input)
    name = parse_string(edit input)
    if fields.has(name) {
      fail input.error_at(start, "the record already has this field")
    }

    input.expect_token(":")
    fields[name] = parse_nested(edit input)
  }

  record_of(fields, origin)
}

// Reads what comes between a `for` and its source, as in `key, item in`.
pub fn parse_variables(edit input: Scanner) -> Variables {
  offset = input.offset()
  var key: Text? = none, item = parse_word(edit input, "a variable's name", is_name)
  if input.eat_token(",") {
    key = item
    item = parse_word(edit input, "a different name", word => is_name(word) and word != key)
  }

  if not input.eat_keyword("in", word_bytes) { fail input.error("expected `in`") }
  Variables { key, item, offset }
}

// Skips whitespace, and returns the offset of what follows it.
pub fn next_offset(edit input: Scanner) -> Size {
  _ = input.skip_to_token()
  input.offset()
}

pub fn parse_word(edit input: Scanner, wanted: Str, is_allowed: fn(Str) -> Bool) -> Text {
  start = next_offset(edit input)
  word = input.eat_while(word_bytes)
  if not is_allowed(word) { fail input.error_at(start, "expected {wanted}") }
  word
}

// Reads a number, which is written as in JSON.
fn parse_number(edit input: Scanner) -> Value {
  start = input.offset()
  _ = input.eat("-")
  input.skip_while(digits)

  // A dot that no digit follows begins a lookup.
  if input.rest.get(1) is some('0'..='9') and input.eat(".") { input.skip_while(digits) }
  if input.eat("e") or input.eat("E") {
    _ = input.eat("+") or input.eat("-")
    input.skip_while(digits)
  }

  Value.of_digits(input.text_since(start))
    else fail input.error_at(start, "this isn't a valid number")
}

fn parse_string(edit input: Scanner) -> Text {
  claim every string: Quoted {
    if is_at_lone_string(old input, string) {
      succeeds and result.bytes == string.text and is_at_blank_end(input, string.after)
    }
  }

  _ = input.skip_to_token()
  eat_string(edit input)
}
