// Reads the expression inside a tag.

import json
import scan { Scanner }
import ./tree { Expr }
import ./value { Value }

const name_bytes = ascii_set_where(c => c is 'a'..='z' | 'A'..='Z' | '0'..='9' | '_')
const string_stops = ascii_set("\"\\")

pub fn parse_expr(edit input: Scanner) -> Expr {
  if input.skip_to_token() == '"' { return :known(Value.of_text(parse_string(edit input))) }
  :name(parse_name(edit input, "an expression"))
}

fn parse_name(edit input: Scanner, wanted: Str) -> Text {
  _ = input.skip_to_token()
  start = input.offset()
  word = input.eat_while(name_bytes)
  if word.is_empty() or word[0].is_digit() { fail input.error_at(start, "expected {wanted}") }
  word
}

// Reads a string, which is written as in JSON.
fn parse_string(edit input: Scanner) -> Text {
  input.expect_token("\"")
  start = input.offset() - 1
  loop {
    _ = input.eat_until_one_of(string_stops)
    if input.eat("\"") { break }
    if not input.eat("\\") { fail input.error_at(start, "this string is never closed") }
    _ = input.eat("\"") or input.eat("\\")
  }

  json.unquote(input.text_since(start))
    else fail input.error_at(start, "this string has a bad escape or a control character")
}
