// Reads the quoted strings in a tag. That's how a value's text is written there, so a string that
// ended early would let a value become syntax.

import json
import scan { Scanner }
import json/grammar
import ./tree { Expr }

const string_stops = ascii_set("\"\\")

// Reads a string, which is written as in JSON, and has to come next.
pub fn eat_string(edit input: Scanner) -> Text fails scan.ParseError {
  // Any text that was quoted is read back as itself, and whatever follows it is left alone.
  claim every string: Quoted {
    if is_at(old input, json.quoted(string.text) + string.after) {
      succeeds and result.bytes == string.text and is_at(input, string.after)
    }
  } by {
    closes_at_its_end(string.text, string.after)
    json.quote_round_trip([], string.text, [])
  }

  start = input.offset()
  skip_string(edit input)
  json.unquote(input.text_since(start))
    else fail input.error_at(start, "this string has a bad escape or a control character")
}

fn skip_string(edit input: Scanner) fails scan.ParseError {
  spec source = (old input).rest.bytes
  claim if is_bare(old input) and source.first() == '"' and string_end(source, 1) is some(end) {
    succeeds and is_at(input, source[end..]) and input.text == (old input).text
  }

  start = input.offset()
  if not input.eat("\"") { fail input.error("expected a string in double quotes") }
  loop {
    invariant if is_bare(old input) { is_bare(input) }
    invariant input.rest.size <= source.size
      and input.rest == source[source.size - input.rest.size..]
    invariant string_end(source, source.size - input.rest.size) == string_end(source, 1)

    spec from = source.size - input.rest.size
    _ = input.eat_until_one_of(string_stops)
    proof passes_over(source, from, source.size - input.rest.size)
    if input.eat("\"") { break }
    if not input.eat("\\") { fail input.error_at(start, "this string is never closed") }
    _ = input.eat("\"") or input.eat("\\")
  }
}

// The claims above are written in terms of these definitions.

// A text that's written in quotes, and all that follows it in the template.
pub spec data Quoted { text: List<u8>, after: List<u8> }

// Whether this is a scanner as `parse` makes it, with no syntax for comments, at some place.
pub spec fn is_bare(input: Scanner) -> Bool {
  var fresh = scan.new(input.text)
  if not input.text.ends_with(input.rest) { return false }
  _ = fresh.eat(input.text.trim_suffix(input.rest))
  identical(fresh, input)
}

pub spec fn is_at(input: Scanner, rest: [u8]) -> Bool {
  is_bare(input) and input.rest.bytes == rest
}

// Whether a string comes next that's all of a blank, as in `{{ "text" }}`.
pub spec fn is_at_lone_string(input: Scanner, string: Quoted) -> Bool {
  is_at(input, json.quoted(string.text) + string.after) and appears_at(string.after, ` }}`, 0)
}

// Looking ahead may have skipped the space.
pub spec fn is_at_blank_end(input: Scanner, after: [u8]) -> Bool {
  opaque
  appears_at(after, ` }}`, 0) and (is_at(input, after) or is_at(input, after[1..]))
}

// Whether such a string, if one came next, has been read as this expression.
pub spec fn reads_lone_string(before: Scanner, input: Scanner, expr: Expr) -> Bool {
  every string: Quoted {
    if is_at_lone_string(before, string) {
      expr is :known(:text(text))
        and text.value.bytes == string.text
        and is_at_blank_end(input, string.after)
    }
  }
}

// Returns the place just past the quote that closes a string, given a place inside it.
spec fn string_end(source: [u8], at: Int) -> Int? {
  decreases source.size - at
  claim if result is some(end) { 0 <= at < end <= source.size }

  byte = source.get(at) else return none
  if byte == '"' { return at + 1 }
  string_end(
    source,
    at + if byte == '\\' and source.get(at + 1) is some('"' | '\\') { 2 } else { 1 },
  )
}

proof fn passes_over(source: [u8], from: Int, to: Int) {
  require 0 <= from <= to <= source.size
  require every at in from..to { source[at] is not '"' | '\\' }
  decreases to - from
  claim string_end(source, from) == string_end(source, to)

  if from < to { passes_over(source, from + 1, to) }
}

proof fn ends_as_in_json(source: [u8], at: Int) {
  require at >= 0 and grammar.string_end(source, at) >= 0
  decreases source.size - at
  claim string_end(source, at) == grammar.string_end(source, at)

  if grammar.string_continues(source, at) {
    width = grammar.char_width(source, at)
    ends_as_in_json(source, at + width)
    if width >= 6 { passes_over(source, at + 1, at + 6) }
  }
}

proof fn closes_at_its_end(text: [u8], after: [u8]) {
  claim json.quoted(text).first() == '"'
  claim string_end(json.quoted(text) + after, 1) == json.quoted(text).size

  json.quote_round_trip([], text, after)
  ends_as_in_json(json.quoted(text) + after, 1)
}
