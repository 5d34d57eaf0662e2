// Tells text from tags, and writes text so that it can't be taken for one.

import json

// Returns where the first tag opens, with "{{", "{%" or "{#", or the text's size if none does.
pub fn find_tag(text: [u8]) -> Size {
  claim result == text.size or opens_tag(text, result)
  claim every at in 0..result { not opens_tag(text, at) }

  for at in 1..text.size {
    if text[at - 1] == '{' and text[at] is '{' | '%' | '#' { return at - 1 }
  }

  text.size
}

// Returns a template that shows exactly this text, whatever is put after it.
pub fn escape(text: Str) -> Text {
  claim reading(result) is some(shown) and shown == text

  var out = "", rest = text
  loop {
    invariant out.bytes + escaped(rest) == escaped(text)

    at = find_tag(rest)
    if at == rest.size { break }
    proof plain_start(rest, at)
    out.add(rest[..at])
    add_quoted(edit out, rest[at..at + 2])
    rest = rest[at + 2..]
  }

  // A brace at the end could open a tag together with whatever comes next.
  proof plain_start(rest, if rest.ends_with(`{`) { rest.size - 1 } else { rest.size })
  out.add(rest.trim_suffix(`{`))
  if rest.ends_with(`{`) { add_quoted(edit out, `{`) }
  proof reads_back(text)
  out
}

fn add_quoted(edit out: Text, opener: Str) {
  out.add(`{{ "`)
  out.add(opener)
  out.add(`" }}`)
}

pub spec fn opens_tag(text: [u8], at: Int) -> Bool {
  0 <= at < text.size - 1 and text[at] == '{' and text[at + 1] is '{' | '%' | '#'
}

// What a template shows, if its only tags are blanks such as `{{ "{%" }}` and `{{ "{" }}`. It's
// none if there's any other tag, or if a last brace could open one with what's put after it.
pub spec fn reading(template: [u8]) -> List<u8>? {
  if template.size == 0 { return [] }
  if template == ['{'] { return none }
  if not opens_tag(template, 0) { return [template[0]] + (try reading(template[1..])) }
  if appears_at(template, quoted(['{']), 0) { return ['{'] + (try reading(template[9..])) }
  if template.size >= 10 and opens_tag(template, 4) and template[..10] == quoted(template[4..6]) {
    return template[4..6] + (try reading(template[10..]))
  }

  none
}

// The text inside the blank that such a template starts with.
pub spec fn first_opener(template: [u8]) -> [u8] {
  if appears_at(template, quoted(['{']), 0) or template.size < 6 { ['{'] } else { template[4..6] }
}

spec fn quoted(text: [u8]) -> [u8] { `{{ "`.bytes + text + `" }}`.bytes }

spec fn escaped(text: [u8]) -> [u8] {
  claim (result.size == 0) == (text.size == 0)
  claim text.size == 0 or result[0] == text[0]

  if text.size == 0 { return [] }
  if text == ['{'] { return quoted(text) }
  if opens_tag(text, 0) {
    quoted(text[..2]) + escaped(text[2..])
  } else {
    [text[0]] + escaped(text[1..])
  }
}

pub proof fn reads_plain_start(template: [u8], size: Int) {
  require 0 <= size <= template.size
  require every at in 0..size { not opens_tag(template, at) }
  claim if reading(template) is some(shown) {
    reading(template[size..]) is some(rest) and shown == template[..size] + rest
  }

  if size > 0 { reads_plain_start(template[1..], size - 1) }
}

pub proof fn reads_opener(template: [u8]) {
  require opens_tag(template, 0) and reading(template) is not none

  spec opener = first_opener(template)
  claim template.size >= opener.size + 8
  claim template == `{{ `.bytes + json.quoted(opener) + (` }}`.bytes + template[opener.size + 8..])
  claim reading(template[opener.size + 8..]) is some(rest) and reading(template) == opener + rest
}

proof fn plain_start(text: [u8], size: Int) {
  require 0 <= size <= text.size
  require every at in 0..size { not opens_tag(text, at) }
  require size < text.size or size == 0 or text[size - 1] != '{'
  claim escaped(text) == text[..size] + escaped(text[size..])

  if size > 0 { plain_start(text[1..], size - 1) }
}

proof fn reads_back(text: [u8]) {
  claim reading(escaped(text)) is some(shown) and shown == text

  if opens_tag(text, 0) { reads_back(text[2..]) } else if text.size > 0 { reads_back(text[1..]) }
}

expect escape(`p { margin: 0 }`) == `p { margin: 0 }`
expect escape(`{{ a }} {% b %} {#c`) == `{{ "{{" }} a }} {{ "{%" }} b %} {{ "{#" }}c`
expect escape(`{{{`) == `{{ "{{" }}{{ "{" }}`
