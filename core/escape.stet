// Tells text from tags, and writes text so that it can't be taken for one.

// Returns where the first tag opens, with "{{", "{%" or "{#", or the text's size if none does.
pub fn find_tag(text: [u8]) -> Size {
  for at in 1..text.size {
    if text[at - 1] == '{' and text[at] is '{' | '%' | '#' { return at - 1 }
  }

  text.size
}

// Returns a template that shows exactly this text, whatever is put after it.
pub fn escape(text: Str) -> Text {
  var out = "", rest = text
  loop {
    at = find_tag(rest)
    if at == rest.size { break }
    out.add(rest[..at])
    add_quoted(edit out, rest[at..at + 2])
    rest = rest[at + 2..]
  }

  // A brace at the end could open a tag together with whatever comes next.
  out.add(rest.trim_suffix(`{`))
  if rest.ends_with(`{`) { add_quoted(edit out, `{`) }
  out
}

fn add_quoted(edit out: Text, opener: Str) {
  out.add(`{{ "`)
  out.add(opener)
  out.add(`" }}`)
}

expect escape(`p { margin: 0 }`) == `p { margin: 0 }`
expect escape(`{{ a }} {% b %} {#c`) == `{{ "{{" }} a }} {{ "{%" }} b %} {{ "{#" }}c`
expect escape(`{{{`) == `{{ "{{" }}{{ "{" }}`
