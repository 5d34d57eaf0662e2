// Reads the edges of tags, and the text between them.
//
// A dash inside a tag's edge, as in `{%-` or `-%}`, trims the whitespace on that side. That's done
// here, before any value is inserted, so it never trims a value.

import scan { Scanner }
import ./escape { find_tag, opens_tag, reading, reads_plain_start }
import ./strings { Quoted, is_at, is_at_blank_end, is_bare }

// Consumes everything before the next tag, and returns the part of it that's kept.
pub fn eat_text(edit input: Scanner) -> Str {
  claim if is_bare(old input) and reading((old input).rest) is some(shown) {
    is_bare(input)
      and (input.rest.is_empty() or opens_tag(input.rest, 0))
      and reading(input.rest) is some(rest)
      and shown == result.bytes + rest
  }

  proof reads_plain_start(input.rest, find_tag(input.rest))
  text = input.rest[..find_tag(input.rest)]
  _ = input.eat(text)
  if trims_before(input.rest) { text.trim_end() } else { text }
}

fn trims_before(tag: Str) -> Bool {
  // Only a blank can start with a number, as in `{{-1}}`.
  is_minus_sign = tag.starts_with(`{{`) and tag.get(3) is some('0'..='9')
  tag.get(2) == '-' and not is_minus_sign
}

pub fn eat_opening(edit input: Scanner, opening: Str) -> Bool {
  claim if is_bare(old input) and opening == `{{` and (old input).rest.starts_with(`{{ `) {
    succeeds and result and is_at(input, (old input).rest.bytes[2..])
  }

  trims = trims_before(input.rest)
  if not input.eat(opening) { return false }
  if not trims { return true }

  // In `{{-x}}` the dash may have been meant as a minus sign, which trimming would lose.
  if opening == `{{` and not (input.rest.get(1) is some(next) and next.is_space()) {
    fail input.error(`this dash is unclear: write {{- x }} to trim, or {{ 0 - x }} to negate`)
  }

  _ = input.eat("-")
  true
}

pub fn close_tag(edit input: Scanner, closing: Str) {
  claim every string: Quoted {
    if closing == `}}` and is_at_blank_end(old input, string.after) {
      succeeds and string.after.size >= 3 and is_at(input, string.after[3..])
    }
  }

  prove every string: Quoted {
    if is_at_blank_end(input, string.after) {
      is_bare(input) and (input.rest.starts_with(` }}`) or input.rest.starts_with(`}}`))
    }
  }

  trims = input.eat_token("-{closing}")
  prove if is_bare(old input)
      and ((old input).rest.starts_with(` }}`) or (old input).rest.starts_with(`}}`)) {
    not trims and is_at(input, (old input).rest.trim_prefix(" "))
  }

  if trims { skip_whitespace(edit input) } else { input.expect_token(closing) }
}

// Whether the next token is a dash that belongs to the tag's end, and so isn't a minus sign.
pub fn is_at_trimming_end(edit input: Scanner) -> Bool {
  _ = input.skip_to_token()
  input.rest.starts_with(`-}}`) or input.rest.starts_with(`-%}`)
}

// A second opener is refused, since it shows that the first was meant as text, as in CSS, or that
// the comment would end sooner than its author thinks.
pub fn skip_comment(edit input: Scanner) {
  start = input.offset()
  _ = eat_opening(edit input, `{#`)
  comment = input.eat_until_text(`#}`)
  if comment.contains(`{#`) {
    fail input.error_at(
      start,
      `this comment has another {# inside it; to write {# as text, use {{ "{#" }}`,
    )
  }

  if not input.eat(`#}`) { fail input.error_at(start, "this comment is never closed") }
  if comment.ends_with("-") { skip_whitespace(edit input) }
}

fn skip_whitespace(edit input: Scanner) { _ = input.skip_to_token() }
