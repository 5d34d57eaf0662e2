import json
import stagefill { Mistake, fill, render }
import ./helpers { complaint, left }

test "known blanks are filled, and the others are left for later" {
  first = fill(`{{shop}}: {{ name }}, {{ code }}, {{name}}`, `{"shop": "Fern", "unused": 1}`)
  expect first.template == `Fern: {{ name }}, {{ code }}, {{ name }}`
  expect first.needs == ["name", "code"]
  expect render(first.template, `{"name": "Zoë", "code": 7}`) == "Fern: Zoë, 7, Zoë"
}

test "the first stage to give a name wins" {
  expect render(left(`{{ a }}{{ b }}`, `{"a": 1}`), `{"a": 2, "b": 3}`) == "13"
}

test "an empty template needs nothing" {
  expect fill("", `{}`).needs.is_empty()
  expect render("", `{}`) == ""
}

test "render names what's missing, and doesn't leave it empty" {
  expect render(`{{ a }}{{ b }}{{ c }}`, `{"b": ""}`) fails :missing(["a", "c"])
  expect complaint(`{{ a }}{{ c }}`) == "no value was given for a, c"
}

test "numbers are shown as they were written" {
  values = `{"a": 9.90, "b": 123456789012345678901234567890, "c": false}`
  expect render(`{{ a }} {{ b }} {{ c }}`, values) == "9.90 123456789012345678901234567890 false"
}

test "half a surrogate pair is read as one replacement character" {
  expect render(`{{ v }} {{ v | size }}`, `{"v": "a\ud83db"}`) == "a\u{fffd}b 3"
}

test "null, a list or a record in a blank is a mistake" {
  value = each("null", "[]", `{}`)
  expect fill("é\n é{`{{ a }}`}", "\{\"a\": {value}}") fails :cant_fill(Mistake {
    line: 2,
    column: 6,
    ..,
  })
}

test "a value that looks like a tag stays text" {
  first = fill(`{{ a }} {{ b }}`, `{"a": "{{ b }}"}`)
  expect first.template == `{{ "{{" }} b }} {{ b }}`
  expect render(first.template, `{"b": "{% x %}"}`) == `{{ b }} {% x %}`
}

// Only the bytes that matter to the syntax, so that generated texts often have them side by side.
table Piece | text: Str {
  open      | `{`
  close     | `}`
  percent   | "%"
  hash      | "#"
  dash      | "-"
  quote     | "\""
  backslash | "\\"
  space     | " "
  letter    | "b"
  accent    | "é"
}

fn one_value(name: Str, text: Str) -> Text { json.object().text(name, text).finish() }

test "neighboring values never join into a tag" (pieces: [List<Piece>; 3]) {
  texts = pieces.map(list => list.map(piece => piece.text).join(""))
  names = ["a", "b", "c"]
  var template = `{{ a }}{{ b }}{{ c }}`
  for at in each([0, 1, 2], [0, 2, 1], [1, 0, 2], [2, 1, 0]) {
    template = left(template, one_value(names[at], texts[at]))
  }

  expect render(template, `{}`) == texts.join("")
}

test "any text comes through later stages unchanged" (text: Text) {
  expect render(left(left(`{{ a }}`, one_value("a", text))), `{}`) == text
}

// Each of these leaves `v` written inside a tag: as an operand, a key, a field's name, an item or
// part of a message.
test "a value that's written inside a tag stays text" (pieces: List<Piece>, other: Text) {
  text = pieces.map(piece => piece.text).join("") + other
  quoted = json.quote(text)
  early = "\{\"v\": {quoted}, \"r\": \{{quoted}: {quoted}}}"
  late = "\{\"at\": 0, \"w\": {quoted}, \"s\": \{{quoted}: {quoted}}}"
  template = each(
    `{{ [v][at] }}`,
    `{{ r[w] }}`,
    `{{ s[v] }}`,
    `{% if v == w %}{{ w }}{% endif %}`,
    `{% for x in [[v]][at] %}{{ x }}{% endfor %}`,
    `{% if at %}{{ {}[v] }}{% else %}{{ w }}{% endif %}`,
  )
  expect render(left(left(template, early)), late) == text
}

test "a badly written blank is refused, with its place" {
  expect complaint(`{{ }}`) == "line 1, column 4: expected an expression"
  expect complaint(`{{ "a }}`) == "line 1, column 4: this string is never closed"
  expect fill(
    each(`{{`, `{{ a`, `{{ a }`, `{{ a b }}`, `{{ "\x" }}`, `{{ "\`),
    `{}`,
  ) fails :bad_template(_)
}

test "the values have to be a JSON object" {
  expect fill("", each("", "[]", "null", `{"a": }`, `{"a": 1, "a": 2}`)) fails :bad_values(_)
}
