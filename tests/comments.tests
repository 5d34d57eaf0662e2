// Tries comments, and text that looks like one.

import random
import stagefill { Mistake, fill, render }
import ./helpers { complaint, left }
import ./samples { sample }

const values = `{"total": 5, "cost": 3}`

test "a comment is dropped, whatever other tags are in it" {
  expect left(`a{# {{ b }} {% if "é #}c{##}`) == "ac"
  expect complaint(`a{# b }`) == "line 1, column 2: this comment is never closed"
}

test "a comment with another opener inside it is refused at its start" {
  (template, column) = each(
    (`<style>@media print{#nav{display:none}}</style>Total: {{ total }} {# in euros #}Thanks`, 20),
    (`{# old {# note #} price: {{ cost }} #}`, 1),
  )
  expect fill(template, values) fails :bad_template(_)
  expect render(template, values) fails :bad_template(_)
  expect complaint(template, values).starts_with("line 1, column {column}: ")
  expect complaint(template, values).contains(`{{ "{#" }}`)
}

test "an opener that's split or quoted is text" {
  expect render(`print{ #nav{}}{{ total }}{# {{ a }} #}`, values) == `print{ #nav{}}5`

  quoted = `print{{ "{#" }}nav{}}{# a #}{# b #}`
  expect render(each(Text(quoted), left(quoted)), values) == `print{#nav{}}`
}

test "a stray opener never swallows the passage after it" (seed: u32) {
  var rng = random.new(seed)
  passage = sample(edit rng).template + `{# last #}`

  // If the passage's text spells a closer first, the opener just starts an ordinary comment.
  if not passage.cut_text(`#}`).0.contains(`{#`) { return }
  expect fill(`a{#nav{}} ` + passage, `{}`) fails :bad_template(Mistake { line: 1, column: 2, .. })
}

// Returns each text of up to `size` of the characters that a comment's edges are made of.
fn passages(size: Int) -> List<Text> {
  if size == 0 { return [""] }
  [""] + passages(size - 1).flat_map(rest => [`{`, "#", `}`, "-", " "].map(first => first + rest))
}

test "a passage that's commented out is dropped whole, unless it opens a comment of its own" {
  for passage in passages(5).filter(each => not each.contains(`#}`)) {
    template = `a{#` + passage + `#}b`
    if passage.contains(`{#`) {
      expect render(template, `{}`) fails :bad_template(Mistake { line: 1, column: 2, .. })
    } else {
      expect render(template, `{}`) == "ab"
    }
  }
}
