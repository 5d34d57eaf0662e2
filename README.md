# stagefill
Fills a template in stages. Give it the values that you have now, and it returns a template for the rest, with the names that are still needed. Conditions that can be decided are gone, loops over known lists are unrolled, and the final text is the same as if you'd given everything at once.

Add it to your project with `stet add PATH/TO/THIS/FOLDER local/stagefill`, and then:

```stet
import json { Json }
import local/stagefill

data Site is Json { shop: Text, has_sale: Bool }
data Customer is Json { name: Text, is_vip: Bool }

fn main() {
  template = `{{ shop }}: hi {{ name }}{% if has_sale and is_vip %}, enjoy 20% off{% endif %}!`

  first = stagefill.fill(template, json.encode(Site { shop: "Fern", has_sale: true }))
  Console.print(first.template)  // Fern: hi {{ name }}{% if is_vip %}, enjoy 20% off{% endif %}!
  Console.print(first.needs.join(", "))  // name, is_vip

  text = stagefill.render(first.template, json.encode(Customer { name: "Ada", is_vip: true }))
  Console.print(text)  // Fern: hi Ada, enjoy 20% off!
}
```

demo/main.stet fills a longer template in three stages.

## The two calls
Both take a template, and the known values as a JSON object. A name that isn't in the object is unknown. `null` is a known value.

- `fill(template, values)` returns the remaining `template`, the names that it `needs`, and the `mistakes` that it put off. Call it as often as you like.
- `render(template, values)` returns the final text. Always finish with it: even a remainder that needs nothing is a template, in which `{{` is escaped.

| Failure | When |
|-|-|
| `:bad_template(mistake)` | The template isn't written correctly. A mistake has a line, a column and a message. |
| `:bad_values(reason)` | The values aren't a JSON object, or are past a limit. |
| `:cant_fill(mistake)` | The values don't fit the template, as with a field that isn't there and has no `default`, and no later value could change that. |
| `:missing(names)` | `render` still needs these names. |
| `:remainder_too_deep` | With the values written into it, an expression would be past the limit on nesting. |

## An order's total
Amounts are exact decimals, and nothing is rounded unless you write `round`. Here the site, the customer and the order each give their own values:

```stet
import local/stagefill

fn main() {
  template = `{{ (sum(l.qty * prices[l.sku] for l in lines) * (1 - discount) * (1 + vat))`
    + ` | round(2) | grouped(style.gap, style.point) }}`

  site = stagefill.fill(template, `{"prices": {"fern": 9.9, "palm": 249.50}, "vat": 0.19}`)
  Console.print(site.needs.join(", "))  // lines, discount, style

  customer = stagefill.fill(site.template, `{"discount": 0.1, "style": {"gap": ".", "point": ","}}`)
  Console.print(customer.needs.join(", "))  // lines

  order = `{"lines": [{"sku": "fern", "qty": 3}, {"sku": "palm", "qty": 5}]}`
  Console.print(stagefill.render(customer.template, order))  // 1.367,88
}
```

**`a * b | round(2)` rounds only `b`,** since a filter binds more tightly than `*`. To round the product, write `(a * b) | round(2)`.

A number's places are the digits after its point, less its exponent, and at least 0. `+` and `-` keep the greater of their operands' places, and `*` adds them, so `9.90 + 4.5` is `14.40` and `1.5 * 1.50` is `2.250`. A result is written plainly: with all its places, no exponent, and no minus sign on zero. There's no division.

## A greeting with a fallback
`x | default(fallback)` gives the fallback if `x` is null or isn't there. Otherwise it gives `x` as it is, so `0`, `false`, `""` and `[]` are kept.

```stet
import local/stagefill

fn main() {
  template = `Hi {{ c.nick | default("friend") }} from {{ c.address.city | default("your town") }}`

  ada = `{"c": {"nick": "Ada", "address": {"city": "Ulm"}}}`
  Console.print(stagefill.render(template, ada))  // Hi Ada from Ulm
  Console.print(stagefill.render(template, `{"c": {"nick": null}}`))  // Hi friend from your town
}
```

**`default` also hides a misspelled field.** `c.nikc | default("friend")` greets everyone as a friend, and nothing is listed in `mistakes`.

What isn't there is a field that the record lacks, an item that the list lacks, or a field or an item of something that's null or isn't there. Any other mistake stays a mistake, such as a field of a text, or a missing field that's used before `default` gets it, as in `c.nick | upper | default("x")`. A fallback that isn't used needs no names, and its mistakes don't matter.

**A name that you haven't given is still unknown, and doesn't get the fallback.** For `nick | default("friend")`, `fill` waits for `nick`, and `render` fails with `:missing`. A fallback there would hide a value that you forgot. If there's no value for it, give it as `null`. **An encoder may leave out an optional field that's empty,** as `json.encode` does with `none`, so check that yours writes `null` for such a name.

## Stopping a build on a mistake
A misspelled `shop.nmae` under `{% if vip %}` may never be reached, so `fill` succeeds, and leaves a `fail("…")` in its place. It also lists it in `mistakes`, and you decide whether to go on:

```stet
import local/stagefill

fn main() -> u8 {
  page = stagefill.fill(`{% if vip %}{{ shop.nmae }}{% endif %}`, `{"shop": {"name": "Fern"}}`)
  for mistake in page.mistakes {
    // line 1, column 16: the record has no field "nmae"
    Console.print("line {mistake.line}, column {mistake.column}: {mistake.message}")
  }

  if not page.mistakes.is_empty() { return 1 }
  Console.print(page.template)
  0
}
```

Look at the list after each `fill`, since a `fail("…")` that's already in a template is never listed. An empty list doesn't mean that no later stage can fail: a misspelled field in `prices[tier].amuont` isn't found until `tier` is known.

A `default` inside a waiting loop or sum holds back what's missing from its list only if the `default`'s operand uses that loop's or sum's variable, directly or through inner variables. So `{% for p in {"a": [shop.nmae]}[tier] %}` lists the misspelling if its body has `q | default(1)`, but not if it has `p | default(1)`.

## Templates
| Write | For |
|-|-|
| `{{ customer.name }}` | A blank. It shows text, a number, `true` or `false`. Null, a list or a record there is a mistake. |
| `{% if a %}…{% elif b %}…{% else %}…{% endif %}` | A condition. `false`, `null`, zero, `""`, `[]` and `{}` count as false. |
| `{% for item in items %}…{% endfor %}` | A loop over a list or a record. |
| `{% for key, item in items %}…{% endfor %}` | The same, with each item's index, from 0, or its field's name. |
| `{# … #}` | A comment. It's a bad template if there's another `{#` inside it. |
| `{%- … -%}`, `{{- … -}}`, `{#- … -#}` | Trimming the template's whitespace on the side that has a dash. `{{-` needs whitespace after it: `{{-5}}` is a negative number, and `{{-x}}` is a bad template. To negate `x`, write `{{ 0 - x }}`. |
| `{{ "{{" }}`, `{{ "{%" }}`, `{{ "{#" }}` | Text that would otherwise open a tag. In CSS, write `print{#nav` as `print{{ "{#" }}nav` or `print{ #nav`. |

Expressions, from the tightest to the loosest:

| Write | For |
|-|-|
| `name`, `"text"`, `9.90`, `true`, `null`, `[a, 1]`, `{"x": a}`, `(…)` | Names, and values as in JSON. |
| `fail("why")` | A mistake with this message, if it's ever used. |
| `sum(l.qty for l in lines)`, `sum(… for key, item in items)` | A total, from `0`, of a term for each pass that a loop would make. Only the term sees the variables. |
| `a.field`, `a[key]` | A record's field, or a list's item. |
| `a \| html`, `url`, `upper`, `lower`, `size` | Filters. **Nothing is escaped for HTML unless you write `\| html`.** |
| `n \| round(places)` | A filter that gives a number with exactly that many places, from 0 to 18. A tie goes away from zero. |
| `n \| grouped(gap, point)` | A filter that gives text: the number written plainly, with the text `gap` between each three whole digits, and `point` for its point. |
| `x \| default(fallback)` | A filter that gives the fallback if `x` is null or isn't there, and otherwise `x`. |
| `*`, then `+` and `-` | Exact arithmetic on decimal numbers. |
| `==`, `!=`, `<`, `<=`, `>`, `>=`, `in` | Comparisons. `in` looks for a list's item, a record's field or a piece of text. |
| `not`, then `and`, then `or` | Logic. The result is always `true` or `false`, so for a fallback write `default`. |

## What to expect of a remainder
- **Either side can settle `and` or `or`.** `customer.vip and has_sale` is false as soon as `has_sale` is, even if `customer` would have had no `vip`. So `"nick" in user and user.nick` is safe too.
- **A mistake that may never be reached is put off.** Under an unknown condition or loop, or in a sum over an unknown list, it's left as `fail("…")`, is listed in `mistakes`, and fails the stage that reaches it.
- **What a `default` may yet make good is left as a lookup that finds nothing,** and isn't listed. If `c` is `{}`, `order.note | default(c.note) | default("")` leaves `order.note | default({}.note) | default("")`.
- **A loop's or a sum's variable is renamed if it would hide another name.** `{% for who in [user] %}{% for user in team %}{{ who }}{% endfor %}{% endfor %}` leaves `{% for user_2 in team %}{{ user }}{% endfor %}`.
- **A sum over a known list keeps just its terms.** Once `ps` is known, `sum(p.price * qty[p.sku] for p in ps)` leaves `sum(term for term in [2.50 * qty.a, 1 * qty.b])`, which is no deeper for a longer list.
- **It can hold your data.** If only `prices` is known, `prices[tier]` leaves the whole table in the remainder. Keep a remainder as private as the values that went into it.
- **A large value that several tags wait for is written once.** The remainder is then wrapped in a loop of one pass, as in `{% for shared in [[…]] %}…{{ shared[0][tier] }}…{% endfor %}`. That goes for a table in your template too, wherever its entries came from.
- **What a variable stands for is written once and worked out once.** If `total` waits, and is used twice or inside a waiting loop, `{% for total in [sum(l.qty for l in lines)] %}` stays in the remainder as a loop of one pass, and a sum that names something stays as a sum of one. What's known is still filled in, and a mistake in it matters only if it's used. Something short and quick, such as `user.id`, is copied instead.

## What to watch for
- **The first stage to give a name wins,** and a later value for it is ignored. So `default` hides a field that arrives in a later copy of the record.
- **Every pass under a waiting condition is written out,** with any large text that it shows. So give the name that picks one customer no later than the list of customers.
- **A product of long floats can pass 36 digits,** as three like `0.30000000000000004` do. Round floats before you give them.
- **`url` leaves `..` as it is,** so `/users/{{ u | url }}/delete` can give `/users/../delete`.
- **As JavaScript or Wasm, a hostile template within the limits can overflow the stack.**

## Limits
Blocks, expressions and values may each nest 100 deep, and each link of a chain such as `a or b or c` is a level. A number's exponent may have 15 digits. In arithmetic, `round` and `grouped`, an operand or a result is a mistake if it has more than 36 digits when it's written plainly. Time and output aren't limited, and nested loops and sums multiply them, so run a stranger's template under `tasks.isolated` with limits.

Writing something once takes up to a few more levels, so it's copied if the remainder has none to spare. Each use of a named total or table also costs `fill` a step for each different name that it waits for, which only shows if it has thousands of them.

`in` searches a list item by item, so in a long loop, look in a record instead. Put the quick side of an `and` or an `or` first, since the right side is skipped if the left settles it.

## What's proved, and what's tested
A call reads the template, fills in what it can, and writes out the remainder. The filling is proved. Reading and writing are mostly only tested, so **the proofs about a remainder are about what's left before it's written out,** which is also before its totals and large values are put in loops of one pass. That the next stage reads back the same thing is only tested, unless nothing but text is left.

The proofs are about calls that return, so they say nothing of time, memory or panics. They rely on Stet's own libraries.

### Proved
The proofs compare the code with a definition of filling all at once, which is in core/meaning.stet, core/output.stet and core/exact.stet.
- **Stages don't change the final text.** However the unknown names turn out, what's left gives the same text as filling all at once, or else both fail. That covers every blank, condition, loop and sum, and every variable that's renamed.
- **Amounts are exact.** `+`, `-`, `*` and `sum` give the value and the places that they would on paper. On numbers, they fail just when an operand, a result or a running total is past 36 digits. `round` gives the nearest number with that many places, and a tie goes away from zero. What `grouped` then shows is only tested.
- **A fallback replaces just what's null or isn't there.** In any stage, `x | default(fallback)` keeps every other value, and hides no other mistake, such as a `fail("…")`, a field of a text, or a missing field that was used before `default` got it.
- **An unknown value is never taken to be empty or false.** If `render` returns a text, or either call fails with `:cant_fill`, no value for the names that you haven't given could have changed that.
- **An inserted value stays text.** This is proved once `fill` has had every name that the template uses: any text that `render` makes of the remainder is the one that it makes of the template, whatever tags the values spell. While tags remain, it's only proved that each piece of text is escaped, and that a text in quotes reads back as itself and can't end its quotes early.
- **You're asked for just the names that the remainder uses,** and never for one that you gave in that call. If you give every name that a valid template uses, in values that can be read, the call finishes the template or fails with `:cant_fill`.
- **Each new `fail("…")` in a remainder has its message in `mistakes`,** unless the template already had a `fail("…")` with that message. Each listed message is that of a `fail("…")` in the remainder. This doesn't mean that every mistake is listed: a missing field that's left for a `default` isn't, for one.
- **Large values that are written once are told apart.** Two count as the same only if they're equal texts, or lists or records that were read at the same place or are written alike. That each tag then gets the right one is only tested.

### Only tested
- **That a remainder which still has tags is a valid template, and that the next stage reads it as it was meant.** Most of the rules above rely on this from one stage to the next. A `tested claim` on `fill` checks it on the tests' calls, or on a sample of them in the long tests.
- That templates and JSON values are read as this page says, including comments, dashes and the precedence of operators.
- That a named total or table is written once and worked out once, and that each of its uses then gets the right one.
- What `grouped`, `html`, `url`, `upper` and `lower` give, and the `size` of a text. It's only proved that they give the same in every stage.
- That an amount is shown with no exponent, no minus sign on zero and no extra leading zero.
- Which mistakes are found early, and which missing fields and items are left for a `default`. Neither choice can change the final text, and that much is proved.
- Which mistake a failing call reports, the wording and places of messages, and the order of `needs` and `mistakes`. Also that a message is listed once for each place, and not at all for a `fail("…")` that was already in the template.
- That a remainder is as simple as it could be, and that a fallback which isn't used needs no names.
- The limits, apart from the one on digits, and that `fill` fails with `:remainder_too_deep` only when the remainder is too deep.

The tests compare the two calls with a separate, plain model. They try every kind of expression inside every other, and random templates that use every operator, filter and kind of value, with comments and dashes, split into stages in many ways. The model does its arithmetic in integers of any size, and tests/amounts.tests compares it on numbers around the limit. tests/naming.tests names totals and tables in many ways, and counts their copies after each stage. tests/mixups.tests tries to make sharing mix large values up, with hundreds of them, with texts that are nearly alike, and with values from the template and from each stage. test/large.stet runs loops, sums, named totals, fallbacks, tables, templates and lists of mistakes of 200,000 items, and 70,000 shared values, each in about a second or less. It also chains totals through 100 loops, and unrolls nested sums into a million operations.
