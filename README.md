# stagefill
This package fills a template in stages. Some values are known when a site is built, others when a customer is chosen, and the rest only when a message is sent. Give it the values that you have now, and it returns a template for the rest, with the names that are still needed. Conditions that can be decided are gone, and loops over known lists are unrolled. The final text is the same as if you'd given everything at once.

## Filling a template
Add the package to your project with `stet add PATH/TO/THIS/FOLDER local/stagefill`. Then save this as main.stet, and run `stet run main.stet`:

```stet
import json { Json }
import local/stagefill

data Site is Json { shop: Text, has_sale: Bool }
data Customer is Json { name: Text, is_vip: Bool }

fn main() {
  template = `{{ shop }}: hi {{ name }}{% if has_sale and is_vip %}, enjoy 20% off{% endif %}!`

  first = stagefill.fill(template, json.encode(Site { shop: "Fern", has_sale: true }))
  Console.print(first.template)  // Fern: hi {{ name }}{% if is_vip %}, enjoy 20% off{% endif %}!
  Console.print(first.needs.join(", "))  // name, is_vip

  text = stagefill.render(first.template, json.encode(Customer { name: "Ada", is_vip: true }))
  Console.print(text)  // Fern: hi Ada, enjoy 20% off!
}
```

In this folder, `stet run demo/main.stet` fills a longer template in three stages.

## The two calls
Both take a template, and the known values as a JSON object. A name that isn't in the object is unknown. `null` is a known value.

- `fill(template, values)` returns the remaining `template`, the names that it `needs`, and the `mistakes` that it put off. Call it as often as you like.
- `render(template, values)` returns the final text. Always finish with it: even a remainder that needs nothing is a template, in which `{{` is escaped.

| Failure | When |
|-|-|
| `:bad_template(mistake)` | The template isn't written correctly. A mistake has a line, a column and a message. |
| `:bad_values(reason)` | The values aren't a JSON object, or are past a limit. |
| `:cant_fill(mistake)` | The values don't fit the template, as with a field that isn't there and has no `default`, and no later value could change that. |
| `:missing(names)` | `render` still needs these names. |
| `:remainder_too_deep` | With the values written into it, an expression would be past the limit on nesting. |

A mistake that may never be reached doesn't fail the call. If `shop.nmae` is under `{% if vip %}` and `vip` is unknown, `fill` leaves a `fail("…")` in its place, and lists it in `mistakes`. To stop a build on it, look at that list after each `fill`, since no later one lists it again. An empty list doesn't mean that no later stage can fail.

## Templates
| Write | For |
|-|-|
| `{{ customer.name }}` | A blank. It shows text, a number, `true` or `false`. Null, a list or a record there is a mistake. |
| `{% if a %}…{% elif b %}…{% else %}…{% endif %}` | A condition. `false`, `null`, zero, `""`, `[]` and `{}` count as false. |
| `{% for item in items %}…{% endfor %}` | A loop over a list or a record. |
| `{% for key, item in items %}…{% endfor %}` | The same, with each item's index, from 0, or its field's name. |
| `{# … #}` | A comment. It's a bad template if there's another `{#` inside it. |
| `{%- … -%}`, `{{- … -}}`, `{#- … -#}` | Trimming the template's whitespace on the side that has a dash. `{{-` needs whitespace after it: `{{-5}}` is a negative number, and `{{-x}}` is a bad template. To negate `x`, write `{{ 0 - x }}`. |
| `{{ "{{" }}`, `{{ "{%" }}`, `{{ "{#" }}` | Text that would otherwise open a tag. In CSS, write `print{#nav` as `print{{ "{#" }}nav` or `print{ #nav`. |

Expressions, from the tightest to the loosest:

| Write | For |
|-|-|
| `name`, `"text"`, `9.90`, `true`, `null`, `[a, 1]`, `{"x": a}`, `(…)` | Names, and values as in JSON. |
| `fail("why")` | A mistake with this message, if it's ever used. |
| `sum(l.qty for l in lines)`, `sum(… for key, item in items)` | A total, from `0`, of a term for each pass that a loop would make. Only the term sees the variables. |
| `a.field`, `a[key]` | A record's field, or a list's item. |
| `a \| html`, `url`, `upper`, `lower`, `size` | Filters. **Nothing is escaped for HTML unless you write `\| html`.** |
| `n \| round(places)` | A filter that gives a number with exactly that many places, from 0 to 18. A tie goes away from zero. |
| `n \| grouped(gap, point)` | A filter that gives text: the number written plainly, with the text `gap` between each three whole digits, and `point` for its point. |
| `x \| default(fallback)` | A filter that gives the fallback if `x` is null or isn't there, and otherwise `x`. |
| `*`, then `+` and `-` | Exact arithmetic on decimal numbers. |
| `==`, `!=`, `<`, `<=`, `>`, `>=`, `in` | Comparisons. `in` looks for a list's item, a record's field or a piece of text. |
| `not`, then `and`, then `or` | Logic. The result is always `true` or `false`, so for a fallback write `default`. |

Either side can settle `and` or `or`, so `"nick" in user and user.nick` is safe.

Amounts are exact decimals, and nothing is rounded unless you write `round`. `+` and `-` keep the greater of their operands' places, and `*` adds them, so `9.90 + 4.5` is `14.40` and `1.5 * 1.50` is `2.250`. There's no division.

## What to watch for
- **A remainder can hold your data.** If only `prices` is known, `prices[tier]` leaves the whole table in it, so keep it as private as the values.
- **`a * b | round(2)` rounds only `b`.** To round the product, write `(a * b) | round(2)`.
- **A name that you haven't given gets no fallback.** `nick | default("friend")` waits for `nick`, so give it as `null` if it has no value. `json.encode` leaves out a field that's `none`.
- **`default` hides a misspelled field.** `c.nikc | default("friend")` greets everyone as a friend, and nothing is listed in `mistakes`.
- **The first stage to give a name wins,** and a later value for it is ignored. So `default` hides a field that arrives in a later copy of the record.
- **Every pass under a waiting condition is written out,** with any large text that it shows. So give the name that picks one customer no later than the list of customers.
- **A product of long floats can pass 36 digits,** as three like `0.30000000000000004` do. Round floats before you give them.
- **`url` leaves `..` as it is,** so `/users/{{ u | url }}/delete` can give `/users/../delete`.
- **As JavaScript or Wasm, a hostile template within the limits can overflow the stack.**

## Limits
Blocks, expressions and values may each nest 100 deep, and each link of a chain such as `a or b or c` is a level. A number's exponent may have 15 digits. In arithmetic, `round` and `grouped`, an operand or a result is a mistake if it has more than 36 digits when it's written plainly.

Time and output aren't limited, and nested loops and sums multiply them, so run a stranger's template under `tasks.isolated` with limits. `in` searches a list item by item, so in a long loop, look in a record instead.

NOTES.md has the finer rules.

## What's proved, and what's only tested
A call reads the template, fills in what it can, and writes out the remainder. The filling is proved, against a definition of filling all at once. Reading and writing are mostly only tested, so **the proofs about a remainder are about what's left before it's written out.** They're about calls that return, so they say nothing of time, memory or panics, and they rely on Stet's own libraries.

These rules are proved, and `stet prove` checks them:
- **Stages don't change the final text.** However the unknown names turn out, what's left gives the same text as filling all at once, or else both fail.
- **An unknown value is never taken to be empty or false.** If `render` returns a text, or either call fails with `:cant_fill`, no value for the names that you haven't given could have changed that.
- **An inserted value stays text,** whatever tags it spells, once `fill` has had every name that the template uses. While tags remain, it's only proved that each piece of text is escaped, and that a text in quotes reads back as itself.
- **You're asked for just the names that the remainder uses,** and never for one that you gave in that call. If you give every name that a valid template uses, in values that can be read, the call finishes the template or fails with `:cant_fill`.
- **Amounts are exact.** `+`, `-`, `*`, `sum` and `round` give the value and the places that they would on paper. On numbers, the first four fail just when an operand, a result or a running total is past 36 digits.
- **A fallback replaces just what's null or isn't there.** It keeps every other value, and hides no other mistake.
- **Each new `fail("…")` in a remainder has its message in `mistakes`,** unless the template already had one with that message. Each listed message is that of a `fail("…")` in the remainder.
- **Large values that are written once are told apart.** Two count as the same only if they're equal texts, or lists or records that were read at the same place or are written alike.

The rest is only tested, by `stet test --scripts`, which includes comparing random templates with a separate, plain model:
- **A remainder that still has tags is a valid template, and the next stage reads it as it was meant.** Most of the proved rules rely on this from one stage to the next.
- A total or a large value that's used many times is written once, and each use gets the right one.
- Templates and JSON values are read as this page says.
- Amounts are shown plainly, and `grouped`, `html`, `url`, `upper`, `lower` and the `size` of a text give the right answers. It's only proved that they give the same in every stage.
- Mistakes are found as early as NOTES.md says, and have the right messages and places. `needs` and `mistakes` are in order.
- A remainder is as simple as it could be, and the limits other than the one on digits are kept.

## Reading the code
Start with `fill` in stagefill.stet, whose claims are the main rules, and then the types in core/tree.stet. From there, follow a call through core/:
1. parse.stet reads the template into a tree.
2. stage.stet fills its blocks, and simplify.stet works out its expressions.
3. print.stet writes out what's left. It uses once/ to write a total or a large value only once, and once/layouts.stet explains how.

The proofs' definition of filling all at once is in meaning.stet, output.stet and exact.stet. The rules that compare several calls are in proved.stet, beside stagefill.stet.
