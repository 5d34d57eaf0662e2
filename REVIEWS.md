# Reviews

## 2027-01-09, of 98cdb36
I found two bugs, both in time and size. I found no wrong text and no panic.

### What I tried
Everything went through a built caller of `fill` and `render`.
- 100,000 random templates against a separate model written from README.md and NOTES.md, each filled at once and in two splits of up to four stages. They had every operator and filter, many `default`s, colliding names, text that looks like tags, and values large enough to be shared. The texts and failures all agreed, and so did the messages in `mistakes` with the new `fail("…")`s.
- 200,000 random strings of template tokens, odd JSON (duplicate keys, a byte-order mark, half a surrogate pair, not an object), odd numbers, trimming, and places after CR LF and non-ASCII text.
- Nesting from 97 to 101 levels, chains of a million links, and ten kinds of expression unrolled through 100 loops and 93 sums.
- The time and size of staged filling, against filling at once.

### Bugs
**1. After a stage, a total that the template works out once is worked out again at each use.** That turns milliseconds into minutes. A loop of one pass is the only way to name a total:

```
{{ shop }}{% for total in [sum(l.qty for l in lines)] %}{% for l in lines %}{{ l.qty }} of {{ total }};{% endfor %}{% endfor %}
```

- Input: `fill` with `{"shop": "Fern"}`, and then `render` with `lines` as 40,000 copies of `{"qty": 1}`.
- Right: about as quick as giving both names to `render`, which takes 0.02 s. The spec asks for a smaller template, which NOTES.md takes to mean that less is left to decide. README.md warns that nested loops and sums multiply, but this sum isn't in the loop over `lines`.
- Seen: the right text, after **199 s**. It's 0.5 s for 2,000 lines and 8 s for 8,000. The remainder is `Fern{% for l in lines %}{{ l.qty }} of {{ sum(l.qty for l in lines) }};{% endfor %}`.

Two more inputs of the same kind, each of which takes 3 ms or less at once:
- The same loops with `sum(l.qty * rate for l in lines)`, given 5,000 lines first and `rate` as `2` last. The remainder is **250 MB**, for a text of 55 KB, and the two calls take 22 s.
- Two years of monthly interest: `{% for b in [(b + b * rate) | round(2)] %}` 24 times around `{{ b }}`, given `rate` as `0.01` first and `b` as `100` last. The remainder is **403 MB**, for the text `126.96`, and the two calls take 36 s. Each further month doubles both.

**2. A large table that's written in the template is repeated for each tag, if one of its entries comes from a value.**

```
{% for t in [{"k0": 0, "k1": 1, …, "k1999": 1999, "other": shop.rate}] %}{% for p in ps %}{{ t[zone] }}{% endfor %}{% endfor %}
```

- Input: `fill` with `shop` as `{"rate": 1}` and `ps` as 10,000 zeros, and then `render` with `zone` as `"k1"`.
- Right: the table is in the remainder once. README.md says "A large value that several tags wait for is written once", and NOTES.md excepts only small values and remainders that are near a limit on nesting. With `1` in place of `shop.rate`, the remainder is 238 KB, and the two calls take 0.02 s.
- Seen: 10,000 copies of the table, in a remainder of **278 MB**. The two calls take 9 s, and the text is right.

### For the owner to decide
These work as README.md or NOTES.md says, or neither rules them out, but each could hurt a user.
- **A name that `render` wasn't given gets no fallback,** though the ticket counts "a name that has no value" as not there. `{{ nick | default("friend") }}` with `{}` is `:missing`. This is the open question in NOTES.md.
- **`default` hides a record that arrives in pieces.** `{{ c.nick | default("friend") }}`, filled with `c` as `{"id": 1}` and rendered with `c` as `{"id": 1, "nick": "Ada"}`, gives `friend` with no warning. You settled that the first stage to give a name wins, but this slip failed then.
- **An unrelated `default` keeps a misspelling out of `mistakes`.** `{% for p in {"a": [shop.nmae]}[tier] %}{{ p }}{{ q | default(1) }}{% endfor %}`, filled with `shop` as `{}`, lists nothing. It passes the build, and fails once `tier` is `"a"`.
- **`:remainder_too_deep` doesn't take a deep expression in the template.** `{% for b in [(b * 1.01 + 5) | round(2)] %}` 36 times around `{{ b }}` renders as `358.48` with `b` as `100`, but `fill` refuses it while `b` is unknown.
- **`{{-discount}}` shows the amount with no minus sign.** `Total: {{-discount}}` gives `Total:5`, since the dash trims. But `{{-5}}` gives `-5`, and `{{ -discount }}` is a bad template.
- **Floats from a caller can pass the limit of 36 digits.** `(x * y * z) | round(2)` fails on `0.30000000000000004`, `1.1900000000000002` and `19.990000000000002`, so only some orders would fail.

## 2027-01-09, second review, of 6fd97ca
I found no new bug. The code hasn't changed since the review above, so its two bugs are still open.

### What I tried
I looked where that review didn't, through a separate program that added the package with `stet add`.
- What a new user does: the four examples in README.md, their own tests around `fill`, `stet prove deps`, and values that `json.encode` made from Decimals, optionals and floats.
- 300,000 random templates, to check the rules about a remainder. Giving just its `needs` gave the same text as filling at once, `render` missed the same names, and filling it again with `{}` changed nothing and listed nothing. Two stages needed the same names as one with both sets of values.
- The deepest expressions that unrolling can build, in 16 tasks at once and under `tasks.isolated`. Its limits stopped a template that never ends, and one that fills memory.
- The package's tests as JavaScript, and the limits on nesting as JavaScript and Wasm.
- The text filters on NUL, a byte-order mark, line separators and special letter cases, in one stage and two. Huge and zero-padded exponents in arithmetic, comparisons, indexes and `round`.
- Times for a 1 MB text that 20,000 tags share, 100,000 texts that are nearly alike, 100,000 `elif`s, worst cases for `in` on text, and 2,000,000 records.

### For the owner to decide
These work as README.md or NOTES.md says, or neither rules them out, but each could hurt a user.
- **CSS can open a comment, which drops text and blanks with no warning.** `<style>@media print{#nav{display:none}}</style>Total: {{ total }} {# in euros #}Thanks` gives `<style>@media printThanks`. `fill` needs nothing and lists no mistake. Comments don't nest either, so `{# old {# note #} price: {{ cost }} #}` shows the cost.
- **Picking one customer at a later stage writes out every customer's page.** Take `{% for c in cs %}{% if c.id == me %}{% for p in ps %}{{ p.name }}: {{ p.price * c.rate }};{% endfor %}{% endif %}{% endfor %}`, with 16,000 customers and 8,000 products first, and `me` last. `fill` takes 42 s and leaves 1 GB, against 0.01 s at once for a text of 64 KB. README.md does warn that nested loops multiply, though here only one inner loop ever runs.
- **A large text that's shown under a waiting condition isn't shared.** `{% for s in stores %}{% if s.id == store %}{{ s.name }}: {{ terms }}{% endif %}{% endfor %}`, with 5,000 stores and 50 KB of terms, leaves 250 MB. It's the `if` that waits and not the blank, so "written once" doesn't cover it.
- **An optional that's `none` isn't given as `null`.** README.md makes its values with `json.encode`, which leaves such a field out. So with a record that has `nick: Text?`, `{{ nick | default("friend") }}` is `:missing` for just the customers that the fallback is for. This bears on the open question in NOTES.md.
- **As JavaScript or Wasm, a template within the limits can overflow the stack.** `{% for x in [x.p.p…] %}` with 97 lookups, 70 times around `{{ x | default(7) }}`, panics with `x` as `{}`, and 50 times is enough in Wasm. Natively it gives `7`. One of the package's own tests, at tests/loops.tests:93, fails that way under `stet test --js`. Only a hostile template would be like this, and README.md names no targets.
- **`:bad_values` may not say which value is bad.** `{"order": {"q": 1, "q": 2}}` gives only `has a duplicate key in an object`, and a 16-digit exponent in `order.lines[0].qty` gives `"*.*[0].*": has too large an exponent`.
- **`url` keeps `..`,** so `/users/{{ u | url }}/delete` can give `/users/../delete`.
