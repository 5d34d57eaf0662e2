# Reviews

## 2027-01-09, of 98cdb36
I found two bugs, both in time and size. I found no wrong text and no panic.

### What I tried
Everything went through a built caller of `fill` and `render`.
- 100,000 random templates against a separate model written from README.md and NOTES.md, each filled at once and in two splits of up to four stages. They had every operator and filter, many `default`s, colliding names, text that looks like tags, and values large enough to be shared. The texts and failures all agreed, and so did the messages in `mistakes` with the new `fail("…")`s.
- 200,000 random strings of template tokens, odd JSON (duplicate keys, a byte-order mark, half a surrogate pair, not an object), odd numbers, trimming, and places after CR LF and non-ASCII text.
- Nesting from 97 to 101 levels, chains of a million links, and ten kinds of expression unrolled through 100 loops and 93 sums.
- The time and size of staged filling, against filling at once.

### Bugs
**1. After a stage, a total that the template works out once is worked out again at each use.** That turns milliseconds into minutes. A loop of one pass is the only way to name a total:

```
{{ shop }}{% for total in [sum(l.qty for l in lines)] %}{% for l in lines %}{{ l.qty }} of {{ total }};{% endfor %}{% endfor %}
```

- Input: `fill` with `{"shop": "Fern"}`, and then `render` with `lines` as 40,000 copies of `{"qty": 1}`.
- Right: about as quick as giving both names to `render`, which takes 0.02 s. The spec asks for a smaller template, which NOTES.md takes to mean that less is left to decide. README.md warns that nested loops and sums multiply, but this sum isn't in the loop over `lines`.
- Seen: the right text, after **199 s**. It's 0.5 s for 2,000 lines and 8 s for 8,000. The remainder is `Fern{% for l in lines %}{{ l.qty }} of {{ sum(l.qty for l in lines) }};{% endfor %}`.

Two more inputs of the same kind, each of which takes 3 ms or less at once:
- The same loops with `sum(l.qty * rate for l in lines)`, given 5,000 lines first and `rate` as `2` last. The remainder is **250 MB**, for a text of 55 KB, and the two calls take 22 s.
- Two years of monthly interest: `{% for b in [(b + b * rate) | round(2)] %}` 24 times around `{{ b }}`, given `rate` as `0.01` first and `b` as `100` last. The remainder is **403 MB**, for the text `126.96`, and the two calls take 36 s. Each further month doubles both.

**2. A large table that's written in the template is repeated for each tag, if one of its entries comes from a value.**

```
{% for t in [{"k0": 0, "k1": 1, …, "k1999": 1999, "other": shop.rate}] %}{% for p in ps %}{{ t[zone] }}{% endfor %}{% endfor %}
```

- Input: `fill` with `shop` as `{"rate": 1}` and `ps` as 10,000 zeros, and then `render` with `zone` as `"k1"`.
- Right: the table is in the remainder once. README.md says "A large value that several tags wait for is written once", and NOTES.md excepts only small values and remainders that are near a limit on nesting. With `1` in place of `shop.rate`, the remainder is 238 KB, and the two calls take 0.02 s.
- Seen: 10,000 copies of the table, in a remainder of **278 MB**. The two calls take 9 s, and the text is right.

### For the owner to decide
These work as README.md or NOTES.md says, or neither rules them out, but each could hurt a user.
- **A name that `render` wasn't given gets no fallback,** though the ticket counts "a name that has no value" as not there. `{{ nick | default("friend") }}` with `{}` is `:missing`. This is the open question in NOTES.md.
- **`default` hides a record that arrives in pieces.** `{{ c.nick | default("friend") }}`, filled with `c` as `{"id": 1}` and rendered with `c` as `{"id": 1, "nick": "Ada"}`, gives `friend` with no warning. You settled that the first stage to give a name wins, but this slip failed then.
- **An unrelated `default` keeps a misspelling out of `mistakes`.** `{% for p in {"a": [shop.nmae]}[tier] %}{{ p }}{{ q | default(1) }}{% endfor %}`, filled with `shop` as `{}`, lists nothing. It passes the build, and fails once `tier` is `"a"`.
- **`:remainder_too_deep` doesn't take a deep expression in the template.** `{% for b in [(b * 1.01 + 5) | round(2)] %}` 36 times around `{{ b }}` renders as `358.48` with `b` as `100`, but `fill` refuses it while `b` is unknown.
- **`{{-discount}}` shows the amount with no minus sign.** `Total: {{-discount}}` gives `Total:5`, since the dash trims. But `{{-5}}` gives `-5`, and `{{ -discount }}` is a bad template.
- **Floats from a caller can pass the limit of 36 digits.** `(x * y * z) | round(2)` fails on `0.30000000000000004`, `1.1900000000000002` and `19.990000000000002`, so only some orders would fail.
