# Notes

## Rules that must always hold
1. However I split my values into stages, I get exactly the text that I'd get by giving them all at once, however many large values are shared. If one way fails because of a value, so does the other.
2. A value that I insert is only ever text. It never becomes a tag later, by itself or together with what's next to it.
3. A value that I haven't given yet is never taken to be empty or false.
4. What I get back is always a valid template.
5. The names that I'm told are needed are just those that the remainder uses. Giving them is enough to finish, and I'm never asked again for one that I gave.
6. A loop's or a sum's variable is never mixed up with another name, and I'm never asked for it.
7. If `fill` leaves a `fail("…")` that wasn't in the template that I gave it, it tells me so, and it tells me of no mistake that it didn't leave.
8. Every amount is what I'd get on paper, to the last digit. Nothing is rounded unless I write `round`.
9. A value that's there, and isn't null, is never replaced by its fallback.
10. `default` hides no mistake except that something isn't there.
11. Naming a total or a table never multiplies the remainder's size, or a later stage's time, by the number of its uses.

Their exceptions:
- To keep rule 4, `fill` refuses a remainder that would nest too deep to be read back, though `render` may fill the same template at once. That breaks rule 1. It takes an expression of about 100 levels with its values, such as `a` with 98 lookups and then `and true`. A list's length adds none, but a sum over a known list takes one more than it did in the template, or more if it names something.
- Writing something once takes up to a few levels. If that would take the remainder past a limit on nesting, and copying it wouldn't, it's copied, despite rule 11. Each use also still costs `fill` a step for each different name that it waits for.

## Other rules
### Names
- A name is ASCII letters, digits and `_`, and doesn't start with a digit. `true`, `false`, `null`, `not`, `and`, `or` and `in` aren't names, but can follow a dot.
- A name is known or unknown as a whole, so a `customer` that has no `nick` settles `"nick" in customer` as false. Values that the template doesn't use are ignored, but still have to be within the limits.
- A name isn't needed once other values make it unnecessary, but it is while it could still make an expression a mistake. So an undecided `if`, `for` or sum stays even if its bodies are empty or alike, and `0 * n` waits. Arithmetic, comparisons and filters other than `default` check no value until they have them all, so `a < null` and `n | round(19)` ask for their names, and then fail.
- `needs` is in the order of first use, with a sum's term before its source. What a loop or a sum of one pass holds counts as written where it's used.

### Syntax and values
- `a | html()` and `a < b < c` are bad templates. A comment ends at its first `#}`, even if a `{` comes just before that, so `{# a {#}` is a comment.
- Text goes by code points, both for its order and for its `size`. Half a surrogate pair, such as `"\ud83d"`, is read as U+FFFD.
- Values of different kinds are never equal, and ordering them is a mistake. Numbers are compared exactly, so `1.0 == 1`. A record is looped over in the order of its fields, but that order doesn't affect `==`.
- A key has to be text, or an index of any size with no fraction or exponent, even on something that's null or isn't there. So `c.tags[0.5] | default(1)` is always a mistake, and `c.tags[i] | default(1)` waits for `i` even if `c` has no `tags`.
- A number that no arithmetic touches is shown as it was written. Its places are the digits after its point, less its exponent, and at least 0. A result is written plainly: with all its places, no exponent, and no minus sign on zero.
- The limit of 36 digits counts the `0` before a point, and `0e99` is plainly `0`. It applies to each step, and stages never reorder or regroup arithmetic, so `1e35 * 10 * 0` is a mistake, and so is a sum whose running total passes it.

### Mistakes and fallbacks
- A mistake, or something that isn't there, matters only if it's used. Putting it in a list, a record, a variable or a fallback doesn't use it. Looping, indexing, testing and `size` don't use a list's or a record's other parts, but comparing does. The right side of `and` or `or` is skipped if the left settles it.
- What isn't there is a field or an item that's lacking, or one of something that's null or isn't there. A field of a text is another mistake, and so is a missing field that's used before `default` gets it, as in `c.nick | upper | default("x")`.
- A mistake is put off under a waiting condition or loop, in the term of a sum over an unknown list, and in the fallback of a `default` that waits, whose names are needed until then. A known term that can't be added fails a sum over a known list even while other terms wait.
- What a `default` may yet make good is left as a lookup that finds nothing, such as `{}.nick` or `[][2]`, and isn't listed. That goes for anything unused in the operand of a `default` that waits, or in the list of a waiting loop or sum whose key or item reaches such an operand, directly or through the variables of inner loops and sums.
- Where one `fail("…")` takes the place of a block, the block's other mistakes aren't listed, even if that one was already in the template and so isn't listed either.
- A mistake's place is the start of the expression in the tag that uses the bad value, in the template that the call was given. `mistakes` is ordered by place, and then by order in the remainder, and has the same message at the same place once. If there are several, which one fails a call can depend on the stages.
- A template with 100,000 mistakes to list is still filled in about a second.

### Remainders
- A remainder is "smaller" in that less is left to decide. Its text may be longer. It has no comments or trimming dashes, its tags are spaced in one standard way, and a variable that would hide another name is renamed, as `user` is to `user_2`.
- A sum over a known list, whose terms wait for a name, is left as `sum(term for term in [3.50, 2 * a, 1])`. The known terms before the first that waits are added up, and the rest stay in order.
- A waiting expression that a variable stands for is copied to each use if it takes up to about 60 bytes, and has nothing but names, values, lookups, lists, records and `not`. Any other is written at its use if there's just one, outside any waiting loop or sum, unless that would nest too deep. Otherwise it stays in a loop or a sum of one pass, as in `{% for total in [sum(…)] %}`, with what's known filled in.
- If that expression has a missing field in it, it may be written up to three times: as it is for a `default`, and with `fail("…")`s for its other uses. Its mistakes are listed at each tag that uses it.
- A text, list or record of up to about 200 bytes is repeated in each tag that waits for it. A larger one is written once, in `{% for shared in [[…]] %}` around the whole remainder. But a table in the template that no variable stands for is repeated while one of its entries waits for a variable, or for anything slower than a lookup.
