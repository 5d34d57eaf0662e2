# Notes

## Rules that must always hold
1. However I split my values into stages, I get exactly the text that I'd get by giving them all at once, however many large values are shared. If one way fails because of a value, so does the other.
2. A value that I insert is only ever text. It never becomes a tag later, by itself or together with what's next to it.
3. A value that I haven't given yet is never taken to be empty or false.
4. What I get back is always a valid template.
5. The names that I'm told are needed are just those that the remainder uses. Giving them is enough to finish, and I'm never asked again for one that I gave.
6. A loop's or a sum's variable is never mixed up with another name, and I'm never asked for it.
7. If `fill` leaves a `fail("…")` that wasn't in the template that I gave it, it tells me so, and it tells me of no mistake that it didn't leave.
8. Every amount is what I'd get on paper, to the last digit. Nothing is rounded unless I write `round`.
9. A value that's there, and isn't null, is never replaced by its fallback.
10. `default` hides no mistake except that something isn't there.
11. Naming a total or a table never multiplies the remainder's size, or a later stage's time, by the number of its uses.

Rule 1 has one exception: `fill` refuses a remainder that would nest too deep to be read back, to keep rule 4, though `render` may fill the same template at once. So has rule 11: if writing something once would take the remainder past a limit on nesting, and copying it wouldn't, it's copied. And each use still costs `fill` a step for each different name that it waits for.

## Other rules
- A name is known or unknown as a whole, so a record can't arrive in pieces. A field that it lacks is a mistake unless a `default` makes it good, and `"nick" in customer` is settled as false by a `customer` that has no `nick`.
- A remainder is "smaller" in that less is left to decide. Its text may be longer.
- The first stage to give a name wins. A later value for it is ignored, with no warning.
- `fill` may refuse a remainder that would nest too deep. That takes an expression of about 100 levels with its values, such as `a` with 98 lookups and then `and true`.
- `mistakes` has just those that this call found and left as `fail("…")`, for a whole block or inside an expression. One that was dropped isn't listed, and nor is a `fail("…")` that was already in the template.
- Where one `fail("…")` takes the place of a block, the block's other mistakes aren't listed. That's so even if it was already in the template, and nothing is then listed for the block.
- A listed mistake has the message of its `fail("…")`, and the place where `:cant_fill` would point: the start of the expression in the tag that uses the bad value.
- `mistakes` is ordered by line and column, and then by order in the remainder. The same message at the same place is listed once.
- A template with 100,000 such mistakes is still filled in about a second.
- Values that the template doesn't use are ignored, but still have to be within the limits.
- Half a surrogate pair in a string, such as `"\ud83d"`, is read as U+FFFD.
- A name is ASCII letters, digits and `_`, and doesn't start with a digit. `true`, `false`, `null`, `not`, `and`, `or` and `in` aren't names, but can follow a dot.
- `render` accepts a missing name that the other values make unnecessary.
- An undecided `if` or `for` stays, and its names are needed, even if its bodies are empty or alike, since its expression could still be a mistake.
- A name may be asked for though no value could make it fit, as in `{{ a < null }}`. The stage that gives it then fails.
- A mistake inside a list or a record matters only if that part is used. Looping, indexing, testing and `size` don't use the other parts, but comparing does.
- If a template has several mistakes, which one is reported can depend on the stages. Its line and column are in the template that the failing call was given.
- A number that no arithmetic touches is shown as it was written. Numbers are compared exactly, so `1.0 == 1`. An index has to be written without a fraction or an exponent.
- The limit of 36 digits counts the `0` before a point, so a number has at most 35 places. A zero with a large exponent, such as `0e99`, is plainly `0`, and fits.
- The limit applies to each step, so `1e35 * 10 * 0` is a mistake, and so is a sum whose running total passes it. Stages never reorder or regroup arithmetic, and `0 * n` waits for `n`.
- A filter that takes no arguments has no parentheses, so `a | html()` is a bad template.
- A filter other than `default` waits for its operand and all its arguments before it checks any, so `n | round(19)` asks for `n`, and then fails.
- While `default` waits for its operand, the fallback's names are needed too, and a mistake in the fallback is put off and listed.
- Putting something that isn't there in a list or a record, in a loop's or a sum's variable, or in a fallback doesn't use it. So `{% for p in [c.home, c.work] %}{{ p | default("-") }}{% endfor %}` works if `c` has neither.
- A key has to be text, or an index with no fraction or exponent, even on something that's null or isn't there. So `c.tags[0.5] | default(1)` is always a mistake, and `c.tags[i] | default(1)` waits for `i` even if `c` has no `tags`. An index may be of any size.
- A missing field or item that a `default` may yet make good is left as a lookup that finds nothing, such as `{}.nick` or `[][2]`, and isn't listed in `mistakes`. That goes for one anywhere in the operand of a `default` that waits, or in the list of a waiting loop or sum whose variable reaches a `default`'s operand, unless it's used there. A key counts as a variable too, and so does either variable of an inner loop or sum whose list uses one.
- A sum over a known list, whose terms wait for a name, is left as `sum(term for term in [3.50, 2 * a, 1])`. The known terms before the first that waits are added up, and the rest stay in order.
- A sum's known term that can't be added, such as text, is a mistake even while other terms wait. If the list is unknown, it's put off and listed.
- A sum over an unknown list stays, and the list is needed, even if its term is `0`.
- A sum's variable is renamed as a loop's is. In `needs` and `mistakes`, a sum's TERM comes before its SOURCE, as it's written. What a loop or a sum of one pass holds counts as written where it's used.
- A list's length never makes a remainder too deep, but a sum over a known list takes one level more than it did in the template, or more if it names something.
- Values of different kinds are never equal, and ordering them is a mistake. Text is ordered by code point, and its `size` counts code points.
- A record is looped over in the order of its fields, but that order doesn't affect `==`.
- Comparisons don't chain: `a < b < c` is refused.
- A comment ends at its first `#}`, even if a `{` comes just before that, so `{# a {#}` has no `{#` inside it.
- A remainder has no comments or trimming dashes, and its tags are spaced in one standard way.
- A waiting expression that a variable stands for is copied to each use only if it takes up to about 60 bytes, and has nothing but names, values, lookups, lists, records and `not`. Any other is written at its use if there's just one, outside any waiting loop or sum, unless that would nest too deep. Otherwise it's kept in a loop or a sum of one pass, whose variable is renamed if need be.
- A named expression with a missing field in it may be written up to three times: as it is for a `default`, and with `fail("…")`s for its other uses. Its mistakes are listed at each tag that uses it.
- A text, list or record of up to about 200 bytes is repeated in each tag that waits for it. So is a larger one if the remainder is within two levels of a limit on nesting, since sharing takes those.
- A table that's written inside a loop, and that no variable stands for, is repeated for each pass while one of its entries waits for a variable, or for anything slower than a lookup.
