# Notes

## Open questions
- **Can a record arrive in pieces?** The spec speaks of "names that are still needed". Here a name is the unit: `customer` is known or unknown as a whole, and a field that it lacks is a mistake, not an unknown. Values that arrive at different times need different names. `"nick" in customer` is settled as false by a `customer` that has no `nick` yet, with no warning. The alternative is a way to mark a record as unfinished.
- **Does "smaller" mean fewer bytes?** Unrolling a loop or inserting a long value makes the text longer, so it's read as "less is left to decide".
- **What if two stages give the same name?** The first one wins, since the name is gone from the remainder, and the second is ignored with no warning. To refuse it, a remainder would have to list the names that were given.
- **Is it all right that `fill` can refuse what `render` accepts?** The spec has no exception, but rule 1 below has one. It takes an expression that has about 100 levels with its values, such as `a` with 98 lookups and then `and true`. A higher limit would only move it.
- **Should `fill` report a mistake that it puts off?** A misspelled `shop.nmae` under an unknown condition is left as `fail("…")`, so it's first reported when a message reaches it. The alternative is to return such mistakes beside `needs`.

## Rules that must always hold
1. However I split my values into stages, I get exactly the text that I'd get by giving them all at once. If one way fails because of a value, so does the other.
2. A value that I insert is only ever text. It never becomes a tag later, by itself or together with what's next to it.
3. A value that I haven't given yet is never taken to be empty or false.
4. What I get back is always a valid template.
5. The names that I'm told are needed are just those that the remainder uses. Giving them is enough to finish, and I'm never asked again for one that I gave.
6. A loop's variable is never mixed up with another name.

Rule 1 has one exception: `fill` refuses a remainder that would nest too deep to be read back, to keep rule 4, though `render` may fill the same template at once.

## Other rules
- Values that the template doesn't use are ignored, but still have to be within the limits.
- Half a surrogate pair in a string, such as `"\ud83d"`, is read as U+FFFD.
- A name is ASCII letters, digits and `_`, and doesn't start with a digit. `true`, `false`, `null`, `not`, `and`, `or` and `in` aren't names, but can follow a dot.
- `render` accepts a missing name that the other values make unnecessary.
- An undecided `if` or `for` stays, and its names are needed, even if its bodies are empty or alike, since its expression could still be a mistake.
- A name may be asked for though no value could make it fit, as in `{{ a < null }}`. The stage that gives it then fails.
- A mistake inside a list or a record matters only if that part is used. Looping, indexing, testing and `size` don't use the other parts, but comparing does.
- If a template has several mistakes, which one is reported can depend on the stages. Its line and column are in the template that the failing call was given.
- Numbers are shown as they were written, and compared exactly, so `1.0 == 1`. An index, and an operand of `+` or `-`, has to be written without a fraction or an exponent.
- Values of different kinds are never equal, and ordering them is a mistake. Text is ordered by code point, and its `size` counts code points.
- A record is looped over in the order of its fields, but that order doesn't affect `==`.
- Comparisons don't chain: `a < b < c` is refused.
- The dash in `{{-1}}` is a minus sign, and trims nothing.
- A remainder has no comments or trimming dashes, and its tags are spaced in one standard way.
- A text, list or record of up to about 200 bytes is repeated in each tag that waits for it. So is a larger one if the remainder is within two levels of a limit on nesting, since sharing takes those.
