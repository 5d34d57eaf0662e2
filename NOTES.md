# Notes

## Open questions
- **Can a record arrive in pieces?** The spec speaks of "names that are still needed". Here a name is the unit: `customer` is known or unknown as a whole, and a field that it lacks is a mistake, not an unknown. Values that arrive at different times need different names.
- **Does "smaller" mean fewer bytes?** Unrolling a loop or inserting a long value makes the text longer, so it's read as "less is left to decide".
- **What if two stages give the same name?** The first one wins, since the name is gone from the remainder.

## Rules that must always hold
1. However I split my values into stages, I get exactly the text that I'd get by giving them all at once. If one way fails because of a value, so does the other.
2. A value that I insert is only ever text. It never becomes a tag later, by itself or together with what's next to it.
3. A value that I haven't given yet is never taken to be empty or false.
4. What I get back is always a valid template.
5. The names that I'm told are needed are just those that the remainder uses. Giving them is enough to finish, and I'm never asked again for one that I gave.
6. A loop's variable is never mixed up with another name.
