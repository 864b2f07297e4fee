# Notes

## Open questions
- **Should a pattern also be refused for other letters and digits, such as a full-width `Ｏ`, a
  Cyrillic `О` or `²`?** It isn't, since the owner's rule names only A to Z. Such a character is then
  a separator, so with `ＰＯ-####` among the schemes, an `Ｏ` that's typed for a `０` vanishes from any
  number. If no pattern has it, it's stray.

## Rules that must always hold
1. When I'm told that my input is impossible, no digits that I could add would make it valid.
2. A scheme that's announced as certain is the winner for every valid continuation.
3. Grouping only inserts separators. It never drops, adds or reorders a digit.
4. A number is called complete exactly when the scheme with the narrowest range for its prefix and
   length accepts its check digits, and that scheme is the winner.
5. I'm never led into a dead end or kept from a valid number: the next digits and the candidates
   are exactly those that some valid number has.
6. A separator is shown only if every remaining scheme agrees on it, so it doesn't move as I type.
7. A field that's given its own grouped text reads just as it did before.
8. A letter that I type, A to Z in either case, is never silently dropped, whatever the schemes are.
9. A text with skipped characters or full-width digits, and no stray character, reads in every part
   just as its plain digits do.

## Other rules
- A narrower range wins only at its own scheme's lengths. So if Elo has 401178 at 16 digits and Visa
  has 4 at 16 and 19, both remain after 401178.
- A number that fails its scheme's check never falls back to a wider scheme, which would turn a
  typing error into a valid number of another issuer.
- Schemes with equally narrow ranges for a number are refused, even if their checks differ.
- The white space, dashes and invisible marks that README.md lists are skipped wherever they're
  typed, and are shown only where a pattern puts them.
- A full-width digit is read as the plain one, and is refused in a pattern or a prefix.
- A range doesn't apply to numbers that are shorter than its prefixes.
- Each range is weighed by itself, so `"40-44"` and `"45-49"` are each narrower than `"4"`.
- A scheme that narrower ranges cover completely is accepted, and is never a candidate.
- A scheme is refused if it repeats a name, has no prefixes or no lengths, has a length with no
  room for a digit besides the check digits, or has a prefix that's longer than all of its lengths.
- A tie is refused with a length and a prefix, all of whose numbers the two named schemes tie for.
- A separator of several characters is skipped a character at a time, so `.` is skipped if a pattern
  has `..`. A text with a stray character has no `separators`.
- A pattern is refused if it has a digit, doesn't end with `#`, or has as many digits as another of
  its scheme's. If a scheme has patterns, one of them must have room for its longest length.
- A pattern with a letter is refused for that letter, whatever else is wrong with the pattern.
- A scheme with no patterns has no separators, so none are shown while it's a candidate.
- A prefix has at most 38 digits, because ranges are compared as 128-bit integers.
