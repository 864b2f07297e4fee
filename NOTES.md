# Notes

## Open questions
None.

## Rules that must always hold
1. When I'm told that my input is impossible, no digits or letters that I could add would make it
   valid.
2. A scheme that's announced as certain is the winner for every valid continuation.
3. Grouping only inserts separators. Whatever the schemes are, no digit or letter that I type, in
   either case or width, is dropped or reordered, and none is added.
4. A number is valid exactly when the scheme with the narrowest range for its prefix and length
   accepts it: each digit and letter fits its place, the check digits are right, and that scheme
   doesn't exclude it. That scheme is then the winner, whatever else any scheme excludes. No way of
   typing an invalid number gives it a winner.
5. I'm never led into a dead end or kept from a valid number: the next digits, the next letters and
   the candidates are exactly those that some valid number has.
6. A separator is shown only if every remaining scheme agrees on it, so it doesn't move as I type.
7. A field that's given its own grouped text reads just as it did before.
8. A text with no stray character reads in every part just as its plain digits and capitals do. So a
   letter's case or width never changes what's recognized.
9. Once my digits and letters have ruled a scheme out, its separators can't hide a slip in another
   scheme's number.
10. If my scheme is accepted, each check character that I listed fits its place, even one that no
    check value would ever pick.

## Other rules
These are the ones that neither SPEC.md nor README.md gives.

### Ranges
- A range doesn't apply to numbers that are shorter than its prefixes.
- Each range is weighed by itself, so `"40-44"` and `"45-49"` are each narrower than `"4"`.

### Patterns and separators
- A number that's shorter than its pattern takes that pattern's first places.
- A scheme with no patterns has no separators, so none are shown while it's a candidate.
- A separator of several characters is skipped a character at a time, so `.` is skipped if a
  candidate's pattern has `..`.
- A full-width separator in a pattern doesn't make its plain character skipped.
- A typed `#`, `@` or `*` is always stray.
- Excluding numbers can rule a scheme out sooner, and so make its separators stray in a text whose
  number is still valid for another scheme.

### Refusals
- A scheme is refused if it has no prefixes or no lengths, has a length with no room for a character
  besides the check digits and the tail, or has a prefix that's longer than all of its lengths.
- A pattern is refused if it doesn't end with a place, or has as many places as another of its
  scheme's. If a scheme has patterns, one of them must have room for its longest length.
- A pattern with a letter is refused for that letter, whatever else is wrong with the pattern.
- Schemes that tie are refused even if their checks differ. A number that fits the places of none of
  them is no tie, and is just invalid.
- A tie is refused with a length and a prefix, all of whose numbers the two named schemes tie for.
  If both have only digits at that length, that's said only of numbers without letters.
- A scheme that narrower ranges cover completely is accepted, and is never a candidate. So is one
  that excludes all of its numbers, or whose check lists no characters and can never fit its places.
