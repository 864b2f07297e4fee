# Notes

## Open questions
None.

## Rules that must always hold
1. When I'm told that my input is impossible, no digits or letters that I could add would make it
   valid.
2. A scheme that's announced as certain is the winner for every valid continuation.
3. Grouping only inserts separators. It never drops, adds or reorders a digit or a letter.
4. A number is called complete exactly when it fits the places, and has the check digits, of the
   scheme with the narrowest range for its prefix and length, and that scheme doesn't exclude it.
   That scheme is then the winner.
5. I'm never led into a dead end or kept from a valid number: the next digits, the next letters and
   the candidates are exactly those that some valid number has.
6. A separator is shown only if every remaining scheme agrees on it, so it doesn't move as I type.
7. A field that's given its own grouped text reads just as it did before.
8. A letter that I type, A to Z in either case or width, is never silently dropped, whatever the
   schemes are.
9. A text with no stray character reads in every part just as its plain digits and capitals do. So a
   letter's case or width never changes what's recognized.
10. A number is never called valid with a letter where its scheme wants a digit, or a digit where it
    wants a letter.
11. A scheme never wins a number that it excludes, however I type it.
12. Every other number that would be valid without the lists stays valid, with the same winner.
    That's about numbers: a text's separator can be stray because a list has ruled its scheme out.
13. Once my digits and letters have ruled a scheme out, its separators can't hide a slip in another
    scheme's number.
14. If my scheme is accepted, each check character that I listed fits its place.

## Other rules
- A narrower range wins only at its own scheme's lengths. So if Elo has 401178 at 16 digits and Visa
  has 4 at 16 and 19, both remain after 401178.
- A number that fails its scheme's check, doesn't fit its places or is excluded by it never falls
  back to a wider scheme, which would turn a typing error into a valid number of another issuer.
- A start that leads only to excluded numbers is already impossible, and its last key isn't offered.
  So if a 16-digit Visa excludes 4111111111111111, the first 15 of those digits are impossible.
- Schemes with equally narrow ranges for a number are refused if it fits the places of one of them,
  even if their checks differ or they exclude it. If it fits none of them, it's just invalid.
- The white space, dashes and invisible marks that README.md lists are skipped wherever they're
  typed, and are shown only where a pattern puts them.
- A full-width digit or letter is read as the plain one, and is refused in a pattern or a prefix.
- A full-width separator in a pattern doesn't make its plain character skipped.
- A typed `#`, `@` or `*` is always stray.
- A range doesn't apply to numbers that are shorter than its prefixes.
- A range holds only prefixes of its own shape, even if that's all digits. So `40-49` hasn't `4A`.
- Each range is weighed by itself, so `"40-44"` and `"45-49"` are each narrower than `"4"`.
- A scheme that narrower ranges cover completely is accepted, and is never a candidate. So is one
  that excludes all of its numbers, or whose check lists no characters and can never fit its places.
- A listed check character has to fit its place even if no check value would ever pick it.
- A scheme is refused if it repeats a name, has no prefixes or no lengths, has a length with no
  room for a character besides the check digits and the tail, or has a prefix that's longer than all
  of its lengths.
- A prefix has to fit its scheme's places at every length that has room for it.
- A tie is refused with a length and a prefix, all of whose numbers the two named schemes tie for.
  If both have only digits at that length, that's said only of numbers without letters.
- A separator of several characters is skipped a character at a time, so `.` is skipped if a
  candidate's pattern has `..`. A text with a stray character has no `separators`.
- A pattern is refused if it has a digit, doesn't end with a place, or has as many places as another
  of its scheme's. If a scheme has patterns, one of them must have room for its longest length.
- A pattern with a letter is refused for that letter, whatever else is wrong with the pattern.
- A number that's shorter than its pattern takes that pattern's first places.
- A scheme with no patterns has no separators, so none are shown while it's a candidate.
- A prefix has at most 38 digits, because ranges are compared as 128-bit integers, or 12 characters
  if it has a letter.
