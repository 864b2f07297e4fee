# Reviews

## 2027-01-08, at 14d9c8f
No bug was found.

### What was tried
From programs that import the package:
- 10,000 random sets of schemes, against a new model that lists every valid number. They mixed
  letters, long prefixes, several lengths, every field of a check, and lists that exclude whole
  blocks. All 1.7 million readings agreed in every part, in mixed case, width and spacing. The 5,590
  sets that were refused did tie, and each refusal's names and example were right.
- README.md's routing, NHS, waybill, UPS, postal and ISBN-10 checks, each on 5,000 numbers, against
  formulas written separately.
- Malformed entries, odd names, and the largest and smallest lengths. Nothing panicked.
- 100,000 ranges, schemes or excluded cards, one entry 200,000 times, 30,000 tied schemes, 5,000
  lengths, and a paste of 10 MB. The times were in line with README.md. With a thousand cards
  excluded, a keystroke took about 1 µs.
- A release of README.md's examples, `stet prove deps` and slow/promises.sh, which all passed.

### For the owner to decide
README.md or NOTES.md allows each of these, but each could hurt a user. The worst is first.
1. **One scheme's separator can hide a slip in another's number.** Maestro has the prefix `6759`,
   lengths 12 to 19 and the Luhn check. Beside it is a phone scheme with `(###) ###-####`. A customer
   whose card is `6759 6165 9189 3410` holds Shift on the last zero, and types `6759 6165 9189 341)`.
   The `)` vanishes, and Maestro wins `675961659189341`, which isn't their card. A Cyrillic О or an
   Arabic ٠ does the same if a pattern has it. Should only a candidate's separators be skipped?
2. **An excluded number is often incomplete, and not impossible.** This is NOTES.md's open question.
   It also happens across schemes: if ISBN-10 excludes `0000000000`, a 13-digit EAN scheme for `0-9`
   makes that text incomplete. It never has a winner, but a form that only warns of impossible texts
   says nothing. SPEC.md's first promise leaves no other answer, so should a reading also say that
   its number is excluded?
3. **An entry that does nothing is accepted without a word.** If Order excludes `P00000`, with a zero
   for the O, then `PO0000` is still complete. If Visa excludes `4011780000000006`, that card becomes
   valid once Elo is added with `401178`. The ticket asks for this. Should there be a way to find
   such entries?
4. **Some invisible marks still spoil a paste.** `4012 8888 8888 1881` is impossible between the
   direction marks U+202A and U+202C, or U+2066 and U+2069, and the customer can see nothing to
   correct. Should they be skipped, as U+200E and U+200F are?
5. **A contrived check makes one entry slow to build.** With a modulus of 65,535 and only one valid
   number, excluding it takes 4 s at 1,000 digits and 14 s at 2,000, against under 1 ms with no list.
   That matters only if schemes come from strangers. Do they?
