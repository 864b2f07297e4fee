# Reviews
The bug below is fixed, and the owner has settled all of these questions. README.md and NOTES.md say
what holds today.

## 2027-01-08, at 14d9c8f
No bug was found.

### What was tried
From programs that import the package:
- 10,000 random sets of schemes, against a new model that lists every valid number. They mixed
  letters, long prefixes, several lengths, every field of a check, and lists that exclude whole
  blocks. All 1.7 million readings agreed in every part, in mixed case, width and spacing. The 5,590
  sets that were refused did tie, and each refusal's names and example were right.
- README.md's routing, NHS, waybill, UPS, postal and ISBN-10 checks, each on 5,000 numbers, against
  formulas written separately.
- Malformed entries, odd names, and the largest and smallest lengths. Nothing panicked.
- 100,000 ranges, schemes or excluded cards, one entry 200,000 times, 30,000 tied schemes, 5,000
  lengths, and a paste of 10 MB. The times were in line with README.md. With a thousand cards
  excluded, a keystroke took about 1 µs.
- A release of README.md's examples, `stet prove deps` and slow/promises.sh, which all passed.

### For the owner to decide
README.md or NOTES.md allows each of these, but each could hurt a user. The worst is first.
1. **One scheme's separator can hide a slip in another's number.** Maestro has the prefix `6759`,
   lengths 12 to 19 and the Luhn check. Beside it is a phone scheme with `(###) ###-####`. A customer
   whose card is `6759 6165 9189 3410` holds Shift on the last zero, and types `6759 6165 9189 341)`.
   The `)` vanishes, and Maestro wins `675961659189341`, which isn't their card. A Cyrillic О or an
   Arabic ٠ does the same if a pattern has it. Should only a candidate's separators be skipped?
2. **An excluded number is often incomplete, and not impossible.** This is NOTES.md's open question.
   It also happens across schemes: if ISBN-10 excludes `0000000000`, a 13-digit EAN scheme for `0-9`
   makes that text incomplete. It never has a winner, but a form that only warns of impossible texts
   says nothing. SPEC.md's first promise leaves no other answer, so should a reading also say that
   its number is excluded?
3. **An entry that does nothing is accepted without a word.** If Order excludes `P00000`, with a zero
   for the O, then `PO0000` is still complete. If Visa excludes `4011780000000006`, that card becomes
   valid once Elo is added with `401178`. The ticket asks for this. Should there be a way to find
   such entries?
4. **Some invisible marks still spoil a paste.** `4012 8888 8888 1881` is impossible between the
   direction marks U+202A and U+202C, or U+2066 and U+2069, and the customer can see nothing to
   correct. Should they be skipped, as U+200E and U+200F are?
5. **A contrived check makes one entry slow to build.** With a modulus of 65,535 and only one valid
   number, excluding it takes 4 s at 1,000 digits and 14 s at 2,000, against under 1 ms with no list.
   That matters only if schemes come from strangers. Do they?

## 2027-01-08, at f0a08df
One bug was found, in the time to build a recognizer. No reading was wrong.

### The bug: a repeated length makes a large scheme take minutes to build
**Input.** A scheme that's made from a table of issued ranges, with a prefix and a length from each
row, so that its one length is repeated:

```stet
rows = 200_000
recognizer = Recognizer.new([Scheme {
  name: "Visa",
  prefixes: List.filled_by(rows, row => "{40_000_000 + 7 * row}"),
  lengths: List.filled(rows, 16),
  check: Check.luhn(),
}])
```

**The right answer** is a recognizer within a second or two. The scheme is accepted, and means just
what it does with `lengths: [16]`. README.md gives about a second for 100,000 ranges of one length,
and repeats aren't among the things that it says cost more.

**What it did.** A release took 115 s, against 0.2 s with `lengths: [16]`. The time is quadratic:
0.2 s for 10,000 rows, 1.7 s for 30,000 and 30 s for 100,000. With the pattern `**** **** **** ****`
and no check, 100,000 rows took 110 s, against 0.2 s. Keystrokes were as fast as ever.

### What else was tried
- The package's 136 tests as JavaScript and as Wasm, which all passed. As JavaScript, a thousand
  excluded cards typed key by key took under a second in all.
- From Python, through a wrapper: 200 schemes with 5,000 overlapping ranges, against a separate
  model. The winners of 20,000 numbers at the ranges' ends agreed, 1,798 of them excluded. Shuffling
  the schemes, or shuffling and repeating items in their lists, changed no winner or candidate.
- A recognizer that's built as a constant, and 2,000 reads of it through `tasks.map`.
- Sizes in combination: 100,000 ranges of 19 digits (6 s to build), 100,000 prefixes of all 4,096
  shapes (16 s), 2,000 schemes with the same list, a block of 100,000 excluded cards, and a paste of
  1 MB against lists at eight lengths (0.4 s).
- Letters that only become A to Z when Unicode changes their case, combining marks, odd patterns,
  malformed prefixes and their messages, and the demo with odd arguments.

### For the owner to decide
These are besides the five above, which still stand. The worst is first.
1. **A check character that can't fit its place loses real numbers without a word.** README.md's
   ISBN-10 is accepted with its pattern left out, or ending in `#`. It then calls every ISBN that
   ends in X impossible, such as `080442957X`, while the other ten in eleven work. Should a scheme
   be refused if one of its check's `characters` can never fit?
2. **Two pasted lines are read as one number.** With Visa and an 8-digit Luhn account scheme for
   `4`, the accounts `40000002` and `40000010` on two lines are a complete Visa card. The check
   can't catch it, since Luhn numbers of even length always pass when they're joined. Should a line
   break or a tab between digits be stray?
3. **A valid number may never get its own grouping.** If Diners has `#### ###### ####` for 14 digits
   and `#### #### #### ####` for 16, `3056 930902 5904` is valid, but is shown as `3056 9309025904`.
   That's right while it's being typed. Should a reading also give the winner's grouping, for when
   the field is left?
4. **Full-width punctuation is stray, though full-width digits aren't.** With `(##) ####.####`,
   `（０３）１２３４．５６７８` is impossible. So is a card with `ー` (U+30FC), which a Japanese keyboard's
   hyphen key can type. Should these be read as the plain ones?
5. **A large modulus takes memory for each scheme,** even if they all have the same check. That's
   540 MB for 1,000 schemes at 9,973, and 560 MB for 100 at 65,521. README.md's figures are for "the
   usual checks", and don't give this cost. Should they?
6. **Only Stet can call the package as it is.** It exports nothing, and stet refuses a wrapper for
   Python that takes a `Scheme` or returns a `Reading`, so a wrapper needs types of its own. Do
   SPEC.md's "other programs" include other languages?
