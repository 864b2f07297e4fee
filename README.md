# numbering
This Stet package recognizes account numbers, tracking codes and part numbers while they're typed.
It's for a field that should show a card's issuer, put in the spaces, or catch a mistake as soon as
it's made. You describe your numbering schemes once. After each keystroke, the package says whether
the input can still become valid, which schemes remain, what may follow, and how to group it.

## Getting started
Add the package to your program with `stet add PATH_TO_THIS_FOLDER local/numbering`. Build a
`Recognizer` from your schemes once, and call `read` after each keystroke. To try it, put this in
src/main.stet, and run `stet run src/main.stet`:

```stet
import local/numbering { Check, Recognizer, Scheme }

fn main() {
  recognizer = Recognizer.new([
    Scheme {
      name: "Amex",
      prefixes: ["34", "37"],
      lengths: [15],
      groupings: ["#### ###### #####"],
      check: Check.luhn(),
    },
    Scheme {
      name: "Diners",
      prefixes: ["300-305", "36"],
      lengths: [14],
      groupings: ["#### ###### ####"],
      check: Check.luhn(),
    },
  ])

  for text in ["3", "37828", "3782 822463 1000", "3782 822463 10005", "39"] {
    reading = recognizer.read(text)
    Console.print("{reading.grouped}: {reading.status} {reading.candidates} {reading.next_digits}")
  }
}
```

Each line that it prints has the grouped text, its status, the schemes that remain and the digits
that may come next:

```text
3: incomplete ["Amex", "Diners"] [0, 4, 6, 7]
3782 8: incomplete ["Amex"] [0, 1, 2, 3, 4, 5, 6, 7, 8, 9]
3782 822463 1000: incomplete ["Amex"] [5]
3782 822463 10005: complete ["Amex"] []
39: impossible [] []
```

Give `read` the whole text of the field each time, so that pasting and deleting need nothing extra.
This package's demo/main.stet does that key by key. Build it with
`stet build demo/main.stet -o tmp/demo`, and try `tmp/demo 5091 2345`.

## Writing a scheme
A `Scheme` describes one issuer's numbers. It needs the first three of these fields.

| Field | What it says |
|-|-|
| `name` | What a reading calls the scheme. No two schemes can have the same name |
| `prefixes` | How its numbers start, such as `"4"`, or the range `"51-55"` |
| `lengths` | How many digits and letters a number can have, counting the prefix and the check digits |
| `groupings` | Patterns such as `"@@-####"`, which say where digits, letters and separators go |
| `check` | How its check digits are worked out |
| `excluded` | Whole numbers that are never issued |

A number's prefix and length decide its scheme. Among the schemes that permit its length, the one
with the narrowest range that has the number wins. The number is valid if it also fits that scheme's
places, has its check digits and isn't excluded by it. Otherwise it never falls back to a wider
scheme, since that would turn a typing error into another issuer's number.

`Recognizer.new` fails with an `InvalidScheme` that names the scheme and the problem, such as a
malformed range, or two schemes whose equally narrow ranges would tie for some number that fits the
places of one of them.

**Schemes shouldn't come from strangers,** since nothing limits the costs under "Speed", and a
contrived scheme can take minutes or fill your memory.

### Prefixes and ranges
- **A prefix is a number's leading characters,** such as `"4"` or `"1Z"`, and a range is written as
  `"2221-2720"` or `"RA-RZ"`. Write `"0-9"` and `"A-Z"` for a scheme that can start with any digit
  or letter.
- **Use only plain digits and capitals, and a plain hyphen.** A prefix can have up to 38 digits, or
  12 characters if there's a letter. The numbers themselves can be of any length.
- **A range has one shape.** Its ends have their letters at the same positions, and it holds only
  prefixes that do too. So `"A8-B1"` is A8, A9, B0 and B1, and 4A is in `"4"` but not in `"40-49"`.
- **A range's width is its share of the prefixes of its shape.** So `"4"` and `"400-499"` are 1/10,
  `"R"` and `"RA-RZ"` are 1/26, and `"1Z"` is 1/260, which is the narrowest of these.

### Grouping patterns
- **A pattern has a place for each character:** `#` for a digit, `@` for a letter and `*` for
  either. Anything else in it is a separator, which appears with the character that follows it.
- **A length takes the shortest pattern that has room for it,** and a scheme with no patterns has
  only digits. A prefix has to fit the places of every length that has room for it.
- **A pattern with a digit or a letter is refused,** in either case or width. So for PO-1234, write
  the prefix `"PO"` and the pattern `"@@-####"`. Beware that a look-alike, such as the Cyrillic О,
  is accepted as a separator, and is then skipped while its scheme is a candidate.

### Check digits
Check digits come last, unless the check has a `tail`. `Check.luhn()` and `Check.gs1()` are ready to
use. You can also write your own, as these schemes do, and src/check.stet describes each field.

| Scheme | Check |
|-|-|
| US routing number | `Check { weights: [3, 7, 1], direction: :from_left }` |
| NHS number | `Check { weights: [2, 3, 4, 5, 6, 7, 8, 9, 10], modulus: 11 }` |
| Air waybill serial | `Check { weights: [1, 3, 2, 6, 4, 5], modulus: 7, ending: :remainder }` |

`ending: :listed([…])` gives any check value for each remainder, and `digit_count: 2` suits a
modulus such as 97. A check value that doesn't fit, such as 10 in one digit, means that there's no
such number.

### Checks with letters
A `Check` has three more fields, for codes such as tracking numbers and ISBNs.

| Field | What it says |
|-|-|
| `letter_values` | The 26 numbers that A to Z count as in the sum, by default 10 to 35. Each is multiplied by its weight, as a digit is |
| `characters` | Plain digits and capitals, for a check of one digit. The check value picks one, counting from 0. If it's beyond them, there's no such number. The scheme is refused unless they all fit the check's place, at each of its lengths |
| `tail` | How many characters follow the check digits. They aren't in the sum, and take no weights |

To run this example or the next, add it to the program above, and run `stet test`.

```stet
const ups = Scheme {
  name: "UPS",
  prefixes: ["1Z"],
  lengths: [18],
  groupings: ["#@ *** *** ** #### ####"],
  check: Check {
    weights: [0, 0, 1, 2, 1, 2, 1, 2, 1, 2, 1, 2, 1, 2, 1, 2, 1],
    direction: :from_left,
    letter_values: [2, 3, 4, 5, 6, 7, 8, 9, 0, 1, 2, 3, 4, 5, 6, 7, 8, 9, 0, 1, 2, 3, 4, 5, 6, 7],
  },
}

const post = Scheme {
  name: "Post",
  prefixes: ["AA-ZZ"],
  lengths: [13],
  groupings: ["@@ ### ### ### @@"],
  check: Check {
    weights: [0, 0, 8, 6, 4, 2, 3, 5, 9, 7],
    direction: :from_left,
    modulus: 11,
    characters: "51234567890",
    tail: 2,
  },
}

const isbn = Scheme {
  name: "ISBN-10",
  prefixes: ["0-9"],
  lengths: [10],
  groupings: ["#-####-####-*"],
  check: Check { weights: [2, 3, 4, 5, 6, 7, 8, 9, 10], modulus: 11, characters: "0123456789X" },
}

test "codes with letters are recognized" {
  codes = Recognizer.new([ups, post, isbn])
  expect codes.read("1z999aa10123456784").winner == "UPS"
  expect codes.read("rr473124829gb").winner == "Post"
  expect codes.read("080442957").next_letters == ['X']
}
```

The checks of IBANs, VINs and ISINs aren't supported.

### Excluded numbers
List a scheme's test and dummy numbers, which pass every check but are never issued, in `excluded`:

```stet
const visa = Scheme {
  name: "Visa",
  prefixes: ["4"],
  lengths: [16],
  groupings: ["#### #### #### ####"],
  check: Check.luhn(),
  excluded: ["4111111111111111", "4242424242424242"],
}

test "test cards are turned away" {
  cards = Recognizer.new([visa])
  expect cards.read("4242-4242-4242-4242").status == :impossible
  expect cards.read("4111 1111 1111 1129").winner == "Visa"
  expect cards.read("4111 1111 1111 11").next_digits == [0, 2, 3, 4, 5, 6, 7, 8, 9]
}
```

- **An excluded number has no winner,** in any case, width or spacing. It's impossible, and is
  grouped as a number with a wrong digit is. So is a start that leads only to excluded numbers.
- **If a longer valid number starts with it,** it's incomplete instead. That would be so here if
  Visa also had 19 digits.
- **An entry is one whole number,** in plain digits and capitals. The scheme is refused if an entry
  has any other character, or a length that the scheme doesn't permit.
- **A list speaks only for its own scheme.** An entry that the scheme wouldn't win anyway does
  nothing, and nor does a repeat or the order. A tie is refused whatever is excluded.

## Using a reading
`read` returns a `Reading`. Show its `grouped` text in the field, and accept the number when it has
a `winner`. Its `status` is one of these:

| Status | What it means |
|-|-|
| `:impossible` | No valid number starts like this |
| `:incomplete` | It isn't valid yet, but more characters can make it so |
| `:complete` | It's valid, and no longer number starts like this |
| `:extendable` | It's valid, and so is some longer number that starts like this |

The rest of a reading says what's known so far:

| Field | What it holds |
|-|-|
| `winner` | The scheme of the number as it stands, if that's valid |
| `candidates` | The schemes that can still win, in the order that you gave them |
| `certain()` | The candidate, once only one is left |
| `next_digits` | The digits that some valid number has next |
| `next_letters` | The letters that some valid number has next, as capitals, in alphabetical order |
| `separators` | The separators that all candidates agree on, with their places, including those still ahead |
| `grouped` | The text to show: the digits and letters, with those separators between them |
| `digits` | The digits and letters alone |

After a wrong digit or letter, the grouping stays as it was before it.

### What people can type
Small letters are read as capitals. Full-width digits and letters (U+FF10 to U+FF19, U+FF21 to
U+FF3A and U+FF41 to U+FF5A) are read as 0 to 9 and A to Z, and `digits` and `grouped` have the
plain ones. White space, dashes, invisible marks and the candidates' separators are skipped.

Everything else is a *stray* character, including é, other scripts' digits and letters, and raised
digits such as ². It makes the text impossible, and `grouped` is then exactly what was typed.

A separator's character is skipped only if a scheme that has it, anywhere in any of its patterns, is
still a candidate for the digits and letters before it. After a wrong digit or letter, the
candidates just before the first wrong one count. A full-width form (U+FF01 to U+FF5E) is skipped
wherever its plain character would be.

**A slip still vanishes while such a scheme remains.** Say that a ten-digit phone scheme has
`(###) ###-####`, and someone holds Shift on a zero in their card's number. The `)` in
`6759 6165 9189 341)` makes the text impossible, but the one in `6759 61)` is skipped.

**Two pasted lines are read as one number,** since a line break is white space. So the 8-digit
accounts `40000002` and `40000010`, on two lines, can be a complete Visa card.

These characters are skipped wherever they're typed, and `grouped` has them only where a pattern
puts them:

| Skipped | Which |
|-|-|
| White space | The space, U+0009 to U+000D, U+0085, U+00A0, U+1680, U+2000 to U+200A, U+2028, U+2029, U+202F, U+205F and U+3000 |
| Dashes | The hyphen, U+2010 to U+2015, U+2212, U+30FC and U+FF0D |
| Invisible marks | U+00AD, U+061C, U+200B to U+200F, U+202A to U+202D, U+2060, U+2066 to U+2069 and U+FEFF, but not U+202E, which shows the digits backwards |

## Speed
Build the recognizer once. With 120 eight-digit ranges that takes a few milliseconds, and with
100,000 of them about a second and 400 MB. A keystroke then takes under 10 µs, or 0.3 ms while a
thousand schemes remain. A paste of a million characters, half of them separators, takes under a
second. That's for schemes of one length, with the usual checks. These cost more:
- **Each length** has a tree of its own, so eight lengths take about eight times the time and
  memory. Repeating a length costs next to nothing.
- **Each shape of prefix** adds trees to a length that has places for letters. With all 4,096 shapes
  of twelve characters, a keystroke takes 20 ms.
- **Ranges that all overlap each other** take quadratic time to build: 0.1 s for a thousand that are
  nested, and 8 s for ten thousand.
- **A check where few remainders have check digits** is searched on each keystroke, in time that
  grows with its modulus times its number of weights. At a modulus near 65,535 and five weights,
  that can take 0.2 s, or 4 s with all three kinds of place.
- **A large modulus** takes memory for each scheme, even if they all have the same check: about
  0.5 MB at 9,973, and 6 MB at 65,521.
- **Excluded numbers** are worked through as the recognizer is built: 5 ms for a thousand cards, or
  about 10 s and 900 MB for a million. A keystroke stays under 10 µs. Where keystrokes are slow,
  each entry adds about as long as one takes, and that again for each start of it that has no valid
  number left.

## What's proved
The proofs hold for any `Scheme`s, as you wrote them. src/written.stet says what their texts and
fields mean, and src/proofs/promises.stet has the promises.

Here a digit is 0 to 9 and a letter is A to Z, in either case or width. Others, such as é or the
Cyrillic О, are stray, unless a candidate's pattern has them.

For every text:
- An input that's called impossible has no valid continuation.
- A scheme that's announced as certain is the winner of every valid continuation, and it's announced
  as soon as no other can win.
- A scheme never wins a number that it excludes, however that's typed.
- A number is never called valid with a letter where its scheme wants a digit, or a digit where it
  wants a letter.
- No digit or letter is dropped, added or reordered in `digits` or `grouped`, and `digits` has
  nothing else.
- Reading `grouped` gives the same reading again. Keys that are added to it make it stray just if
  they'd make the original text stray, and otherwise give the same reading as they would there.
- Just the characters that "What people can type" describes are skipped, and just where it says. So
  once a scheme has been ruled out, its separators can't hide a later slip in another's number.
- A stray character makes the text impossible, with no `separators`, and `grouped` is then exactly
  what was typed.

For every text with no stray character:
- It reads in every part just as its plain digits and capitals do. So case, width and skipped
  characters change nothing.
- The status, the winner, the candidates and the next digits and letters are exactly what your
  prefixes, lengths, places, `Check` fields and excluded numbers imply. So no valid number is
  refused, and nothing that's offered leads to a dead end. Each list is in order, with no repeats.
- It has the winner that it would have if nothing were excluded, or none if that scheme excludes it.
- `separators` has exactly those that all the candidates agree on, at every length that they can
  still have. After a wrong digit or letter, they stay as they were before it. Once a separator has
  been given, it keeps its place and its text as you go on typing.
- `grouped` is the digits and letters with those separators in their places, and nothing else.

For every call:
- `Recognizer.new` fails exactly when a scheme is malformed, two have the same name, or two tie for
  some number that fits the places of one of them.
- If a scheme is accepted, each of its check's `characters` fits the check's place, at each length.
- `Recognizer.new` and `read` always end, and neither can panic: no index is out of range, no
  arithmetic overflows, and recursion has a fixed limit.

The proofs say nothing about time or memory, and the figures under "Speed" were measured by hand.

Your own proofs can cite the promises, as slow/importer_claims.txt does. But stet rejects
`Recognizer.new` and `read` under your own `must not panic`, since it doesn't use the package's
claims for that. Write `must only panic explicitly` instead.

## What's only tested
- `Check.luhn()`, `Check.gs1()` and the checks on this page are the published formulas. That's
  tested with published numbers, and for the first two with random ones as well.
- A refusal names the right scheme, problem, entry, character and length, gives a true example of a
  tie, and has the right message.
- A huge length, the largest modulus, a 100,000-digit number, a paste of a million characters or a
  thousand excluded cards don't stall a keystroke, and a repeated length doesn't stall a build.
- The examples above do what's shown, and pass `stet prove` (test/importer.sh).
- An importer can prove a claim of its own from each promise (slow/promises.sh, run by hand).
- src/written.stet says what this page does. Every Unicode character is tried against the lists of
  what's skipped and what's a digit or a letter. For the rest, a separate model, which works on
  text, is compared with the package over random schemes, on these inputs:

| Random schemes with | Every input of up to | Every way to add | Samples |
|-|-|-|-|
| Only digits | Four digits | Three digits to a start of up to 35 | The ends of ranges, in numbers of 6 to 45 digits |
| Letters | Three characters | Two characters to a start of up to 10 | Numbers of up to 16 characters |
| Excluded numbers | Three digits | Two characters to a start of up to 10 | None |

In the samples, what's offered is followed to a valid number. Separators are also typed at random
among up to five digits.

## Changing the package
| Where | What's there |
|-|-|
| numbering.stet | The public types, `Recognizer.new` and `read` |
| src/recognizer/ | The steps of `read`, and the definitions that their claims use |
| src/characters.stet | Which character is a digit, a letter or always skipped |
| src/scheme.stet | How a scheme is validated, with prefix.stet, grouping.stet and check.stet for its fields |
| src/forest.stet, src/tree.stet | Which schemes can still win |
| src/written.stet, src/rules.stet | What schemes mean, as written and as parsed. These are never compiled |
| src/proofs/ | The promises, and a file of lemmas for each subject |
| numbering.tests | Tests of everyday readings. A module in src/ has its own tests beside it |
| tests/ | A file of tests for each other subject: refusals, characters, separators, letters, excluded numbers and sizes |
| tests/sample_schemes.tests, tests/helpers.tests | The schemes and helpers that those tests share |
| tests/model.tests | The slow model, which against_model.tests and long_numbers.tests compare with the package, on the schemes of random_schemes.tests |

A name that starts with `spec_` is only for claims, so `spec_place_at` says what `place_at` works
out. Keep each spec function, and the model, apart from the code that it checks.

.ci/run proves and tests the package. Run slow/promises.sh too after you change a proof, since an
importer's proof of a promise can fail where the package's own passes.
