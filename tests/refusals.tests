// Which schemes are refused, and what each refusal says.

import numbering { Check, InvalidScheme, Recognizer, Scheme }
import random
import ./helpers { complaint, expect_tie }
import ./model { fits_check, full_width }
import ./random_schemes { random_filling, random_lettered_schemes }
import ./sample_schemes {
  isbn, isbn_check, maestro, order, parts, pin, post, post_check, tel, ups, ups_check, visa,
  without,
}

test "a refusal names the scheme at fault and its problem, wherever it is among good ones" {
  bad = Scheme { name: "bad", prefixes: ["9"], lengths: [4] }
  check = Check { weights: [1] }
  (scheme, reason) = each(
    (
      Scheme { ..bad, prefixes: ["9", "8x"] },
      `prefix "8x" isn't digits and capitals, such as 4 or 1Z, or a range, such as 51-55`,
    ),
    (
      Scheme { ..bad, prefixes: ["9", "8-89"] },
      `prefix "8-89" has more digits at one end than at the other`,
    ),
    (Scheme { ..bad, lengths: [4, -1] }, "length -1 is too short to hold a number"),
    (Scheme { ..bad, groupings: ["####", "(##)"] }, `grouping "(##)" doesn't end with #, @ or *`),
    (Scheme { ..bad, check: Check { ..check, modulus: 1 } }, "check's modulus is less than 2"),
    (Scheme { ..bad, check: Check { ..check, digit_count: 0 } }, "check's digit_count is 0"),
    (
      Scheme { ..bad, check: Check { ..check, ending: :listed([]) } },
      "check doesn't list one ending for each remainder",
    ),
  )

  var schemes = ["1", "2"].map(digit => Scheme { name: digit, prefixes: [digit], lengths: [4] })
  schemes.insert(each(0..=2), scheme)
  expect complaint(schemes) == `scheme "bad" is invalid: its ` + reason
}

test "a refusal that's about letters names the scheme and the problem" {
  (bad, reason) = each(
    (
      Scheme { ..ups, prefixes: ["1z"] },
      `prefix "1z" isn't digits and capitals, such as 4 or 1Z, or a range, such as 51-55`,
    ),
    (
      Scheme { ..ups, prefixes: ["10-1Z"] },
      `prefix "10-1Z" doesn't have its letters at the same positions at both ends`,
    ),
    (
      Scheme { ..ups, prefixes: ["1Z999AA101234"] },
      `prefix "1Z999AA101234" has a letter and more than 12 characters`,
    ),
    (
      Scheme { ..ups, groupings: [] },
      `prefix "1Z" doesn't fit its places for digits and letters at length 18`,
    ),
    (
      Scheme { ..ups, check: Check { ..ups_check, letter_values: List.filled(25, 1) } },
      "check doesn't list one value for each of the 26 letters",
    ),
    (
      Scheme { ..order, groupings: ["ＰＯ@@-####"] },
      `grouping "ＰＯ@@-####" has a letter, which can't be a separator`,
    ),
    (
      Scheme { ..isbn, check: Check { ..isbn_check, characters: "0123456789x" } },
      "check's characters aren't all plain digits and capitals",
    ),
    (
      Scheme { ..isbn, check: Check { ..isbn_check, characters: "" } },
      "check's characters are empty",
    ),
    (
      Scheme { ..isbn, check: Check { ..isbn_check, digit_count: 2 } },
      "check has characters, but more than one digit",
    ),
    (
      Scheme { ..post, check: Check { ..post_check, tail: 12 } },
      "length 13 is too short to hold a number",
    ),
  )

  expect complaint([parts, bad]) == "scheme \"{bad.name}\" is invalid: its {reason}"
}

test "a repeated name is named before a bad prefix, and that before a bad entry or character" {
  bad_entry = Scheme { ..isbn, lengths: [10, 9], excluded: [""] }
  expect complaint([bad_entry])
    == `scheme "ISBN" is invalid: its excluded number "" doesn't have one of its lengths`

  bad_prefix = Scheme { ..bad_entry, prefixes: ["9-0"] }
  expect complaint([bad_prefix])
    == `scheme "ISBN" is invalid: its prefix "9-0" ends before it starts`
  expect complaint([bad_prefix, tel, tel])
    == `scheme "Tel" is invalid: another scheme has the same name`
}

// Prefixes and patterns

test "a prefix has only plain digits and capitals, and a plain hyphen" {
  prefix = each("４", "4Ｚ", "4z", "51\u{2013}55", "51-5５", "4\u{200B}")
  expect complaint([Scheme { ..visa, prefixes: [prefix] }])
    == "scheme \"Visa\" is invalid: its prefix \"{prefix}\" "
      + "isn't digits and capitals, such as 4 or 1Z, or a range, such as 51-55"
}

test "a prefix has at most 38 digits" {
  long = Scheme { name: "long", prefixes: ["1".repeat(39)], lengths: [40] }
  expect complaint([long]) is some(message) and message.ends_with("has more than 38 digits")
}

test "a pattern with a letter is refused, or that letter would vanish from a card's number" {
  pattern = each("PO-####", "##x##")
  expect complaint([visa, maestro, pin(pattern)])
    == "scheme \"PIN\" is invalid: its grouping \"{pattern}\" "
      + "has a letter, which can't be a separator"
}

test "any letter is refused anywhere in a pattern" {
  letter = Char.of(u32(each(0x41, 0x61, 0xFF21, 0xFF41) + each(0..26))) else panic("it's a letter")
  at = each(0..=4)
  pattern = "####"[..at] + "{letter}" + "####"[at..]
  expect complaint([pin(pattern)]) is some(message) and message.contains("has a letter")
}

test "a pattern with a full-width digit is refused" {
  pattern = "##{full_width(Char('0' + u8(each(0..=9))))}##"
  expect complaint([pin(pattern)])
    == "scheme \"PIN\" is invalid: its grouping \"{pattern}\" "
      + "has a digit where it should have #, @, * or a separator"
}

// A check's characters have to fit its place, or some real numbers could never be typed.

test "an ISBN is refused unless X and the digits all fit its last place, at each length" {
  (bad, character, length) = each(
    (Scheme { ..isbn, groupings: [] }, "X", 10),
    (Scheme { ..isbn, groupings: ["#-####-####-#"] }, "X", 10),
    (Scheme { ..isbn, groupings: ["#-####-####-@"] }, "0", 10),
    (Scheme { ..isbn, lengths: [9, 10] }, "X", 9),
  )

  expect complaint([bad])
    == "scheme \"ISBN\" is invalid: "
      + "its check's character {character} doesn't fit the check's place at length {length}"
}

test "a refusal names the first length at fault, in the order that they were given" {
  lengths: List<Int> = each([10, 9, 8, 9], [10, 8, 9])
  expect complaint([Scheme { ..isbn, lengths }])
    == "scheme \"ISBN\" is invalid: "
      + "its check's character X doesn't fit the check's place at length {lengths[1]}"
}

test "an ISBN whose last place is for either wins a number that ends in X" {
  expect Recognizer.new([isbn]).read("080442957X").winner == "ISBN"
}

test "a check that lists no characters is accepted, even in a letter's place" {
  hopeless = Scheme { ..isbn, groupings: ["#-####-####-@"], check: Check.luhn() }
  expect Recognizer.new([hopeless]).read("").candidates == []
}

test "a scheme is refused just if a character doesn't fit, and for one that doesn't" (seed: u64) {
  var rng = random.new(seed)
  for drawn in random_lettered_schemes(edit rng, 4, 8) {
    // The modulus never picks a third character, but that has to fit too.
    characters = random_filling(edit rng, "*".repeat(rng.between(1, 3)))
    check = Check { weights: [1], modulus: 2, characters, tail: rng.below(3) }
    scheme = Scheme { ..drawn, check }

    reasons = scheme.lengths.flat_map(length => {
      misfits = characters.chars.filter(key => not fits_check(scheme, length, key))
      misfits.map(key => "character {key} doesn't fit the check's place at length {length}")
    })

    if complaint([scheme]) is some(message) {
      expect reasons.any(reason => message.ends_with(reason))
    } else {
      expect reasons == []
    }
  }
}

// Excluded numbers

test "an entry that isn't one whole, plain number is refused, with its scheme's name" {
  not_plain = "isn't all plain digits and capitals"
  wrong_length = "doesn't have one of its lengths"
  (given, entry, reason) = each(
    (visa, "4111", wrong_length),
    (visa, "41111111111111111", wrong_length),
    (visa, "", wrong_length),
    (visa, "4111 1111 1111 1111", not_plain),
    (order, "po0000", not_plain),
    (order, "PO-000", not_plain),
    (order, "PO0０", not_plain),  // This has six bytes.
  )

  good = given.prefixes[0].pad_end(given.lengths[0], '0')
  expect complaint([parts, without(given, [good, entry])])
    == "scheme \"{given.name}\" is invalid: its excluded number \"{entry}\" {reason}"
}

// Ties

test "a tie is refused with both names and an example" {
  ground = Scheme { name: "Ground", prefixes: ["96"], lengths: [15] }
  freight = Scheme { name: "Freight", prefixes: ["960-969"], lengths: [12, 15] }
  expect complaint([ground, freight])
    == `scheme "Freight" is invalid: "Ground" has an equally narrow range for `
      + "15-digit numbers like 96..."
}

test "a tie's example can have letters" {
  expect complaint([order, Scheme { ..order, name: "Copy" }])
    == `scheme "Copy" is invalid: "Order" has an equally narrow range for `
      + "6-digit numbers like PO..."
}

test "a tie between schemes that can start with anything is for all numbers" {
  orders = Scheme { name: "Orders", prefixes: ["0-9"], lengths: [10] }
  expect complaint([orders, Scheme { ..orders, name: "Parts" }])
    == `scheme "Parts" is invalid: "Orders" has an equally narrow range for all 10-digit numbers`
}

test "a tie is refused even if its only number is excluded" {
  one = Scheme { name: "One", prefixes: ["12"], lengths: [2] }
  two = Scheme { ..one, name: "Two" }
  schemes = [each(one, without(one, ["12"])), each(two, without(two, ["12"]))]
  expect Recognizer.new(schemes) fails InvalidScheme { name: "Two", problem: :tie(_) }
}

test "a range ties with itself, however much of a prefix its numbers share" {
  range = each("0-9", "000-999", "0-8", "1", "10-19", "12", "123")
  expect_tie(["a", "b"].map(name => Scheme { name, prefixes: [range], lengths: [3] }))
}

test "equally wide ranges tie where they overlap" {
  width = each(1, 10, 15, 20, 30)
  low = 30 + each(1 - width..width)
  expect_tie([
    Scheme { name: "a", prefixes: [range_from(30, width)], lengths: [3] },
    Scheme { name: "b", prefixes: [range_from(low, width)], lengths: [3] },
  ])
}

fn range_from(low: Int, width: Int) -> Text { "{low.zero_pad(2)}-{(low + width - 1).zero_pad(2)}" }
