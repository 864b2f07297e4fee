// Everyday codes that have letters.

import numbering { Check, Recognizer, Scheme }

const digits = "0123456789"
const letters = "ABCDEFGHIJKLMNOPQRSTUVWXYZ"

const ups_check = Check {
  weights: [0, 0, 1, 2, 1, 2, 1, 2, 1, 2, 1, 2, 1, 2, 1, 2, 1],
  direction: :from_left,
  letter_values: [2, 3, 4, 5, 6, 7, 8, 9, 0, 1, 2, 3, 4, 5, 6, 7, 8, 9, 0, 1, 2, 3, 4, 5, 6, 7],
}

const isbn_check = Check {
  weights: [2, 3, 4, 5, 6, 7, 8, 9, 10],
  modulus: 11,
  characters: "0123456789X",
}

const post_check = Check {
  weights: [0, 0, 8, 6, 4, 2, 3, 5, 9, 7],
  direction: :from_left,
  modulus: 11,
  characters: "51234567890",
  tail: 2,
}

const ups = scheme("UPS", "1Z", 18, "#@ *** *** ** #### ####", ups_check)
const isbn = scheme("ISBN", "0-9", 10, "#-####-####-*", isbn_check)
const post = scheme("Post", "AA-ZZ", 13, "@@ ### ### ### @@", post_check)
const registered = Scheme { ..post, name: "Registered", prefixes: ["RA-RZ"] }
const order = scheme("Order", "PO", 6, "@@-####")
const parts = scheme("Part", "A-Z", 6, "@*-****")

fn scheme(name: Str, prefix: Str, length: Int, pattern: Str, check: Check? = none) -> Scheme {
  Scheme { name, prefixes: [prefix], lengths: [length], groupings: [pattern], check }
}

// The next digits, and then the next letters.
fn offered(recognizer: Recognizer, text: Str) -> Text {
  reading = recognizer.read(text)
  reading.next_digits.map(each => "{each}").join("")
    + reading.next_letters.map(each => "{each}").join("")
}

test "a UPS number is told from an ISBN by its second character" {
  recognizer = Recognizer.new([ups, isbn])
  expect recognizer.read("1").candidates == ["UPS", "ISBN"]
  expect offered(recognizer, "1") == digits + "Z"
  expect recognizer.read("1z").certain() == "UPS" and offered(recognizer, "1z") == digits + letters
  expect offered(recognizer, "1z999aa1012345678") == "4"

  reading = recognizer.read("1ｚ999aa10123456784")
  expect reading.status == :complete and reading.winner == "UPS"
  expect reading.digits == "1Z999AA10123456784" and reading.grouped == "1Z 999 AA1 01 2345 6784"
  expect recognizer.read(reading.grouped) == reading

  mistyped = recognizer.read("1Z999AA101234S6784")
  expect mistyped.status == :impossible and mistyped.grouped == "1Z 999 AA1 01 234S 6784"
}

test "an ISBN can end in X" {
  recognizer = Recognizer.new([ups, isbn])
  before = recognizer.read("080442957")
  expect before.status == :incomplete and before.next_digits == [] and before.next_letters == ['X']

  reading = recognizer.read("080442957x")
  expect reading.status == :complete and reading.grouped == "0-8044-2957-X"
  expect offered(recognizer, "030640615") == "2"
  expect recognizer.read(each("0804429570", "030640615X")).status == :impossible
}

test "a postal number's check digit comes before its country" {
  recognizer = Recognizer.new([post, registered])
  expect offered(recognizer, "") == letters
  expect recognizer.read("r").certain() == "Registered"
  expect offered(recognizer, "rr47312482") == "9"
  expect recognizer.read("rr473124829").status == :incomplete
  expect offered(recognizer, "rr473124829") == letters

  reading = recognizer.read("rr473124829gb")
  expect reading.status == :complete and reading.winner == "Registered"
  expect reading.grouped == "RR 473 124 829 GB"
  expect recognizer.read("EE473124829GB").winner == "Post"
  expect recognizer.read("RR473124828").status == :impossible
}

test "a mistyped order number doesn't become a part number" {
  recognizer = Recognizer.new([order, parts])
  expect recognizer.read("p").candidates == ["Order", "Part"]
  expect recognizer.read("po").certain() == "Order" and offered(recognizer, "po") == digits

  reading = recognizer.read("po1234")
  expect reading.status == :complete and reading.winner == "Order" and reading.grouped == "PO-1234"

  mistyped = recognizer.read("PO123O")
  expect mistyped.status == :impossible and mistyped.grouped == "PO-123O"
  expect recognizer.read("P01234").status == :complete
  expect recognizer.read("P01234").winner == "Part"
}

test "a CUSIP is checked by Luhn's formula, with the default letter values" {
  cusip = scheme("CUSIP", "0-9", 9, "****** ** #", Check.luhn())
  recognizer = Recognizer.new([Scheme { ..cusip, prefixes: ["0-9", "A-Z"] }])
  expect offered(recognizer, "38259p50") == "8"
  expect recognizer.read(each("38259P508", "037833100")).status == :complete
}

test "a valid number that only a letter can follow is extendable" {
  recognizer = Recognizer.new([Scheme { ..scheme("House", "1-9", 3, "##@"), lengths: [2, 3] }])
  expect recognizer.read("22").status == :extendable and offered(recognizer, "22") == letters
}

test "a typed #, @ or * is stray" {
  text = "p" + each("#", "@", "*")
  reading = Recognizer.new([order, parts]).read(text)
  expect reading.status == :impossible and reading.grouped == text and reading.next_letters == []
}

test "a refusal that's about letters names the scheme and the problem" {
  (bad, reason) = each(
    (
      Scheme { ..ups, prefixes: ["1z"] },
      `prefix "1z" isn't digits and capitals, such as 4 or 1Z, or a range, such as 51-55`,
    ),
    (
      Scheme { ..ups, prefixes: ["10-1Z"] },
      `prefix "10-1Z" doesn't have its letters at the same positions at both ends`,
    ),
    (
      Scheme { ..ups, prefixes: ["1Z999AA101234"] },
      `prefix "1Z999AA101234" has a letter and more than 12 characters`,
    ),
    (
      Scheme { ..ups, groupings: [] },
      `prefix "1Z" doesn't fit its places for digits and letters at length 18`,
    ),
    (
      Scheme { ..ups, check: Check { ..ups_check, letter_values: List.filled(25, 1) } },
      "check doesn't list one value for each of the 26 letters",
    ),
    (
      Scheme { ..order, groupings: ["ＰＯ@@-####"] },
      `grouping "ＰＯ@@-####" has a letter, which can't be a separator`,
    ),
    (
      Scheme { ..isbn, check: Check { ..isbn_check, characters: "0123456789x" } },
      "check's characters aren't all plain digits and capitals",
    ),
    (
      Scheme { ..isbn, check: Check { ..isbn_check, characters: "" } },
      "check's characters are empty",
    ),
    (
      Scheme { ..isbn, check: Check { ..isbn_check, digit_count: 2 } },
      "check has characters, but more than one digit",
    ),
    (
      Scheme { ..post, check: Check { ..post_check, tail: 12 } },
      "length 13 is too short to hold a number",
    ),
  )

  _ = Recognizer.new([parts, bad]) catch refusal {
    expect "{refusal}" == "scheme \"{bad.name}\" is invalid: its {reason}"
    return
  }

  panic("it was accepted")
}
