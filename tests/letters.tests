// Everyday codes that have letters.

import numbering { Check, Recognizer, Scheme, Status }
import ./helpers { offered }
import ./model { digits, letters }
import ./sample_schemes { isbn, order, parts, post, registered, scheme, ups }

test "a UPS number is told from an ISBN by its second character" {
  recognizer = Recognizer.new([ups, isbn])
  expect recognizer.read("1").candidates == ["UPS", "ISBN"]
  expect offered(recognizer.read("1")) == digits + "Z"
  expect recognizer.read("1z").certain() == "UPS"
    and offered(recognizer.read("1z")) == digits + letters
  expect offered(recognizer.read("1z999aa1012345678")) == "4"

  reading = recognizer.read("1ｚ999aa10123456784")
  expect reading.status == :complete and reading.winner == "UPS"
  expect reading.digits == "1Z999AA10123456784" and reading.grouped == "1Z 999 AA1 01 2345 6784"
  expect recognizer.read(reading.grouped) == reading

  mistyped = recognizer.read("1Z999AA101234S6784")
  expect mistyped.status == :impossible and mistyped.grouped == "1Z 999 AA1 01 234S 6784"
}

test "an ISBN can end in X" {
  recognizer = Recognizer.new([ups, isbn])
  before = recognizer.read("080442957")
  expect before.status == :incomplete and before.next_digits == [] and before.next_letters == ['X']

  reading = recognizer.read("080442957x")
  expect reading.status == :complete and reading.grouped == "0-8044-2957-X"
  expect offered(recognizer.read("030640615")) == "2"
  expect recognizer.read(each("0804429570", "030640615X")).status == :impossible
}

test "a postal number's check digit comes before its country" {
  recognizer = Recognizer.new([post, registered])
  expect offered(recognizer.read("")) == letters
  expect recognizer.read("r").certain() == "Registered"
  expect offered(recognizer.read("rr47312482")) == "9"
  expect recognizer.read("rr473124829").status == :incomplete
  expect offered(recognizer.read("rr473124829")) == letters

  reading = recognizer.read("rr473124829gb")
  expect reading.status == :complete and reading.winner == "Registered"
  expect reading.grouped == "RR 473 124 829 GB"
  expect recognizer.read("EE473124829GB").winner == "Post"
  expect recognizer.read("RR473124828").status == :impossible
}

test "a mistyped order number doesn't become a part number" {
  recognizer = Recognizer.new([order, parts])
  expect recognizer.read("p").candidates == ["Order", "Part"]
  expect recognizer.read("po").certain() == "Order" and offered(recognizer.read("po")) == digits

  reading = recognizer.read("po1234")
  expect reading.status == :complete and reading.winner == "Order" and reading.grouped == "PO-1234"

  mistyped = recognizer.read("PO123O")
  expect mistyped.status == :impossible and mistyped.grouped == "PO-123O"
  expect recognizer.read("P01234").status == :complete
  expect recognizer.read("P01234").winner == "Part"
}

test "a CUSIP is checked by Luhn's formula, with the default letter values" {
  cusip = scheme("CUSIP", "0-9", 9, "****** ** #", Check.luhn())
  recognizer = Recognizer.new([Scheme { ..cusip, prefixes: ["0-9", "A-Z"] }])
  expect offered(recognizer.read("38259p50")) == "8"
  expect recognizer.read(each("38259P508", "037833100")).status == :complete
}

test "a DNI's check is always a letter" {
  check = Check {
    weights: [1, 10, 8, 11, 18, 19, 6, 14],
    modulus: 23,
    ending: :remainder,
    characters: "TRWAGMYFPDXBNJZSQVHLCKE",
  }

  recognizer = Recognizer.new([scheme("DNI", "0-9", 9, "########-@", check)])
  before = recognizer.read("12345678")
  expect before.status == :incomplete and offered(before) == "Z"

  reading = recognizer.read("12345678z")
  expect reading.status == :complete and reading.grouped == "12345678-Z"

  wrong = each("A", "0")
  mistyped = recognizer.read("12345678{wrong}")
  expect mistyped.status == :impossible and mistyped.grouped == "12345678-{wrong}"
}

test "a scheme can allow letters at only one of its lengths" {
  bin = Scheme { name: "Bin", prefixes: ["1"], lengths: [3, 5], groupings: ["#/##", "#@.###"] }
  recognizer = Recognizer.new([bin])
  expect offered(recognizer.read("1")) == digits + letters

  (text, status, grouped) = each(
    ("1.23", Status.complete, "1/23"),
    ("1/a234", Status.complete, "1A.234"),
    ("1234", Status.impossible, "1/234"),
  )

  reading = recognizer.read(text)
  expect reading.status == status and reading.grouped == grouped
}

test "a valid number that only a letter can follow is extendable" {
  recognizer = Recognizer.new([Scheme { ..scheme("House", "1-9", 3, "##@"), lengths: [2, 3] }])
  expect recognizer.read("22").status == :extendable and offered(recognizer.read("22")) == letters
}

test "a typed #, @ or * is stray" {
  text = "p" + each("#", "@", "*")
  reading = Recognizer.new([order, parts]).read(text)
  expect reading.status == :impossible and reading.grouped == text and reading.next_letters == []
}
