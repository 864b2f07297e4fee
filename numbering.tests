// Everyday readings: the status, the candidates, the next digits and the grouping. Each other
// subject has a file in tests/.

import ./tests/sample_schemes { issuers, short_and_long }

test "before the first digit, every scheme is a candidate" {
  reading = issuers().read("")
  expect reading.status == :incomplete and reading.certain() is none
  expect reading.candidates == ["Visa", "Mastercard", "Amex", "Diners", "Elo", "Maestro"]
  expect reading.next_digits == [2, 3, 4, 5]
}

test "the candidates and the next digits narrow as digits are typed" {
  recognizer = issuers()
  expect recognizer.read("3").candidates == ["Amex", "Diners"]
  expect recognizer.read("3").next_digits == [0, 4, 6, 7]
  expect recognizer.read("37").certain() == "Amex"
  expect recognizer.read("27").next_digits == [0, 1, 2]
  expect recognizer.read("272").next_digits == [0]
  expect recognizer.read("2721").status == :impossible
}

test "a scheme isn't certain while a narrower range can still take the number" {
  recognizer = issuers()
  expect recognizer.read(each("50", "509")).candidates == ["Elo", "Maestro"]
  expect recognizer.read("5099").certain() == "Elo"
  expect recognizer.read("5098").certain() == "Maestro"
}

test "a wider scheme keeps the lengths that the narrower one doesn't have" {
  recognizer = issuers()
  expect recognizer.read("401178").candidates == ["Visa", "Elo"]

  reading = recognizer.read("4011780000000006")
  expect reading.status == :extendable and reading.winner == "Elo" and reading.certain() is none
  expect recognizer.read("40117800000000060").certain() == "Visa"
}

test "only the check digit may come last, and nothing may follow it" {
  recognizer = issuers()
  expect recognizer.read("37828224631000").next_digits == [5]
  expect recognizer.read(each("378282246310006", "3782822463100050")).status == :impossible

  reading = recognizer.read("378282246310005")
  expect reading.status == :complete and reading.winner == "Amex" and reading.next_digits == []
}

test "the checks in README.md accept published numbers, and no others with their payloads" {
  routing = Check { weights: [3, 7, 1], direction: :from_left }
  nhs = Check { weights: [2, 3, 4, 5, 6, 7, 8, 9, 10], modulus: 11 }
  waybill = Check { weights: [1, 3, 2, 6, 4, 5], modulus: 7, ending: :remainder }
  recognizer = Recognizer.new([
    Scheme { name: "routing", prefixes: ["00-12", "21-32"], lengths: [9], check: routing },
    Scheme { name: "NHS", prefixes: ["4-9"], lengths: [10], check: nhs },
    Scheme { name: "waybill", prefixes: ["13-19"], lengths: [8], check: waybill },
  ])

  expect recognizer.read("02100002").next_digits == [1]
  expect recognizer.read("943 476 591").next_digits == [9]
  expect recognizer.read("1400005").next_digits == [5]
}

test "a wrong check digit is only incomplete if the number can be longer" {
  expect issuers().read("4111111111111111").status == :extendable

  reading = issuers().read("4111111111111112")
  expect reading.status == :incomplete and reading.winner is none
}

test "with no schemes, everything is impossible" {
  expect Recognizer.new([]).read(each("", "1")).status == :impossible
}

test "a number can be longer than the longest prefix" {
  prefix = "7".repeat(38)
  wide = Scheme { name: "wide", prefixes: ["7"], lengths: [60], check: Check.luhn() }
  recognizer = Recognizer.new([wide, Scheme { ..wide, name: "narrow", prefixes: [prefix] }])
  expect recognizer.read(prefix[..37]).candidates == ["wide", "narrow"]
  expect recognizer.read(prefix + "9").certain() == "narrow"
  expect recognizer.read(prefix + "0".repeat(21)).next_digits.size == 1
}

test "a number is grouped as its scheme says" {
  expect issuers().read("378282246310005").grouped == "3782 822463 10005"
  expect issuers().read("41-11 111111111111").grouped == "4111 1111 1111 1111"
  expect issuers().read("41111111111111110").grouped == "4111 1111 1111 1111 0"
  expect issuers().read("4111").grouped == "4111"
}

test "the separators that are still ahead are those that all the candidates have" {
  expect issuers().read("").separators == [Separator { after: 4, text: " " }]
  expect issuers().read("3").separators.map(each => each.after) == [4, 10]
  expect issuers().read("4").separators.map(each => each.after) == [4, 8, 12]
}

test "a separator waits until the candidates agree on it" {
  expect short_and_long().read("1234").grouped == "1.234"
  expect short_and_long().read("12345").grouped == "1.2·34·5"
}

test "the grouped text can be read again" {
  expect short_and_long().read("1.2·34·5") == short_and_long().read("12345")
}

test "a wrong digit leaves the grouping as it was" {
  expect issuers().read("378282246310006").grouped == "3782 822463 10006"
  expect issuers().read("37828224631000599").grouped == "3782 822463 1000599"
}

test "no text loses a digit" (text: Text) {
  expect symbols_in(issuers().read(text).grouped) == symbols_in(text)
}
