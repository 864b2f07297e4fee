fn card(name: Str, take prefixes: List<Text>, take lengths: List<Int>) -> Scheme {
  groupings: List<Text> = ["#### ###### #####", "#### #### #### #### ###"]
  Scheme { name, prefixes, lengths, groupings, check: Check.luhn() }
}

fn cards() -> Recognizer {
  Recognizer.new([
    card("Visa", ["4"], [16, 19]),
    card("Mastercard", ["51-55", "2221-2720"], [16]),
    card("Amex", ["34", "37"], [15]),
    card("Diners", ["300-305", "36"], [14]),
    card("Elo", ["401178-401179", "5099"], [16]),
    card("Maestro", ["50"], [16]),
  ])
}

test "before the first digit, every scheme is a candidate" {
  reading = cards().read("")
  expect reading.status == :incomplete and reading.certain() is none
  expect reading.candidates == ["Visa", "Mastercard", "Amex", "Diners", "Elo", "Maestro"]
  expect reading.next_digits == [2, 3, 4, 5]
}

test "the candidates and the next digits narrow as digits are typed" {
  recognizer = cards()
  expect recognizer.read("3").candidates == ["Amex", "Diners"]
  expect recognizer.read("3").next_digits == [0, 4, 6, 7]
  expect recognizer.read("37").certain() == "Amex"
  expect recognizer.read("27").next_digits == [0, 1, 2]
  expect recognizer.read("272").next_digits == [0]
  expect recognizer.read("2721").status == :impossible
}

test "a scheme isn't certain while a narrower range can still take the number" {
  recognizer = cards()
  expect recognizer.read(each("50", "509")).candidates == ["Elo", "Maestro"]
  expect recognizer.read("5099").certain() == "Elo"
  expect recognizer.read("5098").certain() == "Maestro"
}

test "a wider scheme keeps the lengths that the narrower one doesn't have" {
  recognizer = cards()
  expect recognizer.read("401178").candidates == ["Visa", "Elo"]

  reading = recognizer.read("4011780000000006")
  expect reading.status == :extendable and reading.winner == "Elo" and reading.certain() is none
  expect recognizer.read("40117800000000060").certain() == "Visa"
}

test "only the check digit may come last, and nothing may follow it" {
  recognizer = cards()
  expect recognizer.read("37828224631000").next_digits == [5]
  expect recognizer.read(each("378282246310006", "3782822463100050")).status == :impossible

  reading = recognizer.read("378282246310005")
  expect reading.status == :complete and reading.winner == "Amex" and reading.next_digits == []
}

test "a wrong check digit is only incomplete if the number can be longer" {
  expect cards().read("4111111111111111").status == :extendable

  reading = cards().read("4111111111111112")
  expect reading.status == :incomplete and reading.winner is none
}

test "spaces and hyphens are skipped" {
  expect cards().read(" 3782-822463 10005 ") == cards().read("378282246310005")
}

test "any other character makes the text impossible" {
  reading = cards().read(each("37×8", "3.78", "378\0", "37⁸8"))
  expect reading.status == :impossible and reading.digits == "378"
  expect reading.candidates == [] and reading.next_digits == []
}

test "with no schemes, everything is impossible" {
  expect Recognizer.new([]).read(each("", "1")).status == :impossible
}

test "a number can be longer than the longest prefix" {
  prefix = "7".repeat(38)
  wide = Scheme { name: "wide", prefixes: ["7"], lengths: [60], check: Check.luhn() }
  recognizer = Recognizer.new([wide, Scheme { ..wide, name: "narrow", prefixes: [prefix] }])
  expect recognizer.read(prefix[..37]).candidates == ["wide", "narrow"]
  expect recognizer.read(prefix + "9").certain() == "narrow"
  expect recognizer.read(prefix + "0".repeat(21)).next_digits.size == 1
}

test "a huge length costs nothing" {
  check = Check { weights: [1], modulus: 11 }
  endless = Scheme { name: "endless", prefixes: ["1"], lengths: [Int.max_value()], check }
  expect Recognizer.new([endless]).read("1").certain() == "endless"
}

test "a dead end is seen at once, however long the number would be" {
  // Only every other remainder has an ending, and doubled digits never lead to one of those.
  check = Check { weights: [2], modulus: 4, ending: :listed([none, 1, none, 3]) }
  endless = Scheme { name: "endless", prefixes: ["1"], lengths: [Int.max_value()], check }
  expect Recognizer.new([endless]).read("1").status == :impossible
}

test "a number is grouped as its scheme says" {
  expect cards().read("378282246310005").grouped == "3782 822463 10005"
  expect cards().read("41-11 111111111111").grouped == "4111 1111 1111 1111"
  expect cards().read("41111111111111110").grouped == "4111 1111 1111 1111 0"
  expect cards().read("4111").grouped == "4111"
}

test "the separators that are still ahead are those that all the candidates have" {
  expect cards().read("").separators == [Separator { after: 4, text: " " }]
  expect cards().read("3").separators.map(each => each.after) == [4, 10]
  expect cards().read("4").separators.map(each => each.after) == [4, 8, 12]
}

fn codes() -> Recognizer {
  Recognizer.new([
    Scheme { name: "short", prefixes: ["1"], lengths: [4], groupings: ["#.##/#"] },
    Scheme { name: "long", prefixes: ["1"], lengths: [6], groupings: ["#.#·##·##"] },
  ])
}

test "a separator waits until the candidates agree on it" {
  expect codes().read("1234").grouped == "1.234"
  expect codes().read("12345").grouped == "1.2·34·5"
}

test "the grouped text can be read again" {
  expect codes().read("1.2·34·5") == codes().read("12345")
}

test "a candidate's separators are skipped wherever they're typed, but a pattern's # isn't" {
  expect codes().read("/·1-2..3 4·") == codes().read("1234")
  expect codes().read(each("1#2", "1,2", "1•2")).status == :impossible
}

test "a wrong digit leaves the grouping as it was" {
  expect cards().read("378282246310006").grouped == "3782 822463 10006"
  expect cards().read("37828224631000599").grouped == "3782 822463 1000599"
}

test "one digit too many doesn't stall a very long number" {
  long = Scheme { name: "long", prefixes: ["1"], lengths: [200_000] }
  expect Recognizer.new([long]).read("1".repeat(200_001)).status == :impossible
}

test "text with a stray character is left as it was typed" {
  expect cards().read("37828×2").grouped == "37828×2"
}

test "no text loses a digit" (text: Text) {
  expect symbols_in(cards().read(text).grouped) == symbols_in(text)
}
