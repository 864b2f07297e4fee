// Where a separator's characters are skipped, and where they're stray.

import numbering { Check, Recognizer, Scheme }

const visa = scheme("Visa", "4", 16, "#### #### #### ####", Check.luhn())
const phone = scheme("Phone", "2-9", 10, "(###) ###-####")
const tel = scheme("Tel", "0", 10, "(##) ####.####")
const order = scheme("Order", "1", 4, "\u{041E}-####")  // That's the Cyrillic О.

const maestro = Scheme {
  name: "Maestro",
  prefixes: ["6759"],
  lengths: [12, 13, 14, 15, 16, 17, 18, 19],
  groupings: ["#### #### #### #### ###"],
  check: Check.luhn(),
}

fn scheme(name: Str, prefix: Str, length: Int, pattern: Str, check: Check? = none) -> Scheme {
  Scheme { name, prefixes: [prefix], lengths: [length], groupings: [pattern], check }
}

fn is_left_as_typed(recognizer: Recognizer, text: Str) -> Bool {
  reading = recognizer.read(text)
  reading.status == :impossible and reading.separators == [] and reading.grouped == text
}

test "a phone's bracket doesn't hide a shifted zero at the end of a card" {
  recognizer = Recognizer.new([maestro, phone])
  expect is_left_as_typed(recognizer, "6759 6165 9189 341)")

  card = recognizer.read("6759 6165 9189 3410")
  expect card.status == :extendable and card.winner == "Maestro"
}

test "a separator is skipped anywhere that its scheme remains, even if that drops out later" {
  recognizer = Recognizer.new([maestro, phone])
  call = recognizer.read(each("(675) 961-6591", "(6759) 61-6591"))
  expect call.status == :extendable and call.winner == "Phone"

  card = recognizer.read("(675) 961-65918")
  expect card.status == :incomplete and card.certain() == "Maestro"
  expect card.grouped == "6759 6165 918"
}

test "a look-alike in a pattern doesn't vanish from another scheme's number" {
  recognizer = Recognizer.new([maestro, order])
  expect is_left_as_typed(recognizer, "6759 6165 9189 341\u{041E}")

  number = recognizer.read("\u{041E}-1234")
  expect number.status == :complete and number.winner == "Order"
}

test "a scheme that's ruled out lends no separators" {
  text = "4012.8888.8888.1881"
  expect is_left_as_typed(Recognizer.new([tel, visa]), text)
  expect Recognizer.new([tel, visa]).read(text) == Recognizer.new([visa]).read(text)
}

test "after a wrong digit, the separators of the schemes that remained before it are skipped" {
  reading = Recognizer.new([tel, visa]).read("(03) 1234.56789.")
  expect reading.status == :impossible and reading.grouped == "(03) 1234.56789"
}
