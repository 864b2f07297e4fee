// Which characters are read as digits, which are skipped, and which are stray.

import numbering { Check, Reading, Recognizer, Scheme }

const visa = Scheme {
  name: "Visa",
  prefixes: ["4"],
  lengths: [16],
  groupings: ["#### #### #### ####"],
  check: Check.luhn(),
}

const maestro = Scheme {
  name: "Maestro",
  prefixes: ["6759"],
  lengths: [12, 13, 14, 15, 16, 17, 18, 19],
  groupings: ["#### #### #### #### ###"],
  check: Check.luhn(),
}

fn order(pattern: Str) -> Scheme {
  Scheme { name: "Order", prefixes: ["1"], lengths: [4], groupings: [pattern] }
}

// The reading of a text that has a stray character.
fn left_as_typed(text: Str, digits: Str) -> Reading {
  Reading {
    status: :impossible,
    digits,
    winner: none,
    candidates: [],
    next_digits: [],
    separators: [],
    grouped: text,
  }
}

fn complaint(schemes: [Scheme]) -> Text? {
  _ = Recognizer.new(schemes) catch e { return "{e}" }
  none
}

test "a pattern with a letter is refused, or that letter would vanish from a card's number" {
  pattern = each("PO-####", "##x##")
  expect complaint([visa, maestro, order(pattern)])
    == "scheme \"Order\" is invalid: its grouping \"{pattern}\" "
      + "has a letter, which can't be a separator"
}

test "a pattern's other characters are skipped in every number, and an O for a zero isn't" {
  recognizer = Recognizer.new([visa, maestro, order("№ ##.##")])
  number = recognizer.read("1234")
  expect number.status == :complete and number.winner == "Order" and number.grouped == "№ 12.34"

  card = recognizer.read("6759.6165.9189.3410")
  expect card.status == :extendable and card.winner == "Maestro"
  expect card.grouped == "6759 6165 9189 3410"

  mistyped = "6759 6165 9189 341O"
  expect recognizer.read(mistyped) == left_as_typed(mistyped, "675961659189341")
}

test "any letter is refused anywhere in a pattern, and is stray anywhere in a text" {
  letter = Char(each('A', 'a') + u8(each(0..26)))
  at = each(0..=4)
  pattern = "####"[..at] + "{letter}" + "####"[at..]
  expect complaint([order(pattern)]) is some(message) and message.contains("has a letter")

  text = "1234"[..at] + "{letter}" + "1234"[at..]
  expect Recognizer.new([order("@#[#`#\{#")]).read(text) == left_as_typed(text, "1234")
}
