// Which characters are read as digits, which are skipped, and which are stray.

import numbering { Check, Reading, Recognizer, Scheme }

const visa = Scheme {
  name: "Visa",
  prefixes: ["4"],
  lengths: [16],
  groupings: ["#### #### #### ####"],
  check: Check.luhn(),
}

const maestro = Scheme {
  name: "Maestro",
  prefixes: ["6759"],
  lengths: [12, 13, 14, 15, 16, 17, 18, 19],
  groupings: ["#### #### #### #### ###"],
  check: Check.luhn(),
}

fn order(pattern: Str) -> Scheme {
  Scheme { name: "Order", prefixes: ["1"], lengths: [4], groupings: [pattern] }
}

// The reading of a text that has a stray character.
fn left_as_typed(text: Str, digits: Str) -> Reading {
  Reading {
    status: :impossible,
    digits,
    winner: none,
    candidates: [],
    next_digits: [],
    separators: [],
    grouped: text,
  }
}

fn complaint(schemes: [Scheme]) -> Text? {
  _ = Recognizer.new(schemes) catch e { return "{e}" }
  none
}

test "a pattern with a letter is refused, or that letter would vanish from a card's number" {
  pattern = each("PO-####", "##x##")
  expect complaint([visa, maestro, order(pattern)])
    == "scheme \"Order\" is invalid: its grouping \"{pattern}\" "
      + "has a letter, which can't be a separator"
}

test "a pattern's other characters are skipped in every number, and an O for a zero isn't" {
  recognizer = Recognizer.new([visa, maestro, order("№ ##.##")])
  number = recognizer.read("1234")
  expect number.status == :complete and number.winner == "Order" and number.grouped == "№ 12.34"

  card = recognizer.read("6759.6165.9189.3410")
  expect card.status == :extendable and card.winner == "Maestro"
  expect card.grouped == "6759 6165 9189 3410"

  mistyped = "6759 6165 9189 341O"
  expect recognizer.read(mistyped) == left_as_typed(mistyped, "675961659189341")
}

test "any letter is refused anywhere in a pattern, and is stray anywhere in a text" {
  letter = Char(each('A', 'a') + u8(each(0..26)))
  at = each(0..=4)
  pattern = "####"[..at] + "{letter}" + "####"[at..]
  expect complaint([order(pattern)]) is some(message) and message.contains("has a letter")

  text = "1234"[..at] + "{letter}" + "1234"[at..]
  expect Recognizer.new([order("@#[#`#\{#")]).read(text) == left_as_typed(text, "1234")
}

test "a pasted number's white space, dashes and invisible marks are skipped" {
  cards = Recognizer.new([visa, maestro])
  reading = cards.read("\u{FEFF}4012\u{00A0}8888\u{2013}8888\t18\u{200B}81\r\n")
  expect reading.status == :complete and reading.winner == "Visa"
  expect reading.grouped == "4012 8888 8888 1881"
  expect cards.read("\u{3000}\n") == cards.read("")
}

test "a skipped character is shown only where a pattern puts it" {
  orders = Recognizer.new([order("##\u{202F}##")])
  reading = orders.read("1\u{00A0}234")
  expect reading.status == :complete and reading.grouped == "12\u{202F}34"
  expect orders.read(reading.grouped) == reading
}

const always_skipped = " \t\n\u{B}\u{C}\r\u{85}\u{A0}\u{1680}\u{2000}\u{2001}\u{2002}\u{2003}"
  + "\u{2004}\u{2005}\u{2006}\u{2007}\u{2008}\u{2009}\u{200A}\u{2028}\u{2029}\u{202F}\u{205F}"
  + "\u{3000}-\u{2010}\u{2011}\u{2012}\u{2013}\u{2014}\u{2015}\u{2212}\u{FF0D}"
  + "\u{AD}\u{200B}\u{200C}\u{200D}\u{200E}\u{200F}\u{2060}\u{FEFF}"

test "of all of Unicode, just the listed characters are skipped or read, and the rest are stray" {
  cards = Recognizer.new([visa, maestro])
  skipped = Set.of(always_skipped.char_list())
  for code in 0..=0x10FFFF {
    char = Char.of(u32(code)) else continue
    text = "40{char}12"
    expect cards.read(text)
      == if skipped.has(char) {
        cards.read("4012")
      } else if code is 0x30..=0x39 {
        cards.read("40{code % 16}12")
      } else {
        left_as_typed(text, "4012")
      }
  }
}
