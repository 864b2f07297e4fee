// Which characters are read as digits or letters, which are skipped, and which are stray.

import numbering { Recognizer }
import random { Rng }
import ./helpers { left_as_typed }
import ./model { all_inputs, full_width }
import ./random_schemes { random_filling, random_lettered_schemes, random_schemes }
import ./sample_schemes { issuers, maestro, pin, visa }

test "spaces and hyphens are skipped" {
  expect issuers().read(" 3782-822463 10005 ") == issuers().read("378282246310005")
}

test "any other character makes the text impossible" {
  reading = issuers().read(each("37×8", "3.78", "378\0", "37⁸8"))
  expect reading.status == :impossible and reading.digits == "378"
  expect reading.candidates == [] and reading.next_digits == []
}

test "text with a stray character is left as it was typed" {
  expect issuers().read("37828×2").grouped == "37828×2"
}

test "any letter is read as a capital anywhere in a text" {
  nth = each(0..26)
  letter = Char.of(u32(each(0x41, 0x61, 0xFF21, 0xFF41) + nth)) else panic("it's a letter")
  at = each(0..=4)
  reading = Recognizer.new([pin("?#[#`#\{#")]).read("1234"[..at] + "{letter}" + "1234"[at..])
  expect reading.status == :impossible and reading.separators.size == 4
  expect reading.digits == "1234"[..at] + "{Char('A' + u8(nth))}" + "1234"[at..]
}

test "a wrong letter acts as a wrong digit does" {
  cards = Recognizer.new([visa])
  reading = cards.read("40128o")
  expect reading.status == :impossible and reading.candidates == [] and reading.next_digits == []
  expect reading.digits == "40128O" and reading.grouped == "4012 8O"
  expect cards.read("40o!") == left_as_typed("40o!", "40O")
}

test "a pasted number's white space, dashes and invisible marks are skipped" {
  cards = Recognizer.new([visa, maestro])
  reading = cards.read("\u{FEFF}4012\u{00A0}8888\u{2013}8888\t18\u{200B}81\r\n")
  expect reading.status == :complete and reading.winner == "Visa"
  expect reading.grouped == "4012 8888 8888 1881"
  expect cards.read("\u{3000}\n") == cards.read("")
}

test "two pasted lines are read as one number" {
  expect Recognizer.new([visa]).read("40000002\n40000010").status == :complete
}

test "the direction marks around a pasted card are skipped" {
  card = "4012 8888 8888 1881"
  (before, after) = each(
    ("\u{202A}", "\u{202C}"),
    ("\u{202D}", "\u{202C}"),
    ("\u{2066}", "\u{2069}"),
    ("\u{061C}", ""),
  )

  reading = Recognizer.new([visa]).read(before + card + after)
  expect reading.status == :complete and reading.winner == "Visa" and reading.grouped == card
}

test "the mark that shows digits backwards is stray" {
  text = "\u{202E}4012 8888 8888 1881\u{202C}"
  expect Recognizer.new([visa]).read(text) == left_as_typed(text, "4012888888881881")
}

test "a skipped character is shown only where a pattern puts it" {
  pins = Recognizer.new([pin("##\u{202F}##")])
  reading = pins.read("1\u{00A0}234")
  expect reading.status == :complete and reading.grouped == "12\u{202F}34"
  expect pins.read(reading.grouped) == reading
}

const always_skipped = " \t\n\u{B}\u{C}\r\u{85}\u{A0}\u{1680}\u{2000}\u{2001}\u{2002}\u{2003}"
  + "\u{2004}\u{2005}\u{2006}\u{2007}\u{2008}\u{2009}\u{200A}\u{2028}\u{2029}\u{202F}\u{205F}"
  + "\u{3000}-\u{2010}\u{2011}\u{2012}\u{2013}\u{2014}\u{2015}\u{2212}\u{30FC}\u{FF0D}"
  + "\u{AD}\u{200B}\u{200C}\u{200D}\u{200E}\u{200F}\u{2060}\u{FEFF}"
  + "\u{061C}\u{202A}\u{202B}\u{202C}\u{202D}\u{2066}\u{2067}\u{2068}\u{2069}"

test "of all of Unicode, just the listed characters are skipped or read, and the rest are stray" {
  cards = Recognizer.new([visa, maestro])
  skipped = Set.of(always_skipped.char_list())
  for code in 0..=0x10FFFF {
    char = Char.of(u32(code)) else continue
    text = "40{char}12"
    expect cards.read(text)
      == if skipped.has(char) {
        cards.read("4012")
      } else if code is 0x30..=0x39 | 0xFF10..=0xFF19 {
        cards.read("40{code % 16}12")
      } else if code is 0x41..=0x5A | 0x61..=0x7A | 0xFF21..=0xFF3A | 0xFF41..=0xFF5A {
        cards.read("40{Char(u8(0x40 + code % 32))}12")
      } else {
        left_as_typed(text, "4012")
      }
  }
}

test "full-width digits are read as plain ones" {
  cards = Recognizer.new([visa, maestro])
  reading = cards.read("４０1２\u{3000}８")
  expect reading.status == :incomplete and reading.certain() == "Visa"
  expect reading.digits == "40128" and reading.grouped == "4012 8"
  expect cards.read("４０１２８８８８８８８８１８８").next_digits == [1]
  expect cards.read("９").status == :impossible and cards.read("９").grouped == "9"
}

test "a stray character leaves a pasted text as it was, and other kinds of digit are stray" {
  (text, digits) = each(("４０\u{00A0}12×", "4012"), ("40²", "40"), ("40\u{0661}", "40"))
  expect Recognizer.new([visa, maestro]).read(text) == left_as_typed(text, digits)
}

test "a pasted text reads as its plain digits do, and so does its grouped text" (seed: u64) {
  var rng = random.new(seed)
  recognizer = Recognizer.new(random_schemes(edit rng, 3)) catch refusal {
    expect refusal.problem is :tie(_)
    return
  }

  for plain in all_inputs("", 3) {
    reading = recognizer.read(as_pasted(edit rng, plain))
    expect reading == recognizer.read(plain) and recognizer.read(reading.grouped) == reading
  }
}

test "a letter's case or width never changes a reading" (seed: u64) {
  var rng = random.new(seed)
  schemes = random_lettered_schemes(edit rng, 2, 4)
  recognizer = Recognizer.new(schemes) catch refusal {
    expect refusal.problem is :tie(_)
    return
  }

  for range in schemes.flat_map(scheme => scheme.prefixes) {
    plain = range.cut('-').0 + random_filling(edit rng, "*".repeat(rng.below(3)))
    reading = recognizer.read(as_pasted(edit rng, plain))
    expect reading == recognizer.read(plain) and reading.digits == plain
  }
}

// The same digits and letters, some of them small or full-width, with skipped characters around
// them.
fn as_pasted(edit rng: Rng, plain: Str) -> Text {
  var chars = plain.bytes.map(byte => {
    key = if rng.chance(0.5) { byte.lower_ascii() } else { byte }
    if rng.chance(0.5) { full_width(Char(key)) } else { Char(key) }
  })

  skipped = always_skipped.char_list()
  for _ in 0..rng.below(4) {
    chars.insert(rng.between(0, chars.size), skipped[rng.below(skipped.size)])
  }

  chars.map(char => "{char}").join("")
}
