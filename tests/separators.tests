// Where a separator's characters are skipped, and where they're stray.

import numbering { Check, Reading, Recognizer, Scheme }
import random
import ./model { all_inputs, full_width, has_in_a_separator, remaining, valid_numbers }
import ./random_schemes { random_digits, random_schemes, with_exclusions, with_separators }

const visa = scheme("Visa", "4", 16, "#### #### #### ####", Check.luhn())
const phone = scheme("Phone", "2-9", 10, "(###) ###-####")
const tel = scheme("Tel", "0", 10, "(##) ####.####")
const order = scheme("Order", "1", 4, "\u{041E}-####")  // That's the Cyrillic О.

const maestro = Scheme {
  name: "Maestro",
  prefixes: ["6759"],
  lengths: [12, 13, 14, 15, 16, 17, 18, 19],
  groupings: ["#### #### #### #### ###"],
  check: Check.luhn(),
}

fn scheme(name: Str, prefix: Str, length: Int, pattern: Str, check: Check? = none) -> Scheme {
  Scheme { name, prefixes: [prefix], lengths: [length], groupings: [pattern], check }
}

fn is_left_as_typed(recognizer: Recognizer, text: Str) -> Bool {
  reading = recognizer.read(text)
  reading.status == :impossible and reading.separators == [] and reading.grouped == text
}

test "a phone's bracket doesn't hide a shifted zero at the end of a card" {
  recognizer = Recognizer.new([maestro, phone])
  expect is_left_as_typed(recognizer, "6759 6165 9189 341)")

  card = recognizer.read("6759 6165 9189 3410")
  expect card.status == :extendable and card.winner == "Maestro"
}

test "a separator is skipped anywhere that its scheme remains, even if that drops out later" {
  recognizer = Recognizer.new([maestro, phone])
  call = recognizer.read(each("(675) 961-6591", "(6759) 61-6591"))
  expect call.status == :extendable and call.winner == "Phone"

  card = recognizer.read("(675) 961-65918")
  expect card.status == :incomplete and card.certain() == "Maestro"
  expect card.grouped == "6759 6165 918"
}

test "a look-alike in a pattern doesn't vanish from another scheme's number" {
  recognizer = Recognizer.new([maestro, order])
  expect is_left_as_typed(recognizer, "6759 6165 9189 341\u{041E}")

  number = recognizer.read("\u{041E}-1234")
  expect number.status == :complete and number.winner == "Order"
}

test "a scheme that's ruled out lends no separators" {
  text = "4012.8888.8888.1881"
  expect is_left_as_typed(Recognizer.new([tel, visa]), text)
  expect Recognizer.new([tel, visa]).read(text) == Recognizer.new([visa]).read(text)
}

test "after a wrong digit, the separators of the schemes that remained before it are skipped" {
  reading = Recognizer.new([tel, visa]).read("(03) 1234.56789.")
  expect reading.status == :impossible and reading.grouped == "(03) 1234.56789"
}

test "a key is skipped just where a scheme that has it remains" (seed: u64) {
  set_time_limit(120s)
  var rng = random.new(seed)
  keys = "()/_!~\u{041E}".char_list()
  unlisted = random_schemes(edit rng, 3).map(each => with_separators(edit rng, each, keys))
  inputs = all_inputs("", 3)
  schemes = with_exclusions(edit rng, unlisted, valid_numbers(unlisted, inputs) else return)
  valid = valid_numbers(schemes, inputs) else panic("a list makes no tie")
  recognizer = Recognizer.new(schemes)

  for _ in 0..40 {
    // This starts as a valid number does, and often goes wrong.
    start = (rng.choice(valid)?.number else "").first_bytes(rng.between(0, 3))
    plain = start + random_digits(edit rng, rng.below(3))

    var text = "", has_stray = false
    for size in 0..=plain.size {
      left = remaining(schemes, valid, plain[..size])
      skipped = keys.filter(key => left.any(each => has_in_a_separator(each, key)))
      for _ in 0..rng.below(3) {
        key = rng.choice(if rng.chance(0.8) { skipped } else { keys }) else continue
        text.push_char(if key is '!'..='~' and rng.chance(0.3) { full_width(key) } else { key })
        if not skipped.has(key) { has_stray = true }
      }

      reading = recognizer.read(text)
      expect recognizer.read(reading.grouped) == reading
      if has_stray {
        expect is_left_as_typed(recognizer, text)
      } else {
        expect reading == recognizer.read(plain[..size])
      }

      text += plain[size..].first_bytes(1)
    }
  }
}

test "a Japanese keyboard's brackets and dot are skipped as the plain ones are" {
  reading = Recognizer.new([tel, visa]).read("（０３）１２３４．５６７８")
  expect reading.status == :complete and reading.winner == "Tel"
  expect reading.grouped == "(03) 1234.5678"
}

test "a Japanese keyboard's long dash is skipped" {
  reading = Recognizer.new([tel, visa]).read("４０１２ー８８８８ー８８８８ー１８８１")
  expect reading.status == :complete and reading.winner == "Visa"
  expect reading.grouped == "4012 8888 8888 1881"
}

test "a full-width form is stray where its plain character is" {
  expect is_left_as_typed(Recognizer.new([tel, visa]), "０３\u{ff0f}１２")
  expect is_left_as_typed(Recognizer.new([maestro, phone]), "6759 6165 9189 341）")
}

test "a full-width separator is skipped, but its plain character isn't" {
  recognizer = Recognizer.new([Scheme { ..tel, groupings: ["（##）####＃####"] }])
  expect recognizer.read("（03）1234＃5678").status == :complete
  expect is_left_as_typed(recognizer, each("(03", "03#"))
}

test "each full-width form is skipped just where its plain character is" {
  keys = List.filled_by(94, nth => Char('!' + u8(nth)))
  for separator in "!\"$%&'()+,-./:;<=>?[\\]^_`\{|}~".chars {
    recognizer = Recognizer.new([visa, scheme("Code", "1", 2, "#{separator}#")])
    for key in keys {
      for start in ["", "1", "4", "123", "9"] {
        wide = recognizer.read("{start}{full_width(key)}")
        expect wide == Reading { ..recognizer.read("{start}{key}"), grouped: wide.grouped }
      }
    }
  }
}
