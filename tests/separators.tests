// Where a separator's characters are skipped, and where they're stray.

import numbering { Reading, Recognizer, Scheme }
import random
import ./helpers { left_as_typed }
import ./model { all_inputs, full_width, has_in_a_separator, remaining, valid_numbers }
import ./random_schemes { random_digits, random_schemes, with_exclusions, with_separators }
import ./sample_schemes {
  maestro, order, phone, pin, sample, scheme, short_and_long, tel, visa, without,
}

test "a candidate's separators are skipped wherever they're typed, but a pattern's # isn't" {
  expect short_and_long().read("/·1-2..3 4·") == short_and_long().read("1234")
  expect short_and_long().read(each("1#2", "1,2", "1•2")).status == :impossible
}

test "a pattern's other characters are skipped in its own numbers, and an O for a zero isn't" {
  recognizer = Recognizer.new([visa, maestro, pin("№ ##.##")])
  number = recognizer.read("1234")
  expect number.status == :complete and number.winner == "PIN" and number.grouped == "№ 12.34"
  expect recognizer.read("1.2№3.4") == number

  dotted = "6759.6165.9189.3410"
  expect recognizer.read(dotted) == left_as_typed(dotted, "6759616591893410")

  card = recognizer.read("№.6759616591893410")
  expect card.status == :extendable and card.winner == "Maestro"
  expect card.grouped == "6759 6165 9189 3410"

  mistyped = recognizer.read("6759 6165 9189 341O")
  expect mistyped.status == :impossible and mistyped.winner is none
  expect mistyped.digits == "675961659189341O" and mistyped.grouped == "6759 6165 9189 341O"
}

test "a phone's bracket doesn't hide a shifted zero at the end of a card" {
  recognizer = Recognizer.new([maestro, phone])
  slip = "6759 6165 9189 341)"
  expect recognizer.read(slip) == left_as_typed(slip, "675961659189341")

  card = recognizer.read("6759 6165 9189 3410")
  expect card.status == :extendable and card.winner == "Maestro"
}

test "a separator is skipped anywhere that its scheme remains, even if that drops out later" {
  recognizer = Recognizer.new([maestro, phone])
  call = recognizer.read(each("(675) 961-6591", "(6759) 61-6591"))
  expect call.status == :extendable and call.winner == "Phone"

  card = recognizer.read("(675) 961-65918")
  expect card.status == :incomplete and card.certain() == "Maestro"
  expect card.grouped == "6759 6165 918"
}

test "a look-alike in a pattern doesn't vanish from another scheme's number" {
  recognizer = Recognizer.new([maestro, pin("\u{041E}-####")])  // That's the Cyrillic О.
  slip = "6759 6165 9189 341\u{041E}"
  expect recognizer.read(slip) == left_as_typed(slip, "675961659189341")

  number = recognizer.read("\u{041E}-1234")
  expect number.status == :complete and number.winner == "PIN"
}

test "a scheme that's ruled out lends no separators" {
  text = "4012.8888.8888.1881"
  expect Recognizer.new([tel, visa]).read(text) == left_as_typed(text, "4012888888881881")
  expect Recognizer.new([tel, visa]).read(text) == Recognizer.new([visa]).read(text)
}

test "after a wrong digit, the separators of the schemes that remained before it are skipped" {
  reading = Recognizer.new([tel, visa]).read("(03) 1234.56789.")
  expect reading.status == :impossible and reading.grouped == "(03) 1234.56789"
}

test "a bracket is skipped up to a phone number's last digit, and no further" {
  recognizer = Recognizer.new([maestro, phone])
  early = recognizer.read("6759 61)")
  expect early.status == :incomplete and early.candidates == ["Maestro", "Phone"]
  expect early.grouped == "675961"

  call = recognizer.read("6759616591)")
  expect call.status == :extendable and call.winner == "Phone"
  expect recognizer.read("67596165918)") == left_as_typed("67596165918)", "67596165918")
}

test "after a wrong first digit, the separators of the schemes at the start are skipped" {
  recognizer = Recognizer.new([tel])
  reading = recognizer.read("13.12")
  expect reading.status == :impossible and reading.grouped == "(13) 12"
  expect recognizer.read("13/12") == left_as_typed("13/12", "1312")
}

test "a scheme lends its separators until it excludes its last number" {
  numbers = List.filled_by(10, last => "PO999{last}")
  reading = Recognizer.new([order, without(sample, numbers[..each(0, 9)])]).read("PO/1234")
  expect reading.status == :complete and reading.winner == "Order" and reading.grouped == "PO-1234"

  none_left = Recognizer.new([order, without(sample, numbers)])
  expect none_left.read("PO/1234") == left_as_typed("PO/1234", "PO1234")
  expect none_left.read("PO1234").status == :complete
}

test "a key is skipped just where a scheme that has it remains" (seed: u64) {
  set_time_limit(120s)
  var rng = random.new(seed)
  keys = "()/_!~\u{041E}".char_list()
  unlisted = random_schemes(edit rng, 3).map(each => with_separators(edit rng, each, keys))
  inputs = all_inputs("", 3)
  schemes = with_exclusions(edit rng, unlisted, valid_numbers(unlisted, inputs) else return)
  valid = valid_numbers(schemes, inputs) else panic("a list makes no tie")
  recognizer = Recognizer.new(schemes)

  for _ in 0..40 {
    // This starts as a valid number does, and often goes wrong.
    start = (rng.choice(valid)?.number else "").first_bytes(rng.between(0, 3))
    plain = start + random_digits(edit rng, rng.below(3))

    var text = "", has_stray = false
    for size in 0..=plain.size {
      left = remaining(schemes, valid, plain[..size])
      skipped = keys.filter(key => left.any(each => has_in_a_separator(each, key)))
      for _ in 0..rng.below(3) {
        key = rng.choice(if rng.chance(0.8) { skipped } else { keys }) else continue
        text.push_char(if key is '!'..='~' and rng.chance(0.3) { full_width(key) } else { key })
        if not skipped.has(key) { has_stray = true }
      }

      reading = recognizer.read(text)
      expect recognizer.read(reading.grouped) == reading
      if has_stray {
        expect reading == left_as_typed(text, plain[..size])
      } else {
        expect reading == recognizer.read(plain[..size])
      }

      text += plain[size..].first_bytes(1)
    }
  }
}

test "a Japanese keyboard's brackets and dot are skipped as the plain ones are" {
  reading = Recognizer.new([tel, visa]).read("（０３）１２３４．５６７８")
  expect reading.status == :complete and reading.winner == "Tel"
  expect reading.grouped == "(03) 1234.5678"
}

test "a Japanese keyboard's long dash is skipped" {
  reading = Recognizer.new([tel, visa]).read("４０１２ー８８８８ー８８８８ー１８８１")
  expect reading.status == :complete and reading.winner == "Visa"
  expect reading.grouped == "4012 8888 8888 1881"
}

test "a full-width form is stray where its plain character is" {
  slash = "０３\u{ff0f}１２"
  expect Recognizer.new([tel, visa]).read(slash) == left_as_typed(slash, "0312")

  slip = "6759 6165 9189 341）"
  expect Recognizer.new([maestro, phone]).read(slip) == left_as_typed(slip, "675961659189341")
}

test "a full-width separator is skipped, but its plain character isn't" {
  recognizer = Recognizer.new([Scheme { ..tel, groupings: ["（##）####＃####"] }])
  expect recognizer.read("（03）1234＃5678").status == :complete

  text = each("(03", "03#")
  expect recognizer.read(text) == left_as_typed(text, "03")
}

test "each full-width form is skipped just where its plain character is" {
  keys = List.filled_by(94, nth => Char('!' + u8(nth)))
  for separator in "!\"$%&'()+,-./:;<=>?[\\]^_`\{|}~".chars {
    recognizer = Recognizer.new([visa, scheme("Code", "1", 2, "#{separator}#")])
    for key in keys {
      for start in ["", "1", "4", "123", "9"] {
        wide = recognizer.read("{start}{full_width(key)}")
        expect wide == Reading { ..recognizer.read("{start}{key}"), grouped: wide.grouped }
      }
    }
  }
}
