// What the tests ask of a reading or a refusal.

import numbering { Reading, Recognizer, Scheme, Tie }
import ./model { fits, judge }

// The next digits, and then the next letters.
pub fn offered(reading: Reading) -> Text {
  reading.next_digits.map(each => "{each}").join("")
    + reading.next_letters.map(each => "{each}").join("")
}

// The reading of a text that has a stray character.
pub fn left_as_typed(text: Str, digits: Str) -> Reading {
  Reading {
    status: :impossible,
    digits,
    winner: none,
    candidates: [],
    next_digits: [],
    separators: [],
    grouped: text,
  }
}

// The message that the schemes are refused with, or none if they're accepted.
pub fn complaint(schemes: [Scheme]) -> Text? {
  _ = Recognizer.new(schemes) catch e { return "{e}" }
  none
}

// The schemes are refused, and the two that are named tie for all of the example's numbers.
pub fn expect_tie(schemes: [Scheme]) {
  _ = Recognizer.new(schemes) catch refusal {
    :tie(tie) = refusal.problem else panic("{refusal}")
    pair = schemes.filter(each => each.name == refusal.name or each.name == tie.other)
    fitting = pair.filter(each => fits(each, tie.length, tie.prefix))
    expect not fitting.is_empty()
    for number in fitting.flat_map(each => [
      filled(each, tie, "0", "A"),
      filled(each, tie, "Z", "9"),
    ]) {
      expect judge(schemes, number) == :tied and judge(pair, number) == :tied
    }

    // The message shows the example's digits, unless every number is tied.
    (_, example) = "{refusal}".cut_text(" like ")
    expect example == if tie.prefix == "" { none } else { some("{tie.prefix}...") }
    return
  }

  panic("schemes that tie were accepted")
}

// The tie's example, filled out with one key where that fits the scheme, and elsewhere the other.
fn filled(scheme: Scheme, tie: Tie, key: Str, other: Str) -> Text {
  var number = copy tie.prefix
  for _ in tie.prefix.size..tie.length {
    number += if fits(scheme, tie.length, number + key) { key } else { other }
  }

  number
}
