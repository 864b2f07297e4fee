// What the tests ask of a reading or a refusal.

import numbering { Reading, Recognizer, Scheme }

// The next digits, and then the next letters.
pub fn offered(reading: Reading) -> Text {
  reading.next_digits.map(each => "{each}").join("")
    + reading.next_letters.map(each => "{each}").join("")
}

// The reading of a text that has a stray character.
pub fn left_as_typed(text: Str, digits: Str) -> Reading {
  Reading {
    status: :impossible,
    digits,
    winner: none,
    candidates: [],
    next_digits: [],
    separators: [],
    grouped: text,
  }
}

// The message that the schemes are refused with, or none if they're accepted.
pub fn complaint(schemes: [Scheme]) -> Text? {
  _ = Recognizer.new(schemes) catch e { return "{e}" }
  none
}
