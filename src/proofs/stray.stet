// Why a character is stray or not whatever follows it, and why a plain or a grouped text has no
// stray character.

part of numbering

// The symbols before a character are a start of the text's, and so are the possible ones.
proof fn possible_before(recognizer: Recognizer, codes: [Int], at: Int) {
  require 0 <= at < codes.size

  spec typed = spec_symbols_among(codes[..at])
  spec possible = recognizer.last_possible(spec_symbols_among(codes))

  claim spec_symbols_among(codes[..at + 1]).size
    == typed.size + (if written.is_symbol(codes[at]) { 1 } else { 0 })
  claim recognizer.last_possible(typed) == possible[..min(typed.size, possible.size)]

  last_possible_of_a_start(recognizer, typed, spec_symbols_among(codes))
}

proof fn plain_text_has_only_symbols(text: [u8]) {
  require every byte in text { byte is '0'..='9' | 'A'..='Z' }
  decreases text.size
  claim every code in utf8_chars(text) { written.is_symbol(code) }

  if text.size > 0 { plain_text_has_only_symbols(text[1..]) }
}

proof fn grouped_can_be_read(recognizer: Recognizer, separators: [Separator], grouped: Str) {
  require recognizer.are_agreed(separators, recognizer.last_possible(spec_symbols_in(grouped)))
  require every code in utf8_chars(grouped) {
    code is '0'..='9' | 'A'..='Z' or any separator in separators { separator.has_char(code) }
  }

  claim recognizer.can_read(grouped)

  // A separator is only agreed if some scheme that has it remains to the end.
  codes = utf8_chars(grouped)
  possible = recognizer.last_possible(spec_symbols_in(grouped))
  prove every code in codes {
    written.is_symbol(code) or recognizer.a_candidate_skips(code, possible)
  }

  prove every at, code in codes {
    not recognizer.is_stray(code, spec_symbols_among(codes[..at]))
  } by {
    possible_before(recognizer, codes, at)
    before = recognizer.last_possible(spec_symbols_among(codes[..at]))
    could_win_earlier(recognizer, before, possible)
  }
}

// Whether a character is stray doesn't depend on what follows it.
proof fn can_read_in_parts(recognizer: Recognizer, text: Str, rest: [Int], longer: Str) {
  require utf8_chars(longer) == utf8_chars(text) + rest
  claim recognizer.can_read(longer)
    == (recognizer.can_read(text) and recognizer.can_follow(spec_symbols_in(text), rest))

  start = utf8_chars(text)
  codes = utf8_chars(longer)

  prove every at in 0..rest.size {
    spec_symbols_among(codes[..start.size + at])
      == spec_symbols_in(text) + spec_symbols_among(rest[..at])
  }
}

// Whether none of these characters is stray, when they're added to a text with these symbols.
spec fn Recognizer.can_follow(self, typed: [Symbol], codes: [Int]) -> Bool {
  every at, code in codes { not @is_stray(code, typed + spec_symbols_among(codes[..at])) }
}
