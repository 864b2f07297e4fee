// A Recognizer's claims are written in terms of these definitions and those in src/rules.stet,
// which are never compiled. `reads_as_written`, in src/proofs/promises.stet, carries them over to
// the schemes as they were written.

part of numbering

pub spec fn Recognizer.is_built_from(self, schemes: [Scheme]) -> Bool {
  are_parsed_from(@schemes, schemes)
}

// Whether the text has no stray character.
pub spec fn Recognizer.can_read(self, text: Str) -> Bool {
  codes = utf8_chars(text)
  every at, code in codes { not @is_stray(code, spec_symbols_among(codes[..at])) }
}

spec fn Recognizer.is_stray(self, code: Int, before: [Symbol]) -> Bool {
  not written.is_symbol(code)
    and not written.is_always_skipped(code)
    and not @a_candidate_skips(code, @last_possible(before))
}

spec fn Recognizer.a_candidate_skips(self, code: Int, typed: [Symbol]) -> Bool {
  any index, each in @schemes { rules.can_win(@schemes, index, typed) and skips(each, code) }
}

spec fn skips(parsed: ParsedScheme, code: Int) -> Bool {
  has_in_a_separator(parsed, code)
    or (written.plain_form(code) is some(plain) and has_in_a_separator(parsed, plain))
}

spec fn has_in_a_separator(parsed: ParsedScheme, code: Int) -> Bool {
  any pattern in parsed.patterns {
    any separator in pattern.separators { separator.has_char(code) }
  }
}

pub spec fn Recognizer.is_right_about(self, typed: [Symbol], reading: Reading) -> Bool {
  is_valid = any index in 0..@schemes.size { rules.wins(@schemes, index, typed) }
  can_go_on = any symbol: Symbol { @has_future(typed + [symbol]) }

  (reading.status is :complete | :extendable) == is_valid
    and (reading.status is :incomplete | :extendable) == can_go_on
    and (every name: Text { (reading.winner == name) == @wins(name, typed) })
    and (every name: Text { reading.candidates.has(name) == @can_win(name, typed) })
    and @are_in_order(reading.candidates)
    and (every symbol: Digit {
      reading.next_digits.has(symbol) == @has_future(typed + [symbol])
    })
    and is_rising(reading.next_digits)
    and (every char: Char {
      reading.next_letters.has(char) == @is_next_letter(char, typed)
    })
    and is_rising(reading.next_letters)
    and @are_agreed(reading.separators, @last_possible(typed))
    and reading.grouped.bytes == written.grouped(typed, reading.separators)
}

// Whether the names come in the order that their schemes were given in, and so only once each.
pub spec fn Recognizer.are_in_order(self, names: [Text]) -> Bool {
  every j in 0..names.size {
    every i in 0..j { @place_of(names[i]) < @place_of(names[j]) }
  }
}

// The index of the named scheme. This has nothing to do with a pattern's places.
pub spec fn Recognizer.place_of(self, name: Str) -> Int {
  @schemes.find_where(each => each.name == name) else @schemes.size
}

// Whether this is a valid number of the named scheme.
pub spec fn Recognizer.wins(self, name: Str, number: [Symbol]) -> Bool {
  any index, each in @schemes { each.name == name and rules.wins(@schemes, index, number) }
}

// Whether the named scheme wins some number that starts with these symbols.
pub spec fn Recognizer.can_win(self, name: Str, typed: [Symbol]) -> Bool {
  any index, each in @schemes { each.name == name and rules.can_win(@schemes, index, typed) }
}

// Whether some valid number starts with these symbols.
pub spec fn Recognizer.has_future(self, typed: [Symbol]) -> Bool {
  any index in 0..@schemes.size { rules.can_win(@schemes, index, typed) }
}

// Whether this is a capital that some valid number has after these symbols.
pub spec fn Recognizer.is_next_letter(self, char: Char, typed: [Symbol]) -> Bool {
  written.letter_of(char) is some(letter) and @has_future(typed + [letter])
}

// The longest start of these symbols that has a future, or else none of them.
pub spec fn Recognizer.last_possible(self, typed: [Symbol]) -> [Symbol] {
  decreases typed.size
  claim result.is_prefix_of(typed)

  if typed.size == 0 or @has_future(typed) {
    typed
  } else {
    @last_possible(typed[..typed.size - 1])
  }
}

// Whether these are all of the separators that are agreed, and no others.
pub spec fn Recognizer.are_agreed(self, separators: [Separator], typed: [Symbol]) -> Bool {
  are_left_to_right(separators)
    and every separator: Separator { separators.has(separator) == @is_agreed(separator, typed) }
}

// Whether some scheme remains, and each that does has the separator at each length that it can
// still have.
pub spec fn Recognizer.is_agreed(self, separator: Separator, typed: [Symbol]) -> Bool {
  @has_future(typed) and every index, each in @schemes {
    every length in each.lengths {
      if rules.leads_to_win(@schemes, index, typed, length) {
        is_placed(each.patterns, length, separator)
      }
    }
  }
}
