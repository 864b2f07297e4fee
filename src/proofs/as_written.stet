// Why a reading that's right for the parsed schemes is right for the written ones.

part of numbering

proof fn can_read_as_written(recognizer: Recognizer, schemes: [Scheme], text: Str) {
  require text.size <= Size.max_items()
  require recognizer.is_built_from(schemes)
  claim recognizer.can_read(text) == written.can_read(schemes, text)

  codes = utf8_chars(text)
  prove every at, code in codes {
    typed = spec_symbols_among(codes[..at])
    recognizer.a_candidate_skips(code, recognizer.last_possible(typed))
      == written.a_candidate_skips(schemes, code, written.last_possible(schemes, typed))
  } by {
    before = spec_symbols_among(codes[..at])
    last_possible_as_written(recognizer, schemes, before)
    skipped_as_written(recognizer, schemes, code, recognizer.last_possible(before))
  }
}

proof fn skipped_as_written(recognizer: Recognizer, schemes: [Scheme], code: Int, typed: [Symbol]) {
  require recognizer.is_built_from(schemes)
  claim recognizer.a_candidate_skips(code, typed) == written.a_candidate_skips(schemes, code, typed)

  prove every index, each in recognizer.schemes {
    rules.can_win(recognizer.schemes, index, typed) == written.can_win(schemes, index, typed)
      and skips(each, code) == written.skips(schemes[index], code)
  } by {
    rules.can_win_as_written(recognizer.schemes, schemes, index, typed)
    chars_as_written(each, schemes[index], code)

    // A full-width form is also skipped for its plain character.
    if written.plain_form(code) is some(plain) { chars_as_written(each, schemes[index], plain) }
  }
}

proof fn chars_as_written(parsed: ParsedScheme, given: Scheme, code: Int) {
  require parsed.describes(given)
  claim has_in_a_separator(parsed, code) == written.has_in_a_separator(given, code)

  prove every at, pattern in parsed.patterns {
    (any separator in pattern.separators { separator.has_char(code) })
      == written.has_in_a_gap(given.groupings[at], code)
  } by {
    grouping.has_chars_as_written(pattern, given.groupings[at], code)
  }
}

proof fn outlook_as_written(
  recognizer: Recognizer,
  schemes: [Scheme],
  typed: [Symbol],
  reading: Reading,
) {
  require recognizer.is_built_from(schemes) and recognizer.is_right_about(typed, reading)
  claim written.has_right_outlook(schemes, typed, reading)

  prove every index in 0..schemes.size {
    rules.wins(recognizer.schemes, index, typed) == written.wins(schemes, index, typed)
  } by {
    rules.wins_as_written(recognizer.schemes, schemes, index, typed)
  }

  prove every index in 0..schemes.size {
    rules.can_win(recognizer.schemes, index, typed) == written.can_win(schemes, index, typed)
  } by {
    rules.can_win_as_written(recognizer.schemes, schemes, index, typed)
  }

  prove every symbol: Symbol {
    recognizer.has_future(typed + [symbol]) == written.has_future(schemes, typed + [symbol])
  }

  prove every name in reading.candidates {
    recognizer.place_of(name) == written.index_of(schemes, name)
  }
}

proof fn grouping_as_written(
  recognizer: Recognizer,
  schemes: [Scheme],
  typed: [Symbol],
  reading: Reading,
) {
  require recognizer.is_built_from(schemes) and recognizer.is_right_about(typed, reading)
  claim written.has_right_grouping(schemes, typed, reading)

  possible = recognizer.last_possible(typed)
  last_possible_as_written(recognizer, schemes, typed)
  prove every separator: Separator {
    recognizer.is_agreed(separator, possible) == written.is_agreed(schemes, separator, possible)
  } by {
    agreed_as_written(recognizer, schemes, separator, possible)
  }
}

proof fn agreed_as_written(
  recognizer: Recognizer,
  schemes: [Scheme],
  separator: Separator,
  typed: [Symbol],
) {
  require recognizer.is_built_from(schemes)
  claim recognizer.is_agreed(separator, typed) == written.is_agreed(schemes, separator, typed)

  prove every index, each in recognizer.schemes {
    every length in each.lengths {
      rules.leads_to_win(recognizer.schemes, index, typed, length)
          == written.can_win_at(schemes, index, typed, length)
        and is_placed(each.patterns, length, separator)
          == written.has_separator(schemes[index].groupings, length, separator)
    }
  } by {
    rules.leads_to_win_as_written(recognizer.schemes, schemes, index, typed, length)

    // The same schemes remain at each length, and they have the same separators there.
    grouping.placed_as_written(each.patterns, schemes[index].groupings, length, separator)
  }

  // A written scheme has the same lengths, though it may repeat them.
  prove every index, given in schemes {
    every length in given.lengths { recognizer.schemes[index].lengths.has(length) }
  }

  // Some scheme remains in both, or in neither.
  future_as_written(recognizer, schemes, typed)
}

proof fn last_possible_as_written(recognizer: Recognizer, schemes: [Scheme], typed: [Symbol]) {
  require recognizer.is_built_from(schemes)
  decreases typed.size
  claim recognizer.last_possible(typed) == written.last_possible(schemes, typed)

  future_as_written(recognizer, schemes, typed)
  if typed.size > 0 {
    last_possible_as_written(recognizer, schemes, typed[..typed.size - 1])
  }
}

proof fn future_as_written(recognizer: Recognizer, schemes: [Scheme], typed: [Symbol]) {
  require recognizer.is_built_from(schemes)
  claim recognizer.has_future(typed) == written.has_future(schemes, typed)

  prove every index in 0..schemes.size {
    rules.can_win(recognizer.schemes, index, typed) == written.can_win(schemes, index, typed)
  } by {
    rules.can_win_as_written(recognizer.schemes, schemes, index, typed)
  }
}

// Whether the named scheme wins the number. It's opaque so that the prover can pick a name by it.
spec fn is_winner(schemes: [Scheme], number: [Symbol], name: Text) -> Bool {
  opaque

  any index, scheme in schemes { scheme.name == name and written.wins(schemes, index, number) }
}

proof fn names_the_winner(schemes: [Scheme], number: [Symbol], reading: Reading, name: Text) {
  require schemes.size <= Size.max_items() and written.has_right_outlook(schemes, number, reading)
  claim (reading.winner == name) == is_winner(schemes, number, name)
}

proof fn winner_has_the_places(schemes: [Scheme], number: [Symbol], reading: Reading) {
  require schemes.size <= Size.max_items() and written.has_right_outlook(schemes, number, reading)
  require reading.status is :complete | :extendable
  claim any scheme in schemes {
    reading.winner == scheme.name and written.fits(scheme, number)
  }

  prove every index, scheme in schemes {
    if written.wins(schemes, index, number) { reading.winner == scheme.name }
  } by {
    names_the_winner(schemes, number, reading, scheme.name)
  }
}
