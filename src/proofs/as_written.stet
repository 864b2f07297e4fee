// Why a reading that's right for the parsed schemes is right for the written ones.

part of numbering

proof fn can_read_as_written(recognizer: Recognizer, schemes: [Scheme], text: Str) {
  require text.size <= Size.max_items()
  require recognizer.is_built_from(schemes)
  claim recognizer.can_read(text) == written.can_read(schemes, text)

  prove every char: Char {
    is_in_a_separator(recognizer.schemes, char) == any scheme in schemes {
      any pattern in scheme.groupings { written.has_in_a_gap(pattern, char) }
    }
  } by {
    prove every index, each in recognizer.schemes {
      every at, pattern in each.patterns {
        (any separator in pattern.separators { separator.has_char(char) })
          == written.has_in_a_gap(schemes[index].groupings[at], char)
      }
    } by {
      grouping.has_chars_as_written(pattern, schemes[index].groupings[at], char)
    }
  }
}

proof fn outlook_as_written(
  recognizer: Recognizer,
  schemes: [Scheme],
  typed: [Symbol],
  reading: Reading,
) {
  require recognizer.is_built_from(schemes) and recognizer.is_right_about(typed, reading)
  claim written.has_right_outlook(schemes, typed, reading)

  prove every index in 0..schemes.size {
    rules.wins(recognizer.schemes, index, typed) == written.wins(schemes, index, typed)
  } by {
    rules.wins_as_written(recognizer.schemes, schemes, index, typed)
  }

  prove every index in 0..schemes.size {
    rules.can_win(recognizer.schemes, index, typed) == written.can_win(schemes, index, typed)
  } by {
    rules.can_win_as_written(recognizer.schemes, schemes, index, typed)
  }

  prove every symbol: Symbol {
    recognizer.has_future(typed + [symbol]) == written.has_future(schemes, typed + [symbol])
  }

  prove every name in reading.candidates {
    recognizer.place_of(name) == written.place_of(schemes, name)
  }
}

proof fn grouping_as_written(
  recognizer: Recognizer,
  schemes: [Scheme],
  typed: [Symbol],
  reading: Reading,
) {
  require recognizer.is_built_from(schemes) and recognizer.is_right_about(typed, reading)
  claim written.has_right_grouping(schemes, typed, reading)

  possible = recognizer.last_possible(typed)
  last_possible_as_written(recognizer, schemes, typed)
  prove every separator: Separator {
    recognizer.is_agreed(separator, possible) == written.is_agreed(schemes, separator, possible)
  } by {
    agreed_as_written(recognizer, schemes, separator, possible)
  }
}

proof fn agreed_as_written(
  recognizer: Recognizer,
  schemes: [Scheme],
  separator: Separator,
  typed: [Symbol],
) {
  require recognizer.is_built_from(schemes)
  claim recognizer.is_agreed(separator, typed) == written.is_agreed(schemes, separator, typed)

  prove every index, each in recognizer.schemes {
    every length in each.lengths {
      rules.leads_to_win(recognizer.schemes, index, typed, length)
          == written.can_win_at(schemes, index, typed, length)
        and is_placed(each.patterns, length, separator)
          == written.has_separator(schemes[index].groupings, length, separator)
    }
  } by {
    rules.leads_to_win_as_written(recognizer.schemes, schemes, index, typed, length)

    // The same schemes remain at each length, and they have the same separators there.
    grouping.placed_as_written(each.patterns, schemes[index].groupings, length, separator)
  }
}

proof fn last_possible_as_written(recognizer: Recognizer, schemes: [Scheme], typed: [Symbol]) {
  require recognizer.is_built_from(schemes)
  decreases typed.size
  claim recognizer.last_possible(typed) == written.last_possible(schemes, typed)

  future_as_written(recognizer, schemes, typed)
  if typed.size > 0 {
    last_possible_as_written(recognizer, schemes, typed[..typed.size - 1])
  }
}

proof fn future_as_written(recognizer: Recognizer, schemes: [Scheme], typed: [Symbol]) {
  require recognizer.is_built_from(schemes)
  claim recognizer.has_future(typed) == written.has_future(schemes, typed)

  prove every index in 0..schemes.size {
    rules.can_win(recognizer.schemes, index, typed) == written.can_win(schemes, index, typed)
  } by {
    rules.can_win_as_written(recognizer.schemes, schemes, index, typed)
  }
}
