// Why the agreed separators can only grow as a number is typed, and what can come next.

part of numbering

// Whether these are the separators of a remaining scheme, at a length that it can still have.
spec fn Recognizer.is_remaining_layout(self, layout: [Separator], typed: [Symbol]) -> Bool {
  any index, each in @schemes {
    any length in each.lengths {
      rules.leads_to_win(@schemes, index, typed, length) and every separator: Separator {
        layout.has(separator) == is_placed(each.patterns, length, separator)
      }
    }
  }
}

proof fn future_is_now_or_later(recognizer: Recognizer, typed: [Symbol]) {
  claim recognizer.has_future(typed)
    == ((any index in 0..recognizer.schemes.size { rules.wins(recognizer.schemes, index, typed) })
      or any symbol: Symbol { recognizer.has_future(typed + [symbol]) })

  // It's true of each scheme by itself.
  prove every index in 0..recognizer.schemes.size {
    rules.can_win(recognizer.schemes, index, typed)
      == (rules.wins(recognizer.schemes, index, typed)
        or any symbol: Symbol { rules.can_win(recognizer.schemes, index, typed + [symbol]) })
  } by {
    rules.wins_now_or_later(recognizer.schemes, index, typed)
  }
}

proof fn something_is_next(
  recognizer: Recognizer,
  typed: [Symbol],
  digits: [Digit],
  letters: [Char],
) {
  require every digit: Digit { digits.has(digit) == recognizer.has_future(typed + [digit]) }
  require every char: Char { letters.has(char) == recognizer.is_next_letter(char, typed) }
  claim (digits.size > 0 or letters.size > 0)
    == any symbol: Symbol { recognizer.has_future(typed + [symbol]) }

  prove every symbol: Symbol {
    if recognizer.has_future(typed + [symbol]) {
      if symbol < 10 { digits.has(Digit(symbol)) } else { letters.has(Char(char_of(symbol))) }
    }
  }
}

proof fn no_letter_has_a_future(recognizer: Recognizer, typed: [Symbol]) {
  require not recognizer.has_letters
  claim every symbol: Symbol {
    if recognizer.has_future(typed + [symbol]) { symbol < 10 }
  }

  prove every symbol: Symbol {
    every index, each in recognizer.schemes {
      every length in each.lengths {
        if rules.leads_to_win(recognizer.schemes, index, typed + [symbol], length) {
          (typed + [symbol])[typed.size] < 10
        }
      }
    }
  } by {
    rules.winning_start_fits(recognizer.schemes, index, typed + [symbol], length)
  }
}

proof fn had_future_earlier(recognizer: Recognizer, typed: [Symbol], longer: [Symbol]) {
  require typed.is_prefix_of(longer)
  claim if recognizer.has_future(longer) { recognizer.has_future(typed) }

  prove every index in 0..recognizer.schemes.size {
    if rules.can_win(recognizer.schemes, index, longer) {
      rules.can_win(recognizer.schemes, index, typed)
    }
  } by {
    rules.can_win_earlier(recognizer.schemes, index, typed, longer)
  }
}

proof fn first_wrong_symbol(recognizer: Recognizer, typed: [Symbol], size: Size) {
  require size <= typed.size and (size == 0 or recognizer.has_future(typed[..size]))
  require size == typed.size or not recognizer.has_future(typed[..size + 1])
  decreases typed.size
  claim recognizer.last_possible(typed) == typed[..size]

  if size < typed.size {
    had_future_earlier(recognizer, typed[..size + 1], typed)
    first_wrong_symbol(recognizer, typed[..typed.size - 1], size)
  }
}

proof fn stays_agreed(
  recognizer: Recognizer,
  separator: Separator,
  typed: [Symbol],
  longer: [Symbol],
) {
  require typed.is_prefix_of(longer)
  decreases longer.size
  claim if recognizer.is_agreed(separator, recognizer.last_possible(typed)) {
    recognizer.is_agreed(separator, recognizer.last_possible(longer))
  }

  if recognizer.has_future(longer) {
    prove every index, each in recognizer.schemes {
      every length in each.lengths {
        if rules.leads_to_win(recognizer.schemes, index, longer, length) {
          rules.leads_to_win(recognizer.schemes, index, typed, length)
        }
      }
    } by {
      rules.led_to_win_earlier(recognizer.schemes, index, typed, longer, length)
    }
  } else if typed.size < longer.size {
    stays_agreed(recognizer, separator, typed, longer[..longer.size - 1])
  }
}
