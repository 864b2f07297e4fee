// Why candidates only drop out as a number is typed, and what that says about the symbols that can
// come next and about the first wrong one.

part of numbering

// A scheme that can win could at each earlier point. So the number had a future there, and that
// scheme's separators were skipped there.
proof fn could_win_earlier(recognizer: Recognizer, typed: [Symbol], longer: [Symbol]) {
  require typed.is_prefix_of(longer)
  claim every index in 0..recognizer.schemes.size {
    if rules.can_win(recognizer.schemes, index, longer) {
      rules.can_win(recognizer.schemes, index, typed)
    }
  } by {
    rules.can_win_earlier(recognizer.schemes, index, typed, longer)
  }
}

proof fn future_is_now_or_later(recognizer: Recognizer, typed: [Symbol]) {
  claim recognizer.has_future(typed)
    == ((any index in 0..recognizer.schemes.size { rules.wins(recognizer.schemes, index, typed) })
      or any symbol: Symbol { recognizer.has_future(typed + [symbol]) })

  // It's true of each scheme by itself.
  prove every index in 0..recognizer.schemes.size {
    rules.can_win(recognizer.schemes, index, typed)
      == (rules.wins(recognizer.schemes, index, typed)
        or any symbol: Symbol { rules.can_win(recognizer.schemes, index, typed + [symbol]) })
  } by {
    rules.wins_now_or_later(recognizer.schemes, index, typed)
  }
}

proof fn something_is_next(
  recognizer: Recognizer,
  typed: [Symbol],
  digits: [Digit],
  letters: [Char],
) {
  require every digit: Digit { digits.has(digit) == recognizer.has_future(typed + [digit]) }
  require every char: Char { letters.has(char) == recognizer.is_next_letter(char, typed) }
  claim (digits.size > 0 or letters.size > 0)
    == any symbol: Symbol { recognizer.has_future(typed + [symbol]) }

  prove every symbol: Symbol {
    if recognizer.has_future(typed + [symbol]) {
      if symbol < 10 { digits.has(Digit(symbol)) } else { letters.has(Char(char_of(symbol))) }
    }
  }
}

proof fn no_letter_has_a_future(recognizer: Recognizer, typed: [Symbol]) {
  require not recognizer.allows_letters
  claim every symbol: Symbol {
    if recognizer.has_future(typed + [symbol]) { symbol < 10 }
  }

  prove every symbol: Symbol {
    every index, each in recognizer.schemes {
      every length in each.lengths {
        if rules.leads_to_win(recognizer.schemes, index, typed + [symbol], length) {
          (typed + [symbol])[typed.size] < 10
        }
      }
    }
  } by {
    rules.winning_start_fits(recognizer.schemes, index, typed + [symbol], length)
  }
}

proof fn first_wrong_symbol(recognizer: Recognizer, typed: [Symbol], size: Size) {
  require size <= typed.size and (size == 0 or recognizer.has_future(typed[..size]))
  require size == typed.size or not recognizer.has_future(typed[..size + 1])
  decreases typed.size
  claim recognizer.last_possible(typed) == typed[..size]

  if size < typed.size {
    could_win_earlier(recognizer, typed[..size + 1], typed)
    first_wrong_symbol(recognizer, typed[..typed.size - 1], size)
  }
}

proof fn last_possible_of_a_start(recognizer: Recognizer, typed: [Symbol], longer: [Symbol]) {
  require typed.is_prefix_of(longer)
  decreases longer.size
  claim recognizer.last_possible(typed)
    == longer[..min(typed.size, recognizer.last_possible(longer).size)]

  could_win_earlier(recognizer, typed, longer)
  if typed.size < longer.size {
    last_possible_of_a_start(recognizer, typed, longer[..longer.size - 1])
  }
}

proof fn has_its_first(names: [Text]) {
  claim if names.size > 0 { names.has(names[0]) }
}

// Names that are in order have no repeats.
proof fn one_name_is_left(recognizer: Recognizer, names: [Text], name: Text) {
  require recognizer.are_in_order(names)
  claim (names.size == 1 and names[0] == name)
    == every other: Text { names.has(other) == (other == name) }

  if every other: Text { names.has(other) == (other == name) } {
    prove names.has(name)
    prove every each in names { each == name }
  }
}
