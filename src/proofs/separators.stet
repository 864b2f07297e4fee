// Why the agreed separators can only grow as a number is typed.

part of numbering

// Whether these are the separators of a remaining scheme, at a length that it can still have.
spec fn Recognizer.is_remaining_layout(self, layout: [Separator], typed: [Symbol]) -> Bool {
  any index, each in @schemes {
    any length in each.lengths {
      rules.leads_to_win(@schemes, index, typed, length) and every separator: Separator {
        layout.has(separator) == is_placed(each.patterns, length, separator)
      }
    }
  }
}

proof fn stays_agreed(
  recognizer: Recognizer,
  separator: Separator,
  typed: [Symbol],
  longer: [Symbol],
) {
  require typed.is_prefix_of(longer)
  decreases longer.size
  claim if recognizer.is_agreed(separator, recognizer.last_possible(typed)) {
    recognizer.is_agreed(separator, recognizer.last_possible(longer))
  }

  if recognizer.has_future(longer) {
    prove every index, each in recognizer.schemes {
      every length in each.lengths {
        if rules.leads_to_win(recognizer.schemes, index, longer, length) {
          rules.leads_to_win(recognizer.schemes, index, typed, length)
        }
      }
    } by {
      rules.led_to_win_earlier(recognizer.schemes, index, typed, longer, length)
    }
  } else if typed.size < longer.size {
    stays_agreed(recognizer, separator, typed, longer[..longer.size - 1])
  }
}
