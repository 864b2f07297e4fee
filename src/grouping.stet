// Grouping patterns such as "#### ###### #####", and putting their separators between digits.

must only panic explicitly

part proofs/grouping

import ./symbols { Symbol, char_of, kind_of, symbols_in, symbols_of }
import ./written

// A separator has no digit or letter in it, so it can't be mistaken for part of the number.
pub type SeparatorText = Text where symbols_in(it).is_empty()

fn has_letter(text: Str) -> Bool { symbols_in(text).any(symbol => kind_of(symbol) == :letter) }

// `after` is the number of digits and letters that come before it.
pub data Separator { after: Size, text: SeparatorText }

pub type Pattern { pub readonly digit_count: Size, pub readonly separators: List<Separator> }
  claim are_left_to_right(@separators)

pub type PatternProblem = has_digit | no_final_digit | same_size | has_letter

PatternProblem is Shown {
  fn text(self) -> Text {
    match self {
      :has_digit => "has a digit where it should have # or a separator"
      :no_final_digit => "doesn't end with #"
      :same_size => "has as many digits as another of its groupings"
      :has_letter => "has a letter, which can't be a separator"
    }
  }
}

// Each # stands for a digit, and whatever comes before a # is a separator.
pub fn Pattern.parse(text: Str) -> Pattern fails PatternProblem {
  claim succeeds == written.is_pattern(text)
  claim if succeeds { result.describes(text) }

  if has_letter(text) { fail :has_letter }

  // A separator is only shown in front of a digit, so one at the end would be silently lost.
  body = text.strip_suffix("#") else fail :no_final_digit
  gaps = body.split('#').list()

  var separators = List<Separator>()
  for after, gap in gaps {
    invariant every each in separators { each.after < after and written.is_in_pattern(text, each) }

    invariant every i in 0..after {
      text.parts('#')[i].size == 0 or any each in separators { each.after == i }
    }

    invariant every i in 0..after { symbols_of(text.parts('#')[i]).size == 0 }

    if gap.is_empty() { continue }
    separators.push(Separator { after, text: SeparatorText.of(gap) else fail :has_digit })
  }

  Pattern { digit_count: gaps.size, separators }
}

// A number is grouped by the shortest pattern that has room for it.
pub fn separators_for(patterns: [Pattern], length: Int) -> List<Separator> {
  claim are_left_to_right(result)
  claim if have_own_sizes(patterns) {
    every separator: Separator {
      result.has(separator) == is_placed(patterns, length, separator)
    }
  }

  roomy = patterns.filter(each => each.digit_count >= length)
  pattern = roomy.min_by(each => each.digit_count) else return []
  pattern.separators.filter(separator => separator.after < length)
}

// The separators that all of the layouts have, with the same text in the same place.
pub fn common_to(layouts: [List<Separator>]) -> List<Separator> {
  claim if every layout in layouts { are_left_to_right(layout) } {
    are_left_to_right(result) and every separator: Separator {
      result.has(separator)
        == (layouts.size > 0 and every layout in layouts { layout.has(separator) })
    }
  }

  first = layouts.first() else return []
  first.filter(
    separator => layouts.all(layout => separator_at(layout, separator.after) == separator)
  )
}

// The separator that comes after this many symbols, in a list that runs from left to right.
fn separator_at(separators: [Separator], after: Int) -> read Separator? {
  claim if result is some(found) { found.after == after and separators.has(found) }
  claim if are_left_to_right(separators) {
    every each in separators {
      if each.after == after { result == each }
    }
  }

  found = try separators.get(separators.partition_point(each => each.after < after))
  if found.after == after { found } else { none }
}

// A separator appears with the symbol that follows it, so a backspace always removes a symbol.
pub fn group(symbols: [Symbol], separators: [Separator]) -> Text {
  claim symbols_of(result) == symbols
  claim if are_left_to_right(separators) { result.bytes == written.grouped(symbols, separators) }
  claim every char in result.chars {
    char is '0'..='9' | 'A'..='Z' or any separator in separators { separator.has_char(char) }
  }

  var text = ""
  for at, symbol in symbols {
    invariant symbols_of(text) == symbols[..at]

    proof one_in_each_place(separators, at)
    if separator_at(separators, at) is some(separator) { text.add(separator.text) }
    text.push(char_of(symbol))
  }

  text
}

// The claims above are written in terms of these definitions, which are never compiled.

// Whether this is the pattern that the text stands for.
pub spec fn Pattern.describes(self, text: [u8]) -> Bool {
  @digit_count == written.room_in(text)
    and (every separator: Separator {
      @separators.has(separator) == written.is_in_pattern(text, separator)
    })
    and every at in 0..written.room_in(text) {
      text.parts('#')[at].size == 0 or any separator in @separators { separator.after == at }
    }
}

pub spec fn Separator.has_char(self, char: Char) -> Bool {
  any each in @text.chars { each == char }
}

// Whether a number of this length has the separator.
pub spec fn is_placed(patterns: [Pattern], length: Int, separator: Separator) -> Bool {
  separator.after < length and any pattern in patterns {
    pattern.digit_count >= length
      and (every other in patterns {
        if other.digit_count >= length { pattern.digit_count <= other.digit_count }
      })
      and pattern.separators.has(separator)
  }
}

pub spec fn have_own_sizes(patterns: [Pattern]) -> Bool {
  every j in 0..patterns.size {
    every i in 0..j { patterns[i].digit_count != patterns[j].digit_count }
  }
}

// No two are in the same place, either.
pub spec fn are_left_to_right(separators: [Separator]) -> Bool {
  every j in 0..separators.size {
    every i in 0..j { separators[i].after < separators[j].after }
  }
}
