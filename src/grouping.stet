// Grouping patterns such as "#### ###### #####", and putting their separators between digits.

must only panic explicitly

import ./digits { Digit, char_of, digits_of }

// A separator has no digit in it, so it can't be mistaken for part of the number.
pub type SeparatorText = Text where not it.bytes.any(byte => byte is '0'..='9')

// `after` is the number of digits that come before it.
pub data Separator { after: Size, text: SeparatorText }

pub data Pattern { digit_count: Size, separators: List<Separator> }

pub type PatternProblem = has_digit | no_final_digit | same_size

PatternProblem is Shown {
  fn text(self) -> Text {
    match self {
      :has_digit => "has a digit where it should have # or a separator"
      :no_final_digit => "doesn't end with #"
      :same_size => "has as many digits as another of its groupings"
    }
  }
}

// Each # stands for a digit, and whatever comes before a # is a separator.
pub fn Pattern.parse(text: Str) -> Pattern fails PatternProblem {
  // A separator is only shown in front of a digit, so one at the end would be silently lost.
  body = text.strip_suffix("#") else fail :no_final_digit
  gaps = body.split('#').list()

  var separators = List<Separator>()
  for after, gap in gaps {
    if gap.is_empty() { continue }
    separators.push(Separator { after, text: SeparatorText.of(gap) else fail :has_digit })
  }

  Pattern { digit_count: gaps.size, separators }
}

// A number is grouped by the shortest pattern that has room for it.
pub fn separators_for(patterns: [Pattern], length: Int) -> List<Separator> {
  roomy = patterns.filter(each => each.digit_count >= length)
  pattern = roomy.min_by(each => each.digit_count) else return []
  pattern.separators.filter(separator => separator.after < length)
}

// The separators that all of the layouts have, with the same text in the same place.
pub fn common_to(layouts: [List<Separator>]) -> List<Separator> {
  claim every separator: Separator {
    result.has(separator)
      == (layouts.size > 0 and every layout in layouts { layout.has(separator) })
  }

  first = layouts.first() else return []
  first.filter(separator => layouts.all(layout => layout.has(separator)))
}

// A separator appears with the digit that follows it, so a backspace always removes a digit.
pub fn group(digits: [Digit], separators: [Separator]) -> Text {
  claim digits_of(result) == digits

  var text = ""
  for at, digit in digits {
    invariant digits_of(text) == digits[..at]

    if separators.first_where(each => each.after == at) is some(separator) {
      text.add(separator.text)
    }

    text.push(char_of(digit))
  }

  text
}
