// Grouping patterns such as "@@ ### ###": their places, and putting their separators in a number.

must only panic explicitly

part proofs/grouping

import ./characters { char_of, spec_symbols_in, symbols_in }
import ./places { Place, allows_letters, are_in_place, spec_place_at }
import ./symbols { Symbol, kind_of }
import ./written

// A separator has no digit or letter in it, so it can't be mistaken for part of the number.
pub type SeparatorText = Text where symbols_in(it).is_empty()

fn has_letter(text: Str) -> Bool { symbols_in(text).any(symbol => kind_of(symbol) == :letter) }

// `after` is the number of digits and letters that come before it.
pub data Separator { after: Size, text: SeparatorText }

// `room` counts all of its places, although none are listed if they're all for digits.
pub type Pattern {
  pub readonly room: Size,
  pub readonly places: List<Place>,
  pub readonly separators: List<Separator>,
}
  claim are_left_to_right(@separators)

pub type PatternProblem = has_digit | no_final_digit | same_size | has_letter

PatternProblem is Shown {
  fn text(self) -> Text {
    match self {
      :has_digit => "has a digit where it should have #, @, * or a separator"
      :no_final_digit => "doesn't end with #, @ or *"
      :same_size => "has as many digits as another of its groupings"
      :has_letter => "has a letter, which can't be a separator"
    }
  }
}

// A # is a place for a digit, @ for a letter and * for either. Whatever comes before a place is a
// separator.
pub fn Pattern.parse(text: Str) -> Pattern fails PatternProblem {
  claim succeeds == written.is_pattern(text)
  claim if succeeds { result.describes(text) }

  hashes = text.replace("@", "#").replace("*", "#")
  var gaps = hashes.split('#').list()
  if gaps.any(gap => not gap.is_empty() and has_letter(gap)) { fail :has_letter }

  // A separator is only shown in front of a place, so one at the end would be silently lost.
  if not hashes.ends_with("#") { fail :no_final_digit }
  prove hashes.bytes == hashes.bytes[..hashes.size - 1] + ['#']
  _ = gaps.pop()

  var separators = List<Separator>()
  for after, gap in gaps {
    invariant every each in separators { each.after < after and written.is_in_pattern(text, each) }

    invariant every i in 0..after {
      written.gaps_in(text)[i].size == 0 or any each in separators { each.after == i }
    }

    invariant every i in 0..after { spec_symbols_in(written.gaps_in(text)[i]).size == 0 }

    if gap.is_empty() { continue }
    separators.push(Separator { after, text: SeparatorText.of(gap) else fail :has_digit })
  }

  Pattern { room: gaps.size, places: parse_places(text), separators }
}

fn parse_places(text: Str) -> List<Place> {
  claim are_places_of(result, text)
  claim allows_letters(result) == any place in result { place != :digit }

  marks = text.bytes.filter(byte => byte is '#' | '@' | '*')
  if marks.all(mark => mark == '#') { [] } else { marks.map(mark => place_for_mark(mark)) }
}

table place_for_mark(mark: u8) -> Place {
  '@'  => :letter
  '*'  => :either
  else => :digit
}

// A number takes the shortest pattern that has room for it.
fn pattern_for(patterns: [Pattern], length: Int) -> read Pattern? {
  pattern = try patterns.min_by(each => (each.room < length, each.room))
  if pattern.room >= length { pattern } else { none }
}

pub fn places_for(patterns: [Pattern], length: Int) -> [Place] {
  claim result == spec_places_for(patterns, length)

  pattern = pattern_for(patterns, length) else return []
  pattern.places
}

pub fn separators_for(patterns: [Pattern], length: Int) -> List<Separator> {
  claim are_left_to_right(result)
  claim if have_own_sizes(patterns) {
    every separator: Separator {
      result.has(separator) == is_placed(patterns, length, separator)
    }
  }

  pattern = pattern_for(patterns, length) else return []
  pattern.separators.filter(separator => separator.after < length)
}

// The separators that all of the layouts have, with the same text in the same place.
pub fn common_to(layouts: [List<Separator>]) -> List<Separator> {
  claim if every layout in layouts { are_left_to_right(layout) } {
    are_left_to_right(result) and every separator: Separator {
      result.has(separator)
        == (layouts.size > 0 and every layout in layouts { layout.has(separator) })
    }
  }

  first = layouts.first() else return []
  first.filter(
    separator => layouts.all(layout => separator_at(layout, separator.after) == separator)
  )
}

// The separator that comes after this many symbols, in a list that runs from left to right.
fn separator_at(separators: [Separator], after: Int) -> read Separator? {
  claim if result is some(found) { found.after == after and separators.has(found) }
  claim if are_left_to_right(separators) {
    every each in separators {
      if each.after == after { result == each }
    }
  }

  found = try separators.get(separators.partition_point(each => each.after < after))
  if found.after == after { found } else { none }
}

// A separator appears with the symbol that follows it, so a backspace always removes a symbol.
pub fn group(symbols: [Symbol], separators: [Separator]) -> Text {
  claim spec_symbols_in(result) == symbols
  claim if are_left_to_right(separators) { result.bytes == written.grouped(symbols, separators) }
  claim every code in utf8_chars(result) {
    code is '0'..='9' | 'A'..='Z' or any separator in separators { separator.has_char(code) }
  }

  var text = ""
  for at, symbol in symbols {
    invariant spec_symbols_in(text) == symbols[..at]

    proof one_in_each_place(separators, at)
    if separator_at(separators, at) is some(separator) { text.add(separator.text) }
    text.push(char_of(symbol))
  }

  text
}

// The claims above are written in terms of these definitions, which are never compiled.

// Whether this is the pattern that the text stands for.
pub spec fn Pattern.describes(self, text: [u8]) -> Bool {
  @room == written.room_in(text)
    and are_places_of(@places, text)
    and (every separator: Separator {
      @separators.has(separator) == written.is_in_pattern(text, separator)
    })
    and every at in 0..written.room_in(text) {
      written.gaps_in(text)[at].size == 0 or any separator in @separators { separator.after == at }
    }
}

spec fn are_places_of(places: [Place], text: [u8]) -> Bool {
  marks = written.marks_in(text)
  places.size <= marks.size
    and every at, mark in marks { spec_place_at(places, at) == place_for_mark(mark) }
}

// What places_for works out.
pub spec fn spec_places_for(patterns: [Pattern], length: Int) -> [Place] {
  opaque

  at = patterns.find_where(each => is_chosen(patterns, length, each)) else return []
  patterns[at].places
}

spec fn is_chosen(patterns: [Pattern], length: Int, pattern: Pattern) -> Bool {
  pattern.room >= length and every other in patterns {
    if other.room >= length { pattern.room <= other.room }
  }
}

pub spec fn Separator.has_char(self, code: Int) -> Bool { utf8_chars(@text).has(code) }

// Whether a number of this length has the separator.
pub spec fn is_placed(patterns: [Pattern], length: Int, separator: Separator) -> Bool {
  separator.after < length and any pattern in patterns {
    is_chosen(patterns, length, pattern) and pattern.separators.has(separator)
  }
}

pub spec fn have_own_sizes(patterns: [Pattern]) -> Bool {
  every j in 0..patterns.size {
    every i in 0..j { patterns[i].room != patterns[j].room }
  }
}

// No two are in the same place, either.
pub spec fn are_left_to_right(separators: [Separator]) -> Bool {
  every j in 0..separators.size {
    every i in 0..j { separators[i].after < separators[j].after }
  }
}
