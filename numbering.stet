// Identifies which numbering scheme a partly typed identifier belongs to. Build a Recognizer from
// your schemes once, and give it the whole text of the field after each keystroke.
//
// A number's prefix and length decide its scheme: of the ranges that it's in, the narrowest wins.
// The number is valid if it also fits that scheme's places, has its check digits and isn't excluded
// by it.

pub module

must not panic

part src/recognizer/outlook, src/recognizer/stray, src/recognizer/definitions
part src/proofs/promises, src/proofs/as_written, src/proofs/outlook, src/proofs/separators
part src/proofs/stray, src/proofs/case_and_width, src/proofs/excluded

import ./src/characters {
  char_of, is_always_skipped, reads_as_symbol, spec_symbols_among, spec_symbols_in, symbols_in,
  text_of, with_full_width,
}
import ./src/check
import ./src/forest { Forest }
import ./src/grouping { are_left_to_right, have_own_sizes, is_placed }
import ./src/lists { distinct, is_rising }
import ./src/prefix
import ./src/rules
import ./src/scheme { ParsedScheme, are_parsed_from, have_own_names }
import ./src/symbols { Kind, kind_of }
import ./src/written

pub type Scheme = scheme.Scheme
pub type Check = check.Check
pub type Direction = check.Direction
pub type Ending = check.Ending
pub type Digit = symbols.Digit
pub type Symbol = symbols.Symbol
pub type Separator = grouping.Separator
pub type SeparatorText = grouping.SeparatorText

pub type InvalidScheme = scheme.InvalidScheme
pub type Problem = scheme.Problem
pub type Tie = scheme.Tie
pub type PrefixProblem = prefix.PrefixProblem
pub type PatternProblem = grouping.PatternProblem
pub type CheckProblem = check.CheckProblem

pub type Status =
  | impossible  // No valid number starts like this.
  | incomplete  // It isn't valid, but more characters can make it so.
  | complete    // It's valid, and no longer number starts like this.
  | extendable  // It's valid, and so is some longer number that starts like this.

// What's known about the text that's been typed so far.
pub data Reading {
  status: Status,
  // The digits and letters of the text, as plain 0 to 9 and A to Z, without separators.
  digits: Text,
  // The scheme of the number as it stands, if that's valid.
  winner: Text?,
  // The schemes that win some valid number that starts like this, in the order they were given.
  candidates: List<Text>,
  // The digits that some valid number has next, in rising order.
  next_digits: List<Digit>,
  // The letters that some valid number has next, as capitals, in alphabetical order.
  next_letters: List<Char> = [],
  // The separators that all the candidates agree on, including those that are still ahead. After
  // a digit or a letter that makes the text impossible, they stay as they were before it.
  separators: List<Separator>,
  // The text to show in the field: `digits`, with those separators between them. A text with a
  // stray character is left as it was typed.
  grouped: Text,
}

// The scheme that wins however the number is finished, if only one is left.
pub fn Reading.certain(self) -> Text? {
  if @candidates.size == 1 { @candidates[0] } else { none }
}

// There's a forest for each length that a scheme has.
pub type Recognizer {
  schemes: List<ParsedScheme>,
  forests: List<Forest>,
  // For each scheme, the characters that are skipped while it's a candidate.
  separator_chars: List<Set<Char>>,
  // Whether any of the schemes allows a letter. It's stored for speed: see `letters_after`.
  allows_letters: Bool,
}
  claim @allows_letters == any each in @schemes { each.allows_letters }
  claim every forest in @forests { forest.describes(@schemes) }
  claim every each in @schemes {
    every length in each.lengths {
      any forest in @forests { forest.length == length }
    }
  }
  claim have_own_names(@schemes)
  claim every each in @schemes { have_own_sizes(each.patterns) }
  claim @separator_chars.size == @schemes.size and every index, chars in @separator_chars {
    every char: Char { chars.has(char) == skips(@schemes[index], Int(char)) }
  }

pub fn Recognizer.new(schemes: [Scheme]) -> Recognizer fails InvalidScheme {
  claim terminates
  claim succeeds == written.are_acceptable(schemes)
  claim if succeeds { result.is_built_from(schemes) }

  parsed = scheme.parse_all(schemes)
  proof rules.ties_as_written(parsed, schemes)
  lengths = distinct(parsed.flat_map(each => each.lengths))

  prove every each in parsed {
    every length in each.lengths { lengths.has(length) }
  }

  var forests = List<Forest>()
  for at, length in lengths {
    invariant every i in 0..at { not rules.has_tie(parsed, lengths[i]) }

    forests.push(Forest.new(parsed, length))
  }

  Recognizer {
    schemes: parsed,
    forests,
    separator_chars: parsed.map(each => separator_chars(each)),
    allows_letters: parsed.any(each => each.allows_letters),
  }
}

// Reads the whole text of a field. White space, dashes and invisible marks are skipped wherever
// they are, and a scheme's separators wherever it's still a candidate. Any other character but a
// digit or a letter makes the text impossible. Small letters are read as capitals, and full-width
// characters as the plain ones.
pub fn Recognizer.read(self, text: Str) -> Reading {
  spec number = spec_symbols_in(text)

  claim terminates
  claim spec_symbols_in(result.grouped) == number and spec_symbols_in(result.digits) == number
  claim result.digits.bytes == written.grouped(number, [])
  claim every byte in result.digits.bytes { byte is '0'..='9' | 'A'..='Z' }
  claim @can_read(result.grouped) == @can_read(text)
  claim if @can_read(text) {
    @is_right_about(number, result)
  } else {
    result.status == :impossible
      and result.winner is none
      and result.candidates == []
      and result.next_digits == []
      and result.next_letters == []
      and result.separators == []
      and result.grouped == text
  }

  outlook = @outlook_for(symbols_in(text))
  if @has_stray(text, outlook) { left_as_typed(text, outlook.typed) } else { @reading_of(outlook) }
}

// The reading of a text that has no stray character.
fn Recognizer.reading_of(self, take outlook: Outlook) -> Reading {
  proved require outlook.possible() == @last_possible(outlook.typed)
  claim @can_read(result.grouped)

  separators = @agreed_separators(outlook.possible())
  grouped = grouping.group(outlook.typed, separators)
  proof grouped_can_be_read(self, separators, grouped)

  Reading {
    status: outlook.status,
    digits: text_of(outlook.typed),
    winner: outlook.winner,
    candidates: @candidates_for(outlook.typed),
    next_digits: outlook.next_digits,
    next_letters: outlook.next_letters,
    separators,
    grouped,
  }
}

// The reading of a text that has a stray character.
fn left_as_typed(text: Str, typed: [Symbol]) -> Reading {
  Reading {
    status: :impossible,
    digits: text_of(typed),
    winner: none,
    candidates: [],
    next_digits: [],
    next_letters: [],
    separators: [],
    grouped: text,
  }
}
