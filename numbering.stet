// Identifies which numbering scheme a partly typed identifier belongs to. Build a Recognizer from
// your schemes once, and give it the whole text of the field after each keystroke.
//
// A number's prefix and length decide its scheme: of the ranges that it's in, the narrowest wins.
// The number is valid if it also has that scheme's check digits.

pub module

must only panic explicitly

import ./src/check
import ./src/digits { digits_in, text_of }
import ./src/grouping
import ./src/lists { distinct }
import ./src/prefix
import ./src/scheme { ParsedScheme }
import ./src/tree { Tree }

pub type SeparatorText = grouping.SeparatorText

pub type Scheme = scheme.Scheme
pub type Check = check.Check
pub type Direction = check.Direction
pub type Ending = check.Ending
pub type Digit = digits.Digit
pub type Separator = grouping.Separator

pub type InvalidScheme = scheme.InvalidScheme
pub type Problem = scheme.Problem
pub type Tie = scheme.Tie
pub type PrefixProblem = prefix.PrefixProblem
pub type PatternProblem = grouping.PatternProblem
pub type CheckProblem = check.CheckProblem

pub type Status =
  | impossible  // No valid number starts like this.
  | incomplete  // It isn't valid, but more digits can make it so.
  | complete    // It's valid, and no longer number starts like this.
  | extendable  // It's valid, and so is some longer number that starts like this.

// What's known about the text that's been typed so far.
pub data Reading {
  status: Status,
  // The digits of the text, without separators.
  digits: Text,
  // The scheme of the number as it stands, if that's valid.
  winner: Text?,
  // The schemes that win some valid number that starts like this, in the order they were given.
  candidates: List<Text>,
  // The digits that some valid number has next, in rising order.
  next_digits: List<Digit>,
  // The separators that all the candidates agree on, including those that are still ahead.
  separators: List<Separator>,
  // The text to show in the field: the digits, with those separators between them.
  grouped: Text,
}

// The scheme that wins however the number is finished, if only one is left.
pub fn Reading.certain(self) -> Text? {
  if @candidates.size == 1 { @candidates[0] } else { none }
}

// There's a tree for each length that a scheme has.
pub type Recognizer { schemes: List<ParsedScheme>, trees: List<Tree>, skipped: Set<Char> }
  claim every tree in @trees { tree.describes(@schemes) }

pub fn Recognizer.new(schemes: [Scheme]) -> Recognizer fails InvalidScheme {
  parsed = scheme.parse_all(schemes)
  lengths = distinct(parsed.flat_map(each => each.lengths))
  trees = lengths.map(length => Tree.new(parsed, length))
  Recognizer { schemes: parsed, trees, skipped: separator_chars(parsed) }
}

fn separator_chars(schemes: [ParsedScheme]) -> Set<Char> {
  var chars = Set<Char>.of([' ', '-'])
  for each in schemes {
    for pattern in each.patterns {
      for separator in pattern.separators { chars.extend(separator.text.char_list()) }
    }
  }

  chars
}

// Reads the whole text of a field. Spaces, hyphens and the separators of any scheme are skipped,
// wherever they are. Any other character that isn't a digit makes the text impossible.
pub fn Recognizer.read(self, text: Str) -> Reading {
  typed = digits_in(text)
  if not text.chars.all(char => char is '0'..='9' or @skipped.has(char)) {
    return Reading {
      status: :impossible,
      digits: text_of(typed),
      winner: none,
      candidates: [],
      next_digits: [],
      separators: [],
      grouped: text,
    }
  }

  winner = @winner_of(typed)
  next_digits = @digits_after(typed)
  status = status_of(winner is not none, not next_digits.is_empty())

  // After a wrong digit, the field keeps the grouping that it had before.
  possible = if status == :impossible { @possible_start(typed) } else { typed[..] }
  separators = @agreed_separators(possible)

  Reading {
    status,
    digits: text_of(typed),
    winner,
    candidates: @candidates_for(typed),
    next_digits,
    separators,
    grouped: grouping.group(typed, separators),
  }
}

table status_of(is_valid: Bool, can_go_on: Bool) -> Status {
  false | false => :impossible
  false | true  => :incomplete
  true  | false => :complete
  true  | true  => :extendable
}

fn Recognizer.winner_of(self, number: [Digit]) -> Text? {
  tree = try @trees.first_where(each => each.length == number.size)
  @schemes[try tree.winners(@schemes, number).first()].name
}

fn Recognizer.is_possible(self, typed: [Digit]) -> Bool {
  @trees.any(tree => not tree.winners(@schemes, typed).is_empty())
}

fn Recognizer.digits_after(self, typed: [Digit]) -> List<Digit> {
  var next_digits = List<Digit>(), longer = typed + [0]
  for digit in 0..10 {
    longer[typed.size] = digit
    if @is_possible(longer) { next_digits.push(digit) }
  }

  next_digits
}

fn Recognizer.candidates_for(self, typed: [Digit]) -> List<Text> {
  indexes = distinct(@trees.flat_map(tree => tree.winners(@schemes, typed)))
  indexes.map(index => @schemes[index].name)
}

// The digits before the first one that made the input impossible.
fn Recognizer.possible_start(self, typed: [Digit]) -> [Digit] {
  var size: Size = 0
  while size < typed.size and @is_possible(typed[..size + 1]) { size += 1 }
  typed[..size]
}

fn Recognizer.agreed_separators(self, typed: [Digit]) -> List<Separator> {
  var layouts = List<List<Separator>>()
  for tree in @trees {
    for index in tree.winners(@schemes, typed) {
      layouts.push(grouping.separators_for(@schemes[index].patterns, tree.length))
    }
  }

  grouping.common_to(layouts)
}
