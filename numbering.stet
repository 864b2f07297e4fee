// Identifies which numbering scheme a partly typed identifier belongs to. Build a Recognizer from
// your schemes once, and give it the whole text of the field after each keystroke.
//
// A number's prefix and length decide its scheme: of the ranges that it's in, the narrowest wins.
// The number is valid if it also has that scheme's check digits.

pub module

must only panic explicitly

import ./src/check
import ./src/digits { digits_in, text_of }
import ./src/prefix
import ./src/scheme { ParsedScheme }
import ./src/tree { Tree }

pub type Scheme = scheme.Scheme
pub type Check = check.Check
pub type Direction = check.Direction
pub type Ending = check.Ending
pub type Digit = digits.Digit

pub type InvalidScheme = scheme.InvalidScheme
pub type Problem = scheme.Problem
pub type Tie = scheme.Tie
pub type PrefixProblem = prefix.PrefixProblem
pub type CheckProblem = check.CheckProblem

pub type Status =
  | impossible  // No valid number starts like this.
  | incomplete  // It isn't valid, but more digits can make it so.
  | complete    // It's valid, and no longer number starts like this.
  | extendable  // It's valid, and so is some longer number that starts like this.

// What's known about the text that's been typed so far.
pub data Reading {
  status: Status,
  // The digits of the text, without separators.
  digits: Text,
  // The scheme of the number as it stands, if that's valid.
  winner: Text?,
  // The schemes that win some valid number that starts like this, in the order they were given.
  candidates: List<Text>,
  // The digits that some valid number has next, in rising order.
  next_digits: List<Digit>,
}

// The scheme that wins however the number is finished, if only one is left.
pub fn Reading.certain(self) -> Text? {
  if @candidates.size == 1 { @candidates[0] } else { none }
}

// There's a tree for each length that a scheme has.
pub type Recognizer { schemes: List<ParsedScheme>, trees: List<Tree> }

pub fn Recognizer.new(schemes: [Scheme]) -> Recognizer fails InvalidScheme {
  parsed = scheme.parse_all(schemes)
  var lengths = parsed.flat_map(each => each.lengths)
  lengths.sort()
  lengths.dedup()

  trees = lengths.map(length => Tree.new(parsed, length))
  Recognizer { schemes: parsed, trees }
}

// Reads the whole text of a field. Spaces and hyphens are skipped, and any other character that
// isn't a digit makes the text impossible.
pub fn Recognizer.read(self, text: Str) -> Reading {
  typed = digits_in(text)
  if not text.chars.all(char => char is '0'..='9' | ' ' | '-') {
    return Reading {
      status: :impossible,
      digits: text_of(typed),
      winner: none,
      candidates: [],
      next_digits: [],
    }
  }

  winner = @winner_of(typed)
  next_digits = all_digits.filter(digit => @is_possible(typed + [digit]))
  Reading {
    status: status_of(winner is not none, not next_digits.is_empty()),
    digits: text_of(typed),
    winner,
    candidates: @candidates_for(typed),
    next_digits,
  }
}

const all_digits: List<Digit> = [0, 1, 2, 3, 4, 5, 6, 7, 8, 9]

table status_of(is_valid: Bool, can_go_on: Bool) -> Status {
  false | false => :impossible
  false | true  => :incomplete
  true  | false => :complete
  true  | true  => :extendable
}

fn Recognizer.winner_of(self, number: [Digit]) -> Text? {
  tree = try @trees.first_where(each => each.length == number.size)
  @schemes[try tree.winners(@schemes, number).first()].name
}

fn Recognizer.is_possible(self, typed: [Digit]) -> Bool {
  @trees.any(tree => not tree.winners(@schemes, typed).is_empty())
}

fn Recognizer.candidates_for(self, typed: [Digit]) -> List<Text> {
  var indexes = @trees.flat_map(tree => tree.winners(@schemes, typed))
  indexes.sort()
  indexes.dedup()
  indexes.map(index => @schemes[index].name)
}
