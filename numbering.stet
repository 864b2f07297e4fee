// Identifies which numbering scheme a partly typed identifier belongs to. Build a Recognizer from
// your schemes once, and give it the whole text of the field after each keystroke.
//
// A number's prefix and length decide its scheme: of the ranges that it's in, the narrowest wins.
// The number is valid if it also fits that scheme's places, has its check digits and isn't excluded
// by it.

pub module

must not panic

part src/proofs/promises, src/proofs/as_written, src/proofs/outlook, src/proofs/separators
part src/proofs/stray, src/proofs/case_and_width, src/proofs/excluded

import ./src/characters {
  char_of, is_always_skipped, reads_as_symbol, symbols_among, symbols_in, symbols_of, text_of,
  with_full_width,
}
import ./src/check
import ./src/forest { Forest }
import ./src/grouping { are_left_to_right, have_own_sizes, is_placed }
import ./src/lists { distinct, is_rising }
import ./src/prefix
import ./src/rules
import ./src/scheme { ParsedScheme, are_parsed_from, have_own_names }
import ./src/symbols
import ./src/written

pub type Scheme = scheme.Scheme
pub type Check = check.Check
pub type Direction = check.Direction
pub type Ending = check.Ending
pub type Digit = symbols.Digit
pub type Symbol = symbols.Symbol
pub type Separator = grouping.Separator
pub type SeparatorText = grouping.SeparatorText

pub type InvalidScheme = scheme.InvalidScheme
pub type Problem = scheme.Problem
pub type Tie = scheme.Tie
pub type PrefixProblem = prefix.PrefixProblem
pub type PatternProblem = grouping.PatternProblem
pub type CheckProblem = check.CheckProblem

pub type Status =
  | impossible  // No valid number starts like this.
  | incomplete  // It isn't valid, but more characters can make it so.
  | complete    // It's valid, and no longer number starts like this.
  | extendable  // It's valid, and so is some longer number that starts like this.

// What's known about the text that's been typed so far.
pub data Reading {
  status: Status,
  // The digits and letters of the text, as plain 0 to 9 and A to Z, without separators.
  digits: Text,
  // The scheme of the number as it stands, if that's valid.
  winner: Text?,
  // The schemes that win some valid number that starts like this, in the order they were given.
  candidates: List<Text>,
  // The digits that some valid number has next, in rising order.
  next_digits: List<Digit>,
  // The letters that some valid number has next, as capitals, in alphabetical order.
  next_letters: List<Char> = [],
  // The separators that all the candidates agree on, including those that are still ahead. After
  // a digit or a letter that makes the text impossible, they stay as they were before it.
  separators: List<Separator>,
  // The text to show in the field: `digits`, with those separators between them. A text with a
  // stray character is left as it was typed.
  grouped: Text,
}

// The scheme that wins however the number is finished, if only one is left.
pub fn Reading.certain(self) -> Text? {
  if @candidates.size == 1 { @candidates[0] } else { none }
}

// There's a forest for each length that a scheme has.
pub type Recognizer {
  schemes: List<ParsedScheme>,
  forests: List<Forest>,
  // For each scheme, the characters that are skipped while it's a candidate.
  separator_chars: List<Set<Char>>,
  has_letters: Bool,
}
  claim @has_letters == any each in @schemes { each.has_letters }
  claim every forest in @forests { forest.describes(@schemes) }
  claim every each in @schemes {
    every length in each.lengths {
      any forest in @forests { forest.length == length }
    }
  }
  claim have_own_names(@schemes)
  claim every each in @schemes { have_own_sizes(each.patterns) }
  claim @separator_chars.size == @schemes.size and every index, chars in @separator_chars {
    every char: Char { chars.has(char) == skips(@schemes[index], Int(char)) }
  }

pub fn Recognizer.new(schemes: [Scheme]) -> Recognizer fails InvalidScheme {
  claim terminates
  claim succeeds == written.are_acceptable(schemes)
  claim if succeeds { result.is_built_from(schemes) }

  parsed = scheme.parse_all(schemes)
  proof rules.ties_as_written(parsed, schemes)
  lengths = distinct(parsed.flat_map(each => each.lengths))

  prove every each in parsed {
    every length in each.lengths { lengths.has(length) }
  }

  var forests = List<Forest>()
  for at, length in lengths {
    invariant every i in 0..at { not rules.has_tie(parsed, lengths[i]) }

    forests.push(Forest.new(parsed, length))
  }

  Recognizer {
    schemes: parsed,
    forests,
    separator_chars: parsed.map(each => separator_chars(each)),
    has_letters: parsed.any(each => each.has_letters),
  }
}

// The characters of a scheme's separators, and their full-width forms.
fn separator_chars(parsed: ParsedScheme) -> Set<Char> {
  claim every char: Char { result.has(char) == skips(parsed, Int(char)) }

  separators = parsed.patterns.flat_map(pattern => pattern.separators)
  var chars = Set<Char>()
  for at, separator in separators {
    invariant every char: Char {
      chars.has(char) == any each in separators[..at] { each.has_char(Int(char)) }
    }

    chars.extend(separator.text.char_list())
  }

  with_full_width(chars.into_list())
}

// Reads the whole text of a field. White space, dashes and invisible marks are skipped wherever
// they are, and a scheme's separators wherever it's still a candidate. Any other character but a
// digit or a letter makes the text impossible. Small letters are read as capitals, and full-width
// characters as the plain ones.
pub fn Recognizer.read(self, text: Str) -> Reading {
  spec number = symbols_of(text)

  claim terminates
  claim symbols_of(result.grouped) == number and symbols_of(result.digits) == number
  claim result.digits.bytes == written.grouped(number, [])
  claim every byte in result.digits.bytes { byte is '0'..='9' | 'A'..='Z' }
  claim @can_read(result.grouped) == @can_read(text)
  claim if @can_read(text) {
    @is_right_about(number, result)
  } else {
    result.status == :impossible
      and result.winner is none
      and result.candidates == []
      and result.next_digits == []
      and result.next_letters == []
      and result.separators == []
      and result.grouped == text
  }

  typed = symbols_in(text)
  winner = @winner_of(typed)
  next_digits = @digits_after(typed)
  next_letters = @letters_after(typed)
  can_go_on = not next_digits.is_empty() or not next_letters.is_empty()
  status = status_of(winner is not none, can_go_on)
  proof something_is_next(self, typed, next_digits, next_letters)

  // After a wrong digit or letter, the field skips and shows the separators that it did before.
  possible = if status == :impossible { @possible_start(typed) } else { typed[..] }
  proof future_is_now_or_later(self, typed)
  if @has_stray(text, typed.size, possible) {
    return Reading {
      status: :impossible,
      digits: text_of(typed),
      winner: none,
      candidates: [],
      next_digits: [],
      next_letters: [],
      separators: [],
      grouped: text,
    }
  }

  separators = @agreed_separators(possible)
  grouped = grouping.group(typed, separators)
  proof grouped_can_be_read(self, separators, grouped)

  Reading {
    status,
    digits: text_of(typed),
    winner,
    candidates: @candidates_for(typed),
    next_digits,
    next_letters,
    separators,
    grouped,
  }
}

// `possible` is as many of the text's symbols as come before the first wrong one.
fn Recognizer.has_stray(self, text: Str, symbol_count: Size, possible: [Symbol]) -> Bool {
  spec codes = utf8_chars(text)

  proved require symbol_count == symbols_of(text).size
  proved require possible == @last_possible(symbols_of(text))
  claim result == not @can_read(text)

  // Candidates only drop out, so what's skipped at one point is skipped at all those before it.
  // Going backwards, they're only looked up for a character that none of the later ones has.
  chars = text.char_list()
  var skipped = Set<Char>(), symbols_before: Int = symbol_count
  for at, char in reverse chars {
    invariant symbols_before == symbols_among(codes[..at]).size
    invariant every i in at..codes.size { not @is_stray(codes[i], symbols_among(codes[..i])) }
    invariant every each in skipped {
      @a_candidate_skips(Int(each), possible.first_items(symbols_before))
    }

    proof possible_before(self, codes, at)
    if reads_as_symbol(char) {
      symbols_before -= 1
      proof could_win_earlier(
        self,
        possible.first_items(symbols_before),
        possible.first_items(symbols_before + 1),
      )
    } else if not is_always_skipped(char) and not skipped.has(char) {
      skipped = @skipped_after(possible.first_items(symbols_before))
      if not skipped.has(char) { return true }
    }
  }

  false
}

// The characters of the candidates' separators.
fn Recognizer.skipped_after(self, typed: [Symbol]) -> Set<Char> {
  claim every char: Char { result.has(char) == @a_candidate_skips(Int(char), typed) }

  indexes = @candidate_indexes(typed)
  var chars = Set<Char>()
  for at, index in indexes {
    invariant every char: Char {
      chars.has(char) == any done in indexes[..at] { skips(@schemes[done], Int(char)) }
    }

    chars.add_all(@separator_chars[index])
  }

  chars
}

table status_of(is_valid: Bool, can_go_on: Bool) -> Status {
  false | false => :impossible
  false | true  => :incomplete
  true  | false => :complete
  true  | true  => :extendable
}

fn Recognizer.winner_of(self, number: [Symbol]) -> Text? {
  claim if result is some(name) { @wins(name, number) }
  claim every index, each in @schemes {
    if rules.wins(@schemes, index, number) { result == each.name }
  }

  forest = try @forests.first_where(each => each.length == number.size)
  @schemes[try forest.winners(@schemes, number).first()].name
}

fn Recognizer.is_possible(self, typed: [Symbol]) -> Bool {
  claim result == @has_future(typed)

  @forests.any(forest => not forest.winners(@schemes, typed).is_empty())
}

fn Recognizer.digits_after(self, typed: [Symbol]) -> List<Digit> {
  claim every symbol: Digit { result.has(symbol) == @has_future(typed + [symbol]) }
  claim is_rising(result)

  var next_digits = List<Digit>(), longer = typed + [0]
  for symbol in 0..10 {
    invariant every done: Digit {
      next_digits.has(done) == (done < symbol and @has_future(typed + [done]))
    }

    longer[typed.size] = symbol
    if @is_possible(longer) { next_digits.push(symbol) }
  }

  next_digits
}

fn Recognizer.letters_after(self, typed: [Symbol]) -> List<Char> {
  claim every char: Char { result.has(char) == @is_next_letter(char, typed) }
  claim is_rising(result)

  if not @has_letters {
    proof no_letter_has_a_future(self, typed)
    return []
  }

  var next_letters = List<Char>(), longer = typed + [0]
  for symbol in 10..36 {
    invariant every char: Char {
      next_letters.has(char) == (Int(char) < 'A' + symbol - 10 and @is_next_letter(char, typed))
    }

    longer[typed.size] = symbol
    if @is_possible(longer) { next_letters.push(Char(char_of(symbol))) }
  }

  next_letters
}

fn Recognizer.candidates_for(self, typed: [Symbol]) -> List<Text> {
  claim every name: Text { result.has(name) == @can_win(name, typed) }
  claim @are_in_order(result)

  @candidate_indexes(typed).map(index => @schemes[index].name)
}

fn Recognizer.candidate_indexes(self, typed: [Symbol]) -> List<Size> {
  claim every index: Size { result.has(index) == rules.can_win(@schemes, index, typed) }
  claim is_rising(result)

  var indexes = List<Size>()
  for at, forest in @forests {
    invariant every index: Size {
      indexes.has(index) == any i in 0..at {
        rules.leads_to_win(@schemes, index, typed, @forests[i].length)
      }
    }

    indexes.append(forest.winners(@schemes, typed))
  }

  prove every index: Size { indexes.has(index) == rules.can_win(@schemes, index, typed) }
  distinct(indexes)
}

// The symbols before the first one that made the input impossible.
fn Recognizer.possible_start(self, typed: [Symbol]) -> [Symbol] {
  claim result == @last_possible(typed)

  size = typed.size.partition_point(at => @is_possible(typed[..at + 1]))
  proof first_wrong_symbol(self, typed, size)
  typed[..size]
}

fn Recognizer.agreed_separators(self, typed: [Symbol]) -> List<Separator> {
  claim @are_agreed(result, typed)

  var layouts = List<List<Separator>>()
  for at, forest in @forests {
    invariant every layout in layouts { are_left_to_right(layout) }
    invariant every layout in layouts { @is_remaining_layout(layout, typed) }
    invariant every i in 0..at {
      every index in 0..@schemes.size {
        if rules.leads_to_win(@schemes, index, typed, @forests[i].length) {
          layouts.has(grouping.separators_for(@schemes[index].patterns, @forests[i].length))
        }
      }
    }

    spec before = layouts
    winners = forest.winners(@schemes, typed)
    for done, index in winners {
      invariant every layout in layouts { are_left_to_right(layout) }
      invariant every layout in layouts { @is_remaining_layout(layout, typed) }
      invariant before.is_prefix_of(layouts)
      invariant every i in 0..done {
        layouts.has(grouping.separators_for(@schemes[winners[i]].patterns, forest.length))
      }

      layouts.push(grouping.separators_for(@schemes[index].patterns, forest.length))
    }
  }

  grouping.common_to(layouts)
}

// The claims above are written in terms of these definitions and those in src/rules.stet, which
// are never compiled. `reads_as_written`, in src/proofs/promises.stet, carries them over to the
// schemes as they were written.

pub spec fn Recognizer.is_built_from(self, schemes: [Scheme]) -> Bool {
  are_parsed_from(@schemes, schemes)
}

// Whether the text has no stray character.
pub spec fn Recognizer.can_read(self, text: Str) -> Bool {
  codes = utf8_chars(text)
  every at, code in codes { not @is_stray(code, symbols_among(codes[..at])) }
}

spec fn Recognizer.is_stray(self, code: Int, before: [Symbol]) -> Bool {
  not written.is_symbol(code)
    and not written.is_always_skipped(code)
    and not @a_candidate_skips(code, @last_possible(before))
}

spec fn Recognizer.a_candidate_skips(self, code: Int, typed: [Symbol]) -> Bool {
  any index, each in @schemes { rules.can_win(@schemes, index, typed) and skips(each, code) }
}

spec fn skips(parsed: ParsedScheme, code: Int) -> Bool {
  has_in_a_separator(parsed, code)
    or (written.plain_form(code) is some(plain) and has_in_a_separator(parsed, plain))
}

spec fn has_in_a_separator(parsed: ParsedScheme, code: Int) -> Bool {
  any pattern in parsed.patterns {
    any separator in pattern.separators { separator.has_char(code) }
  }
}

pub spec fn Recognizer.is_right_about(self, typed: [Symbol], reading: Reading) -> Bool {
  is_valid = any index in 0..@schemes.size { rules.wins(@schemes, index, typed) }
  can_go_on = any symbol: Symbol { @has_future(typed + [symbol]) }

  (reading.status is :complete | :extendable) == is_valid
    and (reading.status is :incomplete | :extendable) == can_go_on
    and (every name: Text { (reading.winner == name) == @wins(name, typed) })
    and (every name: Text { reading.candidates.has(name) == @can_win(name, typed) })
    and @are_in_order(reading.candidates)
    and (every symbol: Digit {
      reading.next_digits.has(symbol) == @has_future(typed + [symbol])
    })
    and is_rising(reading.next_digits)
    and (every char: Char {
      reading.next_letters.has(char) == @is_next_letter(char, typed)
    })
    and is_rising(reading.next_letters)
    and @are_agreed(reading.separators, @last_possible(typed))
    and reading.grouped.bytes == written.grouped(typed, reading.separators)
}

// Whether the names come in the order that their schemes were given in, and so only once each.
pub spec fn Recognizer.are_in_order(self, names: [Text]) -> Bool {
  every j in 0..names.size {
    every i in 0..j { @place_of(names[i]) < @place_of(names[j]) }
  }
}

pub spec fn Recognizer.place_of(self, name: Str) -> Int {
  @schemes.find_where(each => each.name == name) else @schemes.size
}

// Whether this is a valid number of the named scheme.
pub spec fn Recognizer.wins(self, name: Str, number: [Symbol]) -> Bool {
  any index, each in @schemes { each.name == name and rules.wins(@schemes, index, number) }
}

// Whether the named scheme wins some number that starts with these symbols.
pub spec fn Recognizer.can_win(self, name: Str, typed: [Symbol]) -> Bool {
  any index, each in @schemes { each.name == name and rules.can_win(@schemes, index, typed) }
}

// Whether some valid number starts with these symbols.
pub spec fn Recognizer.has_future(self, typed: [Symbol]) -> Bool {
  any index in 0..@schemes.size { rules.can_win(@schemes, index, typed) }
}

// Whether this is a capital that some valid number has after these symbols.
pub spec fn Recognizer.is_next_letter(self, char: Char, typed: [Symbol]) -> Bool {
  written.letter_of(char) is some(letter) and @has_future(typed + [letter])
}

// The longest start of these symbols that has a future, or else none of them.
pub spec fn Recognizer.last_possible(self, typed: [Symbol]) -> [Symbol] {
  decreases typed.size
  claim result.is_prefix_of(typed)

  if typed.size == 0 or @has_future(typed) {
    typed
  } else {
    @last_possible(typed[..typed.size - 1])
  }
}

// Whether these are all of the separators that are agreed, and no others.
pub spec fn Recognizer.are_agreed(self, separators: [Separator], typed: [Symbol]) -> Bool {
  are_left_to_right(separators)
    and every separator: Separator { separators.has(separator) == @is_agreed(separator, typed) }
}

// Whether some scheme remains, and each that does has the separator at each length that it can
// still have.
pub spec fn Recognizer.is_agreed(self, separator: Separator, typed: [Symbol]) -> Bool {
  @has_future(typed) and every index, each in @schemes {
    every length in each.lengths {
      if rules.leads_to_win(@schemes, index, typed, length) {
        is_placed(each.patterns, length, separator)
      }
    }
  }
}
