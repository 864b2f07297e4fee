// Weighted check digits: how a user describes them, and whether a partly typed number can still
// pass them.

must only panic explicitly

part proofs/check, proofs/check_fields

import ./characters { is_plain, spec_symbols_in, symbols_in }
import ./places { Place, are_in_place, fits, place_at, spec_place_at }
import ./symbols { Symbol, are_digits, value_of }
import ./written

// The digits and letters before the check digits are the payload. Each is multiplied by a weight,
// and the remainder of their sum by the modulus decides how the number ends.
pub data Check {
  // These repeat if the payload is longer. A weight of 0 leaves a character out.
  weights: List<u16>,
  direction: Direction = :from_right,
  // Whether a product such as 14 counts as 1 + 4, as in Luhn's formula.
  sums_product_digits: Bool = false,
  modulus: u16 = 10,
  ending: Ending = :complement,
  // How many check digits there are. A smaller value is written with leading zeros, and a payload
  // whose value needs more digits has no valid number.
  digit_count: u8 = 1,
  // What A to Z count as in the sum.
  letter_values: List<u16> = ten_to_thirty_five,
  // Plain digits and capitals, such as "0123456789X", for a check of one digit. Its value picks one
  // of them, counting from 0, and a payload whose value is beyond them has no valid number. Each
  // has to fit the check's place, at each of the scheme's lengths.
  characters: Text? = none,
  // How many characters follow the check digits. They aren't in the sum, and take no weights.
  tail: Size = 0,
}

const ten_to_thirty_five = List.filled_by(26, nth => u16(10 + nth))

// The end of the payload that gets the first weight.
pub type Direction = from_left | from_right

// The value of the check digits: what the sum lacks to be a multiple of the modulus, the remainder
// itself, or the list's item for that remainder, where none marks one that's never issued.
pub type Ending = complement | remainder | listed(List<u16?>)

pub type CheckProblem =
  | no_weights
  | modulus_below_two
  | no_check_digits
  | wrong_list_size
  | wrong_letter_count
  | no_characters
  | bad_character
  | characters_for_several_digits

CheckProblem is Shown {
  fn text(self) -> Text {
    match self {
      :no_weights => "its check has no weights"
      :modulus_below_two => "its check's modulus is less than 2"
      :no_check_digits => "its check's digit_count is 0"
      :wrong_list_size => "its check doesn't list one ending for each remainder"
      :wrong_letter_count => "its check doesn't list one value for each of the 26 letters"
      :no_characters => "its check's characters are empty"
      :bad_character => "its check's characters aren't all plain digits and capitals"
      :characters_for_several_digits => "its check has characters, but more than one digit"
    }
  }
}

// Luhn's formula, as on payment cards and IMEIs.
pub fn Check.luhn() -> Check { Check { weights: [2, 1], sums_product_digits: true } }

// The GS1 formula, as in EAN, UPC and ISBN-13.
pub fn Check.gs1() -> Check { Check { weights: [3, 1] } }

// A Check that's been validated, with the check digits worked out for each remainder.
pub type Checksum {
  weights: List<u16>,
  direction: Direction,
  sums_product_digits: Bool,
  digit_count: u8,
  letter_values: List<u16>,
  tail: Size,
  endings: List<List<Symbol>?>,
} where weights.size > 0 and letter_values.size == 26 and 0 < endings.size <= 0xffff
  claim every ending in @endings {
    if ending is some(digits) { digits.size == @digit_count }
  }

pub fn Checksum.new(check: Check) -> Checksum fails CheckProblem {
  claim succeeds == written.is_sensible(check)
  claim if succeeds { result.describes(check) }

  if check.weights.is_empty() { fail :no_weights }
  if check.modulus < 2 { fail :modulus_below_two }
  if check.digit_count == 0 { fail :no_check_digits }

  modulus = check.modulus
  values: List<u16?> = match check.ending {
    :complement => List.filled_by(modulus, remainder => some(u16((modulus - remainder) % modulus)))
    :remainder => List.filled_by(modulus, remainder => some(u16(remainder)))
    :listed(listed) => listed
  }

  if values.size != modulus { fail :wrong_list_size }
  if check.letter_values.size != 26 { fail :wrong_letter_count }

  endings: List<List<Symbol>?> = if check.characters is some(text) {
    characters = parse_characters(text, check.digit_count)
    values.map(value => picked(try value, characters))
  } else {
    values.map(value => padded(try value, check.digit_count))
  }

  Checksum {
    weights: check.weights,
    direction: check.direction,
    sums_product_digits: check.sums_product_digits,
    digit_count: check.digit_count,
    letter_values: check.letter_values,
    tail: check.tail,
    endings,
  }
}

fn parse_characters(text: Str, digit_count: u8) -> List<Symbol> fails CheckProblem {
  claim succeeds == (text.size > 0 and written.is_plain(text) and digit_count <= 1)
  claim if succeeds { result == spec_symbols_in(text) }

  if text.is_empty() { fail :no_characters }
  if not is_plain(text) { fail :bad_character }
  if digit_count > 1 { fail :characters_for_several_digits }
  symbols_in(text)
}

// The checksum of a scheme that has no check digits, which every number passes.
pub fn Checksum.absent() -> Checksum {
  claim result.describes(none)

  Checksum {
    weights: [0],
    direction: :from_left,
    sums_product_digits: false,
    digit_count: 0,
    letter_values: ten_to_thirty_five,
    tail: 0,
    endings: [some([])],
  }
}

// Writes a value as one of the characters, or returns none if it's beyond them.
fn picked(value: u16, characters: [Symbol]) -> List<Symbol>? {
  claim picks(result, value, characters)

  [try characters.get(value)]
}

// Writes a value with exactly this many digits, or returns none if it needs more.
fn padded(value: u16, count: u8) -> List<Symbol>? {
  claim spells(result, value, count)

  var digits = List<Symbol>(), rest = Int(value)
  for done in 0..count {
    invariant value == rest * 10.power(done) + value_of(digits)

    proof value_with_first(rest % 10, digits)
    digits.insert(0, rest % 10)
    rest /= 10
  }

  if rest == 0 { digits } else { none }
}

// Whether some number of this length starts with the typed symbols, fits the places and has the
// right check digits.
pub fn Checksum.can_pass(self, typed: [Symbol], length: Int, places: [Place]) -> Bool {
  claim result == @leads_to_pass(typed, length, places)

  proof leads_to_pass_by_remainder(self, typed, length, places)
  if length < typed.size or length < @digit_count + @tail or not fits(typed, places) {
    return false
  }

  payload_size = length - @digit_count - @tail
  if typed.size < payload_size {
    remainder = @lowest_remainder(typed, payload_size, places)
    return @can_reach_ending(remainder, typed.size, payload_size, places)
  }

  remainder = @remainder_of(typed[..payload_size], payload_size)
  @has_ending(remainder, payload_size, places)
    and @endings[remainder] is some(ending)
    and ending.starts_with(typed[payload_size..min(typed.size, length - @tail)])
}

// Whether this remainder has check digits, and they fit their places.
fn Checksum.has_ending(self, remainder: Size, payload_size: Int, places: [Place]) -> Bool {
  require remainder < @endings.size and payload_size >= 0
  claim result == @can_end(remainder, payload_size, places)

  @endings[remainder] is some(ending) and fits(ending, places[min(payload_size, places.size)..])
}

// One of a payload's characters that's still to be typed. Equal blanks can do the same to the sum,
// wherever they are.
data Blank { place: Place, weight: u16 }

// Whether the payload's blanks, from `start` on, can be filled so that it has an ending. The
// remainder is the one that it has with the lowest symbol, 0 or A, in each of them.
fn Checksum.can_reach_ending(
  self,
  remainder: Size,
  start: Size,
  payload_size: Int,
  places: [Place],
) -> Bool {
  require remainder < @endings.size and start <= payload_size
  claim result == @reaches_ending(remainder, start, payload_size, places)

  // A blank can keep its lowest symbol, so an ending that's in reach early stays in reach.
  proof lowest_keep_ending(self, remainder, start, payload_size, places)
  if @has_ending(remainder, payload_size, places) { return true }

  // A remainder is tried only once with each sort of blank: `tried` says how many of those reached
  // have been. So the search is limited by the modulus and the weights, however long the payload
  // is.
  var reached: List<Size> = [remainder], seen = Set<Size>(), tried = Map<Blank, Size>()
  var quiet_since: Int = max(start, places.size)
  _ = seen.add(remainder)
  for at in start..payload_size {
    invariant every each: Size { seen.has(each) == reached.has(each) }
    invariant every each in reached {
      each < @endings.size and not @can_end(each, payload_size, places)
    }

    invariant @reaches_ending(remainder, start, payload_size, places)
      == @any_reaches_ending(reached, at, payload_size, places)

    // If this is joined with the next one, importers' proofs can't use `read`'s claims.
    invariant every _, count in tried { count <= reached.size }

    // What's been tried with a blank needn't be again, and since `quiet_since`, everything has
    // been.
    invariant every sort, count in tried { @are_tried(reached, count, sort) }
    invariant every done in quiet_since..at {
      @are_tried(reached, reached.size, @spec_blank_at(done, payload_size, places))
    }

    // After the listed places, the blanks repeat with the weights, and so would a fruitless round.
    if at - quiet_since >= @weights.size {
      proof search_is_complete(self, reached, at, payload_size, places)
      return false
    }

    blank = Blank { place: place_at(places, at), weight: @weight_at(at, payload_size) }
    next = @after_any_symbol(reached[(tried.get(blank) else 0)..], blank)
    if next.first_where(each => @has_ending(each, payload_size, places)) is some(found) {
      proof lowest_keep_ending(self, found, at + 1, payload_size, places)
      return true
    }

    spec before = reached
    spec tried_before = tried
    tried[blank] = reached.size
    added = mark_new(edit seen, next)
    if not added.is_empty() { quiet_since = max(at + 1, places.size) }
    reached.append(added)

    prove every sort, count in tried_before { @are_tried(reached, count, sort) } by {
      stay_tried(self, before, reached, count, sort)
    }

    proof one_more_blank(
      self,
      before,
      tried_before.get(blank) else 0,
      next,
      reached,
      at,
      payload_size,
      places,
    )
  }

  false
}

// Records that the remainders have been seen, and returns those that hadn't been before.
fn mark_new(edit seen: Set<Size>, remainders: [Size]) -> List<Size> {
  claim every each: Size {
    result.has(each) == (remainders.has(each) and not (old seen).has(each))
      and seen.has(each) == (result.has(each) or (old seen).has(each))
  }

  var added = List<Size>()
  for remainder in remainders {
    if seen.add(remainder) { added.push(remainder) }
  }

  added
}

// The remainders that these turn into when any of a blank's symbols replaces its lowest one.
fn Checksum.after_any_symbol(self, remainders: [Size], blank: Blank) -> List<Size> {
  claim @are_all_after(result, remainders, blank, blank.place.highest + 1)

  var next = List<Size>()
  if remainders.is_empty() { return next }

  lowest = @term(blank.place.lowest, blank.weight)
  for symbol in blank.place.lowest..blank.place.highest + 1 {
    invariant @are_all_after(next, remainders, blank, symbol)

    change = Int(@term(symbol, blank.weight)) - lowest
    spec before = next
    for at, each in remainders {
      invariant next.size == before.size + at and before.is_prefix_of(next)
      invariant every i in 0..at {
        next[before.size + i] == @remainder_with(remainders[i], symbol, blank)
      }

      next.push((each + change).floor_mod(@endings.size))
    }

    proof one_more_symbol(self, before, next, remainders, blank, symbol)
  }

  next
}

// The remainder of a payload that starts with these symbols, and goes on with its places' lowest.
fn Checksum.lowest_remainder(self, typed: [Symbol], payload_size: Int, places: [Place]) -> Size {
  require typed.size <= payload_size
  claim result == @filled_remainder(typed, payload_size, places)

  // After the listed places come zeros, which add nothing.
  var remainder = @remainder_of(typed, payload_size)
  for at in typed.size..min(places.size, payload_size) {
    invariant remainder < @endings.size
    invariant @filled_remainder(typed, payload_size, places)
      == (remainder + @lowest_sum(at, payload_size, places)).floor_mod(@endings.size)

    term = @term(places[at].lowest, @weight_at(at, payload_size))
    remainder = (remainder + term) % @endings.size
  }

  remainder
}

// The remainder of the weighted sum of a payload's first symbols.
fn Checksum.remainder_of(self, symbols: [Symbol], payload_size: Int) -> Size {
  require symbols.size <= payload_size
  claim result == @sum_remainder(symbols, payload_size)

  // A scheme with no check has only one remainder.
  if @endings.size == 1 { return 0 }

  var remainder: Size = 0
  for at, symbol in symbols {
    remainder = (remainder + @term(symbol, @weight_at(at, payload_size))) % @endings.size
  }

  remainder
}

fn Checksum.weight_at(self, at: Int, payload_size: Int) -> u16 {
  require 0 <= at < payload_size
  claim result == @spec_weight_at(at, payload_size)

  turn = match @direction {
    :from_left => at
    :from_right => payload_size - 1 - at
  }

  @weights[turn % @weights.size]
}

// What a symbol adds to the sum.
inline fn Checksum.term(self, symbol: Symbol, weight: u16) -> u32 {
  claim result == @spec_term(symbol, weight)

  value: u32 = if symbol < 10 { u32(symbol) } else { @letter_values[symbol - 10] }
  if @sums_product_digits { digit_sum(value * weight) } else { value * weight }
}

fn digit_sum(n: u32) -> u32 {
  claim result == written.sum_of_digits(n)

  var sum: u32 = 0, rest = n
  while rest >= 100 {
    decreases rest

    sum += rest % 10
    rest /= 10
  }

  sum + rest % 10 + rest / 10
}

// The claims above are written in terms of these definitions, which are never compiled.

// Whether this is the right checksum for a scheme that has this check, or none.
pub spec fn Checksum.describes(self, check: Check?) -> Bool {
  given = check
    else return @digit_count == 0 and @tail == 0 and @endings.size == 1 and @endings[0] is not none

  written.is_sensible(given)
    and @weights == given.weights
    and @direction == given.direction
    and @sums_product_digits == given.sums_product_digits
    and @digit_count == given.digit_count
    and @letter_values == given.letter_values
    and @tail == given.tail
    and @endings.size == given.modulus
    and every remainder, ending in @endings {
      if value_for(given, remainder) is some(value) {
        match given.characters {
          some(text) => picks(ending, value, spec_symbols_in(text))
          none => spells(ending, value, @digit_count)
        }
      } else {
        ending is none
      }
    }
}

// Whether a whole number has the check digits that its payload calls for.
pub spec fn Checksum.accepts(self, number: [Symbol]) -> Bool {
  payload_size = number.size - @digit_count - @tail
  payload_size >= 0
    and @endings[@sum_remainder(number[..payload_size], payload_size)] is some(ending)
    and ending == number[payload_size..number.size - @tail]
}

// Whether adding symbols can make these an accepted number of this length that fits the places.
pub spec fn Checksum.leads_to_pass(self, typed: [Symbol], length: Int, places: [Place]) -> Bool {
  decreases length - typed.size

  if typed.size >= length {
    return typed.size == length and are_in_place(typed, places) and @accepts(typed)
  }

  any symbol: Symbol { @leads_to_pass(typed + [symbol], length, places) }
}

spec fn Checksum.sum_remainder(self, symbols: [Symbol], payload_size: Int) -> Int {
  claim 0 <= result < @endings.size

  last = symbols.last() else return 0
  at = symbols.size - 1
  term = @spec_term(last, @spec_weight_at(at, payload_size))
  (@sum_remainder(symbols[..at], payload_size) + term).floor_mod(@endings.size)
}

spec fn Checksum.spec_weight_at(self, at: Int, payload_size: Int) -> u16 {
  turn = if @direction == :from_left { at } else { payload_size - 1 - at }
  @weights[turn.floor_mod(@weights.size)]
}

spec fn Checksum.spec_term(self, symbol: Symbol, weight: u16) -> Int {
  value: Int = if symbol < 10 { symbol } else { @letter_values[symbol - 10] }
  if @sums_product_digits { written.sum_of_digits(value * weight) } else { value * weight }
}
