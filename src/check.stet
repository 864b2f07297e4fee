// Weighted check digits: how a user describes them, and whether a partly typed number can still
// pass them.

must only panic explicitly

part proofs/check, proofs/check_fields

import ./symbols { Symbol, all_symbols, sum_of_digits, value_of }
import ./written

// The digits before the check digits are the payload. Each is multiplied by a weight, and the
// remainder of their sum by the modulus decides how the number ends.
pub data Check {
  // These repeat if the payload is longer. A weight of 0 leaves a digit out.
  weights: List<u16>,
  direction: Direction = :from_right,
  // Whether a product such as 14 counts as 1 + 4, as in Luhn's formula.
  sums_product_digits: Bool = false,
  modulus: u16 = 10,
  ending: Ending = :complement,
  // How many check digits there are. A smaller value is written with leading zeros, and a payload
  // whose value needs more digits has no valid number.
  digit_count: u8 = 1,
}

// The end of the payload that gets the first weight.
pub type Direction = from_left | from_right

// The value of the check digits: what the sum lacks to be a multiple of the modulus, the remainder
// itself, or the list's item for that remainder, where none marks one that's never issued.
pub type Ending = complement | remainder | listed(List<u16?>)

pub type CheckProblem = no_weights | modulus_below_two | no_check_digits | wrong_list_size

CheckProblem is Shown {
  fn text(self) -> Text {
    match self {
      :no_weights => "its check has no weights"
      :modulus_below_two => "its check's modulus is less than 2"
      :no_check_digits => "its check's digit_count is 0"
      :wrong_list_size => "its check doesn't list one ending for each remainder"
    }
  }
}

// Luhn's formula, as on payment cards and IMEIs.
pub fn Check.luhn() -> Check { Check { weights: [2, 1], sums_product_digits: true } }

// The GS1 formula, as in EAN, UPC and ISBN-13.
pub fn Check.gs1() -> Check { Check { weights: [3, 1] } }

// A Check that's been validated, with the check digits worked out for each remainder.
pub type Checksum {
  weights: List<u16>,
  direction: Direction,
  sums_product_digits: Bool,
  digit_count: u8,
  endings: List<List<Symbol>?>,
} where weights.size > 0 and 0 < endings.size <= 0xffff
  claim every ending in @endings {
    if ending is some(digits) { digits.size == @digit_count }
  }

pub fn Checksum.new(check: Check) -> Checksum fails CheckProblem {
  claim succeeds == written.is_sensible(check)
  claim if succeeds { result.describes(check) }

  if check.weights.is_empty() { fail :no_weights }
  if check.modulus < 2 { fail :modulus_below_two }
  if check.digit_count == 0 { fail :no_check_digits }

  modulus = check.modulus
  values: List<u16?> = match check.ending {
    :complement => List.filled_by(modulus, remainder => some(u16((modulus - remainder) % modulus)))
    :remainder => List.filled_by(modulus, remainder => some(u16(remainder)))
    :listed(listed) => listed
  }

  if values.size != modulus { fail :wrong_list_size }

  Checksum {
    weights: check.weights,
    direction: check.direction,
    sums_product_digits: check.sums_product_digits,
    digit_count: check.digit_count,
    endings: values.map(value => padded(try value, check.digit_count)),
  }
}

// The checksum of a scheme that has no check digits, which every number passes.
pub fn Checksum.absent() -> Checksum {
  claim result.describes(none)

  Checksum {
    weights: [0],
    direction: :from_left,
    sums_product_digits: false,
    digit_count: 0,
    endings: [some([])],
  }
}

// Writes a value with exactly this many digits, or returns none if it needs more.
fn padded(value: u16, count: u8) -> List<Symbol>? {
  claim spells(result, value, count)

  var digits = List<Symbol>(), rest = Int(value)
  for done in 0..count {
    invariant value == rest * 10.power(done) + value_of(digits)

    proof value_with_first(rest % 10, digits)
    digits.insert(0, rest % 10)
    rest /= 10
  }

  if rest == 0 { digits } else { none }
}

// Whether some number of this length starts with the typed symbols and has the right check digits.
pub fn Checksum.can_pass(self, typed: [Symbol], length: Int) -> Bool {
  claim result == @leads_to_pass(typed, length)

  proof leads_to_pass_by_remainder(self, typed, length)
  if length < typed.size or length < @digit_count { return false }

  payload_size = length - @digit_count
  if typed.size < payload_size {
    return @can_reach_ending(@remainder_of(typed, payload_size), typed.size, payload_size)
  }

  ending = @endings[@remainder_of(typed[..payload_size], payload_size)] else return false
  ending.starts_with(typed[payload_size..])
}

// Whether the payload's digits from `start` on can turn a remainder into one that has an ending.
fn Checksum.can_reach_ending(self, remainder: Size, start: Size, payload_size: Int) -> Bool {
  require remainder < @endings.size and start <= payload_size
  claim result == @reaches_ending(remainder, start, payload_size)

  // Zeros add nothing to the sum, so an ending that's in reach early stays in reach.
  proof zeros_keep_ending(self, remainder, start, payload_size)
  if @endings[remainder] is not none { return true }

  // The weights repeat, so a remainder leads to nothing new once it's been tried with each of them.
  // That limits the search by the modulus and the weights, however long the payload is.
  var reached_at = Map<Size, Int>(), fresh: List<Size> = [remainder]
  reached_at[remainder] = start
  for at in start..payload_size {
    invariant is_reached(reached_at, remainder, start)
    invariant every each in fresh { each < @endings.size }
    invariant every each in fresh {
      if @reaches_ending(each, at, payload_size) { @reaches_ending(remainder, start, payload_size) }
    }

    invariant every each, first in reached_at { at - first >= @weights.size or fresh.has(each) }
    invariant every _, first in reached_at { first <= at }
    invariant @is_searched(reached_at, at, payload_size)

    if fresh.is_empty() { break }

    next = @after_any_digit(fresh, at, payload_size)
    if next.first_where(each => @endings[each] is not none) is some(found) {
      proof zeros_keep_ending(self, found, at + 1, payload_size)
      return true
    }

    spec tried = fresh
    spec before = reached_at
    fresh.retain(each => reached_at.get(each) is some(first) and first > at + 1 - @weights.size)
    fresh.append(mark_new(edit reached_at, next, at + 1))

    prove every each in next { is_reached(reached_at, each, at + 1) }
    prove every each in tried {
      every symbol: Symbol {
        is_reached(reached_at, @remainder_after(each, symbol, at, payload_size), at + 1)
      }
    }

    proof one_more_place_searched(self, before, reached_at, tried, at, payload_size)
  }

  proof search_is_complete(self, reached_at, remainder, start, payload_size)
  false
}

// Records that the remainders have been reached, and returns those that hadn't been before.
fn mark_new(edit reached_at: Map<Size, Int>, remainders: [Size], at: Int) -> List<Size> {
  claim every each: Size {
    result.has(each) == (remainders.has(each) and not (old reached_at).has(each))
      and reached_at.get(each)
        == if result.has(each) { some(at) } else { (old reached_at).get(each) }
  }

  var added = List<Size>()
  for remainder in remainders {
    if reached_at.has(remainder) { continue }
    reached_at[remainder] = at
    added.push(remainder)
  }

  added
}

// The remainders that the payload's next digit can turn these into.
fn Checksum.after_any_digit(self, remainders: [Size], at: Int, payload_size: Int) -> List<Size> {
  require 0 <= at < payload_size
  claim every each in result { each < @endings.size }
  claim every each in remainders {
    every symbol: Symbol { result.has(@remainder_after(each, symbol, at, payload_size)) }
  }

  claim every after in result {
    any each in remainders {
      any symbol: Symbol { after == @remainder_after(each, symbol, at, payload_size) }
    }
  }

  next = remainders.flat_map(
    each => all_symbols.map(symbol => @add_digit(each, symbol, at, payload_size))
  )
  prove every each in remainders {
    every symbol: Symbol { next.has(@add_digit(each, symbol, at, payload_size)) }
  } by {
    prove all_symbols[symbol] == symbol
  }

  next
}

// The remainder of the weighted sum of a payload's first digits.
fn Checksum.remainder_of(self, digits: [Symbol], payload_size: Int) -> Size {
  require digits.size <= payload_size
  claim result == @sum_remainder(digits, payload_size)

  var remainder: Size = 0
  for at, symbol in digits { remainder = @add_digit(remainder, symbol, at, payload_size) }

  remainder
}

fn Checksum.add_digit(self, remainder: Size, symbol: Symbol, at: Int, payload_size: Int) -> Size {
  require 0 <= at < payload_size
  claim result == @remainder_after(remainder, symbol, at, payload_size)

  turn = match @direction {
    :from_left => at
    :from_right => payload_size - 1 - at
  }

  product = symbol * @weights[turn % @weights.size]
  (remainder + if @sums_product_digits { digit_sum(product) } else { product }) % @endings.size
}

// A digit times a u16 has at most six digits.
fn digit_sum(n: Int) -> Int {
  require 0 <= n < 1_000_000
  claim result == sum_of_digits(n)

  n % 10 + n / 10 % 10 + n / 100 % 10 + n / 1000 % 10 + n / 10_000 % 10 + n / 100_000
}

// The claims above are written in terms of these definitions, which are never compiled.

// Whether this is the right checksum for a scheme that has this check, or none.
pub spec fn Checksum.describes(self, check: Check?) -> Bool {
  given = check else return @digit_count == 0 and @endings.size == 1 and @endings[0] is not none

  written.is_sensible(given)
    and @weights == given.weights
    and @direction == given.direction
    and @sums_product_digits == given.sums_product_digits
    and @digit_count == given.digit_count
    and @endings.size == given.modulus
    and every remainder, ending in @endings {
      if value_for(given, remainder) is some(value) {
        spells(ending, value, @digit_count)
      } else {
        ending is none
      }
    }
}

// Whether a whole number ends with the check digits that its payload calls for.
pub spec fn Checksum.accepts(self, number: [Symbol]) -> Bool {
  payload_size = number.size - @digit_count
  payload_size >= 0
    and @endings[@sum_remainder(number[..payload_size], payload_size)] is some(ending)
    and ending == number[payload_size..]
}

// Whether adding symbols can make these an accepted number of this length.
pub spec fn Checksum.leads_to_pass(self, typed: [Symbol], length: Int) -> Bool {
  decreases length - typed.size

  if typed.size >= length { return typed.size == length and @accepts(typed) }
  any symbol: Symbol { @leads_to_pass(typed + [symbol], length) }
}

spec fn Checksum.sum_remainder(self, digits: [Symbol], payload_size: Int) -> Int {
  claim 0 <= result < @endings.size

  last = digits.last() else return 0
  at = digits.size - 1
  @remainder_after(@sum_remainder(digits[..at], payload_size), last, at, payload_size)
}

spec fn Checksum.remainder_after(
  self,
  remainder: Int,
  symbol: Symbol,
  at: Int,
  payload_size: Int,
) -> Int {
  claim 0 <= result < @endings.size

  turn = if @direction == :from_left { at } else { payload_size - 1 - at }
  product = symbol * @weights[turn.floor_mod(@weights.size)]
  term = if @sums_product_digits { sum_of_digits(product) } else { product }
  (remainder + term).floor_mod(@endings.size)
}
