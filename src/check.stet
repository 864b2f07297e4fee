// Weighted check digits: how a user describes them, and whether a partly typed number can still
// pass them.

must only panic explicitly

import ./digits { Digit }

// The digits before the check digits are the payload. Each is multiplied by a weight, and the
// remainder of their sum by the modulus decides how the number ends.
pub data Check {
  // These repeat if the payload is longer. A weight of 0 leaves a digit out.
  weights: List<u16>,
  direction: Direction = :from_right,
  // Whether a product such as 14 counts as 1 + 4, as in Luhn's formula.
  sums_product_digits: Bool = false,
  modulus: u16 = 10,
  ending: Ending = :complement,
  // How many check digits there are. A smaller value is written with leading zeros, and a payload
  // whose value needs more digits has no valid number.
  digit_count: u8 = 1,
}

// The end of the payload that gets the first weight.
pub type Direction = from_left | from_right

// The value of the check digits: what the sum lacks to be a multiple of the modulus, the remainder
// itself, or the list's item for that remainder, where none marks one that's never issued.
pub type Ending = complement | remainder | listed(List<u16?>)

pub type CheckProblem = no_weights | modulus_below_two | no_check_digits | wrong_list_size

CheckProblem is Shown {
  fn text(self) -> Text {
    match self {
      :no_weights => "its check has no weights"
      :modulus_below_two => "its check's modulus is less than 2"
      :no_check_digits => "its check's digit_count is 0"
      :wrong_list_size => "its check doesn't list one ending for each remainder"
    }
  }
}

// Luhn's formula, as on payment cards and IMEIs.
pub fn Check.luhn() -> Check { Check { weights: [2, 1], sums_product_digits: true } }

// The GS1 formula, as in EAN, UPC and ISBN-13.
pub fn Check.gs1() -> Check { Check { weights: [3, 1] } }

// A Check that's been validated, with the check digits worked out for each remainder.
pub type Checksum {
  weights: List<u16>,
  direction: Direction,
  sums_product_digits: Bool,
  digit_count: u8,
  endings: List<List<Digit>?>,
}
  where weights.size > 0
    and 0 < endings.size <= 0xffff
    and endings.all(ending => ending is not some(digits) or digits.size == digit_count)

pub fn Checksum.new(check: Check) -> Checksum fails CheckProblem {
  if check.weights.is_empty() { fail :no_weights }
  if check.modulus < 2 { fail :modulus_below_two }
  if check.digit_count == 0 { fail :no_check_digits }

  modulus = check.modulus
  values: List<u16?> = match check.ending {
    :complement => List.filled_by(modulus, remainder => some(u16((modulus - remainder) % modulus)))
    :remainder => List.filled_by(modulus, remainder => some(u16(remainder)))
    :listed(listed) => listed
  }

  if values.size != modulus { fail :wrong_list_size }

  Checksum {
    weights: check.weights,
    direction: check.direction,
    sums_product_digits: check.sums_product_digits,
    digit_count: check.digit_count,
    endings: values.map(value => padded(try value, check.digit_count)),
  }
}

// The checksum of a scheme that has no check digits, which every number passes.
pub fn Checksum.absent() -> Checksum {
  Checksum {
    weights: [0],
    direction: :from_left,
    sums_product_digits: false,
    digit_count: 0,
    endings: [some([])],
  }
}

// Writes a value with exactly this many digits, or returns none if it needs more.
fn padded(value: u16, count: u8) -> List<Digit>? {
  var digits = List<Digit>(), rest = Int(value)
  for _ in 0..count {
    digits.insert(0, rest % 10)
    rest /= 10
  }

  if rest == 0 { digits } else { none }
}

// Whether some number of this length starts with the typed digits and has the right check digits.
pub fn Checksum.can_pass(self, typed: [Digit], length: Int) -> Bool {
  if length < typed.size or length < @digit_count { return false }

  payload_size = length - @digit_count
  if typed.size < payload_size {
    return @can_reach_ending(@remainder_of(typed, payload_size), typed.size, payload_size)
  }

  ending = @endings[@remainder_of(typed[..payload_size], payload_size)] else return false
  ending.starts_with(typed[payload_size..])
}

// Whether the payload's digits from `start` on can turn a remainder into one that has an ending.
fn Checksum.can_reach_ending(self, remainder: Size, start: Size, payload_size: Int) -> Bool {
  // Zeros add nothing to the sum, so an ending that's in reach early stays in reach.
  if @endings[remainder] is not none { return true }

  var reached = Set.of([remainder])
  for at in start..payload_size {
    var next = Set<Size>()
    for before in reached {
      for digit in 0..10 {
        after = @add_digit(before, digit, at, payload_size)
        if @endings[after] is not none { return true }
        next.add(after)
      }
    }

    reached = next
  }

  false
}

// The remainder of the weighted sum of a payload's first digits.
fn Checksum.remainder_of(self, digits: [Digit], payload_size: Int) -> Size {
  var remainder: Size = 0
  for at, digit in digits { remainder = @add_digit(remainder, digit, at, payload_size) }
  remainder
}

fn Checksum.add_digit(self, remainder: Size, digit: Digit, at: Int, payload_size: Int) -> Size {
  require 0 <= at < payload_size

  turn = match @direction {
    :from_left => at
    :from_right => payload_size - 1 - at
  }

  product = digit * @weights[turn % @weights.size]
  (remainder + if @sums_product_digits { digit_sum(product) } else { product }) % @endings.size
}

// A digit times a u16 has at most six digits.
fn digit_sum(n: Int) -> Int {
  require 0 <= n < 1_000_000

  n % 10 + n / 10 % 10 + n / 100 % 10 + n / 1000 % 10 + n / 10_000 % 10 + n / 100_000
}
