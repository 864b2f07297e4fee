// A slow model that works on text and lists every valid number. It calls nothing in the package.

import numbering { Check, Scheme }

pub data ValidNumber { number: Text, scheme: Size }

pub type Verdict = valid(Size) | invalid | tied

pub const digits = "0123456789"
pub const letters = "ABCDEFGHIJKLMNOPQRSTUVWXYZ"

// The stem and its shorter starts, and the stem with every string of up to this many more keys.
pub fn all_inputs(stem: Str, max_more: Int, keys: Str = digits) -> List<Text> {
  var inputs = List.filled_by(stem.size + 1, size => "{stem[..size]}"), longest: List<Text> = [stem]
  for _ in 0..max_more {
    longest = longest.flat_map(start => keys.char_list().map(key => "{start}{key}"))
    inputs += longest
  }

  inputs
}

// Returns none if precedence leaves one of the inputs to two schemes.
pub fn valid_numbers(schemes: [Scheme], inputs: [Text]) -> List<ValidNumber>? {
  var valid = List<ValidNumber>()
  for number in inputs {
    match judge(schemes, number) {
      :valid(scheme) => valid.push(ValidNumber { number, scheme })
      :invalid => {}
      :tied => return none
    }
  }

  valid
}

pub fn judge(schemes: [Scheme], number: Str) -> Verdict {
  shares = schemes.map(scheme => narrowest_share(scheme, number))
  best = shares.filter_map(each => each).min() else return :invalid
  owners = List.filled_by(schemes.size, at => Size(at)).filter(at => shares[at] == best)
  if not owners.any(at => fits(schemes[at], number.size, number)) { return :invalid }

  [scheme] = owners else return :tied
  if schemes[scheme].check is some(check) and not passes(check, number) { return :invalid }
  if schemes[scheme].excluded.has(number) { return :invalid }
  :valid(scheme)
}

// Whether a number of this length can start with this text.
pub fn fits(scheme: Scheme, length: Int, start: Str) -> Bool {
  marks = marks_of(pattern_for(scheme, length))
  for at, byte in start.bytes {
    if marks[at] != '*' and byte.is_digit() != (marks[at] == '#') { return false }
  }

  true
}

// Whether this key fits the place of a one-digit check, in a number of this length.
pub fn fits_check(scheme: Scheme, length: Int, key: Char) -> Bool {
  mark = marks_of(pattern_for(scheme, length))[length - (scheme.check?.tail else 0) - 1]
  mark == '*' or key.is_digit() == (mark == '#')
}

fn marks_of(pattern: Str) -> List<u8> { pattern.bytes.filter(byte => byte is '#' | '@' | '*') }

fn pattern_for(scheme: Scheme, length: Int) -> Text {
  roomy = scheme.groupings.filter(each => marks_of(each).size >= length)
  roomy.min_by(each => marks_of(each).size) else "#".repeat(length)
}

// Of the scheme's ranges that have this number, the smallest share.
fn narrowest_share(scheme: Scheme, number: Str) -> (i128, i128)? {
  if not scheme.lengths.has(number.size) { return none }

  var shares = List<(i128, i128)>()
  for range in scheme.prefixes {
    (low, high) = ends_of(range)
    if low.size > number.size { continue }

    start = number[..low.size]
    if low <= start <= high and shape_of(start) == shape_of(low) { shares.push(share(low, high)) }
  }

  shares.min()
}

// A range's share of its shape, as its first 38 decimals and the 19 after those.
fn share(low: Str, high: Str) -> (i128, i128) {
  if not shape_of(low).has('@') {
    return (value(high.pad_end(38, '9')) - value(low.pad_end(38, '0')) + 1, 0)
  }

  scale: i128 = 10_000_000_000_000_000_000
  total = value(shape_of(low).replace("#", "9").replace("@", "Z")) + 1
  first = (value(high) - value(low) + 1) * scale
  second = first % total * scale
  third = second % total * scale
  (first / total * scale + second / total, third / total)
}

pub fn shape_of(text: Str) -> Text {
  var shape = ""
  for byte in text.bytes {
    shape.push(if byte.is_digit() { '#' } else { '@' })
  }

  shape
}

pub fn ends_of(range: Str) -> (Str, Str) {
  (low, high) = range.cut('-')
  (low, high else low)
}

fn passes(check: Check, number: Str) -> Bool {
  payload_size = number.size - check.digit_count - check.tail
  var payload = copy number[..payload_size].bytes
  if check.direction == :from_right { payload.reverse() }

  var sum = 0
  for at, byte in payload {
    counts_as: Int = if byte.is_digit() { byte - '0' } else { check.letter_values[byte - 'A'] }
    product = counts_as * check.weights[at % check.weights.size]
    sum += if check.sums_product_digits {
      "{product}".bytes.sum(b => Int(b - '0'))
    } else {
      product
    }
  }

  ending = number[payload_size..payload_size + check.digit_count]
  characters = check.characters
    else return not shape_of(ending).has('@') and is_check_value(check, sum, value(ending))

  for at, byte in characters.bytes {
    if byte == ending[0] and is_check_value(check, sum, at) { return true }
  }

  false
}

fn is_check_value(check: Check, sum: Int, written: i128) -> Bool {
  match check.ending {
    :complement => written < check.modulus and (sum + written) % check.modulus == 0
    :remainder => written == sum % check.modulus
    :listed(values) => values[sum % check.modulus] is some(listed) and listed == written
  }
}

// What a scheme puts before each character of a number of this length.
pub fn gaps(scheme: Scheme, length: Int) -> List<Text> {
  parts = pattern_for(scheme, length).split_in(ascii_set("#@*")).map(gap => "{gap}")
  parts[..length]
}

// The schemes that remain after these digits and letters, or just before the first wrong one.
pub fn remaining(schemes: [Scheme], valid: [ValidNumber], typed: Str) -> List<Scheme> {
  for size in reverse 0..=typed.size {
    ahead = valid.filter(each => each.number.starts_with(typed[..size])).map(each => each.scheme)
    if not ahead.is_empty() { return Set.of(ahead).map(index => schemes[index]) }
  }

  []
}

pub fn has_in_a_separator(scheme: Scheme, key: Char) -> Bool {
  key is not '#' | '@' | '*' and scheme.groupings.any(pattern => pattern.contains("{key}"))
}

pub fn full_width(key: Char) -> Char {
  Char.of(u32(key) + 0xFEE0) else panic("it's a full-width character")
}

// How many texts of the same shape come before this one.
pub fn value(text: Str) -> i128 {
  var total: i128 = 0
  for byte in text.bytes {
    total = if byte.is_digit() {
      total * 10 + i128(byte - '0')
    } else {
      total * 26 + i128(byte - 'A')
    }
  }

  total
}
