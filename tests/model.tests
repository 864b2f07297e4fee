// A slow model that works on text and lists every valid number. It calls nothing in the package.

import numbering { Check, Scheme }

pub data ValidNumber { number: Text, scheme: Size }

pub type Verdict = valid(Size) | invalid | tied

// The stem and its shorter starts, and the stem with every string of up to this many more digits.
pub fn all_inputs(stem: Str, max_more: Int) -> List<Text> {
  var inputs = List.filled_by(stem.size + 1, size => "{stem[..size]}")
  for size in 1..=max_more {
    for n in 0..10.pow(size) { inputs.push(stem + n.zero_pad(size)) }
  }

  inputs
}

// Returns none if precedence leaves one of the inputs to two schemes.
pub fn valid_numbers(schemes: [Scheme], inputs: [Text]) -> List<ValidNumber>? {
  var valid = List<ValidNumber>()
  for number in inputs {
    match judge(schemes, number) {
      :valid(scheme) => valid.push(ValidNumber { number, scheme })
      :invalid => {}
      :tied => return none
    }
  }

  valid
}

pub fn judge(schemes: [Scheme], number: Str) -> Verdict {
  shares = schemes.map(scheme => narrowest_share(scheme, number))
  best = shares.filter_map(share => share).min() else return :invalid
  if shares.count(share => share == best) > 1 { return :tied }

  scheme = shares.find(best) else panic("it's one of them")
  if schemes[scheme].check is some(check) and not passes(check, number) { return :invalid }
  :valid(scheme)
}

// Of the scheme's ranges that have this number, the fewest 38-digit numbers that one has.
fn narrowest_share(scheme: Scheme, number: Str) -> i128? {
  if not scheme.lengths.has(number.size) { return none }

  var shares = List<i128>()
  for range in scheme.prefixes {
    (low, high) = ends_of(range)
    if low.size <= number.size and low <= number[..low.size] <= high {
      shares.push(value(high.pad_end(38, '9')) - value(low.pad_end(38, '0')) + 1)
    }
  }

  shares.min()
}

pub fn ends_of(range: Str) -> (Str, Str) {
  (low, high) = range.cut('-')
  (low, high else low)
}

fn passes(check: Check, number: Str) -> Bool {
  payload_size = number.size - check.digit_count
  var payload = copy number[..payload_size].bytes
  if check.direction == :from_right { payload.reverse() }

  var sum = 0
  for at, byte in payload {
    product = Int(byte - '0') * check.weights[at % check.weights.size]
    sum += if check.sums_product_digits {
      "{product}".bytes.sum(b => Int(b - '0'))
    } else {
      product
    }
  }

  written = value(number[payload_size..])
  match check.ending {
    :complement => written < check.modulus and (sum + written) % check.modulus == 0
    :remainder => written == sum % check.modulus
    :listed(values) => values[sum % check.modulus] is some(listed) and listed == written
  }
}

// What a scheme puts before each digit of a number of this length.
pub fn gaps(scheme: Scheme, length: Int) -> List<Text> {
  for pattern in scheme.groupings.sorted_by(each => each.count("#")) {
    if pattern.count("#") >= length { return List.filled_by(length, at => gap(pattern, at)) }
  }

  List.filled(length, "")
}

fn gap(pattern: Str, at: Int) -> Text { pattern.split('#').list()[at] }

pub fn value(digits: Str) -> i128 {
  var total: i128 = 0
  for byte in digits.bytes { total = total * 10 + i128(byte - '0') }

  total
}
