// A slow model that works on text and lists every valid number. It calls nothing in the package.

import numbering { Check, Scheme }

pub data ValidNumber { number: Text, scheme: Size }

// Every string of up to this many digits, shortest first.
pub fn all_inputs(max_size: Int) -> List<Text> {
  var inputs: List<Text> = [""]
  for size in 1..=max_size {
    for n in 0..10.pow(size) { inputs.push(n.zero_pad(size)) }
  }

  inputs
}

// Returns none if precedence leaves some number to two schemes.
pub fn valid_numbers(schemes: [Scheme], max_size: Int) -> List<ValidNumber>? {
  var valid = List<ValidNumber>()
  for number in all_inputs(max_size) {
    shares = schemes.map(scheme => narrowest_share(scheme, number))
    best = shares.filter_map(share => share).min() else continue
    if shares.count(share => share == best) > 1 { return none }

    scheme = try shares.find(best)
    if schemes[scheme].check is not some(check) or passes(check, number) {
      valid.push(ValidNumber { number, scheme })
    }
  }

  valid
}

// Of the scheme's ranges that have this number, the fewest numbers of its length that one has.
fn narrowest_share(scheme: Scheme, number: Str) -> Int? {
  if not scheme.lengths.has(number.size) { return none }

  var shares = List<Int>()
  for range in scheme.prefixes {
    (low, rest) = range.cut('-')
    high = rest else low
    if low.size <= number.size and low <= number[..low.size] <= high {
      shares.push((value(high) - value(low) + 1) * 10.pow(number.size - low.size))
    }
  }

  shares.min()
}

fn passes(check: Check, number: Str) -> Bool {
  payload_size = number.size - check.digit_count
  var payload = copy number[..payload_size].bytes
  if check.direction == :from_right { payload.reverse() }

  var sum = 0
  for at, byte in payload {
    product = Int(byte - '0') * check.weights[at % check.weights.size]
    sum += if check.sums_product_digits {
      "{product}".bytes.sum(b => Int(b - '0'))
    } else {
      product
    }
  }

  written = value(number[payload_size..])
  match check.ending {
    :complement => written < check.modulus and (sum + written) % check.modulus == 0
    :remainder => written == sum % check.modulus
    :listed(values) => values[sum % check.modulus] is some(listed) and listed == written
  }
}

// What a scheme puts before each digit of a number of this length.
pub fn gaps(scheme: Scheme, length: Int) -> List<Text> {
  for pattern in scheme.groupings.sorted_by(each => each.count("#")) {
    if pattern.count("#") >= length { return List.filled_by(length, at => gap(pattern, at)) }
  }

  List.filled(length, "")
}

fn gap(pattern: Str, at: Int) -> Text { pattern.split('#').list()[at] }

fn value(digits: Str) -> Int { digits.to_int() else panic("these are digits") }
