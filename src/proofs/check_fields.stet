// Why a Checksum accepts just the numbers that its Check's fields call for.

part of check

pub proof fn accepts_as_written(checksum: Checksum, check: Check?, number: [Symbol]) {
  require checksum.describes(check)
  claim checksum.accepts(number) == (check is not some(given) or written.passes(given, number))

  payload_size = number.size - checksum.digit_count - checksum.tail
  if check is some(given) and payload_size >= 0 {
    payload = number[..payload_size]
    given_ending = number[payload_size..number.size - checksum.tail]
    sum = written.weighted_sum(given, payload)
    remainder = sum.floor_mod(given.modulus)
    remainder_of_sum(checksum, given, payload, payload_size)
    if given.characters is some(text) {
      prove every value in 0..spec_symbols_in(text).size {
        written.is_check_value(given, sum, value) == (value_for(given, remainder) == value)
      } by {
        only_one_check_value(given, sum, value)
      }
    } else {
      symbols.digits_are_decimal(given_ending)
      if checksum.endings[remainder] is some(ending) and are_digits(given_ending) {
        symbols.same_value_same_symbols(ending, given_ending)
      }
    }
  }
}

proof fn only_one_check_value(check: Check, sum: Int, value: Int) {
  require written.is_sensible(check) and value >= 0
  claim written.is_check_value(check, sum, value)
    == (value_for(check, sum.floor_mod(check.modulus)) == value)
}

spec fn value_for(check: Check, remainder: Int) -> Int? {
  match check.ending {
    :complement => if remainder == 0 { 0 } else { check.modulus - remainder }
    :remainder => remainder
    :listed(values) => Int(try try values.get(remainder))
  }
}

// Whether these are the value in exactly `count` digits, or none because it needs more.
spec fn spells(digits: List<Symbol>?, value: Int, count: Int) -> Bool {
  require count >= 0

  match digits {
    some(all) => all.size == count and are_digits(all) and value_of(all) == value
    none => value >= 10.power(count)
  }
}

// Whether this is the value's character, or none because it has none.
spec fn picks(ending: List<Symbol>?, value: Int, characters: [Symbol]) -> Bool {
  match ending {
    some(one) => 0 <= value < characters.size and one.size == 1 and one[0] == characters[value]
    none => value >= characters.size
  }
}

proof fn remainder_of_sum(checksum: Checksum, check: Check, payload: [Symbol], size: Int) {
  require checksum.describes(check) and 0 <= size <= payload.size
  decreases size
  claim checksum.sum_remainder(payload[..size], payload.size)
    == range_list(0, size).sum(at => written.term(check, payload, at)).floor_mod(check.modulus)

  if size > 0 {
    remainder_of_sum(checksum, check, payload, size - 1)
    before = range_list(0, size - 1).sum(at => written.term(check, payload, at))
    remainders_add(before, written.term(check, payload, size - 1), check.modulus)
  }
}

proof fn remainders_add(a: Int, b: Int, modulus: Int) {
  require modulus > 0
  claim (a.floor_mod(modulus) + b).floor_mod(modulus) == (a + b).floor_mod(modulus)
}

proof fn value_with_first(first: Symbol, rest: [Symbol]) {
  require first < 10 and are_digits(rest)
  decreases rest.size
  claim value_of([first] + rest) == first * 10.power(rest.size) + value_of(rest)

  if rest.size > 0 { value_with_first(first, rest[..rest.size - 1]) }
}
