// What a scheme means, in terms of the texts and fields that its user wrote. These definitions are
// never compiled, and call none of the package's code, so a slip there can't change them too.

import ../numbering { Reading }
import ./characters { spec_symbols_among, spec_symbols_in }
import ./check { Check }
import ./grouping { Separator, are_left_to_right }
import ./lists { is_rising }
import ./scheme { Scheme }
import ./symbols { Digit, Symbol, are_digits, combinations, have_same_shape, value_of }

// A whole number, however long. Code's lists have a limit on their size, and this has none.
pub spec data Number { symbols: List<Symbol> }

// Whether a recognizer can be built from these schemes.
pub spec fn are_acceptable(schemes: [Scheme]) -> Bool {
  are_well_formed(schemes) and not any number: Number { is_tied(schemes, number.symbols) }
}

pub spec fn is_tied(schemes: [Scheme], number: [Symbol]) -> Bool {
  any b: Size {
    any a: Size {
      a < b
        and owns(schemes, a, number)
        and owns(schemes, b, number)
        and (fits(schemes[a], number) or fits(schemes[b], number))
    }
  }
}

pub spec fn are_well_formed(schemes: [Scheme]) -> Bool {
  (every scheme in schemes { is_well_formed(scheme) }) and every j in 0..schemes.size {
    every i in 0..j { schemes[i].name != schemes[j].name }
  }
}

pub spec fn is_well_formed(scheme: Scheme) -> Bool {
  longest = scheme.lengths.max() else return false
  after_payload = if scheme.check is some(given) { given.digit_count + given.tail } else { 0 }

  (scheme.check is not some(check) or is_sensible(check))
    and (every length in scheme.lengths { length > after_payload })
    and scheme.prefixes.size > 0
    and are_ranges_for(scheme.prefixes, longest)
    and are_patterns_for(scheme.groupings, longest)
    and are_whole_numbers(scheme.excluded, scheme.lengths)
    and (every length in scheme.lengths { has_prefixes_in_place(scheme, length) })
    and every length in scheme.lengths { has_characters_in_place(scheme, length) }
}

pub spec fn are_whole_numbers(entries: [Text], lengths: [Int]) -> Bool {
  every entry in entries { is_plain(entry) and lengths.has(entry.size) }
}

pub spec fn has_prefixes_in_place(scheme: Scheme, length: Int) -> Bool {
  every range in scheme.prefixes {
    if low_end(range).size <= length { fits_places(scheme.groupings, length, low_end(range)) }
  }
}

pub spec fn has_characters_in_place(scheme: Scheme, length: Int) -> Bool {
  given = scheme.check else return true
  characters = given.characters else return true
  every symbol in spec_symbols_in(characters) {
    fits_mark(symbol, mark_at(scheme.groupings, length, length - given.tail - 1))
  }
}

pub spec fn are_ranges_for(prefixes: [Text], longest: Int) -> Bool {
  every range in prefixes { is_range(range) and low_end(range).size <= longest }
}

pub spec fn are_patterns_for(groupings: [Text], longest: Int) -> Bool {
  (every pattern in groupings { is_pattern(pattern) })
    and (every j in 0..groupings.size {
      every i in 0..j { room_in(groupings[i]) != room_in(groupings[j]) }
    })
    and (groupings.size == 0 or any pattern in groupings { room_in(pattern) >= longest })
}

// All that a reading has to say about a text.
pub spec fn is_right_reading(schemes: [Scheme], text: Str, reading: Reading) -> Bool {
  typed = spec_symbols_in(text)
  reading.digits.bytes == grouped(typed, [])
    and if can_read(schemes, text) {
      has_right_outlook(schemes, typed, reading) and has_right_grouping(schemes, typed, reading)
    } else {
      reading.status == :impossible
        and reading.winner is none
        and reading.candidates == []
        and reading.next_digits == []
        and reading.next_letters == []
        and reading.separators == []
        and reading.grouped == text
    }
}

pub spec fn has_right_outlook(schemes: [Scheme], typed: [Symbol], reading: Reading) -> Bool {
  is_valid = any index in 0..schemes.size { wins(schemes, index, typed) }
  can_go_on = any symbol: Symbol { has_future(schemes, typed + [symbol]) }

  (reading.status is :complete | :extendable) == is_valid
    and (reading.status is :incomplete | :extendable) == can_go_on
    and (every name: Text {
      (reading.winner == name)
        == any index, scheme in schemes { scheme.name == name and wins(schemes, index, typed) }
    })
    and (every name: Text {
      reading.candidates.has(name)
        == any index, scheme in schemes { scheme.name == name and can_win(schemes, index, typed) }
    })
    and (every j in 0..reading.candidates.size {
      every i in 0..j {
        index_of(schemes, reading.candidates[i]) < index_of(schemes, reading.candidates[j])
      }
    })
    and (every symbol: Digit {
      reading.next_digits.has(symbol) == has_future(schemes, typed + [symbol])
    })
    and is_rising(reading.next_digits)
    and (every char: Char {
      reading.next_letters.has(char)
        == (letter_of(char) is some(letter) and has_future(schemes, typed + [letter]))
    })
    and is_rising(reading.next_letters)
}

// The symbol of a plain capital.
pub spec fn letter_of(char: Char) -> Symbol? {
  if char is 'A'..='Z' { Symbol(Int(char) - 0x41 + 10) } else { none }
}

pub spec fn has_right_grouping(schemes: [Scheme], typed: [Symbol], reading: Reading) -> Bool {
  (every separator: Separator {
    reading.separators.has(separator)
      == is_agreed(schemes, separator, last_possible(schemes, typed))
  })
    and are_left_to_right(reading.separators)
    and reading.grouped.bytes == grouped(typed, reading.separators)
}

// Whether the text has no stray character.
pub spec fn can_read(schemes: [Scheme], text: Str) -> Bool {
  codes = utf8_chars(text)
  every at, code in codes {
    is_symbol(code)
      or is_always_skipped(code)
      or a_candidate_skips(schemes, code, last_possible(schemes, spec_symbols_among(codes[..at])))
  }
}

pub spec fn a_candidate_skips(schemes: [Scheme], code: Int, typed: [Symbol]) -> Bool {
  any index, scheme in schemes { can_win(schemes, index, typed) and skips(scheme, code) }
}

// Whether this code point is skipped while the scheme is a candidate.
pub spec fn skips(scheme: Scheme, code: Int) -> Bool {
  has_in_a_separator(scheme, code)
    or (plain_form(code) is some(plain) and has_in_a_separator(scheme, plain))
}

// The character that this is the full-width form of.
pub spec fn plain_form(code: Int) -> Int? {
  if code is 0xFF01..=0xFF5E { code - 0xFF01 + 0x21 } else { none }
}

pub spec fn has_in_a_separator(scheme: Scheme, code: Int) -> Bool {
  any pattern in scheme.groupings { has_in_a_gap(pattern, code) }
}

// Whether this code point is a digit or a letter, plain or full-width.
pub spec fn is_symbol(code: Int) -> Bool {
  code is 0x30..=0x39 | 0x41..=0x5A | 0x61..=0x7A
    or code is 0xFF10..=0xFF19 | 0xFF21..=0xFF3A | 0xFF41..=0xFF5A
}

pub spec fn is_always_skipped(code: Int) -> Bool {
  is_white_space = code is 0x09..=0x0D | 0x20 | 0x85 | 0xA0 | 0x1680 | 0x2000..=0x200A
    or code is 0x2028 | 0x2029 | 0x202F | 0x205F | 0x3000
  is_dash = code is 0x2D | 0x2010..=0x2015 | 0x2212 | 0x30FC | 0xFF0D
  is_invisible = code is 0xAD | 0x200B..=0x200D | 0x2060 | 0xFEFF

  // These are all of Unicode's Bidi_Control characters. U+202E shows the digits backwards.
  is_direction_mark = code is 0x61C | 0x200E | 0x200F | 0x202A..=0x202E | 0x2066..=0x2069

  is_white_space or is_dash or is_invisible or (is_direction_mark and code != 0x202E)
}

pub spec fn has_in_a_gap(pattern: [u8], code: Int) -> Bool {
  any at in 0..room_in(pattern) { utf8_chars(gaps_in(pattern)[at]).has(code) }
}

pub spec fn index_of(schemes: [Scheme], name: Str) -> Int {
  schemes.find_where(scheme => scheme.name == name) else schemes.size
}

// Whether some scheme remains, and each that does has the separator at each length that it can
// still have.
pub spec fn is_agreed(schemes: [Scheme], separator: Separator, typed: [Symbol]) -> Bool {
  has_future(schemes, typed) and every index, scheme in schemes {
    every length in scheme.lengths {
      if can_win_at(schemes, index, typed, length) {
        has_separator(scheme.groupings, length, separator)
      }
    }
  }
}

// The longest start of these symbols that has a future, or else none of them.
pub spec fn last_possible(schemes: [Scheme], typed: [Symbol]) -> [Symbol] {
  decreases typed.size

  if typed.size == 0 or has_future(schemes, typed) { return typed }
  last_possible(schemes, typed[..typed.size - 1])
}

// Whether some valid number starts with these symbols.
pub spec fn has_future(schemes: [Scheme], typed: [Symbol]) -> Bool {
  any index: Size { can_win(schemes, index, typed) }
}

// Whether the scheme at this index wins some number that starts with these symbols.
pub spec fn can_win(schemes: [Scheme], index: Size, typed: [Symbol]) -> Bool {
  index < schemes.size
    and any length in schemes[index].lengths { can_win_at(schemes, index, typed, length) }
}

pub spec fn can_win_at(schemes: [Scheme], index: Size, typed: [Symbol], length: Int) -> Bool {
  any number: Number {
    number.symbols.size == length
      and typed.is_prefix_of(number.symbols)
      and wins(schemes, index, number.symbols)
  }
}

// Whether this is a valid number of the scheme at this index.
pub spec fn wins(schemes: [Scheme], index: Size, number: [Symbol]) -> Bool {
  owns(schemes, index, number)
    and fits(schemes[index], number)
    and (schemes[index].check is not some(check) or passes(check, number))
    and not excludes(schemes[index], number)
}

pub spec fn excludes(scheme: Scheme, number: [Symbol]) -> Bool {
  any entry in scheme.excluded { spec_symbols_in(entry) == number }
}

// Whether the scheme has a range with the number, and no scheme has a narrower one with it.
pub spec fn owns(schemes: [Scheme], index: Size, number: [Symbol]) -> Bool {
  index < schemes.size and any range in schemes[index].prefixes {
    applies(schemes[index], range, number) and every other in schemes {
      every rival in other.prefixes {
        if applies(other, rival, number) { is_as_narrow(range, rival) }
      }
    }
  }
}

pub spec fn applies(scheme: Scheme, range: [u8], number: [Symbol]) -> Bool {
  scheme.lengths.has(number.size) and is_in_range(range, number)
}

// Whether a number is in a range, such as "51-55", "4" or "A8-B1".
pub spec fn is_in_range(range: [u8], number: [Symbol]) -> Bool {
  is_between(low_end(range), high_end(range), number)
}

// Whether a number's leading symbols have the shape of these ends, and are between them.
pub spec fn is_between(low: [Symbol], high: [Symbol], number: [Symbol]) -> Bool {
  low.size <= number.size
    and have_same_shape(low, number[..low.size])
    and value_of(low) <= value_of(number[..low.size]) <= value_of(high)
}

// Whether a range's share of all the prefixes of its shape is no more than the other's is of its.
pub spec fn is_as_narrow(range: [u8], other: [u8]) -> Bool {
  count_in(range) * combinations(low_end(other)) <= count_in(other) * combinations(low_end(range))
}

// How many prefixes a range has.
pub spec fn count_in(range: [u8]) -> Int {
  value_of(high_end(range)) - value_of(low_end(range)) + 1
}

pub spec fn low_end(range: [u8]) -> [Symbol] { spec_symbols_in(range.cut('-').0) }

pub spec fn high_end(range: [u8]) -> [Symbol] { spec_symbols_in(range.cut('-').1 else range) }

pub spec fn is_range(range: [u8]) -> Bool {
  (low, high) = range.cut('-')
  is_prefix(low) and is_prefix(high else range) and are_ends(low_end(range), high_end(range))
}

pub spec fn are_ends(low: [Symbol], high: [Symbol]) -> Bool {
  have_same_shape(low, high)
    and low.size <= (if are_digits(low) { 38 } else { 12 })
    and value_of(low) <= value_of(high)
}

pub spec fn is_prefix(text: [u8]) -> Bool { text.size > 0 and is_plain(text) }

pub spec fn is_plain(text: [u8]) -> Bool {
  every byte in text { byte is '0'..='9' | 'A'..='Z' }
}

// Whether a whole number has the check digits that its payload calls for.
pub spec fn passes(check: Check, number: [Symbol]) -> Bool {
  payload_size = number.size - check.digit_count - check.tail
  if payload_size < 0 or not is_sensible(check) { return false }

  sum = weighted_sum(check, number[..payload_size])
  ending = number[payload_size..number.size - check.tail]
  match check.characters {
    some(text) => any value, character in spec_symbols_in(text) {
      ending[0] == character and is_check_value(check, sum, value)
    }
    none => are_digits(ending) and is_check_value(check, sum, value_of(ending))
  }
}

pub spec fn is_check_value(check: Check, sum: Int, value: Int) -> Bool {
  require is_sensible(check)

  match check.ending {
    :complement => value < check.modulus and (sum + value).floor_mod(check.modulus) == 0
    :remainder => value == sum.floor_mod(check.modulus)
    :listed(values) => values[sum.floor_mod(check.modulus)] is some(listed) and value == listed
  }
}

pub spec fn is_sensible(check: Check) -> Bool {
  check.weights.size > 0
    and check.modulus >= 2
    and check.digit_count > 0
    and (check.ending is not :listed(values) or values.size == check.modulus)
    and check.letter_values.size == 26
    and (check.characters is not some(text)
      or (text.size > 0 and is_plain(text) and check.digit_count == 1))
}

pub spec fn weighted_sum(check: Check, payload: [Symbol]) -> Int {
  require is_sensible(check)

  range_list(0, payload.size).sum(at => term(check, payload, at))
}

pub spec fn term(check: Check, payload: [Symbol], at: Int) -> Int {
  require is_sensible(check)

  turn = if check.direction == :from_left { at } else { payload.size - 1 - at }
  symbol = payload.get(at) else 0
  value: Int = if symbol < 10 { symbol } else { check.letter_values[symbol - 10] }
  product = value * check.weights[turn.floor_mod(check.weights.size)]
  if check.sums_product_digits { sum_of_digits(product) } else { product }
}

pub spec fn sum_of_digits(n: Int) -> Int {
  if n < 10 { n } else { n % 10 + sum_of_digits(n / 10) }
}

// Whether a whole number fits the scheme's places.
pub spec fn fits(scheme: Scheme, number: [Symbol]) -> Bool {
  fits_places(scheme.groupings, number.size, number)
}

// Whether these symbols, at the start of a number of this length, have no letter at a # and no
// digit at an @.
pub spec fn fits_places(groupings: [Text], length: Int, symbols: [Symbol]) -> Bool {
  every at, symbol in symbols { fits_mark(symbol, mark_at(groupings, length, at)) }
}

pub spec fn fits_mark(symbol: Symbol, mark: u8) -> Bool {
  mark != if symbol < 10 { '@' } else { '#' }
}

// The #, @ or * for one character of a number of this length. With no pattern, it's a #.
pub spec fn mark_at(groupings: [Text], length: Int, at: Int) -> u8 {
  chosen = groupings.find_where(pattern => is_chosen(groupings, length, pattern)) else return '#'
  marks_in(groupings[chosen]).get(at) else '#'
}

pub spec fn marks_in(pattern: [u8]) -> [u8] { pattern.filter(byte => byte is '#' | '@' | '*') }

// Whether this is the shortest pattern with room for a number of this length.
pub spec fn is_chosen(groupings: [Text], length: Int, pattern: [u8]) -> Bool {
  room_in(pattern) >= length and every other in groupings {
    if room_in(other) >= length { room_in(pattern) <= room_in(other) }
  }
}

// Whether a number of this length has the separator: whether its pattern has that text in front of
// that place.
pub spec fn has_separator(groupings: [Text], length: Int, separator: Separator) -> Bool {
  separator.after < length and any pattern in groupings {
    is_chosen(groupings, length, pattern) and is_in_pattern(pattern, separator)
  }
}

pub spec fn is_in_pattern(pattern: [u8], separator: Separator) -> Bool {
  separator.after < room_in(pattern)
    and separator.text.size > 0
    and separator.text.bytes == gaps_in(pattern)[separator.after]
}

// The text in front of each of a pattern's places, and then what's after the last.
pub spec fn gaps_in(pattern: [u8]) -> List<List<u8>> { with_hashes(pattern).parts('#') }

// The pattern with a # for each of its places.
pub spec fn with_hashes(pattern: [u8]) -> [u8] { pattern.replace("@", "#").replace("*", "#") }

// How many places a pattern has.
pub spec fn room_in(pattern: [u8]) -> Int { gaps_in(pattern).size - 1 }

pub spec fn is_pattern(pattern: [u8]) -> Bool {
  with_hashes(pattern).last() == '#'
    and every gap in gaps_in(pattern) { spec_symbols_in(gap).size == 0 }
}

// The symbols, each after the separator that's in front of it, and nothing else.
pub spec fn grouped(symbols: [Symbol], separators: [Separator]) -> [u8] {
  last = symbols.last() else return []
  at = symbols.size - 1
  in_front = separators.filter(each => each.after == at).flat_map(each => each.text.bytes)
  grouped(symbols[..at], separators) + in_front + [byte_of(last)]
}

// The plain digit or capital that a symbol is shown as.
pub spec fn byte_of(symbol: Symbol) -> u8 {
  u8(if symbol < 10 { '0' + symbol } else { 'A' + symbol - 10 })
}
