// Numbers as lists of symbols, which keep their leading zeros and can be of any length.

must only panic explicitly

import ./written

// One character of a number.
pub type Symbol = Int where 0 <= it <= 9
pub type Digit = Symbol

pub const all_symbols: List<Symbol> = [0, 1, 2, 3, 4, 5, 6, 7, 8, 9]

// Reads a plain digit, or a full-width one, which is what a Japanese keyboard types.
fn to_digit(char: Char) -> Symbol? {
  match char {
    '0'..='9' => Int(char) - Int('0')
    '０'..='９' => Int(char) - Int('０')
    else => none
  }
}

pub fn reads_as_digit(char: Char) -> Bool { to_digit(char) is not none }

// The digits in a text, in order, without whatever is between them.
pub fn symbols_in(text: Str) -> List<Symbol> {
  claim result == symbols_of(text)

  var symbols = List<Symbol>()
  for char in text.chars {
    if to_digit(char) is some(symbol) { symbols.push(symbol) }
  }

  symbols
}

pub fn text_of(symbols: [Symbol]) -> Text {
  claim result.size == symbols.size and symbols_of(result) == symbols
  claim result.bytes == written.grouped(symbols, [])
  claim every byte in result.bytes { byte is '0'..='9' }

  var text = ""
  for symbol in symbols { text.push(char_of(symbol)) }

  text
}

pub fn char_of(symbol: Symbol) -> Ascii { '0' + u8(symbol) }

// What symbols_in works out, for claims.
pub spec fn symbols_of(text: [u8]) -> [Symbol] {
  utf8_chars(text).flat_map(code => match code {
    0x30..=0x39 => [Symbol(code - 0x30)]
    0xFF10..=0xFF19 => [Symbol(code - 0xFF10)]
    else => []
  })
}

pub spec fn value_of(symbols: [Symbol]) -> Int {
  claim 0 <= result < 10.power(symbols.size)

  last = symbols.last() else return 0
  value_of(symbols[..symbols.size - 1]) * 10 + last
}

pub spec fn is_rising(numbers: [Symbol]) -> Bool {
  every j in 0..numbers.size {
    every i in 0..j { numbers[i] < numbers[j] }
  }
}

pub spec fn sum_of_digits(n: Int) -> Int {
  if n < 10 { n } else { n % 10 + sum_of_digits(n / 10) }
}

expect symbols_in("0-12 é9") == [0, 1, 2, 9]
expect symbols_in("０1²９") == [0, 1, 9]
expect text_of([0, 1, 9]) == "019"
