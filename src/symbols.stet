// Numbers as lists of symbols, which keep their leading zeros and can be of any length.

must only panic explicitly

import ./written

// One character of a number: a digit, or from 10 on, one of the letters A to Z.
pub type Symbol = Int where 0 <= it <= 35
pub type Digit = Int where 0 <= it <= 9

pub table Kind | first: Symbol | count: Int {
  digit        | 0             | 10
  letter       | 10            | 26
}

pub fn kind_of(symbol: Symbol) -> Kind {
  if symbol < 10 { :digit } else { :letter }
}

// Reads a digit or a letter of either case. A Japanese keyboard types the full-width ones.
fn to_symbol(char: Char) -> Symbol? {
  match char {
    '0'..='9' => Int(char) - Int('0')
    'A'..='Z' => Int(char) - Int('A') + 10
    'a'..='z' => Int(char) - Int('a') + 10
    '０'..='９' => Int(char) - Int('０')
    'Ａ'..='Ｚ' => Int(char) - Int('Ａ') + 10
    'ａ'..='ｚ' => Int(char) - Int('ａ') + 10
    else => none
  }
}

pub fn reads_as_symbol(char: Char) -> Bool { to_symbol(char) is not none }

// Whether a text has only 0 to 9 and A to Z, as a scheme's own digits and letters must be written.
pub fn is_plain(text: Str) -> Bool { text.bytes.all(byte => byte is '0'..='9' | 'A'..='Z') }

// The digits and letters in a text, in order, without whatever is between them.
pub fn symbols_in(text: Str) -> List<Symbol> {
  claim result == symbols_of(text)

  var symbols = List<Symbol>()
  for char in text.chars {
    if to_symbol(char) is some(symbol) { symbols.push(symbol) }
  }

  symbols
}

pub fn text_of(symbols: [Symbol]) -> Text {
  claim result.size == symbols.size and symbols_of(result) == symbols
  claim result.bytes == written.grouped(symbols, [])
  claim every byte in result.bytes { byte is '0'..='9' | 'A'..='Z' }

  var text = ""
  for symbol in symbols { text.push(char_of(symbol)) }

  text
}

pub fn char_of(symbol: Symbol) -> Ascii {
  if symbol < 10 { '0' + u8(symbol) } else { 'A' + u8(symbol - 10) }
}

// What symbols_in works out, for claims.
pub spec fn symbols_of(text: [u8]) -> [Symbol] { symbols_among(utf8_chars(text)) }

pub spec fn symbols_among(codes: [Int]) -> [Symbol] { codes.flat_map(code => symbols_for(code)) }

pub spec fn symbols_for(code: Int) -> [Symbol] {
  match code {
    0x30..=0x39 => [Symbol(code - 0x30)]
    0x41..=0x5A => [Symbol(code - 0x41 + 10)]
    0x61..=0x7A => [Symbol(code - 0x61 + 10)]
    0xFF10..=0xFF19 => [Symbol(code - 0xFF10)]
    0xFF21..=0xFF3A => [Symbol(code - 0xFF21 + 10)]
    0xFF41..=0xFF5A => [Symbol(code - 0xFF41 + 10)]
    else => []
  }
}

// How many lists of the same shape come before this one. For digits, that's the number they spell.
pub spec fn value_of(symbols: [Symbol]) -> Int {
  claim 0 <= result < combinations(symbols)

  last = symbols.last() else return 0
  before = value_of(symbols[..symbols.size - 1])
  if last < 10 { before * 10 + last } else { before * 26 + last - 10 }
}

// How many lists have the same shape as this one.
pub spec fn combinations(symbols: [Symbol]) -> Int {
  claim result > 0

  last = symbols.last() else return 1
  before = combinations(symbols[..symbols.size - 1])
  if last < 10 { before * 10 } else { before * 26 }
}

pub spec fn have_same_shape(a: [Symbol], b: [Symbol]) -> Bool {
  a.size == b.size and every at in 0..a.size { (a[at] < 10) == (b[at] < 10) }
}

pub spec fn are_digits(symbols: [Symbol]) -> Bool {
  every symbol in symbols { symbol < 10 }
}

pub proof fn digits_are_decimal(digits: [Symbol]) {
  decreases digits.size
  claim if are_digits(digits) { combinations(digits) == 10.power(digits.size) }

  if digits.size > 0 { digits_are_decimal(digits[..digits.size - 1]) }
}

pub proof fn same_value_same_symbols(a: [Symbol], b: [Symbol]) {
  require have_same_shape(a, b)
  decreases a.size
  claim (value_of(a) == value_of(b)) == (a == b)
  claim combinations(a) == combinations(b)

  if a.size > 0 { same_value_same_symbols(a[..a.size - 1], b[..b.size - 1]) }
}

expect symbols_in("0-12 é9") == [0, 1, 2, 9]
expect symbols_in("０1²９") == [0, 1, 9]
expect symbols_in("aZＡｚ") == [10, 35, 10, 35]
expect text_of([0, 1, 9, 10, 35]) == "019AZ"
