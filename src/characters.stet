// Which characters are digits and letters, which are always skipped, and which are full-width forms
// of others. This is also where a text becomes a list of symbols, and a list of symbols a text.

must only panic explicitly

import ./symbols { Symbol }
import ./written

// Reads a digit or a letter of either case. A Japanese keyboard types the full-width ones.
fn to_symbol(char: Char) -> Symbol? {
  match char {
    '0'..='9' => Int(char) - Int('0')
    'A'..='Z' => Int(char) - Int('A') + 10
    'a'..='z' => Int(char) - Int('a') + 10
    '０'..='９' => Int(char) - Int('０')
    'Ａ'..='Ｚ' => Int(char) - Int('Ａ') + 10
    'ａ'..='ｚ' => Int(char) - Int('ａ') + 10
    else => none
  }
}

pub fn reads_as_symbol(char: Char) -> Bool { to_symbol(char) is not none }

// Whether a text has only 0 to 9 and A to Z, as a scheme's own digits and letters must be written.
pub fn is_plain(text: Str) -> Bool { text.bytes.all(byte => byte is '0'..='9' | 'A'..='Z') }

// What people type between digits, or paste along with them and can't see to correct.
pub fn is_always_skipped(char: Char) -> Bool {
  match char {
    // White space
    ' ' | '\u{0009}'..='\u{000D}' | '\u{0085}' | '\u{00A0}' | '\u{1680}' => true
    '\u{2000}'..='\u{200A}' | '\u{2028}' | '\u{2029}' | '\u{202F}' | '\u{205F}' | '\u{3000}' => true
    // Dashes
    '-' | '\u{2010}'..='\u{2015}' | '\u{2212}' | '\u{30FC}' | '\u{FF0D}' => true
    // Invisible marks
    '\u{00AD}' | '\u{200B}'..='\u{200F}' | '\u{2060}' | '\u{FEFF}' => true
    // The other direction marks, except U+202E, which shows the digits backwards
    '\u{061C}' | '\u{202A}'..='\u{202D}' | '\u{2066}'..='\u{2069}' => true
    else => false
  }
}

pub fn with_full_width(chars: [Char]) -> Set<Char> {
  claim every char: Char {
    result.has(char)
      == any each in chars { each == char or written.plain_form(Int(char)) == Int(each) }
  }

  Set.of(chars + chars.filter_map(char => full_width(char)))
}

fn full_width(char: Char) -> Char? {
  if char is '!'..='~' { Char.of(u32(char) - u32('!') + u32('！')) } else { none }
}

// The digits and letters in a text, in order, without whatever is between them.
pub fn symbols_in(text: Str) -> List<Symbol> {
  claim result == spec_symbols_in(text)

  var symbols = List<Symbol>()
  for char in text.chars {
    if to_symbol(char) is some(symbol) { symbols.push(symbol) }
  }

  symbols
}

pub fn text_of(symbols: [Symbol]) -> Text {
  claim result.size == symbols.size and spec_symbols_in(result) == symbols
  claim result.bytes == written.grouped(symbols, [])
  claim every byte in result.bytes { byte is '0'..='9' | 'A'..='Z' }

  var text = ""
  for symbol in symbols { text.push(char_of(symbol)) }

  text
}

pub fn char_of(symbol: Symbol) -> Ascii {
  if symbol < 10 { '0' + u8(symbol) } else { 'A' + u8(symbol - 10) }
}

// What symbols_in works out, for claims.
pub spec fn spec_symbols_in(text: [u8]) -> [Symbol] { spec_symbols_among(utf8_chars(text)) }

pub spec fn spec_symbols_among(codes: [Int]) -> [Symbol] {
  codes.flat_map(code => spec_symbols_for(code))
}

pub spec fn spec_symbols_for(code: Int) -> [Symbol] {
  match code {
    0x30..=0x39 => [Symbol(code - 0x30)]
    0x41..=0x5A => [Symbol(code - 0x41 + 10)]
    0x61..=0x7A => [Symbol(code - 0x61 + 10)]
    0xFF10..=0xFF19 => [Symbol(code - 0xFF10)]
    0xFF21..=0xFF3A => [Symbol(code - 0xFF21 + 10)]
    0xFF41..=0xFF5A => [Symbol(code - 0xFF41 + 10)]
    else => []
  }
}

expect symbols_in("0-12 é9") == [0, 1, 2, 9]
expect symbols_in("０1²９") == [0, 1, 9]
expect symbols_in("aZＡｚ") == [10, 35, 10, 35]
expect text_of([0, 1, 9, 10, 35]) == "019AZ"
