// Numbers as lists of digits, which keep their leading zeros and can be of any length.

must only panic explicitly

import ./written

pub type Digit = Int where 0 <= it <= 9

pub const all_digits: List<Digit> = [0, 1, 2, 3, 4, 5, 6, 7, 8, 9]

// Reads a plain digit, or a full-width one, which is what a Japanese keyboard types.
fn to_digit(char: Char) -> Digit? {
  match char {
    '0'..='9' => Int(char) - Int('0')
    '０'..='９' => Int(char) - Int('０')
    else => none
  }
}

pub fn reads_as_digit(char: Char) -> Bool { to_digit(char) is not none }

// The digits in a text, in order, without whatever is between them.
pub fn digits_in(text: Str) -> List<Digit> {
  claim result == digits_of(text)

  var digits = List<Digit>()
  for char in text.chars {
    if to_digit(char) is some(digit) { digits.push(digit) }
  }

  digits
}

pub fn text_of(digits: [Digit]) -> Text {
  claim result.size == digits.size and digits_of(result) == digits
  claim result.bytes == written.grouped(digits, [])
  claim every byte in result.bytes { byte is '0'..='9' }

  var text = ""
  for digit in digits { text.push(char_of(digit)) }

  text
}

pub fn char_of(digit: Digit) -> Ascii { '0' + u8(digit) }

// What digits_in works out, for claims.
pub spec fn digits_of(text: [u8]) -> [Digit] {
  utf8_chars(text).flat_map(code => match code {
    0x30..=0x39 => [Digit(code - 0x30)]
    0xFF10..=0xFF19 => [Digit(code - 0xFF10)]
    else => []
  })
}

pub spec fn value_of(digits: [Digit]) -> Int {
  claim 0 <= result < 10.power(digits.size)

  last = digits.last() else return 0
  value_of(digits[..digits.size - 1]) * 10 + last
}

pub spec fn is_rising(numbers: [Digit]) -> Bool {
  every j in 0..numbers.size {
    every i in 0..j { numbers[i] < numbers[j] }
  }
}

pub spec fn sum_of_digits(n: Int) -> Int {
  if n < 10 { n } else { n % 10 + sum_of_digits(n / 10) }
}

expect digits_in("0-12 é9") == [0, 1, 2, 9]
expect digits_in("０1²９") == [0, 1, 9]
expect text_of([0, 1, 9]) == "019"
