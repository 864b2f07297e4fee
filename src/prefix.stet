// Prefix ranges. To compare prefixes of different sizes, every number gets a position on one line:
// its first 38 digits, padded with zeros. A prefix or a range of them is then a span of that line,
// and "4", "40-49" and "400-499" are the same span.

must only panic explicitly

part proofs/prefix

import ./symbols { Symbol, symbols_in, symbols_of, value_of }
import ./written

// The most digits that an i128 can always hold.
pub const max_prefix_size = 38
const line_size: i128 = 100_000_000_000_000_000_000_000_000_000_000_000_000

pub type Position = i128 where 0 <= it < line_size

// Both ends are included.
pub data Span { first: Position, last: Position } where first <= last

pub fn Span.width(self) -> i128 { @last - @first + 1 }

pub fn Span.overlaps(self, other: Span) -> Bool { @first <= other.last and other.first <= @last }

pub fn Span.contains(self, other: Span) -> Bool { @first <= other.first and other.last <= @last }

pub const whole_line = Span { first: 0, last: line_size - 1 }

// The positions of all the numbers that start with a prefix.
fn span_of(prefix: [Symbol]) -> Span {
  claim result == block_of(prefix)

  var span = whole_line
  for at, symbol in prefix {
    invariant span == block_of(prefix[..at])

    span = span.tenth(symbol)
  }

  span
}

// The part of a prefix's span where this symbol comes next. After 38 digits, a span is one
// position, and further digits don't move it.
pub fn Span.tenth(self, symbol: Symbol) -> Span {
  claim @contains(result)

  width = @width() / 10
  if width == 0 { return self }

  first = @first + width * symbol
  Span { first, last: first + width - 1 }
}

// A range only applies to numbers that have at least digit_count digits.
pub data PrefixRange { span: Span, digit_count: Size }

pub type PrefixProblem = not_digits | uneven | backward | too_long

PrefixProblem is Shown {
  fn text(self) -> Text {
    match self {
      :not_digits => "isn't digits, such as 4, or a range, such as 51-55"
      :uneven => "has more digits at one end than at the other"
      :backward => "ends before it starts"
      :too_long => "has more than {max_prefix_size} digits"
    }
  }
}

// Reads a prefix such as "4", or a range such as "2221-2720".
pub fn PrefixRange.parse(text: Str) -> PrefixRange fails PrefixProblem {
  claim succeeds == written.is_range(text)
  claim if succeeds { result.describes(text) }

  (low_text, high_text) = text.cut('-')
  PrefixRange.between(parse_prefix(low_text), parse_prefix(high_text else low_text))
}

fn PrefixRange.between(low: [Symbol], high: [Symbol]) -> PrefixRange fails PrefixProblem {
  spec size = low.size

  claim succeeds
    == (high.size == size and size <= max_prefix_size and value_of(low) <= value_of(high))
  claim if succeeds { result.runs_between(low, high) }

  // The range has just the numbers whose leading symbols are between its ends, and its width is in
  // proportion to its share of all numbers.
  claim if succeeds { result.digit_count == size }
  claim if succeeds {
    every number: List<Symbol> {
      if number.size >= size {
        result.span.has(position_of(number))
          == (value_of(low) <= value_of(number[..size]) <= value_of(high))
      }
    }
  }

  claim if succeeds {
    result.span.width() == (value_of(high) - value_of(low) + 1) * 10.power(max_prefix_size - size)
  }

  if low.size != high.size { fail :uneven }
  if low.size > max_prefix_size { fail :too_long }

  proof block_by_value(low)
  prove every number: List<Symbol> {
    if number.size >= size {
      (block_of(low).first <= position_of(number) <= block_of(high).last)
        == (value_of(low) <= value_of(number[..size]) <= value_of(high))
    }
  } by {
    between_by_value(low, high, number)
  }

  first = span_of(low).first
  last = span_of(high).last
  if first > last { fail :backward }

  PrefixRange { span: Span { first, last }, digit_count: low.size }
}

fn parse_prefix(text: Str) -> List<Symbol> fails PrefixProblem {
  claim succeeds == written.is_plain_digits(text)
  claim if succeeds { result == symbols_of(text) }

  if text.is_empty() or not text.bytes.all(byte => byte.is_digit()) { fail :not_digits }
  symbols_in(text)
}

// Whether this is the range that the text stands for.
pub spec fn PrefixRange.describes(self, text: [u8]) -> Bool {
  written.is_range(text) and @runs_between(written.low_end(text), written.high_end(text))
}

spec fn PrefixRange.runs_between(self, low: [Symbol], high: [Symbol]) -> Bool {
  @digit_count == low.size
    and @span.first == block_of(low).first
    and @span.last == block_of(high).last
}

// What span_of works out, for claims.
pub spec fn block_of(prefix: [Symbol]) -> Span {
  last = prefix.last() else return whole_line
  block_of(prefix[..prefix.size - 1]).tenth(last)
}

pub spec fn position_of(number: [Symbol]) -> Position { block_of(number).first }

pub spec fn Span.has(self, position: Position) -> Bool { @first <= position <= @last }
