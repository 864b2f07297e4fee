// Prefix ranges. To compare prefixes of different sizes, every number gets a position on one line,
// where each digit picks a tenth of what's left, and each letter a 26th. A prefix or a range of
// them is then a span of that line, and "4", "40-49" and "4A-4Z" are the same span. A range has the
// numbers of its own shape that are in its span.

must only panic explicitly

part proofs/prefix

import ./characters { is_plain, spec_symbols_in, symbols_in }
import ./shape { Shape }
import ./symbols { Symbol, are_digits, combinations, have_same_shape, kind_of, value_of }
import ./written { Number }

// The most digits that an i128 can always hold.
pub const max_prefix_size = 38
const max_size_with_letters = 12
const line_size: i128 = 100_000_000_000_000_000_000_000_000_000_000_000_000

pub type Position = i128 where 0 <= it < line_size

// Both ends are included.
pub data Span { first: Position, last: Position } where first <= last

pub fn Span.width(self) -> i128 { @last - @first + 1 }

pub fn Span.overlaps(self, other: Span) -> Bool { @first <= other.last and other.first <= @last }

pub fn Span.contains(self, other: Span) -> Bool { @first <= other.first and other.last <= @last }

pub const whole_line = Span { first: 0, last: line_size - 1 }

// The positions of all the numbers that start with a prefix.
fn span_of(prefix: [Symbol]) -> Span {
  claim result == block_of(prefix)

  var span = whole_line
  for at, symbol in prefix {
    invariant span == block_of(prefix[..at])

    span = span.part(symbol)
  }

  span
}

// The part of a prefix's span where this symbol comes next. The last part also takes what's left
// over. A span that's too narrow to divide, as it is after 38 digits, stays as it is.
pub fn Span.part(self, symbol: Symbol) -> Span {
  claim @contains(result)

  kind = kind_of(symbol)
  width = @width() / kind.count
  if width == 0 { return self }

  nth = symbol - kind.first
  first = @first + width * nth
  Span { first, last: if nth == kind.count - 1 { @last } else { first + width - 1 } }
}

// A number that orders ranges by their share of all the prefixes of their shape.
pub type Width = i128

// A range only applies to numbers that start with its shape.
pub type PrefixRange {
  pub readonly span: Span,
  pub readonly width: Width,
  pub readonly shape: Shape,
}
  claim @shape.size <= max_prefix_size and splits_no_prefix(@span, @shape)

pub type PrefixProblem =
  | not_digits
  | uneven
  | backward
  | too_long
  | different_shapes
  | too_long_with_letters

PrefixProblem is Shown {
  fn text(self) -> Text {
    match self {
      :not_digits => "isn't digits and capitals, such as 4 or 1Z, or a range, such as 51-55"
      :uneven => "has more digits at one end than at the other"
      :backward => "ends before it starts"
      :too_long => "has more than {max_prefix_size} digits"
      :different_shapes => "doesn't have its letters at the same positions at both ends"
      :too_long_with_letters => "has a letter and more than {max_size_with_letters} characters"
    }
  }
}

// Reads a prefix such as "4" or "1Z", or a range such as "2221-2720" or "RA-RZ".
pub fn PrefixRange.parse(text: Str) -> PrefixRange fails PrefixProblem {
  claim succeeds == written.is_range(text)
  claim if succeeds { result.describes(text) }

  (low_text, high_text) = text.cut('-')
  PrefixRange.between(parse_prefix(low_text), parse_prefix(high_text else low_text))
}

fn PrefixRange.between(low: [Symbol], high: [Symbol]) -> PrefixRange fails PrefixProblem {
  claim succeeds == written.are_ends(low, high)
  claim if succeeds { result.runs_between(low, high) }

  // The range has just the numbers whose leading symbols are of its shape and between its ends.
  claim if succeeds {
    every number: List<Symbol> { result.has(number) == written.is_between(low, high, number) }
  }

  if low.size != high.size { fail :uneven }

  shape = Shape.of(low)
  if shape.has_letters() and low.size > max_size_with_letters { fail :too_long_with_letters }
  if low.size > max_prefix_size { fail :too_long }
  if not Shape.of(high).starts_with(shape) { fail :different_shapes }

  proof blocks_are_in_order(low, high)
  first = span_of(low).first
  last = span_of(high).last
  if first > last { fail :backward }

  // Digits divide the line evenly, so their span is exactly their share of it.
  span = Span { first, last }
  width = if shape.has_letters() { width_between(low, high) } else { width_of(span.width()) }
  proof width_of_digits(low, high)
  proof ends_split_no_prefix(low, high, span, shape)
  prove every number: List<Symbol> {
    (shape.has(number) and span.has(position_of(number))) == written.is_between(low, high, number)
  } by {
    between_by_value(low, high, span, shape, number)
  }

  PrefixRange { span, width, shape }
}

// Widths count halves of a position. Twice the line wouldn't fit, so they start at -line_size.
fn width_of(positions: i128) -> Width {
  require 0 <= positions <= line_size

  positions - line_size + positions
}

// A share that isn't a whole number of positions, as 1/26 isn't, is put halfway between two. That
// keeps the order exact, since the shares of such short prefixes are equal or many positions apart.
fn width_between(low: [Symbol], high: [Symbol]) -> Width {
  proved require written.are_ends(low, high) and low.size <= max_size_with_letters
  claim result == width_for(value_of(high) - value_of(low) + 1, combinations(low))

  proof has_a_total(low)
  proof symbols.same_value_same_symbols(low, high)
  (first, total) = rank_of(low)
  count = rank_of(high).0 - first + 1
  proof share_by_parts(count, total)
  left_over = count * (line_size % total)
  positions = count * (line_size / total) + left_over / total
  width_of(positions) + if left_over % total == 0 { 0 } else { 1 }
}

// How many prefixes of the same shape come before this one, and how many there are in all.
fn rank_of(prefix: [Symbol]) -> (i128, i128) {
  require prefix.size <= max_size_with_letters
  claim result.0 == value_of(prefix) and result.1 == combinations(prefix)

  var before: i128 = 0, total: i128 = 1
  for symbol in prefix {
    kind = kind_of(symbol)
    before = before * kind.count + (symbol - kind.first)
    total *= kind.count
  }

  (before, total)
}

fn parse_prefix(text: Str) -> List<Symbol> fails PrefixProblem {
  claim succeeds == written.is_prefix(text)
  claim if succeeds { result == spec_symbols_in(text) }

  if text.is_empty() or not is_plain(text) { fail :not_digits }
  symbols_in(text)
}

pub spec fn PrefixRange.has(self, number: [Symbol]) -> Bool {
  @shape.has(number) and @span.has(position_of(number))
}

// Whether the span has either all of a prefix of this shape or none of it.
pub spec fn splits_no_prefix(span: Span, shape: Shape) -> Bool {
  opaque

  every number: Number {
    if shape.has(number.symbols) and span.overlaps(block_of(number.symbols)) {
      span.contains(block_of(number.symbols))
    }
  }
}

// The width of a range that has this many of the prefixes of its shape.
spec fn width_for(count: Int, total: Int) -> Int {
  require total > 0

  exact = count * Int(line_size)
  2 * exact.floor_div(total) - line_size + if exact.floor_mod(total) == 0 { 0 } else { 1 }
}

// Whether this is the range that the text stands for.
pub spec fn PrefixRange.describes(self, text: [u8]) -> Bool {
  written.is_range(text) and @runs_between(written.low_end(text), written.high_end(text))
}

spec fn PrefixRange.runs_between(self, low: [Symbol], high: [Symbol]) -> Bool {
  @shape.size == low.size
    and @shape.has(low)
    and @width == width_for(value_of(high) - value_of(low) + 1, combinations(low))
    and @span.first == block_of(low).first
    and @span.last == block_of(high).last
}

// What span_of works out, for claims.
pub spec fn block_of(prefix: [Symbol]) -> Span {
  last = prefix.last() else return whole_line
  block_of(prefix[..prefix.size - 1]).part(last)
}

pub spec fn position_of(number: [Symbol]) -> Position { block_of(number).first }

pub spec fn Span.has(self, position: Position) -> Bool { @first <= position <= @last }
