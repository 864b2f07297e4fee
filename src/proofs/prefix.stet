// Why comparing positions is the same as comparing leading symbols, and comparing widths is the
// same as comparing shares.

part of prefix

pub proof fn has_as_written(range: PrefixRange, text: [u8], number: [Symbol]) {
  require range.describes(text)
  claim range.has(number) == written.is_in_range(text, number)

  between_by_value(written.low_end(text), written.high_end(text), range.span, range.shape, number)
}

pub proof fn narrower_as_written(a: PrefixRange, a_text: [u8], b: PrefixRange, b_text: [u8]) {
  require a.describes(a_text) and b.describes(b_text)
  claim (a.width <= b.width) == written.is_as_narrow(a_text, b_text)

  has_a_total(written.low_end(a_text))
  has_a_total(written.low_end(b_text))
  widths_are_in_order(
    written.count_in(a_text),
    combinations(written.low_end(a_text)),
    written.count_in(b_text),
    combinations(written.low_end(b_text)),
  )
}

// Whether this is short enough to be a prefix.
spec fn is_short(prefix: [Symbol]) -> Bool {
  prefix.size <= if are_digits(prefix) { max_prefix_size } else { max_size_with_letters }
}

// More than there are prefixes of any shape that has letters.
const few = 100_000_000_000_000_000

// A shape of digits divides the line evenly, and one with letters has few prefixes.
spec fn is_a_total(total: Int) -> Bool {
  0 < total <= Int(line_size) and (Int(line_size) % total == 0 or total <= few)
}

proof fn has_a_total(prefix: [Symbol]) {
  require is_short(prefix)
  claim is_a_total(combinations(prefix))
  claim if prefix.size <= max_size_with_letters { combinations(prefix) <= few }

  if prefix.size <= max_size_with_letters {
    at_most_all_letters(prefix)
    power_grows_with_exponent(26, prefix.size, max_size_with_letters)
  } else {
    symbols.digits_are_decimal(prefix)
    power_of_sum(10, prefix.size, max_prefix_size - prefix.size)
  }
}

proof fn at_most_all_letters(prefix: [Symbol]) {
  decreases prefix.size
  claim combinations(prefix) <= 26.power(prefix.size)

  if prefix.size > 0 { at_most_all_letters(prefix[..prefix.size - 1]) }
}

proof fn widths_are_in_order(a: Int, a_total: Int, b: Int, b_total: Int) {
  require is_a_total(a_total) and is_a_total(b_total)
  claim (width_for(a, a_total) <= width_for(b, b_total)) == (a * b_total <= b * a_total)

  a_whole = (a * Int(line_size)).floor_div(a_total)
  a_rest = (a * Int(line_size)).floor_mod(a_total)
  b_whole = (b * Int(line_size)).floor_div(b_total)
  b_rest = (b * Int(line_size)).floor_mod(b_total)
  sign_of_difference(a * b_total - b * a_total, a_whole - b_whole, a_rest, a_total, b_rest, b_total)
}

proof fn divides_as(n: Int, divisor: Int, quotient: Int, rest: Int) {
  require n == quotient * divisor + rest and 0 <= rest < divisor
  claim n.floor_div(divisor) == quotient and n.floor_mod(divisor) == rest
}

// If two shares are between the same two positions, they're too close to differ at all.
proof fn sign_of_difference(
  difference: Int,
  wholes: Int,
  a_rest: Int,
  a_total: Int,
  b_rest: Int,
  b_total: Int,
) {
  require 0 <= a_rest < a_total and (a_rest == 0 or a_total <= few)
  require 0 <= b_rest < b_total and (b_rest == 0 or b_total <= few)
  require difference * Int(line_size)
    == wholes * a_total * b_total + a_rest * b_total - b_rest * a_total
  claim (difference <= 0) == (wholes < 0 or (wholes == 0 and (a_rest == 0 or b_rest > 0)))
}

proof fn share_by_parts(count: Int, total: Int) {
  require 0 < count <= total <= few

  spec left_over = count * (Int(line_size) % total)
  spec positions = count * (Int(line_size) / total) + left_over / total

  claim 0 <= left_over <= few * few
    and 0 <= count * (Int(line_size) / total) <= positions <= Int(line_size)
  claim width_for(count, total)
    == 2 * positions - Int(line_size) + if left_over % total == 0 { 0 } else { 1 }

  prove count * Int(line_size) == positions * total + left_over % total
}

proof fn width_of_digits(low: [Symbol], high: [Symbol]) {
  require written.are_ends(low, high)

  spec count = value_of(high) - value_of(low) + 1
  spec positions = block_of(high).last - block_of(low).first + 1

  claim if are_digits(low) {
    width_for(count, combinations(low)) == 2 * positions - Int(line_size)
  }

  if are_digits(low) {
    block_by_value(high)
    symbols.digits_are_decimal(low)
    power_of_sum(10, low.size, max_prefix_size - low.size)
    prove positions == count * 10.power(max_prefix_size - low.size)
    divides_as(count * Int(line_size), combinations(low), positions, 0)
  }
}

proof fn block_by_value(prefix: [Symbol]) {
  require prefix.size <= max_prefix_size and are_digits(prefix)

  spec width = 10.power(max_prefix_size - prefix.size)

  decreases prefix.size

  claim block_of(prefix).first == value_of(prefix) * width and block_of(prefix).width() == width

  if prefix.size > 0 { block_by_value(prefix[..prefix.size - 1]) }
}

// Rounding costs a block less than one position of its share.
proof fn block_has_its_share(prefix: [Symbol]) {
  decreases prefix.size
  claim (block_of(prefix).width() + 1) * combinations(prefix) > Int(line_size)

  if prefix.last() is some(last) {
    start = prefix[..prefix.size - 1]
    block_has_its_share(start)
    scaled = if last < 10 {
      (block_of(prefix).width() + 1) * 10
    } else {
      (block_of(prefix).width() + 1) * 26
    }

    mul_monotonic(block_of(start).width() + 1, scaled, combinations(start))
  }
}

proof fn parts_are_in_order(span: Span, a: Symbol, b: Symbol) {
  require kind_of(a) == kind_of(b) and span.width() >= kind_of(a).count
  claim if a < b { span.part(a).last < span.part(b).first }
}

proof fn block_has_room(start: [Symbol], next: Symbol) {
  require is_short(start + [next])
  claim block_of(start).width() >= kind_of(next).count

  has_a_total(start + [next])
  block_has_its_share(start)

  // The block's share is at least one position for each of the prefixes that start like it.
  size = combinations(start)
  if block_of(start).width() < kind_of(next).count {
    mul_monotonic(block_of(start).width() + 1, kind_of(next).count, size)
  }
}

proof fn lower_block_is_first(a: [Symbol], b: [Symbol]) {
  require have_same_shape(a, b) and is_short(a)
  decreases a.size
  claim if value_of(a) < value_of(b) { block_of(a).last < block_of(b).first }

  if a.size > 0 {
    at = a.size - 1
    lower_block_is_first(a[..at], b[..at])
    symbols.same_value_same_symbols(a[..at], b[..at])
    block_has_room(a[..at], a[at])
    parts_are_in_order(block_of(a[..at]), a[at], b[at])
  }
}

proof fn blocks_are_in_order(a: [Symbol], b: [Symbol]) {
  require have_same_shape(a, b) and is_short(a)
  claim if value_of(a) < value_of(b) { block_of(a).last < block_of(b).first }
  claim if value_of(a) == value_of(b) { block_of(a) == block_of(b) }
  claim if value_of(a) > value_of(b) { block_of(a).first > block_of(b).last }

  lower_block_is_first(b, a)
  symbols.same_value_same_symbols(a, b)
}

proof fn between_by_value(
  low: [Symbol],
  high: [Symbol],
  span: Span,
  shape: Shape,
  number: [Symbol],
) {
  require written.are_ends(low, high) and shape.size == low.size and shape.has(low)
  require span.first == block_of(low).first and span.last == block_of(high).last
  claim (shape.has(number) and span.has(position_of(number)))
    == written.is_between(low, high, number)
  claim if shape.has(number) and span.overlaps(block_of(number)) { span.contains(block_of(number)) }

  if shape.has(number) {
    blocks_are_in_order(low, number[..low.size])
    blocks_are_in_order(high, number[..low.size])
    block_shrinks(number, low.size)
  }
}

proof fn ends_split_no_prefix(low: [Symbol], high: [Symbol], span: Span, shape: Shape) {
  require written.are_ends(low, high) and shape.size == low.size and shape.has(low)
  require span.first == block_of(low).first and span.last == block_of(high).last
  claim splits_no_prefix(span, shape)

  prove every number: Number {
    if shape.has(number.symbols) and span.overlaps(block_of(number.symbols)) {
      span.contains(block_of(number.symbols))
    }
  } by {
    between_by_value(low, high, span, shape, number.symbols)
  }
}

pub proof fn block_shrinks(number: [Symbol], size: Int) {
  require 0 <= size <= number.size
  decreases number.size
  claim block_of(number[..size]).contains(block_of(number))

  if size < number.size { block_shrinks(number[..number.size - 1], size) }
}
