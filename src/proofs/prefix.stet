// Why comparing positions is the same as comparing leading digits.

part of prefix

pub proof fn has_as_written(range: PrefixRange, text: [u8], number: [Symbol]) {
  require range.describes(text)
  claim (range.digit_count <= number.size and range.span.has(position_of(number)))
    == written.is_in_range(text, number)

  if range.digit_count <= number.size {
    between_by_value(written.low_end(text), written.high_end(text), number)
  }
}

// Of two ranges, the one with the narrower span has fewer numbers, at any length that both fit in.
pub proof fn narrower_as_written(
  a: PrefixRange,
  a_text: [u8],
  b: PrefixRange,
  b_text: [u8],
  length: Int,
) {
  require a.describes(a_text) and a.digit_count <= length
  require b.describes(b_text) and b.digit_count <= length
  claim (a.span.width() <= b.span.width())
    == (written.count_in(a_text, length) <= written.count_in(b_text, length))

  // Both widths are the same multiple of their counts.
  width_by_count(a, a_text, length)
  width_by_count(b, b_text, length)
}

proof fn width_by_count(range: PrefixRange, text: [u8], length: Int) {
  require range.describes(text) and range.digit_count <= length
  claim range.span.width() * 10.power(length)
    == written.count_in(text, length) * 10.power(max_prefix_size)

  size = range.digit_count
  prefixes = value_of(written.high_end(text)) - value_of(written.low_end(text)) + 1
  block_by_value(written.low_end(text))
  scales_agree(prefixes, size, max_prefix_size, length)
}

proof fn scales_agree(count: Int, size: Int, a: Int, b: Int) {
  require 0 <= size <= a and size <= b
  claim count * 10.power(a - size) * 10.power(b) == count * 10.power(b - size) * 10.power(a)

  prove 10.power(a) == 10.power(a - size) * 10.power(size)
  prove 10.power(b) == 10.power(b - size) * 10.power(size)
}

proof fn block_by_value(prefix: [Symbol]) {
  require prefix.size <= max_prefix_size

  spec width = 10.power(max_prefix_size - prefix.size)

  decreases prefix.size

  claim block_of(prefix).first == value_of(prefix) * width and block_of(prefix).width() == width

  if prefix.size > 0 { block_by_value(prefix[..prefix.size - 1]) }
}

// So no tree has to branch after the longest prefix.
pub proof fn longest_prefix_is_one_position(prefix: [Symbol]) {
  claim if prefix.size == max_prefix_size { block_of(prefix).width() == 1 }

  if prefix.size == max_prefix_size { block_by_value(prefix) }
}

proof fn block_shrinks(number: [Symbol], size: Size) {
  require size <= number.size
  decreases number.size
  claim block_of(number[..size]).contains(block_of(number))

  if size < number.size { block_shrinks(number[..number.size - 1], size) }
}

proof fn between_by_value(low: [Symbol], high: [Symbol], number: [Symbol]) {
  require low.size == high.size and low.size <= max_prefix_size and low.size <= number.size

  spec leading = number[..low.size]
  claim (block_of(low).first <= position_of(number)) == (value_of(low) <= value_of(leading))
  claim (position_of(number) <= block_of(high).last) == (value_of(leading) <= value_of(high))

  block_by_value(high)
  block_by_value(leading)
  block_shrinks(number, low.size)
}
