// Why comparing positions is the same as comparing leading digits.

part of prefix

proof fn block_by_value(prefix: [Digit]) {
  require prefix.size <= max_prefix_size

  spec width = 10.power(max_prefix_size - prefix.size)

  decreases prefix.size

  claim block_of(prefix).first == value_of(prefix) * width and block_of(prefix).width() == width

  if prefix.size > 0 { block_by_value(prefix[..prefix.size - 1]) }
}

proof fn block_shrinks(number: [Digit], size: Size) {
  require size <= number.size
  decreases number.size
  claim block_of(number[..size]).contains(block_of(number))

  if size < number.size { block_shrinks(number[..number.size - 1], size) }
}

proof fn between_by_value(low: [Digit], high: [Digit], number: [Digit]) {
  require low.size == high.size and low.size <= max_prefix_size and low.size <= number.size

  spec leading = number[..low.size]
  claim (block_of(low).first <= position_of(number)) == (value_of(low) <= value_of(leading))
  claim (position_of(number) <= block_of(high).last) == (value_of(leading) <= value_of(high))

  block_by_value(high)
  block_by_value(leading)
  block_shrinks(number, low.size)
}
