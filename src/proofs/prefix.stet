// Why comparing positions is the same as comparing leading symbols, and comparing widths is the
// same as comparing shares.

part of prefix

pub proof fn has_as_written(range: PrefixRange, text: [u8], number: [Symbol]) {
  require range.describes(text)
  claim range.has(number) == written.is_in_range(text, number)
}

pub proof fn narrower_as_written(a: PrefixRange, a_text: [u8], b: PrefixRange, b_text: [u8]) {
  require a.describes(a_text) and b.describes(b_text)
  claim (a.width <= b.width) == written.is_as_narrow(a_text, b_text)
}

pub proof fn block_shrinks(number: [Symbol], size: Int) {
  require 0 <= size <= number.size
  decreases number.size
  claim block_of(number[..size]).contains(block_of(number))

  if size < number.size { block_shrinks(number[..number.size - 1], size) }
}
