import ./symbols { Digit, text_of }

fn span(range: Str) -> Span { PrefixRange.parse(range).span }

test "a range's width is its share of all numbers, however it's written" {
  expect span("4") == span("40-49") and span("4") == span("400000-499999")
  expect span("0-9").width() == line_size
  expect span("51-55").width() == line_size / 20
  expect span("2221-2720").width() == span("51-55").width()
  expect span("9".repeat(38)).width() == 1
}

test "leading zeros count" {
  expect not span("04").overlaps(span("4"))
  expect span("0").contains(span("04"))
}

test "a range has the numbers whose leading digits are between its ends" (
  pairs: [(Digit, Digit, Digit)],
  rest: List<Digit>,
) {
  kept = pairs.first_items(max_prefix_size)
  if kept.is_empty() { return }

  ends = [text_of(kept.map(each => each.0)), text_of(kept.map(each => each.1))].sorted()
  leading: List<Symbol> = kept.map(each => each.2)
  number = leading + rest.map(digit => Symbol(digit))
  is_between = ends[0] <= text_of(leading) <= ends[1]
  expect span("{ends[0]}-{ends[1]}").contains(span_of(number)) == is_between
  expect span("{ends[0]}-{ends[1]}").overlaps(span_of(number)) == is_between
}

test "a malformed range is refused" {
  expect PrefixRange.parse(each("", "-", "4-", "-4", "4x", "1-2-3", " 4", "٤")) fails :not_digits
  expect PrefixRange.parse("5-55") fails :uneven
  expect PrefixRange.parse("55-54") fails :backward
  expect PrefixRange.parse("1".repeat(39)) fails :too_long
}
