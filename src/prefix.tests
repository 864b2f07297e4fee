import ./characters { text_of }
import ./symbols { Digit }

fn span(range: Str) -> Span { PrefixRange.parse(range).span }

fn width(range: Str) -> Width { PrefixRange.parse(range).width }

test "a span of digits is as wide as its share of all numbers, however it's written" {
  expect span("4") == span("40-49") and span("4") == span("400000-499999")
  expect span("0-9").width() == line_size
  expect span("51-55").width() == line_size / 20
  expect span("2221-2720").width() == span("51-55").width()
  expect span("9".repeat(38)).width() == 1
}

test "a range's width is its share of the prefixes of its shape" {
  expect width("R") == width(each("RA-RZ", "R0-R9", "0A-0J", "RAAAAAAAAAAA-RZZZZZZZZZZZ"))
  expect width("4") == width(each("40-49", "4A-4Z", "A0-C5"))
  expect width("A-M") == width("0-4") and width("A-Z") == width("0-9")
  expect width("100") < width("1Z") < width("10") < width("R") < width("4")
}

test "widths are compared exactly, to the last of 38 digits" {
  // 1/26 is between these two shares.
  zeros = "0".repeat(38)
  expect width("{zeros}-03846153846153846153846153846153846152") < width("R")
  expect width("{zeros}-03846153846153846153846153846153846153") > width("R")
  expect width(zeros) < width("Z".repeat(12)) < width("Z".repeat(11) + "9")
}

test "a range with letters spans the prefixes of its shape that are between its ends" {
  prefix = "{Char(each('A', 'B', 'C'))}{each(0..10)}"
  expect span("A8-B1").overlaps(span(prefix)) == ["A8", "A9", "B0", "B1"].has(prefix)
  expect span("R") == span(each("RA-RZ", "R0-R9"))
}

test "leading zeros count" {
  expect not span("04").overlaps(span("4"))
  expect span("0").contains(span("04"))
}

test "a range has the numbers whose leading digits are between its ends" (
  pairs: [(Digit, Digit, Digit)],
  rest: List<Digit>,
) {
  kept = pairs.first_items(max_prefix_size)
  if kept.is_empty() { return }

  ends = [text_of(kept.map(each => each.0)), text_of(kept.map(each => each.1))].sorted()
  leading: List<Symbol> = kept.map(each => each.2)
  number = leading + rest.map(digit => Symbol(digit))
  is_between = ends[0] <= text_of(leading) <= ends[1]
  expect span("{ends[0]}-{ends[1]}").contains(span_of(number)) == is_between
  expect span("{ends[0]}-{ends[1]}").overlaps(span_of(number)) == is_between
}

test "a malformed range is refused" {
  expect PrefixRange.parse(each("", "-", "4-", "-4", "4x", "1-2-3", " 4", "٤")) fails :not_digits
  expect PrefixRange.parse("5-55") fails :uneven
  expect PrefixRange.parse("55-54") fails :backward
  expect PrefixRange.parse("1".repeat(39)) fails :too_long
  expect PrefixRange.parse(each("10-1Z", "1Z-20", "1A-A1")) fails :different_shapes
  expect PrefixRange.parse("B1-A8") fails :backward
  expect PrefixRange.parse("1Z999AA101234") fails :too_long_with_letters
}
