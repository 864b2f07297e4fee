import ./characters { symbols_in }

fn layout(pattern: Str, length: Int) -> List<Separator> {
  separators_for([Pattern.parse(pattern)], length)
}

test "a separator appears with the digit that follows it" {
  phone = layout("(###) ###–####", 10)
  expect group([], phone) == ""
  expect group(symbols_in("555"), phone) == "(555"
  expect group(symbols_in("5550"), phone) == "(555) 0"
  expect group(symbols_in("5550100199"), phone) == "(555) 010–0199"
  expect group(symbols_in("555010019977"), phone) == "(555) 010–019977"
}

test "a length takes the shortest pattern that has room for it" {
  patterns = [Pattern.parse("### ###"), Pattern.parse("##-##")]
  expect separators_for(patterns, 2) == []
  expect separators_for(patterns, each(3, 4)) == [Separator { after: 2, text: "-" }]
  expect separators_for(patterns, each(5, 6)) == [Separator { after: 3, text: " " }]
  expect separators_for([], 4) == []
}

test "layouts agree on a separator only if it has the same place and text" {
  layouts = [layout("# #-# #.#", 5), layout("# # ##.#", 5)]
  expect group(symbols_in("12345"), common_to(layouts)) == "1 234.5"
  expect common_to([]) == []
}

test "@ and * are places too, and not separators" {
  patterns = [Pattern.parse("@-#.**@"), Pattern.parse("##")]
  expect places_for(patterns, 3) == [:letter, :digit, :either, :either, :letter]
  expect places_for(patterns, 2) == [] and places_for([], 2) == []
  expect group(symbols_in("a1b2c"), separators_for(patterns, 5)) == "A-1.B2C"
}

test "a malformed pattern is refused" {
  expect Pattern.parse(each("", "##-", "?? ??", "@*-")) fails :no_final_digit
  expect Pattern.parse(each("xx xx", "#x#", "1A-#")) fails :has_letter
  expect Pattern.parse("#0#") fails :has_digit
}

test "grouping keeps the symbols" (symbols: List<Symbol>, separators: List<Separator>) {
  expect symbols_in(group(symbols, separators)) == symbols
}
