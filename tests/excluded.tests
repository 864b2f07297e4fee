// Test and dummy numbers, which pass every check but are never issued.

import numbering { Recognizer, Scheme }
import ./sample_schemes { elo, isbn, order, parts, sample, visa, without }

fn is_turned_away(recognizer: Recognizer, text: Str) -> Bool {
  reading = recognizer.read(text)
  reading.status == :impossible and reading.winner is none and reading.candidates == []
}

fn is_complete(recognizer: Recognizer, text: Str, name: Str) -> Bool {
  reading = recognizer.read(text)
  reading.status == :complete and reading.winner == name
}

test "test cards are turned away, and other cards aren't" {
  cards = Recognizer.new([without(visa, ["4111111111111111", "4242424242424242"])])
  expect is_turned_away(cards, each("4111111111111111", "4242-4242-4242-4242"))
  expect cards.read("4111111111111111").grouped == "4111 1111 1111 1111"
  expect is_complete(cards, each("4012888888881881", "4111111111111129"), "Visa")
}

test "an excluded order number doesn't become a part number, however it's typed" {
  codes = Recognizer.new([without(order, ["PO0000"]), parts])
  text = each("po 0000", "ＰＯ-００００")
  expect is_turned_away(codes, text)
  expect codes.read(text).digits == "PO0000" and codes.read(text).grouped == "PO-0000"
  expect is_complete(codes, "PO0001", "Order") and is_complete(codes, "P00000", "Part")
}

test "an excluded ISBN can end in X" {
  books = Recognizer.new([without(isbn, ["0000000000", "123456789X"])])
  expect is_turned_away(books, each("0000000000", "123456789x"))
  expect books.read("123456789x").grouped == "1-2345-6789-X"
  expect is_complete(books, "080442957x", "ISBN")
}

test "a list speaks only for its own scheme" {
  number = "4011780000000006"
  expect is_turned_away(Recognizer.new([visa, without(elo, [number])]), number)
  expect is_complete(Recognizer.new([without(visa, [number]), elo]), number, "Elo")
}

test "a repeat does nothing, and nor does an entry that the scheme wouldn't win" {
  entries: List<Text> = [
    "4111111111111112", "5555555555554444", "4242424242424242", "4242424242424242",
  ]
  cards = Recognizer.new([without(visa, each(entries, entries.reversed()))])
  expect is_complete(cards, "4111111111111111", "Visa")
  expect is_turned_away(cards, "4242424242424242")
}

test "a key that leads only to excluded numbers isn't offered" {
  cards = Recognizer.new([without(visa, ["4111111111111111"])])
  expect cards.read("4111 1111 1111 11").next_digits == [0, 2, 3, 4, 5, 6, 7, 8, 9]
  expect is_turned_away(cards, "4111 1111 1111 111")

  codes = Recognizer.new([without(parts, ["P0000A"])])
  expect codes.read("P0000").next_letters == "BCDEFGHIJKLMNOPQRSTUVWXYZ".char_list()
}

test "a scheme drops out where it has only excluded numbers left, and so does its grouping" {
  numbers = List.filled_by(10, last => "PO999{last}")

  one_left = Recognizer.new([order, without(sample, numbers[1..])]).read("PO9")
  expect one_left.candidates == ["Order", "Sample"] and one_left.grouped == "PO9"

  codes = Recognizer.new([order, without(sample, numbers)])
  expect codes.read(each("", "PO9")).certain() == "Order" and codes.read("PO9").grouped == "PO-9"
  expect is_turned_away(codes, "PO999")
}

test "an excluded number is only incomplete if a longer valid number starts with it" {
  long_visa = Scheme { ..visa, lengths: [16, 19], groupings: ["#### #### #### #### ###"] }
  cards = Recognizer.new([without(long_visa, ["4111111111111111"])])
  reading = cards.read("4111111111111111")
  expect reading.status == :incomplete and reading.winner is none
  expect is_complete(cards, "4111111111111111003", "Visa")
}

test "a valid number isn't extendable if all the longer ones are excluded" {
  rooms = Scheme { name: "Room", prefixes: ["1"], lengths: [2, 3] }
  recognizer = Recognizer.new([without(rooms, List.filled_by(10, last => "13{last}"))])
  expect is_complete(recognizer, "13", "Room") and recognizer.read("14").status == :extendable
}
