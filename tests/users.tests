// The package as a user sees it, on schemes other than cards.

import numbering { Check, Recognizer, Scheme }

test "the checks in README.md accept published numbers, and no others with their payloads" {
  routing = Check { weights: [3, 7, 1], direction: :from_left }
  nhs = Check { weights: [2, 3, 4, 5, 6, 7, 8, 9, 10], modulus: 11 }
  waybill = Check { weights: [1, 3, 2, 6, 4, 5], modulus: 7, ending: :remainder }
  recognizer = Recognizer.new([
    Scheme { name: "routing", prefixes: ["00-12", "21-32"], lengths: [9], check: routing },
    Scheme { name: "NHS", prefixes: ["4-9"], lengths: [10], check: nhs },
    Scheme { name: "waybill", prefixes: ["13-19"], lengths: [8], check: waybill },
  ])

  expect recognizer.read("02100002").next_digits == [1]
  expect recognizer.read("943 476 591").next_digits == [9]
  expect recognizer.read("1400005").next_digits == [5]
}

test "thousands of ranges are told apart" {
  // Bank b has the prefixes 37 * n for which n % 20 is b.
  banks = List.filled_by(20, bank => Scheme {
    name: "bank {bank}",
    prefixes: List.filled_by(100, i => (37 * (20 * i + bank)).zero_pad(5)),
    lengths: [16],
    check: Check.luhn(),
  })

  recognizer = Recognizer.new(banks + [Scheme { name: "other", prefixes: ["0-9"], lengths: [16] }])
  expect recognizer.read("").candidates.size == 21
  for n in 0..2000 {
    expect recognizer.read((37 * n).zero_pad(5)).certain() == "bank {n % 20}"
    expect recognizer.read((37 * n + 1).zero_pad(5)).certain() == "other"
  }
}
