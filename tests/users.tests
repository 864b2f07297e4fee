// The package as a user sees it, on schemes other than cards.

import numbering { Check, Recognizer, Scheme }
import ./helpers { complaint }

test "the checks in README.md accept published numbers, and no others with their payloads" {
  routing = Check { weights: [3, 7, 1], direction: :from_left }
  nhs = Check { weights: [2, 3, 4, 5, 6, 7, 8, 9, 10], modulus: 11 }
  waybill = Check { weights: [1, 3, 2, 6, 4, 5], modulus: 7, ending: :remainder }
  recognizer = Recognizer.new([
    Scheme { name: "routing", prefixes: ["00-12", "21-32"], lengths: [9], check: routing },
    Scheme { name: "NHS", prefixes: ["4-9"], lengths: [10], check: nhs },
    Scheme { name: "waybill", prefixes: ["13-19"], lengths: [8], check: waybill },
  ])

  expect recognizer.read("02100002").next_digits == [1]
  expect recognizer.read("943 476 591").next_digits == [9]
  expect recognizer.read("1400005").next_digits == [5]
}

test "a tie is refused with both names and an example" {
  ground = Scheme { name: "Ground", prefixes: ["96"], lengths: [15] }
  freight = Scheme { name: "Freight", prefixes: ["960-969"], lengths: [12, 15] }
  expect complaint([ground, freight])
    == `scheme "Freight" is invalid: "Ground" has an equally narrow range for `
      + "15-digit numbers like 96..."
}

test "a tie between schemes that can start with anything is for all numbers" {
  orders = Scheme { name: "Orders", prefixes: ["0-9"], lengths: [10] }
  expect complaint([orders, Scheme { ..orders, name: "Parts" }])
    == `scheme "Parts" is invalid: "Orders" has an equally narrow range for all 10-digit numbers`
}

test "thousands of ranges are told apart" {
  // Bank b has the prefixes 37 * n for which n % 20 is b.
  banks = List.filled_by(20, bank => Scheme {
    name: "bank {bank}",
    prefixes: List.filled_by(100, i => (37 * (20 * i + bank)).zero_pad(5)),
    lengths: [16],
    check: Check.luhn(),
  })

  recognizer = Recognizer.new(banks + [Scheme { name: "other", prefixes: ["0-9"], lengths: [16] }])
  expect recognizer.read("").candidates.size == 21
  for n in 0..2000 {
    expect recognizer.read((37 * n).zero_pad(5)).certain() == "bank {n % 20}"
    expect recognizer.read((37 * n + 1).zero_pad(5)).certain() == "other"
  }
}

test "a refusal names the scheme at fault and its problem, wherever it is among good ones" {
  bad = Scheme { name: "bad", prefixes: ["9"], lengths: [4] }
  check = Check { weights: [1] }
  (scheme, reason) = each(
    (
      Scheme { ..bad, prefixes: ["9", "8x"] },
      `prefix "8x" isn't digits and capitals, such as 4 or 1Z, or a range, such as 51-55`,
    ),
    (
      Scheme { ..bad, prefixes: ["9", "8-89"] },
      `prefix "8-89" has more digits at one end than at the other`,
    ),
    (Scheme { ..bad, lengths: [4, -1] }, "length -1 is too short to hold a number"),
    (Scheme { ..bad, groupings: ["####", "(##)"] }, `grouping "(##)" doesn't end with #, @ or *`),
    (Scheme { ..bad, check: Check { ..check, modulus: 1 } }, "check's modulus is less than 2"),
    (Scheme { ..bad, check: Check { ..check, digit_count: 0 } }, "check's digit_count is 0"),
    (
      Scheme { ..bad, check: Check { ..check, ending: :listed([]) } },
      "check doesn't list one ending for each remainder",
    ),
  )

  var schemes = ["1", "2"].map(digit => Scheme { name: digit, prefixes: [digit], lengths: [4] })
  schemes.insert(each(0..=2), scheme)
  expect complaint(schemes) == `scheme "bad" is invalid: its ` + reason
}
