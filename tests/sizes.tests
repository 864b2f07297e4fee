// Inputs that are so large that a test runs out of time if the work grows faster than it should.

import numbering { Check, Recognizer, Scheme, Status }
import random
import ./random_schemes { random_digits }
import ./sample_schemes { visa }

fn any_number(length: Int, check: Check? = none) -> Scheme {
  Scheme { name: "any", prefixes: ["0-9"], lengths: [length], check }
}

test "a huge length costs nothing" {
  check = Check { weights: [1], modulus: 11 }
  endless = Scheme { name: "endless", prefixes: ["1"], lengths: [Int.max_value()], check }
  expect Recognizer.new([endless]).read("1").certain() == "endless"
}

test "a dead end is seen at once, however long the number would be" {
  // Only every other remainder has an ending, and doubled digits never lead to one of those.
  check = Check { weights: [2], modulus: 4, ending: :listed([none, 1, none, 3]) }
  endless = Scheme { name: "endless", prefixes: ["1"], lengths: [Int.max_value()], check }
  expect Recognizer.new([endless]).read("1").status == :impossible
}

test "one digit too many doesn't stall a very long number" {
  long = Scheme { name: "long", prefixes: ["1"], lengths: [200_000] }
  expect Recognizer.new([long]).read("1".repeat(200_001)).status == :impossible
}

test "thousands of ranges are told apart" {
  // Bank b has the prefixes 37 * n for which n % 20 is b.
  banks = List.filled_by(20, bank => Scheme {
    name: "bank {bank}",
    prefixes: List.filled_by(100, i => (37 * (20 * i + bank)).zero_pad(5)),
    lengths: [16],
    check: Check.luhn(),
  })

  recognizer = Recognizer.new(banks + [Scheme { name: "other", prefixes: ["0-9"], lengths: [16] }])
  expect recognizer.read("").candidates.size == 21
  for n in 0..2000 {
    expect recognizer.read((37 * n).zero_pad(5)).certain() == "bank {n % 20}"
    expect recognizer.read((37 * n + 1).zero_pad(5)).certain() == "other"
  }
}

test "once every remainder has had room to turn up, more length changes nothing" (seed: u64) {
  var rng = random.new(seed)

  // A factor that the weights share with the modulus puts most remainders out of reach.
  factor = rng.between(1, 3)
  modulus = factor * rng.between(2, 12)
  issued = rng.below(modulus)
  check = Check {
    weights: List.filled_by(rng.between(1, 3), _ => u16(factor * rng.below(4))),
    direction: if rng.chance(0.5) { :from_left } else { :from_right },
    sums_product_digits: rng.chance(0.3),
    modulus: u16(modulus),
    ending: :listed(List.filled_by(modulus, at => if at == issued { some(u16(0)) } else { none })),
  }

  // Each round of the weights reaches a new remainder, until none is left to reach.
  typed = random_digits(edit rng, 3)
  roomy = any_number(typed.size + 2 + check.weights.size * modulus, check)
  endless = any_number(typed.size + 2 + check.weights.size * 10.pow(18), check)
  expect Recognizer.new([endless]).read(typed) == Recognizer.new([roomy]).read(typed)
}

test "an ending that's thousands of digits away is found, with the largest modulus" {
  // After a 1, the digits have to add up to 65,525 more, which takes 7,281 of them.
  check = Check { weights: [1], modulus: 65535 }
  expect Recognizer.new([any_number(7283, check)]).read("1").next_digits == [5, 6, 7, 8, 9]
}

test "a very long number is read and grouped, whether it's unfinished, whole, wrong or too long" {
  size = 100_000
  groupings: List<Text> = ["-#".repeat(size + 1)]
  recognizer = Recognizer.new([Scheme { ..any_number(size + 1, Check.luhn()), groupings }])
  (ending, status) = each(
    ("", Status.incomplete),
    ("-0", Status.complete),
    ("-1", Status.impossible),
    ("-00", Status.impossible),
  )

  reading = recognizer.read("0".repeat(size) + ending)
  expect reading.status == status and reading.separators.size == size + 1
  expect reading.grouped == "-0".repeat(size) + ending
}

test "long ranges that letters can fall out of are told from a wider one, without listing them" {
  groupings: List<Text> = ["*".repeat(40)]
  recognizer = Recognizer.new([
    Scheme { name: "wide", prefixes: ["0-9", "A-Z"], lengths: [40], groupings },
    Scheme { name: "digits", prefixes: ["{"0".repeat(38)}-4{"9".repeat(37)}"], lengths: [40] },
    Scheme { name: "letters", prefixes: ["AAAAAAAAAAAA-MZZZZZZZZZZZ"], lengths: [40], groupings },
  ])

  expect recognizer.read("3".repeat(37)).candidates == ["wide", "digits"]
  expect recognizer.read("3".repeat(38)).certain() == "digits"
  expect recognizer.read("K".repeat(12)).certain() == "letters"
  expect recognizer.read(each("3".repeat(37) + "K", "K".repeat(11) + "3")).certain() == "wide"
}

test "a dead end is seen quickly in a very long number with letters, with a large modulus" {
  // Only an odd remainder has an ending, and an even weight never leads to one.
  listed = List.filled_by(1000, at => if at == 1 { some(u16(0)) } else { none })
  check = Check { weights: [2], modulus: 1000, ending: :listed(listed) }
  groupings: List<Text> = ["@*#".repeat(30_000)]
  reading =
    Recognizer.new([Scheme { ..any_number(90_000, check), prefixes: ["A"], groupings }]).read("A")
  expect reading.status == :impossible
}

test "with a thousand cards excluded, each is turned away, and so is the start that they use up" {
  unlisted = Recognizer.new([visa])
  excluded = List.filled_by(1000, nth => {
    payload = "411111111111{nth.zero_pad(3)}"
    "{payload}{unlisted.read(payload).next_digits[0]}"
  })

  recognizer = Recognizer.new([Scheme { ..visa, excluded }])
  expect excluded.all(number => recognizer.read(number).status == :impossible)
  expect recognizer.read("41111111111").next_digits == [0, 2, 3, 4, 5, 6, 7, 8, 9]

  one_left = Recognizer.new([Scheme { ..visa, excluded: excluded[..999] }])
  expect one_left.read("411111111111").next_digits == [9]
}

test "a very long number can be excluded" {
  zeros = "0".repeat(100_000)
  recognizer =
    Recognizer.new([Scheme { ..any_number(zeros.size, Check.luhn()), excluded: [zeros] }])
  expect recognizer.read(zeros).status == :impossible
  expect recognizer.read(zeros[2..]).next_digits == [1, 2, 3, 4, 5, 6, 7, 8, 9]
}

test "a paste of a million characters, half of them separators, is read" {
  size = 500_000
  dotted = Scheme { ..any_number(size, Check.luhn()), groupings: [".#".repeat(size)] }
  recognizer =
    Recognizer.new([dotted, Scheme { ..any_number(2), name: "two", groupings: ["(#)#"] }])
  paste = "(0)0" + ".0".repeat(size - 2)
  expect recognizer.read(paste).status == :complete
  expect recognizer.read(paste + ")").grouped == paste + ")"
}

test "a long paste isn't looked for among the excluded numbers of each length" {
  lengths = List.filled_by(1000, nth => 2 + nth)
  excluded = lengths.flat_map(length => List.filled_by(20, nth => nth.zero_pad(length)))
  recognizer =
    Recognizer.new([Scheme { ..any_number(2), lengths, groupings: [".*".repeat(1001)], excluded }])
  reading = recognizer.read("0.".repeat(500_000))
  expect reading.status == :impossible and reading.separators.size == 1001
}

test "a scheme that's made from a table's rows can give its length once for each row" {
  rows = 100_000
  prefixes = List.filled_by(rows, row => "{40_000_000 + 7 * row}")
  once = each(
    Scheme { ..any_number(16, Check.luhn()), prefixes },
    Scheme { ..any_number(16), prefixes, groupings: ["**** **** **** ****"] },
  )

  plain = Recognizer.new([once])
  repeated = Recognizer.new([Scheme { ..once, lengths: List.filled(rows, 16) }])
  expect repeated.read("4000000700000005").status == :complete
  for text in ["", "4000000", "40000001", "40699993", "4000000700000005", "40000007A"] {
    expect repeated.read(text) == plain.read(text)
  }
}

test "a repeated length costs next to nothing, whatever else the scheme has thousands of" {
  plain = any_number(16)
  lettered = Scheme { ..plain, groupings: ["*".repeat(17)] }
  numbers = List.filled_by(5000, nth => nth.zero_pad(4))
  large = each(
    Scheme { ..plain, prefixes: numbers },
    Scheme { ..lettered, prefixes: numbers.map(number => number + "A") },
    Scheme { ..plain, lengths: List.filled_by(3000, nth => 16 + nth) },
    Scheme { ..plain, groupings: List.filled_by(3000, nth => "#".repeat(16 + nth)) },
    Scheme { ..plain, lengths: [16, 17], excluded: numbers.map(number => number.pad_end(17, '0')) },
    Scheme { ..lettered, check: Check { weights: [1], characters: numbers.join("X") } },
  )

  repeated = Scheme { ..large, lengths: List.filled(6_000_000, 16) + large.lengths }
  expect Recognizer.new([repeated]).read("1234") == Recognizer.new([large]).read("1234")
}
