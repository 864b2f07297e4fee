// Test and dummy numbers, which pass every check but are never issued.

import numbering { Check, InvalidScheme, Recognizer, Scheme }

const visa = scheme("Visa", "4", 16, "#### #### #### ####", Check.luhn())
const order = scheme("Order", "PO", 6, "@@-####")
const parts = scheme("Part", "A-Z", 6, "@*-****")

fn scheme(name: Str, prefix: Str, length: Int, pattern: Str, check: Check? = none) -> Scheme {
  Scheme { name, prefixes: [prefix], lengths: [length], groupings: [pattern], check }
}

fn without(given: Scheme, take excluded: List<Text>) -> Scheme { Scheme { ..given, excluded } }

test "an entry that isn't one whole, plain number is refused, with its scheme's name" {
  not_plain = "isn't all plain digits and capitals"
  wrong_length = "doesn't have one of its lengths"
  (given, entry, reason) = each(
    (visa, "4111", wrong_length),
    (visa, "41111111111111111", wrong_length),
    (visa, "", wrong_length),
    (visa, "4111 1111 1111 1111", not_plain),
    (order, "po0000", not_plain),
    (order, "PO-000", not_plain),
    (order, "PO0０", not_plain),  // This has six bytes.
  )

  good = given.prefixes[0].pad_end(given.lengths[0], '0')
  _ = Recognizer.new([parts, without(given, [good, entry])]) catch refusal {
    expect "{refusal}"
      == "scheme \"{given.name}\" is invalid: its excluded number \"{entry}\" {reason}"
    return
  }

  panic("it was accepted")
}

test "a tie is refused even if its only number is excluded" {
  one = Scheme { name: "One", prefixes: ["12"], lengths: [2] }
  two = Scheme { ..one, name: "Two" }
  schemes = [each(one, without(one, ["12"])), each(two, without(two, ["12"]))]
  expect Recognizer.new(schemes) fails InvalidScheme { name: "Two", problem: :tie(_) }
}
