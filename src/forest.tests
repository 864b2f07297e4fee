import ./characters { symbols_in }
import ./check { Check }
import ./scheme { Scheme, Tie, parse_all }

fn scheme(name: Str, take prefixes: List<Text>) -> Scheme {
  Scheme { name, prefixes, lengths: [4] }
}

// The names of the winners among four-digit numbers.
fn winners(schemes: [Scheme], typed: Str) -> Text {
  parsed = parse_all(schemes)
  Forest.new(parsed, 4)
    .winners(parsed, symbols_in(typed))
    .map(index => parsed[index].name)
    .join(" ")
}

test "a narrower range takes its numbers from a wider one" {
  schemes = [scheme("wide", ["4"]), scheme("narrow", ["415-424"])]
  expect winners(schemes, each("", "4", "41", "42")) == "wide narrow"
  expect winners(schemes, each("40", "414", "425", "4999")) == "wide"
  expect winners(schemes, each("415", "424", "4200")) == "narrow"
  expect winners(schemes, each("3", "5", "40000")) == ""
}

test "narrower means fewer numbers, and not more digits" {
  schemes = [scheme("long", ["100-399"]), scheme("short", ["2"])]
  expect winners(schemes, "2") == "short"
}

test "a scheme drops out when narrower ranges take all that's left of it" {
  schemes = [scheme("wide", ["4"]), scheme("low", ["410-414"]), scheme("high", ["415-419"])]
  expect winners(schemes, "41") == "low high"
}

test "a range only competes at lengths that its scheme has, and that it fits in" {
  other_length = Scheme { name: "other length", prefixes: ["41"], lengths: [5] }
  too_long = Scheme { name: "too long", prefixes: ["41000-41999"], lengths: [4, 5] }
  expect winners([scheme("wide", ["4"]), other_length, too_long], "41") == "wide"
}

test "a wrong check digit doesn't hand the number to a wider scheme" {
  schemes = [scheme("wide", ["4"]), Scheme { ..scheme("checked", ["41"]), check: Check.luhn() }]
  expect winners(schemes, "4101") == "checked"
  expect winners(schemes, "4102") == ""
}

test "a scheme whose range has no valid number is never a winner" {
  expect winners([Scheme { ..scheme("dead", ["4102-4109"]), check: Check.luhn() }], "") == ""
}

test "equally narrow ranges of two schemes can't share a number" {
  expect winners([scheme("a", ["50-52"]), scheme("b", ["52-54"])], "") fails InvalidScheme {
    name: "b",
    problem: :tie(Tie { other: "a", prefix: "52", length: 4 }),
  }
}

test "a tie's example is in both ranges, even where one has all of a shorter prefix" {
  expect winners([scheme("a", ["50-59"]), scheme("b", ["55-64"])], "") fails InvalidScheme {
    name: "b",
    problem: :tie(Tie { other: "a", prefix: "55", length: 4 }),
  }
}

test "there's no tie within a scheme, or where a narrower range settles it" {
  expect winners([scheme("a", ["50-52", "52-54"])], "52") == "a"

  schemes = [scheme("a", ["50-52"]), scheme("b", ["52-54"]), scheme("c", ["52"])]
  expect winners(schemes, "5") == "a b c"
}

fn lettered(name: Str, prefix: Str, pattern: Str = "****") -> Scheme {
  Scheme { name, prefixes: [prefix], lengths: [4], groupings: [pattern] }
}

test "a range has only the prefixes of its own shape" {
  schemes = [lettered("One", "A8-B1"), lettered("Two", "A")]
  expect winners(schemes, each("A900", "B100")) == "One"
  expect winners(schemes, each("A700", "AZ00")) == "Two"
  expect winners(schemes, "BA") == ""

  digits = [lettered("One", "49-50"), lettered("Two", "45-49")]
  expect winners(digits, "49AA") == "One" and winners(digits, "4A") == ""
}

test "a number that doesn't fit its scheme's places isn't handed to a wider scheme" {
  expect winners([lettered("wide", "4"), scheme("narrow", ["41"])], "41A") == ""
}

test "a tie is refused if its numbers fit either scheme, with an example of the tied shape" {
  expect winners([lettered("a", "R"), lettered("b", "RA-RZ")], "") fails InvalidScheme {
    name: "b",
    problem: :tie(Tie { other: "a", prefix: "RA", length: 4 }),
  }

  expect winners(
    [lettered("a", "R", "@###"), lettered("b", each("R", "RA-RZ"), "@@@@")],
    "",
  ) fails InvalidScheme { name: "b", problem: :tie(_) }
}

test "equally narrow ranges of different shapes don't tie" {
  expect winners([lettered("a", "R0-R9", "@###"), lettered("b", "RA-RZ", "@@@@")], "R") == "a b"
}

test "a tie for numbers that fit no tied scheme is accepted, and they're invalid" {
  // Only 4A to 4Z are left to a and b.
  schemes = [scheme("a", ["4"]), scheme("b", ["4"]), scheme("c", ["40-44", "45-49"])]
  expect winners(schemes + [lettered("wide", "0-9")], "4") == "c"
  expect winners(schemes + [lettered("third", "4")], "") fails InvalidScheme {
    name: "third",
    problem: :tie(Tie { other: "a", prefix: "4A", length: 4 }),
  }
}
