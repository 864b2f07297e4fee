// The schemes that the tests share. A test that needs another derives it from one of these, or
// makes it with `scheme`.

import numbering { Check, Recognizer, Scheme }

pub fn scheme(name: Str, prefix: Str, length: Int, pattern: Str, check: Check? = none) -> Scheme {
  Scheme { name, prefixes: [prefix], lengths: [length], groupings: [pattern], check }
}

pub fn without(given: Scheme, take excluded: List<Text>) -> Scheme { Scheme { ..given, excluded } }

// A scheme of four digits, for trying a pattern.
pub fn pin(pattern: Str) -> Scheme { scheme("PIN", "1", 4, pattern) }

pub const visa = scheme("Visa", "4", 16, "#### #### #### ####", Check.luhn())
pub const elo = Scheme { ..visa, name: "Elo", prefixes: ["401178"] }

pub const maestro = Scheme {
  name: "Maestro",
  prefixes: ["6759"],
  lengths: [12, 13, 14, 15, 16, 17, 18, 19],
  groupings: ["#### #### #### #### ###"],
  check: Check.luhn(),
}

pub const phone = scheme("Phone", "2-9", 10, "(###) ###-####")
pub const tel = scheme("Tel", "0", 10, "(##) ####.####")

pub const order = scheme("Order", "PO", 6, "@@-####")
pub const sample = scheme("Sample", "PO999", 6, "@@###/#")
pub const parts = scheme("Part", "A-Z", 6, "@*-****")
pub const ups = scheme("UPS", "1Z", 18, "#@ *** *** ** #### ####", ups_check)
pub const isbn = scheme("ISBN", "0-9", 10, "#-####-####-*", isbn_check)
pub const post = scheme("Post", "AA-ZZ", 13, "@@ ### ### ### @@", post_check)
pub const registered = Scheme { ..post, name: "Registered", prefixes: ["RA-RZ"] }

pub const ups_check = Check {
  weights: [0, 0, 1, 2, 1, 2, 1, 2, 1, 2, 1, 2, 1, 2, 1, 2, 1],
  direction: :from_left,
  letter_values: [2, 3, 4, 5, 6, 7, 8, 9, 0, 1, 2, 3, 4, 5, 6, 7, 8, 9, 0, 1, 2, 3, 4, 5, 6, 7],
}

pub const isbn_check = Check {
  weights: [2, 3, 4, 5, 6, 7, 8, 9, 10],
  modulus: 11,
  characters: "0123456789X",
}

pub const post_check = Check {
  weights: [0, 0, 8, 6, 4, 2, 3, 5, 9, 7],
  direction: :from_left,
  modulus: 11,
  characters: "51234567890",
  tail: 2,
}

// Six issuers, whose ranges nest.
pub fn issuers() -> Recognizer {
  Recognizer.new([
    card("Visa", ["4"], [16, 19]),
    card("Mastercard", ["51-55", "2221-2720"], [16]),
    card("Amex", ["34", "37"], [15]),
    card("Diners", ["300-305", "36"], [14]),
    card("Elo", ["401178-401179", "5099"], [16]),
    card("Maestro", ["50"], [16]),
  ])
}

fn card(name: Str, take prefixes: List<Text>, take lengths: List<Int>) -> Scheme {
  groupings: List<Text> = ["#### ###### #####", "#### #### #### #### ###"]
  Scheme { name, prefixes, lengths, groupings, check: Check.luhn() }
}

// Two schemes with the same prefix, which agree only on their first separator.
pub fn short_and_long() -> Recognizer {
  Recognizer.new([
    Scheme { name: "short", prefixes: ["1"], lengths: [4], groupings: ["#.##/#"] },
    Scheme { name: "long", prefixes: ["1"], lengths: [6], groupings: ["#.#·##·##"] },
  ])
}
