const parts = Scheme { name: "parts", prefixes: ["1", "200-249"], lengths: [2, 4] }

fn complaint(schemes: [Scheme]) -> Text? {
  _ = parse_all(schemes) catch e { return "{e}".trim_prefix(`scheme "parts" is invalid: `) }
  none
}

test "a prefix only has to fit one of the lengths" { expect complaint([parts]) is none }

test "a scheme that makes no sense is refused, with its name and the reason" {
  expect parse_all([parts, parts]) fails InvalidScheme { name: "parts", problem: :duplicate_name }
  expect complaint([parts, parts]) == "another scheme has the same name"
  expect complaint([Scheme { ..parts, prefixes: [] }]) == "it has no prefixes"
  expect complaint([Scheme { ..parts, lengths: [] }]) == "it has no lengths"
  expect complaint([Scheme { ..parts, lengths: [4, 0] }])
    == "its length 0 is too short to hold a number"
  expect complaint([Scheme { ..parts, lengths: [4, 1], check: Check.luhn() }])
    == "its length 1 is too short to hold a number"
  expect complaint([Scheme { ..parts, prefixes: ["55-51"] }])
    == `its prefix "55-51" ends before it starts`
  expect complaint([Scheme { ..parts, prefixes: ["12345"] }])
    == `its prefix "12345" is longer than its numbers`
  expect complaint([Scheme { ..parts, check: Check { weights: [] } }]) == "its check has no weights"
}

test "a length needs room for a character besides the check digits and the tail" {
  tailed = Scheme { ..parts, lengths: [4], check: Check { weights: [1], tail: 2 } }
  expect complaint([tailed]) is none
  expect complaint([Scheme { ..tailed, lengths: [4, 3] }])
    == "its length 3 is too short to hold a number"
}

test "a prefix has to fit the places of every length that has room for it" {
  lettered = Scheme { ..parts, groupings: ["#@", "#*@#"] }
  expect complaint([Scheme { ..lettered, prefixes: ["1", "1A", "10A-20C"] }]) is none
  expect complaint([Scheme { ..lettered, prefixes: ["1", "12"] }])
    == `its prefix "12" doesn't fit its places for digits and letters at length 2`
  expect complaint([Scheme { ..parts, prefixes: ["12A"] }])
    == `its prefix "12A" doesn't fit its places for digits and letters at length 4`
}

test "groupings have to give each length one pattern" {
  expect complaint([Scheme { ..parts, groupings: ["#-#", "## ## ##"] }]) is none
  expect complaint([Scheme { ..parts, groupings: ["#-##"] }])
    == "none of its groupings has room for 4 digits"
  expect complaint([Scheme { ..parts, groupings: ["##-##", "# ###"] }])
    == `its grouping "# ###" has as many digits as another of its groupings`
  expect complaint([Scheme { ..parts, groupings: ["00-0#"] }])
    == `its grouping "00-0#" has a digit where it should have #, @, * or a separator`
}
