// A check's characters have to fit its place, or some real numbers could never be typed.

import numbering { Check, Recognizer, Scheme }
import random
import ./helpers { complaint }
import ./model { fits_check }
import ./random_schemes { random_filling, random_lettered_schemes }
import ./sample_schemes { isbn }

test "an ISBN is refused unless X and the digits all fit its last place, at each length" {
  (bad, character, length) = each(
    (Scheme { ..isbn, groupings: [] }, "X", 10),
    (Scheme { ..isbn, groupings: ["#-####-####-#"] }, "X", 10),
    (Scheme { ..isbn, groupings: ["#-####-####-@"] }, "0", 10),
    (Scheme { ..isbn, lengths: [9, 10] }, "X", 9),
  )

  expect complaint([bad])
    == "scheme \"ISBN\" is invalid: "
      + "its check's character {character} doesn't fit the check's place at length {length}"
}

test "an ISBN whose last place is for either wins a number that ends in X" {
  expect Recognizer.new([isbn]).read("080442957X").winner == "ISBN"
}

test "a check that lists no characters is accepted, even in a letter's place" {
  hopeless = Scheme { ..isbn, groupings: ["#-####-####-@"], check: Check.luhn() }
  expect Recognizer.new([hopeless]).read("").candidates == []
}

test "a scheme is refused just if a character doesn't fit, and for one that doesn't" (seed: u64) {
  var rng = random.new(seed)
  for drawn in random_lettered_schemes(edit rng, 4, 8) {
    // The modulus never picks a third character, but that has to fit too.
    characters = random_filling(edit rng, "*".repeat(rng.between(1, 3)))
    check = Check { weights: [1], modulus: 2, characters, tail: rng.below(3) }
    scheme = Scheme { ..drawn, check }

    reasons = scheme.lengths.flat_map(length => {
      misfits = characters.chars.filter(key => not fits_check(scheme, length, key))
      misfits.map(key => "character {key} doesn't fit the check's place at length {length}")
    })

    if complaint([scheme]) is some(message) {
      expect reasons.any(reason => message.ends_with(reason))
    } else {
      expect reasons == []
    }
  }
}
