// Sets of schemes whose ranges often nest, overlap and tie.

import numbering { Check, Ending, Scheme }
import random { Rng }
import ./model { ValidNumber, digits, ends_of, fits, fits_check, letters, shape_of }

pub fn random_schemes(edit rng: Rng, max_length: Int) -> List<Scheme> {
  List.filled_by(rng.between(1, 5), index => random_scheme(edit rng, "scheme {index}", max_length))
}

fn random_scheme(edit rng: Rng, name: Str, max_length: Int) -> Scheme {
  check = if rng.chance(0.6) { some(random_check(edit rng)) } else { none }
  shortest = Int(check?.digit_count else 0) + 1
  lengths = List.filled_by(rng.between(1, 3), _ => rng.between(shortest, max_length))
  longest = lengths.max() else panic("there's a length")
  prefixes = List.filled_by(rng.between(1, 3), _ => random_range(edit rng, rng.between(1, longest)))
  var groupings = List<Text>()
  if rng.chance(0.8) {
    for size in 1..=max_length {
      if size == max_length or rng.chance(0.3) { groupings.push(random_pattern(edit rng, size)) }
    }
  }

  rng.shuffle(edit groupings)
  Scheme { name, prefixes, lengths, groupings, check }
}

// Schemes of 6 to 45 digits, whose ranges start as the same number does, so that they meet.
pub fn random_long_schemes(edit rng: Rng) -> List<Scheme> {
  landmark = random_digits(edit rng, 38)
  usual = if rng.chance(0.5) { rng.between(8, 20) } else { rng.between(8, 43) }
  List.filled_by(
    rng.between(1, 4),
    index => random_long_scheme(edit rng, "scheme {index}", landmark, usual),
  )
}

fn random_long_scheme(edit rng: Rng, name: Str, landmark: Str, usual_length: Int) -> Scheme {
  lengths = List.filled_by(rng.between(1, 3), _ => usual_length + rng.between(-2, 2))
  longest = lengths.max() else panic("there's a length")
  prefixes = List.filled_by(rng.between(1, 3), _ => {
    // One range in three reaches the check digits, or is too long for some of the lengths.
    size = if rng.chance(0.33) { longest - rng.below(3) } else { rng.between(1, longest) }
    random_range_near(edit rng, landmark.first_bytes(size))
  })

  check: Check? = match rng.below(4) {
    0 => none
    1 => Check.luhn()
    else => random_check(edit rng)
  }

  Scheme { name, prefixes, lengths, groupings: [random_pattern(edit rng, longest)], check }
}

fn random_range_near(edit rng: Rng, prefix: Str) -> Text {
  if rng.chance(0.2) { return prefix }

  changed = rng.between(1, if rng.chance(0.7) { min(3, prefix.size) } else { prefix.size })
  kept = prefix[..prefix.size - changed]
  List.filled_by(2, _ => kept + random_digits(edit rng, changed)).sorted().join("-")
}

// The same scheme, with the stem in front of each of its numbers.
pub fn behind_stem(edit rng: Rng, scheme: Scheme, stem: Str) -> Scheme {
  stem_pattern = with_marks(random_pattern(edit rng, stem.size), shape_of(stem))
  Scheme {
    ..scheme,
    prefixes: scheme.prefixes.map(range => "{stem}{ends_of(range).0}-{stem}{ends_of(range).1}"),
    lengths: scheme.lengths.map(length => stem.size + length),
    groupings: scheme.groupings.map(pattern => stem_pattern + pattern),
  }
}

// The same schemes, with lists that often have all the valid numbers of a start, or all but one.
// Some entries are repeats, are invalid anyway, or are another scheme's numbers.
pub fn with_exclusions(
  edit rng: Rng,
  take schemes: List<Scheme>,
  valid: [ValidNumber],
) -> List<Scheme> {
  if valid.is_empty() { return schemes }

  for _ in 0..rng.between(1, 6) {
    sample = valid[rng.below(valid.size)]
    start = sample.number[..max(0, sample.number.size - rng.below(4))]
    var entries = valid.map(each => each.number).filter(number => number.starts_with(start))
    rng.shuffle(edit entries)
    if rng.chance(0.3) { _ = entries.pop() }
    entries.push(start + random_filling(edit rng, "*".repeat(sample.number.size - start.size)))

    edit scheme = schemes[if rng.chance(0.8) { sample.scheme } else { rng.below(schemes.size) }]
    scheme.excluded += entries.filter(number => scheme.lengths.has(number.size))
  }

  schemes
}

// The same scheme, with some of these keys as its separators. Each pattern has its own.
pub fn with_separators(edit rng: Rng, scheme: Scheme, keys: [Char]) -> Scheme {
  groupings = scheme.groupings.map(pattern => {
    (first, second) = (keys[rng.below(keys.size)], keys[rng.below(keys.size)])
    pattern.replace("..", ".·").replace(".", "{first}").replace("·", "{second}")
  })

  Scheme { ..scheme, groupings }
}

// Runs of 0 and 9 are common, since they lead to the ends of a range.
pub fn random_digits(edit rng: Rng, size: Int) -> Text {
  choices = ["0123456789", "0123456789", "0", "9", "09"][rng.below(5)]
  var text = ""
  for _ in 0..size {
    at = rng.below(choices.size)
    text += choices[at..at + 1]
  }

  text
}

fn random_pattern(edit rng: Rng, size: Int) -> Text {
  slots = ["#", "#", ".#", ".#", ".#", "·#", "..#"]
  List.filled_by(size, _ => slots[rng.below(slots.size)]).join("")
}

fn random_range(edit rng: Rng, size: Int) -> Text {
  // Most ranges start with 0 or 1, so that they meet.
  count = 10.pow(size)
  low = rng.below(if rng.chance(0.8) { count / 5 } else { count })
  if rng.chance(0.3) { return low.zero_pad(size) }

  high = min(low + rng.below(10.pow(rng.between(1, size))), count - 1)
  "{low.zero_pad(size)}-{high.zero_pad(size)}"
}

fn random_check(edit rng: Rng) -> Check {
  modulus = rng.between(2, if rng.chance(0.7) { 13 } else { 130 })
  ending: Ending = match rng.below(3) {
    0 => :complement
    1 => :remainder
    else => :listed(List.filled_by(modulus, _ => random_ending(edit rng)))
  }

  Check {
    weights: List.filled_by(
      rng.between(1, 3),
      _ => u16(rng.below(if rng.chance(0.3) { 2 } else { 15 })),
    ),
    direction: if rng.chance(0.5) { :from_left } else { :from_right },
    sums_product_digits: rng.chance(0.3),
    modulus: u16(modulus),
    ending,
    digit_count: if rng.chance(0.8) { 1 } else { 2 },
  }
}

// Most remainders have no ending, so that there are dead ends.
fn random_ending(edit rng: Rng) -> u16? {
  if rng.chance(0.3) { u16(rng.below(14)) } else { none }
}

// Schemes with letters, whose ranges start as the same text does, but may then differ in shape.
pub fn random_lettered_schemes(edit rng: Rng, min_length: Int, max_length: Int) -> List<Scheme> {
  landmark = random_filling(edit rng, "*".repeat(max_length))
  List.filled_by(rng.between(1, 5), index => {
    random_lettered_scheme(edit rng, "scheme {index}", landmark, min_length)
  })
}

fn random_lettered_scheme(edit rng: Rng, name: Str, landmark: Str, min_length: Int) -> Scheme {
  loop {
    lengths = List.filled_by(rng.between(1, 2), _ => rng.between(min_length, landmark.size))
    groupings = Set.of([lengths[0], landmark.size]).map(size => {
      with_marks(random_pattern(edit rng, size), random_marks(edit rng, landmark[..size]))
    })

    prefixes = List.filled_by(rng.between(1, 3), _ => {
      random_lettered_range(edit rng, landmark[..rng.between(1, min(12, lengths[0]))])
    })

    drawn = random_lettered_check(edit rng)
    has_room = lengths.all(length => length > drawn.digit_count + drawn.tail)
    check = if has_room and rng.chance(0.8) { some(drawn) } else { none }
    scheme = Scheme { name, prefixes, lengths, groupings, check }
    fitting = prefixes.filter(range => {
      low = ends_of(range).0
      lengths.all(length => length < low.size or fits(scheme, length, low))
    })

    if not fitting.is_empty() {
      return Scheme { ..scheme, prefixes: fitting, check: fitting_check(scheme) }
    }
  }
}

// The scheme's check, without the characters that it would be refused for.
fn fitting_check(scheme: Scheme) -> Check? {
  check = try scheme.check
  listed = check.characters else return check
  kept = listed.chars.filter(key => scheme.lengths.all(length => fits_check(scheme, length, key)))
  characters = kept.map(key => "{key}").join("")
  Check { ..check, characters: if characters == "" { none } else { some(characters) } }
}

// Places that this text mostly fits.
fn random_marks(edit rng: Rng, text: Str) -> Text {
  shape_of(text).char_list().map(mark => random_key(edit rng, "{mark}{mark}{mark}****#@")).join("")
}

fn random_lettered_range(edit rng: Rng, prefix: Str) -> Text {
  kept = prefix[..rng.between(0, prefix.size)]
  like = if rng.chance(0.6) { prefix } else { random_filling(edit rng, "*".repeat(prefix.size)) }
  shape = shape_of(like[kept.size..])
  List.filled_by(2, _ => kept + random_filling(edit rng, shape)).sorted().join("-")
}

fn random_lettered_check(edit rng: Rng) -> Check {
  var check = random_check(edit rng)
  if rng.chance(0.3) { check.tail = rng.between(1, 2) }
  if rng.chance(0.5) {
    // With few values among them, letters can't reach every remainder.
    values = List.filled_by(rng.between(1, 4), _ => u16(rng.below(65536)))
    check.letter_values = List.filled_by(26, _ => values[rng.below(values.size)])
  }

  if check.digit_count == 1 and rng.chance(0.5) {
    check.characters = random_filling(edit rng, "*".repeat(rng.between(1, 14)))
  }

  check
}

// A text that fits these places. The first and last digit and letter are common.
pub fn random_filling(edit rng: Rng, marks: Str) -> Text {
  var text = ""
  for mark in marks.bytes {
    is_digit = mark == '#' or (mark == '*' and rng.chance(0.5))
    choices = if is_digit { [digits, "09"] } else { [letters, "AZ"] }
    keys = choices[rng.below(2)]
    text += random_key(edit rng, keys)
  }

  text
}

fn random_key(edit rng: Rng, keys: Str) -> Text { "{Char(keys[rng.below(keys.size)])}" }

// The pattern, with these marks in place of its #s.
fn with_marks(pattern: Str, marks: Str) -> Text {
  gaps = pattern.split('#').list()
  List.filled_by(marks.size, at => gaps[at] + marks[at..at + 1]).join("")
}
