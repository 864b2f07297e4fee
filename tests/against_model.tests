// Every short input is read with random schemes, and compared with the model's answer.

import numbering { Reading, Recognizer, Scheme, Separator, Status }
import random
import ./helpers { expect_tie }
import ./model { ValidNumber, all_inputs, digits, gaps, letters, valid_numbers }
import ./random_schemes {
  behind_stem, random_digits, random_filling, random_lettered_schemes, random_schemes,
  with_exclusions,
}

test "every input of up to 3 digits is read as the model reads it" (seed: u64) {
  var rng = random.new(seed)
  compare(random_schemes(edit rng, 3), "", 3)
}

test "every input of up to 4 digits is read as the model reads it" {
  var rng = random.new(each(0..40))
  compare(random_schemes(edit rng, 4), "", 4)
}

// A prefix is often as long as its number, so the check digits fall inside it.
test "prefixes of up to 38 digits are read as the model reads them" {
  stem_size = each(2..=35)
  var rng = random.new(u64(stem_size * 10 + each(0..2)))
  stem = random_digits(edit rng, stem_size)
  compare(random_schemes(edit rng, 3).map(scheme => behind_stem(edit rng, scheme, stem)), stem, 3)
}

test "every input of up to 2 digits and letters is read as the model reads it" (seed: u64) {
  set_time_limit(120s)
  var rng = random.new(seed)
  compare(random_lettered_schemes(edit rng, 1, 2), "", 2, digits + letters)
}

test "every input of up to 3 digits and letters is read as the model reads it" {
  set_time_limit(120s)
  var rng = random.new(each(0..20))
  compare(random_lettered_schemes(edit rng, 2, 3), "", 3, digits + letters)
}

test "prefixes of up to 12 digits and letters are read as the model reads them" {
  stem_size = each(1..=10)
  var rng = random.new(u64(stem_size * 10 + each(0..4)))
  stem = random_filling(edit rng, "*".repeat(stem_size))
  schemes = random_lettered_schemes(edit rng, 1, 2)
  compare(schemes.map(scheme => behind_stem(edit rng, scheme, stem)), stem, 2, digits + letters)
}

test "schemes that exclude numbers of digits are read as the model reads them" (seed: u64) {
  set_time_limit(120s)
  var rng = random.new(seed)
  compare_with_exclusions(edit rng, random_schemes(edit rng, 3), "", 3, digits)
}

test "schemes that exclude numbers with letters are read as the model reads them" (seed: u64) {
  set_time_limit(120s)
  var rng = random.new(seed)
  stem = random_filling(edit rng, "*".repeat(if rng.chance(0.7) { 0 } else { rng.between(1, 10) }))
  schemes =
    random_lettered_schemes(edit rng, 1, 2).map(scheme => behind_stem(edit rng, scheme, stem))
  compare_with_exclusions(edit rng, schemes, stem, 2, digits + letters)
}

fn compare_with_exclusions(
  edit rng: random.Rng,
  schemes: [Scheme],
  stem: Str,
  max_more: Int,
  keys: Str,
) {
  // If the schemes tie, the first one's numbers are excluded, which mustn't hide that.
  inputs = all_inputs(stem, max_more, keys)
  valid = valid_numbers(schemes, inputs)
    else valid_numbers(schemes[..1], inputs)
    else panic("one scheme can't tie")
  compare(with_exclusions(edit rng, schemes, valid), stem, max_more, keys)
}

// Every prefix starts with the stem, and no number has more than `max_more` of the keys after it.
fn compare(schemes: [Scheme], stem: Str, max_more: Int, keys: Str = digits) {
  inputs = all_inputs(stem, max_more, keys)
  valid = valid_numbers(schemes, inputs) else {
    expect_tie(schemes)
    return
  }

  var continuations = Map<Text, List<ValidNumber>>()
  for each in valid {
    for size in 0..=each.number.size {
      continuations.get_or_insert(each.number[..size], []).push(each)
    }
  }

  recognizer = Recognizer.new(schemes)
  for typed in inputs + [stem + "0".repeat(max_more + 1)] {
    reading = recognizer.read(typed)
    expect_reading(reading, schemes, typed, continuations.get(typed) else [])

    var possible = typed[..]
    while possible != "" and not continuations.has(possible) {
      possible = possible[..possible.size - 1]
    }

    expect_grouping(reading, schemes, typed, continuations.get(possible) else [])
    expect recognizer.read(reading.grouped) == reading

    // A separator that's been shown never moves.
    if typed != "" {
      before = recognizer.read(typed[..typed.size - 1])
      expect before.separators.all(separator => reading.separators.has(separator))
    }
  }
}

// `ahead` has the valid numbers that start with the typed text.
fn expect_reading(reading: Reading, schemes: [Scheme], typed: Str, ahead: [ValidNumber]) {
  exact = ahead.first_where(each => each.number == typed)
  longer = ahead.filter(each => each.number != typed)
  status: Status = if ahead.is_empty() {
    :impossible
  } else if exact is none {
    :incomplete
  } else if longer.is_empty() {
    :complete
  } else {
    :extendable
  }

  candidates = Set.of(ahead.map(each => each.scheme)).keys().sorted().map(at => schemes[at].name)
  next = Set.of(longer.map(each => each.number[typed.size])).keys().sorted()
  next_digits = next.filter(byte => byte.is_digit()).map(byte => Int(byte - '0'))

  expect reading.status == status and reading.digits == typed
  expect reading.winner == exact.map(each => schemes[each.scheme].name)
  expect reading.candidates == candidates
  expect reading.certain() == if candidates.size == 1 { some(candidates[0]) } else { none }
  expect reading.next_digits.map(digit => Int(digit)) == next_digits
  expect reading.next_letters == next.filter(byte => byte.is_letter()).map(byte => Char(byte))
}

fn expect_grouping(reading: Reading, schemes: [Scheme], typed: Str, ahead: [ValidNumber]) {
  shapes = Set.of(ahead.map(each => (each.scheme, each.number.size)))
  layouts = shapes.map(((scheme, length)) => gaps(schemes[scheme], length))

  var separators = List<Separator>(), grouped = ""
  for at in 0..max(typed.size, layouts.map(layout => layout.size).max() else 0) {
    choices = Set.of(layouts.map(layout => layout.get(at) else "")).keys()
    agreed = if choices.size == 1 { choices[0] } else { "" }
    if agreed != "" { separators.push(Separator { after: at, text: agreed }) }
    if at < typed.size { grouped += agreed + typed[at..at + 1] }
  }

  expect reading.separators == separators and reading.grouped == grouped
}
