// Numbers of real lengths are too many to list. So the model judges those at the ends of each
// range, and whatever a reading offers is followed to a whole number for the model to judge.

import numbering { Reading, Recognizer, Scheme }
import random { Rng }
import ./helpers { expect_tie, offered }
import ./model { all_inputs, digits, ends_of, fits, gaps, judge, letters, value }
import ./random_schemes {
  random_digits, random_filling, random_lettered_schemes, random_long_schemes,
}

test "long numbers are read as the model judges them" (seed: u64) {
  var rng = random.new(seed)
  schemes = random_long_schemes(edit rng)

  // A run of tied numbers can only begin at an edge.
  if edges(schemes).any(number => judge(schemes, number) == :tied) {
    expect_tie(schemes)
    return
  }

  recognizer = Recognizer.new(schemes)
  var numbers = edges(schemes)
  rng.shuffle(edit numbers)
  for edge in numbers.first_items(8) {
    kept = edge[..if rng.chance(0.5) { edge.size } else { rng.below(edge.size) }]
    number = kept + random_digits(edit rng, edge.size - kept.size)
    expect_every_ending(recognizer, schemes, number[..number.size - 2])
    expect_no_dead_end(edit rng, recognizer, schemes, number[..rng.between(0, number.size)])
  }
}

test "long numbers with letters are read as the model judges them" (seed: u64) {
  set_time_limit(120s)
  var rng = random.new(seed)
  longest = rng.between(5, 16)
  schemes = random_lettered_schemes(edit rng, longest - 2, longest)
  recognizer = Recognizer.new(schemes) catch _ {
    expect_tie(schemes)
    return
  }

  for scheme in schemes {
    (low, high) = ends_of(scheme.prefixes[0])
    length = scheme.lengths[0]
    var number: Text = if rng.chance(0.5) { low } else { high }
    while number.size < length {
      longer = number + random_filling(edit rng, "*")
      if fits(scheme, length, longer) { number = longer }
    }

    end = length - (scheme.check?.tail else 0)
    expect_every_check(recognizer, schemes, number, scheme.check?.digit_count else 1, end)
    expect_no_dead_end(edit rng, recognizer, schemes, number[..rng.between(0, length)])
  }
}

// Tries every key in the `count` places that come before `end`, where the check digits are.
fn expect_every_check(
  recognizer: Recognizer,
  schemes: [Scheme],
  sample: Str,
  count: Int,
  end: Int,
) {
  var is_first = true
  for start in all_inputs(sample[..end - count], count, digits + letters)
      .filter(each => each.size == end) {
    number = start + sample[end..]
    verdict = judge(schemes, number)
    :valid(index) = verdict else {
      expect verdict == :invalid and recognizer.read(number).winner is none
      continue
    }

    expect recognizer.read(number).winner == schemes[index].name
    if is_first { expect_offered(recognizer, schemes[index], number, 0) }
    is_first = false
  }
}

// At each length, the first and last number of each range, and their neighbors outside it.
fn edges(schemes: [Scheme]) -> List<Text> {
  var numbers = List<Text>()
  for length in Set.of(schemes.flat_map(scheme => scheme.lengths)) {
    for range in schemes.flat_map(scheme => scheme.prefixes) {
      (low, high) = ends_of(range)
      if low.size > length { continue }

      numbers.push(low.pad_end(length, '0'))
      numbers.push(high.pad_end(length, '9'))
      if value(low) > 0 {
        numbers.push("{value(low) - 1}".pad_start(low.size, '0').pad_end(length, '9'))
      }

      if high != "9".repeat(high.size) {
        numbers.push("{value(high) + 1}".pad_start(high.size, '0').pad_end(length, '0'))
      }
    }
  }

  numbers
}

// Tries each way to add two digits, which are as many as a random check has.
fn expect_every_ending(recognizer: Recognizer, schemes: [Scheme], start: Str) {
  var is_first = true
  for ending in 0..100 {
    number = start + ending.zero_pad(2)
    :valid(index) = judge(schemes, number) else {
      expect recognizer.read(number).winner is none
      continue
    }

    expect recognizer.read(number).winner == schemes[index].name
    expect_offered(recognizer, schemes[index], number, if is_first { 0 } else { start.size })
    is_first = false
  }
}

// Each key of a valid number is offered, and its scheme stays a candidate with its own separators.
fn expect_offered(recognizer: Recognizer, scheme: Scheme, number: Str, first_key: Int) {
  layout = gaps(scheme, number.size)
  for at in first_key..number.size {
    reading = recognizer.read(number[..at])
    expect reading.status is :incomplete | :extendable
    expect offered(reading).bytes.has(number[at]) and reading.candidates.has(scheme.name)
    expect reading.separators.all(each => layout[each.after] == each.text)
  }
}

// Each candidate and each next key leads to a valid number.
fn expect_no_dead_end(edit rng: Rng, recognizer: Recognizer, schemes: [Scheme], typed: Str) {
  reading = recognizer.read(typed)
  for index, scheme in schemes {
    if reading.candidates.has(scheme.name) {
      expect judge(schemes, finish(edit rng, recognizer, scheme.name, typed)) == :valid(index)
    }
  }

  expect offered(reading).char_list() == (digits + letters).char_list()
    .filter(key => { not recognizer.read("{typed}{key}").candidates.is_empty() })
}

// Types keys that are offered and that keep the scheme a candidate, until it's the winner.
fn finish(edit rng: Rng, recognizer: Recognizer, name: Str, typed: Str) -> Text {
  reading = recognizer.read(typed)
  if reading.winner == name { return typed }

  var keys = offered(reading).char_list()
  rng.shuffle(edit keys)
  key = keys.first_where(each => recognizer.read("{typed}{each}").candidates.has(name))
    else panic("{name} is a candidate after {typed}, but after none of the next digits")
  finish(edit rng, recognizer, name, "{typed}{key}")
}
