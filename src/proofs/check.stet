// Why the remainder so far is all that matters about the typed part of a payload, and why it's
// enough to try each remainder once with each sort of blank.

part of check

// The remainder of a payload that starts with these symbols, and goes on with its places' lowest.
spec fn Checksum.filled_remainder(
  self,
  typed: [Symbol],
  payload_size: Int,
  places: [Place],
) -> Int {
  claim 0 <= result < @endings.size

  rest = @lowest_sum(typed.size, payload_size, places)
  (@sum_remainder(typed, payload_size) + rest).floor_mod(@endings.size)
}

// What the payload's blanks from `at` on add to the sum, if each has its lowest symbol.
spec fn Checksum.lowest_sum(self, at: Int, payload_size: Int, places: [Place]) -> Int {
  decreases payload_size - at

  if at >= min(payload_size, places.size) { return 0 }
  @spec_term(spec_place_at(places, at).lowest, @spec_weight_at(at, payload_size))
    + @lowest_sum(at + 1, payload_size, places)
}

spec fn Checksum.spec_blank_at(self, at: Int, payload_size: Int, places: [Place]) -> Blank {
  Blank { place: spec_place_at(places, at), weight: @spec_weight_at(at, payload_size) }
}

// The remainder once the symbol has replaced a blank's lowest one.
spec fn Checksum.remainder_with(self, remainder: Int, symbol: Symbol, blank: Blank) -> Int {
  claim 0 <= result < @endings.size

  change = @spec_term(symbol, blank.weight) - @spec_term(blank.place.lowest, blank.weight)
  (remainder + change).floor_mod(@endings.size)
}

spec fn Checksum.can_end(self, remainder: Int, payload_size: Int, places: [Place]) -> Bool {
  0 <= remainder < @endings.size
    and @endings[remainder] is some(ending)
    and every at, symbol in ending { spec_place_at(places, payload_size + at).allows(symbol) }
}

// Whether the payload's blanks from `at` on can turn a remainder into one that has an ending.
spec fn Checksum.reaches_ending(
  self,
  remainder: Int,
  at: Int,
  payload_size: Int,
  places: [Place],
) -> Bool {
  decreases payload_size - at

  if at >= payload_size { return @can_end(remainder, payload_size, places) }

  blank = @spec_blank_at(at, payload_size, places)
  any symbol: Symbol {
    blank.place.allows(symbol)
      and @reaches_ending(@remainder_with(remainder, symbol, blank), at + 1, payload_size, places)
  }
}

proof fn lowest_keep_ending(
  checksum: Checksum,
  remainder: Int,
  at: Int,
  payload_size: Int,
  places: [Place],
) {
  decreases payload_size - at
  claim if checksum.can_end(remainder, payload_size, places) {
    checksum.reaches_ending(remainder, at, payload_size, places)
  }

  if at < payload_size {
    lowest_keep_ending(checksum, remainder, at + 1, payload_size, places)
  }
}

spec fn Checksum.any_reaches_ending(
  self,
  remainders: [Size],
  at: Int,
  payload_size: Int,
  places: [Place],
) -> Bool {
  any each in remainders { @reaches_ending(each, at, payload_size, places) }
}

// Whether these are just what the remainders turn into with the blank's symbols that are below
// `end`.
spec fn Checksum.are_all_after(
  self,
  next: [Size],
  remainders: [Size],
  blank: Blank,
  end: Int,
) -> Bool {
  (every each in remainders {
    every symbol: Symbol {
      if blank.place.lowest <= symbol < end { next.has(@remainder_with(each, symbol, blank)) }
    }
  })
    and every after in next {
      any each in remainders {
        any symbol: Symbol {
          blank.place.lowest <= symbol < end and after == @remainder_with(each, symbol, blank)
        }
      }
    }
}

proof fn one_more_symbol(
  checksum: Checksum,
  before: [Size],
  next: [Size],
  remainders: [Size],
  blank: Blank,
  symbol: Symbol,
) {
  require blank.place.lowest <= symbol and checksum.are_all_after(before, remainders, blank, symbol)
  require next.size == before.size + remainders.size and before.is_prefix_of(next)
  require every i, each in remainders {
    next[before.size + i] == checksum.remainder_with(each, symbol, blank)
  }

  claim checksum.are_all_after(next, remainders, blank, symbol + 1)
}

// Whether the blank turns the first `count` of the reached remainders only into reached ones.
spec fn Checksum.are_tried(self, reached: [Size], count: Int, blank: Blank) -> Bool {
  opaque

  every i in 0..min(count, reached.size) {
    every symbol: Symbol {
      if blank.place.allows(symbol) { reached.has(@remainder_with(reached[i], symbol, blank)) }
    }
  }
}

proof fn stay_tried(checksum: Checksum, before: [Size], after: [Size], count: Int, blank: Blank) {
  require before.is_prefix_of(after)
    and count <= before.size
    and checksum.are_tried(before, count, blank)
  claim checksum.are_tried(after, count, blank)
}

// Trying the untried remainders with a blank loses no way to an ending, and makes up none.
proof fn one_more_blank(
  checksum: Checksum,
  before: [Size],
  count: Size,
  next: [Size],
  after: [Size],
  at: Int,
  payload_size: Int,
  places: [Place],
) {
  spec blank = checksum.spec_blank_at(at, payload_size, places)

  require at < payload_size and every each in before { each < checksum.endings.size }
  require count <= before.size and checksum.are_tried(before, count, blank)
  require checksum.are_all_after(next, before[count..], blank, blank.place.highest + 1)
  require before.is_prefix_of(after)
  require every each: Size { after.has(each) == (before.has(each) or next.has(each)) }

  claim checksum.are_tried(after, before.size, blank)
  claim checksum.any_reaches_ending(before, at, payload_size, places)
    == checksum.any_reaches_ending(after, at + 1, payload_size, places)

  prove every i in count..before.size { before[count..][i - count] == after[i] }
  prove checksum.are_tried(after, before.size, blank)
  prove every each in before {
    checksum.remainder_with(each, blank.place.lowest, blank) == each
  }
}

// After a round of the weights that reaches nothing new, no later blank does.
proof fn search_is_complete(
  checksum: Checksum,
  reached: [Size],
  at: Int,
  payload_size: Int,
  places: [Place],
) {
  spec earlier = at - checksum.weights.size

  require earlier >= places.size
  require every each in reached { not checksum.can_end(each, payload_size, places) }
  require every done in earlier..at {
    checksum.are_tried(reached, reached.size, checksum.spec_blank_at(done, payload_size, places))
  }

  decreases payload_size - at

  claim not checksum.any_reaches_ending(reached, at, payload_size, places)

  if at < payload_size {
    // The blank that is one round earlier has the same weight.
    prove checksum.spec_blank_at(at, payload_size, places)
      == checksum.spec_blank_at(earlier, payload_size, places)
    search_is_complete(checksum, reached, at + 1, payload_size, places)
  }
}

proof fn leads_to_pass_by_remainder(
  checksum: Checksum,
  typed: [Symbol],
  length: Int,
  places: [Place],
) {
  spec payload_size = length - checksum.digit_count - checksum.tail
  spec can_pass = checksum.leads_to_pass(typed, length, places)

  claim if can_pass {
    payload_size >= 0 and typed.size <= length and are_in_place(typed, places)
  }

  claim if 0 <= payload_size <= typed.size <= length and are_in_place(typed, places) {
    can_pass == starts_ending(checksum, typed, payload_size, places)
  }

  claim if typed.size <= payload_size and are_in_place(typed, places) {
    can_pass == checksum.reaches_ending(
      checksum.filled_remainder(typed, payload_size, places),
      typed.size,
      payload_size,
      places,
    )
  }

  start_has_to_fit(checksum, typed, length, places)
  if are_in_place(typed, places) {
    if 0 <= payload_size <= typed.size <= length {
      within_ending(checksum, typed, payload_size, places)
    }

    if typed.size <= payload_size { within_payload(checksum, typed, payload_size, places) }
  }
}

spec fn starts_ending(
  checksum: Checksum,
  typed: [Symbol],
  payload_size: Int,
  places: [Place],
) -> Bool {
  require 0 <= payload_size <= typed.size

  remainder = checksum.sum_remainder(typed[..payload_size], payload_size)
  checksum.can_end(remainder, payload_size, places)
    and checksum.endings[remainder] is some(ending)
    and typed[payload_size..min(typed.size, payload_size + ending.size)].is_prefix_of(ending)
}

proof fn start_has_to_fit(checksum: Checksum, typed: [Symbol], length: Int, places: [Place]) {
  spec is_hopeless =
    length < checksum.digit_count + checksum.tail or not are_in_place(typed, places)

  decreases length - typed.size

  claim if is_hopeless { not checksum.leads_to_pass(typed, length, places) }

  if is_hopeless and typed.size < length {
    prove every symbol: Symbol { not checksum.leads_to_pass(typed + [symbol], length, places) } by {
      start_has_to_fit(checksum, typed + [symbol], length, places)
    }
  }
}

proof fn within_ending(checksum: Checksum, typed: [Symbol], payload_size: Int, places: [Place]) {
  spec length = payload_size + checksum.digit_count + checksum.tail

  require 0 <= payload_size <= typed.size <= length and are_in_place(typed, places)
  decreases payload_size + checksum.digit_count + checksum.tail - typed.size

  claim checksum.leads_to_pass(typed, length, places)
    == starts_ending(checksum, typed, payload_size, places)

  if typed.size < length {
    prove every symbol: Symbol {
      checksum.leads_to_pass(typed + [symbol], length, places)
        == (spec_place_at(places, typed.size).allows(symbol)
          and starts_ending(checksum, typed + [symbol], payload_size, places))
    } by {
      start_has_to_fit(checksum, typed + [symbol], length, places)
      if spec_place_at(places, typed.size).allows(symbol) {
        within_ending(checksum, typed + [symbol], payload_size, places)
      }
    }
  }
}

proof fn within_payload(checksum: Checksum, typed: [Symbol], payload_size: Int, places: [Place]) {
  require typed.size <= payload_size and are_in_place(typed, places)

  spec length = payload_size + checksum.digit_count + checksum.tail
  spec remainder = checksum.filled_remainder(typed, payload_size, places)

  decreases payload_size - typed.size

  claim checksum.leads_to_pass(typed, length, places)
    == checksum.reaches_ending(remainder, typed.size, payload_size, places)

  if typed.size == payload_size {
    within_ending(checksum, typed, payload_size, places)
  } else {
    blank = checksum.spec_blank_at(typed.size, payload_size, places)
    prove every symbol: Symbol {
      checksum.leads_to_pass(typed + [symbol], length, places)
        == (blank.place.allows(symbol)
          and checksum.reaches_ending(
            checksum.remainder_with(remainder, symbol, blank),
            typed.size + 1,
            payload_size,
            places,
          ))
    } by {
      start_has_to_fit(checksum, typed + [symbol], length, places)
      if blank.place.allows(symbol) {
        typing_fills_a_blank(checksum, typed, symbol, payload_size, places)
        within_payload(checksum, typed + [symbol], payload_size, places)
      }
    }
  }
}

proof fn typing_fills_a_blank(
  checksum: Checksum,
  typed: [Symbol],
  symbol: Symbol,
  payload_size: Int,
  places: [Place],
) {
  spec blank = checksum.spec_blank_at(typed.size, payload_size, places)

  require typed.size < payload_size

  claim checksum.filled_remainder(typed + [symbol], payload_size, places)
    == checksum.remainder_with(
      checksum.filled_remainder(typed, payload_size, places),
      symbol,
      blank,
    )

  sum = checksum.sum_remainder(typed, payload_size)
  term = checksum.spec_term(symbol, blank.weight)
  lowest = checksum.spec_term(blank.place.lowest, blank.weight)
  rest = checksum.lowest_sum(typed.size + 1, payload_size, places)
  remainders_add(sum + term, rest, checksum.endings.size)
  remainders_add(sum + lowest + rest, term - lowest, checksum.endings.size)
}
