// Why the remainder so far is all that matters about the typed part of a payload, and why it's
// enough to try each remainder once with each sort of blank.

part of check

// The remainder of a payload that starts with these symbols, and goes on with its places' lowest.
spec fn Checksum.filled_remainder(
  self,
  typed: [Symbol],
  payload_size: Int,
  places: [Place],
) -> Int {
  claim 0 <= result < @endings.size

  rest = @lowest_sum(typed.size, payload_size, places)
  (@sum_remainder(typed, payload_size) + rest).floor_mod(@endings.size)
}

// What the payload's blanks from `at` on add to the sum, if each has its lowest symbol.
spec fn Checksum.lowest_sum(self, at: Int, payload_size: Int, places: [Place]) -> Int {
  decreases payload_size - at

  if at >= min(payload_size, places.size) { return 0 }
  @term_for(place_in(places, at).lowest, @weight_in(at, payload_size))
    + @lowest_sum(at + 1, payload_size, places)
}

spec fn Checksum.blank_in(self, at: Int, payload_size: Int, places: [Place]) -> Blank {
  Blank { place: place_in(places, at), weight: @weight_in(at, payload_size) }
}

// The remainder once the symbol has replaced a blank's lowest one.
spec fn Checksum.remainder_with(self, remainder: Int, symbol: Symbol, blank: Blank) -> Int {
  claim 0 <= result < @endings.size

  change = @term_for(symbol, blank.weight) - @term_for(blank.place.lowest, blank.weight)
  (remainder + change).floor_mod(@endings.size)
}

spec fn Checksum.can_end(self, remainder: Int, payload_size: Int, places: [Place]) -> Bool {
  0 <= remainder < @endings.size
    and @endings[remainder] is some(ending)
    and every at, symbol in ending { place_in(places, payload_size + at).allows(symbol) }
}

// Whether the payload's blanks from `at` on can turn a remainder into one that has an ending.
spec fn Checksum.reaches_ending(
  self,
  remainder: Int,
  at: Int,
  payload_size: Int,
  places: [Place],
) -> Bool {
  decreases payload_size - at

  if at >= payload_size { return @can_end(remainder, payload_size, places) }

  blank = @blank_in(at, payload_size, places)
  any symbol: Symbol {
    blank.place.allows(symbol)
      and @reaches_ending(@remainder_with(remainder, symbol, blank), at + 1, payload_size, places)
  }
}

proof fn lowest_keep_ending(
  checksum: Checksum,
  remainder: Int,
  at: Int,
  payload_size: Int,
  places: [Place],
) {
  decreases payload_size - at
  claim if checksum.can_end(remainder, payload_size, places) {
    checksum.reaches_ending(remainder, at, payload_size, places)
  }

  if at < payload_size {
    lowest_keep_ending(checksum, remainder, at + 1, payload_size, places)
  }
}

proof fn leads_to_pass_by_remainder(
  checksum: Checksum,
  typed: [Symbol],
  length: Int,
  places: [Place],
) {
  spec payload_size = length - checksum.digit_count - checksum.tail
  spec can_pass = checksum.leads_to_pass(typed, length, places)

  claim if can_pass {
    payload_size >= 0 and typed.size <= length and are_in_place(typed, places)
  }

  claim if 0 <= payload_size <= typed.size <= length and are_in_place(typed, places) {
    can_pass == starts_ending(checksum, typed, payload_size, places)
  }

  claim if typed.size <= payload_size and are_in_place(typed, places) {
    can_pass == checksum.reaches_ending(
      checksum.filled_remainder(typed, payload_size, places),
      typed.size,
      payload_size,
      places,
    )
  }

  start_has_to_fit(checksum, typed, length, places)
  if are_in_place(typed, places) {
    if 0 <= payload_size <= typed.size <= length {
      within_ending(checksum, typed, payload_size, places)
    }

    if typed.size <= payload_size { within_payload(checksum, typed, payload_size, places) }
  }
}

spec fn starts_ending(
  checksum: Checksum,
  typed: [Symbol],
  payload_size: Int,
  places: [Place],
) -> Bool {
  require 0 <= payload_size <= typed.size

  remainder = checksum.sum_remainder(typed[..payload_size], payload_size)
  checksum.can_end(remainder, payload_size, places)
    and checksum.endings[remainder] is some(ending)
    and typed[payload_size..min(typed.size, payload_size + ending.size)].is_prefix_of(ending)
}

proof fn start_has_to_fit(checksum: Checksum, typed: [Symbol], length: Int, places: [Place]) {
  spec is_hopeless =
    length < checksum.digit_count + checksum.tail or not are_in_place(typed, places)

  decreases length - typed.size

  claim if is_hopeless { not checksum.leads_to_pass(typed, length, places) }

  if is_hopeless and typed.size < length {
    prove every symbol: Symbol { not checksum.leads_to_pass(typed + [symbol], length, places) } by {
      start_has_to_fit(checksum, typed + [symbol], length, places)
    }
  }
}

proof fn within_ending(checksum: Checksum, typed: [Symbol], payload_size: Int, places: [Place]) {
  spec length = payload_size + checksum.digit_count + checksum.tail

  require 0 <= payload_size <= typed.size <= length and are_in_place(typed, places)
  decreases payload_size + checksum.digit_count + checksum.tail - typed.size

  claim checksum.leads_to_pass(typed, length, places)
    == starts_ending(checksum, typed, payload_size, places)

  if typed.size < length {
    prove every symbol: Symbol {
      checksum.leads_to_pass(typed + [symbol], length, places)
        == (place_in(places, typed.size).allows(symbol)
          and starts_ending(checksum, typed + [symbol], payload_size, places))
    } by {
      start_has_to_fit(checksum, typed + [symbol], length, places)
      if place_in(places, typed.size).allows(symbol) {
        within_ending(checksum, typed + [symbol], payload_size, places)
      }
    }

    if checksum.endings[checksum.sum_remainder(typed[..payload_size], payload_size)]
        is some(ending) {
      next = ending.get(typed.size - payload_size) else place_in(places, typed.size).lowest
      prove if starts_ending(checksum, typed, payload_size, places) {
        starts_ending(checksum, typed + [next], payload_size, places)
      }
    }
  }
}

proof fn within_payload(checksum: Checksum, typed: [Symbol], payload_size: Int, places: [Place]) {
  require typed.size <= payload_size and are_in_place(typed, places)

  spec length = payload_size + checksum.digit_count + checksum.tail
  spec remainder = checksum.filled_remainder(typed, payload_size, places)

  decreases payload_size - typed.size

  claim checksum.leads_to_pass(typed, length, places)
    == checksum.reaches_ending(remainder, typed.size, payload_size, places)

  if typed.size == payload_size {
    within_ending(checksum, typed, payload_size, places)
  } else {
    blank = checksum.blank_in(typed.size, payload_size, places)
    prove every symbol: Symbol {
      checksum.leads_to_pass(typed + [symbol], length, places)
        == (blank.place.allows(symbol)
          and checksum.reaches_ending(
            checksum.remainder_with(remainder, symbol, blank),
            typed.size + 1,
            payload_size,
            places,
          ))
    } by {
      start_has_to_fit(checksum, typed + [symbol], length, places)
      if blank.place.allows(symbol) {
        within_payload(checksum, typed + [symbol], payload_size, places)
      }
    }
  }
}
