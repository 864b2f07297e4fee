// Why the remainder so far is all that matters about the typed part of a payload, and why one round
// of the weights is enough to search from each remainder.

part of check

// Whether the payload's digits from `at` on can turn a remainder into one that has an ending.
spec fn Checksum.reaches_ending(self, remainder: Int, at: Int, payload_size: Int) -> Bool {
  decreases payload_size - at

  if at >= payload_size {
    return 0 <= remainder < @endings.size and @endings[remainder] is not none
  }

  any symbol: Symbol {
    @reaches_ending(@remainder_after(remainder, symbol, at, payload_size), at + 1, payload_size)
  }
}

proof fn zeros_keep_ending(checksum: Checksum, remainder: Int, at: Int, payload_size: Int) {
  require 0 <= remainder < checksum.endings.size
  decreases payload_size - at
  claim if checksum.endings[remainder] is not none {
    checksum.reaches_ending(remainder, at, payload_size)
  }

  if at < payload_size { zeros_keep_ending(checksum, remainder, at + 1, payload_size) }
}

spec fn is_reached(reached_at: Map<Size, Int>, remainder: Size, at: Int) -> Bool {
  reached_at.get(remainder) is some(first) and first <= at
}

// Whether no remainder that's been reached has an ending, and each has been tried with every digit
// for one round of the weights, or as much of one as comes before `end`.
spec fn Checksum.is_searched(
  self,
  reached_at: Map<Size, Int>,
  end: Int,
  payload_size: Int,
) -> Bool {
  every each, first in reached_at {
    each < @endings.size
      and @endings[each] is none
      and every at in first..min(end, first + @weights.size) {
        every symbol: Symbol {
          is_reached(reached_at, @remainder_after(each, symbol, at, payload_size), at + 1)
        }
      }
  }
}

proof fn one_more_place_searched(
  checksum: Checksum,
  before: Map<Size, Int>,
  after: Map<Size, Int>,
  tried: [Size],
  at: Int,
  payload_size: Int,
) {
  require checksum.is_searched(before, at, payload_size)
  require every each, first in before { at - first >= checksum.weights.size or tried.has(each) }
  require every each, first in before { after.get(each) == first }
  require every each, first in after {
    before.has(each)
      or (first == at + 1 and each < checksum.endings.size and checksum.endings[each] is none)
  }

  require every each in tried {
    every symbol: Symbol {
      is_reached(after, checksum.remainder_after(each, symbol, at, payload_size), at + 1)
    }
  }

  claim checksum.is_searched(after, at + 1, payload_size)
}

proof fn search_is_complete(
  checksum: Checksum,
  reached_at: Map<Size, Int>,
  remainder: Size,
  at: Int,
  payload_size: Int,
) {
  require checksum.is_searched(reached_at, payload_size, payload_size)
  require is_reached(reached_at, remainder, at)
  decreases payload_size - at
  claim not checksum.reaches_ending(remainder, at, payload_size)

  if at < payload_size {
    prove every symbol: Symbol {
      not checksum.reaches_ending(
        checksum.remainder_after(remainder, symbol, at, payload_size),
        at + 1,
        payload_size,
      )
    } by {
      next = checksum.remainder_after(remainder, symbol, at, payload_size)
      later_rounds_add_nothing(checksum, reached_at, remainder, symbol, at, payload_size)
      search_is_complete(checksum, reached_at, next, at + 1, payload_size)
    }
  }
}

proof fn later_rounds_add_nothing(
  checksum: Checksum,
  reached_at: Map<Size, Int>,
  remainder: Size,
  symbol: Symbol,
  at: Int,
  payload_size: Int,
) {
  require checksum.is_searched(reached_at, payload_size, payload_size)
  require is_reached(reached_at, remainder, at) and at < payload_size
  decreases at - (reached_at.get(remainder) else at)
  claim is_reached(
    reached_at,
    checksum.remainder_after(remainder, symbol, at, payload_size),
    at + 1,
  )

  // The place that is one round earlier has the same weight.
  earlier = at - checksum.weights.size
  if is_reached(reached_at, remainder, earlier) {
    later_rounds_add_nothing(checksum, reached_at, remainder, symbol, earlier, payload_size)
  }
}

proof fn leads_to_pass_by_remainder(checksum: Checksum, typed: [Symbol], length: Int) {
  spec payload_size = length - checksum.digit_count

  claim if payload_size < 0 { not checksum.leads_to_pass(typed, length) }
  claim if 0 <= payload_size <= typed.size {
    checksum.leads_to_pass(typed, length) == starts_ending(checksum, typed, payload_size)
  }

  claim if typed.size <= payload_size {
    checksum.leads_to_pass(typed, length) == checksum.reaches_ending(
      checksum.sum_remainder(typed, payload_size),
      typed.size,
      payload_size,
    )
  }

  if payload_size < 0 { too_short_to_pass(checksum, typed, length) }
  if 0 <= payload_size <= typed.size { within_ending(checksum, typed, payload_size) }
  if typed.size <= payload_size { within_payload(checksum, typed, payload_size) }
}

spec fn starts_ending(checksum: Checksum, typed: [Symbol], payload_size: Int) -> Bool {
  require 0 <= payload_size <= typed.size

  checksum.endings[checksum.sum_remainder(typed[..payload_size], payload_size)] is some(ending)
    and typed[payload_size..].is_prefix_of(ending)
}

proof fn too_short_to_pass(checksum: Checksum, typed: [Symbol], length: Int) {
  require length < checksum.digit_count
  decreases length - typed.size
  claim not checksum.leads_to_pass(typed, length)

  if typed.size < length {
    prove every symbol: Symbol { not checksum.leads_to_pass(typed + [symbol], length) } by {
      too_short_to_pass(checksum, typed + [symbol], length)
    }
  }
}

proof fn within_ending(checksum: Checksum, typed: [Symbol], payload_size: Int) {
  require 0 <= payload_size <= typed.size

  spec length = payload_size + checksum.digit_count

  decreases payload_size + checksum.digit_count - typed.size

  claim checksum.leads_to_pass(typed, length) == starts_ending(checksum, typed, payload_size)

  if typed.size < length {
    prove every symbol: Symbol {
      checksum.leads_to_pass(typed + [symbol], length)
        == starts_ending(checksum, typed + [symbol], payload_size)
    } by {
      within_ending(checksum, typed + [symbol], payload_size)
    }

    if checksum.endings[checksum.sum_remainder(typed[..payload_size], payload_size)]
        is some(ending) {
      next = ending[typed.size - payload_size]
      prove if starts_ending(checksum, typed, payload_size) {
        starts_ending(checksum, typed + [next], payload_size)
      }
    }
  }
}

proof fn within_payload(checksum: Checksum, typed: [Symbol], payload_size: Int) {
  require typed.size <= payload_size

  spec length = payload_size + checksum.digit_count
  spec remainder = checksum.sum_remainder(typed, payload_size)

  decreases payload_size - typed.size

  claim checksum.leads_to_pass(typed, length)
    == checksum.reaches_ending(remainder, typed.size, payload_size)

  if typed.size == payload_size {
    within_ending(checksum, typed, payload_size)
  } else {
    prove every symbol: Symbol {
      checksum.leads_to_pass(typed + [symbol], length) == checksum.reaches_ending(
        checksum.remainder_after(remainder, symbol, typed.size, payload_size),
        typed.size + 1,
        payload_size,
      )
    } by {
      within_payload(checksum, typed + [symbol], payload_size)
    }
  }
}
