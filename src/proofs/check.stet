// Why the remainder so far is all that matters about the typed part of a payload.

part of check

// Whether the payload's digits from `at` on can turn a remainder into one that has an ending.
spec fn Checksum.reaches_ending(self, remainder: Int, at: Int, payload_size: Int) -> Bool {
  decreases payload_size - at

  if at >= payload_size {
    return 0 <= remainder < @endings.size and @endings[remainder] is not none
  }

  any digit: Digit {
    @reaches_ending(@remainder_after(remainder, digit, at, payload_size), at + 1, payload_size)
  }
}

proof fn zeros_keep_ending(checksum: Checksum, remainder: Int, at: Int, payload_size: Int) {
  require 0 <= remainder < checksum.endings.size
  decreases payload_size - at
  claim if checksum.endings[remainder] is not none {
    checksum.reaches_ending(remainder, at, payload_size)
  }

  if at < payload_size { zeros_keep_ending(checksum, remainder, at + 1, payload_size) }
}

proof fn leads_to_pass_by_remainder(checksum: Checksum, typed: [Digit], length: Int) {
  spec payload_size = length - checksum.digit_count

  claim if payload_size < 0 { not checksum.leads_to_pass(typed, length) }
  claim if 0 <= payload_size <= typed.size {
    checksum.leads_to_pass(typed, length) == starts_ending(checksum, typed, payload_size)
  }

  claim if typed.size <= payload_size {
    checksum.leads_to_pass(typed, length) == checksum.reaches_ending(
      checksum.sum_remainder(typed, payload_size),
      typed.size,
      payload_size,
    )
  }

  if payload_size < 0 { too_short_to_pass(checksum, typed, length) }
  if 0 <= payload_size <= typed.size { within_ending(checksum, typed, payload_size) }
  if typed.size <= payload_size { within_payload(checksum, typed, payload_size) }
}

spec fn starts_ending(checksum: Checksum, typed: [Digit], payload_size: Int) -> Bool {
  require 0 <= payload_size <= typed.size

  checksum.endings[checksum.sum_remainder(typed[..payload_size], payload_size)] is some(ending)
    and typed[payload_size..].is_prefix_of(ending)
}

proof fn too_short_to_pass(checksum: Checksum, typed: [Digit], length: Int) {
  require length < checksum.digit_count
  decreases length - typed.size
  claim not checksum.leads_to_pass(typed, length)

  if typed.size < length {
    prove every digit: Digit { not checksum.leads_to_pass(typed + [digit], length) } by {
      too_short_to_pass(checksum, typed + [digit], length)
    }
  }
}

proof fn within_ending(checksum: Checksum, typed: [Digit], payload_size: Int) {
  require 0 <= payload_size <= typed.size

  spec length = payload_size + checksum.digit_count

  decreases payload_size + checksum.digit_count - typed.size

  claim checksum.leads_to_pass(typed, length) == starts_ending(checksum, typed, payload_size)

  if typed.size < length {
    prove every digit: Digit {
      checksum.leads_to_pass(typed + [digit], length)
        == starts_ending(checksum, typed + [digit], payload_size)
    } by {
      within_ending(checksum, typed + [digit], payload_size)
    }

    if checksum.endings[checksum.sum_remainder(typed[..payload_size], payload_size)]
        is some(ending) {
      next = ending[typed.size - payload_size]
      prove if starts_ending(checksum, typed, payload_size) {
        starts_ending(checksum, typed + [next], payload_size)
      }
    }
  }
}

proof fn within_payload(checksum: Checksum, typed: [Digit], payload_size: Int) {
  require typed.size <= payload_size

  spec length = payload_size + checksum.digit_count
  spec remainder = checksum.sum_remainder(typed, payload_size)

  decreases payload_size - typed.size

  claim checksum.leads_to_pass(typed, length)
    == checksum.reaches_ending(remainder, typed.size, payload_size)

  if typed.size == payload_size {
    within_ending(checksum, typed, payload_size)
  } else {
    prove every digit: Digit {
      checksum.leads_to_pass(typed + [digit], length) == checksum.reaches_ending(
        checksum.remainder_after(remainder, digit, typed.size, payload_size),
        typed.size + 1,
        payload_size,
      )
    } by {
      within_payload(checksum, typed + [digit], payload_size)
    }
  }
}
