// What it means for a number to be valid, and for a parsed scheme to win it. The tree is proved in
// these terms, which are never compiled, and they're proved to agree with those of written.stet. A
// scheme is referred to by its index.

part proofs/rules

import ./check { accepts_as_written }
import ./grouping { places_as_written }
import ./places { are_in_place }
import ./prefix { PrefixRange, has_as_written, max_prefix_size, narrower_as_written }
import ./scheme { ParsedScheme, Scheme, are_parsed_from }
import ./shape { Shape }
import ./symbols { Symbol }
import ./written { Number }

// Whether one of a scheme's ranges has the number.
pub spec fn applies(scheme: ParsedScheme, range: PrefixRange, number: [Symbol]) -> Bool {
  scheme.lengths.has(number.size) and range.has(number)
}

// Whether the scheme has a range that applies, and no scheme has a narrower one that does.
pub spec fn owns(schemes: [ParsedScheme], index: Size, number: [Symbol]) -> Bool {
  index < schemes.size and any range in schemes[index].ranges {
    applies(schemes[index], range, number) and every other in schemes {
      every rival in other.ranges {
        if applies(other, rival, number) { range.width <= rival.width }
      }
    }
  }
}

// Whether a whole number fits the scheme's places.
pub spec fn fits(scheme: ParsedScheme, number: [Symbol]) -> Bool {
  are_in_place(number, scheme.spec_places_for(number.size))
}

// Whether the scheme wins the number, if it doesn't exclude it.
pub spec fn would_win(schemes: [ParsedScheme], index: Size, number: [Symbol]) -> Bool {
  owns(schemes, index, number)
    and fits(schemes[index], number)
    and schemes[index].checksum.accepts(number)
}

// A number is valid if some scheme wins it.
pub spec fn wins(schemes: [ParsedScheme], index: Size, number: [Symbol]) -> Bool {
  would_win(schemes, index, number) and not excludes(schemes[index], number)
}

pub spec fn excludes(scheme: ParsedScheme, number: [Symbol]) -> Bool {
  any each in scheme.excluded { each == number }
}

pub spec fn has_tie(schemes: [ParsedScheme], length: Int) -> Bool {
  any number: Number {
    number.symbols.size == length and is_tied(schemes, number.symbols)
  }
}

// As has_tie, among the numbers of one shape.
pub spec fn has_tie_as(schemes: [ParsedScheme], length: Int, shape: Shape) -> Bool {
  any number: Number {
    number.symbols.size == length and shape.has(number.symbols) and is_tied(schemes, number.symbols)
  }
}

// Whether the number has two owners, and fits the places of one of them.
pub spec fn is_tied(schemes: [ParsedScheme], number: [Symbol]) -> Bool {
  any b: Size {
    any a: Size {
      a < b
        and owns(schemes, a, number)
        and owns(schemes, b, number)
        and (fits(schemes[a], number) or fits(schemes[b], number))
    }
  }
}

// Whether these are the schemes that permit this length.
pub spec fn are_members(members: [Size], schemes: [ParsedScheme], length: Int) -> Bool {
  (every index in members { index < schemes.size and schemes[index].lengths.has(length) })
    and every index, scheme in schemes {
      if scheme.lengths.has(length) { members.has(index) }
    }
}

// Whether a number's having this shape settles, for each range, whether it has that range's shape.
pub spec fn settles_ranges(schemes: [ParsedScheme], length: Int, shape: Shape) -> Bool {
  shape.size <= min(length, max_prefix_size) and every scheme in schemes {
    every range in scheme.ranges {
      if scheme.lengths.has(length) and shape.size < range.shape.size <= length {
        not range.shape.starts_with(shape)
      }
    }
  }
}

// Whether adding symbols can make these a number of this length that the scheme wins.
pub spec fn leads_to_win(
  schemes: [ParsedScheme],
  index: Size,
  typed: [Symbol],
  length: Int,
) -> Bool {
  decreases length - typed.size
  claim if result {
    index < schemes.size and schemes[index].lengths.has(length) and typed.size <= length
  }

  if typed.size >= length { return typed.size == length and wins(schemes, index, typed) }
  any symbol: Symbol { leads_to_win(schemes, index, typed + [symbol], length) }
}

// As leads_to_win, among the numbers of one shape, and as if none of them were excluded.
pub spec fn would_lead_to_win(
  schemes: [ParsedScheme],
  index: Size,
  typed: [Symbol],
  length: Int,
  shape: Shape,
) -> Bool {
  decreases length - typed.size
  claim if result {
    index < schemes.size and typed.size <= length and shape.agrees_with(typed)
  }

  if typed.size >= length {
    return typed.size == length and shape.has(typed) and would_win(schemes, index, typed)
  }

  any symbol: Symbol {
    would_lead_to_win(schemes, index, typed + [symbol], length, shape)
  }
}

// Whether the scheme wins some number, of any length, that starts with these symbols.
pub spec fn can_win(schemes: [ParsedScheme], index: Size, typed: [Symbol]) -> Bool {
  index < schemes.size
    and any length in schemes[index].lengths { leads_to_win(schemes, index, typed, length) }
}

pub proof fn wins_now_or_later(schemes: [ParsedScheme], index: Size, typed: [Symbol]) {
  claim can_win(schemes, index, typed)
    == (wins(schemes, index, typed)
      or any symbol: Symbol { can_win(schemes, index, typed + [symbol]) })
}

pub proof fn led_to_win_earlier(
  schemes: [ParsedScheme],
  index: Size,
  typed: [Symbol],
  longer: [Symbol],
  length: Int,
) {
  require typed.is_prefix_of(longer)
  decreases longer.size - typed.size
  claim if leads_to_win(schemes, index, longer, length) {
    leads_to_win(schemes, index, typed, length)
  }

  if typed.size < longer.size {
    led_to_win_earlier(schemes, index, typed + [longer[typed.size]], longer, length)
  }
}

pub proof fn can_win_earlier(
  schemes: [ParsedScheme],
  index: Size,
  typed: [Symbol],
  longer: [Symbol],
) {
  require typed.is_prefix_of(longer)
  decreases longer.size - typed.size
  claim if can_win(schemes, index, longer) { can_win(schemes, index, typed) }

  if typed.size < longer.size {
    can_win_earlier(schemes, index, typed + [longer[typed.size]], longer)
  }
}
