// Why the rules on parsed schemes give the same answers as those on written ones.

part of rules

pub proof fn owns_as_written(
  parsed: [ParsedScheme],
  schemes: [Scheme],
  index: Size,
  number: [Symbol],
) {
  require are_parsed_from(parsed, schemes)
  claim owns(parsed, index, number) == written.owns(schemes, index, number)

  prove every s, scheme in schemes {
    every r, text in scheme.prefixes {
      applies(parsed[s], parsed[s].ranges[r], number) == written.applies(scheme, text, number)
    }
  } by {
    has_as_written(parsed[s].ranges[r], text, number)
  }

  if index < schemes.size {
    prove every r, range in parsed[index].ranges {
      every s, other in parsed {
        every q, rival in other.ranges {
          (range.width <= rival.width)
            == written.is_as_narrow(schemes[index].prefixes[r], schemes[s].prefixes[q])
        }
      }
    } by {
      narrower_as_written(range, schemes[index].prefixes[r], rival, schemes[s].prefixes[q])
    }
  }
}

pub proof fn fits_as_written(parsed: ParsedScheme, scheme: Scheme, number: [Symbol]) {
  require parsed.describes(scheme)
  claim fits(parsed, number) == written.fits(scheme, number)

  places_as_written(parsed.patterns, scheme.groupings, number.size, number)
}

pub proof fn ties_as_written(parsed: [ParsedScheme], schemes: [Scheme]) {
  require are_parsed_from(parsed, schemes)
  claim (any each in parsed {
    any length in each.lengths { has_tie(parsed, length) }
  }) == any number: Number { written.is_tied(schemes, number.symbols) }

  prove every number: Number {
    is_tied(parsed, number.symbols) == written.is_tied(schemes, number.symbols)
  } by {
    prove every index: Size {
      owns(parsed, index, number.symbols) == written.owns(schemes, index, number.symbols)
    } by {
      owns_as_written(parsed, schemes, index, number.symbols)
    }

    prove every index, scheme in schemes {
      fits(parsed[index], number.symbols) == written.fits(scheme, number.symbols)
    } by {
      fits_as_written(parsed[index], scheme, number.symbols)
    }
  }
}

pub proof fn wins_as_written(
  parsed: [ParsedScheme],
  schemes: [Scheme],
  index: Size,
  number: [Symbol],
) {
  require are_parsed_from(parsed, schemes)
  claim wins(parsed, index, number) == written.wins(schemes, index, number)

  owns_as_written(parsed, schemes, index, number)
  if index < schemes.size {
    fits_as_written(parsed[index], schemes[index], number)
    accepts_as_written(parsed[index].checksum, schemes[index].check, number)
  }
}

pub proof fn leads_to_win_as_written(
  parsed: [ParsedScheme],
  schemes: [Scheme],
  index: Size,
  typed: [Symbol],
  length: Int,
) {
  require are_parsed_from(parsed, schemes)
  claim leads_to_win(parsed, index, typed, length)
    == written.can_win_at(schemes, index, typed, length)

  if leads_to_win(parsed, index, typed, length) {
    number = finished(parsed, index, typed, length)
    wins_as_written(parsed, schemes, index, number.symbols)
  }

  prove every number: Number {
    if number.symbols.size == length
        and typed.is_prefix_of(number.symbols)
        and written.wins(schemes, index, number.symbols) {
      leads_to_win(parsed, index, typed, length)
    }
  } by {
    led_to_win_earlier(parsed, index, typed, number.symbols, length)
  }
}

pub proof fn can_win_as_written(
  parsed: [ParsedScheme],
  schemes: [Scheme],
  index: Size,
  typed: [Symbol],
) {
  require are_parsed_from(parsed, schemes)
  claim can_win(parsed, index, typed) == written.can_win(schemes, index, typed)

  prove every length: Int {
    leads_to_win(parsed, index, typed, length) == written.can_win_at(schemes, index, typed, length)
  } by {
    leads_to_win_as_written(parsed, schemes, index, typed, length)
  }
}

// A number of this length that starts with the typed symbols and that the scheme wins, if any does.
spec fn finished(schemes: [ParsedScheme], index: Size, typed: [Symbol], length: Int) -> Number {
  decreases length - typed.size
  claim if leads_to_win(schemes, index, typed, length) {
    result.symbols.size == length
      and typed.is_prefix_of(result.symbols)
      and wins(schemes, index, result.symbols)
  }

  if typed.size >= length { return Number { symbols: typed } }
  finished(schemes, index, typed + [way_on(schemes, index, typed, length, 35)], length)
}

// A next symbol, up to `highest`, after which the scheme can still win, if there's one.
spec fn way_on(
  schemes: [ParsedScheme],
  index: Size,
  typed: [Symbol],
  length: Int,
  highest: Symbol,
) -> Symbol {
  decreases highest
  claim every symbol: Symbol {
    if symbol <= highest and leads_to_win(schemes, index, typed + [symbol], length) {
      leads_to_win(schemes, index, typed + [result], length)
    }
  }

  if highest == 0 or leads_to_win(schemes, index, typed + [highest], length) { return highest }
  way_on(schemes, index, typed, length, highest - 1)
}

// Whatever has been typed of a valid number fits its scheme's places.
pub proof fn winning_start_fits(
  schemes: [ParsedScheme],
  index: Size,
  typed: [Symbol],
  length: Int,
) {
  claim if leads_to_win(schemes, index, typed, length) {
    are_in_place(typed, schemes[index].spec_places_for(length))
  }

  if leads_to_win(schemes, index, typed, length) {
    prove fits(schemes[index], finished(schemes, index, typed, length).symbols)
  }
}
