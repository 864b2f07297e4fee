// What a scheme lets each character of its numbers be. A list of places may stop early, and the
// rest are then for digits. So a scheme that has no letters needs no list, however long it is.

must only panic explicitly

import ./symbols { Symbol }

pub table Place | lowest: Symbol | highest: Symbol {
  digit         | 0              | 9
  letter        | 10             | 35
  either        | 0              | 35
}

pub fn Place.allows(self, symbol: Symbol) -> Bool { @lowest <= symbol <= @highest }

// A pattern lists its places only if one of them allows a letter, so they needn't be searched.
pub fn allows_letters(places: [Place]) -> Bool { not places.is_empty() }

pub fn place_at(places: [Place], at: Int) -> Place {
  claim result == spec_place_at(places, at)

  places.get(at) else :digit
}

// Whether a number can start with these symbols.
pub fn fits(symbols: [Symbol], places: [Place]) -> Bool {
  claim result == are_in_place(symbols, places)

  if not allows_letters(places) { return symbols.all(symbol => Place.digit.allows(symbol)) }

  for at, symbol in symbols {
    if not place_at(places, at).allows(symbol) { return false }
  }

  true
}

// What place_at and fits work out, for claims.

pub spec fn spec_place_at(places: [Place], at: Int) -> Place {
  if 0 <= at < places.size { places[at] } else { :digit }
}

pub spec fn are_in_place(symbols: [Symbol], places: [Place]) -> Bool {
  every at, symbol in symbols { spec_place_at(places, at).allows(symbol) }
}

expect fits([10, 35, 0, 9], [:letter, :either, :either])
expect not fits([9], [:letter]) and not fits([10, 10], [:letter])
