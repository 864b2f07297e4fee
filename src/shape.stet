// Which of a number's first characters are letters. "1Z" and "4A" have the same shape, and "41" has
// another.

must only panic explicitly

part proofs/shape

import ./places { Place, allows_letters, are_in_place, spec_place_at }
import ./symbols { Kind, Symbol, kind_of }

// Only the letters' positions are listed, so a shape of digits owns no memory.
pub type Shape { pub readonly size: Size, letters: List<Size> }
  claim every at in @letters { at < @size }

pub fn Shape.of(prefix: [Symbol]) -> Shape {
  claim result.size == prefix.size and result.has(prefix)

  var letters = List<Size>()
  for at, symbol in prefix {
    if kind_of(symbol) == :letter { letters.push(at) }
  }

  Shape { size: prefix.size, letters }
}

// This shape, and then one more character.
pub fn Shape.then(self, kind: Kind) -> Shape {
  require @size < Size.max_items()
  claim result.size == @size + 1 and result.kind_at(@size) == kind
  claim every at in 0..@size { result.kind_at(at) == @kind_at(at) }

  Shape { size: @size + 1, letters: if kind == :letter { @letters + [@size] } else { @letters } }
}

pub fn Shape.kind_at(self, at: Int) -> Kind {
  if @letters.any(each => each == at) { :letter } else { :digit }
}

pub fn Shape.has_letters(self) -> Bool {
  claim result == any at in 0..@size { @kind_at(at) == :letter }

  prove every at in @letters { @kind_at(at) == :letter }
  not @letters.is_empty()
}

pub fn Shape.starts_with(self, other: Shape) -> Bool {
  claim result
    == (other.size <= @size and every at in 0..other.size { @kind_at(at) == other.kind_at(at) })

  other.size <= @size
    and other.letters.all(at => @kind_at(at) == :letter)
    and @letters.all(at => at >= other.size or other.kind_at(at) == :letter)
}

// Whether a number of this shape can fit the places.
pub fn Shape.fits(self, places: [Place]) -> Bool {
  claim result == @is_in_place(places)

  for at, place in places.first_items(@size) {
    if not place.allows(@kind_at(at).first) { return false }
  }

  @letters.all(at => at < places.size)
}

// The places of the numbers that have this shape and fit these places, or none if no number does.
pub fn Shape.narrow(self, places: [Place]) -> List<Place>? {
  claim (result is not none) == @fits(places)
  claim if result is some(narrowed) { @narrows(places, narrowed) }

  if not @fits(places) { return none }
  if not allows_letters(places) { return some([]) }
  List.filled_by(places.size, at => if at < @size {
    place_for_kind(@kind_at(at))
  } else {
    places[at]
  })
}

table place_for_kind(kind: Kind) -> Place {
  :digit  => :digit
  :letter => :letter
}

// What fits works out, for claims.
pub spec fn Shape.is_in_place(self, places: [Place]) -> Bool {
  every at in 0..@size { spec_place_at(places, at).allows(@kind_at(at).first) }
}

// Whether each narrowed place allows just what both this shape and the given place do.
pub spec fn Shape.narrows(self, places: [Place], narrowed: [Place]) -> Bool {
  narrowed.size == places.size
    and (every at in 0..@size {
      spec_place_at(places, at).allows(@kind_at(at).first)
        and spec_place_at(narrowed, at) == place_for_kind(@kind_at(at))
    })
    and every at in @size..places.size { narrowed[at] == places[at] }
}

// Whether the number starts with a prefix of this shape.
pub spec fn Shape.has(self, number: [Symbol]) -> Bool {
  @size <= number.size and @agrees_with(number)
}

// Whether these symbols have this shape, as far as both go.
pub spec fn Shape.agrees_with(self, symbols: [Symbol]) -> Bool {
  every at in 0..min(@size, symbols.size) { kind_of(symbols[at]) == @kind_at(at) }
}
