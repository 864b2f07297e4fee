// What a shape says about the numbers that have it.

part of shape

pub proof fn fits_as_its_prefixes_do(shape: Shape, number: [Symbol], places: [Place]) {
  require shape.has(number)
  claim if are_in_place(number, places) { shape.is_in_place(places) }
  claim if number.size == shape.size and shape.is_in_place(places) { are_in_place(number, places) }
}

pub proof fn narrowed_places_are_both(
  shape: Shape,
  places: [Place],
  narrowed: [Place],
  number: [Symbol],
) {
  require shape.narrows(places, narrowed) and shape.size <= number.size
  claim are_in_place(number, narrowed) == (shape.has(number) and are_in_place(number, places))
}

// A number's shape says whether it has another, unless that one goes on from it.
pub proof fn decides_other_shape(shape: Shape, other: Shape, number: [Symbol]) {
  require shape.has(number)
  require not (shape.size < other.size <= number.size and other.starts_with(shape))
  claim other.has(number) == shape.starts_with(other)
}
