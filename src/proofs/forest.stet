// Why the trees of a forest answer for all the numbers of its length.

part of forest

// Whether a number of this length fits the places of some scheme.
spec fn fits_some(schemes: [ParsedScheme], length: Int, number: [Symbol]) -> Bool {
  number.size == length
    and any scheme in schemes { scheme.lengths.has(length) and fits(scheme, number) }
}

// Whether each number that starts with the stem and fits some scheme has one of the shapes.
spec fn covers(shapes: [Shape], schemes: [ParsedScheme], length: Int, stem: Shape) -> Bool {
  every number: Number {
    if stem.has(number.symbols) and fits_some(schemes, length, number.symbols) {
      any shape in shapes { shape.has(number.symbols) }
    }
  }
}

spec fn has_every_number(trees: [Tree], schemes: [ParsedScheme], length: Int) -> Bool {
  every number: Number {
    if fits_some(schemes, length, number.symbols) {
      any tree in trees { tree.shape.has(number.symbols) }
    }
  }
}
