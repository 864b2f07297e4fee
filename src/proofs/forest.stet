// Why the trees of a forest answer for all the numbers of its length.

part of forest

// Whether a number of this length fits the places of some scheme.
spec fn fits_some(schemes: [ParsedScheme], length: Int, number: [Symbol]) -> Bool {
  number.size == length
    and any scheme in schemes { scheme.lengths.has(length) and fits(scheme, number) }
}

// Whether each number that starts with the stem and fits some scheme has one of the shapes.
spec fn covers(shapes: [Shape], schemes: [ParsedScheme], length: Int, stem: Shape) -> Bool {
  every number: Number {
    if stem.has(number.symbols) and fits_some(schemes, length, number.symbols) {
      any shape in shapes { shape.has(number.symbols) }
    }
  }
}

spec fn has_every_number(trees: [Tree], schemes: [ParsedScheme], length: Int) -> Bool {
  every number: Number {
    if fits_some(schemes, length, number.symbols) {
      any tree in trees { tree.shape.has(number.symbols) }
    }
  }
}

spec fn are_right_trees(trees: [Tree], schemes: [ParsedScheme], length: Int) -> Bool {
  (every tree in trees { tree.length == length and tree.describes(schemes) })
    and has_every_number(trees, schemes, length)
    and not has_tie(schemes, length)
}

proof fn both_kinds_cover(
  with_digit: [Shape],
  with_letter: [Shape],
  schemes: [ParsedScheme],
  length: Int,
  stem: Shape,
) {
  require stem.size < min(length, max_prefix_size)
  require covers(with_digit, schemes, length, stem.then(:digit))
  require covers(with_letter, schemes, length, stem.then(:letter))
  claim covers(with_digit + with_letter, schemes, length, stem)
}

proof fn a_tie_has_a_shape(shapes: [Shape], schemes: [ParsedScheme], length: Int, stem: Shape) {
  require stem.size == 0 and covers(shapes, schemes, length, stem)
  claim has_tie(schemes, length) == any shape in shapes { has_tie_as(schemes, length, shape) }
}

spec fn wins_in_a_tree(
  trees: [Tree],
  schemes: [ParsedScheme],
  index: Size,
  typed: [Symbol],
  length: Int,
) -> Bool {
  any tree in trees { would_lead_to_win(schemes, index, typed, length, tree.shape) }
}

proof fn one_winner_at_most(schemes: [ParsedScheme], length: Int, number: Number) {
  require not has_tie(schemes, length)
  claim every a: Size {
    every b: Size {
      if number.symbols.size == length
          and leads_to_win(schemes, a, number.symbols, length)
          and leads_to_win(schemes, b, number.symbols, length) {
        a == b
      }
    }
  }
}
