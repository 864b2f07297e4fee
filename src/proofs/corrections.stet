// Why working back from the excluded numbers finds every start that a forest's trees are wrong
// about.

part of forest

spec fn are_wrong_about(
  trees: [Tree],
  schemes: [ParsedScheme],
  length: Int,
  start: [Symbol],
) -> Bool {
  any index: Size {
    wins_in_a_tree(trees, schemes, index, start, length)
      != leads_to_win(schemes, index, start, length)
  }
}

spec fn are_right(corrections: Corrections, schemes: [ParsedScheme], length: Int) -> Bool {
  every start, winners in corrections {
    every index: Size {
      winners.has(index) == leads_to_win(schemes, index, start, length)
    }
  }
}

// Whether there's a correction for each start of at least this size that needs one.
spec fn has_all_from(
  size: Int,
  corrections: Corrections,
  trees: [Tree],
  schemes: [ParsedScheme],
  length: Int,
) -> Bool {
  every start: Number {
    if start.symbols.size >= size and are_wrong_about(trees, schemes, length, start.symbols) {
      corrections.has(start.symbols)
    }
  }
}

// Whether these starts have this size, and include each one of it that needs a correction.
spec fn are_all_of_size(
  size: Int,
  starts: [List<Symbol>],
  trees: [Tree],
  schemes: [ParsedScheme],
  length: Int,
) -> Bool {
  (every each in starts { each.size == size }) and every start: Number {
    if start.symbols.size == size and are_wrong_about(trees, schemes, length, start.symbols) {
      any each in starts { each == start.symbols }
    }
  }
}

// Whether the scheme that would have won the number excludes it.
spec fn is_lost(schemes: [ParsedScheme], number: [Symbol]) -> Bool {
  any index: Size {
    would_win(schemes, index, number) and excludes(schemes[index], number)
  }
}

// Whether `lost` has each of these entries that's of this length, and that the scheme would win.
spec fn has_losses(
  lost: [List<Symbol>],
  schemes: [ParsedScheme],
  index: Size,
  entries: [List<Symbol>],
  length: Int,
) -> Bool {
  every entry in entries {
    if entry.size == length and would_win(schemes, index, entry) {
      any each in lost { each == entry }
    }
  }
}

proof fn whole_number_is_wrong_if_lost(
  trees: [Tree],
  schemes: [ParsedScheme],
  length: Int,
  number: Number,
) {
  require are_right_trees(trees, schemes, length) and number.symbols.size == length
  claim every index: Size {
    wins_in_a_tree(trees, schemes, index, number.symbols, length)
      == would_win(schemes, index, number.symbols)
  }

  claim are_wrong_about(trees, schemes, length, number.symbols) == is_lost(schemes, number.symbols)
  claim if is_lost(schemes, number.symbols) {
    every index: Size { not leads_to_win(schemes, index, number.symbols, length) }
  }
}

proof fn only_their_starts_can_be_wrong(
  trees: [Tree],
  schemes: [ParsedScheme],
  length: Int,
  size: Int,
  longer: [List<Symbol>],
  starts: [List<Symbol>],
) {
  require 0 <= size < length and are_all_of_size(size + 1, longer, trees, schemes, length)
  require every each in starts { each.size == size }
  require every each in longer {
    any start in starts { start == each[..size] }
  }

  claim are_all_of_size(size, starts, trees, schemes, length)
}

proof fn nothing_shorter_is_wrong(trees: [Tree], schemes: [ParsedScheme], length: Int, size: Int) {
  require 0 <= size <= length and are_all_of_size(size, [], trees, schemes, length)
  decreases size
  claim every start: Number {
    if start.symbols.size <= size { not are_wrong_about(trees, schemes, length, start.symbols) }
  }

  if size > 0 {
    // No start of this size is wrong, so nor is any that's a symbol shorter.
    only_their_starts_can_be_wrong(trees, schemes, length, size - 1, [], [])
    nothing_shorter_is_wrong(trees, schemes, length, size - 1)
  }
}
