// The trees for the numbers of one length. Which ranges compete for a number depends on where its
// first letters are, so there's a tree for each shape that makes a difference. Schemes without
// letters need only one.
//
// The trees answer as if no number were excluded. The forest lists the few starts that they're
// wrong about, so a keystroke costs the same however long the schemes' lists are.

must only panic explicitly

part proofs/forest, proofs/corrections

import ./lists { distinct }
import ./prefix { max_prefix_size }
import ./rules {
  are_members, excludes, fits, has_tie, has_tie_as, is_tied, leads_to_win, settles_ranges,
  would_lead_to_win, would_win,
}
import ./scheme { InvalidScheme, ParsedScheme }
import ./shape { Shape }
import ./symbols { Symbol }
import ./tree { Tree }
import ./written { Number }

pub type Forest { pub readonly length: Int, trees: List<Tree>, corrections: Corrections }

// The right winners for each start where some scheme has only excluded numbers left.
type Corrections = Map<List<Symbol>, List<Size>>

pub fn Forest.new(schemes: [ParsedScheme], length: Int) -> Forest fails InvalidScheme {
  require length > 0
  claim fails == has_tie(schemes, length)
  claim if succeeds { result.length == length and result.describes(schemes) }

  members = members_at(schemes, length)
  shapes = shapes_from(schemes, length, members, Shape.of([]))
  proof a_tie_has_a_shape(shapes, schemes, length, Shape.of([]))

  var trees = List<Tree>()
  trees.reserve(shapes.size)
  for at, shape in shapes {
    invariant trees.size == at
    invariant every i, tree in trees {
      tree.length == length and tree.shape == shapes[i] and tree.describes(schemes)
    }

    trees.push(Tree.new(schemes, length, members, shape))
  }

  Forest { length, corrections: corrections_for(trees, schemes, length, members), trees }
}

// The schemes that permit this length.
fn members_at(schemes: [ParsedScheme], length: Int) -> List<Size> {
  claim are_members(result, schemes, length)

  var members = List<Size>()
  for index, scheme in schemes {
    if scheme.lengths.has(length) { members.push(index) }
  }

  members
}

// Lengthens a shape in every way that fits some scheme, until no range's own shape goes on from it.
fn shapes_from(schemes: [ParsedScheme], length: Int, members: [Size], shape: Shape) -> List<Shape> {
  require shape.size <= min(length, max_prefix_size)
  proved require are_members(members, schemes, length)
  decreases max_prefix_size - shape.size
  claim every each in result { settles_ranges(schemes, length, each) }
  claim covers(result, schemes, length, shape)

  if not members.any(index => shape.fits(schemes[index].places_for(length))) { return [] }

  is_open = members.any(index => schemes[index].ranges.any(range => {
    shape.size < range.shape.size <= length and range.shape.starts_with(shape)
  }))

  if not is_open { return [shape] }

  with_digit = shapes_from(schemes, length, members, shape.then(:digit))
  with_letter = shapes_from(schemes, length, members, shape.then(:letter))
  proof both_kinds_cover(with_digit, with_letter, schemes, length, shape)
  with_digit + with_letter
}

// Works back from the excluded numbers, a symbol at a time. The trees can only be wrong about a
// start if they're wrong about one that's a symbol longer.
fn corrections_for(
  trees: [Tree],
  schemes: [ParsedScheme],
  length: Int,
  members: [Size],
) -> Corrections {
  require length > 0
  proved require are_right_trees(trees, schemes, length) and are_members(members, schemes, length)
  claim are_right(result, schemes, length) and has_all_from(0, result, trees, schemes, length)

  var corrections = Corrections(), corrected = numbers_lost(trees, schemes, length, members)
  for at, number in corrected {
    invariant are_right(corrections, schemes, length)
    invariant every i in 0..at { corrections.has(corrected[i]) }

    proof whole_number_is_wrong_if_lost(trees, schemes, length, Number { symbols: number })
    corrections[number] = []
  }

  for size in reverse 0..length {
    invariant are_right(corrections, schemes, length)
    invariant has_all_from(size, corrections, trees, schemes, length)
    invariant are_all_of_size(size, corrected, trees, schemes, length)

    if corrected.is_empty() {
      proof nothing_shorter_is_wrong(trees, schemes, length, size + 1)
      break
    }

    starts = starts_of(corrected, size)
    proof only_their_starts_can_be_wrong(trees, schemes, length, size, corrected, starts)
    corrected.clear()
    for at, start in starts {
      invariant are_right(corrections, schemes, length)
      invariant has_all_from(size + 1, corrections, trees, schemes, length)
      invariant every each in corrected { each.size == size and corrections.has(each) }
      invariant every i in 0..at {
        if are_wrong_about(trees, schemes, length, starts[i]) { corrected.has(starts[i]) }
      }

      winners = winners_after(trees, corrections, schemes, length, start)
      if winners != distinct(winners_in(trees, schemes, length, start)) {
        corrections[start] = winners
        corrected.push(start)
      }
    }
  }

  corrections
}

// The first symbols of each of these, without repeats.
fn starts_of(numbers: [List<Symbol>], size: Int) -> List<List<Symbol>> {
  proved require every number in numbers { 0 <= size <= number.size }
  claim every start in result { start.size == size }
  claim every number in numbers {
    any start in result { start == number[..size] }
  }

  var starts = Set<List<Symbol>>()
  for number in numbers { starts.add(number[..size]) }

  starts.into_list()
}

// The numbers of this length that are excluded by the scheme that would have won them.
fn numbers_lost(
  trees: [Tree],
  schemes: [ParsedScheme],
  length: Int,
  members: [Size],
) -> List<List<Symbol>> {
  proved require are_right_trees(trees, schemes, length) and are_members(members, schemes, length)
  claim are_all_of_size(length, result, trees, schemes, length)
  claim every number in result { are_wrong_about(trees, schemes, length, number) }

  // The trees are wrong about a whole number just if it's one of these.
  prove every number: Number {
    if number.symbols.size == length {
      are_wrong_about(trees, schemes, length, number.symbols) == is_lost(schemes, number.symbols)
    }
  } by {
    whole_number_is_wrong_if_lost(trees, schemes, length, number)
  }

  var lost = List<List<Symbol>>()
  for done, index in members {
    invariant every each in lost { each.size == length and is_lost(schemes, each) }
    invariant every i in members[..done] {
      has_losses(lost, schemes, i, schemes[i].excluded, length)
    }

    for at, number in schemes[index].excluded {
      invariant every i in members[..done] {
        has_losses(lost, schemes, i, schemes[i].excluded, length)
      }

      invariant has_losses(lost, schemes, index, schemes[index].excluded[..at], length)

      if number.size == length and winners_in(trees, schemes, length, number).has(index) {
        lost.push(number)
      }
    }
  }

  lost
}

// The winners for all the starts that are a symbol longer than this one, in order.
fn winners_after(
  trees: [Tree],
  corrections: Corrections,
  schemes: [ParsedScheme],
  length: Int,
  start: [Symbol],
) -> List<Size> {
  proved require are_right_trees(trees, schemes, length) and start.size < length
  proved require are_right(corrections, schemes, length)
  proved require has_all_from(start.size + 1, corrections, trees, schemes, length)
  claim every index: Size {
    result.has(index) == leads_to_win(schemes, index, start, length)
  }

  var winners = List<Size>(), longer = start + [0]
  for symbol in 0..36 {
    invariant every index: Size {
      winners.has(index) == any done: Symbol {
        done < symbol and leads_to_win(schemes, index, start + [done], length)
      }
    }

    longer[start.size] = symbol
    winners.append(corrections.get(longer) else winners_in(trees, schemes, length, longer))
  }

  distinct(winners)
}

// The schemes that win some valid number of this length that starts with the typed symbols.
pub fn Forest.winners(self, schemes: [ParsedScheme], typed: [Symbol]) -> List<Size> {
  proved require @describes(schemes)
  claim every index: Size {
    result.has(index) == leads_to_win(schemes, index, typed, @length)
  }

  claim every index in result { index < schemes.size }
  claim if typed.size == @length {
    every index in result { index == result[0] }
  }

  // This spares a long paste from being hashed.
  if typed.size > @length { return [] }

  proof one_winner_at_most(schemes, @length, Number { symbols: typed })
  if not @corrections.is_empty() and @corrections.get(typed) is some(winners) { return winners }
  winners_in(@trees, schemes, @length, typed)
}

// The winners if no number were excluded.
fn winners_in(trees: [Tree], schemes: [ParsedScheme], length: Int, typed: [Symbol]) -> List<Size> {
  proved require are_right_trees(trees, schemes, length)
  claim every index: Size {
    result.has(index) == wins_in_a_tree(trees, schemes, index, typed, length)
  }

  if trees.size == 1 { return trees[0].winners(schemes, typed) }

  var winners = List<Size>()
  for at, tree in trees {
    invariant every index: Size {
      winners.has(index) == any i in 0..at {
        would_lead_to_win(schemes, index, typed, length, trees[i].shape)
      }
    }

    winners.append(tree.winners(schemes, typed))
  }

  winners
}

// Whether this is a right forest for these schemes.
pub spec fn Forest.describes(self, schemes: [ParsedScheme]) -> Bool {
  opaque

  are_right_trees(@trees, schemes, @length)
    and are_right(@corrections, schemes, @length)
    and has_all_from(0, @corrections, @trees, schemes, @length)
}
