// A prefix tree for the numbers of one length. Precedence is settled once, as the tree is built, so
// a keystroke only has to follow its symbols down.

must only panic explicitly

part proofs/tree

import ./lists { distinct }
import ./prefix {
  Position, PrefixRange, Span, Width, block_of, max_prefix_size, position_of, whole_line,
}
import ./rules { has_tie, is_tied, leads_to_win, owns }
import ./scheme { InvalidScheme, ParsedScheme, Tie }
import ./symbols { Symbol, kind_of, text_of }
import ./written { Number }

// A scheme is referred to by its index in the list that the tree was built from.
pub type Tree { pub readonly length: Int, root: Node }

// A node stands for the numbers that start with the symbols on the way to it. It's a leaf as soon
// as they all have the same owner, or none.
type Node = leaf(Size?) | branch(Box<Branch>)

// The winners are the schemes that own a valid number below, and there's a child for each symbol.
data Branch { winners: List<Size>, children: List<Node> }

// One of a scheme's ranges.
data Allocation { scheme: Size, span: Span, width: Width }

pub fn Tree.new(schemes: [ParsedScheme], length: Int) -> Tree fails InvalidScheme {
  require length > 0
  claim fails == has_tie(schemes, length)
  claim if succeeds { result.length == length and result.describes(schemes) }

  root = build(schemes, length, [], whole_line, allocations_at(schemes, length))
  proof tree_rules_out_ties(root, schemes, length)
  Tree { length, root }
}

fn allocations_at(schemes: [ParsedScheme], length: Int) -> List<Allocation> {
  claim are_all_allocations(result, schemes, length, whole_line)

  var allocations = List<Allocation>()
  for index, scheme in schemes {
    invariant every i in 0..index {
      has_ranges(allocations, i, schemes[i], schemes[i].ranges, length, whole_line)
    }

    for range in scheme.ranges {
      invariant every each in allocations { is_allocation(each, schemes, length) }
      invariant every i in 0..index {
        has_ranges(allocations, i, schemes[i], schemes[i].ranges, length, whole_line)
      }

      if scheme.lengths.has(length) and range.shape.size <= length {
        allocations.push(Allocation { scheme: index, span: range.span, width: range.width })
      }
    }
  }

  allocations
}

// `block` is the prefix's span, and `nearby` has at least the allocations that overlap it.
fn build(
  schemes: [ParsedScheme],
  length: Int,
  prefix: [Symbol],
  block: Span,
  nearby: [Allocation],
) -> Node fails InvalidScheme {
  require prefix.size <= min(length, max_prefix_size)
  proved require block == block_of(prefix)
  proved require are_all_allocations(nearby, schemes, length, block)
  decreases max_prefix_size - prefix.size
  claim if succeeds { result.describes(schemes, length, prefix) }
  claim if fails { has_tie(schemes, length) }

  // A whole number has just one position.
  reach = if prefix.size == length { Span { ..block, last: block.first } } else { block }
  rivals = nearby.filter(each => each.span.overlaps(reach))
  narrowest = rivals.min_by(each => each.width) else return :leaf(none)

  if narrowest.span.contains(reach) {
    tied = rivals.filter(each => each.ties_with(narrowest))
    if tied.is_empty() {
      proof narrowest_owns(schemes, length, reach, rivals, narrowest)
      return :leaf(narrowest.scheme)
    }

    // A tie for only some of these numbers is reported further down, where the prefix shows it.
    if tied.first_where(each => each.span.contains(reach)) is some(rival) {
      proof tie_is_real(schemes, length, prefix, rivals, narrowest, rival)
      tie = Tie { other: schemes[narrowest.scheme].name, prefix: text_of(prefix), length }
      fail InvalidScheme { name: schemes[rival.scheme].name, problem: :tie(tie) }
    }
  }

  var children = List<Node>(), winners = List<Size>()
  children.reserve(10)
  for symbol in 0..10 {
    invariant children.size == symbol
    invariant every done: Symbol {
      if done < symbol { children[done].describes(schemes, length, prefix + [done]) }
    }

    invariant every index: Size {
      winners.has(index) == any done: Symbol {
        done < symbol and leads_to_win(schemes, index, prefix + [done], length)
      }
    }

    longer = prefix + [symbol]
    child = build(schemes, length, longer, block.part(symbol), rivals)
    winners.append(child.winners(schemes, length, longer, longer.size))
    children.push(child)
  }

  :branch(Box.of(Branch { winners: distinct(winners), children }))
}

fn Allocation.ties_with(self, other: Allocation) -> Bool {
  @scheme != other.scheme and @width == other.width
}

// The schemes that win some valid number of the tree's length that starts with the typed symbols.
pub fn Tree.winners(self, schemes: [ParsedScheme], typed: [Symbol]) -> List<Size> {
  proved require @describes(schemes)
  claim every index: Size {
    result.has(index) == leads_to_win(schemes, index, typed, @length)
  }

  claim every index in result { index < schemes.size }
  claim if typed.size == @length { result.size <= 1 }

  // No scheme has a place for a letter.
  if typed.any(symbol => kind_of(symbol) == :letter) { return [] }
  @root.winners(schemes, @length, typed, 0)
}

// The first `depth` of the typed symbols led to this node.
fn Node.winners(
  self,
  schemes: [ParsedScheme],
  length: Int,
  typed: [Symbol],
  depth: Size,
) -> List<Size> {
  require depth <= max_prefix_size
  proved require depth <= typed.size and @describes(schemes, length, typed[..depth])
  decreases max_prefix_size - depth
  claim every index: Size {
    result.has(index) == leads_to_win(schemes, index, typed, length)
  }

  claim if typed.size == length { result.size <= 1 }

  match self {
    :branch(branch) if depth < typed.size => {
      branch.children[typed[depth]].winners(schemes, length, typed, depth + 1)
    }
    :branch(branch) => branch.winners
    :leaf(owner) => {
      proof only_the_owner_wins(schemes, length, typed, depth, owner)
      if owner is some(index) and schemes[index].checksum.can_pass(typed, length, []) {
        [index]
      } else {
        []
      }
    }
  }
}

// Whether this is a right tree for these schemes.
pub spec fn Tree.describes(self, schemes: [ParsedScheme]) -> Bool {
  @root.describes(schemes, @length, [])
}
