// A prefix tree for the numbers of one length and shape. Precedence is settled once, as the tree is
// built, so a keystroke only has to follow its symbols down.
//
// A tree answers as if no number were excluded. Its forest corrects that.

must only panic explicitly

part proofs/tree

import ./characters { text_of }
import ./lists { distinct }
import ./places { Place, allows_letters, are_in_place, spec_place_at }
import ./prefix {
  Position, PrefixRange, Span, Width, block_of, block_shrinks, max_prefix_size, position_of,
  whole_line,
}
import ./rules {
  applies, are_members, fits, has_tie_as, is_tied, owns, settles_ranges, would_lead_to_win,
  would_win,
}
import ./scheme { InvalidScheme, ParsedScheme, Tie }
import ./shape { Shape, decides_other_shape, fits_as_its_prefixes_do, narrowed_places_are_both }
import ./symbols { Symbol, kind_of }
import ./written { Number }

// A scheme is referred to by its index in the list that the tree was built from.
pub type Tree { pub readonly length: Int, pub readonly shape: Shape, root: Node }

// A node stands for the numbers that start with the symbols on the way to it. It's a leaf as soon
// as they all have the same owner, or none.
type Node = leaf(Size?) | branch(Box<Branch>)

// The winners are the schemes that own a valid number below. There's a child for each digit or for
// each letter, whichever the tree's shape has next.
data Branch { winners: List<Size>, children: List<Node> }

// One of a scheme's ranges.
data Allocation { scheme: Size, span: Span, width: Width }

pub fn Tree.new(schemes: [ParsedScheme], length: Int, members: [Size], shape: Shape) -> Tree
    fails InvalidScheme {
  proved require are_members(members, schemes, length)
  proved require settles_ranges(schemes, length, shape)
  claim fails == has_tie_as(schemes, length, shape)
  claim if succeeds {
    result.length == length and result.shape == shape and result.describes(schemes)
  }

  root =
    build(schemes, length, shape, [], whole_line, allocations_at(schemes, length, members, shape))
  proof tree_rules_out_ties(root, schemes, length, shape)
  Tree { length, shape, root }
}

fn allocations_at(
  schemes: [ParsedScheme],
  length: Int,
  members: [Size],
  shape: Shape,
) -> List<Allocation> {
  proved require are_members(members, schemes, length)
  claim are_all_allocations(result, schemes, length, shape, whole_line)

  var allocations = List<Allocation>()
  for done, index in members {
    invariant every i in members[..done] {
      has_ranges(allocations, i, schemes[i].ranges, shape, whole_line)
    }

    for at, range in schemes[index].ranges {
      invariant every each in allocations { is_allocation(each, schemes, length, shape) }
      invariant has_ranges(allocations, index, schemes[index].ranges[..at], shape, whole_line)

      if shape.starts_with(range.shape) {
        allocations.push(Allocation { scheme: index, span: range.span, width: range.width })
      }
    }
  }

  allocations
}

// `block` is the prefix's span, and `nearby` has at least the allocations that overlap it.
fn build(
  schemes: [ParsedScheme],
  length: Int,
  shape: Shape,
  prefix: [Symbol],
  block: Span,
  nearby: [Allocation],
) -> Node fails InvalidScheme {
  require prefix.size <= shape.size <= max_prefix_size
  proved require settles_ranges(schemes, length, shape)
  proved require shape.agrees_with(prefix) and block == block_of(prefix)
  proved require are_all_allocations(nearby, schemes, length, shape, block)
  decreases max_prefix_size - prefix.size
  claim if succeeds { result.describes(schemes, length, shape, prefix) }
  claim if fails { has_tie_as(schemes, length, shape) }

  rivals = nearby.filter(each => each.span.overlaps(block))
  narrowest = rivals.min_by(each => each.width) else {
    proof nobody_owns(schemes, length, shape, prefix, rivals)
    return :leaf(none)
  }

  if narrowest.span.contains(block) {
    // There's no harm in a tie for numbers that fit neither scheme.
    owner = schemes[narrowest.scheme]
    tied = rivals.filter(each => {
      each.ties_with(narrowest)
        and (shape.fits(owner.places_for(length))
          or shape.fits(schemes[each.scheme].places_for(length)))
    })

    if tied.is_empty() {
      proof narrowest_owns(schemes, length, shape, prefix, rivals, narrowest)
      return :leaf(narrowest.scheme)
    }

    // A tie for only some of these numbers is reported further down, where the prefix shows it.
    if tied.first_where(each => each.span.contains(block)) is some(rival) {
      proof tie_is_real(schemes, length, shape, prefix, rivals, narrowest, rival)
      fail refusal_for_tie(schemes[rival.scheme], owner, length, shape, prefix)
    }
  }

  proof no_range_splits_a_whole_shape(schemes, length, shape, prefix, rivals)
  prove prefix.size < shape.size
  kind = shape.kind_at(prefix.size)
  var children = List<Node>(), winners = List<Size>()
  children.reserve(kind.count)
  for symbol in kind.first..kind.first + kind.count {
    invariant children.size == symbol - kind.first
    invariant every done: Symbol {
      if kind.first <= done < symbol {
        children[done - kind.first].describes(schemes, length, shape, prefix + [done])
      }
    }

    invariant every index: Size {
      winners.has(index) == any done: Symbol {
        kind.first <= done < symbol
          and would_lead_to_win(schemes, index, prefix + [done], length, shape)
      }
    }

    longer = prefix + [symbol]
    child = build(schemes, length, shape, longer, block.part(symbol), rivals)
    winners.append(child.winners(schemes, length, shape, longer, longer.size))
    children.push(child)
  }

  :branch(Box.of(Branch { winners: distinct(winners), children }))
}

fn Allocation.ties_with(self, other: Allocation) -> Bool {
  @scheme != other.scheme and @width == other.width
}

// The two schemes tie for the numbers of this shape that start with the prefix. If they can have
// letters, the example is filled out to the whole shape, since they may not tie for other shapes.
fn refusal_for_tie(
  scheme: ParsedScheme,
  other: ParsedScheme,
  length: Int,
  shape: Shape,
  prefix: [Symbol],
) -> InvalidScheme {
  require prefix.size <= shape.size <= max_prefix_size

  var example = copy prefix
  if allows_letters(scheme.places_for(length)) or allows_letters(other.places_for(length)) {
    for at in prefix.size..shape.size { example.push(shape.kind_at(at).first) }
  }

  tie = Tie { other: other.name, prefix: text_of(example), length }
  InvalidScheme { name: scheme.name, problem: :tie(tie) }
}

// The schemes that win some valid number of the tree's length and shape that starts with the typed
// symbols.
pub fn Tree.winners(self, schemes: [ParsedScheme], typed: [Symbol]) -> List<Size> {
  proved require @describes(schemes)
  claim every index: Size {
    result.has(index) == would_lead_to_win(schemes, index, typed, @length, @shape)
  }

  @root.winners(schemes, @length, @shape, typed, 0)
}

// The first `depth` of the typed symbols led to this node.
fn Node.winners(
  self,
  schemes: [ParsedScheme],
  length: Int,
  shape: Shape,
  typed: [Symbol],
  depth: Size,
) -> List<Size> {
  require depth <= max_prefix_size
  proved require depth <= typed.size and @describes(schemes, length, shape, typed[..depth])
  proved require shape.size <= min(length, max_prefix_size)
  decreases max_prefix_size - depth
  claim every index: Size {
    result.has(index) == would_lead_to_win(schemes, index, typed, length, shape)
  }

  match self {
    :branch(branch) if depth < typed.size => {
      kind = shape.kind_at(depth)
      if kind_of(typed[depth]) != kind { return [] }
      branch.children[typed[depth] - kind.first].winners(schemes, length, shape, typed, depth + 1)
    }
    :branch(branch) => branch.winners
    :leaf(owner) => {
      proof only_the_owner_wins(schemes, length, shape, typed, depth, owner)
      index = owner else return []
      places = shape.narrow(schemes[index].places_for(length)) else return []
      proof owner_decides(schemes, length, shape, typed[..depth], typed, index, places)
      if schemes[index].checksum.can_pass(typed, length, places) { [index] } else { [] }
    }
  }
}

// Whether this is a right tree for these schemes.
pub spec fn Tree.describes(self, schemes: [ParsedScheme]) -> Bool {
  opaque

  @shape.size <= min(@length, max_prefix_size) and @root.describes(schemes, @length, @shape, [])
}
