// A prefix tree for the numbers of one length. Precedence is settled once, as the tree is built, so
// a keystroke only has to follow its digits down.

must only panic explicitly

import ./digits { Digit, text_of }
import ./lists { distinct }
import ./prefix { Span, span_of }
import ./scheme { InvalidScheme, ParsedScheme, Tie }

// A scheme is referred to by its index in the list that the tree was built from.
pub type Tree { pub readonly length: Int, root: Node }

// A node stands for the numbers that start with the digits on the way to it. It's a leaf as soon as
// they all have the same owner, or none.
type Node = leaf(Size?) | branch(Branch)

// The winners are the schemes that own a valid number below, and there's a child for each digit.
data Branch { winners: List<Size>, children: List<Node> }

// One of a scheme's ranges.
data Allocation { scheme: Size, span: Span }

pub fn Tree.new(schemes: [ParsedScheme], length: Int) -> Tree fails InvalidScheme {
  Tree { length, root: build(schemes, length, [], allocations_at(schemes, length)) }
}

fn allocations_at(schemes: [ParsedScheme], length: Int) -> List<Allocation> {
  var allocations = List<Allocation>()
  for index, scheme in schemes {
    if not scheme.lengths.has(length) { continue }

    for range in scheme.ranges {
      if range.digit_count <= length {
        allocations.push(Allocation { scheme: index, span: range.span })
      }
    }
  }

  allocations
}

// `nearby` has at least the allocations that overlap the prefix.
fn build(schemes: [ParsedScheme], length: Int, prefix: [Digit], nearby: [Allocation]) -> Node
    fails InvalidScheme {
  block = span_of(prefix)
  rivals = nearby.filter(each => each.span.overlaps(block))
  narrowest = rivals.min_by(each => each.span.width()) else return :leaf(none)

  if narrowest.span.contains(block) {
    if rivals.first_where(each => each.ties_with(narrowest)) is some(rival) {
      tie = Tie { other: schemes[narrowest.scheme].name, prefix: text_of(prefix), length }
      fail InvalidScheme { name: schemes[rival.scheme].name, problem: :tie(tie) }
    }

    return :leaf(narrowest.scheme)
  }

  var children = List<Node>(), winners = List<Size>()
  for digit in 0..10 {
    longer = prefix + [digit]
    child = build(schemes, length, longer, rivals)
    winners.append(child.winners(schemes, length, longer))
    children.push(child)
  }

  :branch(Branch { winners: distinct(winners), children })
}

fn Allocation.ties_with(self, other: Allocation) -> Bool {
  @scheme != other.scheme and @span.width() == other.span.width()
}

// The schemes that win some valid number of the tree's length that starts with the typed digits.
pub fn Tree.winners(self, schemes: [ParsedScheme], typed: [Digit]) -> List<Size> {
  @root.descend(typed).winners(schemes, @length, typed)
}

// The node that these digits lead to, or the leaf where they leave the tree.
fn Node.descend(self, digits: [Digit]) -> read Node {
  :branch(branch) = self else return self
  digit = digits.first() else return self
  branch.children[digit].descend(digits[1..])
}

fn Node.winners(self, schemes: [ParsedScheme], length: Int, typed: [Digit]) -> List<Size> {
  match self {
    :branch(branch) => branch.winners
    :leaf(some(owner)) if schemes[owner].checksum.can_pass(typed, length) => [owner]
    :leaf(_) => []
  }
}
