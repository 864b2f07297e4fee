// What each node of a tree says about the numbers below it, and why that's enough.

part of tree

spec fn Node.describes(self, schemes: [ParsedScheme], length: Int, prefix: [Symbol]) -> Bool {
  decreases length - prefix.size

  match self {
    :leaf(owner) =>
      is_sole_owner(owner, schemes, length, reach_of(prefix, length)) and prefix.size <= length
    :branch(branch) => prefix.size < min(length, max_prefix_size)
      and branch.children.size == 10
      and (every symbol: Symbol {
        branch.children[symbol].describes(schemes, length, prefix + [symbol])
      })
      and every index: Size {
        branch.winners.has(index) == leads_to_win(schemes, index, prefix, length)
      }
  }
}

// The positions of the numbers of this length that start with a prefix.
spec fn reach_of(prefix: [Symbol], length: Int) -> Span {
  block = block_of(prefix)
  if prefix.size >= length { Span { ..block, last: block.first } } else { block }
}

spec fn is_sole_owner(owner: Size?, schemes: [ParsedScheme], length: Int, span: Span) -> Bool {
  (owner is not some(known) or known < schemes.size) and every position: Position {
    every index: Size {
      if span.has(position) { owns(schemes, index, length, position) == (owner == index) }
    }
  }
}

spec fn is_allocation(allocation: Allocation, schemes: [ParsedScheme], length: Int) -> Bool {
  allocation.scheme < schemes.size
    and schemes[allocation.scheme].lengths.has(length)
    and any range in schemes[allocation.scheme].ranges {
      range.shape.size <= length and range.span == allocation.span
    }
}

spec fn has_ranges(
  allocations: [Allocation],
  index: Int,
  scheme: ParsedScheme,
  ranges: [PrefixRange],
  length: Int,
  span: Span,
) -> Bool {
  every range in ranges {
    if scheme.lengths.has(length) and range.shape.size <= length and range.span.overlaps(span) {
      any each in allocations { each.scheme == index and each.span == range.span }
    }
  }
}

// Whether these are real allocations, and include all of those that overlap the span.
spec fn are_all_allocations(
  allocations: [Allocation],
  schemes: [ParsedScheme],
  length: Int,
  span: Span,
) -> Bool {
  (every each in allocations { is_allocation(each, schemes, length) })
    and every index, scheme in schemes {
      has_ranges(allocations, index, scheme, scheme.ranges, length, span)
    }
}

proof fn narrowest_owns(
  schemes: [ParsedScheme],
  length: Int,
  span: Span,
  rivals: [Allocation],
  narrowest: Allocation,
) {
  require are_all_allocations(rivals, schemes, length, span)
  require rivals.has(narrowest) and narrowest.span.contains(span)
  require every rival in rivals {
    narrowest.width <= rival.width and not rival.ties_with(narrowest)
  }

  claim is_sole_owner(narrowest.scheme, schemes, length, span)
}

// Below a leaf, only the owner's check digits are left to decide.
proof fn only_the_owner_wins(
  schemes: [ParsedScheme],
  length: Int,
  typed: [Symbol],
  depth: Size,
  owner: Size?,
) {
  require depth <= typed.size and depth <= length
  require is_sole_owner(owner, schemes, length, reach_of(typed[..depth], length))
  claim every index: Size {
    leads_to_win(schemes, index, typed, length)
      == (owner == index and schemes[index].checksum.leads_to_pass(typed, length, []))
  }

  if typed.size <= length {
    reach_shrinks(typed, depth, length)
    prove every index: Size {
      leads_to_win(schemes, index, typed, length)
        == (owner == index and schemes[index].checksum.leads_to_pass(typed, length, []))
    } by {
      owner_decides(schemes, length, typed, reach_of(typed[..depth], length), owner, index)
    }
  }
}

proof fn owner_decides(
  schemes: [ParsedScheme],
  length: Int,
  typed: [Symbol],
  span: Span,
  owner: Size?,
  index: Size,
) {
  require is_sole_owner(owner, schemes, length, span) and span.contains(reach_of(typed, length))
  decreases length - typed.size
  claim leads_to_win(schemes, index, typed, length)
    == (owner == index and schemes[index].checksum.leads_to_pass(typed, length, []))

  if typed.size < length {
    prove every symbol: Symbol {
      leads_to_win(schemes, index, typed + [symbol], length)
        == (owner == index and schemes[index].checksum.leads_to_pass(typed + [symbol], length, []))
    } by {
      owner_decides(schemes, length, typed + [symbol], span, owner, index)
    }
  }
}

proof fn reach_shrinks(typed: [Symbol], depth: Int, length: Int) {
  require 0 <= depth <= typed.size <= length
  decreases typed.size
  claim reach_of(typed[..depth], length).contains(reach_of(typed, length))

  if depth < typed.size { reach_shrinks(typed[..typed.size - 1], depth, length) }
}

proof fn tie_is_real(
  schemes: [ParsedScheme],
  length: Int,
  prefix: [Symbol],
  rivals: [Allocation],
  a: Allocation,
  b: Allocation,
) {
  spec reach = reach_of(prefix, length)

  require prefix.size <= length and are_all_allocations(rivals, schemes, length, reach)
  require rivals.has(a) and a.span.contains(reach) and rivals.has(b) and b.span.contains(reach)
  require b.ties_with(a) and every rival in rivals { a.width <= rival.width }

  claim has_tie(schemes, length)

  number = with_zeros(prefix, length)
  reach_shrinks(number.symbols, prefix.size, length)

  // Both ranges have all of the prefix's numbers, so any one of those shows the tie.
  prove is_tied(schemes, number.symbols)
}

spec fn with_zeros(prefix: [Symbol], length: Int) -> Number {
  decreases length - prefix.size
  claim prefix.is_prefix_of(result.symbols) and result.symbols.size == max(prefix.size, length)

  if prefix.size >= length { Number { symbols: prefix } } else { with_zeros(prefix + [0], length) }
}

proof fn tree_rules_out_ties(root: Node, schemes: [ParsedScheme], length: Int) {
  require root.describes(schemes, length, [])
  claim not has_tie(schemes, length)

  prove every number: Number {
    if number.symbols.size == length { not is_tied(schemes, number.symbols) }
  } by {
    node_rules_out_tie(root, schemes, length, [], number.symbols)
  }
}

proof fn node_rules_out_tie(
  node: Node,
  schemes: [ParsedScheme],
  length: Int,
  prefix: [Symbol],
  number: [Symbol],
) {
  require node.describes(schemes, length, prefix)
  require prefix.is_prefix_of(number) and number.size == length
  decreases length - prefix.size
  claim not is_tied(schemes, number)

  match node {
    :leaf(_) => reach_shrinks(number, prefix.size, length)
    :branch(branch) => {
      symbol = number[prefix.size]
      node_rules_out_tie(branch.children[symbol], schemes, length, prefix + [symbol], number)
    }
  }
}
