// What each node of a tree says about the numbers below it, and why that's enough.

part of tree

spec fn Node.describes(
  self,
  schemes: [ParsedScheme],
  length: Int,
  shape: Shape,
  prefix: [Symbol],
) -> Bool {
  decreases shape.size - prefix.size

  match self {
    :leaf(owner) =>
      prefix.size <= shape.size and is_sole_owner(owner, schemes, length, shape, prefix)
    :branch(branch) => {
      if prefix.size >= shape.size { return false }

      kind = shape.kind_at(prefix.size)
      branch.children.size == kind.count
        and (every symbol: Symbol {
          if kind_of(symbol) == kind {
            branch.children[symbol - kind.first].describes(
              schemes,
              length,
              shape,
              prefix + [symbol],
            )
          }
        })
        and every index: Size {
          branch.winners.has(index) == leads_to_win_as(schemes, index, prefix, length, shape)
        }
    }
  }
}

// Whether this is one of the tree's numbers that start with the prefix.
spec fn is_below(number: [Symbol], length: Int, shape: Shape, prefix: [Symbol]) -> Bool {
  number.size == length and shape.has(number) and prefix.is_prefix_of(number)
}

spec fn is_sole_owner(
  owner: Size?,
  schemes: [ParsedScheme],
  length: Int,
  shape: Shape,
  prefix: [Symbol],
) -> Bool {
  (owner is not some(known) or known < schemes.size) and every number: Number {
    if is_below(number.symbols, length, shape, prefix) {
      is_left_to(owner, schemes, number.symbols)
    }
  }
}

// Whether the number is the owner's if it fits its places, and is nobody else's.
spec fn is_left_to(owner: Size?, schemes: [ParsedScheme], number: [Symbol]) -> Bool {
  opaque

  not is_tied(schemes, number) and every index, scheme in schemes {
    if fits(scheme, number) { owns(schemes, index, number) == (owner == index) }
  }
}

spec fn is_allocation(
  allocation: Allocation,
  schemes: [ParsedScheme],
  length: Int,
  shape: Shape,
) -> Bool {
  allocation.scheme < schemes.size
    and schemes[allocation.scheme].lengths.has(length)
    and any range in schemes[allocation.scheme].ranges {
      shape.starts_with(range.shape)
        and range.span == allocation.span
        and range.width == allocation.width
    }
}

spec fn has_ranges(
  allocations: [Allocation],
  index: Int,
  ranges: [PrefixRange],
  shape: Shape,
  span: Span,
) -> Bool {
  every range in ranges {
    if shape.starts_with(range.shape) and range.span.overlaps(span) {
      any each in allocations {
        each.scheme == index and each.span == range.span and each.width == range.width
      }
    }
  }
}

// Whether these are real allocations, and include all of those that overlap the span.
spec fn are_all_allocations(
  allocations: [Allocation],
  schemes: [ParsedScheme],
  length: Int,
  shape: Shape,
  span: Span,
) -> Bool {
  (every each in allocations { is_allocation(each, schemes, length, shape) })
    and every index, scheme in schemes {
      if scheme.lengths.has(length) { has_ranges(allocations, index, scheme.ranges, shape, span) }
    }
}
