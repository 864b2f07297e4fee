// What each node of a tree says about the numbers below it, and why that's enough.

part of tree

spec fn Node.describes(
  self,
  schemes: [ParsedScheme],
  length: Int,
  shape: Shape,
  prefix: [Symbol],
) -> Bool {
  decreases shape.size - prefix.size

  match self {
    :leaf(owner) =>
      prefix.size <= shape.size and is_sole_owner(owner, schemes, length, shape, prefix)
    :branch(branch) => {
      if prefix.size >= shape.size { return false }

      kind = shape.kind_at(prefix.size)
      branch.children.size == kind.count
        and (every symbol: Symbol {
          if kind_of(symbol) == kind {
            branch.children[symbol - kind.first].describes(
              schemes,
              length,
              shape,
              prefix + [symbol],
            )
          }
        })
        and every index: Size {
          branch.winners.has(index) == would_lead_to_win(schemes, index, prefix, length, shape)
        }
    }
  }
}

// Whether this is one of the tree's numbers that start with the prefix.
spec fn is_below(number: [Symbol], length: Int, shape: Shape, prefix: [Symbol]) -> Bool {
  number.size == length and shape.has(number) and prefix.is_prefix_of(number)
}

spec fn is_sole_owner(
  owner: Size?,
  schemes: [ParsedScheme],
  length: Int,
  shape: Shape,
  prefix: [Symbol],
) -> Bool {
  (owner is not some(known) or known < schemes.size) and every number: Number {
    if is_below(number.symbols, length, shape, prefix) {
      is_left_to(owner, schemes, number.symbols)
    }
  }
}

// Whether the number is the owner's if it fits its places, and is nobody else's.
spec fn is_left_to(owner: Size?, schemes: [ParsedScheme], number: [Symbol]) -> Bool {
  opaque

  not is_tied(schemes, number) and every index: Size {
    if index < schemes.size and fits(schemes[index], number) {
      owns(schemes, index, number) == (owner == index)
    }
  }
}

spec fn is_allocation(
  allocation: Allocation,
  schemes: [ParsedScheme],
  length: Int,
  shape: Shape,
) -> Bool {
  allocation.scheme < schemes.size
    and schemes[allocation.scheme].lengths.has(length)
    and any range in schemes[allocation.scheme].ranges {
      shape.starts_with(range.shape)
        and range.span == allocation.span
        and range.width == allocation.width
    }
}

spec fn has_ranges(
  allocations: [Allocation],
  index: Int,
  ranges: [PrefixRange],
  shape: Shape,
  span: Span,
) -> Bool {
  every range in ranges {
    if shape.starts_with(range.shape) and range.span.overlaps(span) {
      any each in allocations {
        each.scheme == index and each.span == range.span and each.width == range.width
      }
    }
  }
}

// Whether these are real allocations, and include all of those that overlap the span.
spec fn are_all_allocations(
  allocations: [Allocation],
  schemes: [ParsedScheme],
  length: Int,
  shape: Shape,
  span: Span,
) -> Bool {
  (every each in allocations { is_allocation(each, schemes, length, shape) })
    and every index, scheme in schemes {
      if scheme.lengths.has(length) { has_ranges(allocations, index, scheme.ranges, shape, span) }
    }
}

// Whether the tree is for a settled shape, and these are the allocations that a prefix's numbers
// have.
spec fn are_rivals(
  rivals: [Allocation],
  schemes: [ParsedScheme],
  length: Int,
  shape: Shape,
  prefix: [Symbol],
) -> Bool {
  settles_ranges(schemes, length, shape)
    and are_all_allocations(rivals, schemes, length, shape, block_of(prefix))
}

// Whether the scheme has one of the narrowest allocations that have the position.
spec fn is_narrowest(rivals: [Allocation], index: Size, position: Position) -> Bool {
  any each in rivals {
    each.scheme == index and each.span.has(position) and every rival in rivals {
      if rival.span.has(position) { each.width <= rival.width }
    }
  }
}

// Within one shape, a number's position alone says who owns it.
proof fn position_decides(
  schemes: [ParsedScheme],
  length: Int,
  shape: Shape,
  prefix: [Symbol],
  rivals: [Allocation],
  number: [Symbol],
) {
  require are_rivals(rivals, schemes, length, shape, prefix)
    and is_below(number, length, shape, prefix)
  claim block_of(prefix).has(position_of(number))
  claim every index: Size {
    owns(schemes, index, number) == is_narrowest(rivals, index, position_of(number))
  }

  block_shrinks(number, prefix.size)
  prove every scheme in schemes {
    every range in scheme.ranges {
      if scheme.lengths.has(length) { range.shape.has(number) == shape.starts_with(range.shape) }
    }
  } by {
    decides_other_shape(shape, range.shape, number)
  }
}

proof fn nobody_owns(
  schemes: [ParsedScheme],
  length: Int,
  shape: Shape,
  prefix: [Symbol],
  rivals: [Allocation],
) {
  require are_rivals(rivals, schemes, length, shape, prefix) and rivals.size == 0
  claim is_sole_owner(none, schemes, length, shape, prefix)

  prove every number: Number {
    if is_below(number.symbols, length, shape, prefix) { is_left_to(none, schemes, number.symbols) }
  } by {
    position_decides(schemes, length, shape, prefix, rivals, number.symbols)
  }
}

spec fn can_fit(schemes: [ParsedScheme], index: Size, length: Int, shape: Shape) -> Bool {
  index < schemes.size and shape.is_in_place(schemes[index].spec_places_for(length))
}

proof fn narrowest_owns(
  schemes: [ParsedScheme],
  length: Int,
  shape: Shape,
  prefix: [Symbol],
  rivals: [Allocation],
  narrowest: Allocation,
) {
  require are_rivals(rivals, schemes, length, shape, prefix)
  require rivals.has(narrowest) and narrowest.span.contains(block_of(prefix))
  require every rival in rivals { narrowest.width <= rival.width }
  require every rival in rivals {
    if rival.ties_with(narrowest) {
      not can_fit(schemes, narrowest.scheme, length, shape)
        and not can_fit(schemes, rival.scheme, length, shape)
    }
  }

  claim is_sole_owner(narrowest.scheme, schemes, length, shape, prefix)

  prove every number: Number {
    if is_below(number.symbols, length, shape, prefix) {
      is_left_to(narrowest.scheme, schemes, number.symbols)
    }
  } by {
    position_decides(schemes, length, shape, prefix, rivals, number.symbols)
    prove every index, scheme in schemes {
      if fits(scheme, number.symbols) { can_fit(schemes, index, length, shape) }
    } by {
      fits_as_its_prefixes_do(shape, number.symbols, scheme.spec_places_for(length))
    }
  }
}

proof fn tie_is_real(
  schemes: [ParsedScheme],
  length: Int,
  shape: Shape,
  prefix: [Symbol],
  rivals: [Allocation],
  a: Allocation,
  b: Allocation,
) {
  spec block = block_of(prefix)

  require are_rivals(rivals, schemes, length, shape, prefix)
  require prefix.size <= shape.size and shape.agrees_with(prefix)
  require rivals.has(a) and a.span.contains(block) and rivals.has(b) and b.span.contains(block)
  require b.ties_with(a) and every rival in rivals { a.width <= rival.width }
  require can_fit(schemes, a.scheme, length, shape) or can_fit(schemes, b.scheme, length, shape)

  claim has_tie_as(schemes, length, shape)

  // Both ranges have all of the prefix's numbers, so any one that fits either scheme shows the tie.
  fitting = if can_fit(schemes, a.scheme, length, shape) { a.scheme } else { b.scheme }
  number = filled(prefix, length, shape, schemes[fitting].spec_places_for(length))
  position_decides(schemes, length, shape, prefix, rivals, number.symbols)
  prove fits(schemes[fitting], number.symbols)
  prove owns(schemes, a.scheme, number.symbols) and owns(schemes, b.scheme, number.symbols)
}

// The prefix, and then the lowest symbols that the shape and the places allow.
spec fn filled(prefix: [Symbol], length: Int, shape: Shape, places: [Place]) -> Number {
  decreases length - prefix.size
  claim prefix.is_prefix_of(result.symbols) and result.symbols.size == max(prefix.size, length)
  claim if shape.agrees_with(prefix) { shape.agrees_with(result.symbols) }
  claim if shape.is_in_place(places) and are_in_place(prefix, places) {
    are_in_place(result.symbols, places)
  }

  at = prefix.size
  if at >= length { return Number { symbols: prefix } }

  next = if at < shape.size { shape.kind_at(at).first } else { spec_place_at(places, at).lowest }
  filled(prefix + [next], length, shape, places)
}

// So no tree has to branch beyond its shape.
proof fn no_range_splits_a_whole_shape(
  schemes: [ParsedScheme],
  length: Int,
  shape: Shape,
  prefix: [Symbol],
  rivals: [Allocation],
) {
  require every each in rivals { is_allocation(each, schemes, length, shape) }
  claim if shape.has(prefix) {
    every each in rivals {
      if each.span.overlaps(block_of(prefix)) { each.span.contains(block_of(prefix)) }
    }
  }
}

// Below a leaf, no scheme wins but the owner, and nor does that if the shape doesn't fit its
// places.
proof fn only_the_owner_wins(
  schemes: [ParsedScheme],
  length: Int,
  shape: Shape,
  typed: [Symbol],
  depth: Size,
  owner: Size?,
) {
  require depth <= typed.size and is_sole_owner(owner, schemes, length, shape, typed[..depth])
  claim every index: Size {
    if would_lead_to_win(schemes, index, typed, length, shape) {
      owner == index and can_fit(schemes, index, length, shape)
    }
  } by {
    winner_is_the_owner(schemes, length, shape, typed[..depth], typed, owner, index)
  }
}

proof fn winner_is_the_owner(
  schemes: [ParsedScheme],
  length: Int,
  shape: Shape,
  prefix: [Symbol],
  typed: [Symbol],
  owner: Size?,
  index: Size,
) {
  require prefix.is_prefix_of(typed) and is_sole_owner(owner, schemes, length, shape, prefix)

  spec is_possible = owner == index and can_fit(schemes, index, length, shape)

  decreases length - typed.size

  claim if would_lead_to_win(schemes, index, typed, length, shape) { is_possible }

  if typed.size < length {
    prove every symbol: Symbol {
      if would_lead_to_win(schemes, index, typed + [symbol], length, shape) { is_possible }
    } by {
      winner_is_the_owner(schemes, length, shape, prefix, typed + [symbol], owner, index)
    }
  }
}

// Only the owner's places and check digits are left to decide.
proof fn owner_decides(
  schemes: [ParsedScheme],
  length: Int,
  shape: Shape,
  prefix: [Symbol],
  typed: [Symbol],
  index: Size,
  places: [Place],
) {
  require prefix.is_prefix_of(typed) and is_sole_owner(index, schemes, length, shape, prefix)
  require shape.size <= length and shape.narrows(schemes[index].spec_places_for(length), places)
  decreases length - typed.size
  claim would_lead_to_win(schemes, index, typed, length, shape)
    == schemes[index].checksum.leads_to_pass(typed, length, places)

  if typed.size < length {
    prove every symbol: Symbol {
      would_lead_to_win(schemes, index, typed + [symbol], length, shape)
        == schemes[index].checksum.leads_to_pass(typed + [symbol], length, places)
    } by {
      owner_decides(schemes, length, shape, prefix, typed + [symbol], index, places)
    }
  } else {
    // A number fits the narrowed places just if it has the shape and fits the owner's own.
    narrowed_places_are_both(shape, schemes[index].spec_places_for(length), places, typed)
  }
}

proof fn tree_rules_out_ties(root: Node, schemes: [ParsedScheme], length: Int, shape: Shape) {
  require root.describes(schemes, length, shape, [])
  claim not has_tie_as(schemes, length, shape)

  prove every number: Number {
    if number.symbols.size == length and shape.has(number.symbols) {
      not is_tied(schemes, number.symbols)
    }
  } by {
    node_rules_out_tie(root, schemes, length, shape, [], number)
  }
}

proof fn node_rules_out_tie(
  node: Node,
  schemes: [ParsedScheme],
  length: Int,
  shape: Shape,
  prefix: [Symbol],
  number: Number,
) {
  require node.describes(schemes, length, shape, prefix)
  require is_below(number.symbols, length, shape, prefix)
  decreases length - prefix.size
  claim not is_tied(schemes, number.symbols)

  if node is :branch(branch) {
    symbol = number.symbols[prefix.size]
    child = branch.children[symbol - shape.kind_at(prefix.size).first]
    node_rules_out_tie(child, schemes, length, shape, prefix + [symbol], number)
  }
}
