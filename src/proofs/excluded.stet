// Why excluding numbers takes only those numbers away, and makes nothing else valid.

part of numbering

proof fn lists_keep_the_winner(
  schemes: [Scheme],
  unlisted: [Scheme],
  number: [Symbol],
  name: Text,
) {
  require schemes.size <= Size.max_items() and are_without_lists(unlisted, schemes)
  require written.are_well_formed(schemes)
  claim is_winner(schemes, number, name)
    == (is_winner(unlisted, number, name)
      and not any scheme in schemes { scheme.name == name and written.excludes(scheme, number) })

  lists_only_exclude(schemes, unlisted, number)
}

proof fn lists_only_exclude(schemes: [Scheme], unlisted: [Scheme], number: [Symbol]) {
  require schemes.size <= Size.max_items() and are_without_lists(unlisted, schemes)
  claim every index, scheme in schemes {
    written.wins(schemes, index, number)
      == (written.wins(unlisted, index, number) and not written.excludes(scheme, number))
  }
}

proof fn lists_skip_no_more(schemes: [Scheme], unlisted: [Scheme], text: Str) {
  require schemes.size <= Size.max_items() and are_without_lists(unlisted, schemes)
  require any index in 0..schemes.size { written.wins(schemes, index, spec_symbols_in(text)) }
  claim if written.can_read(schemes, text) { written.can_read(unlisted, text) }

  codes = utf8_chars(text)
  prove every at, code in codes {
    typed = spec_symbols_among(codes[..at])
    if written.a_candidate_skips(schemes, code, written.last_possible(schemes, typed)) {
      written.a_candidate_skips(unlisted, code, written.last_possible(unlisted, typed))
    }
  } by {
    before = spec_symbols_among(codes[..at])
    prove codes == codes[..at] + codes[at..]
    prove before.is_prefix_of(written.Number { symbols: spec_symbols_in(text) }.symbols)
    prove written.has_future(schemes, before)
    lists_add_no_candidate(schemes, unlisted, before)
    prove written.has_future(unlisted, before)
  }
}

proof fn lists_add_no_candidate(schemes: [Scheme], unlisted: [Scheme], typed: [Symbol]) {
  require schemes.size <= Size.max_items() and are_without_lists(unlisted, schemes)
  claim every index: Size {
    if written.can_win(schemes, index, typed) { written.can_win(unlisted, index, typed) }
  }
}
