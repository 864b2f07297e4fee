// Why parsed patterns have their places and separators where their texts say.

part of grouping

pub proof fn placed_as_written(
  patterns: [Pattern],
  texts: [Text],
  length: Int,
  separator: Separator,
) {
  require patterns.size == texts.size
  require every i, pattern in patterns { pattern.describes(texts[i]) }
  claim is_placed(patterns, length, separator) == written.has_separator(texts, length, separator)
}

pub proof fn places_as_written(patterns: [Pattern], texts: [Text], length: Int, symbols: [Symbol]) {
  require patterns.size == texts.size
  require every i, pattern in patterns { pattern.describes(texts[i]) }
  claim are_in_place(symbols, spec_places_for(patterns, length))
    == written.fits_places(texts, length, symbols)

  prove every at, symbol in symbols {
    spec_place_at(spec_places_for(patterns, length), at).allows(symbol)
      == written.fits_mark(symbol, written.mark_at(texts, length, at))
  } by {
    place_as_written(patterns, texts, length, at)
  }
}

pub proof fn place_as_written(patterns: [Pattern], texts: [Text], length: Int, at: Int) {
  require patterns.size == texts.size
  require every i, pattern in patterns { pattern.describes(texts[i]) }
  claim every symbol: Symbol {
    spec_place_at(spec_places_for(patterns, length), at).allows(symbol)
      == written.fits_mark(symbol, written.mark_at(texts, length, at))
  }

  prove every i, pattern in patterns {
    is_chosen(patterns, length, pattern) == written.is_chosen(texts, length, texts[i])
  }
}

pub proof fn has_chars_as_written(pattern: Pattern, text: [u8], code: Int) {
  require pattern.describes(text)
  claim (any separator in pattern.separators { separator.has_char(code) })
    == written.has_in_a_gap(text, code)
}

pub proof fn shows_each_symbol(symbols: [Symbol]) {
  decreases symbols.size
  claim written.grouped(symbols, []).size == symbols.size
  claim every at, symbol in symbols { written.grouped(symbols, [])[at] == written.byte_of(symbol) }

  if symbols.size > 0 { shows_each_symbol(symbols[..symbols.size - 1]) }
}

proof fn one_in_each_place(separators: [Separator], at: Int) {
  claim if are_left_to_right(separators) {
    separators.filter(each => each.after == at).flat_map(each => each.text.bytes)
      == if separators.first_where(each => each.after == at) is some(found) {
        found.text.bytes
      } else {
        []
      }
  }
}
