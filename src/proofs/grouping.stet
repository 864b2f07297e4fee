// Why parsed patterns put their separators where their texts say.

part of grouping

pub proof fn placed_as_written(
  patterns: [Pattern],
  texts: [Text],
  length: Int,
  separator: Separator,
) {
  require patterns.size == texts.size
  require every i, pattern in patterns { pattern.describes(texts[i]) }
  claim is_placed(patterns, length, separator) == written.has_separator(texts, length, separator)
}

proof fn one_in_each_place(separators: [Separator], at: Int) {
  claim if are_left_to_right(separators) {
    separators.filter(each => each.after == at).flat_map(each => each.text.bytes)
      == if separators.first_where(each => each.after == at) is some(found) {
        found.text.bytes
      } else {
        []
      }
  }

  there = separators.filter(each => each.after == at)
  prove if are_left_to_right(separators) { there.size <= 1 }
}
