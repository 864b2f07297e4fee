// Why parsed patterns put their separators where their texts say.

part of grouping

pub proof fn placed_as_written(
  patterns: [Pattern],
  texts: [Text],
  length: Int,
  separator: Separator,
) {
  require patterns.size == texts.size
  require every i, pattern in patterns { pattern.describes(texts[i]) }
  claim is_placed(patterns, length, separator) == written.has_separator(texts, length, separator)
}
