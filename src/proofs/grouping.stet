// Why parsed patterns put their separators where their texts say.

part of grouping

pub proof fn placed_as_written(
  patterns: [Pattern],
  texts: [Text],
  length: Int,
  separator: Separator,
) {
  require patterns.size == texts.size
  require every i, pattern in patterns { pattern.describes(texts[i]) }
  claim is_placed(patterns, length, separator) == written.has_separator(texts, length, separator)
}

pub proof fn has_chars_as_written(pattern: Pattern, text: [u8], char: Char) {
  require pattern.describes(text)
  claim (any separator in pattern.separators { separator.has_char(char) })
    == written.has_in_a_gap(text, char)

  prove every separator in pattern.separators {
    separator.has_char(char) == utf8_chars(separator.text).has(Int(char))
  } by {
    chars_are_code_points(separator.text, char)
  }
}

pub proof fn has_no_letter(separator: Separator, char: Char) {
  require separator.text.size <= Size.max_items()
  claim if separator.has_char(char) { char is not 'A'..='Z' | 'a'..='z' }

  chars_are_code_points(separator.text, char)
  ascii_chars_are_bytes(separator.text, Int(char))
}

proof fn ascii_chars_are_bytes(text: [u8], code: Int) {
  decreases text.size
  claim if code < 128 and utf8_chars(text).has(code) {
    any byte in text { byte == code }
  }

  if text.size > 0 and utf8_whole(text, 0) {
    ascii_chars_are_bytes(text[utf8_width(text[0])..], code)
  }
}

proof fn chars_are_code_points(text: Str, char: Char) {
  require text.size <= Size.max_items()
  claim (any each in text.chars { each == char }) == utf8_chars(text).has(Int(char))
}

proof fn one_in_each_place(separators: [Separator], at: Int) {
  claim if are_left_to_right(separators) {
    separators.filter(each => each.after == at).flat_map(each => each.text.bytes)
      == if separators.first_where(each => each.after == at) is some(found) {
        found.text.bytes
      } else {
        []
      }
  }
}
