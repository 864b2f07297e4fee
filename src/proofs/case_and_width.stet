// Why a letter's case and width change neither a text's symbols nor whether it's stray.

part of numbering

proof fn same_keys_read_alike(a: [Int], b: [Int]) {
  require have_same_keys(a, b)
  decreases a.size
  claim spec_symbols_among(a) == spec_symbols_among(b)

  if a.size > 0 {
    at = a.size - 1
    same_keys_read_alike(a[..at], b[..at])
  }
}

proof fn same_keys_stay_readable(recognizer: Recognizer, a: Str, b: Str) {
  require a.size <= Size.max_items() and b.size <= Size.max_items()
  require have_same_keys(utf8_chars(a), utf8_chars(b))
  claim if recognizer.can_read(a) { recognizer.can_read(b) }

  prove every at in 0..utf8_chars(a).size {
    spec_symbols_among(utf8_chars(a)[..at]) == spec_symbols_among(utf8_chars(b)[..at])
  }
}
