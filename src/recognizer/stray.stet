// Whether a text has a stray character. Besides digits and letters, it may have the characters that
// are always skipped, and a scheme's separators wherever that scheme is still a candidate.

part of numbering

fn Recognizer.has_stray(self, text: Str, outlook: Outlook) -> Bool {
  spec codes = utf8_chars(text)

  proved require outlook.typed == spec_symbols_in(text)
  proved require outlook.possible() == @last_possible(outlook.typed)
  claim result == not @can_read(text)

  // Candidates only drop out, so what's skipped at one point is skipped at all those before it.
  // Going backwards, they're only looked up for a character that none of the later ones has.
  chars = text.char_list()
  possible = outlook.possible()
  var skipped = Set<Char>(), symbols_before: Int = outlook.typed.size
  for at, char in reverse chars {
    invariant symbols_before == spec_symbols_among(codes[..at]).size
    invariant every i in at..codes.size { not @is_stray(codes[i], spec_symbols_among(codes[..i])) }
    invariant every each in skipped {
      @a_candidate_skips(Int(each), possible.first_items(symbols_before))
    }

    proof possible_before(self, codes, at)
    if reads_as_symbol(char) {
      symbols_before -= 1
      proof could_win_earlier(
        self,
        possible.first_items(symbols_before),
        possible.first_items(symbols_before + 1),
      )
    } else if not is_always_skipped(char) and not skipped.has(char) {
      skipped = @skipped_after(possible.first_items(symbols_before))
      if not skipped.has(char) { return true }
    }
  }

  false
}

// The characters of the candidates' separators.
fn Recognizer.skipped_after(self, typed: [Symbol]) -> Set<Char> {
  claim every char: Char { result.has(char) == @a_candidate_skips(Int(char), typed) }

  indexes = @candidate_indexes(typed)
  var chars = Set<Char>()
  for at, index in indexes {
    invariant every char: Char {
      chars.has(char) == any done in indexes[..at] { skips(@schemes[done], Int(char)) }
    }

    chars.add_all(@separator_chars[index])
  }

  chars
}

// The characters of a scheme's separators, and their full-width forms.
fn separator_chars(parsed: ParsedScheme) -> Set<Char> {
  claim every char: Char { result.has(char) == skips(parsed, Int(char)) }

  separators = parsed.patterns.flat_map(pattern => pattern.separators)
  var chars = Set<Char>()
  for at, separator in separators {
    invariant every char: Char {
      chars.has(char) == any each in separators[..at] { each.has_char(Int(char)) }
    }

    chars.extend(separator.text.char_list())
  }

  with_full_width(chars.into_list())
}
