// What the package promises its users: the three promises of SPEC.md, and the others that README.md
// lists. An importer's proofs can cite any of them. Their lemmas are in the files beside this one.
//
// No text that code can hold is over Size.max_items(). The prover only takes that for granted in
// this package, so each promise has to say it, or an importer's proofs couldn't cite that promise.

part of numbering

// Every part of every reading is what the schemes, as they were written, call for.
pub proof fn reads_as_written(schemes: [Scheme], text: Str) {
  require schemes.size <= Size.max_items() and text.size <= Size.max_items()
  claim if Recognizer.new(schemes) returns recognizer and recognizer.read(text) returns reading {
    written.is_right_reading(schemes, text, reading)
  }

  if Recognizer.new(schemes) returns recognizer and recognizer.read(text) returns reading {
    can_read_as_written(recognizer, schemes, text)
    if recognizer.can_read(text) {
      outlook_as_written(recognizer, schemes, spec_symbols_in(text), reading)
      grouping_as_written(recognizer, schemes, spec_symbols_in(text), reading)
    }
  }
}

pub proof fn impossible_has_no_valid_continuation(recognizer: Recognizer, text: Str, longer: Str) {
  require longer.size <= Size.max_items()
  require longer.starts_with(text)
  claim if recognizer.read(text).status == :impossible {
    recognizer.read(longer).status == :impossible and recognizer.read(longer).winner is none
  }

  candidates_only_drop_out(recognizer, text, longer)
  status_follows_candidates(recognizer, text)
  status_follows_candidates(recognizer, longer)

  // If the longer text had a first candidate, this one would have had it too.
  has_its_first(recognizer.read(longer).candidates)
}

pub proof fn certain_stays_the_winner(recognizer: Recognizer, text: Str, longer: Str) {
  require longer.size <= Size.max_items()
  require longer.starts_with(text)
  claim if recognizer.read(text).certain() is some(certain)
      and recognizer.read(longer).status is :complete | :extendable {
    recognizer.read(longer).winner == certain
  }

  candidates_only_drop_out(recognizer, text, longer)
  status_follows_candidates(recognizer, longer)
}

// A scheme is announced as soon as it's the only one that can still win, and no sooner.
pub proof fn the_last_scheme_is_certain(recognizer: Recognizer, text: Str, name: Text) {
  require text.size <= Size.max_items()
  require recognizer.can_read(text)
  claim (recognizer.read(text).certain() == name) == every other: Text {
    recognizer.can_win(other, spec_symbols_in(text)) == (other == name)
  }

  candidates = recognizer.read(text).candidates

  // The candidates are the schemes that can win, and no two of them are the same.
  prove every other: Text {
    candidates.has(other) == recognizer.can_win(other, spec_symbols_in(text))
  }

  one_name_is_left(recognizer, candidates, name)
}

pub proof fn candidates_only_drop_out(recognizer: Recognizer, text: Str, longer: Str) {
  require longer.size <= Size.max_items()
  require longer.starts_with(text)
  claim every name in recognizer.read(longer).candidates {
    recognizer.read(text).candidates.has(name)
  }

  prove longer.bytes == text.bytes + longer.bytes[text.size..]

  can_read_in_parts(recognizer, text, utf8_chars(longer.bytes[text.size..]), longer)
  could_win_earlier(recognizer, spec_symbols_in(text), spec_symbols_in(longer))
}

// A separator that's been shown, or announced ahead, keeps its place and its text, even after a
// wrong digit or letter.
pub proof fn separators_never_move(recognizer: Recognizer, text: Str, longer: Str) {
  require longer.size <= Size.max_items()
  require longer.starts_with(text) and recognizer.can_read(longer)
  claim every separator in recognizer.read(text).separators {
    recognizer.read(longer).separators.has(separator)
  }

  prove longer.bytes == text.bytes + longer.bytes[text.size..]
  prove every separator: Separator {
    if recognizer.is_agreed(separator, recognizer.last_possible(spec_symbols_in(text))) {
      recognizer.is_agreed(separator, recognizer.last_possible(spec_symbols_in(longer)))
    }
  } by {
    stays_agreed(recognizer, separator, spec_symbols_in(text), spec_symbols_in(longer))
  }
}

// A letter may be a slip for a digit, so it's never dropped, whatever the schemes are. Nor is any
// digit, and none of them is added or moved.
pub proof fn a_letter_is_never_dropped(recognizer: Recognizer, text: Str) {
  require text.size <= Size.max_items()
  claim spec_symbols_in(recognizer.read(text).grouped) == spec_symbols_in(text)
  claim spec_symbols_in(recognizer.read(text).digits) == spec_symbols_in(text)
  claim every code in utf8_chars(text) {
    if capital_for(code) is some(capital) { recognizer.read(text).digits.bytes.has(capital) }
  }

  grouping.shows_each_symbol(spec_symbols_in(text))
  prove every code in utf8_chars(text) {
    if capital_for(code) is some(capital) { spec_symbols_in(text).has(Symbol(capital - 'A' + 10)) }
  }
}

// The plain capital for a letter of either case or width.
pub spec fn capital_for(code: Int) -> u8? {
  if code is 0x41..=0x5A | 0x61..=0x7A | 0xFF21..=0xFF3A | 0xFF41..=0xFF5A {
    u8(0x40 + code % 32)
  } else {
    none
  }
}

// A scheme that's been ruled out can't hide a slip. Unless a key is in a separator of one of the
// candidates that were shown when it was typed, nothing that follows can make the text valid.
pub proof fn only_a_candidate_can_hide_a_slip(
  schemes: [Scheme],
  text: Str,
  slip: Char,
  longer: Str,
) {
  require schemes.size <= Size.max_items() and longer.size <= Size.max_items()
  require longer.starts_with(text) and utf8_chars(longer).get(utf8_chars(text).size) == Int(slip)
  require not written.is_symbol(Int(slip)) and not written.is_always_skipped(Int(slip))
  claim if Recognizer.new(schemes) returns recognizer
      and recognizer.read(text) returns before
      and recognizer.read(longer) returns reading
      and reading.status != :impossible {
    any scheme in schemes {
      before.candidates.has(scheme.name) and written.skips(scheme, Int(slip))
    }
  }

  reads_as_written(schemes, text)
  reads_as_written(schemes, longer)
  prove longer.bytes == text.bytes + longer.bytes[text.size..]
  prove utf8_chars(longer)[..utf8_chars(text).size] == utf8_chars(text)
  if Recognizer.new(schemes) returns recognizer
      and recognizer.read(text) returns _
      and recognizer.read(longer) returns reading
      and reading.status != :impossible {
    impossible_has_no_valid_continuation(recognizer, text, longer)
    future_is_now_or_later(recognizer, spec_symbols_in(text))
    prove recognizer.has_future(spec_symbols_in(text))
  }
}

// A valid number has no letter where its scheme's pattern has a #, or if it has no pattern, and no
// digit where that has an @.
pub proof fn a_valid_number_fits_its_places(schemes: [Scheme], text: Str) {
  require schemes.size <= Size.max_items() and text.size <= Size.max_items()
  claim if Recognizer.new(schemes) returns recognizer
      and recognizer.read(text) returns reading
      and reading.status is :complete | :extendable {
    any scheme in schemes {
      reading.winner == scheme.name and every at, byte in reading.digits.bytes {
        match written.mark_at(scheme.groupings, reading.digits.size, at) {
          '#' => byte is '0'..='9'
          '@' => byte is 'A'..='Z'
          else => true
        }
      }
    }
  }

  reads_as_written(schemes, text)
  if Recognizer.new(schemes) returns recognizer
      and recognizer.read(text) returns reading
      and reading.status is :complete | :extendable {
    winner_has_the_places(schemes, spec_symbols_in(text), reading)
    grouping.shows_each_symbol(spec_symbols_in(text))
  }
}

// No number is lost because its check character can't be typed where the check goes.
pub proof fn each_check_character_fits(schemes: [Scheme], index: Size, length: Int) {
  require index < schemes.size <= Size.max_items() and schemes[index].lengths.has(length)
  claim if Recognizer.new(schemes) returns _
      and schemes[index].check is some(given)
      and given.characters is some(characters) {
    every symbol in spec_symbols_in(characters) {
      match written.mark_at(schemes[index].groupings, length, length - given.tail - 1) {
        '#' => written.byte_of(symbol) is '0'..='9'
        '@' => written.byte_of(symbol) is 'A'..='Z'
        else => true
      }
    }
  }
}

// However a number is typed, its winner doesn't have it on its list.
pub proof fn a_scheme_never_wins_what_it_excludes(schemes: [Scheme], text: Str) {
  require schemes.size <= Size.max_items() and text.size <= Size.max_items()
  claim if Recognizer.new(schemes) returns recognizer and recognizer.read(text) returns reading {
    every scheme in schemes {
      if reading.winner == scheme.name {
        every entry in scheme.excluded {
          entry != reading.digits and spec_symbols_in(entry) != spec_symbols_in(text)
        }
      }
    }
  }

  reads_as_written(schemes, text)
}

// A number has the winner that it would have without the lists, or none if that scheme excludes it.
// So it never falls back to a wider scheme, and no other scheme's list matters. But a list can rule
// a scheme out sooner, which can make its separators stray, and a stray text has no winner.
pub proof fn other_numbers_keep_their_winners(schemes: [Scheme], unlisted: [Scheme], text: Str) {
  require schemes.size <= Size.max_items() and text.size <= Size.max_items()
  require are_without_lists(unlisted, schemes)
  claim if Recognizer.new(schemes) returns recognizer
      and recognizer.read(text) returns reading
      and Recognizer.new(unlisted) returns lenient
      and lenient.read(text) returns before {
    is_excluded = any scheme in schemes {
      before.winner == scheme.name and written.excludes(scheme, spec_symbols_in(text))
    }

    if is_excluded or not written.can_read(schemes, text) {
      reading.winner is none
    } else {
      reading.winner == before.winner
    }
  }

  reads_as_written(schemes, text)
  reads_as_written(unlisted, text)
  if Recognizer.new(schemes) returns recognizer
      and recognizer.read(text) returns reading
      and Recognizer.new(unlisted) returns lenient
      and lenient.read(text) returns before {
    if reading.winner is not none { lists_skip_no_more(schemes, unlisted, text) }
    if written.can_read(schemes, text) and (reading.winner else before.winner) is some(name) {
      names_the_winner(schemes, spec_symbols_in(text), reading, name)
      names_the_winner(unlisted, spec_symbols_in(text), before, name)
      lists_keep_the_winner(schemes, unlisted, spec_symbols_in(text), name)
    }
  }
}

// Whether these are the same schemes, with nothing excluded.
pub spec fn are_without_lists(unlisted: [Scheme], schemes: [Scheme]) -> Bool {
  unlisted.size == schemes.size
    and every at, scheme in schemes { unlisted[at] == Scheme { ..scheme, excluded: [] } }
}

// A digit or a capital is offered exactly if typing it wouldn't make the text impossible.
pub proof fn what_is_offered_can_be_typed(recognizer: Recognizer, text: Str, key: u8, longer: Str) {
  require longer.size <= Size.max_items()
  require longer.bytes == text.bytes + [key]
  claim if key is '0'..='9' {
    recognizer.read(text).next_digits.has(Digit(key - '0'))
      == (recognizer.read(longer).status != :impossible)
  }

  claim if key is 'A'..='Z' {
    recognizer.read(text).next_letters.has(Char(key))
      == (recognizer.read(longer).status != :impossible)
  }

  if key is '0'..='9' | 'A'..='Z' {
    symbol = Symbol(if key <= '9' { key - '0' } else { key - 'A' + 10 })
    prove spec_symbols_in(longer) == spec_symbols_in(text) + [symbol]
    can_read_in_parts(recognizer, text, [Int(key)], longer)
    prove recognizer.can_read(longer) == recognizer.can_read(text)
    future_is_now_or_later(recognizer, spec_symbols_in(longer))
  }
}

// Typing a letter in another case or width changes nothing, except how a stray text is echoed.
pub proof fn case_and_width_change_nothing(recognizer: Recognizer, a: Str, b: Str) {
  require a.size <= Size.max_items() and b.size <= Size.max_items()
  require have_same_keys(utf8_chars(a), utf8_chars(b))
  claim recognizer.read(a) == Reading { ..recognizer.read(b), grouped: recognizer.read(a).grouped }
  claim if recognizer.can_read(a) { recognizer.read(a) == recognizer.read(b) }

  same_keys_read_alike(utf8_chars(a), utf8_chars(b))
  same_keys_stay_readable(recognizer, b, a)
  if recognizer.can_read(a) { only_the_digits_matter(recognizer, a, b) }
}

// Whether these code points differ only in the case or width of their letters.
pub spec fn have_same_keys(a: [Int], b: [Int]) -> Bool {
  a.size == b.size and every at in 0..a.size {
    a[at] == b[at] or (capital_for(a[at]) is not none and capital_for(a[at]) == capital_for(b[at]))
  }
}

// Where the separators were typed, and which ones, makes no difference.
pub proof fn only_the_digits_matter(recognizer: Recognizer, a: Str, b: Str) {
  require a.size <= Size.max_items() and b.size <= Size.max_items()
  require recognizer.can_read(a)
    and recognizer.can_read(b)
    and spec_symbols_in(a) == spec_symbols_in(b)
  claim recognizer.read(a) == recognizer.read(b)
}

// However a number was typed or pasted, it reads in every part as its plain digits and capitals do.
pub proof fn reads_as_its_plain_digits(recognizer: Recognizer, text: Str) {
  require text.size <= Size.max_items()
  require recognizer.can_read(text)
  claim every byte in recognizer.read(text).digits.bytes { byte is '0'..='9' | 'A'..='Z' }
  claim recognizer.read(recognizer.read(text).digits) == recognizer.read(text)

  plain_text_has_only_symbols(recognizer.read(text).digits)
  only_the_digits_matter(recognizer, recognizer.read(text).digits, text)
}

// A field is given its own grouped text after each keystroke.
pub proof fn grouped_reads_back(recognizer: Recognizer, text: Str) {
  require text.size <= Size.max_items()
  claim recognizer.read(recognizer.read(text).grouped) == recognizer.read(text)

  if recognizer.can_read(text) {
    only_the_digits_matter(recognizer, recognizer.read(text).grouped, text)
  }
}

// So keys that are added to the grouped text are read as if they'd been added to the original.
pub proof fn grouping_changes_no_later_reading(
  recognizer: Recognizer,
  text: Str,
  keys: Str,
  as_typed: Str,
  in_field: Str,
) {
  require as_typed.size <= Size.max_items() and in_field.size <= Size.max_items()
  require as_typed == text + keys and in_field == recognizer.read(text).grouped + keys
  claim recognizer.can_read(in_field) == recognizer.can_read(as_typed)
  claim if recognizer.can_read(as_typed) { recognizer.read(in_field) == recognizer.read(as_typed) }

  can_read_in_parts(recognizer, text, utf8_chars(keys), as_typed)
  can_read_in_parts(recognizer, recognizer.read(text).grouped, utf8_chars(keys), in_field)
  if recognizer.can_read(as_typed) { only_the_digits_matter(recognizer, in_field, as_typed) }
}

// The parts of a reading never contradict each other.
pub proof fn status_follows_candidates(recognizer: Recognizer, text: Str) {
  require text.size <= Size.max_items()
  claim (recognizer.read(text).status == :impossible) == recognizer.read(text).candidates.is_empty()
  claim (recognizer.read(text).status is :complete | :extendable)
    == (recognizer.read(text).winner is not none)
  claim if recognizer.read(text).winner is some(name) { recognizer.read(text).candidates.has(name) }

  typed = spec_symbols_in(text)
  future_is_now_or_later(recognizer, typed)
  if recognizer.read(text).candidates.first() is some(name) {
    prove recognizer.can_read(text) and recognizer.can_win(name, typed)
    prove recognizer.has_future(typed)
  }

  prove every index, each in recognizer.schemes {
    if rules.can_win(recognizer.schemes, index, typed) { recognizer.can_win(each.name, typed) }
  }
}
