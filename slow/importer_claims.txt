// Claims that a user might prove from the package's promises. promises.sh puts them in a program.
// This isn't a .stet file, since it would then be checked as a part of the package.

import local/numbering { Recognizer, Scheme }

pub proof fn logo_is_right(recognizer: Recognizer, text: Str, longer: Str) {
  require longer.starts_with(text)
  claim if recognizer.read(text).certain() is some(name)
      and recognizer.read(longer).status == :complete {
    recognizer.read(longer).winner == name
  }

  numbering.certain_stays_the_winner(recognizer, text, longer)
}

pub proof fn error_stays(recognizer: Recognizer, text: Str, longer: Str) {
  require longer.starts_with(text)
  claim if recognizer.read(text).status == :impossible { recognizer.read(longer).winner is none }

  numbering.impossible_has_no_valid_continuation(recognizer, text, longer)
}

pub proof fn winner_was_given(schemes: [Scheme], text: Str) {
  claim if Recognizer.new(schemes) returns recognizer {
    recognizer.read(text).winner is not some(name) or any each in schemes { each.name == name }
  }

  numbering.reads_as_written(schemes, text)
}

pub proof fn logo_can_win(recognizer: Recognizer, text: Str, name: Text) {
  require recognizer.read(text).status != :impossible
  claim if recognizer.read(text).certain() == name { recognizer.read(text).candidates.has(name) }

  numbering.the_last_scheme_is_certain(recognizer, text, name)
}

pub proof fn no_logo_returns(recognizer: Recognizer, text: Str, longer: Str, name: Text) {
  require longer.starts_with(text)
  claim if recognizer.read(longer).candidates.has(name) {
    recognizer.read(text).candidates.has(name)
  }

  numbering.candidates_only_drop_out(recognizer, text, longer)
}

pub proof fn mask_only_grows(recognizer: Recognizer, text: Str, longer: Str) {
  require longer.starts_with(text) and recognizer.read(longer).status != :impossible
  claim every each in recognizer.read(text).separators {
    recognizer.read(longer).separators.has(each)
  }

  numbering.separators_never_move(recognizer, text, longer)
}

pub proof fn an_o_is_no_zero(recognizer: Recognizer, text: Str) {
  require utf8_chars(text).has(Int('o'))
  claim recognizer.read(text).digits.bytes.has('O')

  numbering.a_letter_is_never_dropped(recognizer, text)
}

pub proof fn a_shifted_zero_is_seen(schemes: [Scheme], text: Str, longer: Str) {
  require longer.starts_with(text) and utf8_chars(longer).get(utf8_chars(text).size) == Int(')')
  claim if Recognizer.new(schemes) returns recognizer
      and recognizer.read(text) returns before
      and recognizer.read(longer) returns reading
      and reading.status == :complete {
    any scheme in schemes { before.candidates.has(scheme.name) and scheme.groupings.size > 0 }
  }

  numbering.only_a_candidate_can_hide_a_slip(schemes, text, ')', longer)
}

pub proof fn no_pattern_no_letters(schemes: [Scheme], text: Str) {
  require every scheme in schemes { scheme.groupings.size == 0 }
  claim if Recognizer.new(schemes) returns recognizer
      and recognizer.read(text) returns reading
      and reading.status == :complete {
    every byte in reading.digits.bytes { byte is '0'..='9' }
  }

  numbering.a_valid_number_fits_its_places(schemes, text)
}

pub proof fn an_x_needs_a_pattern(schemes: [Scheme]) {
  require schemes.size == 1 and schemes[0].lengths.has(10)
  require schemes[0].check is some(given) and given.characters == "X"
  claim if Recognizer.new(schemes) returns _ { schemes[0].groupings.size > 0 }

  numbering.each_check_character_fits(schemes, 0, 10)
}

pub proof fn no_test_card_is_saved(schemes: [Scheme], text: Str, test_card: Text) {
  require every scheme in schemes { scheme.excluded.has(test_card) }
  claim if Recognizer.new(schemes) returns recognizer and recognizer.read(text) returns reading {
    every scheme in schemes {
      if reading.winner == scheme.name { reading.digits != test_card }
    }
  }

  numbering.a_scheme_never_wins_what_it_excludes(schemes, text)
}

pub proof fn a_list_lets_nobody_in(schemes: [Scheme], unlisted: [Scheme], text: Str) {
  require numbering.are_without_lists(unlisted, schemes)
  claim if Recognizer.new(schemes) returns recognizer
      and recognizer.read(text) returns reading
      and Recognizer.new(unlisted) returns lenient
      and lenient.read(text) returns before {
    reading.winner is none or reading.winner == before.winner
  }

  numbering.other_numbers_keep_their_winners(schemes, unlisted, text)
}

pub proof fn the_x_key_works(recognizer: Recognizer, text: Str, longer: Str) {
  require longer.bytes == text.bytes + ['X'] and recognizer.read(text).next_letters.has('X')
  claim recognizer.read(longer).status != :impossible

  numbering.what_is_offered_can_be_typed(recognizer, text, 'X', longer)
}

pub proof fn caps_lock_is_harmless(recognizer: Recognizer, a: Str, b: Str) {
  require numbering.have_same_keys(utf8_chars(a), utf8_chars(b))
  claim recognizer.read(a).winner == recognizer.read(b).winner

  numbering.case_and_width_change_nothing(recognizer, a, b)
}

pub proof fn digits_are_a_key(recognizer: Recognizer, a: Str, b: Str) {
  require recognizer.read(a).status != :impossible and recognizer.read(b).status != :impossible
  require recognizer.read(a).digits == recognizer.read(b).digits
  claim recognizer.read(a).winner == recognizer.read(b).winner

  numbering.only_the_digits_matter(recognizer, a, b)
}

pub proof fn saved_digits_stay_valid(recognizer: Recognizer, text: Str) {
  require recognizer.read(text).status == :complete
  claim recognizer.read(recognizer.read(text).digits).status == :complete

  numbering.reads_as_its_plain_digits(recognizer, text)
}

pub proof fn field_settles(recognizer: Recognizer, text: Str) {
  claim recognizer.read(recognizer.read(text).grouped).grouped == recognizer.read(text).grouped

  numbering.grouped_reads_back(recognizer, text)
}

pub proof fn typing_is_pasting(
  recognizer: Recognizer,
  text: Str,
  keys: Str,
  pasted: Str,
  typed: Str,
) {
  require pasted == text + keys and typed == recognizer.read(text).grouped + keys
  require recognizer.read(pasted).status == :complete
  claim recognizer.read(typed).status == :complete

  numbering.grouping_changes_no_later_reading(recognizer, text, keys, pasted, typed)
}

pub proof fn complete_has_a_winner(recognizer: Recognizer, text: Str) {
  claim if recognizer.read(text).status == :complete { recognizer.read(text).winner is not none }

  numbering.status_follows_candidates(recognizer, text)
}
