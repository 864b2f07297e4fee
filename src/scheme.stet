// A numbering scheme, as its user writes it and as it's kept once it's been validated.

must only panic explicitly

import ./characters { char_of, is_plain, spec_symbols_in, symbols_in }
import ./check { Check, CheckProblem, Checksum }
import ./grouping { Pattern, PatternProblem, have_own_sizes }
import ./places { Place, allows_letters, place_at, spec_place_at }
import ./prefix { PrefixProblem, PrefixRange }
import ./shape
import ./symbols { Symbol }
import ./written

pub data Scheme {
  name: Text,
  // Each is leading digits and capitals, such as "4" or "1Z", or a range of them, such as "51-55".
  prefixes: List<Text>,
  // These count every digit and letter, including the prefix, the check digits and the tail.
  lengths: List<Int>,
  // Patterns such as "@@ ### **", where # is a place for a digit, @ for a letter and * for either.
  // A length takes the shortest one that has room for it. With none, the numbers have only digits.
  groupings: List<Text> = [],
  check: Check? = none,
  // Whole numbers that are never issued, such as test numbers, in plain digits and capitals.
  excluded: List<Text> = [],
}

pub data InvalidScheme { name: Text, problem: Problem }

pub type Problem =
  | duplicate_name
  | no_prefixes
  | no_lengths
  | length_too_short(Int)
  | bad_prefix(Text, PrefixProblem)
  | prefix_fits_no_length(Text)
  | prefix_out_of_place(Text, Int)
  | bad_grouping(Text, PatternProblem)
  | length_fits_no_grouping(Int)
  | bad_check(CheckProblem)
  | tie(Tie)
  | excluded_not_plain(Text)
  | excluded_fits_no_length(Text)
  | check_character_out_of_place(Char, Int)

// Numbers of this length that start with this prefix are in equally narrow ranges of two schemes,
// and in no narrower one. If neither has a place for a letter, that only goes for numbers of
// digits.
pub data Tie { other: Text, prefix: Text, length: Int }

InvalidScheme is Shown {
  fn text(self) -> Text {
    reason = match @problem {
      :duplicate_name => "another scheme has the same name"
      :no_prefixes => "it has no prefixes"
      :no_lengths => "it has no lengths"
      :length_too_short(length) => "its length {length} is too short to hold a number"
      :bad_prefix(prefix, problem) => "its prefix \"{prefix}\" {problem}"
      :prefix_fits_no_length(prefix) => "its prefix \"{prefix}\" is longer than its numbers"
      :prefix_out_of_place(prefix, length) =>
        "its prefix \"{prefix}\" doesn't fit its places for digits and letters at length {length}"
      :bad_grouping(pattern, problem) => "its grouping \"{pattern}\" {problem}"
      :length_fits_no_grouping(length) => "none of its groupings has room for {length} digits"
      :bad_check(problem) => "{problem}"
      :tie(Tie { other, prefix: "", length }) =>
        "\"{other}\" has an equally narrow range for all {length}-digit numbers"
      :tie(Tie { other, prefix, length }) =>
        "\"{other}\" has an equally narrow range for {length}-digit numbers like {prefix}..."
      :excluded_not_plain(entry) =>
        "its excluded number \"{entry}\" isn't all plain digits and capitals"
      :excluded_fits_no_length(entry) =>
        "its excluded number \"{entry}\" doesn't have one of its lengths"
      :check_character_out_of_place(character, length) =>
        "its check's character {character} doesn't fit the check's place at length {length}"
    }

    "scheme \"{@name}\" is invalid: {reason}"
  }
}

pub type ParsedScheme {
  pub readonly name: Text,
  pub readonly ranges: List<PrefixRange>,
  pub readonly lengths: List<Int>,
  pub readonly patterns: List<Pattern>,
  // Whether any of the patterns allows a letter. It's stored for speed: see `places_for`.
  pub readonly allows_letters: Bool,
  pub readonly checksum: Checksum,
  pub readonly excluded: List<List<Symbol>>,
} where lengths.all(length => length > 0)
  claim @allows_letters == any pattern in @patterns { allows_letters(pattern.places) }

pub fn ParsedScheme.places_for(self, length: Int) -> [Place] {
  claim result == @spec_places_for(length)

  // A keystroke asks this many times, so a scheme of digits is spared the search of its patterns.
  if @allows_letters { grouping.places_for(@patterns, length) } else { [] }
}

pub fn parse_all(schemes: [Scheme]) -> List<ParsedScheme> fails InvalidScheme {
  claim succeeds == written.are_well_formed(schemes)
  claim if succeeds { are_parsed_from(result, schemes) and have_own_names(result) }

  var names = Set<Text>()
  for at, scheme in schemes {
    invariant every name in names {
      any i in 0..at { schemes[i].name == name }
    }

    // An importer's proofs don't have proofs/found/, and their search gives up without this.
    invariant every j in 0..at {
      names.has(schemes[j].name) and every i in 0..j { schemes[i].name != schemes[j].name }
    }

    if not names.add(scheme.name) {
      fail InvalidScheme { name: scheme.name, problem: :duplicate_name }
    }
  }

  schemes.map(scheme => parse(scheme) catch problem {
    fail InvalidScheme { name: scheme.name, problem }
  })
}

fn parse(scheme: Scheme) -> ParsedScheme fails Problem {
  claim succeeds == written.is_well_formed(scheme)
  claim if succeeds { result.describes(scheme) }

  if scheme.prefixes.is_empty() { fail :no_prefixes }
  longest = scheme.lengths.max() else fail :no_lengths

  // A scheme that's made from a table may repeat a length for each row. The order is kept, so that
  // a refusal names the first length that's at fault.
  lengths = Set.of(scheme.lengths).into_list()
  prove are_lengths_of(lengths, scheme)

  // A number has at least one character besides its check digits and its tail.
  after_payload = if scheme.check is some(given) { given.digit_count + given.tail } else { 0 }
  for length in lengths {
    if length <= after_payload { fail :length_too_short(length) }
  }

  checksum = match scheme.check {
    some(check) => Checksum.new(check) catch problem { fail :bad_check(problem) }
    none => Checksum.absent()
  }

  ranges = parse_ranges(scheme.prefixes, longest)
  patterns = parse_patterns(scheme.groupings, longest)
  validate_prefixes(scheme, lengths, ranges, patterns)
  excluded = parse_excluded(scheme.excluded, lengths)
  validate_check_characters(scheme, lengths, patterns)
  ParsedScheme {
    name: scheme.name,
    ranges,
    lengths,
    patterns,
    allows_letters: patterns.any(each => allows_letters(each.places)),
    checksum,
    excluded,
  }
}

fn parse_ranges(prefixes: [Text], longest: Int) -> List<PrefixRange> fails Problem {
  claim succeeds == written.are_ranges_for(prefixes, longest)
  claim if succeeds { result.size == prefixes.size }
  claim if succeeds {
    every i, range in result { range.describes(prefixes[i]) }
  }

  var ranges = List<PrefixRange>()
  for prefix in prefixes {
    range = PrefixRange.parse(prefix) catch problem { fail :bad_prefix(prefix, problem) }
    if range.shape.size > longest { fail :prefix_fits_no_length(prefix) }
    ranges.push(range)
  }

  ranges
}

fn parse_patterns(groupings: [Text], longest: Int) -> List<Pattern> fails Problem {
  claim succeeds == written.are_patterns_for(groupings, longest)
  claim if succeeds { result.size == groupings.size and have_own_sizes(result) }
  claim if succeeds {
    every i, pattern in result { pattern.describes(groupings[i]) }
  }

  var patterns = List<Pattern>()
  for at, text in groupings {
    invariant patterns.size == at and have_own_sizes(patterns)
    invariant every i in 0..at { written.is_pattern(groupings[i]) }
    invariant every i, pattern in patterns { pattern.describes(groupings[i]) }

    pattern = Pattern.parse(text) catch problem { fail :bad_grouping(text, problem) }
    if patterns.any(other => other.room == pattern.room) { fail :bad_grouping(text, :same_size) }

    patterns.push(pattern)
  }

  if not patterns.is_empty() and patterns.all(pattern => pattern.room < longest) {
    fail :length_fits_no_grouping(longest)
  }

  patterns
}

fn parse_excluded(entries: [Text], lengths: [Int]) -> List<List<Symbol>> fails Problem {
  claim succeeds == written.are_whole_numbers(entries, lengths)
  claim if succeeds { are_symbols_of(result, entries) }

  entries.map(entry => {
    if not is_plain(entry) { fail Problem.excluded_not_plain(entry) }
    if not lengths.has(entry.size) { fail Problem.excluded_fits_no_length(entry) }
    symbols_in(entry)
  })
}

// A prefix has to fit the places of each length that has room for it.
fn validate_prefixes(scheme: Scheme, lengths: [Int], ranges: [PrefixRange], patterns: [Pattern])
    fails Problem {
  proved require ranges.size == scheme.prefixes.size and patterns.size == scheme.groupings.size
  proved require every i, range in ranges { range.describes(scheme.prefixes[i]) }
  proved require every i, pattern in patterns { pattern.describes(scheme.groupings[i]) }
  claim succeeds == every length in lengths { written.has_prefixes_in_place(scheme, length) }

  for length in lengths {
    places = grouping.places_for(patterns, length)
    prove every i, range in ranges {
      range.shape.fits(places)
        == written.fits_places(scheme.groupings, length, written.low_end(scheme.prefixes[i]))
    } by {
      grouping.places_as_written(
        patterns,
        scheme.groupings,
        length,
        written.low_end(scheme.prefixes[i]),
      )
      shape.fits_as_its_prefixes_do(range.shape, written.low_end(scheme.prefixes[i]), places)
    }

    if ranges.find_where(each => each.shape.size <= length and not each.shape.fits(places))
        is some(at) {
      fail :prefix_out_of_place(scheme.prefixes[at], length)
    }
  }
}

// Each of a check's characters has to fit the check's place at each length, or the numbers that
// call for it could never be typed.
fn validate_check_characters(scheme: Scheme, lengths: [Int], patterns: [Pattern]) fails Problem {
  proved require patterns.size == scheme.groupings.size
  proved require every i, pattern in patterns { pattern.describes(scheme.groupings[i]) }
  proved require every length in lengths { length > 0 }
  claim succeeds == every length in lengths { written.has_characters_in_place(scheme, length) }

  given = scheme.check else return
  characters = symbols_in(given.characters else return)
  for length in lengths {
    at = length - given.tail - 1
    place = place_at(grouping.places_for(patterns, length), at)
    proof grouping.place_as_written(patterns, scheme.groupings, length, at)
    if characters.first_where(each => not place.allows(each)) is some(misfit) {
      fail :check_character_out_of_place(Char(char_of(misfit)), length)
    }
  }
}

// What places_for works out, for claims.
pub spec fn ParsedScheme.spec_places_for(self, length: Int) -> [Place] {
  grouping.spec_places_for(@patterns, length)
}

pub spec fn are_parsed_from(parsed: [ParsedScheme], schemes: [Scheme]) -> Bool {
  parsed.size == schemes.size and every i, each in parsed { each.describes(schemes[i]) }
}

// Whether this says all that the user's scheme says, and nothing else.
pub spec fn ParsedScheme.describes(self, scheme: Scheme) -> Bool {
  @name == scheme.name
    and are_lengths_of(@lengths, scheme)
    and @checksum.describes(scheme.check)
    and @ranges.size == scheme.prefixes.size
    and (every i, range in @ranges { range.describes(scheme.prefixes[i]) })
    and @patterns.size == scheme.groupings.size
    and (every i, pattern in @patterns { pattern.describes(scheme.groupings[i]) })
    and have_own_sizes(@patterns)
    and are_symbols_of(@excluded, scheme.excluded)
}

pub spec fn are_lengths_of(lengths: [Int], scheme: Scheme) -> Bool {
  (every length in lengths { scheme.lengths.has(length) })
    and every length in scheme.lengths { lengths.has(length) }
}

pub spec fn are_symbols_of(numbers: [List<Symbol>], entries: [Text]) -> Bool {
  numbers.size == entries.size
    and every i, number in numbers { number == spec_symbols_in(entries[i]) }
}

pub spec fn have_own_names(schemes: [ParsedScheme]) -> Bool {
  every j in 0..schemes.size {
    every i in 0..j { schemes[i].name != schemes[j].name }
  }
}
