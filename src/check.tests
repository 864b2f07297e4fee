import ./characters { symbols_in, text_of }
import ./symbols { Digit }

fn passes(check: Check, number: Str) -> Bool {
  digits = symbols_in(number)
  Checksum.new(check).can_pass(digits, digits.size, [])
}

// Of all the ways to end the number's payload, only the given one passes.
fn has_only_ending(check: Check, payload: Str, ending: Str) -> Bool {
  endings = List.filled_by(10.pow(ending.size), n => n.zero_pad(ending.size))
  endings.filter(each => passes(check, payload + each)) == [ending]
}

const nhs = Check { weights: [10, 9, 8, 7, 6, 5, 4, 3, 2], direction: :from_left, modulus: 11 }

test "published numbers have the check digits that their formulas give" {
  expect has_only_ending(Check.luhn(), "7992739871", "3")
  expect has_only_ending(Check.luhn(), "37828224631000", "5")
  expect has_only_ending(Check.gs1(), "978030640615", "7")
  expect has_only_ending(Check.gs1(), "03600029145", "2")
  expect has_only_ending(nhs, "943476591", "9")

  routing = Check { weights: [3, 7, 1], direction: :from_left }
  expect has_only_ending(routing, "11100002", "5")

  // An air waybill's serial number ends with its remainder by 7.
  waybill = Check { weights: [1, 3, 2, 6, 4, 5], modulus: 7, ending: :remainder }
  expect has_only_ending(waybill, "1234567", "5")

  s10 = Check {
    weights: [8, 6, 4, 2, 3, 5, 9, 7],
    direction: :from_left,
    modulus: 11,
    ending: :listed([5, 0, 9, 8, 7, 6, 5, 4, 3, 2, 1]),
  }

  expect has_only_ending(s10, "47312482", "9")
  expect has_only_ending(s10, "00000000", "5")
}

// Both standards add up the whole number, counting from its check digit.
test "luhn() and gs1() accept what their standards do" (payload: List<Digit>) {
  doubled = [0, 2, 4, 6, 8, 1, 3, 5, 7, 9]
  for last in 0..10 {
    number = payload.map(digit => Symbol(digit)) + [last]
    var luhn = 0, gs1 = 0
    for at, digit in number.reversed() {
      luhn += if at % 2 == 1 { doubled[digit] } else { digit }
      gs1 += if at % 2 == 1 { 3 * digit } else { digit }
    }

    expect passes(Check.luhn(), text_of(number)) == (luhn % 10 == 0)
    expect passes(Check.gs1(), text_of(number)) == (gs1 % 10 == 0)
  }
}

test "there can be two check digits" {
  // A Belgian account number ends with its remainder by 97, or with 97 in place of 0.
  belgian = Check {
    weights: List.filled_by(10, i => u16(10.pow(i) % 97)),
    modulus: 97,
    ending: :listed(List.filled_by(97, r => some(u16(if r == 0 { 97 } else { r })))),
    digit_count: 2,
  }

  expect has_only_ending(belgian, "5390075470", "34")
  expect has_only_ending(belgian, "0000000097", "97")
  expect has_only_ending(belgian, "0000000098", "01")

  checksum = Checksum.new(belgian)
  expect checksum.can_pass(symbols_in("53900754703"), 12, [])
  expect not checksum.can_pass(symbols_in("53900754704"), 12, [])
}

test "a payload whose check digit would be 10 is a dead end" {
  checksum = Checksum.new(nhs)
  expect not checksum.can_pass(symbols_in("123456789"), 10, [])
  expect checksum.can_pass(symbols_in("12345678"), 10, [])
}

test "a dead end is seen early when the digits to come can't change the sum" {
  checksum = Checksum.new(Check { weights: [1, 0, 0], direction: :from_left, modulus: 11 })
  expect not checksum.can_pass([1], 4, [])
  expect checksum.can_pass([1], 5, [])
}

test "an ending that takes several more digits to reach is found" {
  only_last = List.filled_by(28, r => if r == 27 { some(u16(0)) } else { none })
  checksum = Checksum.new(Check { weights: [1], modulus: 28, ending: :listed(only_last) })
  expect checksum.can_pass([], 4, []) and checksum.can_pass([9], 4, [])
  expect not checksum.can_pass([], 3, []) and not checksum.can_pass([8], 4, [])
}

test "every digit of a large product is added" {
  // 9 * 65535 = 589815
  check = Check { weights: [65535], sums_product_digits: true, ending: :remainder }
  expect has_only_ending(check, "9", "6")
}

test "without a check, every number passes" (digits: List<Digit>, length: u8) {
  typed = digits.map(digit => Symbol(digit))
  expect Checksum.absent().can_pass(typed, length, []) == (typed.size <= length)
}

test "a check that makes no sense is refused" {
  expect Checksum.new(Check { weights: [] }) fails :no_weights
  expect Checksum.new(Check { weights: [1], modulus: each(0, 1) }) fails :modulus_below_two
  expect Checksum.new(Check { weights: [1], digit_count: 0 }) fails :no_check_digits
  expect Checksum.new(Check { weights: [1], ending: :listed([1, 2]) }) fails :wrong_list_size
}

// The check digit that a payload of any digits and letters calls for.
fn digit_after(check: Check, payload: Str) -> Int? {
  places = List.filled(payload.size, Place.either)
  checksum = Checksum.new(check)
  List
    .filled_by(10, digit => symbols_in("{payload}{digit}"))
    .find_where(number => checksum.can_pass(number, number.size, places))
}

test "A to Z count as 10 to 35, or as the check lists them" {
  expect digit_after(Check.luhn(), "38259P50") == 8

  check = Check { weights: [3], ending: :remainder }
  expect digit_after(check, "B") == 3 and digit_after(check, "Z") == 5
  expect digit_after(Check { ..check, letter_values: List.filled(26, 2) }, "B") == 6
}

test "every digit of the largest letter value's largest product is added" {
  // 65535 * 65535 = 4294836225
  check = Check {
    weights: [65535],
    sums_product_digits: true,
    ending: :remainder,
    letter_values: List.filled(26, 65535),
  }

  expect digit_after(check, "A") == 5
}

test "a check needs a value for each letter" {
  letter_values = List.filled(each(0, 25, 27), u16(1))
  expect Checksum.new(Check { weights: [1], letter_values }) fails :wrong_letter_count
}

test "a place for a letter can't be filled with a zero to reach an ending" {
  // Only an even sum has an ending, and every letter is odd.
  check = Check {
    weights: [1],
    modulus: 2,
    ending: :listed([0, none]),
    letter_values: List.filled(26, 1),
  }

  checksum = Checksum.new(check)
  expect not checksum.can_pass([2], 3, [:digit, :letter])
  expect checksum.can_pass([1], 3, [:digit, :letter])
  expect checksum.can_pass([2], 3, [:digit, :either])
  expect checksum.can_pass([2], 6, [:digit, :letter, :letter, :letter])
}

test "nothing passes if a check digit's place is for a letter" {
  expect not Checksum.new(Check.luhn()).can_pass([], 3, [:digit, :digit, :letter])
}

const isbn = Check { weights: [2, 3, 4, 5, 6, 7, 8, 9, 10], modulus: 11, characters: "0123456789X" }

// The characters that can follow nine digits, in a tenth place of this sort.
fn tenths(check: Check, payload: Str, last: Place) -> Text {
  checksum = Checksum.new(check)
  places = List.filled(9, Place.digit) + [last]
  text_of(List
    .filled_by(36, each => Symbol(each))
    .filter(each => { checksum.can_pass(symbols_in(payload) + [each], 10, places) }))
}

test "the check value picks its character, and characters may repeat" {
  expect tenths(isbn, "080442957", :either) == "X" and tenths(isbn, "030640615", :either) == "2"

  repeated = Check { ..isbn, characters: "00Q0000000Q" }
  expect tenths(repeated, each("080442957", "030640615"), :either) == "Q"
}

test "there's no number if the value is beyond the characters, or its character doesn't fit" {
  expect tenths(Check { ..isbn, characters: "0123456789" }, "080442957", :either) == ""
  expect tenths(isbn, "080442957", :digit) == "" and tenths(isbn, "030640615", :letter) == ""
  expect not Checksum.new(isbn).can_pass(symbols_in("080442957"), 10, [])
}

test "check characters that make no sense are refused" {
  expect Checksum.new(Check { ..isbn, characters: "" }) fails :no_characters
  expect Checksum.new(Check {
    ..isbn,
    characters: each("0x", "0Ｘ", "0 1", "*"),
  }) fails :bad_character

  expect Checksum.new(Check { ..isbn, digit_count: 2 }) fails :characters_for_several_digits
}

test "a tail isn't in the sum, and takes no weights" {
  tail = each("0", "7", "42", "999")
  check = Check { ..Check.luhn(), tail: tail.size }
  expect passes(check, "79927398713" + tail) and not passes(check, "79927398714" + tail)
  expect not Checksum.new(check).can_pass(symbols_in("79927398714"), 11 + tail.size, [])
}

test "an ending is found with a letter that counts for less than A does" {
  var letter_values = List.filled(26, u16(1))
  letter_values[25] = 0
  check = Check { weights: [1], modulus: 2, ending: :listed([0, none]), letter_values }
  expect Checksum.new(check).can_pass([], 2, [:letter])
}
