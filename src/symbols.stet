// Numbers as lists of symbols, which keep their leading zeros and can be of any length.

must only panic explicitly

// One character of a number: a digit, or from 10 on, one of the letters A to Z.
pub type Symbol = Int where 0 <= it <= 35
pub type Digit = Int where 0 <= it <= 9

pub table Kind | first: Symbol | count: Int {
  digit        | 0             | 10
  letter       | 10            | 26
}

pub fn kind_of(symbol: Symbol) -> Kind {
  if symbol < 10 { :digit } else { :letter }
}

// How many lists of the same shape come before this one. For digits, that's the number they spell.
pub spec fn value_of(symbols: [Symbol]) -> Int {
  claim 0 <= result < combinations(symbols)

  last = symbols.last() else return 0
  before = value_of(symbols[..symbols.size - 1])
  if last < 10 { before * 10 + last } else { before * 26 + last - 10 }
}

// How many lists have the same shape as this one.
pub spec fn combinations(symbols: [Symbol]) -> Int {
  claim result > 0

  last = symbols.last() else return 1
  before = combinations(symbols[..symbols.size - 1])
  if last < 10 { before * 10 } else { before * 26 }
}

pub spec fn have_same_shape(a: [Symbol], b: [Symbol]) -> Bool {
  a.size == b.size and every at in 0..a.size { (a[at] < 10) == (b[at] < 10) }
}

pub spec fn are_digits(symbols: [Symbol]) -> Bool {
  every symbol in symbols { symbol < 10 }
}

pub proof fn digits_are_decimal(digits: [Symbol]) {
  decreases digits.size
  claim if are_digits(digits) { combinations(digits) == 10.power(digits.size) }

  if digits.size > 0 { digits_are_decimal(digits[..digits.size - 1]) }
}

pub proof fn same_value_same_symbols(a: [Symbol], b: [Symbol]) {
  require have_same_shape(a, b)
  decreases a.size
  claim (value_of(a) == value_of(b)) == (a == b)
  claim combinations(a) == combinations(b)

  if a.size > 0 { same_value_same_symbols(a[..a.size - 1], b[..b.size - 1]) }
}
