// Types a card number one key at a time, and shows what's known after each keystroke. Give it a
// number as its argument, or it uses a sample. The ranges are only a few of the real ones.

import numbering { Check, Reading, Recognizer, Scheme }

const sample = "378282246310005"

fn card(name: Str, take prefixes: List<Text>, take lengths: List<Int>, grouping: Str) -> Scheme {
  Scheme { name, prefixes, lengths, groupings: [grouping], check: Check.luhn() }
}

fn cards() -> List<Scheme> {
  fours = "#### #### #### #### ###"
  [
    card("Visa", ["4"], [16, 19], fours),
    card("Mastercard", ["51-55", "2221-2720"], [16], fours),
    card("Amex", ["34", "37"], [15], "#### ###### #####"),
    card("Diners", ["300-305", "36"], [14], "#### ###### ####"),
    card("Maestro", ["50", "56-58"], [16], fours),
    card("Elo", ["5090-5099"], [16], fours),  // This is narrower than Maestro's 50, so it wins.
  ]
}

fn describe(reading: Reading) -> Text {
  next = reading.next_digits.map(digit => "{digit}").join("")
  schemes = if reading.certain() is some(name) {
    name
  } else {
    reading.candidates.map(name => "{name}?").join(" ")
  }

  row(reading.grouped, reading.status.name, next, schemes)
}

fn row(field: Str, status: Str, next: Str, schemes: Str) -> Text {
  "{field.pad_end(25)}{status.pad_end(12)}{next.pad_end(12)}{schemes}".trim_end()
}

fn main() {
  recognizer = Recognizer.new(cards())
  arguments = Env.args().map(argument => "{argument}")
  keys = if arguments.is_empty() { sample } else { arguments.join("") }

  Console.print(row("Field", "Status", "Next", "Schemes"))
  var field = ""
  for key in keys.chars {
    reading = recognizer.read("{field}{key}")
    Console.print(describe(reading))
    field = reading.grouped
  }
}
