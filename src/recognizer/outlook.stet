// What the forests say about the symbols that have been typed: who wins, who remains, what can come
// next and which separators are agreed.

part of numbering

// What a text's digits and letters say, whatever else is between them.
type Outlook {
  typed: List<Symbol>,
  status: Status,
  winner: Text?,
  next_digits: List<Digit>,
  next_letters: List<Char>,
  possible_size: Size,
} where possible_size <= typed.size

// The symbols before the first wrong one, or all of them if none is wrong. After a wrong digit or
// letter, the field skips and shows the separators that it did for these.
fn Outlook.possible(self) -> [Symbol] { @typed[..@possible_size] }

fn Recognizer.outlook_for(self, take typed: List<Symbol>) -> Outlook {
  claim result.possible() == @last_possible(result.typed)

  winner = @winner_of(typed)
  next_digits = @digits_after(typed)
  next_letters = @letters_after(typed)
  can_go_on = not next_digits.is_empty() or not next_letters.is_empty()
  status = status_of(winner is not none, can_go_on)
  proof something_is_next(self, typed, next_digits, next_letters)

  possible_size = if status == :impossible { @possible_start(typed).size } else { typed.size }
  proof future_is_now_or_later(self, typed)
  Outlook { typed, status, winner, next_digits, next_letters, possible_size }
}

table status_of(is_valid: Bool, can_go_on: Bool) -> Status {
  false | false => :impossible
  false | true  => :incomplete
  true  | false => :complete
  true  | true  => :extendable
}

fn Recognizer.winner_of(self, number: [Symbol]) -> Text? {
  claim if result is some(name) { @wins(name, number) }
  claim every index, each in @schemes {
    if rules.wins(@schemes, index, number) { result == each.name }
  }

  forest = try @forests.first_where(each => each.length == number.size)
  @schemes[try forest.winners(@schemes, number).first()].name
}

fn Recognizer.is_possible(self, typed: [Symbol]) -> Bool {
  claim result == @has_future(typed)

  @forests.any(forest => not forest.winners(@schemes, typed).is_empty())
}

fn Recognizer.digits_after(self, typed: [Symbol]) -> List<Digit> {
  claim every symbol: Digit { result.has(symbol) == @has_future(typed + [symbol]) }
  claim is_rising(result)

  @symbols_after(typed, :digit).map(symbol => Digit(symbol))
}

fn Recognizer.letters_after(self, typed: [Symbol]) -> List<Char> {
  claim every char: Char { result.has(char) == @is_next_letter(char, typed) }
  claim is_rising(result)

  // This spares schemes of digits 26 lookups on each keystroke.
  if not @allows_letters {
    proof no_letter_has_a_future(self, typed)
    return []
  }

  @symbols_after(typed, :letter).map(symbol => Char(char_of(symbol)))
}

// The symbols of one kind that some valid number has next.
fn Recognizer.symbols_after(self, typed: [Symbol], kind: Kind) -> List<Symbol> {
  claim every symbol: Symbol {
    result.has(symbol) == (kind_of(symbol) == kind and @has_future(typed + [symbol]))
  }

  claim is_rising(result)

  var next = List<Symbol>(), longer = typed + [0]
  next.reserve(kind.count)
  for symbol in kind.first..kind.first + kind.count {
    invariant every done: Symbol {
      next.has(done) == (kind.first <= done < symbol and @has_future(typed + [done]))
    }

    longer[typed.size] = symbol
    if @is_possible(longer) { next.push(symbol) }
  }

  next
}

fn Recognizer.candidates_for(self, typed: [Symbol]) -> List<Text> {
  claim every name: Text { result.has(name) == @can_win(name, typed) }
  claim @are_in_order(result)

  @candidate_indexes(typed).map(index => @schemes[index].name)
}

fn Recognizer.candidate_indexes(self, typed: [Symbol]) -> List<Size> {
  claim every index: Size { result.has(index) == rules.can_win(@schemes, index, typed) }
  claim is_rising(result)

  var indexes = List<Size>()
  for at, forest in @forests {
    invariant every index: Size {
      indexes.has(index) == any i in 0..at {
        rules.leads_to_win(@schemes, index, typed, @forests[i].length)
      }
    }

    indexes.append(forest.winners(@schemes, typed))
  }

  prove every index: Size { indexes.has(index) == rules.can_win(@schemes, index, typed) }
  distinct(indexes)
}

// The symbols before the first one that made the input impossible.
fn Recognizer.possible_start(self, typed: [Symbol]) -> [Symbol] {
  claim result == @last_possible(typed)

  size = typed.size.partition_point(at => @is_possible(typed[..at + 1]))
  proof first_wrong_symbol(self, typed, size)
  typed[..size]
}

fn Recognizer.agreed_separators(self, typed: [Symbol]) -> List<Separator> {
  claim @are_agreed(result, typed)

  var layouts = List<List<Separator>>()
  for at, forest in @forests {
    invariant every layout in layouts { are_left_to_right(layout) }
    invariant every layout in layouts { @is_remaining_layout(layout, typed) }
    invariant every i in 0..at {
      every index in 0..@schemes.size {
        if rules.leads_to_win(@schemes, index, typed, @forests[i].length) {
          layouts.has(grouping.separators_for(@schemes[index].patterns, @forests[i].length))
        }
      }
    }

    spec before = layouts
    winners = forest.winners(@schemes, typed)
    for done, index in winners {
      invariant every layout in layouts { are_left_to_right(layout) }
      invariant every layout in layouts { @is_remaining_layout(layout, typed) }
      invariant before.is_prefix_of(layouts)
      invariant every i in 0..done {
        layouts.has(grouping.separators_for(@schemes[winners[i]].patterns, forest.length))
      }

      layouts.push(grouping.separators_for(@schemes[index].patterns, forest.length))
    }
  }

  grouping.common_to(layouts)
}
