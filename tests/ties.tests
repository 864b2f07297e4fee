import numbering { Recognizer, Scheme, Tie }
import ./model { fits, judge }

test "equally wide ranges tie where they overlap" {
  width = each(1, 10, 15, 20, 30)
  low = 30 + each(1 - width..width)
  expect_tie([
    Scheme { name: "a", prefixes: [range_from(30, width)], lengths: [3] },
    Scheme { name: "b", prefixes: [range_from(low, width)], lengths: [3] },
  ])
}

test "a range ties with itself, however much of a prefix its numbers share" {
  range = each("0-9", "000-999", "0-8", "1", "10-19", "12", "123")
  expect_tie(["a", "b"].map(name => Scheme { name, prefixes: [range], lengths: [3] }))
}

fn range_from(low: Int, width: Int) -> Text { "{low.zero_pad(2)}-{(low + width - 1).zero_pad(2)}" }

// The schemes are refused, and the two that are named tie for all of the example's numbers.
pub fn expect_tie(schemes: [Scheme]) {
  _ = Recognizer.new(schemes) catch refusal {
    :tie(tie) = refusal.problem else panic("{refusal}")
    pair = schemes.filter(each => each.name == refusal.name or each.name == tie.other)
    fitting = pair.filter(each => fits(each, tie.length, tie.prefix))
    expect not fitting.is_empty()
    for number in fitting.flat_map(each => [
      filled(each, tie, "0", "A"),
      filled(each, tie, "Z", "9"),
    ]) {
      expect judge(schemes, number) == :tied and judge(pair, number) == :tied
    }

    // The message shows the example's digits, unless every number is tied.
    (_, example) = "{refusal}".cut_text(" like ")
    expect example == if tie.prefix == "" { none } else { some("{tie.prefix}...") }
    return
  }

  panic("schemes that tie were accepted")
}

// The tie's example, filled out with one key where that fits the scheme, and elsewhere the other.
fn filled(scheme: Scheme, tie: Tie, key: Str, other: Str) -> Text {
  var number = copy tie.prefix
  for _ in tie.prefix.size..tie.length {
    number += if fits(scheme, tie.length, number + key) { key } else { other }
  }

  number
}
