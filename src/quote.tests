import ./model

const card =
  "Seas rise fast. Wheat yields may collapse soon. Rich states act now; poor states act now."

fn find(written: Str, text: Str = card) -> Move {
  quote = Quote.parse(written) else panic("not a quote")
  quote.find_in(Passage(text))
}

fn at(start: Size, end: Size) -> Move { :moved(Span { start, end }) }

test "a quote has exactly one pair of brackets, around at least part of a word" {
  written = each("", "yields", "[yields", "yields]", "]yields[", "[a] b [c]", "[[a]]", "[a]]")
  expect Quote.parse(written) is none
  expect Quote.parse(each("[]", "a[]b", "a[ ]b", "soon[.] Rich", "…[…]…")) is none
}

test "the words outside the brackets choose the place, and aren't marked" {
  expect find("Rich states [act now]") == at(60, 67) and find("[act now] poor") == at(60, 67)
  expect find("poor states [act now]") == at(81, 88)
}

test "spaces and punctuation don't matter, and the highlight loses them at its ends" {
  expect find("fast  “Wheat[, yields—may ]collapse!") == at(22, 32)
  expect find("collapse [soon. ]Rich") == at(42, 46)
  expect find("teh sic [seas]", "é teh [sic] seas") == at(12, 16)
}

test "a bracket inside a word marks just those letters, and the whole word has to fit" {
  expect find("[Sea]s rise") == at(0, 3) and find("yi[elds m]ay") == at(24, 30)
  expect find("ri[sé]e", "a risée") == at(4, 6)
  expect find("[Sea] rise") == :set_aside(:answer_not_found, [])
}

test "a quote doesn't fit if a word differs, or they aren't together" {
  written = each("[Seas fall]", "[seas rise]", "Wheat [may collapse]", "Then [Seas rise]")
  expect find(written) == :set_aside(:answer_not_found, [])
  expect find("[Seas]", "") == :set_aside(:answer_not_found, [])
}

test "a quote of an abbreviation doesn't fit a longer word that begins with it" {
  text = "the U.S.-backed rebels"
  expect find("[the U.S.]", text) == :set_aside(:answer_not_found, [])
  expect find("[the U.S.]-backed", text) == at(0, 8)
}

test "a quote of an amount has to have the sign before its currency's code" {
  expect find("was [USD5bn]", "was -USD5bn") == :set_aside(:answer_not_found, [])
  expect find("was [-USD5bn]", "was -USD5bn") == at(4, 11)
}

test "a quote that fits twice lists where its brackets would be, even if the places overlap" {
  expect find("states [act now]")
    == :set_aside(:answer_tied, [Span { start: 60, end: 67 }, Span { start: 81, end: 88 }])
  expect find("no [no]", "no no no")
    == :set_aside(:answer_tied, [Span { start: 3, end: 5 }, Span { start: 6, end: 8 }])
}

test "an ellipsis at either end is ignored, as far as the nearest space or bracket" {
  expect find("…es act now; poor states [act now].") == at(81, 88)
  expect find("…lapse soon. Rich states [act now]; poor sta…") == at(60, 67)
  expect find("…xx[Wheat]yy…") == at(16, 21) and find("… Rich [states] …") == at(53, 59)
  expect find("[…Wheat…]") == at(16, 21)
  expect find("soon…Rich [states] act…now") == at(53, 59)
}

type Few = model.Tokens where it.size <= 2

test "a quote is placed as a search of the text says" (
  tokens: model.Tokens,
  before: Few,
  first: model.Token,
  rest: Few,
  after: Few,
) {
  text = model.text_of(tokens)
  inside = model.text_of([first] + rest)
  sought = model.text_of(before + [first] + rest + after)
  var places = List<Span>()
  for offset in 0..text.size {
    start = offset + 2 * before.size
    if text[offset..].starts_with(sought) { places.push(Span { start, end: start + inside.size }) }
  }

  expect find("{model.text_of(before)} [{inside}] {model.text_of(after)}", text) == match places {
    [] => Move.set_aside(:answer_not_found, [])
    [place] => Move.moved(place)
    else => Move.set_aside(:answer_tied, places)
  }
}
