// Each card is given as its id, its text and what it was split into.
fn gather_from(cards: [(Text, Text, List<Text>)]) -> Quotation {
  gather("a", Set(), wanted => {
    (_, text, split_into) = try cards.first_where(((id, _, _)) => id == wanted)
    Card { version: 1, text, split_into }
  })
}

test "a card that was split more than once is put back in reading order" {
  whole =
    gather_from([("a", "one", ["b", "d"]), ("b", "", ["c"]), ("c", "two", []), ("d", "three", [])])
  expect whole.parts.map(part => part.id) == ["a", "b", "c", "d"]
  expect Text.from_chars(whole.passage.chars) == "one\n\ntwo\nthree"
}

test "a missing card is left out, and a loop of cards is read once" {
  whole = gather_from([("a", "one", ["gone", "b", "b"]), ("b", "two", ["a"])])
  expect whole.parts.map(part => part.id) == ["a", "b"]
  expect gather_from([]).parts.is_empty()
}

test "a span across a split has a piece on each side" {
  whole = gather_from([("a", "é seas", ["b", "c"]), ("b", "rise fast", []), ("c", "now", [])])
  expect whole.parts.map(part => part.piece_of(Span { start: 2, end: 11 }))
    == [Span { start: 2, end: 6 }, Span { start: 0, end: 4 }, none]
}

test "each part's span holds its card's text, and the parts have the quotation's words" (
  texts: List<Text>,
) {
  whole = Quotation(texts.map(text => ("id", Card { version: 1, text })))
  for part in whole.parts {
    expect whole.passage.chars[part.span.start..part.span.end] == part.card.text.char_list()
  }

  expect whole.passage.words.map(word => word.spelling)
    == texts.flat_map(text => Passage(text).words.map(word => word.spelling))
  expect whole.passage == Passage(texts.join("\n"))
}
