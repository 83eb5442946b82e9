test "positions count characters, and not bytes" {
  expect Passage("é 🌊 up").words.map(word => word.span.start) == [0, 2, 4]
}

test "a span covers each word that it touches" {
  passage = Passage("seas will rise")
  expect passage.phrase_at(Span { start: 3, end: 6 }) == Phrase { first: 0, end: 2 }
  expect passage.phrase_at(Span { start: 4, end: 10 }) == Phrase { first: 1, end: 2 }
  expect passage.phrase_at(Span { start: 4, end: 5 }) is none
  expect passage.phrase_at(Span { start: 2, end: 2 }) is none
  expect passage.span_of(Phrase { first: 1, end: 3 }) == Span { start: 5, end: 14 }
}

test "a word that's covered twice is counted once" {
  spans = [Span { start: 0, end: 7 }, Span { start: 5, end: 9 }]
  expect Passage("seas will rise").count_covered(spans) == 2
}
