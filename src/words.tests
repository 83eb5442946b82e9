fn words_of(text: Str) -> List<Text> {
  Passage(text).words.map(word => Text.from_chars(word.letters))
}

test "spaces and the punctuation around a word aren't part of it" {
  expect words_of(" “Seas rise,” (she\u{a0}said).\n") == ["Seas", "rise", "she", "said"]
  expect words_of("now—or never…ever--again...5") == ["now", "or", "never", "ever", "again", "5"]
  expect words_of("").is_empty() and words_of(" ... ").is_empty()
}

test "punctuation that changes what a word says is part of it" {
  for word in ["can't", "can’t", "non-zero", "$1,500.25", "50%", "-3", ".5", "-.5", "2010–15"] {
    expect words_of("a {word}, b") == ["a", word, "b"]
  }
}

test "a mark that joins two letters is in their word, and ends it before a space" {
  mark = each(".", ",", ":", "'", "’", "-", "‐", "‑", "–")
  expect words_of("a{mark}b c{mark} {mark}d") == ["a{mark}b", "c", "d"]
}

test "a symbol that's read aloud is a word, or part of the one that it touches" {
  symbol = each("$", "%", "‰", "&", "#", "@", "/", "§", "+", "€")
  expect words_of("{symbol} {symbol}5 5{symbol}") == [symbol, "{symbol}5", "5{symbol}"]
}

test "positions count characters, and not bytes" {
  expect Passage("é 🌊 up").words.map(word => word.span.start) == [0, 2, 4]
}

test "a span covers each word that it touches" {
  passage = Passage("seas will rise")
  expect passage.phrase_at(Span { start: 3, end: 6 }) == Phrase { first: 0, end: 2 }
  expect passage.phrase_at(Span { start: 4, end: 10 }) == Phrase { first: 1, end: 2 }
  expect passage.phrase_at(Span { start: 4, end: 5 }) is none
  expect passage.phrase_at(Span { start: 2, end: 2 }) is none
  expect passage.span_of(Phrase { first: 1, end: 3 }) == Span { start: 5, end: 14 }
}

test "a word that's covered twice is counted once" {
  spans = [Span { start: 0, end: 7 }, Span { start: 5, end: 9 }]
  expect Passage("seas will rise").count_covered(spans) == 2
}

test "every letter and digit is in a word" (text: Text) {
  passage = Passage(text)
  for at, char in passage.chars {
    if unicode.is_letter(char) or char.is_digit() {
      expect passage.phrase_at(Span { start: at, end: at + 1 }) is not none
    }
  }
}
