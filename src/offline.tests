const sample = """
  \{
    "debater": "ana",
    "words_per_minute": 240,
    "cards": [
      \{"id": "seas", "text": "Seas risé", "highlights": [\{"id": "h1", "start": 5, "end": 9}]},
      \{"id": "crops", "text": "Crops fail", "erased": ["h2"]}
    ],
    "speeches": [\{"name": "1AC", "cards": ["crops"]}]
  }
  """

test "a file has cards with their highlights, and speeches" {
  markup = parse(sample)
  expect markup.cards[0].highlights == [Highlight { id: "h1", start: 5, end: 9 }]
  expect markup.cards[1].erased == ["h2"] and markup.speeches[0].cards == ["crops"]
}

test "a highlight has to be inside its card, counting in characters" {
  expect parse(
    sample.replace(`"end": 9`, each(`"end": 10`, `"end": 5`, `"end": 4`))
  ) fails :outside_card("h1", 9)
}

test "an id names one thing" {
  expect parse(sample.replace(`"id": "crops"`, `"id": "seas"`)) fails :repeated_card("seas")
  expect parse(sample.replace("h2", "h1")) fails :repeated_highlight("h1")
}

test "a speech can only read cards that are in the file" {
  expect parse(sample.replace(`["crops"]`, `["war"]`)) fails :unknown_card("1AC", "war")
}

test "a misspelled field, or a value that's out of range, is refused" {
  (right, wrong) = each(("highlights", "hilights"), ("240", "0"), (": 5", ": -1"), ("ana", ""))
  expect parse(sample.replace(right, wrong)) fails json.Error { .. }
}

test "each mistake says what to look for in the file" {
  expect "{Mistake.repeated_card("seas")}" == "the card seas is listed twice"
  expect "{Mistake.repeated_highlight("h1")}" == "the highlight id h1 is used twice"
  expect "{Mistake.unknown_card("1AC", "war")}"
    == "the speech 1AC reads war, which isn't in the file"
}
