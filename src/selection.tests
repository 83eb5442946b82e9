const sample = Markup {
  debater: "ana",
  words_per_minute: 60,
  cards: [
    MarkedCard { id: "a", text: "Seas rise." },
    MarkedCard { id: "b", text: "Crops fail." },
    MarkedCard { id: "c", text: "Act now." },
  ],
  speeches: [
    Speech { name: "1AC", cards: ["a", "b"] },
    Speech { name: "2AC", cards: ["c", "a", "c"] },
    Speech { name: "1AR", cards: [] },
    Speech { name: "1AC", cards: ["a", "b"] },
  ],
}

test "with no name, every entry and speech is selected" {
  all = Selection(sample, none)
  expect all.cards == sample.cards and all.speeches() == sample.speeches
  expect all.left_out_count() == 0
}

test "a speech selects the entries that it lists, each once, in the file's order" {
  some_cards = Selection(sample, "2AC")
  expect some_cards.cards == [sample.cards[0], sample.cards[2]]
  expect some_cards.speeches() == [sample.speeches[1]] and some_cards.left_out_count() == 1

  no_cards = Selection(sample, "1AR")
  expect no_cards.cards.is_empty() and no_cards.left_out_count() == 3
}

test "the name has to be exactly that of one speech" {
  name = each("2ac", "2A", "2AC ", "", "a")
  expect Selection(sample, name) fails :unknown(_)
  expect Selection(sample, "1AC") fails :repeated("1AC")
}
