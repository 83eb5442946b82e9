import ./counting
import ./model

// Ana has marked "seas rise".
fn marked_card(erased: List<offline.Name> = []) -> MarkedCard {
  highlights: List<Highlight> = [Highlight { id: "h1", start: 4, end: 13 }]
  MarkedCard { id: "a", text: "The seas rise fast", highlights, erased }
}

fn one_card(text: Str, highlights: List<SavedHighlight> = []) -> Quotation {
  Quotation([("a", Card { version: 7, text, highlights })])
}

fn saved(debater: Str, id: Str, start: Size, end: Size) -> SavedHighlight {
  SavedHighlight { id, debater, start, end }
}

test "a moved highlight is saved against the version that was read" {
  current = one_card("seas rise")
  plan = Plan("ana", marked_card(), Answers(), current)
  put: List<Highlight> = [Highlight { id: "h1", start: 0, end: 9 }]
  expect plan.changes == [Change { card: "a", version: 7, put, remove: [] }]
  expect plan.set_aside.is_empty() and counting.words_to_read(plan, "ana", current).values() == [2]
}

test "a highlight across a split goes on both cards, and comes off one that lost its words" {
  current = Quotation([
    ("a", Card { version: 1, text: "The", highlights: [saved("ana", "h1", 0, 3)] }),
    ("b", Card { version: 2, text: "seas" }),
    ("c", Card { version: 3, text: "rise" }),
    ("d", Card { version: 4, text: "fast" }),
  ])
  plan = Plan("ana", marked_card(), Answers(), current)
  put: List<Highlight> = [Highlight { id: "h1", start: 0, end: 4 }]
  expect plan.changes == [
    Change { card: "a", version: 1, put: [], remove: ["h1"] },
    Change { card: "b", version: 2, put, remove: [] },
    Change { card: "c", version: 3, put, remove: [] },
    Change { card: "d", version: 4, put: [], remove: [] },
  ]
  expect counting.words_to_read(plan, "ana", current).values() == [0, 1, 1, 0]
}

test "a highlight that's already saved isn't sent again" {
  expect Plan("ana", marked_card(), Answers(), one_card("seas rise", [saved("ana", "h1", 0, 9)]))
    .changes_nothing()
}

test "a highlight is sent again if the server has a second copy of it on other words" {
  current = one_card("seas rise fast", [saved("ana", "h1", 0, 9), saved("ana", "h1", 10, 14)])
  plan = Plan("ana", marked_card(), Answers(), current)
  expect plan.changes[0].put == [Highlight { id: "h1", start: 0, end: 9 }]
  expect counting.words_to_read(plan, "ana", current).values() == [2]
}

test "a teammate's highlight isn't mistaken for the debater's, even with the same id" {
  current = one_card("seas rise fast", [saved("ben", "h1", 0, 9), saved("ben", "h2", 10, 14)])
  plan = Plan("ana", marked_card(erased: ["h2"]), Answers(), current)
  expect plan.changes[0].put.size == 1 and plan.changes[0].remove.is_empty()
  expect counting.words_to_read(plan, "ana", current).values() == [2]
}

test "the debater's earlier highlights stay, and are read, unless they were erased" {
  current = one_card("The seas rise fast", [saved("ana", "h2", 0, 8), saved("ana", "h3", 14, 18)])
  plan = Plan("ana", marked_card(erased: ["h3", "never saved"]), Answers(), current)
  expect plan.changes[0].remove == ["h3"]
    and counting.words_to_read(plan, "ana", current).values() == [3]
}

test "a highlight that's set aside changes nothing, even if it was saved before" {
  plan = Plan("ana", marked_card(), Answers(), one_card("seas rose", [saved("ana", "h1", 0, 9)]))
  expect plan.changes_nothing()
  expect plan.set_aside.map(each => (each.highlight.id, each.doubt)) == [("h1", Doubt.changed)]
}

// ## The rules, on what's sent

type Cards = List<model.Tokens> where 1 <= it.size <= 3

fn carry_out(change: Change, card: Card) -> Card {
  gone = change.remove + change.put.map(put => put.id)
  kept = card.highlights.filter(each => each.debater != "ana" or not gone.has(each.id))
  Card {
    ..card,
    highlights: kept + change.put.map(put => saved("ana", put.id, put.start, put.end)),
  }
}

fn words_between(text: Str, start: Int, end: Int) -> List<Text> {
  text[start..end].words().map(word => "{word}")
}

test "each highlight is set aside or sent with its own words, and a second plan is empty" (
  old_text: model.Tokens,
  parts: Cards,
) {
  var highlights = List<Highlight>()
  for end in 1..=old_text.size {
    for first in 0..end {
      highlights.push(Highlight { id: "h{first}-{end}", start: 2 * first, end: 2 * end - 1 })
    }
  }

  marked = MarkedCard { id: "a", text: model.text_of(old_text), highlights }
  teammates = highlights.map(each => saved("ben", each.id, 0, 1))
  cards = parts.map(part => Card { version: 1, text: model.text_of(part), highlights: teammates })
  plan = Plan("ana", marked, Answers(), Quotation(cards.map(card => ("a", card))))
  after = List.filled_by(cards.size, at => carry_out(plan.changes[at], cards[at]))

  for highlight in highlights {
    read_aloud = after.flat_map(card => {
      card.highlights
        .filter(each => each.debater == "ana" and each.id == highlight.id)
        .flat_map(each => words_between(card.text, each.start, each.end))
    })

    if plan.set_aside.any(each => each.highlight == highlight) {
      expect read_aloud.is_empty()
    } else {
      expect read_aloud == words_between(marked.text, highlight.start, highlight.end)
    }
  }

  expect Plan("ana", marked, Answers(), Quotation(after.map(card => ("a", card)))).changes_nothing()
}
