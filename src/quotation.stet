// A quotation as the server has it now, which is one card, or several if teammates have split it.
import json { Json }
import ./words { Passage, Span }

// The range isn't checked, since an edit may have left someone's highlight empty, and that
// shouldn't stop an upload.
pub data SavedHighlight { id: Text, debater: Text, start: Size, end: Size }

pub fn SavedHighlight.span(self) -> Span { Span { start: @start, end: @end } }

// The quotation goes on from `text` to each card in `split_into`, in order.
pub data Card {
  version: Int,
  text: Text,
  highlights: List<SavedHighlight> = [],
  split_into: List<Text> = [],
}

pub Card is Json

// `span` is where the card's text is in the whole quotation.
pub data Part { id: Text, card: Card, span: Span }

pub type Quotation { pub readonly parts: List<Part>, pub readonly passage: Passage }

// Joins the cards, so that a split is no edit at all to the alignment. A line break between two
// cards keeps their words apart.
pub fn Quotation.new(cards: [(Text, Card)]) -> Quotation {
  var parts = List<Part>(), start: Size = 0
  for (id, card) in cards {
    end = start + card.text.char_count()
    parts.push(Part { id, card, span: Span { start, end } })
    start = end + 1
  }

  Quotation { parts, passage: Passage(parts.map(part => part.card.text).join("\n")) }
}

// Takes a span of the whole quotation, and returns as much of it as is on this card, counted from
// the card's start.
pub fn Part.piece_of(self, span: Span) -> Span? {
  claim every at: Int {
    (result is some(piece) and piece.has(at))
      == (@span.has(@span.start + at) and span.has(@span.start + at))
  }

  if not @span.overlaps(span) { return none }
  Span {
    start: max(span.start, @span.start) - @span.start,
    end: min(span.end, @span.end) - @span.start,
  }
}

// Reads the card with this id, and all that it was split into. `listed` has the cards with entries
// in the debater's file. Any other of those stands by itself, so it's left out as if its words had
// been trimmed, and so is whatever it was split into.
pub fn gather<E>(id: Str, listed: Set<Text>, read_card: fn(Str) -> Card? fails E) -> Quotation {
  claim if succeeds {
    every part in result.parts { part.id == id or not listed.has(part.id) }
  }

  var cards = follow([id], next => next == id or not listed.has(next), read_card)

  // A part may be named both here and under a listed card, and then it goes with that card.
  if cards.size > 1 {
    others = cards.flat_map(((_, card)) => card.split_into.filter(next => listed.has(next)))
    theirs = Set.of(follow(others, next => next != id, read_card).map(((part, _)) => part))
    cards.retain(((part, _)) => not theirs.has(part))
  }

  Quotation(cards)
}

// Reads these cards and what they were split into, in reading order, going no further at a card
// that isn't wanted. A card that the server doesn't have is left out, as if its words had been
// trimmed. One that's named twice is read once, so a loop of cards ends.
fn follow<E>(
  ids: [Text],
  is_wanted: fn(Str) -> Bool,
  read_card: fn(Str) -> Card? fails E,
) -> List<(Text, Card)> {
  claim if succeeds {
    every found in result { is_wanted(found.0) }
  }

  var waiting = ids.reversed(), seen = Set<Text>(), cards = List<(Text, Card)>()
  while waiting.pop() is some(next) {
    if not is_wanted(next) or not seen.add(next) { continue }
    card = read_card(next) else continue
    waiting.append(card.split_into.reversed())
    cards.push((next, card))
  }

  cards
}
