// A quotation as the server has it now, which is one card, or several if teammates have split it.
import json { Json }
import ./words { Passage, Span }

// The range isn't checked, since an edit may have left someone's highlight empty, and that
// shouldn't stop an upload.
pub data SavedHighlight { id: Text, debater: Text, start: Size, end: Size }

pub fn SavedHighlight.span(self) -> Span { Span { start: @start, end: @end } }

// The quotation goes on from `text` to each card in `split_into`, in order.
pub data Card {
  version: Int,
  text: Text,
  highlights: List<SavedHighlight> = [],
  split_into: List<Text> = [],
}

pub Card is Json

// `span` is where the card's text is in the whole quotation.
pub data Part { id: Text, card: Card, span: Span }

pub type Quotation { pub readonly parts: List<Part>, pub readonly passage: Passage }

// Joins the cards, so that a split is no edit at all to the alignment. A line break between two
// cards keeps their words apart.
pub fn Quotation.new(cards: [(Text, Card)]) -> Quotation {
  var parts = List<Part>(), start: Size = 0
  for (id, card) in cards {
    end = start + card.text.char_count()
    parts.push(Part { id, card, span: Span { start, end } })
    start = end + 1
  }

  Quotation { parts, passage: Passage(parts.map(part => part.card.text).join("\n")) }
}

// Takes a span of the whole quotation, and returns as much of it as is on this card, counted from
// the card's start.
pub fn Part.piece_of(self, span: Span) -> Span? {
  claim every at: Int {
    (result is some(piece) and piece.has(at))
      == (@span.has(@span.start + at) and span.has(@span.start + at))
  }

  if not @span.overlaps(span) { return none }
  Span {
    start: max(span.start, @span.start) - @span.start,
    end: min(span.end, @span.end) - @span.start,
  }
}

// Reads the card with this id, and all that it was split into. A card that the server doesn't have
// is left out, as if its words had been trimmed. One that's named twice is read once, so a loop of
// cards ends.
pub fn gather<E>(id: Str, read_card: fn(Str) -> Card? fails E) -> Quotation {
  var waiting: List<Text> = [id], seen = Set<Text>(), cards = List<(Text, Card)>()
  while waiting.pop() is some(next) {
    if not seen.add(next) { continue }
    card = read_card(next) else continue
    waiting.append(card.split_into.reversed())
    cards.push((next, card))
  }

  Quotation(cards)
}
