// A quotation as the server has it now, which is one card, or several if teammates have split it.
import json { Json }
import ./words { Passage, Span }

// The range isn't checked, since an edit may have left someone's highlight empty, and that
// shouldn't stop an upload.
pub data SavedHighlight { id: Text, debater: Text, start: Size, end: Size }

pub fn SavedHighlight.span(self) -> Span { Span { start: @start, end: @end } }

// The quotation goes on from `text` to each card in `split_into`, in order.
pub data Card {
  version: Int,
  text: Text,
  highlights: List<SavedHighlight> = [],
  split_into: List<Text> = [],
}

pub Card is Json

pub spec fn Card.has_highlight(self, debater: Str, id: Str, span: Span) -> Bool {
  any saved in @highlights {
    saved.debater == debater and saved.id == id and saved.span() == span
  }
}

// Says that the debater has this highlight, and no other by its id.
pub spec fn Card.has_just(self, debater: Str, id: Str, span: Span) -> Bool {
  @has_highlight(debater, id, span) and every saved in @highlights {
    if saved.debater == debater and saved.id == id { saved.span() == span }
  }
}

// `span` is where the card's text is in the whole quotation.
pub type Part {
  pub readonly id: Text,
  pub readonly card: Card,
  pub readonly passage: Passage,
  pub readonly span: Span,
}
  claim @passage == Passage(@card.text)
  claim @span.end == @span.start + @passage.chars.size

pub type Quotation { pub readonly parts: List<Part>, pub readonly passage: Passage }
  // Whatever a span covers in the whole quotation, its pieces cover on the cards, in that order.
  claim every span: Span { @passage.words_under(span) == words_on_cards(@parts, span) }

pub spec fn Quotation.has_distinct_parts(self) -> Bool {
  every index, part in @parts {
    every earlier in 0..index { @parts[earlier].id != part.id }
  }
}

// What a debater reads aloud, card by card, if each has its piece of this span highlighted.
pub spec fn words_on_cards(parts: [Part], span: Span) -> [List<Char>] {
  parts.flat_map(part => part.words_under(span))
}

spec fn Part.words_under(self, span: Span) -> [List<Char>] {
  if @piece_of(span) is some(piece) { @passage.words_under(piece) } else { [] }
}

// Joins the cards, so that a split is no edit at all to the alignment. A line break between two
// cards keeps their words apart.
pub fn Quotation.new(cards: [(Text, Card)]) -> Quotation {
  claim result.parts.size == cards.size
  claim every index, part in result.parts {
    part.id == cards[index].0 and part.card == cards[index].1
  }

  var parts = List<Part>(), whole = Passage("")
  for (id, card) in cards {
    invariant every span: Span { whole.words_under(span) == words_on_cards(parts, span) }

    passage = Passage(card.text)
    spec before = whole
    if parts.is_empty() { whole = passage } else { whole.add_line(passage) }
    span = Span { start: whole.chars.size - passage.chars.size, end: whole.chars.size }
    part = Part { id, card, passage, span }
    prove every any_span: Span {
      whole.words_under(any_span) == before.words_under(any_span) + part.words_under(any_span)
    } by {
      reads_on(before, part, whole, any_span)
    }

    parts.push(part)
  }

  Quotation { parts, passage: whole }
}

// Once a part is added to a passage, a span reads as it did before, and then on that part.
proof fn reads_on(before: Passage, part: Part, whole: Passage, span: Span) {
  require whole.words.size == before.words.size + part.passage.words.size
    and before.words.is_prefix_of(whole.words)
  require every at, word in part.passage.words {
    added = whole.words[before.words.size + at]
    added.letters == word.letters and added.span.is_shifted(word.span, part.span.start)
  }

  claim whole.words_under(span) == before.words_under(span) + part.words_under(span)

  added = whole.words[before.words.size..]
  prove whole.words == before.words + added
  if part.piece_of(span) is some(piece) {
    words.read_alike(added, span, part.passage.words, piece)
  } else {
    filter_none(added, word => word.span.overlaps(span))
  }
}

// Takes a span of the whole quotation, and returns as much of it as is on this card, counted from
// the card's start.
pub fn Part.piece_of(self, span: Span) -> Span? {
  claim every at: Int {
    (result is some(piece) and piece.has(at))
      == (@span.has(@span.start + at) and span.has(@span.start + at))
  }

  if not @span.overlaps(span) { return none }
  Span {
    start: max(span.start, @span.start) - @span.start,
    end: min(span.end, @span.end) - @span.start,
  }
}

// Reads the card with this id, and all that it was split into. `listed` has the cards with entries
// in the debater's file. Any other of those stands by itself, so it's left out as if its words had
// been trimmed, and so is whatever it was split into.
pub fn gather<E>(id: Str, listed: Set<Text>, read_card: fn(Str) -> Card? fails E) -> Quotation {
  claim if succeeds {
    every part in result.parts { part.id == id or not listed.has(part.id) }
  }

  claim if succeeds { result.has_distinct_parts() }

  var cards = follow([id], next => next == id or not listed.has(next), read_card)

  // A part may be named both here and under a listed card, and then it goes with that card.
  if cards.size > 1 {
    others = cards.flat_map(((_, card)) => card.split_into.filter(next => listed.has(next)))
    theirs = Set.of(follow(others, next => next != id, read_card).map(((part, _)) => part))
    cards.retain(((part, _)) => not theirs.has(part))
  }

  Quotation(cards)
}

// Reads these cards and what they were split into, in reading order, going no further at a card
// that isn't wanted. A card that the server doesn't have is left out, as if its words had been
// trimmed. One that's named twice is read once, so a loop of cards ends.
fn follow<E>(
  ids: [Text],
  is_wanted: fn(Str) -> Bool,
  read_card: fn(Str) -> Card? fails E,
) -> List<(Text, Card)> {
  claim if succeeds {
    every found in result { is_wanted(found.0) }
  }

  claim if succeeds {
    every index, found in result {
      every earlier in 0..index { result[earlier].0 != found.0 }
    }
  }

  var waiting = ids.reversed(), seen = Set<Text>(), cards = List<(Text, Card)>()
  while waiting.pop() is some(next) {
    invariant every found in cards { seen.has(found.0) }

    if not is_wanted(next) or not seen.add(next) { continue }
    card = read_card(next) else continue
    waiting.append(card.split_into.reversed())
    cards.push((next, card))
  }

  cards
}
