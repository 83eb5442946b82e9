// A quotation as the server has it now, which is one card, or several if teammates have split it.
part proofs/quotation

import json { Json }
import ./words { Passage, Span }

// The range isn't checked, since an edit may have left someone's highlight empty, and that
// shouldn't stop an upload.
pub data SavedHighlight { id: Text, debater: Text, start: Size, end: Size }

pub fn SavedHighlight.span(self) -> Span { Span { start: @start, end: @end } }

// The quotation goes on from `text` to each card in `split_into`, in order.
pub data Card {
  version: Int,
  text: Text,
  highlights: List<SavedHighlight> = [],
  split_into: List<Text> = [],
}

pub Card is Json

pub spec fn Card.has_highlight(self, debater: Str, id: Str, span: Span) -> Bool {
  any saved in @highlights {
    saved.debater == debater and saved.id == id and saved.span() == span
  }
}

// Says that the debater has this highlight, and no other by its id.
pub spec fn Card.has_just(self, debater: Str, id: Str, span: Span) -> Bool {
  @has_highlight(debater, id, span) and every saved in @highlights {
    if saved.debater == debater and saved.id == id { saved.span() == span }
  }
}

// `span` is where the card's text is in the whole quotation.
pub type Part {
  pub readonly id: Text,
  pub readonly card: Card,
  pub readonly passage: Passage,
  pub readonly span: Span,
}
  claim @passage == Passage(@card.text)
  claim @span.end == @span.start + @passage.chars.size

pub type Quotation { pub readonly parts: List<Part>, pub readonly passage: Passage }
  // Whatever a span covers in the whole quotation, its pieces cover on the cards, in that order.
  claim every span: Span { @passage.words_under(span) == words_on_cards(@parts, span) }

pub spec fn Quotation.has_distinct_parts(self) -> Bool {
  every index, part in @parts {
    every earlier in 0..index { @parts[earlier].id != part.id }
  }
}

// What a debater reads aloud, card by card, if each has its piece of this span highlighted.
pub spec fn words_on_cards(parts: [Part], span: Span) -> [List<Char>] {
  parts.flat_map(part => part.words_under(span))
}

spec fn Part.words_under(self, span: Span) -> [List<Char>] {
  if @piece_of(span) is some(piece) { @passage.words_under(piece) } else { [] }
}

// Joins the cards, so that a split is no edit at all to the alignment. A line break between two
// cards keeps their words apart.
pub fn Quotation.new(cards: [(Text, Card)]) -> Quotation {
  claim result.parts.size == cards.size
  claim every index, part in result.parts {
    part.id == cards[index].0 and part.card == cards[index].1
  }

  var parts = List<Part>(), whole = Passage("")
  for (id, card) in cards {
    invariant every span: Span { whole.words_under(span) == words_on_cards(parts, span) }

    passage = Passage(card.text)
    spec before = whole
    if parts.is_empty() { whole = passage } else { whole.add_line(passage) }
    span = Span { start: whole.chars.size - passage.chars.size, end: whole.chars.size }
    part = Part { id, card, passage, span }
    prove every any_span: Span {
      whole.words_under(any_span) == before.words_under(any_span) + part.words_under(any_span)
    } by {
      reads_on(before, part, whole, any_span)
    }

    parts.push(part)
  }

  Quotation { parts, passage: whole }
}

// Takes a span of the whole quotation, and returns as much of it as is on this card, counted from
// the card's start.
pub fn Part.piece_of(self, span: Span) -> Span? {
  claim every at: Int {
    (result is some(piece) and piece.has(at))
      == (@span.has(@span.start + at) and span.has(@span.start + at))
  }

  if not @span.overlaps(span) { return none }
  Span {
    start: max(span.start, @span.start) - @span.start,
    end: min(span.end, @span.end) - @span.start,
  }
}

// ## Reading an entry's cards

// Says that every card read so far was as `server` has it, so that no teammate got in between.
spec fn reads_agree(server: Map<Text, Card>) -> Bool {
  every ask(id, _) returned card { server.get(id) == card }
}

// Says that each card on the path was split into the next, and that it doesn't return to its first.
spec fn is_path(server: Map<Text, Card>, path: [Text]) -> Bool {
  path.size > 0 and (every id in path { server.has(id) }) and every at in 1..path.size {
    path[at] != path[0] and server[path[at - 1]].split_into.has(path[at])
  }
}

spec fn passes(path: [Text], listed: Set<Text>) -> Bool {
  any at in 1..path.size { listed.has(path[at]) }
}

// Says that the group has whatever its cards were split into, except perhaps for `entry`.
spec fn is_closed(server: Map<Text, Card>, group: Set<Text>, entry: Str) -> Bool {
  every id, card in server {
    if group.has(id) {
      every next in card.split_into { next == entry or group.has(next) }
    }
  }
}

spec fn Quotation.has_part(self, id: Str) -> Bool {
  any part in @parts { part.id == id }
}

// Says that a card that's reached by way of another listed card isn't a part, however else it's
// reached.
spec fn Quotation.leaves_out_theirs(
  self,
  server: Map<Text, Card>,
  entry: Str,
  listed: Set<Text>,
) -> Bool {
  every path: List<Text> {
    if is_path(server, path) and path[0] == entry and passes(path, listed) {
      not @has_part(path[path.size - 1])
    }
  }
}

// Says that each card that's reached is a part, unless another listed card leads to it, which would
// put it in every closed group that has those cards.
spec fn Quotation.has_the_rest(
  self,
  server: Map<Text, Card>,
  entry: Str,
  listed: Set<Text>,
) -> Bool {
  every path: List<Text> {
    every theirs: Set<Text> {
      if is_path(server, path)
          and path[0] == entry
          and is_closed(server, theirs, entry)
          and (every other in listed { other == entry or theirs.has(other) }) {
        @has_part(path[path.size - 1]) or theirs.has(path[path.size - 1])
      }
    }
  }
}

// Reads the card with this id, and all that it was split into. `listed` has the cards with entries
// in the debater's file. Any other of those stands by itself, so it's left out as if its words had
// been trimmed, and so is whatever it was split into.
pub fn gather<E>(id: Str, listed: Set<Text>, read_card: fn(Str) -> Card? fails E) -> Quotation {
  claim if succeeds {
    every part in result.parts { part.id == id or not listed.has(part.id) }
  }

  claim if succeeds { result.has_distinct_parts() }

  // Each part is a card as it was just read.
  claim if succeeds {
    every part in result.parts {
      any ask(asked, _) returned card { asked == part.id and card == part.card }
    }
  }

  claim every server: Map<Text, Card> {
    if succeeds and reads_agree(server) {
      result.leaves_out_theirs(server, id, listed) and result.has_the_rest(server, id, listed)
    }
  }

  var cards = follow([id], next => next == id or not listed.has(next), read_card)
  spec near = cards
  spec var far = cards[..0]

  // A part may be named both here and under a listed card, and then it goes with that card.
  if cards.size > 1 {
    others = cards.flat_map(((_, card)) => card.split_into.filter(next => listed.has(next)))
    prove every found in near {
      every next in found.1.split_into { not listed.has(next) or others.has(next) }
    }

    their_cards = follow(others, next => next != id, read_card)
    spec far = their_cards

    theirs = Set.of(their_cards.map(((part, _)) => part))
    cards.retain(((part, _)) => not theirs.has(part))
  }

  whole = Quotation(cards)
  prove every part: Text {
    whole.has_part(part) == (has_id(near, part) and not has_id(far, part))
  }

  prove is_under_listed(id, listed, far)
  prove every server: Map<Text, Card> {
    if reads_agree(server) {
      whole.leaves_out_theirs(server, id, listed) and whole.has_the_rest(server, id, listed)
    }
  } by {
    // Both walks are complete, so any path from the entry ends in one of them.
    prove has_near(server, id, listed, near)
      and (near.size <= 1 or has_far(server, id, listed, near, far))
    near_but_not_far(server, id, listed, near, far, whole)
  }

  whole
}

// Reads these cards and what they were split into, in reading order, going no further at a card
// that isn't wanted. A card that the server doesn't have is left out, as if its words had been
// trimmed. One that's named twice is read once, so a loop of cards ends.
fn follow<E>(
  ids: [Text],
  is_wanted: fn(Str) -> Bool,
  read_card: fn(Str) -> Card? fails E,
) -> List<(Text, Card)> {
  claim if succeeds {
    every found in result { is_wanted(found.0) }
  }

  claim if succeeds {
    every index, found in result {
      every earlier in 0..index { result[earlier].0 != found.0 }
    }
  }

  claim if succeeds {
    every found in result {
      any ask(asked, _) returned card { asked == found.0 and card == found.1 }
    }
  }

  // No wanted card is missed.
  claim if succeeds {
    every id: Text {
      if is_wanted(id) and is_named(id, ids, result) {
        has_id(result, id) or ask(id, _) returned none
      }
    }
  }

  // Each card was named by `ids` or an earlier card.
  claim if succeeds {
    every index, found in result { is_named(found.0, ids, result[..index]) }
  }

  var waiting = ids.reversed(), seen = Set<Text>(), cards = List<(Text, Card)>()
  while waiting.pop() is some(next) {
    invariant every found in cards { seen.has(found.0) }
    invariant every found in cards {
      any ask(asked, _) returned card { asked == found.0 and card == found.1 }
    }

    invariant every id in seen { has_id(cards, id) or ask(id, _) returned none }
    invariant every id: Text {
      if is_wanted(id) and is_named(id, ids, cards) { seen.has(id) or waiting.has(id) }
    }

    invariant every id in waiting { is_named(id, ids, cards) }
    invariant every index, found in cards { is_named(found.0, ids, cards[..index]) }

    if not is_wanted(next) or not seen.add(next) { continue }
    card = ask(next, read_card) else continue
    waiting.append(card.split_into.reversed())
    cards.push((next, card))
  }

  cards
}

spec fn has_id(cards: [(Text, Card)], id: Str) -> Bool {
  any found in cards { found.0 == id }
}

spec fn is_named(id: Str, ids: [Text], cards: [(Text, Card)]) -> Bool {
  ids.has(id) or any found in cards { found.1.split_into.has(id) }
}

// Every card is read through here, so that claims can name those calls.
fn ask<E>(id: Str, read_card: fn(Str) -> Card? fails E) -> Card? { read_card(id) }
