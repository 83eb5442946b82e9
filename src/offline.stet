// The file that a debater brings back from a tournament.
import json { Json }
import ./words { Span }

pub type Name = Text where not it.is_empty(), "can't be empty"
pub type Pace = Int where it >= 1

// An id stays with its highlight, so a second upload replaces what the first one saved.
pub data Highlight { id: Name, start: Size, end: Size }

pub fn Highlight.span(self) -> Span { Span { start: @start, end: @end } }

// `text` is the quotation as it was when the debater marked it. `erased` has the ids of the
// debater's earlier highlights that should come off the card.
pub data MarkedCard {
  id: Name,
  text: Text,
  highlights: List<Highlight> = [],
  erased: List<Name> = [],
}

pub spec fn MarkedCard.names(self, id: Str) -> Bool {
  @erased.any(erased => erased == id) or @highlights.any(highlight => highlight.id == id)
}

// Says that no id is on two highlights, or is both marked and erased.
pub spec fn MarkedCard.has_distinct_ids(self) -> Bool {
  every index, highlight in @highlights {
    not @erased.has(highlight.id)
      and every earlier in 0..index { @highlights[earlier].id != highlight.id }
  }
}

pub data Speech { name: Name, cards: List<Name> }

pub data Markup {
  debater: Name,
  words_per_minute: Pace,
  cards: List<MarkedCard>,
  speeches: List<Speech> = [],
}

// What the proofs about an upload and its report rely on.
pub spec fn have_distinct_ids(cards: [MarkedCard]) -> Bool {
  every index, card in cards {
    card.has_distinct_ids() and every earlier in 0..index { cards[earlier].id != card.id }
  }
}

// Says that no highlight id is in two of the first `count` entries.
spec fn Markup.shares_no_id(self, count: Int) -> Bool {
  count <= @cards.size and every index in 0..count {
    every earlier in 0..index {
      every id: Text { not (@cards[index].names(id) and @cards[earlier].names(id)) }
    }
  }
}

pub Highlight is Json
pub Markup is Json

pub type Mistake =
  | repeated_card(Text)
  | repeated_highlight(Text)
  | outside_card(highlight: Text, card_size: Int)
  | unknown_card(speech: Text, card: Text)

pub Mistake is Shown {
  fn text(self) -> LogLine {
    match self {
      :repeated_card(card) => "the card {card} is listed twice"
      :repeated_highlight(highlight) => "the highlight id {highlight} is used twice"
      :outside_card(highlight, size) => "the highlight {highlight} needs start < end <= {size}"
      :unknown_card(speech, card) => "the speech {speech} reads {card}, which isn't in the file"
    }
  }
}

// An unknown field is refused, or a misspelled "highlights" would upload nothing and succeed.
pub fn parse(contents: [u8]) -> Markup {
  claim if succeeds { have_distinct_ids(result.cards) }

  // So one entry can't undo what another saved, even on a part that they share.
  claim if succeeds { result.shares_no_id(result.cards.size) }

  markup = json.decode_strict<Markup>(contents)

  var card_ids = Set<Text>(), highlight_ids = Set<Text>()
  for done, card in markup.cards {
    invariant every index in 0..done {
      card_ids.has(markup.cards[index].id)
        and markup.cards[index].has_distinct_ids()
        and every earlier in 0..index { markup.cards[earlier].id != markup.cards[index].id }
    }

    invariant markup.shares_no_id(done)
    invariant every index in 0..done {
      every id: Text { not markup.cards[index].names(id) or highlight_ids.has(id) }
    }

    if not card_ids.add(card.id) { fail Mistake.repeated_card(card.id) }

    ids = card.highlights.map(highlight => highlight.id) + card.erased
    spec taken = highlight_ids
    prove every index, highlight in card.highlights { ids[index] == highlight.id }
    prove every index, id in card.erased { ids[card.highlights.size + index] == id }
    for at, id in ids {
      invariant every each in taken { highlight_ids.has(each) }
      invariant every index in 0..at { not taken.has(ids[index]) }
      invariant every index in 0..at {
        highlight_ids.has(ids[index]) and every earlier in 0..index { ids[earlier] != ids[index] }
      }

      if not highlight_ids.add(id) { fail Mistake.repeated_highlight(id) }
    }

    size = card.text.char_count()
    for highlight in card.highlights {
      if not (highlight.start < highlight.end <= size) {
        fail Mistake.outside_card(highlight.id, size)
      }
    }
  }

  for speech in markup.speeches {
    for id in speech.cards {
      if not card_ids.has(id) { fail Mistake.unknown_card(speech.name, id) }
    }
  }

  markup
}
