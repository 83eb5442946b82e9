// The file that a debater brings back from a tournament.
import json { Json }
import ./words { Span }

pub type Name = Text where not it.is_empty(), "can't be empty"
pub type Pace = Int where it >= 1

// An id stays with its highlight, so a second upload replaces what the first one saved.
pub data Highlight { id: Name, start: Size, end: Size }

pub fn Highlight.span(self) -> Span { Span { start: @start, end: @end } }

// `text` is the quotation as it was when the debater marked it. `erased` has the ids of the
// debater's earlier highlights that should come off the card.
pub data MarkedCard {
  id: Name,
  text: Text,
  highlights: List<Highlight> = [],
  erased: List<Name> = [],
}

pub data Speech { name: Name, cards: List<Name> }

pub data Markup {
  debater: Name,
  words_per_minute: Pace,
  cards: List<MarkedCard>,
  speeches: List<Speech> = [],
}

pub Highlight is Json
pub Markup is Json

pub type Mistake =
  | repeated_card(Text)
  | repeated_highlight(Text)
  | outside_card(highlight: Text, card_size: Int)
  | unknown_card(speech: Text, card: Text)

pub Mistake is Shown {
  fn text(self) -> LogLine {
    match self {
      :repeated_card(card) => "the card {card} is listed twice"
      :repeated_highlight(highlight) => "the highlight id {highlight} is used twice"
      :outside_card(highlight, size) => "the highlight {highlight} needs start < end <= {size}"
      :unknown_card(speech, card) => "the speech {speech} reads {card}, which isn't in the file"
    }
  }
}

// An unknown field is refused, or a misspelled "highlights" would upload nothing and succeed.
pub fn parse(contents: [u8]) -> Markup {
  markup = json.decode_strict<Markup>(contents)

  var card_ids = Set<Text>(), highlight_ids = Set<Text>()
  for card in markup.cards {
    if not card_ids.add(card.id) { fail Mistake.repeated_card(card.id) }

    for id in card.highlights.map(highlight => highlight.id) + card.erased {
      if not highlight_ids.add(id) { fail Mistake.repeated_highlight(id) }
    }

    size = card.text.char_count()
    for highlight in card.highlights {
      if not (highlight.start < highlight.end <= size) {
        fail Mistake.outside_card(highlight.id, size)
      }
    }
  }

  for speech in markup.speeches {
    for id in speech.cards {
      if not card_ids.has(id) { fail Mistake.unknown_card(speech.name, id) }
    }
  }

  markup
}
