// How much of the offline file is uploaded: all of it, or the entries that one speech lists.
import ./offline { MarkedCard, Markup, Speech }

// `markup` is always the whole file, and `cards` has the entries to upload.
pub type Selection {
  pub readonly markup: Markup,
  pub readonly speech: Speech?,
  pub readonly cards: List<MarkedCard>,
}
  // Those are just the speech's entries, each once, in the file's order.
  claim if @speech is some(speech) {
    @cards == @markup.cards.filter(card => speech.cards.has(card.id))
  } else {
    @cards == @markup.cards
  }

  claim offline.have_distinct_ids(@cards)

// Says that this is all of the file if no name was given, and otherwise its speech by that name.
pub spec fn Selection.is_of(self, markup: Markup, speech_name: Text?) -> Bool {
  @markup == markup
    and if speech_name is some(name) {
      @speech is some(speech) and speech.name == name and markup.speeches.has(speech)
    } else {
      @speech is none
    }
}

pub type BadName = unknown(Text) | repeated(Text)

pub BadName is Shown {
  fn text(self) -> LogLine {
    match self {
      :unknown(name) => "no speech is named {name}"
      :repeated(name) => "more than one speech is named {name}"
    }
  }
}

// With no name, this selects the whole file.
pub fn Selection.new(markup: Markup, speech_name: Text?) -> Selection {
  proved require offline.have_distinct_ids(markup.cards)

  claim fails
    == (speech_name is some(wanted) and markup.speeches.count(each => each.name == wanted) != 1)
  claim if succeeds { result.is_of(markup, speech_name) }

  name = speech_name else return Selection { markup, speech: none, cards: markup.cards }
  named = markup.speeches.filter(speech => speech.name == name)
  speech = named.first() else fail BadName.unknown(name)
  if named.size > 1 { fail BadName.repeated(name) }

  ids = Set<Text>.of(speech.cards)
  Selection { markup, speech, cards: markup.cards.filter(card => ids.has(card.id)) }
}

pub fn Selection.speeches(self) -> List<Speech> {
  if @speech is some(speech) { [speech] } else { @markup.speeches }
}

pub fn Selection.left_out_count(self) -> Int { @markup.cards.size - @cards.size }
