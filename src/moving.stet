// Decides where each highlight goes in the new text, or that a person has to decide.
import ./alignment { Aligner, Scores }
import ./words { Passage, Phrase, Span }

pub table Doubt | explanation: Str {
  no_words      | "it covers no word"
  changed       | "its words were cut or changed"
  elsewhere     | "its words were cut, changed or moved, though the same words are elsewhere"
  tied          | "more than one place fits equally well"
  perhaps_cut   | "it's as likely that its words were cut as that these are the same ones"
}

// A highlight that's set aside comes with the places that a person might choose from.
pub type Move = moved(Span) | set_aside(Doubt, places: List<Span>)

// Scoring keeps a few numbers for each highlight and new word, so this bounds its memory.
const batch_size = 256

// Returns what happens to each of the old text's highlights.
pub fn move_all(old_text: Passage, spans: [Span], new_text: Passage) -> List<Move> {
  if old_text.chars == new_text.chars {
    return spans.map(span => {
      if old_text.phrase_at(span) is none { :set_aside(:no_words, []) } else { :moved(span) }
    })
  }

  aligner = Aligner(old_text, new_text)
  var moves = List<Move>()
  for batch in spans.chunks(batch_size) {
    scores = aligner.score(batch.filter_map(span => old_text.phrase_at(span)))
    for span in batch { moves.push(move_one(old_text, span, new_text, scores)) }
  }

  moves
}

fn move_one(old_text: Passage, span: Span, new_text: Passage, scores: Map<Phrase, Scores>) -> Move {
  phrase = old_text.phrase_at(span) else return :set_aside(:no_words, [])
  match choose(new_text.find_all(old_text, phrase), scores[phrase]) {
    :only(place) => :moved(keep_margins(span, old_text.span_of(phrase), new_text.span_of(place)))
    :unsure(doubt, places) => :set_aside(doubt, places.map(place => new_text.span_of(place)))
  }
}

type Choice = only(Phrase) | unsure(Doubt, places: List<Phrase>)

// Chooses among the places that have a highlight's words.
fn choose(places: [Phrase], scores: Scores) -> Choice {
  if places.is_empty() { return :unsure(:changed, []) }

  fitting = places.filter(place => scores.if_at[place.first] >= scores.best)
  match fitting {
    [] => :unsure(:elsewhere, places)
    [place] if scores.if_cut < scores.best => :only(place)
    [_] => :unsure(:perhaps_cut, fitting)
    else => :unsure(:tied, fitting)
  }
}

// Debaters often mark part of a word, such as the "nuc" of "nuclear". This leaves out the same
// letters at each end of the new words as the highlight left out of the old ones.
fn keep_margins(marked: Span, old_words: Span, new_words: Span) -> Span {
  Span {
    start: new_words.start + max(marked.start - old_words.start, 0),
    end: new_words.end - max(old_words.end - marked.end, 0),
  }
}
