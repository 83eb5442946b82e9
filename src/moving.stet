// Decides where each highlight goes in the new text, or that a person has to decide.
import ./alignment { Aligner, Scores }
import ./words { Passage, Phrase, Span, Word }

pub table Doubt    | explanation: Str {
  no_words         | "it covers no word"
  changed          | "its words were cut or changed"
  elsewhere        | "its words were cut, changed or moved, though the same words are elsewhere"
  tied             | "more than one place fits equally well"
  perhaps_cut      | "it's as likely that its words were cut as that these are the same ones"
  perhaps_changed  | "it's as likely that its words were changed as that these are the same ones"
  stranded         | "it has neither of the words that were beside it"
  answer_not_found | "its answer isn't in the card"
  answer_tied      | "its answer fits more than one place"
}

// A highlight that's set aside comes with the places that a person might choose from.
pub type Move = moved(Span) | set_aside(Doubt, places: List<Span>)

// Scoring keeps a few numbers for each highlight and new word, so this bounds its memory.
const batch_size = 256

// So few words can turn up by chance in a sentence that the debater never marked.
const max_short_words = 3

// A moved highlight covers exactly the same words, in the same order, as it did before.
pub spec fn keeps_words(old_text: Passage, span: Span, new_text: Passage, move: Move) -> Bool {
  if move is :moved(to) { new_text.words_under(to) == old_text.words_under(span) } else { true }
}

// Says that a highlight of three words or fewer still has one of its old neighbors at `to`, unless
// the text was only trimmed.
pub spec fn keeps_context(old_text: Passage, span: Span, new_text: Passage, to: Span) -> Bool {
  old_text.words_under(span).size > 3
    or are_same_word(old_text.word_before(span), new_text.word_before(to))
    or are_same_word(old_text.word_after(span), new_text.word_after(to))
    or new_text.is_trim_of(old_text)
}

spec fn are_same_word(this: Word?, that: Word?) -> Bool {
  this is some(word) and that?.spelling == word.spelling
}

// Says that one of the best alignments keeps the phrase together here, that none cuts it, and that
// none puts even one of its words anywhere else.
spec fn is_only_fit(old_text: Passage, phrase: Phrase, new_text: Passage, place: Phrase) -> Bool {
  not alignment.may_be_cut(old_text, new_text, phrase)
    and alignment.fits(old_text, new_text, phrase, place)
    and (every other: Phrase {
      other == place or not alignment.fits(old_text, new_text, phrase, other)
    })
    and every shift: Int {
      shift == place.first - phrase.first
        or not alignment.may_shift(old_text, new_text, phrase, shift)
    }
}

spec fn covers_only_fit(old_text: Passage, phrase: Phrase, new_text: Passage, to: Span) -> Bool {
  any place: Phrase {
    new_text.covers_exactly(to, place) and is_only_fit(old_text, phrase, new_text, place)
  }
}

// A highlight moves to the only place that fits it. It's set aside just if there's no such place,
// or if it would lose its context there, and then that's the one place that's listed.
pub spec fn never_guesses(old_text: Passage, span: Span, new_text: Passage, move: Move) -> Bool {
  if old_text.phrase_at(span) is some(phrase) {
    match move {
      :moved(to) => covers_only_fit(old_text, phrase, new_text, to)
        and keeps_context(old_text, span, new_text, to)
      :set_aside(:stranded, places) => places is [to]
        and covers_only_fit(old_text, phrase, new_text, to)
        and not keeps_context(old_text, span, new_text, to)
      :set_aside(_, _) => every place: Phrase { not is_only_fit(old_text, phrase, new_text, place) }
    }
  } else {
    move is :set_aside(_, _)
  }
}

// Returns what happens to each of the old text's highlights.
pub fn move_all(old_text: Passage, spans: [Span], new_text: Passage) -> List<Move> {
  claim result.size == spans.size
  claim every index, span in spans { keeps_words(old_text, span, new_text, result[index]) }
  claim every index, span in spans { never_guesses(old_text, span, new_text, result[index]) }

  if old_text == new_text {
    proof alignment.same_text_fits_in_place(old_text)
    proof words.is_trim_of_itself(old_text)
    return spans.map(span => {
      if old_text.phrase_at(span) is none { :set_aside(:no_words, []) } else { :moved(span) }
    })
  }

  aligner = Aligner(old_text, new_text)
  is_trim = old_text.can_be_trimmed_to(new_text)
  var moves = List<Move>()
  while moves.size < spans.size {
    invariant every index, move in moves { keeps_words(old_text, spans[index], new_text, move) }
    invariant every index, move in moves { never_guesses(old_text, spans[index], new_text, move) }

    batch = spans[moves.size..].first_items(batch_size)
    scores = aligner.score(batch.filter_map(span => old_text.phrase_at(span)))
    moves.append(batch.map(span => move_one(old_text, span, new_text, scores, is_trim)))
  }

  moves
}

fn move_one(
  old_text: Passage,
  span: Span,
  new_text: Passage,
  scores: Map<Phrase, Scores>,
  is_trim: Bool,
) -> Move {
  proved require is_trim == new_text.is_trim_of(old_text)
  proved require if old_text.phrase_at(span) is some(phrase) {
    scores.get(phrase) is some(found) and found.are_true(old_text, new_text, phrase)
  }

  claim keeps_words(old_text, span, new_text, result)
  claim never_guesses(old_text, span, new_text, result)

  phrase = old_text.phrase_at(span) else return :set_aside(:no_words, [])
  match choose(phrase, new_text.find_all(old_text, phrase), scores[phrase]) {
    :only(place) => move_to(old_text, span, phrase, new_text, place, is_trim)
    :unsure(doubt, places) => :set_aside(doubt, places.map(place => new_text.span_of(place)))
  }
}

// Moves a highlight to the one place that fits it, unless that may be in another sentence.
fn move_to(
  old_text: Passage,
  span: Span,
  phrase: Phrase,
  new_text: Passage,
  place: Phrase,
  is_trim: Bool,
) -> Move {
  proved require old_text.covers_exactly(span, phrase) and new_text.has_at(place, old_text, phrase)
  proved require is_trim == new_text.is_trim_of(old_text)
  claim keeps_words(old_text, span, new_text, result)
  claim match result {
    :moved(to) => new_text.covers_exactly(to, place) and keeps_context(old_text, span, new_text, to)
    :set_aside(doubt, places) => doubt is :stranded
      and places is [to]
      and new_text.covers_exactly(to, place)
      and not keeps_context(old_text, span, new_text, to)
  }

  to = carry_over(old_text, span, phrase, new_text, place)
  proof words.reads_the_phrase(old_text, span, phrase)
  proof words.finds_the_neighbors(old_text, span, phrase)
  proof words.finds_the_neighbors(new_text, to, place)

  is_stranded = phrase.size() <= max_short_words
    and not keeps_neighbor(old_text, phrase, new_text, place)
    and not is_trim
  if is_stranded { :set_aside(:stranded, [to]) } else { :moved(to) }
}

// The start or end of a text is no neighbor.
fn keeps_neighbor(old_text: Passage, phrase: Phrase, new_text: Passage, place: Phrase) -> Bool {
  [(phrase.first - 1, place.first - 1), (phrase.end, place.end)].any(((was, now)) => {
    old_text.words.get(was) is some(old_word)
      and new_text.words.get(now) is some(new_word)
      and old_word.spelling == new_word.spelling
  })
}

type Choice = only(Phrase) | unsure(Doubt, places: List<Phrase>)

// Chooses among the places that have a highlight's words.
fn choose(phrase: Phrase, places: [Phrase], scores: Scores) -> Choice {
  // A choice is made only if one place scores as much as the best alignment, cutting doesn't, and
  // no best alignment has one of the words anywhere else.
  claim if result is :only(chosen) {
    places.has(chosen)
      and scores.if_cut < scores.best
      and scores.agree_on(phrase, chosen)
      and every place in places {
        (scores.if_at[place.first] >= scores.best) == (place == chosen)
      }
  }

  // Nobody is asked about a highlight that has such a place.
  claim if places.filter(place => scores.if_at[place.first] >= scores.best) is [place]
      and scores.if_cut < scores.best
      and scores.agree_on(phrase, place) {
    result is :only(_)
  }

  if places.is_empty() { return :unsure(:changed, []) }

  fitting = places.filter(place => scores.if_at[place.first] >= scores.best)
  match fitting {
    [] => :unsure(:elsewhere, places)
    [_] if scores.if_cut >= scores.best => :unsure(:perhaps_cut, fitting)
    [place] if scores.agree_on(phrase, place) => :only(place)
    [_] => :unsure(:perhaps_changed, fitting)
    else => :unsure(:tied, fitting)
  }
}

// Debaters often mark part of a word, such as the "nuc" of "nuclear". This leaves out the same
// letters at each end of the new words as the highlight left out of the old ones.
pub fn carry_over(
  old_text: Passage,
  span: Span,
  phrase: Phrase,
  new_text: Passage,
  place: Phrase,
) -> Span {
  proved require old_text.covers_exactly(span, phrase) and new_text.has_at(place, old_text, phrase)
  claim new_text.covers_exactly(result, place)
  claim new_text.words_under(result) == old_text.words_under(span)

  from = old_text.span_of(phrase)
  to = new_text.span_of(place)
  moved = Span {
    start: to.start + max(span.start - from.start, 0),
    end: to.end - max(from.end - span.end, 0),
  }

  // Each span reads as its own phrase, and the two phrases are spelled alike.
  proof words.reads_the_phrase(old_text, span, phrase)
  proof words.reads_the_phrase(new_text, moved, place)
  moved
}
