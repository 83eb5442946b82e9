// An answer that marks a highlight anew, by quoting its card, as in "Rich states [act now]".
import ./moving { Move }
import ./words { Passage, Phrase, Span }

// `passage` is the quote without its brackets. `span` is what they held, and `phrase` its words.
pub type Quote { passage: Passage, span: Span, phrase: Phrase }
  claim @passage.covers_exactly(@span, @phrase)

// Returns none unless there's exactly one pair of brackets, around at least part of a word.
pub fn Quote.parse(text: Str) -> Quote? {
  if text.count("[") != 1 or text.count("]") != 1 { return none }
  (opening, some(rest)) = text.cut('[') else return none
  (inside, some(closing)) = rest.cut(']') else return none

  before = without_cut_start(opening.char_list())
  after = without_cut_end(closing.char_list())
  passage = Passage(Text.from_chars(before) + inside + Text.from_chars(after))
  span = Span { start: before.size, end: before.size + inside.char_count() }
  Quote { passage, span, phrase: try passage.phrase_at(span) }
}

// The report's "…" may be in the middle of a word, so what's left of that word goes with it.
fn without_cut_start(chars: [Char]) -> List<Char> {
  if chars.first() != '…' { return chars }
  chars[chars.find_where(char => char.is_space()) else chars.size..]
}

fn without_cut_end(chars: [Char]) -> List<Char> { without_cut_start(chars.reversed()).reversed() }

// Says that all of the quote's words stand together in the text, from its word `first` on.
spec fn Quote.fits(self, text: Passage, first: Int) -> Bool {
  0 <= first <= text.words.size - @passage.words.size
    and every at, word in @passage.words { text.words[first + at].spelling == word.spelling }
}

spec fn Quote.fits_only(self, text: Passage, first: Int) -> Bool {
  @fits(text, first) and every other: Int { other == first or not @fits(text, other) }
}

// Says that the span touches just the words that are in brackets, if the quote begins at `first`.
spec fn Quote.has_in_brackets(self, text: Passage, first: Int, span: Span) -> Bool {
  every at, word in text.words {
    word.span.overlaps(span)
      == (@passage.words.get(at - first) is some(quoted) and quoted.span.overlaps(@span))
  }
}

// Says that the quote fits in one place and no other, and that its brackets are on `to` there.
pub spec fn Quote.marks(self, text: Passage, to: Span) -> Bool {
  any first: Int {
    @fits_only(text, first) and @has_in_brackets(text, first, to)
  }
}

// A highlight goes where its quote fits. It's set aside just if that isn't exactly one place.
pub spec fn Quote.leads_to(self, text: Passage, move: Move) -> Bool {
  match move {
    :moved(to) => @marks(text, to)
    :set_aside(_, _) => every first: Int { not @fits_only(text, first) }
  }
}

pub fn Quote.find_in(self, text: Passage) -> Move {
  claim @leads_to(text, result)

  starts = @starts_in(text)
  match starts {
    [] => :set_aside(:answer_not_found, [])
    [first] => :moved(@span_at(text, first))
    else => :set_aside(:answer_tied, starts.map(first => @span_at(text, first)))
  }
}

// Returns the first word of each place where the quote fits.
fn Quote.starts_in(self, text: Passage) -> List<Size> {
  claim every first: Int { @fits(text, first) == result.any(start => start == first) }
  claim every index in 1..result.size { result[index - 1] < result[index] }

  whole = Phrase { first: 0, end: @passage.words.size }
  places = text.find_all(@passage, whole)
  prove every first: Size {
    if @fits(text, first) { places.has(Phrase { first, end: first + whole.end }) }
  }

  places.map(place => place.first)
}

fn Quote.span_at(self, text: Passage, first: Size) -> Span {
  proved require @fits(text, first)
  claim @has_in_brackets(text, first, result)

  place = Phrase { first: first + @phrase.first, end: first + @phrase.end }
  moving.carry_over(@passage, @span, @phrase, text, place)
}
