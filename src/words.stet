// Finds the words in a text, and says which of them a highlight covers. word_rules.stet decides
// where a word ends.
part proofs/words

import ./word_rules { is_in_word }

// The characters from `start` up to, but not including, `end`. They're counted in code points.
pub data Span { start: Size, end: Size }

pub spec fn Span.has(self, at: Int) -> Bool { @start <= at < @end }

// Says that this is the other span, moved along by `distance` characters.
pub spec fn Span.is_shifted(self, other: Span, distance: Int) -> Bool {
  @start == other.start + distance and @end == other.end + distance
}

pub fn Span.overlaps(self, other: Span) -> Bool {
  claim result == any at: Int { @has(at) and other.has(at) }

  spec first = max(@start, other.start)
  prove if first < min(@end, other.end) { @has(first) and other.has(first) }

  max(@start, other.start) < min(@end, other.end)
}

pub data Word { span: Span, spelling: List<Char> }

// Consecutive words of a passage, by their positions in it. There's always at least one.
pub data Phrase { first: Size, end: Size } where first < end

pub fn Phrase.size(self) -> Size { @end - @first }

pub type Passage { pub readonly chars: List<Char>, pub readonly words: List<Word> }
  claim every word in @words { is_written_in(@chars, word) }
  claim are_in_order(@words)

spec fn is_written_in(chars: [Char], word: Word) -> Bool {
  word.span.start < word.span.end <= chars.size
    and word.spelling == chars[word.span.start..word.span.end]
}

spec fn are_in_order(words: [Word]) -> Bool {
  every j in 0..words.size {
    every i in 0..j { words[i].span.end < words[j].span.start }
  }
}

// What a debater reads aloud from a highlight: each word that it touches, in order.
pub spec fn Passage.words_under(self, span: Span) -> [List<Char>] {
  @words.filter(word => word.span.overlaps(span)).map(word => word.spelling)
}

pub spec fn Passage.words_in(self, phrase: Phrase) -> [List<Char>] {
  @words[phrase.first..phrase.end].map(word => word.spelling)
}

// The nearest word on each side that the span doesn't touch.
pub spec fn Passage.word_before(self, span: Span) -> Word? {
  @words.last_where(word => word.span.end <= span.start)
}

pub spec fn Passage.word_after(self, span: Span) -> Word? {
  @words.first_where(word => word.span.start >= span.end)
}

// Says that this passage's words can be had by only leaving words out of the original.
pub spec fn Passage.is_trim_of(self, original: Passage) -> Bool {
  any kept: List<Int> { kept.size == @words.size and @begins_with(original, kept) }
}

// Says that the first words are those that the original has at these positions, which are in order.
spec fn Passage.begins_with(self, original: Passage, kept: [Int]) -> Bool {
  kept.size <= @words.size and every index, at in kept {
    0 <= at < original.words.size
      and original.words[at].spelling == @words[index].spelling
      and every earlier in 0..index { kept[earlier] < at }
  }
}

// Says that the span touches each of the phrase's words, and no other.
pub spec fn Passage.covers_exactly(self, span: Span, phrase: Phrase) -> Bool {
  phrase.end <= @words.size and every at in 0..@words.size {
    @words[at].span.overlaps(span) == (phrase.first <= at < phrase.end)
  }
}

pub fn Passage.new(text: Str) -> Passage {
  claim result.chars == text.char_list()

  // There's a gap between any two words, so each is a whole run of the characters that make words.
  claim every at in 0..result.chars.size {
    is_in_word(result.chars, at) == any word in result.words { word.span.has(at) }
  }

  chars = text.char_list()
  var words = List<Word>(), start: Size = 0
  for at in 0..=chars.size {
    invariant start <= at
    invariant every word in words { word.span.end < start }
    invariant every word in words {
      every inside in word.span.start..word.span.end {
        inside < chars.size and is_in_word(chars, inside)
      }
    }

    invariant every done in 0..min(start, chars.size) {
      not is_in_word(chars, done) or any word in words { word.span.has(done) }
    }

    invariant every inside in start..at { is_in_word(chars, inside) }

    if at < chars.size and is_in_word(chars, at) { continue }
    if start < at {
      words.push(Word { span: Span { start, end: at }, spelling: copy chars[start..at] })
    }

    start = at + 1
  }

  Passage { chars, words }
}

// Adds a line break, and then the other passage with the words that it has by itself.
pub fn Passage.add_line(edit self, line: Passage) {
  claim @chars == old @chars + ['\n'] + line.chars
  claim @words.size == old @words.size + line.words.size and (old @words).is_prefix_of(@words)
  claim every at, word in line.words {
    added = @words[old @words.size + at]
    added.spelling == word.spelling and added.span.is_shifted(word.span, old @chars.size + 1)
  }

  start = @chars.size + 1
  added = line.words.map(word => {
    Word { ..word, span: Span { start: start + word.span.start, end: start + word.span.end } }
  })

  @chars.push('\n')
  @chars.extend(line.chars)
  @words.append(added)
}

// Returns the words that the span covers, even in part, or none if it covers no word.
pub fn Passage.phrase_at(self, span: Span) -> Phrase? {
  claim if result is some(phrase) {
    @covers_exactly(span, phrase)
  } else {
    @words_under(span).size == 0
  }

  first = try @words.find_where(word => word.span.overlaps(span))
  last = try @words.find_last_where(word => word.span.overlaps(span))
  Phrase { first, end: last + 1 }
}

// Returns the span from the phrase's first character to its last.
pub fn Passage.span_of(self, phrase: Phrase) -> Span {
  require phrase.end <= @words.size

  Span { start: @words[phrase.first].span.start, end: @words[phrase.end - 1].span.end }
}

// Returns each place that has the same words as the other passage's phrase.
pub fn Passage.find_all(self, other: Passage, phrase: Phrase) -> List<Phrase> {
  require phrase.end <= other.words.size
  claim every place in result { @has_at(place, other, phrase) }
  claim every place: Phrase {
    if @has_at(place, other, phrase) { result.has(place) }
  }

  claim every index, place in result {
    every earlier in 0..index { result[earlier].first < place.first }
  }

  var places = List<Phrase>()
  for first in 0..=@words.size - phrase.size() {
    place = Phrase { first, end: first + phrase.size() }
    if are_spelled_alike(@words[first..place.end], other.words[phrase.first..phrase.end]) {
      places.push(place)
    }
  }

  places
}

pub spec fn Passage.has_at(self, place: Phrase, other: Passage, phrase: Phrase) -> Bool {
  place.end <= @words.size
    and phrase.end <= other.words.size
    and place.end - place.first == phrase.end - phrase.first
    and every at in 0..phrase.end - phrase.first {
      @words[place.first + at].spelling == other.words[phrase.first + at].spelling
    }
}

fn are_spelled_alike(these: [Word], those: [Word]) -> Bool {
  require these.size == those.size

  every at in 0..these.size { these[at].spelling == those[at].spelling }
}

pub fn Passage.can_be_trimmed_to(self, other: Passage) -> Bool {
  claim result == other.is_trim_of(self)

  // Keeping each word at its first chance leaves the most for the rest.
  var found: Size = 0
  spec var kept: [Int] = []
  for at, word in @words {
    invariant kept.size == found and other.begins_with(self, kept)
    invariant every rival: List<Int> {
      if other.begins_with(self, rival) and found < rival.size { at <= rival[found] }
    }

    if other.words.get(found) is some(next) and next.spelling == word.spelling {
      spec kept = kept + [at]
      found += 1
    }
  }

  found == other.words.size
}

// A word that several of the spans cover is counted once.
pub fn Passage.count_covered(self, spans: [Span]) -> Size {
  @words.count(word => spans.any(span => word.span.overlaps(span)))
}
