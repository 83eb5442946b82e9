// Scores the ways to align an old text's words with a new text's.
//
// An alignment pairs equal words, in order. It scores a point for each pair, and another for each
// pair that directly follows the one before it in both texts. Without that second point, the "the"
// of a trimmed sentence would fit as well as the "the" of the sentence that was kept.
//
// A diff gives one of the best alignments, and hides the others. Ties matter here, so this scores
// every place that a phrase could have gone to.
part proofs/alignment

import ./words { Passage, Phrase }

pub type Score = u32

// In claims, an alignment lists the new position of each old word, or -1 if that word was cut.
pub spec fn is_alignment(old_text: Passage, new_text: Passage, to: [Int]) -> Bool {
  to.size == old_text.words.size and every index, at in to {
    at == -1
      or (0 <= at < new_text.words.size
        and new_text.words[at].spelling == old_text.words[index].spelling
        and every earlier in 0..index { to[earlier] < at })
  }
}

pub spec fn points(to: [Int]) -> Int {
  at = to.last() else return 0
  earlier = to[..to.size - 1]
  points(earlier) + if at < 0 { 0 } else { 1 + following_point(earlier, at) }
}

// The second point, for a pair at this new position that comes next.
spec fn following_point(earlier: [Int], at: Int) -> Int {
  if earlier.size > 0 and at > 0 and earlier[earlier.size - 1] == at - 1 { 1 } else { 0 }
}

pub spec fn is_best(old_text: Passage, new_text: Passage, to: [Int]) -> Bool {
  is_alignment(old_text, new_text, to) and every other: List<Int> {
    if is_alignment(old_text, new_text, other) { points(other) <= points(to) }
  }
}

// Says that the phrase's words stay together, and begin at the new word `at`.
spec fn keeps(to: [Int], phrase: Phrase, at: Int) -> Bool {
  at >= 0
    and phrase.end <= to.size
    and every index in phrase.first..phrase.end { to[index] == at + index - phrase.first }
}

spec fn cuts(to: [Int], phrase: Phrase) -> Bool {
  phrase.end <= to.size and every index in phrase.first..phrase.end { to[index] == -1 }
}

// Says that one of the best alignments keeps the phrase together at this place.
pub spec fn fits(old_text: Passage, new_text: Passage, phrase: Phrase, place: Phrase) -> Bool {
  opaque

  place.end - place.first == phrase.end - phrase.first and any to: List<Int> {
    is_best(old_text, new_text, to) and keeps(to, phrase, place.first)
  }
}

// Says that one of the best alignments keeps none of the phrase's words.
pub spec fn may_be_cut(old_text: Passage, new_text: Passage, phrase: Phrase) -> Bool {
  opaque

  any to: List<Int> { is_best(old_text, new_text, to) and cuts(to, phrase) }
}

// Says that one of the best alignments moves a word of the phrase along by this many words,
// whatever it does with the others.
pub spec fn may_shift(old_text: Passage, new_text: Passage, phrase: Phrase, shift: Int) -> Bool {
  opaque

  any to: List<Int> {
    is_best(old_text, new_text, to) and any index in phrase.first..phrase.end {
      index < to.size and to[index] >= 0 and to[index] == index + shift
    }
  }
}

// What the best alignment scores, for each thing that could have happened to one phrase.
pub data Scores {
  best: Score,    // whatever happened to it
  if_cut: Score,  // if none of its words survived
  // if it begins at this new word; only meaningful where the words are the same
  if_at: List<Score>,
  shifts: Set<Int>,  // how far the best alignments move each of its words that they keep
}

// Says that the shifts are those of the best alignments, and that a score is as high as the best
// just where one of them does that.
pub spec fn Scores.are_true(self, old_text: Passage, new_text: Passage, phrase: Phrase) -> Bool {
  (every shift: Int {
    @shifts.has(shift) == may_shift(old_text, new_text, phrase, shift)
  })
    and (@if_cut >= @best) == may_be_cut(old_text, new_text, phrase)
    and every place: Phrase {
      fits(old_text, new_text, phrase, place)
        == (new_text.has_at(place, old_text, phrase)
          and @if_at.get(place.first) is some(score)
          and score >= @best)
    }
}

// Says whether each of the phrase's words that a best alignment keeps is at this place.
pub fn Scores.agree_on(self, phrase: Phrase, place: Phrase) -> Bool {
  @shifts.all(shift => shift == place.first - phrase.first)
}

// Each spelling has a number, since numbers are quicker to compare.
pub type Aligner {
  old_words: List<Int>,
  new_words: List<Int>,
  pub readonly old_text: ProofOnly<Passage>,
  pub readonly new_text: ProofOnly<Passage>,
}
  claim are_numbered(@old_text, @new_text, @old_words, @new_words)

spec fn are_numbered(
  old_text: Passage,
  new_text: Passage,
  old_words: [Int],
  new_words: [Int],
) -> Bool {
  old_words.size == old_text.words.size
    and new_words.size == new_text.words.size
    and every i, old_word in old_text.words {
      every j, new_word in new_text.words {
        (old_words[i] == new_words[j]) == (old_word.spelling == new_word.spelling)
      }
    }
}

pub fn Aligner.new(old_text: Passage, new_text: Passage) -> Aligner {
  claim result.old_text == old_text and result.new_text == new_text

  var numbers = Map<List<Char>, Int>()
  Aligner {
    old_words: number_words(old_text, edit numbers),
    new_words: number_words(new_text, edit numbers),
    old_text: proof_only(old_text),
    new_text: proof_only(new_text),
  }
}

// Says that each spelling has its own number, and that the next is free.
spec fn are_positions(numbers: Map<List<Char>, Int>) -> Bool {
  every letters, number in numbers {
    number < numbers.size
      and every others, other in numbers { other != number or others == letters }
  }
}

fn number_words(passage: Passage, edit numbers: Map<List<Char>, Int>) -> List<Int> {
  proved require are_positions(numbers)
  claim are_positions(numbers)
    and every letters, number in old numbers { numbers.get(letters) == number }
  claim result.size == passage.words.size
    and every at, word in passage.words { numbers.get(word.spelling) == result[at] }

  passage.words.map(word => {
    unused = numbers.size
    numbers.get_or_insert(word.spelling, unused)
  })
}

// The time that this takes grows with the product of the texts' sizes. Its memory grows with the
// new text's size times the number of phrases.
pub fn Aligner.score(self, phrases: [Phrase]) -> Map<Phrase, Scores> {
  require every phrase in phrases { phrase.end <= @old_words.size }
  claim every phrase in phrases {
    result.get(phrase) is some(scores) and scores.are_true(@old_text, @new_text, phrase)
  }

  old_size = @old_words.size
  new_size = @new_words.size

  // What comes after a phrase is scored in the same way as what comes before, but from the end.
  firsts = phrases.map(phrase => phrase.first)
  rests = phrases.map(phrase => old_size - phrase.end)
  rows_before = rows_at(firsts + [old_size], @old_words, @new_words)
  rows_after = rows_at(rests, @old_words.reversed(), @new_words.reversed())
  best = rows_before[old_size].apart[new_size]

  prove best == top(@old_words, @new_words, old_size, new_size, false)

  var scored = Map<Phrase, Scores>()
  for done, phrase in phrases {
    invariant every earlier in phrases[..done] { scored.has(earlier) }
    invariant every key, scores in scored { scores.are_true(@old_text, @new_text, key) }

    before = rows_before[phrase.first]
    after = rows_after[old_size - phrase.end]
    shifts = @shifts_between(before, phrase, after, best)
    scores = scores_between(before, phrase, after, best, shifts)
    proof rows_give_true_scores(self, before, phrase, after, scores)
    scored[phrase] = scores
  }

  scored
}

// Takes the rows for the old words before the phrase, and for those after it.
fn scores_between(
  before: Row,
  phrase: Phrase,
  after: Row,
  best: Score,
  take shifts: Set<Int>,
) -> Scores {
  proved require before.has_size(before.apart.size) and after.has_size(before.apart.size)
  claim result.best == best and result.are_between(before, phrase, after)
  claim identical(result.shifts, old shifts)

  new_size = before.apart.size - 1
  var if_cut: Score = 0
  for at in 0..=new_size {
    if_cut = max(if_cut, before.apart[at] + after.apart[new_size - at])
  }

  own = Score(2 * phrase.size() - 1)
  places = max(new_size - phrase.size() + 1, 0)
  if_at = List.filled_by(places, at => before.joined[at] + own + after.joined[places - 1 - at])
  Scores { best, if_cut, if_at, shifts }
}

// Finds where the best alignments put each of the phrase's words. That takes the rows on both sides
// of every word, and halving the phrase means that only a few are kept at a time.
fn Aligner.shifts_between(self, before: Row, phrase: Phrase, after: Row, best: Score) -> Set<Int> {
  proved require @has_rows(before, phrase, after) and best == best_score(@old_words, @new_words)
  decreases phrase.size()
  claim every shift: Int {
    result.has(shift) == may_shift(@old_text, @new_text, phrase, shift)
  }

  if phrase.size() == 1 {
    word = @old_words[phrase.first]
    var shifts = Set<Int>()
    for at, new_word in @new_words {
      invariant every shift: Int {
        shifts.has(shift)
          == (phrase.first + shift < at and may_shift(@old_text, @new_text, phrase, shift))
      }

      proof word_score_is_true(self, before, phrase, after, at)
      if new_word == word
          and before.joined[at] + 1 + after.joined[@new_words.size - 1 - at] >= best {
        shifts.add(at - phrase.first)
      }
    }

    return shifts
  }

  middle = phrase.first + phrase.size() / 2
  rest = @old_words.size - phrase.end
  before_middle = before.extended(@old_words, @new_words, phrase.first, middle)
  after_middle =
    after.extended(@old_words.reversed(), @new_words.reversed(), rest, @old_words.size - middle)
  @shifts_between(before, Phrase { ..phrase, end: middle }, after_middle, best)
    .union(@shifts_between(before_middle, Phrase { ..phrase, first: middle }, after, best))
}

// The best scores for some of the first old words, against each number of the first new words.
// `joined` supposes that the next two words are paired, and counts the point that they may earn by
// following a pair. `apart` doesn't.
data Row { apart: List<Score>, joined: List<Score> }

// Returns the row for each of these counts of old words.
fn rows_at(counts: [Int], old_words: [Int], new_words: [Int]) -> Map<Int, Row> {
  proved require every count in counts { 0 <= count <= old_words.size }
  claim every count in counts {
    result.get(count) is some(row) and row.is_for(old_words, new_words, count)
  }

  wanted = Set.of(counts)
  zeros = List.filled(new_words.size + 1, Score(0))
  var row = Row { apart: zeros, joined: zeros }, rows = Map<Int, Row>()
  for count in 0..=(counts.max() else return rows) {
    invariant row.is_for(old_words, new_words, max(count - 1, 0))
    invariant every done in 0..count {
      not wanted.has(done)
        or (rows.get(done) is some(kept) and kept.is_for(old_words, new_words, done))
    }

    if count > 0 {
      spec above = row
      row.add_word(old_words[count - 1], new_words)
      proof next_row(above, row, old_words, new_words, count, new_words.size)
    }

    if wanted.has(count) { rows[count] = row }
  }

  rows
}

// Takes the row for `from` old words, and returns the one for `to` of them.
fn Row.extended(self, old_words: [Int], new_words: [Int], from: Int, to: Int) -> Row {
  proved require 0 <= from <= to <= old_words.size and @is_for(old_words, new_words, from)
  claim result.is_for(old_words, new_words, to)

  var row = self
  for done in from..to { row.add_word(old_words[done], new_words) }

  row
}

fn Row.add_word(edit self, old_word: Int, new_words: [Int]) {
  require @apart.size == new_words.size + 1 and @joined.size == new_words.size + 1

  proved require @apart[0] == 0 and @joined[0] == 0
  claim @follows(old self, old_word, new_words, new_words.size)

  var diagonal: Score = 0, best: Score = 0
  for at, new_word in new_words {
    // The row is updated in place, so `diagonal` keeps the one old score that's still needed.
    invariant @follows(old self, old_word, new_words, at)
    invariant diagonal == (old @joined)[at] and best == @apart[at]

    paired = if new_word == old_word { diagonal + 1 } else { 0 }
    diagonal = @joined[at + 1]
    best = max(best, max(@apart[at + 1], paired))
    @apart[at + 1] = best
    @joined[at + 1] = if paired > 0 { max(best, paired + 1) } else { best }
  }
}
