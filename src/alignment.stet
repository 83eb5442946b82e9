// Scores the ways to align an old text's words with a new text's.
//
// An alignment pairs equal words, in order. It scores a point for each pair, and another for each
// pair that directly follows the one before it in both texts. Without that second point, the "the"
// of a trimmed sentence would fit as well as the "the" of the sentence that was kept.
//
// A diff gives one of the best alignments, and hides the others. Ties matter here, so this scores
// every place that a phrase could have gone to.
import ./words { Passage, Phrase }

pub type Score = u32

// What the best alignment scores, for each thing that could have happened to one phrase.
pub data Scores {
  best: Score,    // whatever happened to it
  if_cut: Score,  // if none of its words survived
  // if it begins at this new word; only meaningful where the words are the same
  if_at: List<Score>,
}

// Each spelling has a number, since numbers are quicker to compare.
pub type Aligner { old_words: List<Int>, new_words: List<Int> }

pub fn Aligner.new(old_text: Passage, new_text: Passage) -> Aligner {
  var numbers = Map<List<Char>, Int>()
  Aligner {
    old_words: number_words(old_text, edit numbers),
    new_words: number_words(new_text, edit numbers),
  }
}

fn number_words(passage: Passage, edit numbers: Map<List<Char>, Int>) -> List<Int> {
  passage.words.map(word => {
    unused = numbers.size
    numbers.get_or_insert(word.letters, unused)
  })
}

// The time that this takes grows with the product of the texts' sizes. Its memory grows with the
// new text's size times the number of phrases.
pub fn Aligner.score(self, phrases: [Phrase]) -> Map<Phrase, Scores> {
  require every phrase in phrases { phrase.end <= @old_words.size }

  old_size = @old_words.size
  new_size = @new_words.size

  // What comes after a phrase is scored in the same way as what comes before, but from the end.
  firsts = phrases.map(phrase => phrase.first)
  rests = phrases.map(phrase => old_size - phrase.end)
  rows_before = rows_at(firsts + [old_size], @old_words, @new_words)
  rows_after = rows_at(rests, @old_words.reversed(), @new_words.reversed())
  best = rows_before[old_size].apart[new_size]

  Map.of(phrases, phrase => {
    before = rows_before[phrase.first]
    after = rows_after[old_size - phrase.end]

    var if_cut: Score = 0
    for at in 0..=new_size {
      if_cut = max(if_cut, before.apart[at] + after.apart[new_size - at])
    }

    own = Score(2 * phrase.size() - 1)
    places = max(new_size - phrase.size() + 1, 0)
    if_at = List.filled_by(places, at => before.joined[at] + own + after.joined[places - 1 - at])
    (phrase, Scores { best, if_cut, if_at })
  })
}

// The best scores for some of the first old words, against each number of the first new words.
// `joined` supposes that the next two words are paired, and counts the point that they may earn by
// following a pair. `apart` doesn't.
data Row { apart: List<Score>, joined: List<Score> }

// Returns the row for each of these counts of old words.
fn rows_at(counts: [Int], old_words: [Int], new_words: [Int]) -> Map<Int, Row> {
  wanted = Set.of(counts)
  zeros = List.filled(new_words.size + 1, Score(0))
  var row = Row { apart: zeros, joined: zeros }, rows = Map<Int, Row>()
  for count in 0..=(counts.max() else return rows) {
    if count > 0 { row.add_word(old_words[count - 1], new_words) }
    if wanted.has(count) { rows[count] = row }
  }

  rows
}

fn Row.add_word(edit self, old_word: Int, new_words: [Int]) {
  require @apart.size == new_words.size + 1 and @joined.size == new_words.size + 1

  var diagonal: Score = 0, best: Score = 0
  for at, new_word in new_words {
    paired = if new_word == old_word { diagonal + 1 } else { 0 }
    diagonal = @joined[at + 1]
    best = max(best, max(@apart[at + 1], paired))
    @apart[at + 1] = best
    @joined[at + 1] = if paired > 0 { max(best, paired + 1) } else { best }
  }
}
