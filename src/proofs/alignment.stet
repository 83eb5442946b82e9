// Shows that the rows hold the scores of the best alignments.
part of alignment

// ## What a row holds

// The score for the first `i` old words against the first `j` new ones.
spec fn top(old_words: [Int], new_words: [Int], i: Int, j: Int, is_joined: Bool) -> Int {
  decreases max(i, 0) + max(j, 0)
  claim result >= 0

  if not (0 < i <= old_words.size and 0 < j <= new_words.size) { return 0 }
  unpaired =
    max(top(old_words, new_words, i - 1, j, false), top(old_words, new_words, i, j - 1, false))
  if old_words[i - 1] != new_words[j - 1] { return unpaired }
  max(unpaired, top(old_words, new_words, i - 1, j - 1, true) + 1 + Int(is_joined))
}

spec fn Row.is_for(self, old_words: [Int], new_words: [Int], count: Int) -> Bool {
  @apart.size == new_words.size + 1
    and @joined.size == new_words.size + 1
    and every j in 0..=new_words.size {
      @apart[j] == top(old_words, new_words, count, j, false)
        and @joined[j] == top(old_words, new_words, count, j, true)
    }
}

// Says that the row is worked out from the one above it, as far as this many new words.
spec fn Row.follows(self, above: Row, old_word: Int, new_words: [Int], done: Int) -> Bool {
  size = new_words.size + 1
  @apart.size == size
    and @joined.size == size
    and above.apart.size == size
    and above.joined.size == size
    and 0 <= done < size
    and @apart[0] == 0
    and @joined[0] == 0
    and every j in 1..=done {
      unpaired = max(Int(above.apart[j]), Int(@apart[j - 1]))
      if new_words[j - 1] == old_word {
        @apart[j] == max(unpaired, Int(above.joined[j - 1]) + 1)
          and @joined[j] == max(unpaired, Int(above.joined[j - 1]) + 2)
      } else {
        @apart[j] == unpaired and @joined[j] == unpaired
      }
    }
}

proof fn next_row(above: Row, row: Row, old_words: [Int], new_words: [Int], count: Int, done: Int) {
  require 0 < count <= old_words.size and 0 <= done <= new_words.size
  require above.is_for(old_words, new_words, count - 1)
  require row.follows(above, old_words[count - 1], new_words, new_words.size)
  decreases done
  claim every j in 0..=done {
    row.apart[j] == top(old_words, new_words, count, j, false)
      and row.joined[j] == top(old_words, new_words, count, j, true)
  }

  if done > 0 { next_row(above, row, old_words, new_words, count, done - 1) }
}

// ## No alignment scores more than its row says, and one scores as much

// Says that `to` aligns some of the first old words with the first `j` new ones.
spec fn aligns(old_words: [Int], new_words: [Int], to: [Int], j: Int) -> Bool {
  to.size <= old_words.size and 0 <= j <= new_words.size and every index, at in to {
    at == -1
      or (0 <= at < j
        and new_words[at] == old_words[index]
        and every earlier in 0..index { to[earlier] < at })
  }
}

spec fn points_before(to: [Int], j: Int, is_joined: Bool) -> Int {
  points(to) + if is_joined { following_point(to, j) } else { 0 }
}

proof fn at_most_top(old_words: [Int], new_words: [Int], to: [Int], j: Int, is_joined: Bool) {
  require aligns(old_words, new_words, to, j)
  decreases to.size + j
  claim points_before(to, j, is_joined) <= top(old_words, new_words, to.size, j, is_joined)

  if to.last() is some(at) {
    earlier = to[..to.size - 1]
    if at == -1 {
      at_most_top(old_words, new_words, earlier, j, false)
    } else if at < j - 1 {
      at_most_top(old_words, new_words, to, j - 1, false)
    } else {
      at_most_top(old_words, new_words, earlier, j - 1, true)
    }
  }
}

// An alignment that has the top score.
spec fn traced(old_words: [Int], new_words: [Int], i: Int, j: Int, is_joined: Bool) -> [Int] {
  require 0 <= i <= old_words.size and 0 <= j <= new_words.size
  decreases i + j
  claim result.size == i and aligns(old_words, new_words, result, j)
  claim points_before(result, j, is_joined) >= top(old_words, new_words, i, j, is_joined)

  if i == 0 { return [] }
  score = top(old_words, new_words, i, j, is_joined)
  if j == 0 or score == top(old_words, new_words, i - 1, j, false) {
    traced(old_words, new_words, i - 1, j, false) + [-1]
  } else if score == top(old_words, new_words, i, j - 1, false) {
    traced(old_words, new_words, i, j - 1, false)
  } else {
    traced(old_words, new_words, i - 1, j - 1, true) + [j - 1]
  }
}

proof fn aligns_as_numbered(
  old_text: Passage,
  new_text: Passage,
  old_words: [Int],
  new_words: [Int],
  to: [Int],
) {
  require are_numbered(old_text, new_text, old_words, new_words)
  claim is_alignment(old_text, new_text, to)
    == (to.size == old_words.size and aligns(old_words, new_words, to, new_words.size))
}

spec fn best_score(old_words: [Int], new_words: [Int]) -> Int {
  top(old_words, new_words, old_words.size, new_words.size, false)
}

spec fn aligns_all(old_words: [Int], new_words: [Int], to: [Int]) -> Bool {
  to.size == old_words.size and aligns(old_words, new_words, to, new_words.size)
}

proof fn best_has_top_score(
  old_text: Passage,
  new_text: Passage,
  old_words: [Int],
  new_words: [Int],
  to: [Int],
) {
  require are_numbered(old_text, new_text, old_words, new_words)
  claim is_best(old_text, new_text, to)
    == (aligns_all(old_words, new_words, to) and points(to) >= best_score(old_words, new_words))

  prove every other: List<Int> {
    if is_alignment(old_text, new_text, other) { points(other) <= best_score(old_words, new_words) }
  } by {
    aligns_as_numbered(old_text, new_text, old_words, new_words, other)
    at_most_top(old_words, new_words, other, new_words.size, false)
  }

  best = traced(old_words, new_words, old_words.size, new_words.size, false)
  aligns_as_numbered(old_text, new_text, old_words, new_words, best)
  aligns_as_numbered(old_text, new_text, old_words, new_words, to)
  prove is_alignment(old_text, new_text, best) and points(best) >= best_score(old_words, new_words)
}

// ## An alignment's points, a piece at a time

proof fn points_add_up(head: [Int], tail: [Int]) {
  decreases tail.size
  claim points(head + tail)
    == points(head) + points(tail) + if tail.size > 0 { following_point(head, tail[0]) } else { 0 }

  if tail.size > 0 { points_add_up(head, tail[..tail.size - 1]) }
}

proof fn points_of_run(run: [Int], at: Int) {
  require run.size > 0 and at >= 0 and every index, each in run { each == at + index }
  claim points(run) == 2 * run.size - 1

  if run.size > 1 { points_of_run(run[..run.size - 1], at) }
}

// The same alignment, of both texts read from their ends.
spec fn mirrored(to: [Int], new_size: Int) -> [Int] {
  claim result.size == to.size and every index, at in result {
    at == if to[to.size - 1 - index] < 0 { -1 } else { new_size - 1 - to[to.size - 1 - index] }
  }

  to.reversed().map(at => if at < 0 { -1 } else { new_size - 1 - at })
}

proof fn points_of_mirrored(to: [Int], new_size: Int) {
  require every at in to { -1 <= at < new_size }
  decreases to.size
  claim points(mirrored(to, new_size)) == points(to)

  if to.size > 0 {
    earlier = to[..to.size - 1]
    whole = mirrored(to, new_size)
    points_of_mirrored(earlier, new_size)
    points_add_up(whole[..1], mirrored(earlier, new_size))
  }
}

// ## An alignment is what comes before a phrase, the phrase, and what comes after

spec fn back_of(to: [Int], phrase: Phrase, new_size: Int) -> [Int] {
  require phrase.end <= to.size

  mirrored(to[phrase.end..], new_size)
}

proof fn points_around(to: [Int], phrase: Phrase, new_size: Int, at: Int) {
  require phrase.end <= to.size and every each in to { -1 <= each < new_size }
  claim if cuts(to, phrase) {
    points(to) == points(to[..phrase.first]) + points(back_of(to, phrase, new_size))
  }

  claim if keeps(to, phrase, at) {
    size = phrase.end - phrase.first
    points(to)
      == points_before(to[..phrase.first], at, true)
        + 2 * size
        - 1
        + points_before(back_of(to, phrase, new_size), new_size - at - size, true)
  }

  head = to[..phrase.first]
  middle = to[phrase.first..phrase.end]
  tail = to[phrase.end..]
  points_add_up(head, middle)
  points_of_mirrored(tail, new_size)
  if keeps(to, phrase, at) { points_of_run(middle, at) }
}

proof fn joins(
  old_words: [Int],
  new_words: [Int],
  head: [Int],
  middle: [Int],
  back: [Int],
  phrase: Phrase,
  low: Int,
  high: Int,
) {
  require head.size == phrase.first
    and middle.size == phrase.end - phrase.first
    and back.size == old_words.size - phrase.end
  require 0 <= low <= high <= new_words.size
  require aligns(old_words, new_words, head, low)
  require aligns(old_words.reversed(), new_words.reversed(), back, new_words.size - high)
  require every index, at in middle {
    at == -1
      or (at == low + index and at < high and new_words[at] == old_words[phrase.first + index])
  }

  claim aligns_all(old_words, new_words, head + middle + mirrored(back, new_words.size))
  claim back_of(head + middle + mirrored(back, new_words.size), phrase, new_words.size) == back
  claim (head + middle + mirrored(back, new_words.size))[..phrase.first] == head
}

// What the rows give for a phrase that goes between the new words `low` and `high`.
spec fn top_around(
  old_words: [Int],
  new_words: [Int],
  phrase: Phrase,
  low: Int,
  high: Int,
  is_joined: Bool,
) -> Int {
  top(old_words, new_words, phrase.first, low, is_joined) + top(
    old_words.reversed(),
    new_words.reversed(),
    old_words.size - phrase.end,
    new_words.size - high,
    is_joined,
  )
}

// The first new position after all of an alignment's pairs.
spec fn reach(to: [Int]) -> Int {
  claim result >= 0 and every at in to { at < result }
  claim result == 0 or to.has(result - 1)

  at = to.last() else return 0
  max(reach(to[..to.size - 1]), at + 1)
}

proof fn cut_is_at_most_top(old_words: [Int], new_words: [Int], to: [Int], phrase: Phrase) {
  require aligns_all(old_words, new_words, to) and cuts(to, phrase)
  claim reach(to[..phrase.first]) <= new_words.size
  claim points(to) <= top_around(
    old_words,
    new_words,
    phrase,
    reach(to[..phrase.first]),
    reach(to[..phrase.first]),
    false,
  )

  at = reach(to[..phrase.first])
  points_around(to, phrase, new_words.size, 0)
  at_most_top(old_words, new_words, to[..phrase.first], at, false)
  at_most_top(
    old_words.reversed(),
    new_words.reversed(),
    back_of(to, phrase, new_words.size),
    new_words.size - at,
    false,
  )
}

proof fn kept_is_at_most_top(
  old_words: [Int],
  new_words: [Int],
  to: [Int],
  phrase: Phrase,
  place: Phrase,
) {
  require aligns_all(old_words, new_words, to)
    and keeps(to, phrase, place.first)
    and place.end - place.first == phrase.end - phrase.first
  claim is_spelled_at(old_words, new_words, phrase, place)
  claim points(to)
    <= top_around(old_words, new_words, phrase, place.first, place.end, true)
      + 2 * phrase.size()
      - 1

  prove to[phrase.first] == place.first and to[phrase.end - 1] == place.end - 1

  points_around(to, phrase, new_words.size, place.first)
  at_most_top(old_words, new_words, to[..phrase.first], place.first, true)
  at_most_top(
    old_words.reversed(),
    new_words.reversed(),
    back_of(to, phrase, new_words.size),
    new_words.size - place.end,
    true,
  )
}

spec fn is_spelled_at(old_words: [Int], new_words: [Int], phrase: Phrase, place: Phrase) -> Bool {
  phrase.end <= old_words.size
    and place.end <= new_words.size
    and place.end - place.first == phrase.end - phrase.first
    and every index in 0..phrase.size() {
      new_words[place.first + index] == old_words[phrase.first + index]
    }
}

// An alignment that cuts the phrase at this new position, and scores what the rows give.
spec fn traced_cut(old_words: [Int], new_words: [Int], phrase: Phrase, at: Int) -> [Int] {
  opaque

  require phrase.end <= old_words.size and 0 <= at <= new_words.size
  claim aligns_all(old_words, new_words, result) and cuts(result, phrase)
  claim points(result) >= top_around(old_words, new_words, phrase, at, at, false)

  head = traced(old_words, new_words, phrase.first, at, false)
  middle = range_list(0, phrase.size()).map(_ => -1)
  back = traced(
    old_words.reversed(),
    new_words.reversed(),
    old_words.size - phrase.end,
    new_words.size - at,
    false,
  )
  to = head + middle + mirrored(back, new_words.size)
  proof joins(old_words, new_words, head, middle, back, phrase, at, at)
  prove cuts(to, phrase)
  proof points_around(to, phrase, new_words.size, 0)
  to
}

// An alignment that keeps the phrase at this place, and scores what the rows give.
spec fn traced_kept(old_words: [Int], new_words: [Int], phrase: Phrase, place: Phrase) -> [Int] {
  opaque

  require is_spelled_at(old_words, new_words, phrase, place)
  claim aligns_all(old_words, new_words, result) and keeps(result, phrase, place.first)
  claim points(result)
    >= top_around(old_words, new_words, phrase, place.first, place.end, true)
      + 2 * phrase.size()
      - 1

  head = traced(old_words, new_words, phrase.first, place.first, true)
  middle = range_list(place.first, place.end)
  back = traced(
    old_words.reversed(),
    new_words.reversed(),
    old_words.size - phrase.end,
    new_words.size - place.end,
    true,
  )
  to = head + middle + mirrored(back, new_words.size)
  proof joins(old_words, new_words, head, middle, back, phrase, place.first, place.end)
  prove keeps(to, phrase, place.first)
  proof points_around(to, phrase, new_words.size, place.first)
  to
}

// ## From the rows to the scores

spec fn Row.has_size(self, size: Int) -> Bool {
  size > 0 and @apart.size == size and @joined.size == size
}

spec fn Scores.are_between(self, before: Row, phrase: Phrase, after: Row) -> Bool {
  new_size = before.apart.size - 1
  before.has_size(new_size + 1)
    and after.has_size(new_size + 1)
    and (every at in 0..=new_size {
      @if_cut >= Int(before.apart[at]) + Int(after.apart[new_size - at])
    })
    and (any at in 0..=new_size {
      @if_cut == Int(before.apart[at]) + Int(after.apart[new_size - at])
    })
    and @if_at.size == max(new_size - phrase.size() + 1, 0)
    and every at, score in @if_at {
      score
        == Int(before.joined[at])
          + 2 * phrase.size()
          - 1
          + Int(after.joined[new_size - phrase.size() - at])
    }
}

proof fn cut_score_is_true(
  old_text: Passage,
  new_text: Passage,
  old_words: [Int],
  new_words: [Int],
  phrase: Phrase,
  if_cut: Int,
) {
  require are_numbered(old_text, new_text, old_words, new_words) and phrase.end <= old_words.size
  require every at in 0..=new_words.size {
    if_cut >= top_around(old_words, new_words, phrase, at, at, false)
  }

  require any at in 0..=new_words.size {
    if_cut == top_around(old_words, new_words, phrase, at, at, false)
  }

  claim (if_cut >= best_score(old_words, new_words)) == may_be_cut(old_text, new_text, phrase)

  prove every to: List<Int> {
    if is_best(old_text, new_text, to) and cuts(to, phrase) {
      if_cut >= best_score(old_words, new_words)
    }
  } by {
    best_has_top_score(old_text, new_text, old_words, new_words, to)
    cut_is_at_most_top(old_words, new_words, to, phrase)
  }

  prove every at in 0..=new_words.size {
    if top_around(old_words, new_words, phrase, at, at, false) >= best_score(old_words, new_words) {
      may_be_cut(old_text, new_text, phrase)
    }
  } by {
    to = traced_cut(old_words, new_words, phrase, at)
    best_has_top_score(old_text, new_text, old_words, new_words, to)
    prove is_best(old_text, new_text, to) and cuts(to, phrase)
  }
}

proof fn place_score_is_true(
  old_text: Passage,
  new_text: Passage,
  old_words: [Int],
  new_words: [Int],
  phrase: Phrase,
  place: Phrase,
) {
  require are_numbered(old_text, new_text, old_words, new_words) and phrase.end <= old_words.size
  claim fits(old_text, new_text, phrase, place)
    == (new_text.has_at(place, old_text, phrase)
      and top_around(old_words, new_words, phrase, place.first, place.end, true)
          + 2 * phrase.size()
          - 1
        >= best_score(old_words, new_words))

  is_top = top_around(old_words, new_words, phrase, place.first, place.end, true)
      + 2 * phrase.size()
      - 1
    >= best_score(old_words, new_words)
  prove new_text.has_at(place, old_text, phrase)
    == is_spelled_at(old_words, new_words, phrase, place)
  prove every to: List<Int> {
    if place.size() == phrase.size()
        and is_best(old_text, new_text, to)
        and keeps(to, phrase, place.first) {
      is_top and is_spelled_at(old_words, new_words, phrase, place)
    }
  } by {
    best_has_top_score(old_text, new_text, old_words, new_words, to)
    kept_is_at_most_top(old_words, new_words, to, phrase, place)
  }

  if is_top and is_spelled_at(old_words, new_words, phrase, place) {
    to = traced_kept(old_words, new_words, phrase, place)
    best_has_top_score(old_text, new_text, old_words, new_words, to)
    prove is_best(old_text, new_text, to) and keeps(to, phrase, place.first)
  }
}

// Says that the rows are for the old words before the phrase, and for those after it.
spec fn Aligner.has_rows(self, before: Row, phrase: Phrase, after: Row) -> Bool {
  phrase.end <= @old_words.size
    and before.is_for(@old_words, @new_words, phrase.first)
    and after.is_for(@old_words.reversed(), @new_words.reversed(), @old_words.size - phrase.end)
}

proof fn word_score_is_true(aligner: Aligner, before: Row, word: Phrase, after: Row, at: Int) {
  require aligner.has_rows(before, word, after) and word.end == word.first + 1
  require 0 <= at < aligner.new_words.size
  claim may_shift(aligner.old_text, aligner.new_text, word, at - word.first)
    == (aligner.new_words[at] == aligner.old_words[word.first]
      and Int(before.joined[at]) + 1 + Int(after.joined[aligner.new_words.size - 1 - at])
        >= best_score(aligner.old_words, aligner.new_words))

  // A phrase of one word is always together, so it shifts to a place just if it fits there.
  place = Phrase { first: at, end: at + 1 }
  place_score_is_true(
    aligner.old_text, aligner.new_text, aligner.old_words, aligner.new_words, word, place,
  )
}

proof fn rows_give_true_scores(
  aligner: Aligner,
  before: Row,
  phrase: Phrase,
  after: Row,
  scores: Scores,
) {
  require aligner.has_rows(before, phrase, after) and scores.are_between(before, phrase, after)
  require every shift: Int {
    scores.shifts.has(shift) == may_shift(aligner.old_text, aligner.new_text, phrase, shift)
  }

  require scores.best == best_score(aligner.old_words, aligner.new_words)
  claim scores.are_true(aligner.old_text, aligner.new_text, phrase)

  old_words = aligner.old_words
  new_words = aligner.new_words

  cut_score_is_true(aligner.old_text, aligner.new_text, old_words, new_words, phrase, scores.if_cut)
  prove every place: Phrase {
    fits(aligner.old_text, aligner.new_text, phrase, place)
      == (aligner.new_text.has_at(place, aligner.old_text, phrase)
        and scores.if_at.get(place.first) is some(score)
        and score >= scores.best)
  } by {
    place_score_is_true(aligner.old_text, aligner.new_text, old_words, new_words, phrase, place)
  }
}

// ## An unchanged text

// Only an alignment that keeps every word beside the one before has all the points.
proof fn most_points(to: [Int]) {
  require to.size > 0
  claim points(to) <= 2 * to.size - 1
  claim if points(to) == 2 * to.size - 1 {
    to[0] >= 0 and every index, at in to { at == to[0] + index }
  }

  if to.size > 1 { most_points(to[..to.size - 1]) }
}

pub proof fn same_text_fits_in_place(text: Passage) {
  claim every phrase: Phrase {
    if phrase.end <= text.words.size {
      not may_be_cut(text, text, phrase)
        and fits(text, text, phrase, phrase)
        and (every place: Phrase { place == phrase or not fits(text, text, phrase, place) })
        and every shift: Int { shift == 0 or not may_shift(text, text, phrase, shift) }
    }
  }

  if text.words.size > 0 {
    same = range_list(0, text.words.size)
    points_of_run(same, 0)
    prove every to: List<Int> {
      if is_alignment(text, text, to) { points(to) <= points(same) }
    } by {
      most_points(to)
    }

    prove every to: List<Int> {
      if is_best(text, text, to) {
        every index, at in to { at == index }
      }
    }

    prove every phrase: Phrase { not may_be_cut(text, text, phrase) }
  }
}
