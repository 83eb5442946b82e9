// Shows that the rows hold the scores of the best alignments.
part of alignment

// ## What a row holds

// The score for the first `i` old words against the first `j` new ones.
spec fn top(old_words: [Int], new_words: [Int], i: Int, j: Int, is_joined: Bool) -> Int {
  decreases max(i, 0) + max(j, 0)
  claim result >= 0

  if not (0 < i <= old_words.size and 0 < j <= new_words.size) { return 0 }
  unpaired =
    max(top(old_words, new_words, i - 1, j, false), top(old_words, new_words, i, j - 1, false))
  if old_words[i - 1] != new_words[j - 1] { return unpaired }
  max(unpaired, top(old_words, new_words, i - 1, j - 1, true) + 1 + Int(is_joined))
}

spec fn Row.is_for(self, old_words: [Int], new_words: [Int], count: Int) -> Bool {
  @apart.size == new_words.size + 1
    and @joined.size == new_words.size + 1
    and every j in 0..=new_words.size {
      @apart[j] == top(old_words, new_words, count, j, false)
        and @joined[j] == top(old_words, new_words, count, j, true)
    }
}

// Says that the row is worked out from the one above it, as far as this many new words.
spec fn Row.follows(self, above: Row, old_word: Int, new_words: [Int], done: Int) -> Bool {
  size = new_words.size + 1
  @apart.size == size
    and @joined.size == size
    and above.apart.size == size
    and above.joined.size == size
    and 0 <= done < size
    and @apart[0] == 0
    and @joined[0] == 0
    and every j in 1..=done {
      unpaired = max(Int(above.apart[j]), Int(@apart[j - 1]))
      if new_words[j - 1] == old_word {
        @apart[j] == max(unpaired, Int(above.joined[j - 1]) + 1)
          and @joined[j] == max(unpaired, Int(above.joined[j - 1]) + 2)
      } else {
        @apart[j] == unpaired and @joined[j] == unpaired
      }
    }
}

proof fn next_row(above: Row, row: Row, old_words: [Int], new_words: [Int], count: Int, done: Int) {
  require 0 < count <= old_words.size and 0 <= done <= new_words.size
  require above.is_for(old_words, new_words, count - 1)
  require row.follows(above, old_words[count - 1], new_words, new_words.size)
  decreases done
  claim every j in 0..=done {
    row.apart[j] == top(old_words, new_words, count, j, false)
      and row.joined[j] == top(old_words, new_words, count, j, true)
  }

  if done > 0 { next_row(above, row, old_words, new_words, count, done - 1) }
}

// ## No alignment scores more than its row says, and one scores as much

// Says that `to` aligns some of the first old words with the first `j` new ones.
spec fn aligns(old_words: [Int], new_words: [Int], to: [Int], j: Int) -> Bool {
  to.size <= old_words.size and 0 <= j <= new_words.size and every index, at in to {
    at == -1
      or (0 <= at < j
        and new_words[at] == old_words[index]
        and every earlier in 0..index { to[earlier] < at })
  }
}

spec fn points_before(to: [Int], j: Int, is_joined: Bool) -> Int {
  points(to) + if is_joined { following_point(to, j) } else { 0 }
}

proof fn at_most_top(old_words: [Int], new_words: [Int], to: [Int], j: Int, is_joined: Bool) {
  require aligns(old_words, new_words, to, j)
  decreases to.size + j
  claim points_before(to, j, is_joined) <= top(old_words, new_words, to.size, j, is_joined)

  if to.last() is some(at) {
    earlier = to[..to.size - 1]
    if at == -1 {
      at_most_top(old_words, new_words, earlier, j, false)
    } else if at < j - 1 {
      at_most_top(old_words, new_words, to, j - 1, false)
    } else {
      at_most_top(old_words, new_words, earlier, j - 1, true)
    }
  }
}

// An alignment that has the top score.
spec fn traced(old_words: [Int], new_words: [Int], i: Int, j: Int, is_joined: Bool) -> [Int] {
  require 0 <= i <= old_words.size and 0 <= j <= new_words.size
  decreases i + j
  claim result.size == i and aligns(old_words, new_words, result, j)
  claim points_before(result, j, is_joined) >= top(old_words, new_words, i, j, is_joined)

  if i == 0 { return [] }
  score = top(old_words, new_words, i, j, is_joined)
  if j == 0 or score == top(old_words, new_words, i - 1, j, false) {
    traced(old_words, new_words, i - 1, j, false) + [-1]
  } else if score == top(old_words, new_words, i, j - 1, false) {
    traced(old_words, new_words, i, j - 1, false)
  } else {
    traced(old_words, new_words, i - 1, j - 1, true) + [j - 1]
  }
}

proof fn aligns_as_numbered(
  old_text: Passage,
  new_text: Passage,
  old_words: [Int],
  new_words: [Int],
  to: [Int],
) {
  require are_numbered(old_text, new_text, old_words, new_words)
  claim is_alignment(old_text, new_text, to)
    == (to.size == old_words.size and aligns(old_words, new_words, to, new_words.size))
}

proof fn top_is_best(old_text: Passage, new_text: Passage, old_words: [Int], new_words: [Int]) {
  require are_numbered(old_text, new_text, old_words, new_words)
  claim is_best_score(
    old_text,
    new_text,
    top(old_words, new_words, old_words.size, new_words.size, false),
  )

  score = top(old_words, new_words, old_words.size, new_words.size, false)
  prove every to: List<Int> {
    if is_alignment(old_text, new_text, to) { points(to) <= score }
  } by {
    aligns_as_numbered(old_text, new_text, old_words, new_words, to)
    at_most_top(old_words, new_words, to, new_words.size, false)
  }

  best = traced(old_words, new_words, old_words.size, new_words.size, false)
  aligns_as_numbered(old_text, new_text, old_words, new_words, best)
  at_most_top(old_words, new_words, best, new_words.size, false)
  prove is_alignment(old_text, new_text, best) and points(best) == score
}
