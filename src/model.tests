// A slow model of alignment, which lists every alignment of two short texts. It uses none of the
// program's code.

// With only three words, texts often repeat themselves.
pub type Token = a | b | c
pub type Tokens = List<Token> where it.size <= 7

pub fn text_of(tokens: [Token]) -> Text { tokens.map(token => token.name).join(" ") }

// Each pair has a position in the old text and one in the new.
pub data Alignment { pairs: List<(Int, Int)> }

pub fn all_alignments(old_text: [Token], new_text: [Token]) -> List<Alignment> {
  var all: List<Alignment> = [Alignment { pairs: [] }]
  for i, old_token in old_text {
    for alignment in copy all {
      free = if alignment.pairs.last() is some((_, j)) { j + 1 } else { 0 }
      for j in free..new_text.size {
        if new_text[j] == old_token { all.push(Alignment { pairs: alignment.pairs + [(i, j)] }) }
      }
    }
  }

  all
}

pub fn Alignment.score(self) -> Int {
  @pairs.size + @pairs.count(((i, j)) => @pairs.has((i - 1, j - 1)))
}

pub fn Alignment.cuts(self, first: Int, end: Int) -> Bool {
  not @pairs.any(((i, _)) => first <= i < end)
}

// Says whether the old words from `first` to `end` stay together, and begin at the new word `at`.
pub fn Alignment.keeps(self, first: Int, end: Int, at: Int) -> Bool {
  for i in first..end {
    if not @pairs.has((i, at + i - first)) { return false }
  }

  true
}

// Says whether any of those words is paired, but not where it would be if they began at `at`.
pub fn Alignment.strays(self, first: Int, end: Int, at: Int) -> Bool {
  @pairs.any(((i, j)) => first <= i < end and j != at + i - first)
}
