import ./model

fn top_score(alignments: [model.Alignment]) -> Int? {
  alignments.map(alignment => alignment.score()).max()
}

test "words that stay together score more than words that are scattered" {
  aligner = Aligner(Passage("the cat sleeps the dog barks"), Passage("the dog barks"))
  scores = aligner.score([Phrase { first: 0, end: 1 }, Phrase { first: 3, end: 4 }]).values()
  expect scores[0].best == 5 and scores[0].if_at[0] == 4 and scores[0].if_cut == 5
  expect scores[1].best == 5 and scores[1].if_at[0] == 5 and scores[1].if_cut == 4
}

test "the scores are those found by listing every alignment" (
  old_text: model.Tokens,
  new_text: model.Tokens,
) {
  var phrases = List<Phrase>()
  for end in 1..=old_text.size {
    for first in 0..end { phrases.push(Phrase { first, end }) }
  }

  aligner = Aligner(Passage(model.text_of(old_text)), Passage(model.text_of(new_text)))
  all = model.all_alignments(old_text, new_text)
  top = top_score(all)
  best = all.filter(alignment => alignment.score() == top)
  for phrase, scores in aligner.score(phrases) {
    Phrase { first, end } = phrase
    expect top == Int(scores.best)
    expect top_score(all.filter(alignment => alignment.cuts(first, end))) == Int(scores.if_cut)
    pairs = best.flat_map(alignment => alignment.pairs.filter(((i, _)) => first <= i < end))
    expect scores.shifts == Set.of(pairs.map(((i, j)) => j - i))
    for at in 0..new_text.size {
      if top_score(all.filter(alignment => alignment.keeps(first, end, at))) is some(score) {
        expect scores.if_at[at] == score
      }
    }
  }
}
