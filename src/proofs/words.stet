// Lemmas about passages, for other modules' proofs.
part of words

pub proof fn reads_the_phrase(passage: Passage, span: Span, phrase: Phrase) {
  require passage.covers_exactly(span, phrase)
  claim passage.words_under(span) == passage.words_in(phrase)

  inside = passage.words[phrase.first..phrase.end]
  filter_all(inside, word => word.span.overlaps(span))
}

pub proof fn finds_the_neighbors(passage: Passage, span: Span, phrase: Phrase) {
  require passage.covers_exactly(span, phrase)
  claim passage.word_before(span) == passage.words.get(phrase.first - 1)
  claim passage.word_after(span) == passage.words.get(phrase.end)

  prove passage.words[phrase.first].span.overlaps(span)
}

pub proof fn is_trim_of_itself(passage: Passage) {
  claim passage.is_trim_of(passage)

  prove passage.begins_with(passage, range_list(0, passage.words.size))
}

// Two spans read alike if they touch the same positions in two lists that are spelled alike.
pub proof fn read_alike(these: [Word], span: Span, those: [Word], other: Span) {
  require these.size == those.size
  require every at in 0..these.size {
    these[at].spelling == those[at].spelling
      and these[at].span.overlaps(span) == those[at].span.overlaps(other)
  }

  claim these.filter(word => word.span.overlaps(span)).map(word => word.spelling)
    == those.filter(word => word.span.overlaps(other)).map(word => word.spelling)

  if these.size > 0 {
    read_alike(these[..these.size - 1], span, those[..those.size - 1], other)
  }
}
