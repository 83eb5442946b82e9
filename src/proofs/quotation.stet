// Lemmas for quotation.stet's claims.
part of quotation

// Once a part is added to a passage, a span reads as it did before, and then on that part.
proof fn reads_on(before: Passage, part: Part, whole: Passage, span: Span) {
  require whole.words.size == before.words.size + part.passage.words.size
    and before.words.is_prefix_of(whole.words)
  require every at, word in part.passage.words {
    added = whole.words[before.words.size + at]
    added.spelling == word.spelling and added.span.is_shifted(word.span, part.span.start)
  }

  claim whole.words_under(span) == before.words_under(span) + part.words_under(span)

  added = whole.words[before.words.size..]
  if part.piece_of(span) is some(piece) { words.read_alike(added, span, part.passage.words, piece) }
}

// ## Reading an entry's cards
// `near` has the cards that are reached from the entry without passing a listed card, and `far` has
// the listed cards that those name, with whatever is reached from there.

spec fn are_from(server: Map<Text, Card>, cards: [(Text, Card)]) -> Bool {
  every found in cards { server.get(found.0) == found.1 }
}

spec fn has_near(
  server: Map<Text, Card>,
  entry: Str,
  listed: Set<Text>,
  near: [(Text, Card)],
) -> Bool {
  (not server.has(entry) or has_id(near, entry)) and every found in near {
    every next in found.1.split_into {
      listed.has(next) or not server.has(next) or has_id(near, next)
    }
  }
}

spec fn has_far(
  server: Map<Text, Card>,
  entry: Str,
  listed: Set<Text>,
  near: [(Text, Card)],
  far: [(Text, Card)],
) -> Bool {
  (every found in near {
    every next in found.1.split_into {
      next == entry or not listed.has(next) or not server.has(next) or has_id(far, next)
    }
  })
    and every found in far {
      every next in found.1.split_into {
        next == entry or not server.has(next) or has_id(far, next)
      }
    }
}

spec fn is_under_listed(entry: Str, listed: Set<Text>, far: [(Text, Card)]) -> Bool {
  every index, found in far {
    found.0 != entry
      and (listed.has(found.0)
        or any earlier in 0..index { far[earlier].1.split_into.has(found.0) })
  }
}

proof fn follows_path(
  server: Map<Text, Card>,
  listed: Set<Text>,
  near: [(Text, Card)],
  far: [(Text, Card)],
  path: [Text],
) {
  require is_path(server, path) and are_from(server, near) and are_from(server, far)
  require has_near(server, path[0], listed, near)
  require near.size <= 1 or has_far(server, path[0], listed, near, far)
  claim if passes(path, listed) {
    near.size <= 1 or has_id(far, path[path.size - 1])
  } else {
    has_id(near, path[path.size - 1])
  }

  if path.size > 1 {
    follows_path(server, listed, near, far, path[..path.size - 1])
  }
}

proof fn path_stays_in(server: Map<Text, Card>, listed: Set<Text>, group: Set<Text>, path: [Text]) {
  require is_path(server, path) and is_closed(server, group, path[0])
  require every other in listed { other == path[0] or group.has(other) }
  claim if passes(path, listed) { group.has(path[path.size - 1]) }

  if path.size > 1 { path_stays_in(server, listed, group, path[..path.size - 1]) }
}

proof fn found_stay_in(
  server: Map<Text, Card>,
  entry: Str,
  listed: Set<Text>,
  group: Set<Text>,
  far: [(Text, Card)],
) {
  require are_from(server, far)
    and is_under_listed(entry, listed, far)
    and is_closed(server, group, entry)
  require every other in listed { other == entry or group.has(other) }
  claim every found in far { group.has(found.0) }

  if far.size > 0 {
    found_stay_in(server, entry, listed, group, far[..far.size - 1])
  }
}

proof fn near_but_not_far(
  server: Map<Text, Card>,
  entry: Str,
  listed: Set<Text>,
  near: [(Text, Card)],
  far: [(Text, Card)],
  whole: Quotation,
) {
  require are_from(server, near) and are_from(server, far) and is_under_listed(entry, listed, far)
  require has_near(server, entry, listed, near)
  require near.size <= 1 or has_far(server, entry, listed, near, far)
  require every part: Text {
    whole.has_part(part) == (has_id(near, part) and not has_id(far, part))
  }

  claim whole.leaves_out_theirs(server, entry, listed)
  claim whole.has_the_rest(server, entry, listed)

  prove every path: List<Text> {
    if is_path(server, path) and path[0] == entry and passes(path, listed) {
      not whole.has_part(path[path.size - 1])
    }
  } by {
    follows_path(server, listed, near, far, path)
  }

  prove every path: List<Text> {
    every theirs: Set<Text> {
      if is_path(server, path)
          and path[0] == entry
          and is_closed(server, theirs, entry)
          and (every other in listed { other == entry or theirs.has(other) }) {
        whole.has_part(path[path.size - 1]) or theirs.has(path[path.size - 1])
      }
    }
  } by {
    path_stays_in(server, listed, theirs, path)
    found_stay_in(server, entry, listed, theirs, far)
  }
}
