// Works out what to save for one marked card. Nothing here calls the server.
part proofs/plan

import json { Json }
import ./answering { Answer, Answers }
import ./moving { Doubt, Move }
import ./offline { Highlight, MarkedCard, Name }
import ./quotation { Card, Part, Quotation, SavedHighlight }
import ./words { Passage, Span }

// A change to one debater's highlights on one card. `put` replaces any that has the same id.
// There's no way to write a quotation's text, or another debater's name, in here.
pub data Change { card: Text, version: Int, put: List<Highlight>, remove: List<Text> }
pub Change is Json

// The places are spans of the whole quotation.
pub data SetAside { highlight: Highlight, doubt: Doubt, places: List<Span> }

// There's a change for every part, even if it's empty, so that every part's version is checked. An
// edit to one part can make a tie with a place in another. `moved` has a span of the whole
// quotation for each highlight that's saved, by its id, whether it moved by itself or by its
// answer.
pub data Plan {
  changes: List<Change>,
  moved: Map<Text, Span>,
  dropped: List<Name>,
  set_aside: List<SetAside>,
}

// Says that the plan names each part that was read, at the version that was read.
pub spec fn Plan.is_based_on(self, current: Quotation) -> Bool {
  @changes.size == current.parts.size and every index, part in current.parts {
    @changes[index].card == part.id and @changes[index].version == part.card.version
  }
}

pub spec fn Change.names(self, id: Str) -> Bool {
  @remove.has(id) or any highlight in @put { highlight.id == id }
}

// Says that the debater has this highlight on the card once the server has made the change, as
// README.md describes that.
pub spec fn Change.leaves(self, card: Card, debater: Str, id: Str, span: Span) -> Bool {
  (any highlight in @put { highlight.id == id and highlight.span() == span })
    or (not @names(id) and card.has_highlight(debater, id, span))
}

// Says that after the save, each card has its piece of the span under this id, and nothing else.
spec fn Plan.leaves_pieces(self, debater: Str, id: Str, to: Span, current: Quotation) -> Bool {
  @is_based_on(current) and every index, part in current.parts {
    every span: Span {
      @changes[index].leaves(part.card, debater, id, span) == (part.piece_of(to) == span)
    }
  }
}

// Says that what the save leaves of the highlight reads, card by card, as the words that were
// marked.
spec fn Plan.saves(
  self,
  debater: Str,
  old_text: Passage,
  highlight: Highlight,
  current: Quotation,
) -> Bool {
  @moved.get(highlight.id) is some(to)
    and @leaves_pieces(debater, highlight.id, to, current)
    and quotation.words_on_cards(current.parts, to) == old_text.words_under(highlight.span())
}

// Says that the save leaves nothing of the highlight on any part.
spec fn Plan.drops(self, debater: Str, id: Str, current: Quotation) -> Bool {
  @dropped.has(id) and @is_based_on(current) and every index, part in current.parts {
    every span: Span { not @changes[index].leaves(part.card, debater, id, span) }
  }
}

// Says that the highlight is saved or dropped as its answer says, or with no answer, that it's
// saved on the words that were marked.
pub spec fn Plan.settles(
  self,
  debater: Str,
  old_text: Passage,
  highlight: Highlight,
  answer: Answer,
  current: Quotation,
) -> Bool {
  match answer {
    :unanswered => @saves(debater, old_text, highlight, current)
    :drop => @drops(debater, highlight.id, current)
    :quote(quote) => @moved.get(highlight.id) is some(to)
      and @leaves_pieces(debater, highlight.id, to, current)
      and quote.marks(current.passage, to)
  }
}

pub spec fn Plan.sets_aside(self, highlight: Highlight) -> Bool {
  any review in @set_aside { review.highlight == highlight }
}

// Says that each of the entry's highlights is either settled or set aside, and not both.
pub spec fn Plan.accounts_for(
  self,
  debater: Str,
  marked: MarkedCard,
  answers: Answers,
  current: Quotation,
) -> Bool {
  every highlight in marked.highlights {
    @settles(debater, Passage(marked.text), highlight, answers.to(highlight.id), current)
      != @sets_aside(highlight)
  }
}

// Says that the change removes the debater's highlights that are unwanted or have moved off this
// part, and no others. The unwanted ones were erased in the file, or dropped by an answer.
spec fn Change.removes_just(
  self,
  part: Part,
  debater: Str,
  moved: Map<Text, Span>,
  unwanted: [Text],
) -> Bool {
  every id: Text {
    is_own = any saved in part.card.highlights { saved.id == id and saved.debater == debater }
    has_left = moved.get(id) is some(to) and part.piece_of(to) is none
    @remove.has(id) == (is_own and (unwanted.has(id) or has_left))
  }
}

// Says that the change puts only those pieces of the moved highlights that this part lacks, and
// none twice.
spec fn Change.puts_only(self, part: Part, debater: Str, moved: Map<Text, Span>) -> Bool {
  every index, highlight in @put {
    moved.get(highlight.id) is some(to)
      and part.piece_of(to) == highlight.span()
      and not part.card.has_just(debater, highlight.id, highlight.span())
      and every earlier in 0..index { @put[earlier].id != highlight.id }
  }
}

pub fn Plan.new(debater: Str, marked: MarkedCard, answers: Answers, current: Quotation) -> Plan {
  proved require marked.has_distinct_ids()
  claim result.is_based_on(current)
  claim result.accounts_for(debater, marked, answers, current)

  // The highlights that move are the ones that `decide` moves, and go where it says.
  claim decide(marked, answers, current.passage).size == marked.highlights.size
  claim every index, decision in decide(marked, answers, current.passage) {
    result.moved.get(marked.highlights[index].id) == decision.destination()
  }

  claim every id, to in result.moved {
    result.leaves_pieces(debater, id, to, current)
      and any highlight in marked.highlights { highlight.id == id }
  }

  // A highlight is dropped just if the debater said so.
  claim every id: Name {
    result.dropped.has(id)
      == (answers.to(id) is :drop and any highlight in marked.highlights { highlight.id == id })
  }

  // A short highlight is never saved without one of its old neighbors, unless the card was only
  // trimmed, or the debater marked it anew.
  claim every highlight in marked.highlights {
    if result.moved.get(highlight.id) is some(to) and answers.to(highlight.id) is not :quote(_) {
      moving.keeps_context(Passage(marked.text), highlight.span(), current.passage, to)
    }
  }

  claim result.set_aside.size + result.moved.size + result.dropped.size == marked.highlights.size

  claim every index, change in result.changes {
    change.puts_only(current.parts[index], debater, result.moved)
      and change.removes_just(
        current.parts[index],
        debater,
        result.moved,
        marked.erased + result.dropped,
      )
  }

  // Whatever the debater saved earlier is left alone if the file doesn't name it, or it's set
  // aside.
  claim every change in result.changes {
    every id: Text {
      if change.names(id) {
        marked.erased.has(id) or any highlight in marked.highlights {
          highlight.id == id and not result.sets_aside(highlight)
        }
      }
    }
  }

  decisions = decide(marked, answers, current.passage)

  var moved = Map<Text, Span>(), dropped = List<Name>(), set_aside = List<SetAside>()
  for index, highlight in marked.highlights {
    invariant every done in 0..index {
      moved.get(marked.highlights[done].id) == decisions[done].destination()
    }

    invariant every id, _ in moved {
      any done in 0..index { marked.highlights[done].id == id }
    }

    invariant every id: Name {
      dropped.has(id) == any done in 0..index {
        marked.highlights[done].id == id and decisions[done] is :dropped
      }
    }

    invariant every done in 0..index {
      decisions[done] is not :kept(:set_aside(_, _))
        or any review in set_aside { review.highlight == marked.highlights[done] }
    }

    invariant every review in set_aside {
      any done in 0..index {
        review.highlight == marked.highlights[done] and decisions[done] is :kept(:set_aside(_, _))
      }
    }

    invariant set_aside.size + moved.size + dropped.size == index

    match decisions[index] {
      :dropped => dropped.push(highlight.id)
      :kept(:moved(span)) => moved[highlight.id] = span
      :kept(:set_aside(doubt, places)) => set_aside.push(SetAside { highlight, doubt, places })
    }
  }

  unwanted = marked.erased + dropped
  changes = current.parts.map(part => change_for(part, debater, moved, unwanted))
  Plan { changes, moved, dropped, set_aside }
}

// Only the debater's answer drops a highlight.
type Decision = dropped | kept(Move)

spec fn Decision.destination(self) -> Span? {
  if self is :kept(:moved(to)) { to } else { none }
}

// An answer decides what happens to its highlight, even if that could have moved by itself.
fn decide(marked: MarkedCard, answers: Answers, current: Passage) -> List<Decision> {
  claim result.size == marked.highlights.size
  claim every index, highlight in marked.highlights {
    match answers.to(highlight.id) {
      :unanswered => result[index] is :kept(move)
        and moving.keeps_words(Passage(marked.text), highlight.span(), current, move)
        and moving.never_guesses(Passage(marked.text), highlight.span(), current, move)
      :drop => result[index] is :dropped
      :quote(quote) => result[index] is :kept(move) and quote.leads_to(current, move)
    }
  }

  spans = marked.highlights.map(highlight => highlight.span())
  unaided = moving.move_all(Passage(marked.text), spans, current)
  List.filled_by(spans.size, index => match answers.to(marked.highlights[index].id) {
    :unanswered => :kept(unaided[index])
    :drop => :dropped
    :quote(quote) => :kept(quote.find_in(current))
  })
}

// `unwanted` has the ids that were erased in the file, and those that were dropped by an answer.
fn change_for(part: Part, debater: Str, moved: Map<Text, Span>, unwanted: [Text]) -> Change {
  claim result.card == part.id and result.version == part.card.version
  claim result.puts_only(part, debater, moved)
    and result.removes_just(part, debater, moved, unwanted)
  claim every id, to in moved {
    unwanted.has(id) or every span: Span {
      result.leaves(part.card, debater, id, span) == (part.piece_of(to) == span)
    }
  }

  own = part.card.highlights.filter(saved => saved.debater == debater)
  put = moved.filter_map((id, span) => {
    piece = try part.piece_of(span)
    if is_saved(own, id, piece) { return none }
    Highlight { id, start: piece.start, end: piece.end }
  })

  // A highlight comes off a card if it's unwanted, or if its words are now all on other cards.
  remove = own.map(saved => saved.id).filter(id => {
    unwanted.has(id) or (moved.get(id) is some(span) and part.piece_of(span) is none)
  })

  Change { card: part.id, version: part.card.version, put, remove }
}

// A second copy in another place would cover words that the debater didn't mark.
fn is_saved(own: [SavedHighlight], id: Str, piece: Span) -> Bool {
  own.any(saved => saved.id == id) and own.all(saved => saved.id != id or saved.span() == piece)
}

pub fn Plan.changes_nothing(self) -> Bool {
  claim result == every change in @changes { change.put.size == 0 and change.remove.size == 0 }

  @changes.all(change => change.put.is_empty() and change.remove.is_empty())
}
