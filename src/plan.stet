// Works out what to save for one marked card. Nothing here calls the server.
import json { Json }
import ./moving { Doubt, Move }
import ./offline { Highlight, MarkedCard }
import ./quotation { Part, Quotation }
import ./words { Passage, Span }

// A change to one debater's highlights on one card. `put` replaces any that has the same id.
// There's no way to write a quotation's text, or another debater's name, in here.
pub data Change { card: Text, version: Int, put: List<Highlight>, remove: List<Text> }
pub Change is Json

// The places are spans of the whole quotation.
pub data SetAside { highlight: Highlight, doubt: Doubt, places: List<Span> }

// There's a change for every part, even if it's empty, so that every part's version is checked. An
// edit to one part can make a tie with a place in another.
pub data Plan { changes: List<Change>, set_aside: List<SetAside> }

// Says that the plan names each part that was read, at the version that was read.
pub spec fn Plan.is_based_on(self, current: Quotation) -> Bool {
  @changes.size == current.parts.size and every index, part in current.parts {
    @changes[index].card == part.id and @changes[index].version == part.card.version
  }
}

spec fn removes_only_own(change: Change, debater: Str, part: Part) -> Bool {
  every id in change.remove {
    any saved in part.card.highlights { saved.id == id and saved.debater == debater }
  }
}

pub fn Plan.new(debater: Str, marked: MarkedCard, current: Quotation) -> Plan {
  claim result.is_based_on(current)
  claim every index, change in result.changes {
    removes_only_own(change, debater, current.parts[index])
  }

  spans = marked.highlights.map(highlight => highlight.span())
  moves = moving.move_all(Passage(marked.text), spans, current.passage)

  var moved = Map<Text, Span>(), set_aside = List<SetAside>()
  for index, highlight in marked.highlights {
    match moves[index] {
      :moved(span) => moved[highlight.id] = span
      :set_aside(doubt, places) => set_aside.push(SetAside { highlight, doubt, places })
    }
  }

  changes = current.parts.map(part => change_for(part, debater, moved, marked.erased))
  Plan { changes, set_aside }
}

fn change_for(part: Part, debater: Str, moved: Map<Text, Span>, erased: [Text]) -> Change {
  claim result.card == part.id and result.version == part.card.version
  claim removes_only_own(result, debater, part)

  own = part.card.highlights.filter(saved => saved.debater == debater)
  put = moved.filter_map((id, span) => {
    piece = try part.piece_of(span)
    if own.any(saved => saved.id == id and saved.span() == piece) { return none }
    Highlight { id, start: piece.start, end: piece.end }
  })

  // A highlight comes off a card if it was erased, or if its words are now all on other cards.
  remove = own.map(saved => saved.id).filter(id => {
    erased.has(id) or (moved.get(id) is some(span) and part.piece_of(span) is none)
  })

  Change { card: part.id, version: part.card.version, put, remove }
}

pub fn Plan.changes_nothing(self) -> Bool {
  @changes.all(change => change.put.is_empty() and change.remove.is_empty())
}

// Counts the words that the debater will have highlighted on each part once the plan is saved,
// including those of earlier highlights that it leaves alone.
pub fn Plan.words_to_read(self, debater: Str, current: Quotation) -> Map<Text, Size> {
  require @changes.size == current.parts.size

  var counts = Map<Text, Size>()
  for index, change in @changes {
    part = current.parts[index]
    gone = Set.of(change.remove + change.put.map(highlight => highlight.id))
    kept = part.card.highlights.filter(saved => saved.debater == debater and not gone.has(saved.id))
    spans = kept.map(saved => saved.span()) + change.put.map(highlight => highlight.span())
    counts[change.card] = part.passage.count_covered(spans)
  }

  counts
}
