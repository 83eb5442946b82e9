// Counts the words that the debater will have to read once a plan is saved.
import ./plan { Change, Plan }
import ./quotation { Card, Part, Quotation }
import ./words { Span, Word }

// Says that one of the highlights that the change leaves the debater on the card touches the word.
spec fn leaves_marked(change: Change, card: Card, debater: Str, word: Word) -> Bool {
  any id: Text {
    any span: Span {
      change.leaves(card, debater, id, span) and word.span.overlaps(span)
    }
  }
}

// Says that each part's count is of the words that the debater has highlighted there after the
// save.
pub spec fn are_counts_for(
  plan: Plan,
  debater: Str,
  current: Quotation,
  counts: Map<Text, Size>,
) -> Bool {
  plan.is_based_on(current)
    and counts.size == current.parts.size
    and every index, part in current.parts {
      counts.get(part.id) is some(count)
        and count == part.passage.words.count(
          word => leaves_marked(plan.changes[index], part.card, debater, word)
        )
    }
}

// Counts the words that the debater will have highlighted on each part once the plan is saved,
// including those of earlier highlights that it leaves alone.
pub fn words_to_read(plan: Plan, debater: Str, current: Quotation) -> Map<Text, Size> {
  require plan.changes.size == current.parts.size
  claim if plan.is_based_on(current) and current.has_distinct_parts() {
    are_counts_for(plan, debater, current, result)
  }

  var counts = Map<Text, Size>()
  for index, change in plan.changes {
    invariant if plan.is_based_on(current) and current.has_distinct_parts() {
      counts.size == index
        and (every id, _ in counts {
          any done in 0..index { current.parts[done].id == id }
        })
        and every done in 0..index {
          part = current.parts[done]
          counts.get(part.id) is some(count)
            and count == part.passage.words.count(
              word => leaves_marked(plan.changes[done], part.card, debater, word)
            )
        }
    }

    counts[change.card] = words_on_part(change, debater, current.parts[index])
  }

  counts
}

fn words_on_part(change: Change, debater: Str, part: Part) -> Size {
  claim result == part.passage.words.count(word => leaves_marked(change, part.card, debater, word))

  gone = Set.of(change.remove + change.put.map(highlight => highlight.id))
  kept = part.card.highlights.filter(saved => saved.debater == debater and not gone.has(saved.id))
  spans = kept.map(saved => saved.span()) + change.put.map(highlight => highlight.span())
  prove every id: Text { gone.has(id) == change.names(id) }

  prove every word in part.passage.words {
    spans.any(span => word.span.overlaps(span)) == leaves_marked(change, part.card, debater, word)
  }

  part.passage.count_covered(spans)
}
