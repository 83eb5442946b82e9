// Shows that uploading an entry again sends no save.
part of plan

// Says that `later` has the same text and splits as `earlier`, and that the entry's highlights are
// as the plan left them. Anything else may have changed, such as versions and other highlights.
spec fn Plan.was_saved(
  self,
  debater: Str,
  marked: MarkedCard,
  earlier: Quotation,
  later: Quotation,
) -> Bool {
  @is_based_on(earlier)
    and later.passage == earlier.passage
    and later.parts.size == earlier.parts.size
    and every index, part in later.parts {
      part.span == earlier.parts[index].span and every id: Text {
        if marked.names(id) {
          every span: Span {
            part.card.has_highlight(debater, id, span)
              == @changes[index].leaves(earlier.parts[index].card, debater, id, span)
          }
        }
      }
    }
}

// Once a plan is saved, the same entry and answers leave nothing more to send.
pub proof fn second_plan_is_empty(
  debater: Str,
  marked: MarkedCard,
  answers: Answers,
  earlier: Quotation,
  later: Quotation,
) {
  require marked.has_distinct_ids()
  claim if Plan(debater, marked, answers, earlier) returns first
      and Plan(debater, marked, answers, later) returns second {
    if first.was_saved(debater, marked, earlier, later) { second.changes_nothing() }
  }

  if Plan(debater, marked, answers, earlier) returns first
      and Plan(debater, marked, answers, later) returns second
      and first.was_saved(debater, marked, earlier, later) {
    // The text is the same, so each highlight goes where it went before.
    prove every highlight in marked.highlights {
      first.moved.get(highlight.id) == second.moved.get(highlight.id)
    }

    prove every index, change in second.changes { change.put.size == 0 } by {
      if change.put.first() is some(put) {
        prove first.moved.get(put.id) == second.moved.get(put.id)
        prove marked.names(put.id)
        prove every span: Span {
          later.parts[index].card.has_highlight(debater, put.id, span) == (span == put.span())
        }

        prove every saved in later.parts[index].card.highlights {
          later.parts[index].card.has_highlight(saved.debater, saved.id, saved.span())
        }

        prove later.parts[index].card.has_just(debater, put.id, put.span())
      }
    }

    prove every index, change in second.changes { change.remove.size == 0 } by {
      if change.remove.first() is some(id) {
        prove change.remove.has(id)
        prove first.changes[index].removes_just(
          earlier.parts[index],
          debater,
          first.moved,
          marked.erased + first.dropped,
        )
        prove first.moved.get(id) == second.moved.get(id)
        prove (marked.erased + first.dropped).any(each => each == id)
          == (marked.erased + second.dropped).any(each => each == id)

        prove every span: Span { not later.parts[index].card.has_highlight(debater, id, span) }
        prove every saved in later.parts[index].card.highlights {
          later.parts[index].card.has_highlight(saved.debater, saved.id, saved.span())
        }
      }
    }
  }
}
