// Uploads each card's highlights: reads the card, plans the changes and saves them.
import error
import tasks
import ./answering { Answers }
import ./counting
import ./evidence { Server }
import ./offline { MarkedCard }
import ./plan { Plan }
import ./quotation { Card, Quotation }
import ./selection { Selection }

pub type Outcome =
  | uploaded(Receipt)
  | not_found  // The first read got a 404, so the card is gone or the address is wrong.
  | gone       // The read got a 410, or the card was deleted during the upload.
  | failed(Failure)
  | not_tried

// If every card got a 404, the server's address is probably wrong, so each counts as failed.
// Otherwise a card that wasn't found is gone.
pub fn blames_address(outcomes: [Outcome]) -> Bool {
  not outcomes.is_empty() and outcomes.all(outcome => outcome is :not_found)
}

// `words_to_read` has a count for each part, by its id.
pub data Receipt { current: Quotation, plan: Plan, words_to_read: Map<Text, Size> }

// Says that the receipt is for a reading of this entry's card, that its plan settles or sets aside
// each highlight, and that the server accepted the plan or already had all of it.
pub spec fn Receipt.is_true_of(self, debater: Str, marked: MarkedCard, answers: Answers) -> Bool {
  (any quotation.gather(id, _, _) returned reading { id == marked.id and reading == @current })
    and @plan.accounts_for(debater, marked, answers, @current)
    and counting.are_counts_for(@plan, debater, @current, @words_to_read)
    and (@plan.changes_nothing()
      or any Server.save(_, name, changes) returned _ {
        name == debater and changes == @plan.changes
      })
}

// `is_in_doubt` means that a save was sent and never confirmed, so it may have been made.
pub data Failure { error: error.Error, is_in_doubt: Bool }

const max_saves = 5
const pause_between_saves: Duration = 500ms

// On a tournament's dead network, waiting for every card to time out could take hours. It takes
// several cards to stop the upload, so that one slow card can't block the rest for good.
const max_silent_cards = 3

// Says that each read of a card so far got a reply, and that it was a 404.
pub spec fn all_reads_got_404() -> Bool {
  Server.card never failed and every Server.card(_, _) returned reply { reply is :not_found }
}

// Returns an outcome for each of the selected cards.
pub fn upload_all(server: Server, selected: Selection, answers: Answers) -> List<Outcome> {
  claim result.size == selected.cards.size
  claim every index, outcome in result {
    if outcome is :uploaded(receipt) {
      receipt.is_true_of(selected.markup.debater, selected.cards[index], answers)
    }
  }

  // The address is blamed just if there are cards, and the server gave only 404s.
  claim blames_address(result) == (not result.is_empty() and all_reads_got_404())
  claim if result.is_empty() { Server.card never called }

  // Each save is the plan for a selected entry.
  claim before Server.save(_, _, changes) {
    last Plan.new(_, entry, _, _) returned planned
      and planned.changes == changes
      and selected.cards.has(entry)
  }

  // Uploading one entry never saves anything on another entry's card.
  claim before Server.save(_, _, changes) {
    last Plan.new(_, entry, _, _) returned _ and every change in changes {
      change.card == entry.id or not selected.markup.cards.any(other => other.id == change.card)
    }
  }

  // Each card is read as an entry of this file, so the cards that stand by themselves are its
  // entries, whether or not they're selected.
  claim before quotation.gather(_, others, _) {
    every id: Text {
      others.has(id) == any card in selected.markup.cards { card.id == id }
    }
  }

  listed = Set<Text>.of(selected.markup.cards.map(card => card.id))
  var outcomes = List<Outcome>()
  for done, card in selected.cards {
    invariant outcomes.size == done
    invariant every index, outcome in outcomes {
      if outcome is :uploaded(receipt) {
        receipt.is_true_of(selected.markup.debater, selected.cards[index], answers)
      }
    }

    invariant outcomes.all(outcome => outcome is :not_found) == all_reads_got_404()

    has_stopped = outcomes.last_items(max_silent_cards).count(met_silence) == max_silent_cards
    outcomes.push(
      if has_stopped {
        :not_tried
      } else {
        upload_card(server, selected.markup.debater, card, answers, listed)
      }
    )
  }

  outcomes
}

// A card whose last save got a web page counts too. So does one that wasn't tried, so that an
// upload that has stopped doesn't start again.
fn met_silence(outcome: Outcome) -> Bool {
  match outcome {
    :uploaded(_) | :not_found | :gone => false
    :failed(failure) => evidence.was_silent(failure.error)
    :not_tried => true
  }
}

// Each try starts from a new reading of the card, and aligns it with the offline text again. That
// deals with a teammate's edit, and with a lost reply too, since a save that did get through leaves
// nothing to change.
fn upload_card(
  server: Server,
  debater: Str,
  marked: MarkedCard,
  answers: Answers,
  listed: Set<Text>,
) -> Outcome {
  proved require marked.has_distinct_ids()

  claim if result is :uploaded(receipt) { receipt.is_true_of(debater, marked, answers) }
  claim (result is :not_found) == all_reads_got_404()

  // The debater is only told that nothing was uploaded if no save can have got through.
  claim if result is :failed(failure) and not failure.is_in_doubt {
    Server.save never returned _ and every Server.save(_, _, _) failed e { e.had_no_effect() }
  }

  // Only the latest plan is saved, and only in this debater's name.
  claim before Server.save(_, name, changes) {
    name == debater and last Plan.new(_, _, _, _) returned planned and planned.changes == changes
  }

  // That plan was made from this entry, these answers and the latest reading of its card.
  claim before Server.save(_, _, _) {
    last Plan.new(name, entry, given, current) returned _
      and name == debater
      and entry == marked
      and identical(given, answers)
      and last quotation.gather(id, others, _) returned reading
      and id == marked.id
      and identical(others, listed)
      and reading == current
  }

  // A plan that changes nothing isn't sent.
  claim before Server.save(_, _, changes) {
    any change in changes { change.put.size > 0 or change.remove.size > 0 }
  }

  // Each save has a reading of its own, so a refused one is never just sent again.
  claim before Server.save(_, _, _) { Server.save.calls.size < quotation.gather.calls.size }

  var saves = 0, is_in_doubt = false
  loop {
    // A card that has had a save was there when it was first read.
    invariant (saves == 0) == all_reads_got_404()

    current = {
      // The entry's own card is read first, since `gather` would take a missing one for trimmed
      // words, and can't tell a 404 from a 410.
      reply = server.card(marked.id)
      card = reply.card()
        else return if saves == 0 and reply is :not_found { :not_found } else { :gone }
      read_other_parts(server, marked.id, card, listed)
    } catch e {
      return :failed(Failure { error: e, is_in_doubt })
    }

    plan = Plan(debater, marked, answers, current)
    if not plan.changes_nothing() {
      saves += 1
      server.save(debater, plan.changes) catch e {
        is_in_doubt = is_in_doubt or not e.had_no_effect()
        if saves == max_saves or not evidence.is_worth_retrying(e) {
          return :failed(Failure { error: e, is_in_doubt })
        }

        pause(max(pause_between_saves * saves, e.wait()))
        continue
      }
    }

    words_to_read = counting.words_to_read(plan, debater, current)
    return :uploaded(Receipt { current, plan, words_to_read })
  }
}

// Returns the whole quotation of an entry whose card was just read. `gather` asks for that card
// too, and is given the one in hand, so that the server isn't asked twice.
fn read_other_parts(server: Server, entry: Str, card: Card, listed: Set<Text>) -> Quotation {
  quotation.gather(entry, listed, id => if id == entry { card } else { server.card(id).card() })
}

fn pause(length: Duration) {
  // Whatever the server asks for, the debater never waits more than a minute for the next try.
  proved require length <= 1m

  _ = tasks.sleep(length)
}
