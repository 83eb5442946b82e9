// Uploads each card's highlights: reads the card, plans the changes and saves them.
import error
import ./evidence { Server }
import ./offline { MarkedCard, Markup }
import ./plan { Plan, SetAside }
import ./quotation { Quotation }

pub type Outcome =
  | uploaded(Receipt)
  | missing  // The server has no such card.
  | failed(error.Error)

pub data Receipt { current: Quotation, set_aside: List<SetAside>, words_to_read: Size }

// Returns an outcome for each of the file's cards. One card's failure doesn't stop the others.
pub fn upload_all(server: Server, markup: Markup) -> List<Outcome> {
  markup.cards.map(card => upload_card(server, markup.debater, card) catch e { :failed(e) })
}

fn upload_card(server: Server, debater: Str, marked: MarkedCard) -> Outcome {
  current = quotation.gather(marked.id, id => server.card(id))
  if current.parts.is_empty() { return :missing }

  plan = Plan(debater, marked, current)
  if not plan.changes_nothing() { server.save(debater, plan.changes) }

  words_to_read = plan.words_to_read(debater, current)
  :uploaded(Receipt { current, set_aside: plan.set_aside, words_to_read })
}
