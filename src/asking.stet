// Adds a question to the answers file for each highlight that was set aside.
import io
import printf
import ./answering { Answers }
import ./offline { MarkedCard }
import ./plan { SetAside }
import ./report
import ./selection { Selection }
import ./upload { Outcome }

// `answers` are those that were read before the upload. `outcomes` has one for each of the selected
// cards.
pub fn ask(path: Path, selected: Selection, answers: Answers, outcomes: [Outcome]) {
  require outcomes.size == selected.cards.size

  // Opening the file would create it.
  if question_lines(selected, outcomes, answers.ids()).is_empty() { return }

  // The debater or another run may have added a line during the upload, and a second line for its
  // id would be a mistake. So the file is read again, while other runs wait.
  var appender = io.open_appender(path)
  contents = appender.file.read_all()
  known = answering.ids_in(contents.utf8_lossy(), selected.markup)
  lines = question_lines(selected, outcomes, known)
  if lines.is_empty() { return }

  line_break = if contents.is_empty() or contents.ends_with("\n") { "" } else { "\n" }
  appender.add(line_break + lines.join("\n") + "\n")
  appender.sync()
}

// `known` has the ids that already have a line.
fn question_lines(selected: Selection, outcomes: [Outcome], known: Set<Text>) -> List<Text> {
  require outcomes.size == selected.cards.size

  var lines = List<Text>()
  for index, card in selected.cards { lines.append(entry_lines(card, outcomes[index], known)) }
  lines
}

fn entry_lines(card: MarkedCard, outcome: Outcome, known: Set<Text>) -> List<Text> {
  // There's a question for each highlight that's set aside and has no line, and the rest are
  // comments.
  claim if outcome is :uploaded(receipt) {
    (every review in receipt.plan.set_aside {
      known.has(review.highlight.id) or result.has(question(review))
    })
      and every line in result {
        line.starts_with("#") or any review in receipt.plan.set_aside {
          not known.has(review.highlight.id) and line == question(review)
        }
      }
  } else {
    result.is_empty()
  }

  :uploaded(receipt) = outcome else return []
  reviews = receipt.plan.set_aside.filter(review => not known.has(review.highlight.id))
  if reviews.is_empty() { return [] }

  chars = card.text.char_list()
  var lines: List<Text> = [
    comment(" {card.id} now: {report.one_line(receipt.current.passage.chars)}"),
  ]
  for review in reviews {
    shown = report.review_lines(card.id, chars, review, receipt.current)
    lines.append(shown.map(line => comment("  {line}")))
    lines.push(question(review))
  }

  lines
}

fn question(review: SetAside) -> Text { "{answering.label(review.highlight.id)}: ?" }

// A line break in an id would end the comment early, and what followed could be read as an answer.
fn comment(text: Str) -> Text { "#{printf.replace_control_chars(text)}" }
