// upload-highlights FILE [--answers PATH] [--speech NAME]
//
// EVIDENCE_URL says where the team's server is, and EVIDENCE_TOKEN is the debater's token.
import cli
import io
import ./answering { Answers }
import ./asking
import ./evidence { Server }
import ./offline
import ./report
import ./selection { Selection }
import ./upload { Outcome }
import ./words { Passage }

// The server is only asked for cards, and to save highlights.
claim never uses network except [Server.card, Server.save]
claim never uses Server.save except [upload.upload_all]

// A file is only ever read, or added to at its end.
claim never uses files except [files.read, io.open_appender, io.Appender.add, io.Appender.sync]
claim never uses io.open_appender except [asking.ask]

// Uploads a debater's offline highlights to the server at EVIDENCE_URL, signed in by
// EVIDENCE_TOKEN.
data Options {
  file: cli.File,  // the cards as they were marked offline, in JSON
  // a text file for questions about highlights that are set aside, and your answers
  answers: cli.File?,
  speech: cli.AnyText?,  // upload only the cards of the speech with this name
}

Options is cli.Cli {
  file as "FILE", answers as "--answers PATH", speech as "--speech NAME"
}

const all_settled: u8 = 0
const needs_attention: u8 = 1
const could_not_start: u8 = 2
const upload_incomplete: u8 = 3

fn exit_code(outcomes: [Outcome]) -> u8 {
  if upload.blames_address(outcomes) { return upload_incomplete }
  outcomes.map(card_exit_code).max() else all_settled
}

fn card_exit_code(outcome: Outcome) -> u8 {
  match outcome {
    :uploaded(receipt) => if receipt.plan.set_aside.is_empty() {
      all_settled
    } else {
      needs_attention
    }
    :not_found | :gone => needs_attention
    :failed(_) | :not_tried => upload_incomplete
  }
}

// Says that each selected card's highlights are on the server, on the words that were marked or
// quoted, or else were dropped by their answers.
spec fn are_all_settled(selected: Selection, answers: Answers, outcomes: [Outcome]) -> Bool {
  outcomes.size == selected.cards.size and every index, card in selected.cards {
    outcomes[index] is :uploaded(receipt)
      and receipt.is_true_of(selected.markup.debater, card, answers)
      and every highlight in card.highlights {
        receipt.plan.settles(
          selected.markup.debater,
          Passage(card.text),
          highlight,
          answers.to(highlight.id),
          receipt.current,
        )
      }
  }
}

pub fn main() -> u8 {
  // Apart from --help, the command only exits with 0 if every selected highlight is saved or
  // dropped.
  claim if result == 0 {
    cli.read failed _ or any answering.read(_, _) returned answers {
      any upload.upload_all(_, selected, _) returned outcomes {
        are_all_settled(selected, answers, outcomes)
      }
    }
  }

  // A failed upload exits with 3, whatever else needs attention, and 2 means that nothing was sent.
  claim every upload.upload_all(_, _, _) returned outcomes {
    result != 2
      and (not upload.blames_address(outcomes) or result == 3)
      and every outcome in outcomes { outcome is :uploaded(_) | :not_found | :gone or result == 3 }
  }

  // What's uploaded is the whole file, or else the speech that the command line names.
  claim before upload.upload_all(_, uploaded, _) {
    last cli.read<Options> returned options
      and last offline.parse(_) returned markup
      and uploaded.is_of(markup, options.speech?.text())
  }

  // If the command line is refused, as it is for a repeated option, nothing is sent or written.
  claim if cli.read failed _ {
    Server.card never called and Server.save never called and io.open_appender never called
  }

  // If the speech's name is mistyped, nothing is sent or written.
  claim if last cli.read<Options> returned options
      and options.speech is some(name)
      and last offline.parse(_) returned markup
      and markup.speeches.count(speech => speech.name == name.text()) != 1 {
    result == 2
      and Server.card never called
      and Server.save never called
      and io.open_appender never called
  }

  // The upload follows the answers that were read, so nothing is sent if they can't be.
  claim before upload.upload_all(_, uploaded, followed) {
    last answering.read(_, markup) returned answers
      and markup == uploaded.markup
      and identical(answers, followed)
  }

  // If the questions can't be written, the exit code is 3.
  claim if asking.ask failed _ { result == 3 }

  // If the server had none of the cards that it was asked for, the upload has failed.
  claim if Server.card called and upload.all_reads_got_404() { result == 3 }

  // After an upload, it only exits with 0 or 1 once the report on that upload has been printed.
  claim after upload.upload_all(_, uploaded, _) returned outcomes {
    result == 3 or any report.write(selected, reported) returned text {
      selected == uploaded and identical(reported, outcomes) and io.write_stdout(text) returned _
    }
  }

  options = cli.read<Options>("upload-highlights", reject_repeats: true) catch e {
    return cli.report(e)
  }

  markup = offline.parse(io.read(options.file.path())) catch e {
    return io.report(could_not_start, "can't read the highlights: {e}")
  }

  selected = Selection(markup, options.speech?.text()) catch e {
    return io.report(could_not_start, "{e}")
  }

  answers_path = options.answers?.path()
  answers = answering.read(answers_path, markup) catch e {
    return io.report(could_not_start, "can't read the answers: {e}")
  }

  server = Server.from_settings() catch e { return io.report(could_not_start, "{e}") }

  outcomes = upload.upload_all(server, selected, answers)
  var code = exit_code(outcomes)
  if answers_path is some(path) {
    asking.ask(path, selected, answers, outcomes) catch e {
      code = io.report(upload_incomplete, "can't add the questions: {e}")
    }
  }

  io.write_stdout(report.write(selected, outcomes)) catch e {
    return io.report(upload_incomplete, "the report was lost, so upload again to see it: {e}")
  }

  code
}
