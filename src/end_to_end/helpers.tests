// Helpers that write Ana's files, run the command and look at what it did.
import json
import server/scenarios { CommandResult, Peers, read_file, run_command, write_file }
import ../offline { Highlight, MarkedCard, Markup, Name, Speech }
import ./fake_server { Evidence, StoredCard }

with scenarios
with Peers = Evidence()

// ## The offline file

// Each pair of brackets in the text is a highlight, which takes the next of the ids.
pub fn entry(id: Str, bracketed: Str, ids: [Str] = []) -> MarkedCard {
  var text = "", start: Size = 0, highlights = List<Highlight>()
  for char in bracketed.chars {
    match char {
      '[' => start = text.char_count()
      ']' => highlights.push(Highlight { id: ids[highlights.size], start, end: text.char_count() })
      else => text.push_char(char)
    }
  }

  MarkedCard { id, text, highlights }
}

pub fn speech(name: Str, cards: [Name]) -> Speech { Speech { name, cards } }

// Replaces Ana's offline file. She reads a word a second.
pub fn write_entries(cards: [MarkedCard], speeches: [Speech] = []) {
  markup = Markup { debater: "ana", words_per_minute: 60, cards, speeches }
  write_file("ana.json", json.encode(markup))
}

// ## Running the command

pub fn upload_entries(
  cards: [MarkedCard],
  speeches: [Speech] = [],
  options: Str = "",
) -> CommandResult {
  write_entries(cards, speeches)
  run_command("ana.json {options}")
}

// Uploads the highlight h1 on the card c, which is all of the 1AC.
pub fn upload_to_edited(bracketed: Str, take now: StoredCard) -> CommandResult {
  Peers.store("c", now)
  upload_entries([entry("c", bracketed, ["h1"])], [speech("1AC", ["c"])])
}

pub fn upload_unedited() -> CommandResult {
  upload_to_edited("[Seas rise] fast.", StoredCard { text: "Seas rise fast." })
}

pub fn upload_with_answers() -> CommandResult { run_command("ana.json --answers answers.txt") }

pub fn answer_and_upload(answers: Str) -> CommandResult {
  write_file("answers.txt", answers)
  upload_with_answers()
}

// ## Looking at what it did

// A run that exits with 0, and whose only speech is the 1AC.
pub fn short_report(first_line: Str, time: Str) -> CommandResult {
  CommandResult { stdout: "{first_line}\n\nReading time at 60 words a minute\n  1AC: {time}\n" }
}

pub fn answers_file() -> Text { read_file("answers.txt") else panic("no answers file") }

pub fn paths_called(since: scenarios.Checkpoint) -> List<Text> {
  since.outgoing_calls("").map(call => "{call.text.words().list()[1]}")
}
