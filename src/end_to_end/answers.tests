// What the command does with the debater's answers.
import server/scenarios {
  Behavior, CommandResult, Peers, checkpoint, read_file, run_command, set_peer_behavior, write_file,
}
import ./fake_server { Evidence, Mark, StoredCard, saved_on }
import ./helpers {
  answer_and_upload, entry, short_report, speech, upload_with_answers, write_entries,
}
import ./samples { edited_text, three_highlights, with_edited_card, with_server }

with scenarios
with Peers = Evidence()

test "a dropped highlight comes off the card, and a second upload sends no save" {
  with_edited_card(() => {
    bens = Mark { id: "h1", debater: "ben", start: 0, end: 9 }
    Peers.store("c", StoredCard { text: edited_text, highlights: [bens] })
    Peers.mark("c", "h1", 0, 9)
    run = answer_and_upload("h1: drop\nh2: drop\nh3: Rich states [act now]\n")
    expect run
      == short_report("Saved 1 of 3 highlights, and dropped 2.", "0:02 for 2 words (offline 0:07)")
    expect Peers.cards["c"].highlights
      == [bens, Mark { id: "h3", debater: "ana", start: 60, end: 67 }]

    since = checkpoint()
    expect upload_with_answers() == run and since.outgoing_calls("POST").is_empty()
  })
}

test "a dropped highlight is uploaded once its answer is taken out" {
  with_server(() => {
    Peers.store("c", StoredCard { text: "Seas rise fast." })
    write_entries([entry("c", "[Seas rise] fast.", ["h1"])], [speech("1AC", ["c"])])
    since = checkpoint()
    expect answer_and_upload("h1: drop\n")
      == short_report("Saved 0 of 1 highlight, and dropped 1.", "0:00 for 0 words (offline 0:02)")
    expect since.outgoing_calls("POST").is_empty()

    expect answer_and_upload("")
      == short_report("Saved 1 of 1 highlight.", "0:02 for 2 words (offline 0:02)")
    expect saved_on("c") == ["h1 0-9"]
  })
}

test "a highlight is set aside if its quote doesn't fit once, even if it could have moved" {
  with_edited_card(() => {
    since = checkpoint()
    expect answer_and_upload("h1: [Seas fall]\nh3: states [act now]") == CommandResult {
      exit_code: 1,
      stdout: """
        Saved 0 of 3 highlights.

        Reading time at 60 words a minute
          1AC: 0:00 for 0 words (offline 0:07), with 3 highlights still to place

        Needs attention
          c, highlight h1: its answer isn't in the card
            offline: [Seas rise] fast. Wheat yields will…
          c, highlight h2: its words were cut or changed
            offline: Seas rise fast. Wheat [yields will collapse] soon. Leaders must act …
          c, highlight h3: its answer fits more than one place
            offline: …apse soon. Leaders must [act now].
            c at 60: …lapse soon. Rich states [act now]; poor states act now.
            c at 81: …es act now; poor states [act now].

        """,
    }

    expect since.outgoing_calls("POST").is_empty()
  })
}

test "a quote moves a highlight that's already saved, but one that doesn't fit leaves it there" {
  with_edited_card(() => {
    Peers.mark("c", "h1", 0, 9)
    expect answer_and_upload("h1: [Seas fall]").exit_code == 1 and saved_on("c") == ["h1 0-9"]
    expect answer_and_upload("h1: [poor]").exit_code == 1 and saved_on("c") == ["h1 69-73"]
  })
}

const answers_across_split = "h1: [Sea]s rise\nh2: Wheat [yields may collapse]\nh3: drop\n"

fn split_edited_card() {
  Peers.store("c", StoredCard { text: "Seas rise fast. Wheat yields may", split_into: ["d"] })
  Peers.store("d", StoredCard { text: "collapse soon." })
}

test "a quote can cross a split, and a drop reaches every part" {
  with_edited_card(() => {
    split_edited_card()
    if each(false, true) { Peers.mark("d", "h3", 9, 13) }
    expect answer_and_upload(answers_across_split)
      == short_report("Saved 2 of 3 highlights, and dropped 1.", "0:04 for 4 words (offline 0:07)")
    expect saved_on("c") == ["h1 0-3", "h2 22-32"] and saved_on("d") == ["h2 0-8"]
  })
}

test "an answer doesn't reach another entry's card" {
  with_edited_card(() => {
    split_edited_card()
    write_entries([three_highlights(), entry("d", "collapse soon.")], [speech("1AC", ["c"])])
    has_piece = each(false, true)
    if has_piece { Peers.mark("d", "h3", 9, 13) }
    run = answer_and_upload(answers_across_split)
    expect run.exit_code == 1
    expect run.stdout.contains("c, highlight h2: its answer isn't in the card\n")
    expect saved_on("c") == ["h1 0-3"] and saved_on("d").size == if has_piece { 1 } else { 0 }
  })
}

test "a save that's tried again looks for the quote again" {
  with_edited_card(() => {
    Peers.race("c", "Update: {edited_text}")
    expect answer_and_upload("h2: drop\nh3: Rich states [act now]\n").exit_code == 0
    expect saved_on("c") == ["h1 8-17", "h3 68-75"]
  })
}

test "a quote is set aside if a teammate's edit gives it a second place just before the save" {
  with_edited_card(() => {
    Peers.race("c", "{edited_text} Rich states act now.")
    run = answer_and_upload("h2: drop\nh3: Rich states [act now]\n")
    expect run.exit_code == 1 and saved_on("c") == ["h1 0-9"]
    expect run.stdout.contains("c, highlight h3: its answer fits more than one place\n")
  })
}

test "a bad line in the answers is refused by its number, before any call" {
  line = each(
    "h9: drop",
    "h1: ?",
    "h2: yields may collapse",
    "h2: [yields] may [collapse]",
    "h2: soon[.] Rich",
    "h2",
  )
  with_edited_card(() => {
    since = checkpoint()
    run = answer_and_upload("h1: drop\n{line}\n")
    expect run.exit_code == 2 and run.stdout.is_empty()
    expect run.stderr.starts_with("can't read the answers: line 2: ")
    expect since.outgoing_calls("GET").is_empty() and since.outgoing_calls("POST").is_empty()
    expect read_file("answers.txt") == "h1: drop\n{line}\n"
  })
}

test "answers that can't be read are refused before any call" {
  with_edited_card(() => {
    write_file("latin1.txt", concat(["# caf", [0xe9]]))
    write_file("folder/inside.txt", "")
    since = checkpoint()
    run = run_command("ana.json --answers {each("latin1.txt", "folder", "ana.json")}")
    expect run.exit_code == 2 and run.stderr.starts_with("can't read the answers: ")
    expect since.outgoing_calls("GET").is_empty()
  })
}

test "nothing is dropped or asked on a card that's gone, or whose upload fails" {
  (path, status, exit_code) =
    each(("/highlights", 403, 3), ("/cards/c", 410, 1), ("/cards/c", 404, 3))
  with_edited_card(() => {
    set_peer_behavior("evidence", Behavior { path, response: :status(status) })
    run = answer_and_upload("h2: drop\n")
    expect run.exit_code == exit_code and run.stdout.starts_with("Saved 0 of 3 highlights.\n")
    expect run == run_command("ana.json") and read_file("answers.txt") == "h2: drop\n"
  })
}
