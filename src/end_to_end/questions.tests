// The questions that the command adds to the answers file.
import tasks
import server/scenarios {
  Behavior, Peers, checkpoint, main_host, read_file, run_command, set_peer_behavior, write_file,
}
import ./fake_server { Evidence, StoredCard, saved_on }
import ./helpers {
  answer_and_upload, answers_file, entry, short_report, speech, upload_with_answers, write_entries,
}
import ./samples { edited_text, three_highlights, with_edited_card, with_halves, with_server }

with scenarios
with Peers = Evidence()

const now_line = "# c now: {edited_text}\n"

const h2_question = """
  #  c, highlight h2: its words were cut or changed
  #    offline: Seas rise fast. Wheat [yields will collapse] soon. Leaders must act …
  h2: ?

  """

const h3_question = """
  #  c, highlight h3: more than one place fits equally well
  #    offline: …apse soon. Leaders must [act now].
  #    c at 60: …lapse soon. Rich states [act now]; poor states act now.
  #    c at 81: …es act now; poor states [act now].
  h3: ?

  """

const both_questions = now_line + h2_question + h3_question

test "each highlight that's set aside is asked about once, and saved once it's answered" {
  with_edited_card(() => {
    first = upload_with_answers()
    expect first.exit_code == 1 and saved_on("c") == ["h1 0-9"]
    expect answers_file() == both_questions

    since = checkpoint()
    expect upload_with_answers() == first and run_command("ana.json") == first
    expect since.outgoing_calls("POST").is_empty() and answers_file() == both_questions

    answered = both_questions
      .replace("h2: ?", "h2: [yields may collapse]")
      .replace("h3: ?", "h3: …es act now; poor states [act now].")
    expect answer_and_upload(answered)
      == short_report("Saved 3 of 3 highlights.", "0:07 for 7 words (offline 0:07)")
    expect saved_on("c") == ["h1 0-9", "h2 22-41", "h3 81-88"] and answers_file() == answered
  })
}

test "questions go after what's in the file, on a line of their own" {
  (ending, added) = each(("", "\n"), ("\n", ""), ("\r\n", ""), ("\n# to do", "\n"))
  with_edited_card(() => {
    answers = "h1: [Seas fall]\nh3: states [act now]{ending}"
    expect answer_and_upload(answers).exit_code == 1
    expect answers_file() == answers + added + now_line + h2_question
  })
}

test "the file is left as it is if there's nothing new to ask" {
  with_edited_card(() => {
    expect answer_and_upload("h2: ?\nh3: ?").exit_code == 1 and answers_file() == "h2: ?\nh3: ?"
  })
}

test "no file is created without a question" {
  with_edited_card(() => {
    is_refused = each(false, true)
    if is_refused {
      set_peer_behavior("evidence", Behavior { path: "/highlights", response: :status(403) })
    } else {
      Peers.store("c", StoredCard { text: three_highlights().text })
    }

    expect upload_with_answers().exit_code == if is_refused { 3 } else { 0 }
    expect read_file("answers.txt") is none
  })
}

test "each entry with a question shows all its parts on one line, even if another entry failed" {
  with_halves(() => {
    Peers.store("c", StoredCard { text: "Ice\r\nmelts\u{1b}[2J" })
    set_peer_behavior("evidence", Behavior { path: "/cards/d", response: :status(403) })
    cards = [
      entry("seas", "[Tides]", ["h2"]),
      entry("d", "[Heat]", ["h3"]),
      entry("c", "[Snow]", ["h1"]),
    ]
    write_entries(cards, [speech("1AC", ["seas"])])
    expect upload_with_answers().exit_code == 3
    expect answers_file() == """
      # seas now: The seas will rise. Crops will fail within a decade.
      #  seas, highlight h2: its words were cut or changed
      #    offline: [Tides]
      h2: ?
      # c now: Ice  melts\u{fffd}[2J
      #  c, highlight h1: its words were cut or changed
      #    offline: [Snow]
      h1: ?

      """
  })
}

test "whatever an id or a card holds, its question can be read back and answered" {
  odd = each(
    "#1",
    "a: b",
    " a ",
    "a\nh1: drop\n",
    "a\r",
    "\"",
    "\u{feff}a",
    "a\u{2028}",
    "h1: [Seas]",
  )
  with_server(() => {
    Peers.store(odd, StoredCard { text: "Seas rise fast.\nh1: drop\n{odd}" })
    write_entries([entry(odd, "[Seas rise] fast. [Tides]", ["h1", odd])], [speech("1AC", [odd])])
    first = upload_with_answers()
    asked = answers_file()
    expect first.exit_code == 1 and asked.lines().count(line => not line.starts_with("#")) == 1
    expect upload_with_answers() == first and answers_file() == asked

    run = answer_and_upload(asked.replace(": ?\n", ": drop\n"))
    expect run.exit_code == 0 and saved_on(odd) == ["h1 0-9"]
  })
}

test "if the questions can't be written, the report is still printed, and the exit code is 3" {
  with_edited_card(() => {
    write_file("answers.txt", "h1: ?")
    main_host().edit_disk(disk => { disk.free_bytes = each(0, 50) })
    run = upload_with_answers()
    expect run.exit_code == 3 and run.stderr.starts_with("can't add the questions: ")
    expect run.stdout == run_command("ana.json").stdout and saved_on("c") == ["h1 0-9"]
    expect answers_file() == "h1: ?"
  })
}

test "what the debater writes during the upload is kept, and isn't asked about" {
  with_edited_card(() => {
    set_peer_behavior("evidence", Behavior { path: "/highlights", delay: 2s })
    (run, _) = tasks.all(
      () => upload_with_answers(),
      () => {
        _ = tasks.sleep(1s)
        write_file("answers.txt", "oops\nh3: Rich [sta")
      },
    )

    expect run.exit_code == 1
    expect answers_file() == "oops\nh3: Rich [sta\n" + now_line + h2_question
  })
}

test "uploads at the same time ask each question once" {
  with_edited_card(() => {
    runs = simulate(only: [], () => tasks.map([1, 2, 3], _ => upload_with_answers()))
    expect runs.all(run => run.exit_code == 1) and answers_file() == both_questions
  })
}

test "whatever fails, the debater's answers are kept" {
  with_edited_card(() => {
    write_file("answers.txt", "h2: drop")
    run = simulate(() => upload_with_answers())
    expect answers_file().starts_with("h2: drop")
    if run.exit_code == 1 {
      expect answers_file() == "h2: drop\n" + now_line + h3_question
    }
  })
}
