// Uploading just one speech, with --speech.
import tasks
import server/scenarios { CommandResult, Peers, checkpoint, read_file, run_command, write_file }
import ../offline { Speech }
import ./fake_server { Evidence, StoredCard, saved_on }
import ./helpers { answers_file, entry, paths_called, speech, upload_entries }
import ./samples {
  both_speeches, crops_entry, seas_entry, three_entries, three_speeches, unsplit_entry,
  upload_three, with_halves, with_server, with_three_cards,
}

with scenarios
with Peers = Evidence()

const report_on_2ac = """
  Saved 2 of 2 highlights.
  Left out 1 other card.

  Reading time at 60 words a minute
    2AC: 0:06 for 6 words (offline 0:06)

  """

test "only a speech's entries are uploaded, each once, in the file's order" {
  with_three_cards(() => {
    first = checkpoint()
    expect upload_three("--speech 2AC") == CommandResult { stdout: report_on_2ac }
    expect paths_called(first) == ["/cards/a", "/highlights", "/cards/c", "/highlights"]
    expect saved_on("a") == ["h1 8-17"] and saved_on("c") == ["h3 13-20"]
    expect not first.outgoing_calls("POST").any(call => call.body.contains(`"b"`))

    since = checkpoint()
    expect upload_three("--speech 2AC") == CommandResult { stdout: report_on_2ac }
    expect upload_three("") == CommandResult {
      exit_code: 1,
      stdout: """
        Saved 2 of 3 highlights.

        Reading time at 60 words a minute
          1AC: 0:02 for 2 words (offline 0:05), with 1 highlight still to place
          2AC: 0:06 for 6 words (offline 0:06)
          1AR: 0:00 for 0 words (offline 0:00)

        Needs attention
          b, highlight h2: its words were cut or changed
            offline: Wheat [yields will collapse] soon.

        """,
    }

    expect since.outgoing_calls("POST").is_empty()
  })
}

test "a speech's split cards are followed" {
  with_three_cards(() => {
    Peers.store("a", StoredCard { text: "Seas", split_into: ["d"] })
    Peers.store("d", StoredCard { text: "rise fast." })
    expect upload_three("--speech 2AC") == CommandResult { stdout: report_on_2ac }
    expect saved_on("a") == ["h1 0-4"] and saved_on("d") == ["h1 0-4"]
  })
}

test "an entry that's left out still stands by itself" {
  with_halves(() => {
    Peers.mark("crops", "h1", 0, 15)
    since = checkpoint()
    run = upload_entries([unsplit_entry(), crops_entry()], both_speeches, "--speech 2AC")
    expect run.exit_code == 1 and run.stdout.contains("2AC: 0:03 for 3 words (offline 0:06), with")
    expect run.stdout.contains("seas, highlight h2: its words were cut or changed\n")
    expect saved_on("seas") == ["h1 4-18"] and saved_on("crops") == ["h1 0-15"]
    expect paths_called(since) == ["/cards/seas", "/highlights"]
  })
}

test "if every card of the speech gets a 404, the report says to check the address" {
  with_server(() => {
    Peers.store("b", StoredCard { text: "Wheat yields may collapse soon." })
    expect upload_three("--speech 2AC") == CommandResult {
      exit_code: 3,
      stdout: """
        Saved 0 of 2 highlights.
        Left out 1 other card.
        The server has none of this speech's cards. Check EVIDENCE_URL.

        Reading time at 60 words a minute
          2AC: unknown until c is uploaded

        Needs attention
          a: not uploaded (the server answered 404)
          c: not uploaded (the server answered 404)

        """,
    }

    Peers.store("a", StoredCard { text: "Update: Seas rise fast." })
    run = upload_three("--speech 2AC")
    expect run.exit_code == 1 and saved_on("a") == ["h1 8-17"]
    expect run.stdout.ends_with("\n  c: not uploaded, as the server has no such card\n")
    expect not run.stdout.contains("EVIDENCE_URL")
  })
}

test "a speech that lists every entry leaves none out" {
  with_server(() => {
    run = upload_three("--speech all", [speech("all", ["c", "b", "a"])])
    expect run.exit_code == 3
      and run.stdout.lines()[..3] == [
        "Saved 0 of 3 highlights.",
        "The server has none of this speech's cards. Check EVIDENCE_URL.",
        "",
      ]
  })
}

test "a speech with no cards sends no request" {
  with_three_cards(() => {
    since = checkpoint()
    expect upload_three("--speech 1AR") == CommandResult {
      stdout: """
        Saved 0 of 0 highlights.
        Left out 3 other cards.

        Reading time at 60 words a minute
          1AR: 0:00 for 0 words (offline 0:00)

        """,
    }

    expect paths_called(since).is_empty()
  })
}

test "unless the name is that of exactly one speech, nothing is sent or written" {
  (name, stderr) = each(
    ("2ac", "no speech is named 2ac\n"),
    ("'1AC '", "no speech is named \"1AC \"\n"),
    ("''", "no speech is named \"\"\n"),
    ("Réplique", "no speech is named \"Réplique\"\n"),
    ("2AC", "more than one speech is named 2AC\n"),
  )
  with_three_cards(() => {
    speeches = three_speeches + [speech("2AC", ["b"])]
    since = checkpoint()
    expect upload_three("--speech {name} --answers answers.txt", speeches)
      == CommandResult { exit_code: 2, stderr }
    expect paths_called(since).is_empty() and read_file("answers.txt") is none
  })
}

test "a speech can be asked for whatever its name is" {
  name = each("2AC vs. Réplique", "-neg", "--help", "--speech", "--answers", "1ac")
  with_three_cards(() => {
    speeches = three_speeches + [Speech { ..three_speeches[1], name }]
    expect upload_three("--speech '{name}'", speeches)
      == CommandResult { stdout: report_on_2ac.replace("2AC", name) }
  })
}

test "a mistake in an entry that's left out is still a mistake" {
  with_three_cards(() => {
    var cards = three_entries()
    cards[1].highlights[0].end = 33
    since = checkpoint()
    expect upload_entries(cards, three_speeches, "--speech 2AC") == CommandResult {
      exit_code: 2,
      stderr: "can't read the highlights: the highlight h2 needs start < end <= 32\n",
    }

    expect paths_called(since).is_empty()
  })
}

test "an answer for an entry that's left out waits for a later run" {
  with_three_cards(() => {
    expect upload_three("--speech 2AC --answers answers.txt").exit_code == 0
    expect read_file("answers.txt") is none

    write_file("answers.txt", "h3: drop\n")
    run = upload_three("--speech 1AC --answers answers.txt")
    expect run.exit_code == 1 and run.stdout.starts_with("Saved 1 of 2 highlights.\n")
    expect run.stdout.contains(
      "  1AC: 0:02 for 2 words (offline 0:05), with 1 highlight still to place\n"
    )
    expect saved_on("c") == ["h3 13-20"]
    expect answers_file() == """
      h3: drop
      # b now: Wheat yields may collapse soon.
      #  b, highlight h2: its words were cut or changed
      #    offline: Wheat [yields will collapse] soon.
      h2: ?

      """

    expect upload_three("--speech 2AC --answers answers.txt").exit_code == 0
    expect saved_on("c").is_empty()
  })
}

test "a bad answer for an entry that's left out is still a mistake" {
  with_three_cards(() => {
    write_file("answers.txt", each("h1: ?\nh2: no brackets\n", "h2: ?\nh2: drop\n"))
    since = checkpoint()
    run = upload_three("--speech 2AC --answers answers.txt")
    expect run.exit_code == 2 and run.stderr.starts_with("can't read the answers: line 2: ")
    expect paths_called(since).is_empty()
  })
}

test "a line for an entry that's left out isn't taken for a shorter id's" {
  with_three_cards(() => {
    cards = three_entries() + [entry("d", "[Tides]", ["h2: d"])]
    write_file("answers.txt", "h2: d: [Tides]\n")
    run = upload_entries(cards, three_speeches, "--speech 1AC --answers answers.txt")
    expect run.stdout.contains("b, highlight h2: its words were cut or changed\n")
    expect answers_file().ends_with("\nh2: ?\n")
  })
}

test "a part that's shared with an entry that's left out is timed as it is on the server" {
  with_halves(() => {
    Peers.store("famine", StoredCard { text: "Millions will starve." })
    for card in ["seas", "crops"] { Peers.split(card, ["famine"]) }
    crops = entry("crops", "Crops will fail within a decade. [Millions will starve].", ["g1"])
    cards = [seas_entry(), crops]
    expect upload_entries(cards, both_speeches, "--speech 2AC").stdout.contains("2AC: 0:03 ")
    expect saved_on("famine").is_empty()

    expect upload_entries(cards, both_speeches).stdout.contains("2AC: 0:06 ")
    expect upload_entries(cards, both_speeches, "--speech 2AC").stdout.contains("2AC: 0:06 ")
  })
}

test "two speeches that share a card can be uploaded at once, along with the whole file" {
  with_three_cards(() => {
    expect upload_three("--speech 1AR").exit_code == 0
    runs = simulate(only: [], () => tasks.map(["--speech 1AC", "--speech 2AC", ""], option => {
      run_command("ana.json --answers answers.txt {option}")
    }))

    expect runs.map(run => run.exit_code) == [1, 0, 1] and runs[1].stdout == report_on_2ac
    expect saved_on("a") == ["h1 8-17"] and saved_on("c") == ["h3 13-20"]
    expect answers_file().count(": ?") == 1
  })
}
