// These tests run the real main against a fake evidence server, on a simulated network and clock.
import tasks
import server/scenarios {
  Behavior, CommandResult, Peers, checkpoint, read_file, run_command, set_peer, set_peer_behavior,
  write_file,
}
import ./end_to_end/fake_server { Evidence, Mark, StoredCard, marked }
import ./end_to_end/helpers { entry, paths_called, speech, upload_entries }
import ./end_to_end/samples {
  ana_file, expect_all_uploaded, upload_three, with_server, with_three_cards,
}

with scenarios
with Peers = Evidence()

// ## Uploading

test "highlights are moved and saved, and a second upload saves nothing" {
  with_server(() => {
    expect run_command("ana.json").exit_code == 0
    expect_all_uploaded()

    since = checkpoint()
    expect run_command("ana.json").exit_code == 0
    expect since.outgoing_calls("POST").is_empty()
  })
}

test "a card that can't be read doesn't stop the others" {
  with_server(() => {
    set_peer_behavior("evidence", Behavior { path: "/cards/seas", body: each("<html>", "\{}") })
    expect run_command("ana.json").exit_code == 3
    expect marked("seas", "ana").is_empty() and marked("crops", "ana") == ["Crops fail"]
  })
}

test "a file with a mistake in it is refused before any call" {
  with_server(() => {
    write_file("ana.json", ana_file.replace(`"end": 10`, `"end": 99`))
    since = checkpoint()
    expect run_command("ana.json") == CommandResult {
      exit_code: 2,
      stderr: "can't read the highlights: the highlight h3 needs start < end <= 19\n",
    }

    expect run_command("nobody.json").exit_code == 2
    expect since.outgoing_calls("GET").is_empty()
  })
}

test "a wrong command line or setting is refused before any call" {
  with_server(() => {
    since = checkpoint()
    run = run_command(each("", "ana.json cy.json", "EVIDENCE_URL= ana.json"))
    expect run.exit_code == 2 and run.stdout.is_empty() and not run.stderr.is_empty()
    expect since.outgoing_calls("GET").is_empty()
  })
}

test "if an option is given twice, it's named, and nothing is sent or written" {
  (options, repeated) = each(
    ("--speech 1AC --speech 2AC", "--speech"),
    ("--speech=1AC --speech 1AC", "--speech"),
    ("--speech 1AC --answers a.txt --speech=1AC", "--speech"),
    ("--answers a.txt --answers b.txt", "--answers"),
    ("--answers=a.txt --speech 1AC --answers a.txt", "--answers"),
  )
  with_three_cards(() => {
    since = checkpoint()
    run = upload_three(options)
    expect run.exit_code == 2 and run.stdout.is_empty()
    expect run.stderr.contains("{repeated} was given twice")
    expect paths_called(since).is_empty()
    expect read_file("a.txt") is none and read_file("b.txt") is none
  })
}

// ## The report

test "the report has each speech's time, counting what the debater marked earlier" {
  with_server(() => {
    earlier = Mark { id: "h0", debater: "ana", start: 6, end: 18 }
    Peers.store("crops", StoredCard { text: "Crops fail in heat.", highlights: [earlier] })
    expect run_command("ana.json") == CommandResult {
      stdout: """
        Saved 3 of 3 highlights.

        Reading time at 60 words a minute
          1AC: 0:09 for 9 words (offline 0:07)
          2AC: 0:04 for 4 words (offline 0:02)

        """,
    }
  })
}

test "the report shows each highlight that was set aside, and each card that's gone" {
  with_server(() => {
    write_file("ana.json", ana_file.replace(`"crops"`, `"gone"`))
    Peers.store("seas", StoredCard { text: "seas will not rise; cities flood", split_into: ["b"] })
    Peers.store("b", StoredCard { text: "So cities flood." })
    expect run_command("ana.json") == CommandResult {
      exit_code: 1,
      stdout: """
        Saved 0 of 3 highlights.

        Reading time at 60 words a minute
          1AC: 0:00 for 0 words (offline 0:07), with 3 highlights still to place
          2AC: 0:00 for 0 words (offline 0:02), with 1 highlight still to place

        Needs attention
          seas, highlight h1: its words were cut or changed
            offline: In short, [seas will rise] and cities flood.
          seas, highlight h2: more than one place fits equally well
            offline: …ort, seas will rise and [cities flood].
            seas at 20: seas will not rise; [cities flood] So cities flood.
            b at 3: …t rise; cities flood So [cities flood].
          gone: not uploaded, as the server has no such card

        """,
    }
  })
}

test "the report counts every highlight of a card that it couldn't place" {
  with_server(() => {
    card = entry(each("crops", "gone"), "[Seas] [will] [rise].", ["h1", "h2", "h3"])
    other = entry("seas", "Seas rise.")
    run = upload_entries([card, other], [speech("1AC", [card.id])])
    expect run.exit_code == 1 and run.stdout.starts_with("Saved 0 of 3 highlights.\n")
    expect run.stdout.contains(", with 3 highlights still to place\n")
  })
}

test "only the first few of many places are shown" {
  with_server(() => {
    Peers.store("crops", StoredCard { text: "Crops fail. ".repeat(8) })
    shown = run_command("ana.json").stdout
    expect shown.count("crops at ") == 5 and shown.ends_with("    and 3 more\n")
  })
}

test "a speech has no time while one of its cards isn't uploaded" {
  with_server(() => {
    set_peer_behavior("evidence", Behavior { path: "/cards/seas", response: :status(403) })
    expect run_command("ana.json") == CommandResult {
      exit_code: 3,
      stdout: """
        Saved 1 of 3 highlights.

        Reading time at 60 words a minute
          1AC: unknown until seas is uploaded
          2AC: 0:02 for 2 words (offline 0:02)

        Needs attention
          seas: not uploaded (the peer refused it: 403)

        """,
    }
  })
}

test "a save that may have got through isn't reported as refused" {
  with_server(() => {
    set_peer_behavior("evidence", Behavior { path: "/highlights", response: :stall })
    run = run_command("ana.json")
    expect run.exit_code == 3 and run.stdout.contains("seas: may not be uploaded (")
  })
}

// ## Races and failures

test "after a teammate's edit gets in first, the highlights are moved again" {
  with_server(() => {
    Peers.race("seas", "seas, yes, seas will rise and cities flood fast.")
    expect run_command("ana.json").exit_code == 0
    expect_all_uploaded()
  })
}

test "an edit that makes a tie in another part of a split card is noticed" {
  with_server(() => {
    text = "In short, seas will rise, yes, and cities flood."
    Peers.store("seas", StoredCard { text, split_into: ["more"] })
    Peers.store("more", StoredCard { text: "Really." })
    Peers.race("more", "Really, and cities flood.")
    expect run_command("ana.json").exit_code == 1
    expect marked("seas", "ana") == ["seas will rise"] and marked("more", "ana").is_empty()
  })
}

test "a card that keeps changing is given up on, with nothing saved" {
  with_server(() => {
    for round in 0..5 {
      Peers.race("seas", "seas, {round} seas will rise and cities flood.")
    }

    run = run_command("ana.json")
    expect run.exit_code == 3
    expect run.stdout.ends_with("  seas: not uploaded, as teammates kept changing it\n")
    expect marked("seas", "ana").is_empty() and marked("crops", "ana") == ["Crops fail"]
  })
}

test "a save is still made on the fifth try" {
  with_server(() => {
    for round in 0..4 {
      Peers.race("seas", "seas, {round} seas will rise and cities flood.")
    }

    expect run_command("ana.json").exit_code == 0
    expect_all_uploaded()
  })
}

test "a save that's put off for a minute is tried again, after that long" {
  with_server(() => {
    headers: List<(Text, Text)> = [("retry-after", "60")]
    set_peer_behavior("evidence", Behavior { path: "/highlights", response: :status(429), headers })
    since = checkpoint()
    started = Clock.now()
    expect run_command("ana.json").exit_code == 3
    expect since.outgoing_calls("POST").size == 10 and Clock.now() - started >= 8m
  })
}

// A tournament's wi-fi often sends every request to its sign-in page.
test "a save that's redirected to a page that loads isn't taken as saved" {
  with_server(() => {
    response = scenarios.PeerResponse.status(each(301, 302, 303, 307))
    headers: List<(Text, Text)> = [("location", "/cards/crops")]
    set_peer_behavior("evidence", Behavior { path: "/highlights", response, headers })
    run = run_command("ana.json")
    expect run.exit_code == 3 and run.stdout.starts_with("Saved 0 of 3 highlights.\n")
  })
}

test "a save whose reply is lost is confirmed by reading the card" {
  with_server(() => {
    set_peer_behavior("evidence", Behavior { path: "/highlights", delay: 20s })
    since = checkpoint()
    expect run_command("ana.json").exit_code == 0
    expect since.outgoing_calls("POST").size == 2
    expect_all_uploaded()
  })
}

test "a save that's forbidden, or put off for an hour, isn't sent again" {
  with_server(() => {
    response = scenarios.PeerResponse.status(each(403, 429))
    headers: List<(Text, Text)> = [("retry-after", "3600")]
    set_peer_behavior("evidence", Behavior { path: "/highlights", response, headers })
    since = checkpoint()
    expect run_command("ana.json").exit_code == 3
    expect since.outgoing_calls("POST").size == 2
  })
}

test "a save that's stale, and put off for an hour, isn't waited for" {
  with_server(() => {
    headers: List<(Text, Text)> = [("retry-after", "3600")]
    set_peer_behavior("evidence", Behavior { path: "/highlights", response: :status(409), headers })
    since = checkpoint()
    started = Clock.now()
    expect run_command("ana.json").exit_code == 3
    expect since.outgoing_calls("POST").size == 2 and Clock.now() - started < 1m
  })
}

fn upload_five_cards() -> CommandResult {
  cards = List.filled_by(5, n => entry("c{n}", "Seas rise."))
  for card in cards { Peers.store(card.id, StoredCard { text: card.text }) }
  upload_entries(cards)
}

test "the upload stops once the server hasn't answered for three cards in a row" {
  with_server(() => {
    set_peer("evidence", each(:stall, :drop))
    since = checkpoint()
    run = upload_five_cards()
    expect run.exit_code == 3
    expect run.stdout.ends_with("  c4: not tried, as the server had stopped answering\n")
    expect not since.outgoing_calls("GET /cards/c2").is_empty()
    expect since.outgoing_calls("GET /cards/c3").is_empty()
  })
}

test "the upload goes on past any number of cards that are gone, or unanswered now and then" {
  with_server(() => {
    ids: List<offline.Name> = ["gone1", "gone2", "gone3", "slow1", "slow2", "gone4", "slow3"]
    for n in 1..=3 {
      set_peer_behavior("evidence", Behavior { path: "/cards/slow{n}", response: :stall })
    }

    crops = entry("crops", "[Crops fail] in heat.", ["h1"])
    run = upload_entries(ids.map(id => entry(id, "Seas rise.")) + [crops])
    expect run.exit_code == 3 and run.stdout.count(": not uploaded (") == 3
    expect marked("crops", "ana") == ["Crops fail"]
  })
}

test "the upload goes on for as long as the server answers, however badly" {
  with_server(() => {
    set_peer_behavior(
      "evidence",
      each(Behavior { body: "<html>" }, Behavior { response: :status(500) }),
    )
    since = checkpoint()
    expect upload_five_cards().exit_code == 3
    expect since.outgoing_calls("GET").size == 5
  })
}

test "whatever fails, a highlight is saved whole or not at all, and a second run finishes the job" {
  with_server(() => {
    Peers.store("seas", StoredCard { text: "seas will", split_into: ["cities"] })
    Peers.store("cities", StoredCard { text: "rise and cities flood." })
    is_saved = simulate(() => run_command("ana.json")).exit_code == 0
    saved = marked("seas", "ana") + marked("cities", "ana")
    expect saved == ["seas will", "rise", "cities flood"] or (saved.is_empty() and not is_saved)

    expect run_command("ana.json").exit_code == 0
    expect marked("seas", "ana") + marked("cities", "ana") == ["seas will", "rise", "cities flood"]
    expect marked("crops", "ana") == ["Crops fail"]
  })
}

test "two debaters can upload the same cards at once, and one of them twice" {
  with_server(() => {
    write_file("cy.json", ana_file.replace("ana", "cy").replace(`"end": 24`, `"end": 19`))
    files = ["ana.json", "cy.json", "ana.json"]
    runs = simulate(only: [], () => tasks.map(files, file => run_command(file)))
    expect runs.all(run => run.exit_code == 0)
    expect_all_uploaded()
    expect marked("seas", "cy") == ["seas will", "cities flood"]
  })
}
