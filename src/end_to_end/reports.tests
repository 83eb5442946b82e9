// What the report says after an upload.
import server/scenarios {
  Behavior, CommandResult, Peers, run_command, set_peer_behavior, write_file,
}
import ./fake_server { Evidence, Mark, StoredCard }
import ./helpers { entry, speech, upload_entries }
import ./samples { ana_file, with_server }

with scenarios
with Peers = Evidence()

test "the report has each speech's time, counting what the debater marked earlier" {
  with_server(() => {
    earlier = Mark { id: "h0", debater: "ana", start: 6, end: 18 }
    Peers.store("crops", StoredCard { text: "Crops fail in heat.", highlights: [earlier] })
    expect run_command("ana.json") == CommandResult {
      stdout: """
        Saved 3 of 3 highlights.

        Reading time at 60 words a minute
          1AC: 0:09 for 9 words (offline 0:07)
          2AC: 0:04 for 4 words (offline 0:02)

        """,
    }
  })
}

test "the report shows each highlight that was set aside, and each card that's gone" {
  with_server(() => {
    write_file("ana.json", ana_file.replace(`"crops"`, `"gone"`))
    Peers.store("seas", StoredCard { text: "seas will not rise; cities flood", split_into: ["b"] })
    Peers.store("b", StoredCard { text: "So cities flood." })
    expect run_command("ana.json") == CommandResult {
      exit_code: 1,
      stdout: """
        Saved 0 of 3 highlights.

        Reading time at 60 words a minute
          1AC: 0:00 for 0 words (offline 0:07), with 3 highlights still to place
          2AC: 0:00 for 0 words (offline 0:02), with 1 highlight still to place

        Needs attention
          seas, highlight h1: its words were cut or changed
            offline: In short, [seas will rise] and cities flood.
          seas, highlight h2: more than one place fits equally well
            offline: …ort, seas will rise and [cities flood].
            seas at 20: seas will not rise; [cities flood] So cities flood.
            b at 3: …t rise; cities flood So [cities flood].
          gone: not uploaded, as the server has no such card

        """,
    }
  })
}

test "the report counts every highlight of a card that it couldn't place" {
  with_server(() => {
    card = entry(each("crops", "gone"), "[Seas] [will] [rise].", ["h1", "h2", "h3"])
    other = entry("seas", "Seas rise.")
    run = upload_entries([card, other], [speech("1AC", [card.id])])
    expect run.exit_code == 1 and run.stdout.starts_with("Saved 0 of 3 highlights.\n")
    expect run.stdout.contains(", with 3 highlights still to place\n")
  })
}

test "only the first few of many places are shown" {
  with_server(() => {
    Peers.store("crops", StoredCard { text: "Crops fail. ".repeat(8) })
    shown = run_command("ana.json").stdout
    expect shown.count("crops at ") == 5 and shown.ends_with("    and 3 more\n")
  })
}

test "a speech has no time while one of its cards isn't uploaded" {
  with_server(() => {
    set_peer_behavior("evidence", Behavior { path: "/cards/seas", response: :status(403) })
    expect run_command("ana.json") == CommandResult {
      exit_code: 3,
      stdout: """
        Saved 1 of 3 highlights.

        Reading time at 60 words a minute
          1AC: unknown until seas is uploaded
          2AC: 0:02 for 2 words (offline 0:02)

        Needs attention
          seas: not uploaded (the peer refused it: 403)

        """,
    }
  })
}
