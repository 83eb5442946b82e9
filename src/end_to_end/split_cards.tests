// Cards that teammates have split.
import server/scenarios {
  Behavior, CommandResult, Peers, checkpoint, run_command, set_peer_behavior,
}
import ../offline { MarkedCard }
import ./fake_server { Evidence, StoredCard, marked, saved_on }
import ./helpers { entry, upload_entries }
import ./samples {
  bare_crops_entry, both_speeches, crops_entry, seas_entry, unsplit_entry, with_halves, with_server,
}

with scenarios
with Peers = Evidence()

const six_and_three = """
  Saved 2 of 2 highlights.

  Reading time at 60 words a minute
    1AC: 0:06 for 6 words (offline 0:06)
    2AC: 0:03 for 3 words (offline 0:03)

  """

// Uploads the entries twice, and expects the same report each time, and no save the second time.
fn expect_steady_report(cards: [MarkedCard], stdout: Str) {
  expect upload_entries(cards, both_speeches) == CommandResult { stdout }

  since = checkpoint()
  expect upload_entries(cards, both_speeches) == CommandResult { stdout }
  expect since.outgoing_calls("POST").is_empty()
}

// ## Parts with no entry of their own

test "highlights follow their words onto the cards that theirs was split into" {
  with_server(() => {
    Peers.store("seas", StoredCard { text: "In short, seas will", split_into: ["cities/ü 2"] })
    Peers.store("cities/ü 2", StoredCard { text: "rise, and cities flood." })
    expect run_command("ana.json").exit_code == 0
    expect marked("seas", "ana") == ["seas will"]
    expect marked("cities/ü 2", "ana") == ["rise", "cities flood"]
  })
}

test "a half with no entry is followed, and timed with the card that it came from" {
  with_halves(() => {
    run = upload_entries([unsplit_entry()], both_speeches[1..])
    expect run.exit_code == 0 and run.stdout.ends_with("2AC: 0:06 for 6 words (offline 0:06)\n")
    expect saved_on("seas") == ["h1 4-18"] and saved_on("crops") == ["h2 0-15"]
  })
}

// ## A file that lists more than one part

test "each half is timed by itself, in either order and on every upload" {
  with_halves(() => {
    cards = each([seas_entry(), crops_entry()], [crops_entry(), seas_entry()])
    expect_steady_report(cards, six_and_three)
    expect saved_on("seas") == ["h1 4-18"] and saved_on("crops") == ["g1 0-15"]
  })
}

test "a highlight that was saved across the split keeps its piece on the other half" {
  with_halves(() => {
    Peers.mark("seas", "h1", 4, 18)
    Peers.mark("crops", "h1", 0, 15)
    since = checkpoint()
    expect upload_entries([seas_entry(), bare_crops_entry()], both_speeches) == CommandResult {
      stdout: """
        Saved 1 of 1 highlight.

        Reading time at 60 words a minute
          1AC: 0:06 for 6 words (offline 0:03)
          2AC: 0:03 for 3 words (offline 0:03)

        """,
    }

    expect since.outgoing_calls("POST").is_empty()
    expect saved_on("seas") == ["h1 4-18"] and saved_on("crops") == ["h1 0-15"]
  })
}

test "erasing a highlight from one half leaves its piece on the other" {
  with_halves(() => {
    Peers.mark("seas", "h1", 4, 18)
    Peers.mark("crops", "h1", 0, 15)
    seas = MarkedCard { id: "seas", text: "The seas will rise.", erased: ["h1"] }
    expect upload_entries([seas, bare_crops_entry()], both_speeches).exit_code == 0
    expect saved_on("seas").is_empty() and saved_on("crops") == ["h1 0-15"]
  })
}

test "the same words on the other half don't make a tie" {
  with_halves(() => {
    Peers.store("seas", StoredCard { text: "Act now.", split_into: ["crops"] })
    Peers.store("crops", StoredCard { text: "Act now. Crops fail." })
    cards = [entry("seas", "[Act now].", ["h1"]), entry("crops", "Act now. [Crops fail].", ["g1"])]
    run = upload_entries(cards, both_speeches)
    expect run.exit_code == 0
    expect run.stdout.contains("1AC: 0:04 for 4 words (offline 0:04)\n")
    expect run.stdout.contains("2AC: 0:02 for 2 words (offline 0:02)\n")
    expect saved_on("seas") == ["h1 0-7"] and saved_on("crops") == ["g1 9-19"]
  })
}

test "words that are now on another entry's card count as trimmed, even if no speech reads it" {
  with_halves(() => {
    run = upload_entries([unsplit_entry(), bare_crops_entry()], both_speeches[each(0, 1)..])
    expect run.exit_code == 1
    expect run.stdout.contains("seas, highlight h2: its words were cut or changed\n")
    expect run.stdout.contains(
      "2AC: 0:03 for 3 words (offline 0:06), with 1 highlight still to place\n"
    )
    expect saved_on("seas") == ["h1 4-18"] and saved_on("crops").is_empty()
  })
}

test "what a listed half was split into goes with it, even if the first half names that too" {
  with_halves(() => {
    Peers.store("famine", StoredCard { text: "Millions will starve." })
    Peers.split("crops", ["famine"])
    Peers.split("seas", each(["crops"], ["crops", "famine"], ["famine", "crops"]))
    crops = entry("crops", "Crops will fail within a decade. [Millions will starve].", ["g1"])
    expect_steady_report([seas_entry(), crops], six_and_three)
    expect saved_on("seas") == ["h1 4-18"] and saved_on("crops").is_empty()
    expect saved_on("famine") == ["g1 0-20"]
  })
}

test "a listed card stands by itself below a part that isn't listed, and in a loop" {
  with_halves(() => {
    Peers.store("heat", StoredCard { text: "It will be hot.", split_into: ["crops"] })
    Peers.split("seas", ["heat"])
    if each(false, true) { Peers.split("crops", ["seas"]) }
    seas = entry("seas", "The seas will rise. It [will be hot].", ["h1"])
    expect_steady_report([seas, crops_entry()], six_and_three)
    expect saved_on("heat") == ["h1 3-14"] and saved_on("crops") == ["g1 0-15"]
  })
}

test "a part that two entries share is timed with both, in either order and on every upload" {
  with_halves(() => {
    Peers.store("famine", StoredCard { text: "Millions will starve." })
    for card in ["seas", "crops"] { Peers.split(card, ["famine"]) }
    crops = entry("crops", "Crops will fail within a decade. [Millions will starve].", ["g1"])
    expect_steady_report(each([seas_entry(), crops], [crops, seas_entry()]), """
      Saved 2 of 2 highlights.

      Reading time at 60 words a minute
        1AC: 0:09 for 9 words (offline 0:06)
        2AC: 0:06 for 6 words (offline 0:03)

      """)
  })
}

test "a half that can't be read doesn't stop the other" {
  with_halves(() => {
    set_peer_behavior("evidence", Behavior { path: "/cards/crops", response: :status(403) })
    run = upload_entries([seas_entry(), crops_entry()], both_speeches)
    expect run.exit_code == 3 and run.stdout.contains("2AC: 0:03 for 3 words (offline 0:03)\n")
    expect saved_on("seas") == ["h1 4-18"]
  })
}

test "a part isn't changed while a listed card that it may belong to can't be read" {
  with_halves(() => {
    Peers.store("famine", StoredCard { text: "Millions will starve." })
    Peers.split("seas", ["crops", "famine"])
    Peers.split("crops", ["famine"])
    Peers.mark("famine", "h1", 0, 20)
    set_peer_behavior("evidence", Behavior { path: "/cards/crops", response: :status(403) })
    run = upload_entries([seas_entry(), crops_entry()], both_speeches)
    expect run.exit_code == 3 and run.stdout.contains("2AC: unknown until seas is uploaded\n")
    expect saved_on("famine") == ["h1 0-20"]
  })
}
