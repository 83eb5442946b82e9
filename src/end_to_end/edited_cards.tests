// Which highlights are saved after a teammate's edit, and which are set aside.
import server/scenarios { CommandResult, Peers, checkpoint, run_command }
import ./fake_server { Evidence, StoredCard, marked, saved_on }
import ./helpers {
  answer_and_upload, entry, short_report, speech, upload_entries, upload_to_edited,
}
import ./samples { with_server }

with scenarios
with Peers = Evidence()

// Expects h1 to be saved like this once its card has this text, and the 1AC to have any given time.
fn expect_saved(bracketed: Str, text: Str, saved: Str, time: Str? = none) {
  with_server(() => {
    run = upload_to_edited(bracketed, StoredCard { text })
    expect run.exit_code == 0 and saved_on("c") == [saved]
    if time is some(line) { expect run == short_report("Saved 1 of 1 highlight.", line) }
  })
}

// Expects h1 to be set aside once its card has this text, with this reason and just these places.
fn expect_set_aside(
  bracketed: Str,
  text: Str,
  reason: Str = "its words were cut or changed",
  places: [Str] = [],
) {
  with_server(() => {
    since = checkpoint()
    run = upload_to_edited(bracketed, StoredCard { text })
    expect run.exit_code == 1 and since.outgoing_calls("POST").is_empty()
    expect saved_on("c").is_empty() and run.stdout.contains("c, highlight h1: {reason}\n")
    expect run.stdout.count(" c at ") == places.size
    for place in places { expect run.stdout.contains("    {place}\n") }
  })
}

// ## What counts as a word

test "a highlight that covers no word is set aside, and the card's other is saved" {
  with_server(() => {
    Peers.store("c", StoredCard { text: "Seas rise fast." })
    card = entry("c", "Seas[ ]rise [fast].", ["h1", "h2"])
    run = upload_entries([card], [speech("1AC", ["c"])])
    expect run.exit_code == 1 and saved_on("c") == ["h2 10-14"]
    expect run.stdout.contains("c, highlight h1: it covers no word\n")
    expect run.stdout.contains(
      "1AC: 0:01 for 1 word (offline 0:01), with 1 highlight still to place\n"
    )
  })
}

test "in a script without spaces, a clause moves and is timed as one word" {
  time = "0:01 for 1 word (offline 0:01)"
  expect_saved("[海面上升]，城市被淹。", "Update: 海面上升，城市被淹。", "h1 8-12", time)
}

// ## Words that were moved or repeated

test "a highlight doesn't follow its sentence past another" {
  expect_set_aside(
    "[Seas rise]. Crops fail every year.",
    "Crops fail every year. Seas rise.",
    "its words were cut, changed or moved, though the same words are elsewhere",
    ["c at 23: Crops fail every year. [Seas rise]."],
  )
}

test "a highlight is set aside if one of two like sentences was cut" {
  expect_set_aside(
    "[Act now]. Act now.",
    "Act now.",
    "it's as likely that its words were cut as that these are the same ones",
    ["c at 0: [Act now]."],
  )
}

test "a tied highlight isn't saved, and the card's others are" {
  with_server(() => {
    Peers.store("seas", StoredCard { text: "seas will rise and so cities flood, cities flood." })
    expect run_command("ana.json").exit_code == 1
    expect marked("seas", "ana") == ["seas will rise"]
  })
}

test "a corrected highlight isn't saved on the same words in the card's next part" {
  with_server(() => {
    Peers.store("wheat", StoredCard { text: "Wheat will not collapse.", split_into: ["rice"] })
    Peers.store("rice", StoredCard { text: "Rice will collapse." })
    run = upload_entries([entry("wheat", "Wheat [will collapse].", ["h1"])])
    expect marked("wheat", "ana").is_empty() and marked("rice", "ana").is_empty()
    expect run.exit_code == 1
      and run.stdout.contains(
        "wheat, highlight h1: it's as likely that its words were changed as that these are the same"
      )
  })
}

// ## A short highlight in a rewritten sentence

test "a short highlight isn't saved in a sentence that the debater never marked" {
  with_server(() => {
    since = checkpoint()
    now = StoredCard { text: "Wheat may collapse. Rice will collapse." }
    expect upload_to_edited("Wheat [will collapse].", now) == CommandResult {
      exit_code: 1,
      stdout: """
        Saved 0 of 1 highlight.

        Reading time at 60 words a minute
          1AC: 0:00 for 0 words (offline 0:02), with 1 highlight still to place

        Needs attention
          c, highlight h1: it has neither of the words that were beside it
            offline: Wheat [will collapse].
            c at 25: …heat may collapse. Rice [will collapse].

        """,
    }

    expect since.outgoing_calls("POST").is_empty()
  })
}

test "a highlight of up to three words is set aside if it has neither neighbor" {
  (offline_text, text, place) = each(
    (
      "Tariffs cause [war] abroad.",
      "Nobody expects war now.",
      "c at 15: Nobody expects [war] now.",
    ),
    (
      "Experts say [seas will rise] quickly.",
      "Models show seas will rise slowly.",
      "c at 12: Models show [seas will rise] slowly.",
    ),
  )
  expect_set_aside(offline_text, text, "it has neither of the words that were beside it", [place])
}

test "a highlight is saved if it keeps a neighbor, has four words, or its card was only trimmed" {
  (offline_text, text, saved) = each(
    ("Tariffs cause [war] abroad.", "Tariffs cause war now.", "h1 14-17"),
    ("Tariffs cause [war] abroad.", "Nobody expects war abroad.", "h1 15-18"),
    (
      "Experts say [the seas will rise] quickly.",
      "Models show the seas will rise slowly.",
      "h1 12-30",
    ),
    (
      "Seas rise. Crops fail. [Cities flood]. Ports close. People flee.",
      "Seas rise. Cities flood. People flee.",
      "h1 11-23",
    ),
  )
  expect_saved(offline_text, text, saved)
}

test "a neighbor counts across a split" {
  with_server(() => {
    Peers.store("d", StoredCard { text: "war now." })
    now = StoredCard { text: "Duties cause", split_into: ["d"] }
    expect upload_to_edited("Tariffs cause [war] abroad.", now).exit_code == 0
    expect saved_on("c").is_empty() and saved_on("d") == ["h1 0-3"]
  })
}

// ## An edit that makes a marked word part of another

const monitors = "Monitors say [the U.S.] bombed the school."

test "an abbreviation isn't saved on a longer word that begins with it" {
  party = each("the U.S.-backed rebels", "the U.S.'s enemies", "the U.S.’s enemies")
  expect_set_aside(monitors, "Monitors say {party} bombed the school.")
}

test "an abbreviation is saved before a long dash" {
  dash = each("--", "—")
  expect_saved(monitors, "Monitors say the U.S.{dash}not Iran{dash}bombed the school.", "h1 13-20")
}

test "a word that begins with an abbreviation is timed as one, even if only part is marked" {
  (offline_text, text, saved) = each(
    ("[U.S.-China war] looms.", "U.S.-China war looms.", "h1 0-14"),
    ("A U.S.-[China war] looms.", "Update: A U.S.-China war looms.", "h1 15-24"),
  )
  expect_saved(offline_text, text, saved, time: "0:02 for 2 words (offline 0:02)")
}

const experts = "Experts say [we can] win the war."

test "a word isn't saved on its negation, however the apostrophe is written" {
  expect_set_aside(experts, "Experts say we {each("can‘t", "can‛t", "can＇t")} win the war.")
}

test "a highlight is saved inside new quotation marks" {
  expect_saved(experts, "Experts say ‘we can’ win the war.", "h1 13-19")
}

test "a contraction is timed as one word, and a quote of its first half doesn't fit" {
  with_server(() => {
    run = upload_to_edited("So [we can‘t] win.", StoredCard { text: "So we can‘t win." })
    expect run == short_report("Saved 1 of 1 highlight.", "0:02 for 2 words (offline 0:02)")
    expect answer_and_upload("h1: [we can]").stdout.contains("h1: its answer isn't in the card\n")
  })
}

test "an amount isn't saved without a minus that was put before its currency's code" {
  amount = each("USD5bn", "EUR 5bn")
  expect_set_aside("The balance was [{amount} last year].", "The balance was -{amount} last year.")
}

test "a minus before a currency's code moves with its highlight" {
  text = "Update: The balance was -USD5bn last year."
  expect_saved("The balance was [-USD5bn last year].", text, "h1 24-41")
}

test "two hyphens before a currency's code aren't a sign, and nor is one before four capitals" {
  (offline_text, text, saved) = each(
    ("The cost, [USD5bn last year], grew.", "The cost--USD5bn last year--grew.", "h1 10-26"),
    ("Risks: [NATO will split] soon.", "Risks: -NATO will split soon.", "h1 8-23"),
  )
  expect_saved(offline_text, text, saved)
}
