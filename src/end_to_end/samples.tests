// The files and cards that tests on more than one subject start from.
import server/scenarios { CommandResult, Peers, peer_address }
import ../main
import ../offline { MarkedCard, Speech }
import ./fake_server { Evidence, Mark, StoredCard, marked }
import ./helpers { entry, speech, upload_entries, write_entries }

with scenarios
with Peers = Evidence()

// ## Two cards and two speeches

// Ana marked "seas will rise", "cities flood" and "Crops fail".
pub const ana_file = """
  \{
    "debater": "ana",
    "words_per_minute": 60,
    "cards": [
      \{"id": "seas", "text": "In short, seas will rise and cities flood.", "highlights": [
        \{"id": "h1", "start": 10, "end": 24}, \{"id": "h2", "start": 29, "end": 41}
      ]},
      \{"id": "crops", "text": "Crops fail in heat.", "highlights": [
        \{"id": "h3", "start": 0, "end": 10}
      ]}
    ],
    "speeches": [\{"name": "1AC", "cards": ["seas", "crops"]}, \{"name": "2AC", "cards": ["crops"]}]
  }
  """

// Runs the story on a simulated machine that has the command and Ana's file. Ben has trimmed one of
// her cards and highlighted it. The other samples start from this one.
pub fn with_server(story: fn()) {
  bens = Mark { id: "h1", debater: "ben", start: 0, end: 4 }
  Peers.store("seas", StoredCard { text: "seas will rise and cities flood.", highlights: [bens] })
  Peers.store("crops", StoredCard { text: "Crops fail in heat." })

  settings: [Str] = ["EVIDENCE_URL={peer_address("evidence")}", "EVIDENCE_TOKEN=placeholder-token"]
  scenarios.run(
    main.main,
    autostart: false,
    settings: settings,
    files: [("ana.json", ana_file)],
    story,
  )
}

pub fn expect_all_uploaded() {
  expect marked("seas", "ana") == ["seas will rise", "cities flood"]
  expect marked("crops", "ana") == ["Crops fail"]
  expect marked("seas", "ben") == ["seas"]
}

// ## A card that was split in two

pub fn with_halves(story: fn()) {
  with_server(() => {
    Peers.store("seas", StoredCard { text: "The seas will rise.", split_into: ["crops"] })
    Peers.store("crops", StoredCard { text: "Crops will fail within a decade." })
    story()
  })
}

pub fn seas_entry() -> MarkedCard { entry("seas", "The [seas will rise].", ["h1"]) }

pub fn crops_entry() -> MarkedCard { entry("crops", "[Crops will fail] within a decade.", ["g1"]) }

pub fn unsplit_entry() -> MarkedCard {
  entry("seas", "The [seas will rise]. [Crops will fail] within a decade.", ["h1", "h2"])
}

pub fn bare_crops_entry() -> MarkedCard { entry("crops", "Crops will fail within a decade.") }

pub const both_speeches: List<Speech> = [speech("1AC", ["seas", "crops"]), speech("2AC", ["seas"])]

// ## An edited card that raises questions

pub const edited_text =
  "Seas rise fast. Wheat yields may collapse soon. Rich states act now; poor states act now."

pub fn three_highlights() -> MarkedCard {
  text = "[Seas rise] fast. Wheat [yields will collapse] soon. Leaders must [act now]."
  entry("c", text, ["h1", "h2", "h3"])
}

// Only the first of Ana's three highlights can move by itself.
pub fn with_edited_card(story: fn()) {
  with_server(() => {
    Peers.store("c", StoredCard { text: edited_text })
    write_entries([three_highlights()], [speech("1AC", ["c"])])
    story()
  })
}

// ## Three cards and three speeches

pub fn three_entries() -> List<MarkedCard> {
  [
    entry("a", "[Seas rise] fast.", ["h1"]),
    entry("b", "Wheat [yields will collapse] soon.", ["h2"]),
    entry("c", "Leaders must [act now].", ["h3"]),
  ]
}

pub const three_speeches: List<Speech> = [
  speech("1AC", ["a", "b"]),
  speech("2AC", ["c", "a", "c"]),
  speech("1AR", []),
]

// Only b's highlight can't move by itself.
pub fn with_three_cards(story: fn()) {
  with_server(() => {
    Peers.store("a", StoredCard { text: "Update: Seas rise fast." })
    Peers.store("b", StoredCard { text: "Wheat yields may collapse soon." })
    Peers.store("c", StoredCard { text: "Leaders must act now." })
    story()
  })
}

pub fn upload_three(options: Str, speeches: [Speech] = three_speeches) -> CommandResult {
  upload_entries(three_entries(), speeches, options)
}
