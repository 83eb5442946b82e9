// A server that fails or sends something unexpected, and a network that fails.
import server/scenarios {
  Behavior, CommandResult, Peers, checkpoint, run_command, set_peer, set_peer_behavior,
}
import ../offline { Name }
import ./fake_server { Evidence, Mark, StoredCard, marked, saved_on }
import ./helpers { entry, upload_entries, upload_to_edited, upload_unedited }
import ./samples { expect_all_uploaded, with_server }

with scenarios
with Peers = Evidence()

// ## Unexpected cards

test "a field that the server's card shouldn't have is ignored" {
  with_server(() => {
    body = `{"version": 1, "text": "Seas rise fast.", "highlights": [], "owner": "ben"}`
    set_peer_behavior("evidence", Behavior { path: "/cards/c", body })
    expect upload_unedited().exit_code == 0 and saved_on("c") == ["h1 0-9"]
  })
}

test "a card isn't uploaded if a teammate's highlight on it has a negative position" {
  with_server(() => {
    bens = Mark { id: "b1", debater: "ben", start: -1, end: 4 }
    now = StoredCard { text: "Seas rise fast.", highlights: [bens] }
    since = checkpoint()
    run = upload_to_edited("[Seas rise] fast.", now)
    expect run.exit_code == 3 and since.outgoing_calls("POST").is_empty()
    expect run.stdout.contains("  1AC: unknown until c is uploaded\n")
    expect run.stdout.contains("\n  c: not uploaded (")
  })
}

// ## Saves that fail

test "a save that's put off for a minute is tried again, after that long" {
  with_server(() => {
    headers: List<(Text, Text)> = [("retry-after", "60")]
    set_peer_behavior("evidence", Behavior { path: "/highlights", response: :status(429), headers })
    since = checkpoint()
    started = Clock.now()
    expect run_command("ana.json").exit_code == 3
    expect since.outgoing_calls("POST").size == 10 and Clock.now() - started >= 8m
  })
}

test "a save that's forbidden, or put off for an hour, isn't sent again" {
  with_server(() => {
    response = scenarios.PeerResponse.status(each(403, 429))
    headers: List<(Text, Text)> = [("retry-after", "3600")]
    set_peer_behavior("evidence", Behavior { path: "/highlights", response, headers })
    since = checkpoint()
    expect run_command("ana.json").exit_code == 3
    expect since.outgoing_calls("POST").size == 2
  })
}

test "a save that's stale, and put off for an hour, isn't waited for" {
  with_server(() => {
    headers: List<(Text, Text)> = [("retry-after", "3600")]
    set_peer_behavior("evidence", Behavior { path: "/highlights", response: :status(409), headers })
    since = checkpoint()
    started = Clock.now()
    expect run_command("ana.json").exit_code == 3
    expect since.outgoing_calls("POST").size == 2 and Clock.now() - started < 1m
  })
}

// A tournament's wi-fi often sends every request to its sign-in page.
test "a save that's redirected to a page that loads isn't taken as saved" {
  with_server(() => {
    response = scenarios.PeerResponse.status(each(301, 302, 303, 307))
    headers: List<(Text, Text)> = [("location", "/cards/crops")]
    set_peer_behavior("evidence", Behavior { path: "/highlights", response, headers })
    run = run_command("ana.json")
    expect run.exit_code == 3 and run.stdout.starts_with("Saved 0 of 3 highlights.\n")
  })
}

test "a save whose reply is lost is confirmed by reading the card" {
  with_server(() => {
    set_peer_behavior("evidence", Behavior { path: "/highlights", delay: 20s })
    since = checkpoint()
    expect run_command("ana.json").exit_code == 0
    expect since.outgoing_calls("POST").size == 2
    expect_all_uploaded()
  })
}

test "a save that may have got through isn't reported as refused" {
  with_server(() => {
    set_peer_behavior("evidence", Behavior { path: "/highlights", response: :stall })
    run = run_command("ana.json")
    expect run.exit_code == 3 and run.stdout.contains("seas: may not be uploaded (")
  })
}

test "whatever fails, a highlight is saved whole or not at all, and a second run finishes the job" {
  with_server(() => {
    Peers.store("seas", StoredCard { text: "seas will", split_into: ["cities"] })
    Peers.store("cities", StoredCard { text: "rise and cities flood." })
    is_saved = simulate(() => run_command("ana.json")).exit_code == 0
    saved = marked("seas", "ana") + marked("cities", "ana")
    expect saved == ["seas will", "rise", "cities flood"] or (saved.is_empty() and not is_saved)

    expect run_command("ana.json").exit_code == 0
    expect marked("seas", "ana") + marked("cities", "ana") == ["seas will", "rise", "cities flood"]
    expect marked("crops", "ana") == ["Crops fail"]
  })
}

// ## Whether the upload goes on

fn upload_five_cards() -> CommandResult {
  cards = List.filled_by(5, n => entry("c{n}", "Seas rise."))
  for card in cards { Peers.store(card.id, StoredCard { text: card.text }) }
  upload_entries(cards)
}

test "a card that can't be read doesn't stop the others" {
  with_server(() => {
    set_peer_behavior("evidence", Behavior { path: "/cards/seas", body: each("<html>", "\{}") })
    expect run_command("ana.json").exit_code == 3
    expect marked("seas", "ana").is_empty() and marked("crops", "ana") == ["Crops fail"]
  })
}

test "the upload stops once the server hasn't answered for three cards in a row" {
  with_server(() => {
    set_peer("evidence", each(:stall, :drop))
    since = checkpoint()
    run = upload_five_cards()
    expect run.exit_code == 3
    expect run.stdout.ends_with("  c4: not tried, as the server had stopped answering\n")
    expect not since.outgoing_calls("GET /cards/c2").is_empty()
    expect since.outgoing_calls("GET /cards/c3").is_empty()
  })
}

test "the upload goes on past any number of cards that are gone, or unanswered now and then" {
  with_server(() => {
    ids: List<Name> = ["gone1", "gone2", "gone3", "slow1", "slow2", "gone4", "slow3"]
    for n in 1..=3 {
      set_peer_behavior("evidence", Behavior { path: "/cards/slow{n}", response: :stall })
    }

    crops = entry("crops", "[Crops fail] in heat.", ["h1"])
    run = upload_entries(ids.map(id => entry(id, "Seas rise.")) + [crops])
    expect run.exit_code == 3 and run.stdout.count(": not uploaded (") == 3
    expect marked("crops", "ana") == ["Crops fail"]
  })
}

test "the upload goes on for as long as the server answers, however badly" {
  with_server(() => {
    set_peer_behavior(
      "evidence",
      each(Behavior { body: "<html>" }, Behavior { response: :status(500) }),
    )
    since = checkpoint()
    expect upload_five_cards().exit_code == 3
    expect since.outgoing_calls("GET").size == 5
  })
}
