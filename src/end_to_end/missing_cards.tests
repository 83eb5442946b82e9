// A server that lacks some of the cards, or all of them.
import server/scenarios { Behavior, CommandResult, Peers, set_peer_behavior }
import ./fake_server { Evidence, StoredCard }
import ./helpers { entry, speech, upload_entries }
import ./samples { with_server }

with scenarios
with Peers = Evidence()

const no_cards_hint = "The server has none of this file's cards. Check EVIDENCE_URL."

// Uploads the first of these cards, which are all of the 1AC.
fn upload_c_and_d(count: Size = 2) -> CommandResult {
  cards = [entry("c", "[Seas rise] fast.", ["h1"]), entry("d", "[Crops fail] fast.", ["h2"])]
  upload_entries(cards[..count], [speech("1AC", cards[..count].map(card => card.id))])
}

test "if every card gets a 404, the upload has failed, and the report says to check the address" {
  with_server(() => {
    expect upload_c_and_d() == CommandResult {
      exit_code: 3,
      stdout: """
        Saved 0 of 2 highlights.
        The server has none of this file's cards. Check EVIDENCE_URL.

        Reading time at 60 words a minute
          1AC: unknown until c is uploaded

        Needs attention
          c: not uploaded (the server answered 404)
          d: not uploaded (the server answered 404)

        """,
    }

    alone = upload_c_and_d(1)
    expect alone.exit_code == 3 and alone.stdout.count(no_cards_hint) == 1
  })
}

test "if the server has one of the cards, a 404 means that the other is gone" {
  with_server(() => {
    Peers.store("c", StoredCard { text: "Seas rise fast." })
    expect upload_c_and_d() == CommandResult {
      exit_code: 1,
      stdout: """
        Saved 1 of 2 highlights.

        Reading time at 60 words a minute
          1AC: 0:02 for 2 words (offline 0:04), with 1 highlight still to place

        Needs attention
          d: not uploaded, as the server has no such card

        """,
    }
  })
}

test "a file with no cards is no failure" {
  with_server(() => {
    expect upload_entries([]) == CommandResult { stdout: "Saved 0 of 0 highlights.\n" }
  })
}

// What the server does about a card, and what comes of that if another card gets no 404.
table Fate            | exit_code: u8 | time: Str {
  not_found           | 1             | "0:00 "
  found               | 0             | "0:02 "
  gone_for_good       | 1             | "0:00 "
  deleted_before_save | 1             | "0:00 "
  forbidden           | 3             | "unknown until "
  unanswered          | 3             | "unknown until "
}

fn arrange(id: Str, fate: Fate) {
  if fate is :found | :deleted_before_save { Peers.store(id, StoredCard { text: "Seas rise." }) }

  path = "/cards/{id}"
  match fate {
    :not_found | :found => {}
    :gone_for_good => set_peer_behavior("evidence", Behavior { path, response: :status(410) })
    :deleted_before_save => Peers.doom(id)
    :forbidden => set_peer_behavior("evidence", Behavior { path, response: :status(403) })
    :unanswered => set_peer_behavior("evidence", Behavior { path, response: :drop })
  }
}

test "the address is blamed, and no speech is timed, just when every answer is a 404" {
  fates = List.filled_by(each(1..=3), _ => each(Fate.all))
  with_server(() => {
    cards = List.filled_by(fates.size, n => entry("c{n}", "[Seas rise].", ["h{n}"]))
    for n, card in cards { arrange(card.id, fates[n]) }
    run = upload_entries(cards, cards.map(card => speech(card.id, [card.id])))

    if fates.all(fate => fate is :not_found) {
      expect run.exit_code == 3 and run.stdout.count(no_cards_hint) == 1
      expect run.stdout.count(": unknown until ") == cards.size
      expect run.stdout.count(": not uploaded (") == cards.size
    } else {
      expect run.exit_code == fates.map(fate => fate.exit_code).max()
      expect not run.stdout.contains(no_cards_hint)
      for n, fate in fates { expect run.stdout.contains("  c{n}: {fate.time}") }
    }
  })
}
