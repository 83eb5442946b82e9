// A web page in reply to a save, as a proxy might send.
import server/scenarios { CommandResult, FakeResponse, Peers, checkpoint }
import ./fake_server { Evidence, StoredCard, saved_on }
import ./helpers { entry, paths_called, short_report, upload_entries, upload_unedited }
import ./samples { with_server }

with scenarios
with Peers = Evidence()

fn sign_in_page() -> FakeResponse {
  FakeResponse {
    headers: [("Content-Type", "text/html; charset=utf-8")],
    body: "<html>Sign in</html>",
  }
}

fn error_page(status: u16) -> FakeResponse {
  FakeResponse { status, headers: [("Content-Type", "text/html")], body: "<html>Sorry</html>" }
}

test "a save that only ever gets a sign-in page is sent five times, and isn't taken as saved" {
  with_server(() => {
    for _ in 0..9 { Peers.intercept(sign_in_page(), is_passed_on: false) }
    since = checkpoint()
    expect upload_unedited() == CommandResult {
      exit_code: 3,
      stdout: """
        Saved 0 of 1 highlight.

        Reading time at 60 words a minute
          1AC: unknown until c is uploaded

        Needs attention
          c: may not be uploaded (a web page came in reply to the save)

        """,
    }

    expect since.outgoing_calls("POST").size == 5 and saved_on("c").is_empty()
  })
}

test "a save that's made is confirmed by a 204, or after a sign-in page by reading the card" {
  (response, reads) = each((sign_in_page(), 2), (FakeResponse { status: 204 }, 1))
  with_server(() => {
    Peers.intercept(response, is_passed_on: true)
    since = checkpoint()
    expect upload_unedited()
      == short_report("Saved 1 of 1 highlight.", "0:02 for 2 words (offline 0:02)")
    expect since.outgoing_calls("POST").size == 1 and since.outgoing_calls("GET").size == reads
    expect saved_on("c") == ["h1 0-9"]
  })
}

test "a save that's forbidden by a web page isn't sent again" {
  with_server(() => {
    Peers.intercept(error_page(403), is_passed_on: false)
    since = checkpoint()
    run = upload_unedited()
    expect run.exit_code == 3 and paths_called(since) == ["/cards/c", "/highlights"]
    expect run.stdout.contains("  c: not uploaded (the peer refused it: 403)\n")
  })
}

test "a save that gets a 503 with a web page is sent again, after a new reading" {
  with_server(() => {
    Peers.intercept(error_page(503), is_passed_on: false)
    since = checkpoint()
    expect upload_unedited().exit_code == 0 and saved_on("c") == ["h1 0-9"]
    expect paths_called(since) == ["/cards/c", "/highlights", "/cards/c", "/highlights"]
  })
}

const page_types: List<Text> = ["text/html", "Text/HTML;charset=UTF-8", "text/html ; level=1"]

const other_types: List<Text> = [
  "application/json",
  "application/xhtml+xml",
  "text/html-like",
  `text/plain; was="text/html"`,
]

fn typed_response(content_type: Str) -> FakeResponse {
  FakeResponse {
    ..sign_in_page(),
    status: each(200, 202, 204),
    headers: [("content-type", content_type)],
  }
}

type SaveReply = lost | web_page | other_type | no_type

test "on any try, a web page confirms no more than a lost reply, and any other 2xx confirms" {
  tries = each(1..=5)
  reply = each(SaveReply.all)
  confirms = reply is :other_type | :no_type
  is_made = confirms or each(false, true)
  response = match reply {
    :lost => FakeResponse { status: 0 }
    :web_page => typed_response(each(page_types))
    :other_type => typed_response(each(other_types))
    :no_type => FakeResponse { status: 204 }
  }

  with_server(() => {
    for _ in 1..tries {
      Peers.intercept(FakeResponse { status: 409 }, is_passed_on: false)
    }

    Peers.intercept(response, is_passed_on: is_made)
    since = checkpoint()
    run = upload_unedited()

    is_read_again = not confirms and tries < 5
    is_sent_again = is_read_again and not is_made
    expect since.outgoing_calls("GET").size == if is_read_again { tries + 1 } else { tries }
    expect since.outgoing_calls("POST").size == if is_sent_again { tries + 1 } else { tries }
    if confirms or is_read_again {
      expect run.exit_code == 0 and saved_on("c") == ["h1 0-9"]
    } else {
      expect run.exit_code == 3 and run.stdout.contains("  c: may not be uploaded (")
    }
  })
}

test "the upload stops once three cards' saves in a row get only web pages, as if they were lost" {
  response = each(FakeResponse { status: 0 }, sign_in_page())
  with_server(() => {
    cards = List.filled_by(4, n => entry("c{n}", "[Seas rise].", ["h{n}"]))
    for card in cards { Peers.store(card.id, StoredCard { text: card.text }) }
    for _ in 0..15 { Peers.intercept(response, is_passed_on: false) }
    run = upload_entries(cards)
    expect run.exit_code == 3 and run.stdout.count(": may not be uploaded (") == 3
    expect run.stdout.ends_with("  c3: not tried, as the server had stopped answering\n")
  })
}
