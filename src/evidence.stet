// The team's evidence server. README.md describes its API.
import error
import json { Json }
import web
import ./plan { Change }
import ./quotation { Card }

pub type Server { api: web.Client }

pub fn Server.from_settings() -> Server {
  api = web.from_env(url: "EVIDENCE_URL", bearer: "EVIDENCE_TOKEN")
  Server { api: web.Client { ..api, retry: web.Retry { max_attempts: 3 } } }
}

// `not_found` is a 404, which a wrong address also gets. `gone` is a 410.
pub type Answer = found(Card) | not_found | gone

pub fn Answer.card(self) -> Card? {
  if self is :found(card) { card } else { none }
}

pub fn Server.card(self, id: Str) -> Answer {
  // Reading a card sends nothing but GETs.
  claim never uses network except [web.Client.get_json]

  card = @api.get_json<Card>("/cards/{id}") catch error.Error { cause: :missing, code, .. } {
    return if code == "404" { :not_found } else { :gone }
  }

  :found(card)
}

data SaveRequest is Json { debater: Text, changes: List<Change> }

// The server makes all of the changes, or else none, if any card's version isn't the one given.
// This is sent only once, since the way to try again is to read the cards again.
pub fn Server.save(self, debater: Str, changes: [Change]) {
  // It sends just these changes, and succeeds only if the server accepted them.
  claim never uses network except [web.Client.request]
  claim before web.Client.request(_, path, request) {
    request.method == "POST"
      and path == "/highlights"
      and request.body is :json(body)
      and json.spells(body, SaveRequest { debater, changes })
  }

  // A web page is never the reason that it succeeds.
  claim if succeeds {
    any web.Client.request(_, _, _) returned reply { not is_web_page(reply) }
  }

  body = json.encode(SaveRequest { debater, changes })
  reply =
    @api.request("/highlights", web.Request { method: "POST", body: :json(body), effect: :once })

  // A proxy's sign-in page says nothing of the save, so it's as if the server's reply was lost.
  if is_web_page(reply) {
    fail error.outcome_unknown("a web page came in reply to the save", :unknown, :peer)
  }
}

// This reads bytes, since `header` would overlook a Content-Type that isn't all UTF-8.
fn is_web_page(reply: web.Response) -> Bool {
  reply.headers.bytes("content-type") is some(content_type)
    and content_type.cut(';').0.trim().equals_no_case_ascii("text/html")
}

// Says whether a save was refused because a teammate had changed one of its cards.
pub fn is_stale(failure: error.Error) -> Bool { failure.code == "409" }

pub fn got_no_answer(failure: error.Error) -> Bool {
  failure.code.is_empty() and failure.cause is :down | :timed_out | :unknown | :gone
}

// If the server asks for a longer wait than this, the debater is better off being told.
const max_wait: Duration = 1m

pub fn is_worth_retrying(failure: error.Error) -> Bool {
  failure.wait() <= max_wait
    and (is_stale(failure) or failure.retry_advice() is :retry | :outcome_unknown)
}
