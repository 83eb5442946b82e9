// The team's evidence server. README.md describes its API.
import error
import json { Json }
import web
import ./plan { Change }
import ./quotation { Card }

pub type Server { api: web.Client }

pub fn Server.from_settings() -> Server {
  api = web.from_env(url: "EVIDENCE_URL", bearer: "EVIDENCE_TOKEN")
  Server { api: web.Client { ..api, retry: web.Retry { max_attempts: 3 } } }
}

// `not_found` is a 404, which a wrong address also gets. `gone` is a 410.
pub type CardReply = found(Card) | not_found | gone

pub fn CardReply.card(self) -> Card? {
  if self is :found(card) { card } else { none }
}

pub fn Server.card(self, id: Str) -> CardReply {
  // Reading a card sends nothing but GETs.
  claim never uses network except [web.Client.get_json]

  card = @api.get_json<Card>("/cards/{id}") catch error.Error { cause: :missing, code, .. } {
    return if code == "404" { :not_found } else { :gone }
  }

  :found(card)
}

data SaveRequest is Json { debater: Text, changes: List<Change> }

// The server makes all of the changes, or else none, if any card's version isn't the one given.
// This is sent only once, since the way to try again is to read the cards again.
pub fn Server.save(self, debater: Str, changes: [Change]) {
  // It sends just these changes, and then only reads the reply and closes it.
  claim never uses network except [web.Client.open, web.Call.next, web.Http.close]
  claim before web.Client.open(_, path, sent, _) {
    sent.method == "POST"
      and path == "/highlights"
      and sent.body is :json(body)
      and json.spells(body, SaveRequest { debater, changes })
  }

  // It succeeds only on a 2xx whose headers were read, and aren't those of a web page.
  claim if succeeds {
    any web.Client.open(_, _, _, _) returned reply { not is_web_page(reply.response) }
  }

  body = json.encode(SaveRequest { debater, changes })
  request = web.Request { method: "POST", body: :json(body), effect: :once }

  // Unlike `Client.request`, this keeps the headers of a 2xx whose body breaks off.
  reply = @api.open("/highlights", request, time_limit: web.default_timeout) catch failure {
    _ = failure.require_success(request)
    fail lost_reply("the reply to the save couldn't be read")
  }

  if is_web_page(reply.response) { fail lost_reply("a web page came in reply to the save") }
  skip_body(reply)
}

// A proxy's sign-in page says nothing of the save, and nor does a reply that can't be read, so it's
// as if the server's reply was lost.
fn lost_reply(take reason: error.Sentence) -> error.Error {
  // So it counts toward the cards in a row that stop the upload, even if reads still work.
  claim was_silent(result)

  error.outcome_unknown(reason, :unknown, :peer)
}

// This reads the raw headers, since `header` overlooks one that's repeated or isn't all UTF-8.
fn is_web_page(response: web.Response) -> Bool {
  response.headers.raw().any(((name, value)) => {
    name.equals_no_case_ascii("content-type")
      and value.cut(';').0.split(',').any(each => each.trim().equals_no_case_ascii("text/html"))
  })
}

// The body is only read so that its connection can be used again, so it needn't all arrive.
fn skip_body(take reply: web.Call) {
  var piece = List<u8>()
  loop {
    has_more = reply.next(edit piece) catch _ { false }
    if not has_more { return }
  }
}

// Says whether a save was refused because a teammate had changed one of its cards.
pub fn is_stale(failure: error.Error) -> Bool { failure.code == "409" }

// Says whether nothing was heard from the server itself: it couldn't be reached, it took too long,
// or its reply was lost. That includes a web page in reply to a save, which `lost_reply` gives the
// cause `:unknown`. The upload stops after a few such cards in a row.
pub fn was_silent(failure: error.Error) -> Bool {
  failure.code.is_empty() and failure.cause is :down | :timed_out | :unknown | :gone
}

// If the server asks for a longer wait than this, the debater is better off being told.
const max_wait: Duration = 1m

pub fn is_worth_retrying(failure: error.Error) -> Bool {
  failure.wait() <= max_wait
    and (is_stale(failure) or failure.retry_advice() is :retry | :outcome_unknown)
}
