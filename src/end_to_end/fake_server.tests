// A fake evidence server. Its types are written from README.md, and aren't the program's.
import json { Json }
import server/scenarios { FakeResponse, PeerRequest, Peers }

with scenarios
with Peers = Evidence()

pub data Mark is Json { id: Text, debater: Text, start: Int, end: Int }

pub data StoredCard is Json {
  version: Int = 1,
  text: Text,
  highlights: List<Mark> = [],
  split_into: List<Text> = [],
}

data Put { id: Text, start: Int, end: Int }
data CardChange { card: Text, version: Int, put: List<Put>, remove: List<Text> }
data Save is Json { debater: Text, changes: List<CardChange> }

// A proxy gives its own response to a save, whether or not it has passed that on to the server.
data Interception { is_passed_on: Bool, response: FakeResponse }

// Just before each save arrives, a teammate gives a card the next text in `racing_edits`, and
// deletes any of its cards that's in `doomed`. Each save also meets the next of `interceptions`.
pub shared type Evidence {
  pub readonly cards: Map<Text, StoredCard> = Map(),
  racing_edits: List<(Text, Text)> = [],
  doomed: List<Text> = [],
  interceptions: List<Interception> = [],
}

pub fn Evidence.new() -> Evidence { Evidence {} }

pub Evidence is Peers {
  fn respond(edit self, request: PeerRequest) -> FakeResponse {
    if request.header("authorization") != "Bearer placeholder-token" {
      return FakeResponse { status: 401 }
    }

    if request.route is ["GET", "cards", id] {
      card = @cards.get(id) else return FakeResponse { status: 404 }
      return FakeResponse { body: json.encode(card) }
    }

    // The only other request is a save, and it has no field but those that README.md gives.
    expect request.route == ["POST", "highlights"]
    save = json.decode_strict<Save>(request.body) catch e { panic("a malformed save: {e}") }
    if @interceptions.is_empty() { return @receive(save) }

    interception = @interceptions.remove(0)
    if interception.is_passed_on { _ = @receive(save) }
    interception.response
  }
}

fn Evidence.receive(edit self, save: Save) -> FakeResponse {
  if not @racing_edits.is_empty() {
    (id, text) = @racing_edits.remove(0)
    @cards[id].text = text
    @cards[id].version += 1
  }

  for change in save.changes {
    if @doomed.has(change.card) { _ = @cards.swap_remove(change.card) }
  }

  if save.changes.any(change => @cards.get(change.card)?.version != change.version) {
    return FakeResponse { status: 409 }
  }

  for change in save.changes { @cards[change.card].apply(save.debater, change) }
  FakeResponse { status: 204 }
}

fn StoredCard.apply(edit self, debater: Str, change: CardChange) {
  gone = change.remove + change.put.map(put => put.id)
  if gone.is_empty() { return }

  @version += 1
  @highlights.retain(mark => mark.debater != debater or not gone.has(mark.id))
  for put in change.put {
    @highlights.push(Mark { id: put.id, debater, start: put.start, end: put.end })
  }
}

// ## Setting it up

pub fn Evidence.store(edit self, id: Str, take card: StoredCard) { @cards[id] = card }

pub fn Evidence.split(edit self, id: Str, take into: List<Text>) { @cards[id].split_into = into }

// Gives the card a highlight that Ana saved earlier.
pub fn Evidence.mark(edit self, card: Str, id: Str, start: Int, end: Int) {
  @cards[card].highlights.push(Mark { id, debater: "ana", start, end })
}

pub fn Evidence.race(edit self, id: Str, text: Str) { @racing_edits.push((id, text)) }

pub fn Evidence.doom(edit self, id: Str) { @doomed.push(id) }

pub fn Evidence.intercept(edit self, take response: FakeResponse, is_passed_on: Bool) {
  @interceptions.push(Interception { is_passed_on, response })
}

// ## Looking at what it has

// Returns what the debater has highlighted on the card.
pub fn marked(card_id: Str, debater: Str) -> List<Text> {
  card = Peers.cards[card_id]
  card.highlights
    .filter(mark => mark.debater == debater)
    .map(mark => Text.from_chars(card.text.char_list()[mark.start..mark.end]))
}

// Returns each of the card's highlights as its id and its span, as in "h1 0-9".
pub fn saved_on(card: Str) -> List<Text> {
  Peers.cards[card].highlights.map(mark => "{mark.id} {mark.start}-{mark.end}")
}
