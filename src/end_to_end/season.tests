// Compares whole uploads with a model of any splits, any file, any answers and any speech. The
// model is written from README.md, and has to stay separate from the code that it checks.
import server/scenarios { Peers, checkpoint, write_file }
import ../offline { MarkedCard, Name }
import ./fake_server { Evidence, Mark, StoredCard }
import ./helpers { answers_file, entry, speech, upload_entries }
import ./samples { with_server }

with scenarios
with Peers = Evidence()

// A card has a word for each entry to mark, and no word is on two cards. So c's text is
// "ca cb cc cd ce", and entry b's highlight "cb" is on that card's second word.
type Id = a | b | c | d | e
type Ids = List<Id> where it.size <= 5

fn text_of(card: Id) -> Text { Id.all.map(entry => highlight_id(card, entry)).join(" ") }

fn highlight_id(card: Id, entry: Id) -> Name { card.name + entry.name }

fn mark_on(card: Id, entry: Id) -> Mark {
  start = 3 * Int(entry)
  Mark { id: highlight_id(card, entry), debater: "ana", start, end: start + 2 }
}

// What an entry does with its highlight on one card's word.
type Action = keep | mark | erase

// What the answers file says about that highlight. A quote is of the entry's word on any card.
type Reply = no_line | question | drop | quote(Id)

// `has_earlier` means that each card begins with a piece of each of the entry's highlights.
data Habit { actions: [Action; 5], replies: [Reply; 5], has_earlier: Bool }

// The splits may make a loop, or name a card twice. The file has an entry for each of `listed`.
// If there's a `speech`, it's the one that's uploaded, and reads those of its cards that are
// listed.
data Season {
  split_into: [Ids; 5],
  listed: Ids,
  habits: [Habit; 5],
  has_answers: Bool,
  speech: Ids?,
}

fn Season.uploaded(self) -> List<Id> {
  Set.of(@listed).keys().filter(entry => @speech?.has(entry) else true)
}

// Lists the card and all that it was split into, in reading order, without entering `stops`.
fn Season.follow(self, card: Id, stops: [Id], edit found: List<Id>) {
  found.push(card)
  for next in @split_into[Int(card)] {
    if not found.has(next) and not stops.has(next) { @follow(next, stops, edit found) }
  }
}

fn Season.reach(self, card: Id, stops: [Id] = []) -> List<Id> {
  var found = List<Id>()
  @follow(card, stops, edit found)
  found
}

// An entry has all that its card was split into, but for each listed card in that, and whatever
// that one was split into.
fn Season.parts(self, entry: Id) -> List<Id> {
  whole = @reach(entry)
  others = whole.filter(card => card != entry and @listed.has(card))
  whole.filter(card => not others.any(other => @reach(other, stops: [entry]).has(card)))
}

// The offline text is the whole quotation, as it was before any split.
fn Season.file_entry(self, id: Id) -> MarkedCard {
  actions = @habits[Int(id)].actions
  whole = @reach(id)
  ids = whole.filter(card => actions[Int(card)] is :mark).map(card => highlight_id(card, id))
  var text = whole.map(text_of).join(" ")
  for word in ids { text = text.replace(word, "[{word}]") }

  erased = Id.all.filter(card => actions[Int(card)] is :erase).map(card => highlight_id(card, id))
  MarkedCard { ..entry(id.name, text, ids), erased }
}

// The cards whose word the entry has a highlight on, in the file's order.
fn Season.marked_cards(self, entry: Id) -> List<Id> {
  @reach(entry).filter(card => @habits[Int(entry)].actions[Int(card)] is :mark)
}

fn Season.reply(self, entry: Id, card: Id) -> Reply {
  is_asked = @has_answers and @marked_cards(entry).has(card)
  if is_asked { @habits[Int(entry)].replies[Int(card)] } else { :no_line }
}

fn Season.answer_lines(self, entry: Id) -> List<Text> {
  Id.all.filter_map(card => match @reply(entry, card) {
    :no_line => none
    :question => "{highlight_id(card, entry)}: ?\n"
    :drop => "{highlight_id(card, entry)}: drop\n"
    :quote(other) => "{highlight_id(card, entry)}: [{highlight_id(other, entry)}]\n"
  })
}

// Returns the card where the entry's highlight on this card's word is saved, if it is.
fn Season.destination(self, entry: Id, card: Id) -> Id? {
  if not @marked_cards(entry).has(card) { return none }
  to = match @reply(entry, card) {
    :no_line | :question => card
    :drop => return none
    :quote(other) => other
  }

  if @parts(entry).has(to) { to } else { none }
}

fn Season.marks_before(self, card: Id) -> List<Mark> {
  Id.all.filter(entry => @habits[Int(entry)].has_earlier).flat_map(entry => {
    Id.all.map(other => Mark { ..mark_on(card, entry), id: highlight_id(other, entry) })
  })
}

fn Season.marks_after(self, card: Id) -> List<Mark> {
  var marks = @marks_before(card)
  for entry in @uploaded() {
    if not @parts(entry).has(card) { continue }

    for other in Id.all {
      action = @habits[Int(entry)].actions[Int(other)]
      id = highlight_id(other, entry)
      to = @destination(entry, other)
      if to is not none or action is :erase or @reply(entry, other) is :drop {
        marks.retain(mark => mark.id != id)
      }

      if to == card { marks.push(Mark { ..mark_on(card, entry), id }) }
    }
  }

  marks
}

fn Season.words_to_read(self, entry: Id) -> Int {
  @parts(entry).sum(card => Set.of(@marks_after(card).map(mark => mark.start)).size)
}

// The highlights whose words, or whose quotes, are on a card that isn't one of the entry's parts.
fn Season.set_aside(self, entry: Id) -> List<Id> {
  @marked_cards(entry)
    .filter(card => @destination(entry, card) is none and @reply(entry, card) is not :drop)
}

fn Season.questions(self, entry: Id) -> List<Text> {
  @set_aside(entry)
    .filter(card => @has_answers and @reply(entry, card) is :no_line)
    .map(card => "{highlight_id(card, entry)}: ?")
}

fn expect_upload_as_modeled(season: Season) {
  with_server(() => {
    for card in Id.all {
      split_into = season.split_into[Int(card)].map(next => "{next.name}")
      highlights = season.marks_before(card)
      Peers.store(card.name, StoredCard { text: text_of(card), highlights, split_into })
    }

    // There's a speech for each entry, and one that reads them all, as often as they're listed.
    listed = Set.of(season.listed).keys()
    var speeches = listed.map(id => (id.name, List.filled(1, id))) + [("all", season.listed)]
    if season.speech is some(ids) { speeches.push(("next", ids.filter(id => listed.has(id)))) }
    cards = listed.map(id => season.file_entry(id))
    named = speeches.map(((name, ids)) => speech(name, ids.map(id => id.name)))

    answers = listed.flat_map(id => season.answer_lines(id)).join("")
    write_file("answers.txt", answers)
    options = [
      if season.has_answers { "--answers answers.txt" } else { "" },
      if season.speech is none { "" } else { "--speech next" },
    ].join(" ")

    first = upload_entries(cards, named, options)
    for card in Id.all {
      expect Peers.cards[card.name].highlights.sorted_by(mark => mark.id[..])
        == season.marks_after(card).sorted_by(mark => mark.id[..])
    }

    uploaded = season.uploaded()
    reviews = uploaded.flat_map(
      id => season.set_aside(id).map(card => "{id.name}, highlight {highlight_id(card, id)}: ")
    )
    dropped = uploaded.sum(id => Id.all.count(card => season.reply(id, card) is :drop))
    total = uploaded.sum(id => season.file_entry(id).highlights.size)
    expect first.exit_code == if reviews.is_empty() { 0 } else { 1 }
    expect first.stdout.starts_with("Saved {total - dropped - reviews.size} of {total} highlight")
    expect first.stdout.contains(", and dropped {dropped}.\n") == (dropped > 0)
    expect first.stdout.count(", highlight ") == reviews.size
    expect reviews.all(review => first.stdout.contains(review))

    left_out = listed.size - uploaded.size
    expect first.stdout.count("Left out ") == min(left_out, 1)
    expect left_out == 0 or first.stdout.lines()[1].starts_with("Left out {left_out} other card")

    timed = if season.speech is none { speeches[..] } else { speeches.last_items(1) }
    expect first.stdout.count(" (offline ") == timed.size
    for (name, ids) in timed {
      words = ids.sum(id => season.words_to_read(id))
      expect first.stdout.contains(
        "  {name}: {words / 60}:{(words % 60).zero_pad(2)} for {words} word"
      )
    }

    asked = answers_file()
    added = asked.strip_prefix(answers) else panic("an answer was lost")
    expect added.lines().filter(line => not line.starts_with("#")).join("\n")
      == uploaded.flat_map(id => season.questions(id)).join("\n")
    expect added.count(" now: ") == uploaded.count(id => not season.questions(id).is_empty())

    since = checkpoint()
    expect upload_entries(cards, named, options) == first
    expect since.outgoing_calls("POST").is_empty() and answers_file() == asked
  })
}

test "each entry changes and times just its own parts, and a second upload agrees" (
  season: Season,
) {
  expect_upload_as_modeled(Season { ..season, speech: none })
}

test "uploading any speech changes, times and asks about just its own entries" (
  season: Season,
  cards: Ids,
) {
  expect_upload_as_modeled(Season { ..season, speech: cards })
}
