// What the debater is told after an upload.
import printf
import ./evidence
import ./offline { MarkedCard, Markup, Pace, Speech }
import ./plan { SetAside }
import ./quotation { Quotation }
import ./upload { Failure, Outcome }
import ./words { Passage, Span }

// `outcomes` has one for each of the file's cards.
pub fn write(markup: Markup, outcomes: [Outcome]) -> Text {
  require outcomes.size == markup.cards.size

  words_by_part = latest_counts(outcomes)
  var tallies = Map<Text, Tally>(), attention = List<Text>()
  for index, card in markup.cards {
    tallies[card.id] = tally(card, outcomes[index], words_by_part)
    attention.append(attention_lines(card, outcomes[index]))
  }

  marked = markup.cards.sum(card => card.highlights.size)
  saved = marked - tallies.values().sum(each => each.unsaved_highlights)
  times = markup.speeches.map(speech => time_line(speech, tallies, markup.words_per_minute))
  "Saved {saved} of {marked.with_noun("highlight", "highlights")}.\n"
    + section("Reading time at {markup.words_per_minute} words a minute", times)
    + section("Needs attention", attention)
}

// The lines quote what teammates typed, which mustn't be able to control the terminal.
fn section(title: Str, lines: [Text]) -> Text {
  if lines.is_empty() { return "" }
  "\n{title}\n" + lines.map(line => "  {printf.replace_control_chars(line)}\n").join("")
}

// ## Reading time

// `words_now` is none if the upload failed, since the card on the server could have anything on it.
data Tally { words_offline: Size, words_now: Size?, unsaved_highlights: Size }

// Two entries can share a part, and then only the later count has the highlights of both.
fn latest_counts(outcomes: [Outcome]) -> Map<Text, Size> {
  var counts = Map<Text, Size>()
  for outcome in outcomes {
    :uploaded(receipt) = outcome else continue
    for part, words in receipt.words_to_read { counts[part] = words }
  }

  counts
}

fn tally(card: MarkedCard, outcome: Outcome, words_by_part: Map<Text, Size>) -> Tally {
  words_offline = Passage(card.text).count_covered(card.highlights.map(each => each.span()))
  match outcome {
    :uploaded(receipt) => Tally {
      words_offline,
      words_now: receipt.current.parts.sum(part => words_by_part[part.id]),
      unsaved_highlights: receipt.plan.set_aside.size,
    }
    :missing => Tally { words_offline, words_now: 0, unsaved_highlights: card.highlights.size }
    :failed(_) | :not_tried => Tally {
      words_offline,
      words_now: none,
      unsaved_highlights: card.highlights.size,
    }
  }
}

fn time_line(speech: Speech, tallies: Map<Text, Tally>, pace: Pace) -> Text {
  var words_offline: Size = 0, words_now: Size = 0, unsaved = 0
  for id in speech.cards {
    card = tallies.get(id) else panic("a speech's cards are all in the file")
    words_now += card.words_now else return "{speech.name}: unknown until {id} is uploaded"
    words_offline += card.words_offline
    unsaved += card.unsaved_highlights
  }

  now = "{clock_time(reading_seconds(words_now, pace))} for {words_now.with_noun("word", "words")}"
  line = "{speech.name}: {now} (offline {clock_time(reading_seconds(words_offline, pace))})"
  if unsaved == 0 { return line }
  "{line}, with {unsaved.with_noun("highlight", "highlights")} still to place"
}

fn reading_seconds(words: Size, words_per_minute: Pace) -> Int {
  // There's time to read every word, and a second less wouldn't be enough.
  claim (result - 1) * words_per_minute < words * 60 <= result * words_per_minute

  (words * 60).ceil_div(words_per_minute)
}

fn clock_time(seconds: Int) -> Text { "{seconds / 60}:{(seconds % 60).zero_pad(2)}" }

// ## What needs attention

fn attention_lines(card: MarkedCard, outcome: Outcome) -> List<Text> {
  match outcome {
    :uploaded(receipt) => {
      chars = card.text.char_list()
      receipt.plan.set_aside.flat_map(each => review_lines(card.id, chars, each, receipt.current))
    }
    :missing => ["{card.id}: not uploaded, as the server has no such card"]
    :failed(failure) => ["{card.id}: {describe(failure)}"]
    :not_tried => ["{card.id}: not tried, as the server had stopped answering"]
  }
}

fn describe(failure: Failure) -> Text {
  state = if failure.is_in_doubt { "may not be uploaded" } else { "not uploaded" }
  if evidence.is_stale(failure.error) { return "{state}, as teammates kept changing it" }
  "{state} ({failure.error.operator_message()})"
}

// A common word can be in hundreds of places.
const max_places_shown = 5

fn review_lines(card: Str, old_chars: [Char], review: SetAside, current: Quotation) -> List<Text> {
  var lines: List<Text> = [
    "{card}, highlight {review.highlight.id}: {review.doubt.explanation}",
    "  offline: {excerpt(old_chars, review.highlight.span())}",
  ]
  for place in review.places.first_items(max_places_shown) {
    part = current.parts.first_where(part => part.span.overlaps(place))
      else panic("every word is on a card")
    at = place.start - part.span.start
    lines.push("  {part.id} at {at}: {excerpt(current.passage.chars, place)}")
  }

  if review.places.size > max_places_shown {
    lines.push("  and {review.places.size - max_places_shown} more")
  }

  lines
}

const context_chars = 24

// Shows the span in brackets, on one line, with some of the text on each side.
fn excerpt(chars: [Char], span: Span) -> Text {
  before = chars[..span.start].last_items(context_chars)
  after = chars[span.end..].first_items(context_chars)
  opening = if before.size < span.start { "…" } else { "" }
  closing = if span.end + after.size < chars.size { "…" } else { "" }
  "{opening}{one_line(before)}[{one_line(chars[span.start..span.end])}]{one_line(after)}{closing}"
}

fn one_line(chars: [Char]) -> Text {
  Text.from_chars(chars.map(char => if char.is_space() { ' ' } else { char }))
}
