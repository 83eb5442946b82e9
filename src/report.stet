// What the debater is told after an upload.
import printf
import ./evidence
import ./offline { MarkedCard, Pace, Speech }
import ./plan { SetAside }
import ./quotation { Quotation }
import ./selection { Selection }
import ./upload { Failure, Outcome }
import ./words { Passage, Span }

// `outcomes` has one for each of the selected cards.
pub fn write(selected: Selection, outcomes: [Outcome]) -> Text {
  require outcomes.size == selected.cards.size

  // Each speech is timed at the debater's pace, from a tally of what happened to each entry.
  claim before time_line(_, tallies, pace) {
    pace == selected.markup.words_per_minute and every index, card in selected.cards {
      tallies.get(card.id) is some(found) and found.is_true_of(card, outcomes[index], outcomes)
    }
  }

  // The report ends with what needs attention, and that leaves nothing out.
  claim last section(_, lines) returned ending
    and result.ends_with(ending)
    and every index, card in selected.cards { reports(lines, card.id, outcomes[index]) }

  is_address_blamed = upload.blames_address(outcomes)
  words_by_part = latest_counts(outcomes)
  var tallies = Map<Text, Tally>(), attention = List<Text>()
  for index, card in selected.cards {
    invariant every done in 0..index {
      tallies.get(selected.cards[done].id) is some(found)
        and found.is_true_of(selected.cards[done], outcomes[done], outcomes)
    }

    invariant every done in 0..index { reports(attention, selected.cards[done].id, outcomes[done]) }

    tallies[card.id] = tally(card, outcomes[index], words_by_part, is_address_blamed)
    attention.append(attention_lines(card, outcomes[index], is_address_blamed))
  }

  marked = selected.cards.sum(card => card.highlights.size)
  dropped = outcomes.sum(dropped_count)
  saved = marked - dropped - tallies.values().sum(each => each.unsaved_highlights)
  and_dropped = if dropped == 0 { "" } else { ", and dropped {dropped}" }
  pace = selected.markup.words_per_minute
  times = selected.speeches().map(speech => time_line(speech, tallies, pace))
  "Saved {saved} of {marked.with_noun("highlight", "highlights")}{and_dropped}.\n"
    + left_out_line(selected.left_out_count())
    + address_hint(selected, is_address_blamed)
    + section("Reading time at {pace} words a minute", times)
    + section("Needs attention", attention)
}

fn dropped_count(outcome: Outcome) -> Size {
  if outcome is :uploaded(receipt) { receipt.plan.dropped.size } else { 0 }
}

fn left_out_line(count: Int) -> Text {
  if count == 0 { "" } else { "Left out {count.with_noun("other card", "other cards")}.\n" }
}

fn address_hint(selected: Selection, is_address_blamed: Bool) -> Text {
  if not is_address_blamed { return "" }
  whose = if selected.speech is none { "file's" } else { "speech's" }
  "The server has none of this {whose} cards. Check EVIDENCE_URL.\n"
}

// The lines quote what teammates typed, which mustn't be able to control the terminal.
fn section(title: Str, lines: [Text]) -> Text {
  if lines.is_empty() { return "" }
  "\n{title}\n" + lines.map(line => "  {printf.replace_control_chars(line)}\n").join("")
}

// ## Reading time

// `words_now` is none if the upload failed, since the card on the server could have anything on it.
data Tally { words_offline: Size, words_now: Size?, unsaved_highlights: Size }

// Two entries can share a part, and then only the later count has the highlights of both.
spec fn latest_count(outcomes: [Outcome], part: Str) -> Size? {
  outcome = outcomes.last() else return none
  if outcome is :uploaded(receipt) and receipt.words_to_read.get(part) is some(words) {
    return words
  }

  latest_count(outcomes[..outcomes.size - 1], part)
}

// Says that the tally has the words on all of the entry's parts, and each highlight that wasn't
// saved or dropped.
spec fn Tally.is_true_of(self, card: MarkedCard, outcome: Outcome, all: [Outcome]) -> Bool {
  match outcome {
    :uploaded(receipt) => @unsaved_highlights == receipt.plan.set_aside.size
      and @words_now is some(words)
      and words == receipt.current.parts.sum(part => latest_count(all, part.id) else 0)
    :not_found if upload.blames_address(all) =>
      @unsaved_highlights == card.highlights.size and @words_now is none
    :not_found | :gone => @unsaved_highlights == card.highlights.size and @words_now == 0
    :failed(_) | :not_tried => @unsaved_highlights == card.highlights.size and @words_now is none
  }
}

fn latest_counts(outcomes: [Outcome]) -> Map<Text, Size> {
  claim every part: Text { result.get(part) == latest_count(outcomes, part) }

  var counts = Map<Text, Size>()
  for outcome in outcomes {
    :uploaded(receipt) = outcome else continue
    for part, words in receipt.words_to_read { counts[part] = words }
  }

  counts
}

fn tally(
  card: MarkedCard,
  outcome: Outcome,
  words_by_part: Map<Text, Size>,
  is_address_blamed: Bool,
) -> Tally {
  words_offline = Passage(card.text).count_covered(card.highlights.map(each => each.span()))
  words_now: Size? = match outcome {
    :uploaded(receipt) => receipt.current.parts.sum(part => words_by_part[part.id])
    :not_found if is_address_blamed => none
    :not_found | :gone => 0
    :failed(_) | :not_tried => none
  }

  unsaved_highlights = if outcome is :uploaded(receipt) {
    receipt.plan.set_aside.size
  } else {
    card.highlights.size
  }

  Tally { words_offline, words_now, unsaved_highlights }
}

fn time_line(speech: Speech, tallies: Map<Text, Tally>, pace: Pace) -> Text {
  // A speech has a time only if each of its cards has a count, and a card counts each time it's
  // listed.
  claim before known_time_line(name, words, _, unsaved, at_pace) {
    name == speech.name
      and at_pace == pace
      and (every id in speech.cards { tallies.get(id)?.words_now is not none })
      and words == speech.cards.sum(id => tallies.get(id)?.words_now else 0)
      and unsaved == speech.cards.sum(id => tallies.get(id)?.unsaved_highlights else 0)
  }

  claim if every id in speech.cards { tallies.get(id)?.words_now is not none } {
    any known_time_line(_, _, _, _, _) returned line { result == line }
  }

  var words_offline: Size = 0, words_now: Size = 0, unsaved = 0
  for id in speech.cards {
    card = tallies.get(id) else panic("a selected speech's cards are all selected")
    words_now += card.words_now else return "{speech.name}: unknown until {id} is uploaded"
    words_offline += card.words_offline
    unsaved += card.unsaved_highlights
  }

  known_time_line(speech.name, words_now, words_offline, unsaved, pace)
}

fn known_time_line(
  name: Str,
  words_now: Size,
  words_offline: Size,
  unsaved: Int,
  pace: Pace,
) -> Text {
  now = "{clock_time(reading_seconds(words_now, pace))} for {words_now.with_noun("word", "words")}"
  line = "{name}: {now} (offline {clock_time(reading_seconds(words_offline, pace))})"
  if unsaved == 0 { return line }
  "{line}, with {unsaved.with_noun("highlight", "highlights")} still to place"
}

fn reading_seconds(words: Size, words_per_minute: Pace) -> Int {
  // There's time to read every word, and a second less wouldn't be enough.
  claim (result - 1) * words_per_minute < words * 60 <= result * words_per_minute

  (words * 60).ceil_div(words_per_minute)
}

fn clock_time(seconds: Int) -> Text { "{seconds / 60}:{(seconds % 60).zero_pad(2)}" }

// ## What needs attention

// Says that a line names each highlight that was set aside, or the card if it wasn't uploaded.
spec fn reports(lines: [Text], card: Str, outcome: Outcome) -> Bool {
  if outcome is :uploaded(receipt) {
    every review in receipt.plan.set_aside {
      any line in lines {
        line.starts_with("{card}, highlight {review.highlight.id}: ")
      }
    }
  } else {
    any line in lines { line.starts_with("{card}: ") }
  }
}

fn attention_lines(card: MarkedCard, outcome: Outcome, is_address_blamed: Bool) -> List<Text> {
  claim reports(result, card.id, outcome)

  match outcome {
    :uploaded(receipt) => {
      chars = card.text.char_list()
      receipt.plan.set_aside.flat_map(each => review_lines(card.id, chars, each, receipt.current))
    }
    :not_found if is_address_blamed => ["{card.id}: not uploaded (the server answered 404)"]
    :not_found | :gone => ["{card.id}: not uploaded, as the server has no such card"]
    :failed(failure) => ["{card.id}: {describe(failure)}"]
    :not_tried => ["{card.id}: not tried, as the server had stopped answering"]
  }
}

fn describe(failure: Failure) -> Text {
  state = if failure.is_in_doubt { "may not be uploaded" } else { "not uploaded" }
  if evidence.is_stale(failure.error) { return "{state}, as teammates kept changing it" }
  "{state} ({failure.error.operator_message()})"
}

// A common word can be in hundreds of places.
const max_places_shown = 5

pub fn review_lines(
  card: Str,
  old_chars: [Char],
  review: SetAside,
  current: Quotation,
) -> List<Text> {
  claim result.size > 0 and result[0].starts_with("{card}, highlight {review.highlight.id}: ")

  var lines: List<Text> = [
    "{card}, highlight {review.highlight.id}: {review.doubt.explanation}",
    "  offline: {excerpt(old_chars, review.highlight.span())}",
  ]
  for place in review.places.first_items(max_places_shown) {
    part = current.parts.first_where(part => part.span.overlaps(place))
      else panic("every word is on a card")
    at = place.start - part.span.start
    lines.push("  {part.id} at {at}: {excerpt(current.passage.chars, place)}")
  }

  if review.places.size > max_places_shown {
    lines.push("  and {review.places.size - max_places_shown} more")
  }

  lines
}

const context_chars = 24

// Shows the span in brackets, on one line, with some of the text on each side.
fn excerpt(chars: [Char], span: Span) -> Text {
  before = chars[..span.start].last_items(context_chars)
  after = chars[span.end..].first_items(context_chars)
  opening = if before.size < span.start { "…" } else { "" }
  closing = if span.end + after.size < chars.size { "…" } else { "" }
  "{opening}{one_line(before)}[{one_line(chars[span.start..span.end])}]{one_line(after)}{closing}"
}

pub fn one_line(chars: [Char]) -> Text {
  Text.from_chars(chars.map(char => if char.is_space() { ' ' } else { char }))
}
