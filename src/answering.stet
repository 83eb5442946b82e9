// Reads the answers file, where a debater says what to do with a highlight.
import io
import json
import unicode
import ./offline { Markup }
import ./quote { Quote }

pub type Answer = unanswered | drop | quote(Quote)

pub type Answers { by_id: Map<Text, Answer> = Map() }

pub fn Answers.new() -> Answers { Answers {} }

pub fn Answers.to(self, id: Str) -> Answer { @by_id.get(id) else :unanswered }

// Returns the ids that have a line, even if it's only a question.
pub fn Answers.ids(self) -> Set<Text> { Set.of(@by_id.keys()) }

table Problem   | message: LogLine {
  no_colon      | "expected ID: ANSWER"
  unknown_id    | "the offline file has no highlight with this id"
  repeated_id   | "an earlier line has this id"
  not_an_answer | "expected ?, drop, or a quote with one pair of brackets around some of its words"
}

pub type BadLine { number: Int, problem: Problem }

pub BadLine is Shown {
  fn text(self) -> LogLine { "line {@number}: {@problem.message}" }
}

// There are no answers if no file was named, or it's missing.
pub fn read(path: Path?, markup: Markup) -> Answers {
  named = path else return Answers()
  contents = io.read_text(named) catch io.Error { reason: :missing, .. } { "" }
  parse(contents, markup)
}

pub fn parse(contents: Str, markup: Markup) -> Answers {
  ids = ids_by_spelling(markup)
  var by_id = Map<Text, Answer>()
  for index, line in contents.lines() {
    if is_ignored(line) { continue }

    number = index + 1
    (id, rest) = cut_id(line, ids) else fail BadLine {
      number,
      problem: if line.contains(": ") { :unknown_id } else { :no_colon },
    }

    if by_id.has(id) { fail BadLine { number, problem: :repeated_id } }
    by_id[id] = parse_answer(rest) else fail BadLine { number, problem: :not_an_answer }
  }

  Answers { by_id }
}

// Returns the ids that have a line, in a file that may be half edited.
pub fn ids_in(contents: Str, markup: Markup) -> Set<Text> {
  ids = ids_by_spelling(markup)
  lines = contents.lines().filter(line => not is_ignored(line))
  Set.of(lines.filter_map(line => cut_id(line, ids)?.0))
}

fn is_ignored(line: Str) -> Bool { line.starts_with("#") or unicode.trim(line).is_empty() }

fn parse_answer(text: Str) -> Answer? {
  trimmed = unicode.trim(text)
  match trimmed {
    "?" => :unanswered
    "drop" => :drop
    else => :quote(try Quote.parse(trimmed))
  }
}

// ## Ids
// An id can be any text at all, so not every id can begin a line as it is.

// Spells an id so that its line is read back. One that begins with a quotation mark is quoted too,
// so that no two ids have the same label.
pub fn label(id: Str) -> Text {
  chars = id.char_list()
  if chars is not ['#' | '"' | '\u{feff}', ..]
      and not chars.any(char => char.is_unsafe_to_print()) {
    return id
  }

  json.encode(Text.from_chars(chars)).char_list().map(escape).join("")
}

// JSON leaves some line breaks and control characters as they are.
fn escape(char: Char) -> Text {
  if char.is_unsafe_to_print() { "\\u{Int(char).hex(4)}" } else { "{char}" }
}

// A highlight goes by its label, and by its bare id unless that's another's label.
fn ids_by_spelling(markup: Markup) -> Map<Text, Text> {
  ids = markup.cards.flat_map(card => card.highlights.map(highlight => highlight.id))
  var by_spelling = Map<Text, Text>()
  for id in ids { by_spelling[id] = id }
  for id in ids { by_spelling[label(id)] = id }
  by_spelling
}

// Returns the line's id and the rest of it. An id may have a colon in it, and so may a quote, so
// this takes the longest id that the line begins with.
fn cut_id(line: Str, ids: Map<Text, Text>) -> (Text, Text)? {
  for at in reverse 0..line.size {
    if line.bytes[at..].starts_with(": ") and ids.get(line[..at]) is some(id) {
      return (id, line[at + 2..])
    }
  }

  none
}
