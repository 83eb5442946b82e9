import ./offline { Highlight, MarkedCard, Name }

fn markup_with(ids: [Name] = ["h1", "h2", "h3"]) -> Markup {
  highlights = ids.map(id => Highlight { id, start: 0, end: 4 })
  card = MarkedCard { id: "c", text: "Seas rise.", highlights, erased: ["h0"] }
  Markup { debater: "ana", words_per_minute: 60, cards: [card] }
}

fn quoting(written: Str) -> Answer { :quote(Quote.parse(written) else panic("not a quote")) }

test "a line asks, drops or quotes, and comments and blank lines are ignored" {
  answers = parse("# h3: drop\n\n \t\u{a0}\nh1: ?\nh2: drop\n#\nh3: He said: [act]", markup_with())
  expect answers.to("h1") == :unanswered and answers.to("h2") == :drop
  expect answers.to("h3") == quoting("He said: [act]")
  expect parse("", markup_with()).to("h1") == :unanswered
}

test "a byte-order mark, CR LF and spaces around an answer make no difference" {
  answers = parse("\u{feff}h1:  drop \r\n\r\nh2:  …ast [rise] fa… \r\n", markup_with())
  expect answers.to("h1") == :drop and answers.to("h2") == quoting(" [rise] ")
}

fn mistake_in(contents: Str) -> BadLine? {
  _ = parse(contents, markup_with()) catch e { return e }
  none
}

test "a bad line is refused, with its number among all the lines" {
  (line, problem) = each(
    ("h9: drop", Problem.unknown_id),
    ("h0: drop", Problem.unknown_id),
    (" h2: drop", Problem.unknown_id),
    ("h1: ?", Problem.repeated_id),
    ("h2", Problem.no_colon),
    ("h2:drop", Problem.no_colon),
    (" # why", Problem.no_colon),
    ("h2: ", Problem.not_an_answer),
    ("h2: Drop", Problem.not_an_answer),
    ("h2: drop it", Problem.not_an_answer),
    ("h2: soon[.] Rich", Problem.not_an_answer),
  )
  contents = "# c\n\nh1: {each("?", "drop")}\n{line}\nh3: drop\n"
  expect mistake_in(contents) == BadLine { number: 4, problem }
}

test "a line is for the longest id that it begins with" {
  answers = parse("a: b: drop\na: c: [d]\nc:1: drop", markup_with(["a", "a: b", "c:1"]))
  expect answers.to("a: b") == :drop and answers.to("c:1") == :drop
  expect answers.to("a") == quoting("c: [d]")
}

test "an id is only quoted if it has to be" {
  for id in ["h1", "a: b", " é ", "a#", "[1]"] { expect label(id) == id }
  expect label("#1") == `"#1"` and label("a\nb") == `"a\nb"` and label(`"a"`) == `"\"a\""`
  expect label("a\u{2028}é\u{85}") == `"a\u2028é\u0085"`
}

test "an id that's asked about in quotes can be answered without them" {
  expect parse("a\tb: drop", markup_with(["a\tb"])).to("a\tb") == :drop
}

table Piece       | text: Str {
  letter          | "a"
  colon           | ":"
  space           | " "
  answer          | ": drop"
  hash            | "#"
  quotation_mark  | "\""
  backslash       | "\\"
  bracket         | "["
  line_feed       | "\n"
  carriage_return | "\r"
  byte_order_mark | "\u{feff}"
  line_separator  | "\u{2028}"
}

type AwkwardId = List<Piece> where 1 <= it.size <= 3

test "whatever the ids are, a line is read as an answer for its own highlight and no other" (
  awkward: List<AwkwardId>,
  any_id: Name,
) {
  spelled: List<Name> = awkward.map(pieces => pieces.map(piece => piece.text).join(""))
  ids = Set.of(spelled + [any_id] + spelled.map(id => label(id))).keys()
  markup = markup_with(ids)
  for id in ids {
    answers = parse("{label(id)}: drop\n", markup)
    expect ids.filter(other => answers.to(other) == :drop) == [id]
  }
}
