import ./words { Passage, Span }

fn words_of(text: Str) -> List<Text> {
  Passage(text).words.map(word => Text.from_chars(word.spelling))
}

test "spaces and the punctuation around a word aren't part of it" {
  expect words_of(" “Seas rise,” (she\u{a0}said).\n") == ["Seas", "rise", "she", "said"]
  expect words_of("now—or never…ever--again...5") == ["now", "or", "never", "ever", "again", "5"]
  expect words_of("").is_empty() and words_of(" ... ").is_empty()
}

test "punctuation that changes what a word says is part of it" {
  for word in ["can't", "can’t", "non-zero", "$1,500.25", "50%", "-3", ".5", "-.5", "2010–15"] {
    expect words_of("a {word}, b") == ["a", word, "b"]
  }
}

test "a mark that joins two letters is in their word, and ends it before a space" {
  mark = each(".", ",", ":", "'", "’", "-", "‐", "‑", "–")
  expect words_of("a{mark}b c{mark} {mark}d") == ["a{mark}b", "c", "d"]
}

test "a symbol that's read aloud is a word, or part of the one that it touches" {
  symbol = each("$", "%", "‰", "&", "#", "@", "/", "§", "+", "€")
  expect words_of("{symbol} {symbol}5 5{symbol}") == [symbol, "{symbol}5", "5{symbol}"]
}

// Lists the characters in one of Unicode's general categories.
fn chars_in(category: Str) -> List<Char> {
  ranges = unicode.category_ranges(category) else panic("no such category")
  var chars = List<Char>()
  for range in ranges.chunks(2) {
    for code in range[0]..=range[1] { chars.push(Char.of(u32(code)) else panic("not a character")) }
  }

  chars
}

const punctuation = chars_in("P")
const currencies = chars_in("Sc")
const numerals = chars_in("N")
const hyphens = "-‐‑‒–︲﹣－".char_list()  // and short dashes

// The raised single quotation marks, in each of the forms that Unicode gives them.
const apostrophes = punctuation.filter(mark => unicode.nfkc("{mark}") is "'" | "‘" | "’" | "‛")

test "of any run of marks, only a period and a hyphen or an apostrophe keep a word together" {
  // One of these has its accent as a character of its own.
  (left, right) = each(("U.S", "led"), ("café", "été"), ("cafe\u{301}", "s"), ("г", "н"))
  common = hyphens + apostrophes + ".,:—…)".char_list()
  unread = punctuation.filter(mark => words_of("{mark}").is_empty())  // not % or #
  runs = common.flat_map(first => {
    unread.map(other => "{first}{other}")
      + unread.map(other => "{other}{first}")
      + common.flat_map(second => common.map(third => "{first}{second}{third}"))
  })

  for run in runs {
    text = "{left}{run}{right}"
    joins = (hyphens + apostrophes).any(mark => run == ".{mark}")
    expect words_of(text).join(" ") == if joins { text } else { "{left} {right}" }
  }
}

test "a period and a hyphen or an apostrophe join digits too, but no space or symbol" {
  marks = ".{each(hyphens + apostrophes)}"
  for word in ["2{marks}a", "a{marks}2", "٢{marks}٣"] { expect words_of(word) == [word] }
  expect words_of("{marks}a{marks} {marks}b{marks}") == ["a", "b"]
  expect words_of("5%{marks}a{marks}#1") == ["5%", "a", "#1"]
  expect words_of("It fell.-$5") == ["It", "fell", "-$5"]
}

// Each number picks from a list, and wraps around at its end.
data Amount { sign: u8, country: u8, currency: u8?, numeral: u16, point: u8?, unit: u8 }

fn pick<T: Copy>(choices: [T], number: Int) -> T { choices[number % choices.size] }

fn Amount.written(self) -> Text {
  var text = "{pick("-‐‑‒–−+±".char_list(), @sign)}"
  if @currency is some(currency) {
    text.add("{pick(["", "A", "US"], @country)}{pick(currencies, currency)}")
  }

  text.push_char(pick(numerals, @numeral))
  if @point is some(point) { text.add("{pick(".,·٫٬".char_list(), point)}5") }
  text + pick(["", "bn", "%", "‰", "‱", "٪", "؉", "؊", "°", "′", "\u{2033}"], @unit)
}

test "whichever apostrophe a text is written with, its words are in the same places" (
  pieces: List<u8>,
) {
  text = pieces.map(piece => pick(["'", "a", "a'a", "5", ".", "-", ",", " ", "$"], piece)).join("")
  for mark in apostrophes {
    expect Passage(text.replace("'", "{mark}")).words.map(word => word.span)
      == Passage(text).words.map(word => word.span)
  }
}

test "an amount is one word, with its sign, currency, decimals and unit" (amount: Amount) {
  written = amount.written()
  expect words_of("was {written}, or ({written}).") == ["was", written, "or", written]
}

test "a sign or a symbol is part of its amount in any of the forms that Unicode gives it" {
  for mark in punctuation {
    plain = unicode.nfkc("{mark}")
    is_sign = plain is "-" | "‐" | "–"
    if is_sign or plain.char_list().all(char => "%&#@/′".char_list().has(char)) {
      expect words_of("a {mark}5") == ["a", "{mark}5"]
    }
  }
}

const capitals = "ABCDEFGHIJKLMNOPQRSTUVWXYZ".char_list()

test "any three capitals take a sign just where a dollar does" (
  letters: [u8; 3],
  pieces: List<u8>,
) {
  code = Text.from_chars(letters.map(letter => pick(capitals, letter)))
  before = pieces.map(piece => pick([" ", "a", "5", "(", ". ", "-", "–", "—"], piece)).join("")
  for sign in hyphens {
    for after in ["", "5bn", " 5bn", "€5", ".5", ", so", "'s", "-led"] {
      expect words_of("{before}{sign}{code}{after}")
        == words_of("{before}{sign}${after}").map(word => word.replace("$", code))
    }
  }
}

test "a currency's code is exactly three capitals from A to Z, and no letter follows it" {
  word = each("US5", "NATO", "USDs", "USDé", "USDЖ", "THE\u{301}", "Usd", "usd", "ÉTÉ", "РУБ")
  for sign in hyphens { expect words_of("a {sign}{word}") == ["a", word] }
}

test "a dash before a word that isn't an amount is only punctuation" {
  word = each("seas", "US", "CO2")
  expect words_of("{each("-", "‐", "‑", "‒", "–")}{word} -") == [word]
}

test "every letter and digit is in a word" (text: Text) {
  passage = Passage(text)
  for at, char in passage.chars {
    if unicode.is_letter(char) or char.is_digit() {
      expect passage.phrase_at(Span { start: at, end: at + 1 }) is not none
    }
  }
}
