// Decides where a word ends. NOTES.md gives these rules as a debater would notice them.
import unicode

// Punctuation around a word isn't part of it, so a teammate can correct that without disturbing a
// highlight. Punctuation that changes what the word says is part of it.
pub fn is_in_word(chars: [Char], at: Size) -> Bool {
  require at < chars.size

  // Both marks of the ".-" in "U.S.-backed" are in the word. That pair is found by its period,
  // which is one character back from the hyphen or the apostrophe.
  match kind_of(chars[at]) {
    :spoken => true
    :joiner => is_between_spoken(chars, at)
    :apostrophe => is_between_spoken(chars, at) or extends_abbreviation(chars, period_at: at - 1)
    :hyphen => is_between_spoken(chars, at)
      or extends_abbreviation(chars, period_at: at - 1)
      or begins_number(chars, at)
    :period => is_between_spoken(chars, at)
      or extends_abbreviation(chars, period_at: at)
      or begins_number(chars, at)
    :separator => false
  }
}

type CharKind =
  | spoken  // a letter, a digit, or a symbol that's read aloud, such as $ or %
  | period
  | hyphen  // or a short dash
  | apostrophe
  | joiner  // other punctuation that can be inside a word, as in "1,500"
  | separator

fn kind_of(char: Char) -> CharKind {
  match char {
    '.' => :period
    '-' | '‐' | '‑' | '‒' | '–' | '︲' | '﹣' | '－' => :hyphen
    '\'' | '’' | '‘' | '‛' | '＇' => :apostrophe
    ',' | ':' | '·' | '٫' | '٬' => :joiner

    // Unicode calls these punctuation, but they're read aloud.
    '%' | '﹪' | '％' | '٪' | '‰' | '؉' | '‱' | '؊' | '′' | '\u{2033}' | '‴' | '⁗' => :spoken
    '&' | '﹠' | '＆' | '#' | '﹟' | '＃' | '@' | '﹫' | '＠' | '/' | '\u{ff0f}' | '§' => :spoken
    else => if char.is_space() or is_punctuation(char) { :separator } else { :spoken }
  }
}

fn is_punctuation(char: Char) -> Bool { unicode.category(char).label.starts_with("P") }

// An accent can be a character of its own, and then it counts as part of its letter.
fn is_letter(char: Char) -> Bool {
  unicode.is_letter(char) or unicode.category(char).label.starts_with("M")
}

fn is_numeral(char: Char) -> Bool { unicode.category(char).label.starts_with("N") }

fn is_between_spoken(chars: [Char], at: Size) -> Bool {
  [at - 1, at + 1].all(side => chars.get(side) is some(char) and kind_of(char) is :spoken)
}

// Says that there's a period and then one hyphen or apostrophe, with a letter or a digit on each
// side, as in "U.S.-backed" and "U.S.'s". A symbol won't do, so "fell.-$5" is two words.
fn extends_abbreviation(chars: [Char], period_at: Int) -> Bool {
  chars.get(period_at) == '.'
    and chars.get(period_at + 1) is some(mark)
    and kind_of(mark) is :hyphen | :apostrophe
    and [period_at - 1, period_at + 2].all(side => {
      chars.get(side) is some(char) and (is_letter(char) or is_numeral(char))
    })
}

// The last mark of "rose...5" or "rose--5" doesn't begin a number, but both marks of "-.5" do.
fn begins_number(chars: [Char], at: Size) -> Bool {
  require at < chars.size

  if chars.get(at - 1) == chars[at] { return false }
  if chars[at] == '.' {
    starts_with_decimals(chars[at..])
  } else {
    starts_with_amount(chars[at + 1..])
  }
}

fn starts_with_decimals(chars: [Char]) -> Bool {
  chars is ['.', digit, ..] and unicode.is_digit(digit)
}

// An amount begins with a numeral, as "3" and "½" do, or with a currency, as "$3", "US$3" and
// "USD3" do.
fn starts_with_amount(chars: [Char]) -> Bool {
  starts_with_decimals(chars)
    or (chars.first() is some(first) and is_numeral(first))
    or (chars.first_where(char => char is not 'A'..='Z') is some(symbol)
      and unicode.category(symbol) is :currency_symbol)
    or starts_with_currency_code(chars)
}

// Text can't settle what's a currency's code, so it's any three capitals that no letter follows.
fn starts_with_currency_code(chars: [Char]) -> Bool {
  chars is ['A'..='Z', 'A'..='Z', 'A'..='Z', ..]
    and not (chars.get(3) is some(next) and is_letter(next))
}
