// Decides where a word ends. NOTES.md gives these rules as a debater would notice them.
import unicode

// Punctuation around a word isn't part of it, so a teammate can correct that without disturbing a
// highlight. Punctuation that changes what the word says is part of it.
pub fn is_in_word(chars: [Char], at: Size) -> Bool {
  require at < chars.size

  match kind_of(chars[at]) {
    :letter => true
    :joiner => is_between_letters(chars, at)
    :apostrophe => is_between_letters(chars, at) or extends_abbreviation(chars, at - 1)
    :hyphen => is_between_letters(chars, at)
      or extends_abbreviation(chars, at - 1)
      or begins_number(chars, at)
    :period =>
      is_between_letters(chars, at) or extends_abbreviation(chars, at) or begins_number(chars, at)
    :separator => false
  }
}

type CharKind =
  | letter  // also a digit, or a symbol that's read aloud, such as $ or %
  | period
  | hyphen  // or a short dash
  | apostrophe
  | joiner  // other punctuation that can be inside a word, as in "1,500"
  | separator

fn kind_of(char: Char) -> CharKind {
  match char {
    '.' => :period
    '-' | '‐' | '‑' | '‒' | '–' | '︲' | '﹣' | '－' => :hyphen
    '\'' | '’' | '‘' | '‛' | '＇' => :apostrophe
    ',' | ':' | '·' | '٫' | '٬' => :joiner

    // Unicode calls these punctuation, but they're read aloud.
    '%' | '﹪' | '％' | '٪' | '‰' | '؉' | '‱' | '؊' | '′' | '\u{2033}' | '‴' | '⁗' => :letter
    '&' | '﹠' | '＆' | '#' | '﹟' | '＃' | '@' | '﹫' | '＠' | '/' | '\u{ff0f}' | '§' => :letter
    else => if char.is_space() or is_punctuation(char) { :separator } else { :letter }
  }
}

fn is_punctuation(char: Char) -> Bool { unicode.category(char).label.starts_with("P") }

// An accent can be a character of its own, and then it counts as part of its letter.
fn is_alphabetic(char: Char) -> Bool {
  unicode.is_letter(char) or unicode.category(char).label.starts_with("M")
}

fn is_numeral(char: Char) -> Bool { unicode.category(char).label.starts_with("N") }

fn is_between_letters(chars: [Char], at: Size) -> Bool {
  [at - 1, at + 1].all(side => chars.get(side) is some(char) and kind_of(char) is :letter)
}

// Says that there's a period here and then one hyphen or apostrophe, with a letter or a digit on
// each side, as in "U.S.-backed" and "U.S.'s".
fn extends_abbreviation(chars: [Char], at: Int) -> Bool {
  chars.get(at) == '.'
    and chars.get(at + 1) is some(mark)
    and kind_of(mark) is :hyphen | :apostrophe
    and [at - 1, at + 2].all(side => {
      chars.get(side) is some(char) and (is_alphabetic(char) or is_numeral(char))
    })
}

// The last mark of "rose...5" or "rose--5" doesn't begin a number, but both marks of "-.5" do.
fn begins_number(chars: [Char], at: Size) -> Bool {
  require at < chars.size

  if chars.get(at - 1) == chars[at] { return false }
  if chars[at] == '.' {
    starts_with_decimals(chars[at..])
  } else {
    starts_with_amount(chars[at + 1..])
  }
}

fn starts_with_decimals(chars: [Char]) -> Bool {
  chars is ['.', digit, ..] and unicode.is_digit(digit)
}

// An amount begins with a numeral, as "3" and "½" do, or with a currency, as "$3", "US$3" and
// "USD3" do.
fn starts_with_amount(chars: [Char]) -> Bool {
  starts_with_decimals(chars)
    or (chars.first() is some(first) and is_numeral(first))
    or (chars.first_where(char => char is not 'A'..='Z') is some(symbol)
      and unicode.category(symbol) is :currency_symbol)
    or starts_with_currency_code(chars)
}

// Text can't settle what's a currency's code, so it's any three capitals that no letter follows.
fn starts_with_currency_code(chars: [Char]) -> Bool {
  chars is ['A'..='Z', 'A'..='Z', 'A'..='Z', ..]
    and not (chars.get(3) is some(next) and is_alphabetic(next))
}
