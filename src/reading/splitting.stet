// Splits a file into lines, and a line into words.
import unicode

// Unicode's line breaks, other than LF.
const line_breaks: List<Text> = ["\r\n", "\r", "\u{b}", "\u{c}", "\u{85}", "\u{2028}", "\u{2029}"]

// A file's lines, without their comments or the space around them.
pub fn lines_of(text: Str) -> List<Text> {
  var plain: Text = text.trim_prefix("\u{feff}")
  for line_break in line_breaks { plain = plain.replace(line_break, "\n") }
  plain.lines().map(line => "{unicode.trim(line.cut('#').0)}")
}

const gaps = ascii_set(" ,\t")

// A line that's read a word at a time. What's left of it is still as it was typed.
pub type Words { rest: Str }

pub fn Words.new(line: Str) -> Words { Words { rest: line.trim_start_chars(gaps) } }

pub fn Words.is_empty(self) -> Bool { @rest.is_empty() }

// Takes the next word, in lower case. An am or pm after one space or comma is part of it.
pub fn Words.next(edit self) -> Text? {
  if @is_empty() { return none }
  var word = @take_to_gap().lower_ascii()
  while @is_at_am_or_pm() {
    @rest = @rest[1..]
    word.add(@take_to_gap().lower_ascii())
  }

  @rest = @rest.trim_start_chars(gaps)
  word
}

fn Words.take_to_gap(edit self) -> Str {
  whole = @rest
  end = whole.bytes.find_in(gaps) else whole.size
  @rest = whole[end..]
  whole[..end]
}

fn Words.is_at_am_or_pm(self) -> Bool {
  @rest.bytes is [' ' | ',', 'a' | 'A' | 'p' | 'P', 'm' | 'M', ..]
}

pub fn Words.peek(self) -> Text? {
  var ahead = Words { rest: @rest }
  ahead.next()
}

// Whether the words that are left are these, and no more.
pub fn Words.are_just(self, expected: [Str]) -> Bool {
  var ahead = Words { rest: @rest }
  for word in expected {
    if ahead.next() != word { return false }
  }

  ahead.is_empty()
}

// Takes the next word and any that a dash ties to it, and returns them as one, with plain dashes.
// It's empty at the end of the line.
pub fn Words.next_range(edit self) -> Text {
  var range = ""
  while range.is_empty() or range.ends_with("-") or @is_at_dash() {
    word = @next() else break
    range.add(word.replace("–", "-"))
  }

  range
}

fn Words.is_at_dash(self) -> Bool { @rest.starts_with("-") or @rest.starts_with("–") }

// The rest of the line as it was typed, if it begins with this keyword. It may be in any language,
// so any of Unicode's spaces can set it off.
pub fn Words.typed_after(self, keyword: Str) -> Str? {
  typed = unicode.trim_where(@rest, is_space_or_comma)
  if not typed.bytes.starts_with_no_case_ascii(keyword) { return none }
  after = typed[keyword.size..]
  if after.chars.first() is some(letter) and not is_space_or_comma(letter) { return none }
  unicode.trim_where(after, is_space_or_comma)
}

fn is_space_or_comma(letter: Char) -> Bool { letter == ',' or letter.is_space() }
