// Reads what one line of a drawing says, without regard to the others. README.md has the format.
import unicode
import ./invisible { left_to_right_mark }
import ./keyboard { Pairs }

const brackets = ascii_set("[]")

// The most code points that NFC composes into one, as for ᾂ.
const max_letter_parts = 4

pub type Statement =
  | nothing    // a blank line or a comment
  | row(Text)  // with only printable characters
  | layer(Heading)
  | key(Text, Meaning)

// A layer that stays after typing returns to itself.
pub data Heading { name: Text, returns_to: Text }

// What a `key` line says that a label means.
pub type Meaning =
  | types(Text)
  | changes_next(Pairs)
  | changes_last(Pairs)
  | opens(Text)
  | sends(Text)

pub data BadLine { message: Text }

pub fn read(line: Str) -> Statement {
  if is_blank_or_comment(line) { return :nothing }

  // Direction marks are unprintable, so a row loses those that it's allowed before it's checked.
  // No later step sees a mark.
  row = as_row(line)
  check_printable(row else line)
  if row is some(keys) { return :row(keys) }

  (keyword, rest) = cut_word(line)
  if keyword == "key" {
    (label, meaning) = parse_definition(rest) else fail BadLine {
      message: "expected `key [LABEL]`, and then `types \"TEXT\"`, `changes next \"PAIRS\"`, `changes last \"PAIRS\"`, `opens LAYER` or `sends COMMAND`",
    }

    return :key(label, meaning)
  }

  if keyword == "layer" and parse_heading(rest) is some(heading) { return :layer(heading) }
  fail BadLine {
    message: "expected a row of keys, a `key` line, `layer NAME` or `layer NAME returns to LAYER`",
  }
}

fn is_blank_or_comment(line: Str) -> Bool {
  content = unicode.split_prefix_where(line, is_ascii_space).1
  content.is_empty() or content.starts_with("#")
}

fn check_printable(text: Str) {
  if text.char_list().first_where(c => c.is_unsafe_to_print()) is some(c) {
    what = if c == '\t' { "a tab" } else { "the control character U+{Int(c).hex(4).upper_ascii()}" }
    fail BadLine { message: "this line has {what}, which a drawing can't hold" }
  }
}

// ## The three kinds of space

// These may fill a blank line, or come before a comment.
fn is_ascii_space(c: Char) -> Bool { c is ' ' | '\t' | '\u{c}' }

// These are trimmed from a label, and separate an accent key's pairs.
fn is_unicode_space(c: Char) -> Bool { c.is_space() }

// These separate the words of a `key` or `layer` line.
fn is_space_or_zero_width(c: Char) -> Bool {
  is_unicode_space(c) or invisible.is_zero_width_space(c)
}

// ## Keys in brackets

// If the line is a row, returns it without the left-to-right marks outside its keys, which only
// tell an editor how to show Hebrew or Arabic. Any inside a key are kept, to be rejected.
fn as_row(line: Str) -> Text? {
  // A row that begins with a tab is still a row, so it's rejected for that and not for its marks.
  start = unicode.split_prefix_where(line, c => c == ' ' or c.is_unsafe_to_print()).1
  if not start.starts_with("[") { return none }

  var row = "", rest = line
  loop {
    if cut_key(rest) is some((inside, after_key)) {
      row += "[{inside}]"
      rest = after_key
    } else {
      c = rest.next_char() else return row
      if c != left_to_right_mark { row.push_char(c) }
    }
  }
}

// Splits text that begins with a key into what's between its brackets, and what follows them.
//
// A bracket can be a whole label, as in `[ [ ]` and `[ ] ]`. Any other `[` inside a key means that
// the key wasn't closed before the next one began.
pub fn cut_key(text: Str) -> (Str, Str)? {
  body = try text.strip_prefix("[")
  start = skip_padding(body, 0)
  if body.get(start) is some('[' | ']') {
    end = skip_padding(body, start + 1)
    if body.get(end) == ']' { return (body[..end], body[end + 1..]) }
  }

  next_bracket = try body.find_in(brackets)
  (body[..next_bracket], try body[next_bracket..].strip_prefix("]"))
}

// A mark can't be seen, so it mustn't change where a key such as `[ ] ]` ends.
fn skip_padding(text: Str, from: Size) -> Size {
  from + unicode.split_prefix_where(text[from..], c => c == ' ' or c == left_to_right_mark).0.size
}

pub fn label_of(inside: Str) -> Text { unicode.nfc(unicode.trim_where(inside, is_unicode_space)) }

// ## `key` and `layer` lines

fn trim_spaces_and_zero_width(text: Str) -> Str { unicode.trim_where(text, is_space_or_zero_width) }

// Returns the first word and the rest, both trimmed.
fn cut_word(text: Str) -> (Str, Str) {
  (word, rest) =
    unicode.split_prefix_where(trim_spaces_and_zero_width(text), c => not is_space_or_zero_width(c))
  (word, trim_spaces_and_zero_width(rest))
}

// Reads what follows the word `layer`.
fn parse_heading(text: Str) -> Heading? {
  composed = unicode.nfc(text)
  match unicode.split_where(composed, is_space_or_zero_width).filter(word => not word.is_empty()) {
    [name] => Heading { name, returns_to: name }
    [name, "returns", "to", other] => Heading { name, returns_to: other }
    else => none
  }
}

// Reads what follows the word `key`. It can't be composed as a whole, since a pair has to be cut as
// it's written.
fn parse_definition(text: Str) -> (Text, Meaning)? {
  (inside, phrase) = try cut_key(text)
  label = label_of(inside)
  if label.is_empty() { return none }
  (label, try parse_meaning(phrase))
}

fn parse_meaning(phrase: Str) -> Meaning? {
  (verb, operand) = cut_word(phrase)
  match verb {
    "types" => :types(unicode.nfc(try unquoted(operand)))
    "changes" => match cut_word(operand) {
      ("next", pairs) => :changes_next(parse_pairs(try unquoted(pairs)))
      ("last", pairs) => :changes_last(parse_pairs(try unquoted(pairs)))
      else => none
    }
    "opens" => :opens(try parse_name(operand))
    "sends" => :sends(try parse_name(operand))
    else => none
  }
}

fn parse_name(text: Str) -> Text? {
  (name, rest) = cut_word(text)
  if name.is_empty() or not rest.is_empty() { return none }
  unicode.nfc(name)
}

// The text runs to the last quote, so it needs no escapes. But an earlier quote with a space or a #
// after it looks like the end, and what follows is more likely a remark than something to type.
fn unquoted(quoted: Str) -> Str? {
  text = try (try quoted.strip_prefix(`"`)).strip_suffix(`"`)
  if text.is_empty() { return none }
  for (at, c) in unicode.char_indices(text) {
    if (is_space_or_zero_width(c) or c == '#') and text[..at].ends_with(`"`) { return none }
  }

  text
}

// ## An accent key's pairs

fn parse_pairs(text: Str) -> Pairs {
  if text.has('"') {
    fail BadLine { message: "an accent key's pairs can't hold a quote" }
  }

  var pairs = Pairs()
  for pair in unicode.split_where(text, is_unicode_space) {
    if pair.is_empty() { continue }
    (letter, changed) = cut_pair(pair) else fail BadLine {
      message: "\"{unicode.nfc(pair)}\" isn't two code points, a letter and its result",
    }

    if letter == changed {
      fail BadLine { message: "\"{letter}{changed}\" changes nothing" }
    }

    if pairs.has(letter) { fail BadLine { message: "\"{letter}\" begins two pairs" } }
    pairs[letter] = changed
  }

  if pairs.is_empty() {
    fail BadLine { message: "an accent key needs at least one pair" }
  }

  pairs
}

// Each half is composed by itself, since composing them together could reorder their marks.
fn cut_pair(pair: Str) -> (Char, Char)? {
  if composed_letter(pair) is not none { return none }
  for parts in 1..=max_letter_parts {
    first = pair.first_chars(parts)
    letter = composed_letter(first) else continue
    changed = composed_letter(pair[first.size..]) else continue
    return (letter, changed)
  }

  none
}

fn composed_letter(text: Str) -> Char? {
  [letter] = unicode.nfc(text).char_list() else return none
  letter
}
