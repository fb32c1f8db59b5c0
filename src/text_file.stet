// Cuts a drawing or a word list into the lines that its author saw.
import unicode

const byte_order_mark = '\u{feff}'

// `Str.lines` only knows LF and CR LF, and a byte order mark at the very start. But Mac programs
// may end lines with CR or with Unicode's separators, and files that were joined each keep their
// mark.
pub fn lines(contents: Str) -> List<Str> {
  contents.lines()
    .flat_map(line => unicode.split_where(line, c => c is '\r' | '\u{2028}' | '\u{2029}'))
    .map(line => after_byte_order_marks(line))
}

fn after_byte_order_marks(line: Str) -> Str {
  unicode.split_prefix_where(line, c => c == byte_order_mark).1
}

// The line that `lines` would have given if it had no direction marks, which can hide a byte order
// mark from it.
pub fn without_direction_marks(line: Str) -> Text {
  var kept = ""
  for c in line.chars {
    if not is_direction_mark(c) { kept.push_char(c) }
  }

  after_byte_order_marks(kept)
}

fn is_direction_mark(c: Char) -> Bool {
  c is '\u{61c}' | '\u{200e}' | '\u{200f}' | '\u{202a}'..='\u{202e}' | '\u{2066}'..='\u{2069}'
}
