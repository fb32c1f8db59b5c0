// Cuts a drawing or a word list into the lines that its author saw.
import unicode
import ./invisible

// `Str.lines` only knows LF and CR LF, and a byte order mark at the very start. But Mac programs
// may end lines with CR or with Unicode's separators, and files that were joined each keep their
// mark.
pub fn lines(contents: Str) -> List<Str> {
  contents.lines()
    .flat_map(line => unicode.split_where(line, c => c is '\r' | '\u{2028}' | '\u{2029}'))
    .map(line => invisible.after_byte_order_marks(line))
}
