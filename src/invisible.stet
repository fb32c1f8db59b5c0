// The characters that a file's author can't see, and that its readers drop or treat as spaces.
import unicode

pub const left_to_right_mark = '\u{200e}'
const byte_order_mark = '\u{feff}'

pub fn is_zero_width_space(c: Char) -> Bool { c is '\u{200b}' | '\u{2060}' | '\u{feff}' }

fn is_direction_mark(c: Char) -> Bool {
  c is '\u{61c}' | '\u{200e}' | '\u{200f}' | '\u{202a}'..='\u{202e}' | '\u{2066}'..='\u{2069}'
}

pub fn without_direction_marks(text: Str) -> Text {
  var kept = ""
  for c in text.chars {
    if not is_direction_mark(c) { kept.push_char(c) }
  }

  kept
}

pub fn after_byte_order_marks(text: Str) -> Str {
  unicode.split_prefix_where(text, c => c == byte_order_mark).1
}
