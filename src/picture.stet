// Reads the picture of one layer, in which each line is a row of keys:
//
//     [ q ][ w ][ e ]
//       [ a ][ space ]
import unicode
import ./invisible { left_to_right_mark }

const brackets = ascii_set("[]")

// Where a key is drawn. Columns count from 0 as an editor shows them, and `right` is the first
// column after the key.
pub data Slot { row: Size, left: Size, right: Size }

// A blank key has an empty label.
pub data DrawnKey { label: Text, slot: Slot }

pub type Picture { pub readonly keys: List<DrawnKey> = [], pub readonly rows: Size = 0 }
  claim every key in @keys { key.slot.row < @rows and key.slot.left < key.slot.right }
  claim every j in 0..@keys.size {
    every i in 0..j { comes_before(@keys[i].slot, @keys[j].slot) }
  }

pub spec fn comes_before(a: Slot, b: Slot) -> Bool {
  a.row < b.row or (a.row == b.row and a.right <= b.left)
}

pub table RowProblem | message: Str {
  outside_key        | "only spaces can come between keys"
  unclosed_key       | "this key has no closing ]"
}

pub data BadRow { column: Size, problem: RowProblem }

pub fn Picture.new() -> Picture { Picture {} }

// Adds a row below the others.
pub fn Picture.add_row(edit self, line: Str) {
  row = @rows
  @rows += 1
  var rest = line, column: Size = 0
  while not rest.is_empty() {
    if rest.strip_prefix(" ") is some(after_space) {
      rest = after_space
      column += 1
      continue
    }

    if not rest.starts_with("[") { fail BadRow { column, problem: :outside_key } }
    (inside, after_key) = cut_key(rest) else fail BadRow { column, problem: :unclosed_key }
    right = column + unicode.display_width(inside) + 2
    @keys.push(DrawnKey { label: label_of(inside), slot: Slot { row, left: column, right } })
    rest = after_key
    column = right
  }
}

// Splits text that begins with a key into what's between its brackets, and what follows them.
//
// A bracket can be a whole label, as in `[ [ ]` and `[ ] ]`. Any other `[` inside a key means that
// the key wasn't closed before the next one began.
pub fn cut_key(text: Str) -> (Str, Str)? {
  body = try text.strip_prefix("[")
  start = skip_padding(body, 0)
  if body.get(start) is some('[' | ']') {
    end = skip_padding(body, start + 1)
    if body.get(end) == ']' { return (body[..end], body[end + 1..]) }
  }

  next_bracket = try body.find_in(brackets)
  (body[..next_bracket], try body[next_bracket..].strip_prefix("]"))
}

// A mark can't be seen, so it mustn't change where a key such as `[ ] ]` ends.
fn skip_padding(text: Str, from: Size) -> Size {
  from + unicode.split_prefix_where(text[from..], c => c == ' ' or c == left_to_right_mark).0.size
}

// Left-to-right marks around the keys only tell an editor how to show a Hebrew or Arabic row.
pub fn without_marks_outside_keys(line: Str) -> Text {
  var kept = "", rest = line
  loop {
    if cut_key(rest) is some((inside, after_key)) {
      kept += "[{inside}]"
      rest = after_key
    } else {
      c = rest.next_char() else return kept
      if c != left_to_right_mark { kept.push_char(c) }
    }
  }
}

pub fn label_of(inside: Str) -> Text { unicode.nfc(unicode.trim(inside)) }

// Makes a picture from its rows.
pub fn Picture.of(lines: [Str]) -> Picture {
  var picture = Picture.new()
  for line in lines { picture.add_row(line) }
  picture
}
