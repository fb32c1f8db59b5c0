// Reads the picture of one layer, in which each line is a row of keys:
//
//     [ q ][ w ][ e ]
//       [ a ][ space ]
import unicode
import ./wording { cut_key, label_of }

// Where a key is drawn. Columns count from 0 as an editor shows them, and `right` is the first
// column after the key.
pub data Slot { row: Size, left: Size, right: Size }

// A blank key has an empty label.
pub data DrawnKey { label: Text, slot: Slot }

pub type Picture { pub readonly keys: List<DrawnKey> = [], pub readonly rows: Size = 0 }
  claim every key in @keys { key.slot.row < @rows and key.slot.left < key.slot.right }
  claim every j in 0..@keys.size {
    every i in 0..j { comes_before(@keys[i].slot, @keys[j].slot) }
  }

pub spec fn comes_before(a: Slot, b: Slot) -> Bool {
  a.row < b.row or (a.row == b.row and a.right <= b.left)
}

pub table RowProblem | message: Str {
  outside_key        | "only spaces can come between keys"
  unclosed_key       | "this key has no closing ]"
}

pub data BadRow { column: Size, problem: RowProblem }

pub fn Picture.new() -> Picture { Picture {} }

// Adds a row below the others.
pub fn Picture.add_row(edit self, line: Str) {
  row = @rows
  @rows += 1
  var rest = line, column: Size = 0
  while not rest.is_empty() {
    if rest.strip_prefix(" ") is some(after_space) {
      rest = after_space
      column += 1
      continue
    }

    if not rest.starts_with("[") { fail BadRow { column, problem: :outside_key } }
    (inside, after_key) = cut_key(rest) else fail BadRow { column, problem: :unclosed_key }
    right = column + unicode.display_width(inside) + 2
    @keys.push(DrawnKey { label: label_of(inside), slot: Slot { row, left: column, right } })
    rest = after_key
    column = right
  }
}

// Makes a picture from its rows.
pub fn Picture.of(lines: [Str]) -> Picture {
  var picture = Picture.new()
  for line in lines { picture.add_row(line) }
  picture
}
