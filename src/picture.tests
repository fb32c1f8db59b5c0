fn labels(line: Str) -> List<Text> { Picture.of([line]).keys.map(key => key.label) }

fn slots(lines: [Str]) -> List<(Int, Int, Int)> {
  Picture.of(lines).keys.map(key => (Int(key.slot.row), Int(key.slot.left), Int(key.slot.right)))
}

test "wide keys, gaps and staggered rows keep their columns" {
  expect slots(["[q][w] [e]", " [ space ]  "]) == [(0, 0, 3), (0, 3, 6), (0, 7, 10), (1, 1, 10)]
}

test "a label is trimmed, and may be blank" {
  expect labels("[ q ][caps lock ][   ][]") == ["q", "caps lock", "", ""]
  expect labels("[\u{3000}あ\u{3000}][\u{a0}q ]") == ["あ", "q"]
}

test "a bracket can be a label" {
  expect labels("[ [ ][ ] ][[][]][ ] [ ] ]") == ["[", "]", "[", "]", "", "]"]
}

test "columns are counted as an editor shows them" {
  expect slots(["[é][e\u{301}][あ][👍🏽]"]) == [(0, 0, 3), (0, 3, 6), (0, 6, 10), (0, 10, 14)]
  expect labels("[e\u{301}]") == ["é"]
}

test "a mistake in a row is reported at its column" {
  expect labels("[q] w]") fails BadRow { column: 4, problem: :outside_key }
  expect labels("[q]]") fails BadRow { column: 3, problem: :outside_key }
  expect labels("[q][w") fails BadRow { column: 3, problem: :unclosed_key }
  expect labels("[q [w]") fails BadRow { column: 0, problem: :unclosed_key }
  expect labels("[ [w]") fails BadRow { column: 0, problem: :unclosed_key }
}

table Label | text: Str | columns: Int {
  blank     | ""        | 0
  letter    | "a"       | 1
  opening   | "["       | 1
  closing   | "]"       | 1
  wide      | "あ"      | 2
  phrase    | "a b"     | 3
}

type Spaces = Int where 0 <= it <= 3

test "a row reads back as it was drawn" (keys: List<(Spaces, Spaces, Label, Spaces)>) {
  var line = "", column = 0, expected = List<DrawnKey>()
  for (gap, before, label, after) in keys {
    line += "{" ".repeat(gap)}[{" ".repeat(before)}{label.text}{" ".repeat(after)}]"
    left = column + gap
    column = left + 1 + before + label.columns + after + 1
    expected.push(DrawnKey { label: label.text, slot: Slot { row: 0, left, right: column } })
  }

  expect Picture.of([line[..]]).keys == expected
}
