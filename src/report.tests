import ./model
import ./respelling

fn words_in(contents: Str) -> List<Word> {
  var report = Report.new(drawing.read("layer main\n[a][b]"), ScreenSize { width: 9, height: 9 })
  report.add_list("words", contents)
  copy report.lists[0].words
}

test "a list has the same words on the same lines, however it was saved" (seed: u64) {
  plain = model.short_words().join("\n") + "\n\n a \n"
  expect words_in(respelling.saved_another_way(plain, seed)) == words_in(plain)
}

test "direction marks never change a word, its line or its taps" (seed: u64) {
  lines = model.short_words().join("\n") + "\n\n a \ne\u{301}\nb\u{301}\u{323}\n"
  plain = respelling.saved_another_way(lines, seed)
  expect words_in(respelling.with_direction_marks(plain, seed)) == words_in(plain)
}

test "a mark doesn't hide a byte order mark, or join two line endings" {
  expect words_in("\u{200f}\u{feff}a\r\u{200f}\nb") == words_in("a\n\nb")
}

test "other invisible characters stay in a word" {
  for c in "\u{ad}\u{200b}\u{200c}\u{200d}\u{2060}\u{2065}\u{206a}\u{fe0f}\u{feff}".chars {
    expect words_in("a{c}b{c}")
      == [Word { text: "a{c}b{c}", line: 1, outcome: :impossible(["{c}"]) }]
  }
}
