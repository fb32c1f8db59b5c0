import ./model

fn words_in(contents: Str) -> List<Word> {
  var report = Report.new(drawing.read("layer main\n[a][b]"), ScreenSize { width: 9, height: 9 })
  report.add_list("words", contents)
  copy report.lists[0].words
}

test "a list has the same words on the same lines, however it was saved" (seed: u64) {
  plain = model.short_words().join("\n") + "\n\n a \n"
  expect words_in(model.saved_another_way(plain, seed)) == words_in(plain)
}
