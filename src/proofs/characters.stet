// Why a character that no reachable key provides can't be typed.
part of characters

// The keys whose texts begin before `at` provide the bytes from there to `end`, and no later ones.
spec fn is_provided_to(layers: [Layer], word: [u8], at: Int, end: Int) -> Bool {
  (every i in at..end { is_provided(layers, word, i) }) and every text: Text {
    every start in 0..at {
      if has_reachable_key(layers, text) and appears_at(word, text, start) {
        start + text.size <= end
      }
    }
  }
}

proof fn typed_text_is_provided(layers: [Layer], word: [u8], text: Str, start: Int) {
  require appears_at(word, text, start)
  claim if can_be_typed(layers, text) {
    every at in start..start + text.size { is_provided(layers, word, at) }
  }
}
