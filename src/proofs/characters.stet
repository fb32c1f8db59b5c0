// Why a character that no reachable key provides can't be typed.
part of characters

// The keys whose texts begin before `at` provide the letters from there to `to`, and no later ones.
spec fn is_provided_to(layers: [Layer], word: [Char], at: Int, to: Int) -> Bool {
  (every i in at..to { is_provided(layers, word, i) }) and every start in 0..at {
    every end in start..=word.size {
      if is_provided_part(layers, word, start, end) { end <= to }
    }
  }
}

proof fn typed_text_is_provided(layers: [Layer], text: Str) {
  claim if can_be_typed(layers, text) {
    every at in 0..letters_of(text).size { is_provided(layers, letters_of(text), at) }
  }
}
