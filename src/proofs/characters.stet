// Why a character that no reachable key provides can't be typed.
part of characters

// The keys whose texts begin before `at` provide the bytes from there to `end`, and no later ones.
spec fn is_provided_to(layers: [Layer], word: [u8], at: Int, end: Int) -> Bool {
  (every i in at..end { is_provided(layers, word, i) }) and every text: Text {
    every start in 0..at {
      if has_reachable_key(layers, text) and appears_at(word, text, start) {
        start + text.size <= end
      }
    }
  }
}

proof fn typed_text_is_provided(layers: [Layer], word: [u8], text: [u8], start: Int) {
  require appears_at(word, text, start)
  claim if can_be_typed(layers, text) {
    every at in start..start + text.size { is_provided(layers, word, at) }
  }

  prove every route: Route {
    if spells(layers, main_layer, route.taps, text) {
      every at in start..start + text.size { is_provided(layers, word, at) }
    }
  } by {
    taps_provide(layers, main_layer, route.taps, word, text, start)
  }
}

proof fn taps_provide(layers: [Layer], from: Int, taps: [Int], word: [u8], text: [u8], start: Int) {
  require can_be_shown(layers, from),
    spells(layers, from, taps, text),
    appears_at(word, text, start)
  claim every at in start..start + text.size { is_provided(layers, word, at) }

  if taps.first() is some(tap) {
    keyboard.next_is_shown(layers, from, tap)
    next = keyboard.layer_after(layers, from, [tap])
    if layers[from].keys[tap].action is :types(typed) {
      prove has_key(layers[from], typed)
      taps_provide(layers, next, taps[1..], word, text[typed.size..], start + typed.size)
    } else {
      taps_provide(layers, next, taps[1..], word, text, start)
    }
  }
}
