// Why a character that no reachable key provides can't be typed.
part of characters

// The keys whose texts begin before `at` provide the letters from there to `to`, and no later ones.
spec fn is_provided_to(layers: [Layer], word: [Char], at: Int, to: Int) -> Bool {
  (every i in at..to { is_provided(layers, word, i) }) and every start in 0..at {
    every end in start..=word.size {
      if is_provided_part(layers, word, start, end) { end <= to }
    }
  }
}

// Only one key types anything on the way to a single letter, so that key provides it.
proof fn typed_letter_is_provided(layers: [Layer], text: Str) {
  require letters_of(text).size == 1
  claim if can_be_typed(layers, text) { has_provider(layers, letters_of(text)) }

  prove every route: Route {
    if spells(layers, fresh_tablet(), route.taps, letters_of(text)) {
      is_provided(layers, letters_of(text), 0)
    }
  } by {
    taps_provide(layers, fresh_tablet(), route.taps, letters_of(text))
  }
}

// Taps could have led to this tablet's layer, and to any accent that's waiting on it.
spec fn is_possible(layers: [Layer], tablet: Tablet) -> Bool {
  can_be_shown(layers, tablet.layer) and match tablet.waiting {
    some(pairs) => every letter, changed in pairs { is_next_pair(layers, letter, changed) }
    none => true
  }
}

proof fn taps_provide(layers: [Layer], from: Tablet, taps: [Int], word: [Char]) {
  require is_possible(layers, from), spells(layers, from, taps, word)
  claim every at in from.text.size..word.size { is_provided(layers, word, at) }

  each_tap_provides(layers, word)
  if taps.first() is some(tap) and tapped(layers, from, tap) is some(next) {
    spelling.is_never_off_course(layers, next, taps[1..], word)
    taps_provide(layers, next, taps[1..], word)
  }
}

proof fn each_tap_provides(layers: [Layer], word: [Char]) {
  claim every from: Tablet {
    every tap: Int {
      if is_possible(layers, from) and tapped(layers, from, tap) is some(next) {
        is_possible(layers, next)
          and (not spelling.is_on_course(layers, next.text, word)
            or every at in from.text.size..next.text.size { is_provided(layers, word, at) })
      }
    }
  } by {
    keyboard.next_is_shown(layers, from.layer, tap)
    if layers[from.layer].keys[tap].action is :types(typed)
        and tapped(layers, from, tap) is some(after)
        and spelling.is_on_course(layers, after.text, word) {
      // The key that's tapped is the one that provides these letters.
      (start, end) = (from.text.size, after.text.size)
      prove is_provided_part(layers, word, start, end)
    }
  }
}

// This is why a claim that a text has no provider needn't add that no reachable key types it.
pub proof fn keys_provide_their_texts(layers: [Layer]) {
  claim every text: Text {
    if has_reachable_key(layers, text) { has_provider(layers, letters_of(text)) }
  }

  accents.turns_into_itself(layers)
}
