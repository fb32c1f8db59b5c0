// Works out which characters a keyboard can type, and how each is reached.
part proofs/characters

import ./accents { Accents }
import ./keyboard { Keyboard, Layer, Route, can_be_shown, main_layer }
import ./spelling { are_quickest, can_be_typed, spells }

pub type Reach =
  | taps(List<Int>)   // the fewest, from the main layer
  | after_other_text  // Its layer is only shown once something else has been typed.
  | unreachable

// Each text that's on a key, in the order they're drawn. Most are one character.
pub type Characters {
  pub readonly reach: Map<Text, Reach>,
  text_sizes: Set<Size>,
  pub readonly layers: ProofOnly<List<Layer>>,  // of the keyboard that this describes
}
  claim every text: Text {
    @reach.has(text) == any layer in @layers { has_key(layer, text) }
  }
  claim every text, reach in @reach {
    is_right(@layers, text, reach) and @text_sizes.has(text.size)
  }

pub spec fn has_key(layer: Layer, text: [u8]) -> Bool {
  any key in layer.keys { key.action is :types(typed) and typed == text }
}

pub spec fn has_reachable_key(layers: [Layer], text: [u8]) -> Bool {
  any index, layer in layers { can_be_shown(layers, index) and has_key(layer, text) }
}

spec fn is_right(layers: [Layer], text: Str, reach: Reach) -> Bool {
  match reach {
    :taps(taps) => are_quickest(layers, taps, text)
    :after_other_text => not can_be_typed(layers, text) and has_reachable_key(layers, text)
    :unreachable => not can_be_typed(layers, text) and not has_reachable_key(layers, text)
  }
}

pub fn Characters.of(keyboard: Keyboard, accents: Accents) -> Characters {
  proved require accents.layers == keyboard.layers
  claim result.layers == keyboard.layers

  var reach = Map<Text, Reach>(), text_sizes = Set<Size>()
  for text, reachable in texts_on_keys(keyboard) {
    reach[text] = match spelling.shortest_taps(keyboard, accents, text) {
      some(taps) => :taps(taps)
      none => if reachable { :after_other_text } else { :unreachable }
    }

    text_sizes.add(text.size)
  }

  Characters { reach, text_sizes, layers: proof_only(keyboard.layers) }
}

// For each text that's on a key, whether one of its keys can be reached.
fn texts_on_keys(keyboard: Keyboard) -> Map<Text, Bool> {
  claim every text: Text {
    result.has(text) == any layer in keyboard.layers { has_key(layer, text) }
  }

  claim every text: Text {
    (result.get(text) == true) == has_reachable_key(keyboard.layers, text)
  }

  shown = keyboard.reachable_layers()
  var is_reachable = Map<Text, Bool>()
  for index, layer in keyboard.layers {
    invariant every text: Text {
      is_reachable.has(text) == any i in 0..index { has_key(keyboard.layers[i], text) }
    }

    invariant every text: Text {
      (is_reachable.get(text) == true)
        == any i in 0..index { shown[i] and has_key(keyboard.layers[i], text) }
    }

    spec before = is_reachable
    for at, key in layer.keys {
      invariant every text: Text {
        if any i in 0..at { layer.keys[i].action == :types(text) } {
          is_reachable.get(text) == (shown[index] or before.get(text) == true)
        } else {
          is_reachable.get(text) == before.get(text)
        }
      }

      :types(text) = key.action else continue
      edit known = is_reachable.get_or_insert(text, false)
      known = known or shown[index]
    }
  }

  is_reachable
}

// The word has this text in a place that includes its byte `at`.
pub spec fn covers(word: [u8], text: [u8], at: Int) -> Bool {
  any start in 0..=at { appears_at(word, text, start) and at < start + text.size }
}

// A reachable key could type this byte of the word. A key such as "qu" provides its letters only
// where the word has all of them.
pub spec fn is_provided(layers: [Layer], word: [u8], at: Int) -> Bool {
  any text: Text { has_reachable_key(layers, text) and covers(word, text, at) }
}

// This is one code point, which the word has in a place that no key provides. No taps type it by
// itself.
pub spec fn is_missing(layers: [Layer], word: [u8], character: Str) -> Bool {
  character.char_count() == 1 and not can_be_typed(layers, character) and any at in 0..word.size {
    covers(word, character, at) and not is_provided(layers, word, at)
  }
}

// This byte of the word is provided by a key, or else it's in one of the missing characters.
pub spec fn is_accounted_for(layers: [Layer], word: [u8], missing: [Text], at: Int) -> Bool {
  is_provided(layers, word, at) or any character in missing { covers(word, character, at) }
}

// Returns the word's code points that no reachable key provides, once each.
pub fn Characters.missing_from(self, word: Str) -> List<Text> {
  claim every character in result { is_missing(@layers, word, character) }
  claim every at in 0..word.size { is_accounted_for(@layers, word, result, at) }

  var missing = Set<Text>(), start = 0, provided_to = 0
  while start < word.size {
    invariant 0 <= start <= word.size
    invariant is_provided_to(@layers, word, start, provided_to)
    invariant every each in missing { is_missing(@layers, word, each) }
    invariant every i in 0..start { is_accounted_for(@layers, word, missing.keys(), i) }

    character = word[start..].first_chars(1)
    prove appears_at(word, character, start)
    for at in start..start + character.size {
      invariant is_provided_to(@layers, word, at, provided_to)
      invariant every each in missing { is_missing(@layers, word, each) }
      invariant every i in 0..at { is_accounted_for(@layers, word, missing.keys(), i) }

      provided_to = max(provided_to, at + @longest_key_at(word, at))
      prove (at < provided_to) == is_provided(@layers, word, at)
      prove covers(word, character, at)
      proof typed_text_is_provided(@layers, word, character, start)
      if provided_to <= at { missing.add(character) }
    }

    start += character.size
  }

  missing.keys()
}

// The size of the longest reachable text that the word has at this byte, or 0 if there's none.
fn Characters.longest_key_at(self, word: Str, at: Int) -> Int {
  claim every i in at..at + result { is_provided(@layers, word, i) }
  claim every text: Text {
    if has_reachable_key(@layers, text) and appears_at(word, text, at) { text.size <= result }
  }

  var longest = 0
  for size in @text_sizes {
    invariant longest >= 0 and every i in at..at + longest { is_provided(@layers, word, i) }
    invariant every text: Text {
      if has_reachable_key(@layers, text) and appears_at(word, text, at) {
        text.size <= longest or _rest.has(text.size)
      }
    }

    prove every text: Text {
      if text.size == size > 0 and appears_at(word, text, at) { word.slice(at, at + size) == text }
    } by {
      utf8_match(word, text, at)
    }

    text = word.slice(at, at + size) else continue
    if @reach.get(text) is some(reach) and reach is not :unreachable {
      proof typed_text_is_provided(@layers, word, text, at)
      longest = max(longest, size)
    }
  }

  longest
}
