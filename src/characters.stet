// Works out which characters a keyboard can type, and how each is reached.
import unicode
import ./keyboard { Keyboard, Layer, can_be_shown }
import ./spelling { are_quickest, can_be_typed }

pub type Reach =
  | taps(List<Int>)   // the fewest, from the main layer
  | after_other_text  // Its layer is only shown once something else has been typed.
  | unreachable

// Each text that's on a key, in the order they're drawn. Most are one character.
pub type Characters {
  pub readonly reach: Map<Text, Reach>,
  text_sizes: Set<Size>,
  pub readonly layers: ProofOnly<List<Layer>>,  // of the keyboard that this describes
}
  claim every text: Text {
    @reach.has(text) == any layer in @layers { has_key(layer, text) }
  }
  claim every text, reach in @reach {
    is_right(@layers, text, reach) and @text_sizes.has(text.size)
  }

pub spec fn has_key(layer: Layer, text: [u8]) -> Bool {
  any key in layer.keys { key.action is :types(typed) and typed == text }
}

pub spec fn has_reachable_key(layers: [Layer], text: [u8]) -> Bool {
  any index, layer in layers { can_be_shown(layers, index) and has_key(layer, text) }
}

spec fn is_right(layers: [Layer], text: [u8], reach: Reach) -> Bool {
  match reach {
    :taps(taps) => are_quickest(layers, taps, text)
    :after_other_text => not can_be_typed(layers, text) and has_reachable_key(layers, text)
    :unreachable => not can_be_typed(layers, text) and not has_reachable_key(layers, text)
  }
}

pub fn Characters.of(keyboard: Keyboard) -> Characters {
  claim result.layers == keyboard.layers

  var reach = Map<Text, Reach>(), text_sizes = Set<Size>()
  for text, reachable in texts_on_keys(keyboard) {
    reach[text] = match spelling.shortest_taps(keyboard, text) {
      some(taps) => :taps(taps)
      none => if reachable { :after_other_text } else { :unreachable }
    }

    text_sizes.add(text.size)
  }

  Characters { reach, text_sizes, layers: proof_only(keyboard.layers) }
}

// For each text that's on a key, whether one of its keys can be reached.
fn texts_on_keys(keyboard: Keyboard) -> Map<Text, Bool> {
  claim every text: Text {
    result.has(text) == any layer in keyboard.layers { has_key(layer, text) }
  }

  claim every text: Text {
    (result.get(text) == true) == has_reachable_key(keyboard.layers, text)
  }

  shown = keyboard.reachable_layers()
  var is_reachable = Map<Text, Bool>()
  for index, layer in keyboard.layers {
    invariant every text: Text {
      is_reachable.has(text) == any i in 0..index { has_key(keyboard.layers[i], text) }
    }

    invariant every text: Text {
      (is_reachable.get(text) == true)
        == any i in 0..index { shown[i] and has_key(keyboard.layers[i], text) }
    }

    spec before = is_reachable
    for at, key in layer.keys {
      invariant every text: Text {
        if any i in 0..at { layer.keys[i].action == :types(text) } {
          is_reachable.get(text) == (shown[index] or before.get(text) == true)
        } else {
          is_reachable.get(text) == before.get(text)
        }
      }

      :types(text) = key.action else continue
      edit known = is_reachable.get_or_insert(text, false)
      known = known or shown[index]
    }
  }

  is_reachable
}

// Returns the word's characters that no reachable key provides, once each. A key such as "qu"
// provides its letters only where the word has all of them.
pub fn Characters.missing_from(self, word: Str) -> List<Text> {
  var missing = Set<Text>(), start = 0, provided_to = 0
  for character in unicode.graphemes(word) {
    for at in start..start + character.size {
      provided_to = max(provided_to, at + @longest_key_at(word, at))
      if provided_to <= at { missing.add(character) }
    }

    start += character.size
  }

  missing.keys()
}

// The size of the longest reachable text that the word has at this byte, or 0 if there's none.
fn Characters.longest_key_at(self, word: Str, at: Int) -> Int {
  var longest = 0
  for size in @text_sizes {
    text = word.slice(at, at + size) else continue
    if @reach.get(text) is some(reach) and reach is not :unreachable {
      longest = max(longest, size)
    }
  }

  longest
}
