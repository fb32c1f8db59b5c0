// Works out which characters a keyboard can type, and how each is reached.
import unicode
import ./keyboard { Keyboard }
import ./spelling

pub type Reach =
  | taps(List<Int>)   // the fewest, from the main layer
  | after_other_text  // Its layer is only shown once something else has been typed.
  | unreachable

// Each text that's on a key, in the order they're drawn. Most are one character.
pub type Characters { pub readonly reach: Map<Text, Reach>, text_sizes: Set<Size> }

pub fn Characters.of(keyboard: Keyboard) -> Characters {
  shown = keyboard.reachable_layers()
  var is_reachable = Map<Text, Bool>()
  for index, layer in keyboard.layers {
    for key in layer.keys {
      :types(text) = key.action else continue
      edit known = is_reachable.get_or_insert(text, false)
      known = known or shown[index]
    }
  }

  var characters = Characters { reach: Map(), text_sizes: Set() }
  for text, reachable in is_reachable {
    characters.reach[text] = match spelling.shortest_taps(keyboard, text) {
      some(taps) => :taps(taps)
      none => if reachable { :after_other_text } else { :unreachable }
    }

    characters.text_sizes.add(text.size)
  }

  characters
}

// Returns the word's characters that no reachable key provides, once each. A key such as "qu"
// provides its letters only where the word has all of them.
pub fn Characters.missing_from(self, word: Str) -> List<Text> {
  var missing = Set<Text>(), start = 0, provided_to = 0
  for character in unicode.graphemes(word) {
    for at in start..start + character.size {
      provided_to = max(provided_to, at + @longest_key_at(word, at))
      if provided_to <= at { missing.add(character) }
    }

    start += character.size
  }

  missing.keys()
}

// The size of the longest reachable text that the word has at this byte, or 0 if there's none.
fn Characters.longest_key_at(self, word: Str, at: Int) -> Int {
  var longest = 0
  for size in @text_sizes {
    text = word.slice(at, at + size) else continue
    if @reach.get(text) is some(reach) and reach is not :unreachable {
      longest = max(longest, size)
    }
  }

  longest
}
