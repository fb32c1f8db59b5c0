// Works out which characters a keyboard can type, and how each is reached.
part proofs/characters

import ./accents { Accents, is_form_of, is_next_pair }
import ./keyboard { Key, Keyboard, Layer, Route, can_be_shown, main_layer }
import ./spelling { Tablet, are_quickest, can_be_typed, fresh_tablet, letters_of, spells, tapped }

pub type Reach =
  | taps(List<Int>)      // the fewest, from the main layer
  | provided(Origin)     // No taps type it by itself, though a reachable key provides it.
  | unreachable(Origin)  // No taps type it by itself, and no reachable key provides it.

// Why a text with no taps is listed at all.
pub type Origin =
  | accent_result  // It's a pair's result, and no reachable key types it directly.
  | key_text       // Otherwise, it's there because it's on a key.

pub type Characters {
  // Each text that's on a key, in the order they're drawn, and then each other result of an accent
  // key. Most are one character.
  pub readonly reach: Map<Text, Reach>,
  provided: Set<List<Char>>,
  provided_sizes: Set<Size>,
  pub readonly layers: ProofOnly<List<Layer>>,  // of the keyboard that this describes
}
  claim every text: Text {
    @reach.has(text) == any layer in @layers { has_key(layer, text) or has_result(layer, text) }
  }
  claim every text, reach in @reach { is_right(@layers, text, reach) }
  claim every form: List<Char> { @provided.has(form) == has_provider(@layers, form) }
  claim every form in @provided { @provided_sizes.has(form.size) }

pub spec fn has_key(layer: Layer, text: [u8]) -> Bool {
  any key in layer.keys { key.action is :types(typed) and typed == text }
}

pub spec fn has_reachable_key(layers: [Layer], text: [u8]) -> Bool {
  any index, layer in layers { can_be_shown(layers, index) and has_key(layer, text) }
}

pub spec fn has_result(layer: Layer, text: Str) -> Bool {
  any key in layer.keys { gives_result(key, text) }
}

spec fn gives_result(key: Key, text: Str) -> Bool {
  key.action is :changes_next(pairs) | :changes_last(pairs)
    and any _, changed in pairs { text == "{changed}" }
}

// One reachable key types just these letters, either as it is or as accent keys could change it.
pub spec fn has_provider(layers: [Layer], letters: [Char]) -> Bool {
  any text: Text {
    has_reachable_key(layers, text) and is_form_of(layers, letters, letters_of(text))
  }
}

spec fn is_right(layers: [Layer], text: Str, reach: Reach) -> Bool {
  match reach {
    :taps(taps) => are_quickest(layers, taps, text)
    :provided(origin) => not can_be_typed(layers, text)
      and has_provider(layers, letters_of(text))
      and origin == origin_of(layers, text)
    :unreachable(origin) => not can_be_typed(layers, text)
      and not has_provider(layers, letters_of(text))
      and origin == origin_of(layers, text)
  }
}

spec fn origin_of(layers: [Layer], text: Str) -> Origin {
  is_result = any layer in layers { has_result(layer, text) }
  if is_result and not has_reachable_key(layers, text) { :accent_result } else { :key_text }
}

pub fn Characters.of(keyboard: Keyboard, accents: Accents) -> Characters {
  proved require identical(accents.layers, keyboard.layers)
  claim identical(result.layers, keyboard.layers)

  (on_keys, results) = (texts_on_keys(keyboard), accent_results(keyboard))
  provided = provided_by(on_keys, accents)
  var texts = Set.of(on_keys.keys()), reach = Map<Text, Reach>()
  texts.add_all(results)
  prove every text: Text { texts.has(text) == (on_keys.has(text) or results.has(text)) }
  for text in texts {
    invariant every each: Text { reach.has(each) == (texts.has(each) and not _rest.has(each)) }
    invariant every each, how in reach { is_right(keyboard.layers, each, how) }

    reach[text] = match spelling.shortest_taps(keyboard, accents, text) {
      some(taps) => :taps(taps)
      none => {
        origin: Origin = if results.has(text) and on_keys.get(text) != true {
          :accent_result
        } else {
          :key_text
        }

        if provided.has(text.char_list()) { :provided(origin) } else { :unreachable(origin) }
      }
    }
  }

  Characters {
    reach,
    provided_sizes: Set.of(provided.map(form => Size(form.size))),
    provided,
    layers: proof_only(keyboard.layers),
  }
}

fn provided_by(on_keys: Map<Text, Bool>, accents: Accents) -> Set<List<Char>> {
  proved require every text: Text {
    (on_keys.get(text) == true) == has_reachable_key(accents.layers, text)
  }

  claim every form: List<Char> { result.has(form) == has_provider(accents.layers, form) }

  var provided = Set<List<Char>>()
  for text, is_reachable in on_keys {
    invariant every form in provided { has_provider(accents.layers, form) }
    invariant every done: Text {
      every form: List<Char> {
        if on_keys.get(done) == true
            and not _rest.has(done)
            and is_form_of(accents.layers, form, letters_of(done)) {
          provided.has(form)
        }
      }
    }

    if is_reachable { provided.add_all(accents.forms_of(text.char_list())) }
  }

  provided
}

// The results of all accent keys, whether or not they can be reached.
fn accent_results(keyboard: Keyboard) -> Set<Text> {
  claim every text: Text {
    result.has(text) == any layer in keyboard.layers { has_result(layer, text) }
  }

  var results = Set<Text>()
  for layer in keyboard.layers {
    spec before = results
    for at, key in layer.keys {
      invariant every text: Text {
        results.has(text)
          == (before.has(text) or any i in 0..at { gives_result(layer.keys[i], text) })
      }

      results.extend(results_of(key))
    }
  }

  results
}

fn results_of(key: Key) -> List<Text> {
  claim every text: Text { result.has(text) == gives_result(key, text) }

  :changes_next(pairs) | :changes_last(pairs) = key.action else return []
  pairs.values().map(changed => "{changed}")
}

// For each text that's on a key, whether one of its keys can be reached.
fn texts_on_keys(keyboard: Keyboard) -> Map<Text, Bool> {
  claim every text: Text {
    result.has(text) == any layer in keyboard.layers { has_key(layer, text) }
  }

  claim every text: Text {
    (result.get(text) == true) == has_reachable_key(keyboard.layers, text)
  }

  shown = keyboard.reachable_layers()
  var is_reachable = Map<Text, Bool>()
  for index, layer in keyboard.layers {
    invariant every text: Text {
      is_reachable.has(text) == any i in 0..index { has_key(keyboard.layers[i], text) }
    }

    invariant every text: Text {
      (is_reachable.get(text) == true)
        == any i in 0..index { shown[i] and has_key(keyboard.layers[i], text) }
    }

    spec before = is_reachable
    for at, key in layer.keys {
      invariant every text: Text {
        if any i in 0..at { layer.keys[i].action == :types(text) } {
          is_reachable.get(text) == (shown[index] or before.get(text) == true)
        } else {
          is_reachable.get(text) == before.get(text)
        }
      }

      :types(text) = key.action else continue
      edit known = is_reachable.get_or_insert(text, false)
      known = known or shown[index]
    }
  }

  is_reachable
}

// One reachable key provides just this part of the word.
pub spec fn is_provided_part(layers: [Layer], word: [Char], start: Int, end: Int) -> Bool {
  0 <= start <= end <= word.size and has_provider(layers, word[start..end])
}

// A reachable key provides this letter of the word. A key such as "qu" provides its letters only
// where the word has all of them.
pub spec fn is_provided(layers: [Layer], word: [Char], at: Int) -> Bool {
  any start in 0..=at {
    any end in at + 1..=word.size { is_provided_part(layers, word, start, end) }
  }
}

// This is one code point, which the word has in a place that no key provides. No taps type it by
// itself, and no key provides it by itself.
pub spec fn is_missing(layers: [Layer], word: [Char], character: Str) -> Bool {
  not can_be_typed(layers, character)
    and not has_provider(layers, letters_of(character))
    and any at, letter in word {
      letters_of(character) == [letter] and not is_provided(layers, word, at)
    }
}

// This letter of the word is provided by a key, or else it's one of the missing characters.
pub spec fn is_accounted_for(layers: [Layer], word: [Char], missing: [Text], at: Int) -> Bool {
  is_provided(layers, word, at)
    or (word.get(at) is some(letter)
      and any character in missing { letters_of(character) == [letter] })
}

// Returns the word's code points that no reachable key provides, once each.
pub fn Characters.missing_from(self, text: Str) -> List<Text> {
  claim every character in result { is_missing(@layers, letters_of(text), character) }
  claim every at in 0..letters_of(text).size {
    is_accounted_for(@layers, letters_of(text), result, at)
  }

  word = text.char_list()
  var missing = Set<Text>(), provided_to = 0
  for at, letter in word {
    invariant is_provided_to(@layers, word, at, provided_to)
    invariant every each in missing { is_missing(@layers, word, each) }
    invariant every i in 0..at { is_accounted_for(@layers, word, missing.keys(), i) }

    provided_to = max(provided_to, at + @longest_key_at(word, at))
    prove (at < provided_to) == is_provided(@layers, word, at)
    if at < provided_to { continue }
    character = Text.from_chars([letter])
    prove letters_of(character) == [letter]
    prove word[at..at + 1] == [letter]
    prove not is_provided_part(@layers, word, at, at + 1)
    proof typed_letter_is_provided(@layers, character)
    missing.add(character)
  }

  missing.keys()
}

// The most letters that one key provides from this place in the word, which may be 0.
fn Characters.longest_key_at(self, word: [Char], at: Size) -> Int {
  claim result == 0 or is_provided_part(@layers, word, at, at + result)
  claim every end in at..=word.size {
    if is_provided_part(@layers, word, at, end) { end <= at + result }
  }

  var longest = 0
  for size in @provided_sizes {
    invariant longest == 0 or is_provided_part(@layers, word, at, at + longest)
    invariant every end in at..=word.size {
      if is_provided_part(@layers, word, at, end) { end <= at + longest or _rest.has(end - at) }
    }

    if size <= word.size - at and @provided.has(word[at..at + size]) {
      longest = max(longest, size)
    }
  }

  longest
}
