// Works out what the accent keys that pupils can reach could do to a letter.
part proofs/accents

import ./keyboard { Action, Keyboard, Layer, Pairs, can_be_shown }

pub data KeyId { layer: Int, tap: Int }

// For each letter, some others that it can be turned into.
type Results = Map<Char, Set<Char>>

pub type Accents {
  // The accents that could be waiting, and which of them each `changes next` key gives. Keys with
  // the same pairs share one, so a search needn't try an accent again for each layer that has it.
  pub readonly next: List<Pairs>,
  pub readonly next_indexes: Map<KeyId, Size>,
  last_results: Results,  // after any number of `changes last` taps

  // For each key of each layer, the first letter that it types, if no accent could change that. It
  // lets a search pass over most keys quickly.
  pub readonly fixed_initials: List<List<Char?>>,
  pub readonly layers: ProofOnly<List<Layer>>,  // of the keyboard that this describes
}
  claim are_next_accents(@layers, @next, @next_indexes)
  claim are_last_results(@layers, @last_results)
  claim @fixed_initials.size == @layers.size
    and every index, layer in @layers { are_fixed_initials(@layers, layer, @fixed_initials[index]) }

// A reachable `changes next` key has this pair.
pub spec fn is_next_pair(layers: [Layer], letter: Char, changed: Char) -> Bool {
  any index, layer in layers {
    can_be_shown(layers, index) and any key in layer.keys {
      key.action is :changes_next(pairs) and pairs.get(letter) == changed
    }
  }
}

// A reachable `changes last` key has this pair.
pub spec fn is_last_pair(layers: [Layer], letter: Char, changed: Char) -> Bool {
  any index, layer in layers {
    can_be_shown(layers, index) and any key in layer.keys {
      key.action is :changes_last(pairs) and pairs.get(letter) == changed
    }
  }
}

// Letters, with no limit on how many.
spec data Chain { letters: List<Char> }

spec fn is_chain(layers: [Layer], letters: [Char], from: Char, to: Char) -> Bool {
  letters.first() == from
    and letters.last() == to
    and every at in 1..letters.size { is_last_pair(layers, letters[at - 1], letters[at]) }
}

// Some number of reachable `changes last` keys, maybe none, turn the letter into `wanted`.
pub spec fn turns_into(layers: [Layer], letter: Char, wanted: Char) -> Bool {
  any chain: Chain { is_chain(layers, chain.letters, letter, wanted) }
}

// `form` is the text with its first letter changed by at most one reachable `changes next` key, and
// then its last by any number of reachable `changes last` keys.
pub spec fn is_form_of(layers: [Layer], form: [Char], text: [Char]) -> Bool {
  is_ending_of(layers, form, text)
    or (text.size > 0 and any first: Char {
      is_next_pair(layers, text[0], first)
        and is_ending_of(layers, form, text.with_item_at(0, first))
    })
}

// The same, by `changes last` keys alone.
pub spec fn is_ending_of(layers: [Layer], form: [Char], text: [Char]) -> Bool {
  form.size == text.size and every at in 0..text.size {
    if at == text.size - 1 { turns_into(layers, text[at], form[at]) } else { form[at] == text[at] }
  }
}

spec fn are_next_accents(layers: [Layer], next: [Pairs], indexes: Map<KeyId, Size>) -> Bool {
  (every letter: Char {
    every changed: Char {
      if is_next_pair(layers, letter, changed) {
        any pairs in next { pairs.get(letter) == changed }
      }
    }
  })
    and (every id: KeyId {
      if reachable_action(layers, id) is some(:changes_next(pairs)) {
        indexes.get(id) is some(index) and next.get(index) == pairs
      }
    })
    and every pairs in next {
      every letter, changed in pairs { is_next_pair(layers, letter, changed) }
    }
}

spec fn are_last_results(layers: [Layer], results: Results) -> Bool {
  every letter: Char {
    every wanted: Char {
      turns_into(layers, letter, wanted) == (letter == wanted or has_pair(results, letter, wanted))
    }
  }
}

// No reachable accent key changes this letter.
pub spec fn is_fixed(layers: [Layer], letter: Char) -> Bool {
  every other: Char {
    not is_next_pair(layers, letter, other)
      and (other == letter or not turns_into(layers, letter, other))
  }
}

spec fn are_fixed_initials(layers: [Layer], layer: Layer, initials: [Char?]) -> Bool {
  initials.size == layer.keys.size and every tap, key in layer.keys {
    if initials[tap] is some(letter) {
      key.action is :types(text)
        and text.chars.remaining().first() == letter
        and is_fixed(layers, letter)
    }
  }
}

pub fn Accents.of(keyboard: Keyboard) -> Accents {
  claim identical(result.layers, keyboard.layers)

  layers = keyboard.layers
  ids = reachable_keys(keyboard)
  (next, next_indexes) = next_accents(layers, ids)
  last_results = after_any_taps(proof_only(layers), last_pairs(layers, ids))
  changeable = changeable_letters(next, last_results)
  prove every letter: Char { changeable.has(letter) or is_fixed(layers, letter) }
  fixed_initials = layers.map(layer => layer.keys.map(key => fixed_initial(key.action, changeable)))
  Accents { next, next_indexes, last_results, fixed_initials, layers: proof_only(layers) }
}

// Whether `changes last` keys could turn the letter into `wanted`, if it isn't that already.
pub fn Accents.can_turn(self, letter: Char, wanted: Char) -> Bool {
  claim result == turns_into(@layers, letter, wanted)

  if letter == wanted { return true }

  // A search asks this of every key, so a keyboard with no such accents is spared the lookup.
  not @last_results.is_empty()
    and @last_results.get(letter) is some(results)
    and results.has(wanted)
}

// The text as it is, and in each way that accent keys could change it.
pub fn Accents.forms_of(self, text: [Char]) -> Set<List<Char>> {
  claim every form: List<Char> { result.has(form) == is_form_of(@layers, form, text) }

  var forms = @endings_of(text)
  letter = text.first() else return forms
  for at, pairs in @next {
    invariant every form in forms { is_form_of(@layers, form, text) }
    invariant every form: List<Char> {
      if is_ending_of(@layers, form, text) { forms.has(form) }
    }

    invariant every i in 0..at {
      every form: List<Char> {
        if @next[i].get(letter) is some(changed)
            and is_ending_of(@layers, form, text.with_item_at(0, changed)) {
          forms.has(form)
        }
      }
    }

    first = pairs.get(letter) else continue
    forms.add_all(@endings_of(with_letter(copy text, 0, first)))
  }

  forms
}

fn Accents.endings_of(self, text: [Char]) -> Set<List<Char>> {
  claim every form: List<Char> { result.has(form) == is_ending_of(@layers, form, text) }

  proof turns_into_itself(@layers)
  var forms = Set<List<Char>>()
  forms.add(text)
  if text.last() is some(letter) and @last_results.get(letter) is some(results) {
    for last in results {
      invariant forms.has(text) and every form in forms { is_ending_of(@layers, form, text) }
      invariant every done in results {
        _rest.has(done) or forms.has(text.with_item_at(text.size - 1, done))
      }

      prove has_pair(@last_results, letter, last)
      forms.add(with_letter(copy text, text.size - 1, last))
    }
  }

  prove every form: List<Char> {
    if is_ending_of(@layers, form, text) and form.last() is some(last) {
      form == text.with_item_at(text.size - 1, last)
    }
  }

  forms
}

fn fixed_initial(action: Action, changeable: Set<Char>) -> Char? {
  claim if result is some(letter) {
    action is :types(text)
      and text.chars.remaining().first() == letter
      and not changeable.has(letter)
  }

  :types(text) = action else return none
  letter = try text.char_list().first()
  if changeable.has(letter) { none } else { letter }
}

fn with_letter(take text: List<Char>, at: Int, letter: Char) -> List<Char> {
  text[at] = letter
  text
}

fn changeable_letters(next: [Pairs], last_results: Results) -> Set<Char> {
  claim every letter, _ in last_results { result.has(letter) }
  claim every pairs in next {
    every letter, _ in pairs { result.has(letter) }
  }

  var letters = Set.of(last_results.keys())
  for pairs in next { letters.extend(pairs.keys()) }
  letters
}

fn reachable_keys(keyboard: Keyboard) -> List<KeyId> {
  claim are_reachable_keys(keyboard.layers, result)

  var ids = List<KeyId>()
  for layer, is_shown in keyboard.reachable_layers() {
    invariant every id: KeyId {
      ids.has(id) == (id.layer < layer and reachable_action(keyboard.layers, id) is not none)
    }

    if not is_shown { continue }
    spec before = ids
    for tap in 0..keyboard.layers[layer].keys.size {
      invariant every id: KeyId {
        ids.has(id) == (before.has(id) or (id.layer == layer and 0 <= id.tap < tap))
      }

      ids.push(KeyId { layer, tap })
    }
  }

  ids
}

fn next_accents(layers: [Layer], ids: [KeyId]) -> (List<Pairs>, Map<KeyId, Size>) {
  proved require are_reachable_keys(layers, ids)
  claim are_next_accents(layers, result.0, result.1)

  proof keys_have_ids(layers)
  var next = List<Pairs>(), indexes = Map<KeyId, Size>()
  for at, id in ids {
    invariant every i in 0..at {
      if reachable_action(layers, ids[i]) is some(:changes_next(pairs)) {
        indexes.get(ids[i]) is some(index) and next.get(index) == pairs
      }
    }

    invariant every pairs in next {
      every letter, changed in pairs { is_next_pair(layers, letter, changed) }
    }

    :changes_next(pairs) = layers[id.layer].keys[id.tap].action else continue
    index = next.find(pairs) else next.size
    if index == next.size { next.push(pairs) }
    indexes[id] = index
  }

  (next, indexes)
}

// What one tap on any of these keys could make of the last letter.
fn last_pairs(layers: [Layer], ids: [KeyId]) -> Results {
  proved require are_reachable_keys(layers, ids)
  claim are_last_pairs(layers, result)

  proof keys_have_ids(layers)
  var one_tap = Results()
  for at, id in ids {
    invariant every letter: Char {
      every changed: Char {
        has_pair(one_tap, letter, changed) == any i in 0..at {
          reachable_action(layers, ids[i]) is some(:changes_last(pairs))
            and pairs.get(letter) == changed
        }
      }
    }

    if layers[id.layer].keys[id.tap].action is :changes_last(pairs) {
      add_pairs(edit one_tap, pairs)
    }
  }

  one_tap
}

fn add_pairs(edit results: Results, pairs: Pairs) {
  claim every letter: Char {
    every changed: Char {
      has_pair(results, letter, changed)
        == (has_pair(old results, letter, changed) or pairs.get(letter) == changed)
    }
  }

  for letter, changed in pairs {
    invariant every a: Char {
      every b: Char {
        has_pair(results, a, b)
          == (has_pair(old results, a, b) or (pairs.get(a) == b and not _rest.has(a)))
      }
    }

    results.get_or_insert(letter, Set()).add(changed)
  }
}

fn after_any_taps(layers: ProofOnly<List<Layer>>, one_tap: Results) -> Results {
  proved require are_last_pairs(layers, one_tap)
  claim are_last_results(layers, result)

  var results = Results()
  for letter, _ in one_tap {
    invariant every a: Char {
      every b: Char {
        has_pair(results, a, b)
          == (one_tap.has(a) and not _rest.has(a) and turns_into(layers, a, b))
      }
    }

    results[letter] = all_results(layers, one_tap, letter)
  }

  proof turns_into_itself(layers)
  prove every a: Char {
    every b: Char {
      if turns_into(layers, a, b) { a == b or one_tap.has(a) }
    }
  }

  results
}

// The letter itself, and all that one tap after another could turn it into.
fn all_results(layers: ProofOnly<List<Layer>>, one_tap: Results, letter: Char) -> Set<Char> {
  proved require are_last_pairs(layers, one_tap)
  claim every wanted: Char { result.has(wanted) == turns_into(layers, letter, wanted) }

  proof turns_into_itself(layers)
  var found = Set<Char>(), pending: List<Char> = [letter]
  while pending.pop() is some(from) {
    invariant every each in pending { turns_into(layers, letter, each) }
    invariant every each in found { turns_into(layers, letter, each) }
    invariant found.has(letter) or pending.has(letter)
    invariant are_followed(layers, found, pending)

    if found.has(from) { continue }
    prove every to: Char {
      if has_pair(one_tap, from, to) { turns_into(layers, letter, to) }
    } by {
      one_change_later(layers, letter, from, to)
    }

    found.add(from)
    if one_tap.get(from) is some(results) { pending += results.keys() }
  }

  prove every to: Char {
    every chain: Chain {
      if is_chain(layers, chain.letters, letter, to) { found.has(to) }
    }
  } by {
    stays_found(layers, found, chain.letters, letter, to)
  }

  found
}
