// Works out what the accent keys that pupils can reach could do to a letter.
import ./keyboard { Action, Keyboard, Layer, Pairs, can_be_shown }

pub data KeyId { layer: Int, tap: Int }

// For each letter, some others that it can be turned into.
type Results = Map<Char, Set<Char>>

pub type Accents {
  // The accents that could be waiting, and which of them each `changes next` key gives. Keys with
  // the same pairs share one, so a search needn't try an accent again for each layer that has it.
  pub readonly next: List<Pairs>,
  pub readonly next_indexes: Map<KeyId, Size>,
  last_results: Results,  // after any number of `changes last` taps

  // For each key of each layer, the first letter that it types, if no accent could change that. It
  // lets a search pass over most keys quickly.
  pub readonly fixed_initials: List<List<Char?>>,
  pub readonly layers: ProofOnly<List<Layer>>,  // of the keyboard that this describes
}

// What the key does, if any taps lead to its layer.
pub spec fn reachable_action(layers: [Layer], id: KeyId) -> Action? {
  if not can_be_shown(layers, id.layer) { return none }
  (try (try layers.get(id.layer)).keys.get(id.tap)).action
}

// A reachable `changes next` key has this pair.
pub spec fn is_next_pair(layers: [Layer], letter: Char, changed: Char) -> Bool {
  any id: KeyId {
    reachable_action(layers, id) is some(:changes_next(pairs)) and pairs.get(letter) == changed
  }
}

// A reachable `changes last` key has this pair.
pub spec fn is_last_pair(layers: [Layer], letter: Char, changed: Char) -> Bool {
  any id: KeyId {
    reachable_action(layers, id) is some(:changes_last(pairs)) and pairs.get(letter) == changed
  }
}

// Letters, with no limit on how many.
spec data Chain { letters: List<Char> }

spec fn is_chain(layers: [Layer], letters: [Char], from: Char, to: Char) -> Bool {
  letters.first() == from
    and letters.last() == to
    and every at in 1..letters.size { is_last_pair(layers, letters[at - 1], letters[at]) }
}

// Some number of reachable `changes last` keys, maybe none, turn the letter into `wanted`.
pub spec fn turns_into(layers: [Layer], letter: Char, wanted: Char) -> Bool {
  any chain: Chain { is_chain(layers, chain.letters, letter, wanted) }
}

// `form` is the text with its first letter changed by at most one reachable `changes next` key, and
// then its last by any number of reachable `changes last` keys.
pub spec fn is_form_of(layers: [Layer], form: [Char], text: [Char]) -> Bool {
  is_ending_of(layers, form, text)
    or (text.size > 0 and any first: Char {
      is_next_pair(layers, text[0], first)
        and is_ending_of(layers, form, text.with_item_at(0, first))
    })
}

// The same, by `changes last` keys alone.
pub spec fn is_ending_of(layers: [Layer], form: [Char], text: [Char]) -> Bool {
  form.size == text.size and every at in 0..text.size {
    if at == text.size - 1 { turns_into(layers, text[at], form[at]) } else { form[at] == text[at] }
  }
}

pub fn Accents.of(keyboard: Keyboard) -> Accents {
  claim result.layers == keyboard.layers

  var next = List<Pairs>(), next_indexes = Map<KeyId, Size>(), one_tap = Results()
  for id in reachable_keys(keyboard) {
    match keyboard.layers[id.layer].keys[id.tap].action {
      :changes_next(pairs) => {
        index = next.find(pairs) else next.size
        if index == next.size { next.push(pairs) }
        next_indexes[id] = index
      }
      :changes_last(pairs) => for letter, changed in pairs {
        one_tap.get_or_insert(letter, Set()).add(changed)
      }
      :blank | :types(_) | :opens(_) | :sends(_) => {}
    }
  }

  var last_results = Results()
  for letter, _ in one_tap { last_results[letter] = all_results(one_tap, letter) }
  changeable = Set.of(one_tap.keys() + next.flat_map(pairs => pairs.keys()))
  fixed_initials =
    keyboard.layers.map(layer => layer.keys.map(key => fixed_initial(key.action, changeable)))
  Accents { next, next_indexes, last_results, fixed_initials, layers: proof_only(keyboard.layers) }
}

// Whether `changes last` keys could turn the letter into `wanted`, if it isn't that already.
pub fn Accents.can_turn(self, letter: Char, wanted: Char) -> Bool {
  if letter == wanted { return true }

  // A search asks this of every key, so a keyboard with no such accents is spared the lookup.
  not @last_results.is_empty()
    and @last_results.get(letter) is some(results)
    and results.has(wanted)
}

// The text as it is, and in each way that accent keys could change it.
pub fn Accents.forms_of(self, text: [Char]) -> Set<List<Char>> {
  claim every form: List<Char> { result.has(form) == is_form_of(@layers, form, text) }

  var forms = @endings_of(text)
  letter = text.first() else return forms
  for pairs in @next {
    first = pairs.get(letter) else continue
    forms.add_all(@endings_of(with_letter(copy text, 0, first)))
  }

  forms
}

fn Accents.endings_of(self, text: [Char]) -> Set<List<Char>> {
  claim every form: List<Char> { result.has(form) == is_ending_of(@layers, form, text) }

  var forms = Set<List<Char>>()
  forms.add(text)
  if text.last() is some(letter) and @last_results.get(letter) is some(results) {
    for last in results { forms.add(with_letter(copy text, text.size - 1, last)) }
  }

  forms
}

fn fixed_initial(action: Action, changeable: Set<Char>) -> Char? {
  :types(text) = action else return none
  letter = try text.char_list().first()
  if changeable.has(letter) { none } else { letter }
}

fn with_letter(take text: List<Char>, at: Int, letter: Char) -> List<Char> {
  text[at] = letter
  text
}

fn reachable_keys(keyboard: Keyboard) -> List<KeyId> {
  var ids = List<KeyId>()
  for layer, is_shown in keyboard.reachable_layers() {
    if not is_shown { continue }
    for tap in 0..keyboard.layers[layer].keys.size { ids.push(KeyId { layer, tap }) }
  }

  ids
}

// The letter itself, and all that one tap after another could turn it into.
fn all_results(one_tap: Results, letter: Char) -> Set<Char> {
  var found = Set<Char>(), pending: List<Char> = [letter]
  while pending.pop() is some(from) {
    if found.has(from) { continue }
    found.add(from)
    if one_tap.get(from) is some(results) { pending += results.keys() }
  }

  found
}
