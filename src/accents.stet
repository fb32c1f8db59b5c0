// Works out what the accent keys that pupils can reach could do to a letter.
import ./keyboard { Action, Keyboard, Layer, Pairs, can_be_shown }

pub data KeyId { layer: Int, tap: Int }

// For each letter, some others that it can be turned into.
type Results = Map<Char, Set<Char>>

pub type Accents {
  // The accents that could be waiting, and which of them each `changes next` key gives. Keys with
  // the same pairs share one, so a search needn't try an accent again for each layer that has it.
  pub readonly next: List<Pairs>,
  pub readonly next_indexes: Map<KeyId, Size>,
  last_results: Results,                        // after any number of `changes last` taps
  pub readonly layers: ProofOnly<List<Layer>>,  // of the keyboard that this describes
}

pub fn Accents.of(keyboard: Keyboard) -> Accents {
  claim result.layers == keyboard.layers

  var next = List<Pairs>(), next_indexes = Map<KeyId, Size>(), one_tap = Results()
  for id in reachable_keys(keyboard) {
    match keyboard.layers[id.layer].keys[id.tap].action {
      :changes_next(pairs) => {
        index = next.find(pairs) else next.size
        if index == next.size { next.push(pairs) }
        next_indexes[id] = index
      }
      :changes_last(pairs) => for letter, changed in pairs {
        one_tap.get_or_insert(letter, Set()).add(changed)
      }
      :blank | :types(_) | :opens(_) | :sends(_) => {}
    }
  }

  var last_results = Results()
  for letter, _ in one_tap { last_results[letter] = all_results(one_tap, letter) }
  Accents { next, next_indexes, last_results, layers: proof_only(keyboard.layers) }
}

// Whether `changes last` keys could turn the letter into `wanted`, if it isn't that already.
pub fn Accents.can_turn(self, letter: Char, wanted: Char) -> Bool {
  letter == wanted or (@last_results.get(letter) is some(results) and results.has(wanted))
}

fn reachable_keys(keyboard: Keyboard) -> List<KeyId> {
  var ids = List<KeyId>()
  for layer, is_shown in keyboard.reachable_layers() {
    if not is_shown { continue }
    for tap in 0..keyboard.layers[layer].keys.size { ids.push(KeyId { layer, tap }) }
  }

  ids
}

// The letter itself, and all that one tap after another could turn it into.
fn all_results(one_tap: Results, letter: Char) -> Set<Char> {
  var found = Set<Char>(), pending: List<Char> = [letter]
  while pending.pop() is some(from) {
    if found.has(from) { continue }
    found.add(from)
    if one_tap.get(from) is some(results) { pending += results.keys() }
  }

  found
}
