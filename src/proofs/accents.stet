// Why following `changes last` pairs finds all that a letter can turn into, and nothing else.
part of accents

spec fn has_pair(results: Results, letter: Char, changed: Char) -> Bool {
  results.get(letter) is some(found) and found.has(changed)
}

// What the key does, if any taps lead to its layer.
pub spec fn reachable_action(layers: [Layer], id: KeyId) -> Action? {
  if not can_be_shown(layers, id.layer) { return none }
  (try (try layers.get(id.layer)).keys.get(id.tap)).action
}

spec fn are_reachable_keys(layers: [Layer], ids: [KeyId]) -> Bool {
  every id: KeyId { ids.has(id) == (reachable_action(layers, id) is not none) }
}

spec fn are_last_pairs(layers: [Layer], one_tap: Results) -> Bool {
  every letter: Char {
    every changed: Char {
      has_pair(one_tap, letter, changed) == is_last_pair(layers, letter, changed)
    }
  }
}

// Each letter that one tap makes from a found one has been found too, or is waiting its turn.
spec fn are_followed(layers: [Layer], found: Set<Char>, pending: [Char]) -> Bool {
  every letter in found {
    every changed: Char {
      if is_last_pair(layers, letter, changed) { found.has(changed) or pending.has(changed) }
    }
  }
}

proof fn turns_by(layers: [Layer], chain: Chain, from: Char, to: Char) {
  require is_chain(layers, chain.letters, from, to)
  claim turns_into(layers, from, to)
}

pub proof fn turns_into_itself(layers: [Layer]) {
  claim every letter: Char { turns_into(layers, letter, letter) } by {
    turns_by(layers, Chain { letters: [letter] }, letter, letter)
  }
}

pub proof fn one_change_earlier(layers: [Layer], from: Char, via: Char, to: Char) {
  require is_last_pair(layers, from, via), turns_into(layers, via, to)
  claim turns_into(layers, from, to)

  prove every chain: Chain {
    if is_chain(layers, chain.letters, via, to) { turns_into(layers, from, to) }
  } by {
    turns_by(layers, Chain { letters: [from] + chain.letters }, from, to)
  }
}

proof fn one_change_later(layers: [Layer], from: Char, via: Char, to: Char) {
  require turns_into(layers, from, via), is_last_pair(layers, via, to)
  claim turns_into(layers, from, to)

  prove every chain: Chain {
    if is_chain(layers, chain.letters, from, via) { turns_into(layers, from, to) }
  } by {
    turns_by(layers, Chain { letters: chain.letters + [to] }, from, to)
  }
}

proof fn stays_found(layers: [Layer], found: Set<Char>, letters: [Char], from: Char, to: Char) {
  require are_followed(layers, found, []), found.has(from), is_chain(layers, letters, from, to)
  claim found.has(to)

  if letters.size > 1 { stays_found(layers, found, letters[1..], letters[1], to) }
}

proof fn keys_have_ids(layers: [Layer]) {
  claim every layer in 0..layers.size {
    every tap, key in layers[layer].keys {
      if can_be_shown(layers, layer) {
        reachable_action(layers, KeyId { layer, tap }) == key.action
      }
    }
  }
}
