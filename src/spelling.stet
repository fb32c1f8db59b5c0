// Finds the fewest taps that type a word.
part proofs/spelling

import ./keyboard { Keyboard, Layer, Route, main_layer }

// Starting on layer `from`, these taps type all of `text` and nothing else. None of them sends a
// command, since only the tablet knows what that would do to the text.
pub spec fn spells(layers: [Layer], from: Int, taps: [Int], text: [u8]) -> Bool {
  tap = taps.first() else return text.is_empty()
  layer = layers.get(from) else return false
  key = layer.keys.get(tap) else return false
  match key.action {
    :types(typed) =>
      text.starts_with(typed) and spells(layers, layer.after_typing, taps[1..], text[typed.size..])
    :opens(next) => spells(layers, next, taps[1..], text)
    :blank => spells(layers, from, taps[1..], text)
    :sends(_) | :changes_next(_) | :changes_last(_) => false
  }
}

// Some taps type just this text, starting on the main layer.
pub spec fn can_be_typed(layers: [Layer], text: [u8]) -> Bool {
  any route: Route { spells(layers, main_layer, route.taps, text) }
}

// These taps type the text from the main layer, and no others do so sooner.
pub spec fn are_quickest(layers: [Layer], taps: [Int], text: [u8]) -> Bool {
  spells(layers, main_layer, taps, text) and every other: Route {
    if spells(layers, main_layer, other.taps, text) { taps.size <= other.taps.size }
  }
}

// How many of the word's bytes have been typed, and which layer is shown.
data Place { typed: Size, layer: Size }

// The search first came to a place after `depth` taps, the last of which was `tap`, at `from`.
data Arrival { depth: Int, from: Place, tap: Size }
type Arrivals = Map<Place, Arrival>

const start = Place { typed: 0, layer: main_layer }

// Starts on the main layer, and may end on any. If there's a tie, earlier keys win.
//
// The search is breadth first, over the whole word. The quickest way to each letter in turn isn't
// enough, since a caps lock only pays off later, and a key such as "ch" may lead to a dead end.
pub fn shortest_taps(keyboard: Keyboard, word: [u8]) -> List<Int>? {
  claim if result is some(taps) { spells(keyboard.layers, main_layer, taps, word) }
  claim every other: Route {
    if spells(keyboard.layers, main_layer, other.taps, word) {
      result is some(taps) and taps.size <= other.taps.size
    }
  }

  layers = keyboard.layers
  var arrivals = Map<Place, Arrival>(), frontier: List<Place> = [start], depth = 0
  arrivals[start] = Arrival { depth, from: start, tap: 0 }
  loop {
    invariant depth >= 0 and arrivals.get(start)?.depth == 0

    // This is why the answer types the word.
    invariant can_be_retraced(layers, word, arrivals)

    // This is why nothing shorter does.
    invariant is_searched_to(layers, word, arrivals, frontier, depth)

    prove every other: Route {
      if spells(layers, main_layer, other.taps, word) {
        not frontier.is_empty() and depth <= other.taps.size
      }
    } by {
      passes_frontier(layers, word, arrivals, frontier, depth, start, other.taps)
    }

    if frontier.is_empty() { return none }
    if frontier.first_where(place => place.typed == word.size) is some(end) {
      return retrace(layers, word, arrivals, end)
    }

    frontier = advance(layers, word, edit arrivals, frontier, depth)
    depth += 1
  }
}

// Returns where a tap leads, or none if it would spoil the word.
fn after_tap(layers: [Layer], word: [u8], from: Place, tap: Int) -> Place? {
  layer = try layers.get(from.layer)
  match (try layer.keys.get(tap)).action {
    :types(text) => {
      if not (try word.slice(from.typed, word.size)).starts_with(text) { return none }
      Place { typed: from.typed + text.size, layer: layer.after_typing }
    }
    :opens(next) => Place { typed: from.typed, layer: next }
    :blank => from
    :sends(_) | :changes_next(_) | :changes_last(_) => none
  }
}

// Tries every tap from the frontier, and returns the places that are new.
fn advance(
  layers: [Layer],
  word: [u8],
  edit arrivals: Arrivals,
  frontier: [Place],
  depth: Int,
) -> List<Place> {
  proved require keyboard.are_linked(layers), depth >= 0
  proved require can_be_retraced(layers, word, arrivals)
  proved require is_searched_to(layers, word, arrivals, frontier, depth)
  proved require every place in frontier { place.typed != word.size }
  claim every place, arrival in old arrivals { arrivals.get(place) == arrival }
  claim can_be_retraced(layers, word, arrivals)
  claim is_searched_to(layers, word, arrivals, result, depth + 1)

  var found = List<Place>()
  for at, from in frontier {
    invariant extends(old arrivals, arrivals, found, depth + 1)
    invariant every i in 0..at { is_explored(layers, word, arrivals, frontier[i], depth) }

    for tap in 0..layers[from.layer].keys.size {
      invariant extends(old arrivals, arrivals, found, depth + 1)
      invariant every i in 0..at { is_explored(layers, word, arrivals, frontier[i], depth) }
      invariant every done in 0..tap { is_followed(layers, word, arrivals, from, done, depth) }

      place = after_tap(layers, word, from, tap) else continue
      if arrivals.has(place) { continue }
      arrivals[place] = Arrival { depth: depth + 1, from, tap }
      found.push(place)
    }
  }

  found
}

// Returns the taps that led from the start to `end`.
fn retrace(layers: [Layer], word: [u8], arrivals: Arrivals, end: Place) -> List<Int> {
  proved require can_be_retraced(layers, word, arrivals), arrivals.has(end), end.typed == word.size
  claim spells(layers, main_layer, result, word) and result.size == arrivals[end].depth

  var taps = List.filled(arrivals[end].depth, 0), place = end
  for at in reverse 0..taps.size {
    invariant taps.size == arrivals[end].depth and arrivals.get(place)?.depth == at
    invariant spells(layers, place.layer, taps[at..], word[place.typed..])

    arrival = arrivals[place]
    taps[at] = arrival.tap
    place = arrival.from
  }

  taps
}
