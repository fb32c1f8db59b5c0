// Finds the fewest taps that type a word.
part proofs/spelling

import ./accents { Accents, KeyId, is_ending_of }
import ./keyboard { Keyboard, Layer, Pairs, Route, can_be_shown, main_layer }

// All that a tablet keeps track of while a word is typed.
pub spec data Tablet { text: List<Char>, layer: Int, waiting: Pairs? }

pub spec fn fresh_tablet() -> Tablet { Tablet { text: [], layer: main_layer, waiting: none } }

pub spec fn letters_of(text: Str) -> [Char] { text.chars.remaining() }

// The text, with its letter `at` turned into its result if it begins one of the pairs.
pub spec fn changed_at(text: [Char], at: Int, pairs: Pairs) -> [Char] {
  letter = text.get(at) else return text
  text.with_item_at(at, pairs.get(letter) else letter)
}

// The tablet once a key has typed these letters, which ends any wait.
pub spec fn with_letters(tablet: Tablet, letters: [Char]) -> Tablet {
  added = if tablet.waiting is some(pairs) { changed_at(letters, 0, pairs) } else { letters }
  Tablet { ..tablet, text: tablet.text + added, waiting: none }
}

// The tablet after a tap. It's none after a command, since only the tablet knows what that would do
// to the text.
pub spec fn tapped(layers: [Layer], tablet: Tablet, tap: Int) -> Tablet? {
  layer = try layers.get(tablet.layer)
  match (try layer.keys.get(tap)).action {
    :types(text) => with_letters(Tablet { ..tablet, layer: layer.after_typing }, letters_of(text))
    :changes_next(pairs) => Tablet { ..tablet, layer: layer.after_typing, waiting: pairs }
    :changes_last(pairs) => {
      text = changed_at(tablet.text, tablet.text.size - 1, pairs)
      Tablet { ..tablet, text, layer: layer.after_typing }
    }
    :opens(next) => Tablet { ..tablet, layer: next }
    :blank => tablet
    :sends(_) => none
  }
}

// These taps leave the tablet with just this word, and no accent waiting.
pub spec fn spells(layers: [Layer], from: Tablet, taps: [Int], word: [Char]) -> Bool {
  tap = taps.first() else return from.text == word and from.waiting is none
  tapped(layers, from, tap) is some(next) and spells(layers, next, taps[1..], word)
}

// Some taps type just this text, starting on the main layer.
pub spec fn can_be_typed(layers: [Layer], text: Str) -> Bool {
  any route: Route { spells(layers, fresh_tablet(), route.taps, letters_of(text)) }
}

// These taps type the text from the main layer, and no others do so sooner.
pub spec fn are_quickest(layers: [Layer], taps: [Int], text: Str) -> Bool {
  spells(layers, fresh_tablet(), taps, letters_of(text)) and every other: Route {
    if spells(layers, fresh_tablet(), other.taps, letters_of(text)) { taps.size <= other.taps.size }
  }
}

// A tablet that's partway through the word. All of its letters are right, except maybe the last.
data Place {
  typed: Size,      // how many letters it has
  stand_in: Char?,  // its last letter, if that has yet to be changed into the word's
  layer: Size,
  waiting: Size?,  // an index into `Accents.next`
}

// The search first came to a place after `depth` taps, the last of which was `tap`, at `from`.
data Arrival { depth: Int, from: Place, tap: Size }
type Arrivals = Map<Place, Arrival>

type Search { layers: [Layer], accents: read Accents, word: [Char] }
  claim keyboard.are_linked(@layers) and identical(@accents.layers[..], @layers)

const start = Place { typed: 0, stand_in: none, layer: main_layer, waiting: none }

// Starts on the main layer, and may end on any. If there's a tie, earlier keys win.
//
// The search is breadth first, over the whole word. The quickest way to each letter in turn isn't
// enough, since a caps lock only pays off later, and a key such as "ch" may lead to a dead end.
pub fn shortest_taps(keyboard: Keyboard, accents: Accents, text: Str) -> List<Int>? {
  proved require identical(accents.layers, keyboard.layers)
  claim match result {
    some(taps) => are_quickest(keyboard.layers, taps, text)
    none => not can_be_typed(keyboard.layers, text)
  }

  word = text.char_list()
  search = Search { layers: keyboard.layers, accents, word }
  var arrivals = Map<Place, Arrival>(), frontier: List<Place> = [start], depth = 0
  arrivals[start] = Arrival { depth, from: start, tap: 0 }
  loop {
    invariant depth >= 0 and arrivals.get(start)?.depth == 0

    // This is why the answer types the word.
    invariant can_be_retraced(search, arrivals)

    // This is why nothing shorter does.
    invariant is_searched_to(search, arrivals, frontier, depth)

    prove every other: Route {
      if spells(search.layers, fresh_tablet(), other.taps, word) {
        not frontier.is_empty() and depth <= other.taps.size
      }
    } by {
      passes_frontier(search, arrivals, frontier, depth, start, other.taps)
    }

    if frontier.is_empty() { return none }
    if frontier.first_where(place => search.ends_at(place)) is some(end) {
      return retrace(search, arrivals, end)
    }

    frontier = advance(search, edit arrivals, frontier, depth)
    depth += 1
  }
}

// Returns where a tap leads, or none if it would spoil the word.
fn Search.after_tap(self, from: Place, tap: Int) -> Place? {
  claim never panics
  claim terminates
  claim if is_valid(self, from) {
    stands_for(self, result, tapped(@layers, tablet_at(self, from), tap))
  }

  prove if is_valid(self, from) {
    can_be_shown(@layers, keyboard.layer_after(@layers, from.layer, [tap]))
  } by {
    keyboard.next_is_shown(@layers, from.layer, tap)
  }

  layer = try @layers.get(from.layer)
  match (try layer.keys.get(tap)).action {
    :types(text) => @after_text(Place { ..from, layer: layer.after_typing }, text)
    :changes_next(_) => {
      waiting = try @accents.next_indexes.get(KeyId { layer: from.layer, tap })
      Place { ..from, layer: layer.after_typing, waiting }
    }
    :changes_last(pairs) => {
      place = Place { ..from, layer: layer.after_typing }
      wanted = @word.get(from.typed - 1) else return place
      last = from.stand_in else wanted
      @ending_in(place, pairs.get(last) else last, wanted)
    }
    :opens(next) => Place { ..from, layer: next }
    :blank => from
    :sends(_) => none
  }
}

fn Search.after_text(self, from: Place, text: Str) -> Place? {
  claim if is_valid(self, from) {
    stands_for(self, result, with_letters(tablet_at(self, from), letters_of(text)))
  }

  var place = from
  for letter in text.chars {
    invariant if is_valid(self, from) {
      is_valid(self, place)
        and with_letters(tablet_at(self, place), letters_of(_rest))
          == with_letters(tablet_at(self, from), letters_of(text))
    }

    place = try @after_letter(place, letter)
  }

  Place { ..place, waiting: none }
}

fn Search.after_letter(self, from: Place, letter: Char) -> Place? {
  claim if is_valid(self, from) {
    stands_for(self, result, with_letters(tablet_at(self, from), [letter]))
  }

  if from.stand_in is not none { return none }  // Nothing could change it after this.
  wanted = try @word.get(from.typed)
  shown = if from.waiting is some(index) {
    (try @accents.next.get(index)).get(letter) else letter
  } else {
    letter
  }

  @ending_in(Place { ..from, typed: from.typed + 1, waiting: none }, shown, wanted)
}

// The place with this as its last letter, or none if that could never become the word's.
fn Search.ending_in(self, place: Place, last: Char, wanted: Char) -> Place? {
  if last == wanted { return Place { ..place, stand_in: none } }
  if @accents.can_turn(last, wanted) { Place { ..place, stand_in: last } } else { none }
}

fn Search.ends_at(self, place: Place) -> Bool {
  place.typed == @word.size and place.stand_in is none and place.waiting is none
}

// Tries every tap from the frontier, and returns the places that are new.
fn advance(search: Search, edit arrivals: Arrivals, frontier: [Place], depth: Int) -> List<Place> {
  proved require depth >= 0
  proved require can_be_retraced(search, arrivals)
  proved require is_searched_to(search, arrivals, frontier, depth)
  proved require every place in frontier { not search.ends_at(place) }
  claim every place, arrival in old arrivals { arrivals.get(place) == arrival }
  claim can_be_retraced(search, arrivals)
  claim is_searched_to(search, arrivals, result, depth + 1)

  var found = List<Place>()
  for at, from in frontier {
    invariant extends(old arrivals, arrivals, found, depth + 1)
    invariant every i in 0..at { is_explored(search, arrivals, frontier[i], depth) }

    wanted = search.word.get(from.typed)
    for tap, initial in search.accents.fixed_initials[from.layer] {
      invariant extends(old arrivals, arrivals, found, depth + 1)
      invariant every i in 0..at { is_explored(search, arrivals, frontier[i], depth) }
      invariant every done in 0..tap { is_followed(search, arrivals, from, done, depth) }

      if initial is some(letter) and letter != wanted {
        proof wrong_initial_spoils(search, from, tap, letter)
        continue
      }

      place = search.after_tap(from, tap) else continue
      if place == from or arrivals.has(place) { continue }
      arrivals[place] = Arrival { depth: depth + 1, from, tap }
      found.push(place)
    }
  }

  found
}

// Returns the taps that led from the start to `end`.
fn retrace(search: Search, arrivals: Arrivals, end: Place) -> List<Int> {
  proved require can_be_retraced(search, arrivals), arrivals.has(end), search.ends_at(end)
  claim spells(search.layers, fresh_tablet(), result, search.word)
    and result.size == arrivals[end].depth

  var taps = List.filled(arrivals[end].depth, 0), place = end
  for at in reverse 0..taps.size {
    invariant taps.size == arrivals[end].depth and arrivals.get(place)?.depth == at
    invariant spells(search.layers, tablet_at(search, place), taps[at..], search.word)

    arrival = arrivals[place]
    proof one_tap_earlier(search, arrival.from, arrival.tap, place, taps[at + 1..])
    taps[at] = arrival.tap
    place = arrival.from
  }

  taps
}
