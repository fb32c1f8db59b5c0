// What the search for the shortest taps keeps true as it goes.
part of spelling

spec fn is_valid(search: Search, place: Place) -> Bool {
  place.typed <= search.word.size
    and place.layer < search.layers.size
    and can_be_shown(search.layers, place.layer)
    and (if place.stand_in is some(last) {
      place.typed > 0
        and last != search.word[place.typed - 1]
        and accents.turns_into(search.layers, last, search.word[place.typed - 1])
    } else {
      true
    })
    and if place.waiting is some(index) { index < search.accents.next.size } else { true }
}

// The text is the start of the word, once `changes last` keys have put its last letter right.
pub spec fn is_on_course(layers: [Layer], text: [Char], word: [Char]) -> Bool {
  text.size <= word.size and is_ending_of(layers, word[..text.size], text)
}

// The search has a place for this tablet, unless nothing could finish the word from there.
spec fn stands_for(search: Search, found: Place?, tablet: Tablet?) -> Bool {
  match found {
    some(place) => is_valid(search, place) and tablet == tablet_at(search, place)
    none => not (tablet is some(real) and is_on_course(search.layers, real.text, search.word))
  }
}

spec fn tablet_at(search: Search, place: Place) -> Tablet {
  right = search.word[..place.typed]
  Tablet {
    text: if place.stand_in is some(last) {
      right.with_item_at(place.typed - 1, last)
    } else {
      right
    },
    layer: place.layer,
    waiting: if place.waiting is some(index) { search.accents.next.get(index) } else { none },
  }
}

// Each place but the start is one tap on from a place that's one tap nearer to the start.
spec fn can_be_retraced(search: Search, arrivals: Arrivals) -> Bool {
  every place, arrival in arrivals {
    is_valid(search, place)
      and arrival.depth >= 0
      and if arrival.depth == 0 {
        place == start
      } else {
        arrivals.get(arrival.from) is some(before)
          and before.depth == arrival.depth - 1
          and search.after_tap(arrival.from, arrival.tap) == place
      }
  }
}

// The frontier is the places at this depth. Those before it are explored, and don't end the word.
spec fn is_searched_to(search: Search, arrivals: Arrivals, frontier: [Place], depth: Int) -> Bool {
  (every place in frontier {
    arrivals.get(place) is some(arrival) and arrival.depth == depth
  })
    and every place, arrival in arrivals {
      if arrival.depth == depth {
        frontier.has(place)
      } else {
        arrival.depth < depth
          and not search.ends_at(place)
          and is_explored(search, arrivals, place, arrival.depth)
      }
    }
}

spec fn is_explored(search: Search, arrivals: Arrivals, from: Place, depth: Int) -> Bool {
  search.layers.get(from.layer) is some(layer)
    and every tap in 0..layer.keys.size { is_followed(search, arrivals, from, tap, depth) }
}

spec fn is_followed(search: Search, arrivals: Arrivals, from: Place, tap: Int, depth: Int) -> Bool {
  if search.after_tap(from, tap) is some(place) {
    arrivals.get(place) is some(arrival) and arrival.depth <= depth + 1
  } else {
    true
  }
}

// `after` is `before` with the places in `found` added, all at this depth.
spec fn extends(before: Arrivals, after: Arrivals, found: [Place], depth: Int) -> Bool {
  (every place, arrival in before { after.get(place) == arrival })
    and (every place in found { after.get(place) is some(arrival) and arrival.depth == depth })
    and every place, _ in after { before.has(place) or found.has(place) }
}

// This is why the search may drop a tablet that's off course.
pub proof fn is_never_off_course(layers: [Layer], from: Tablet, taps: [Int], word: [Char]) {
  require can_be_shown(layers, from.layer), spells(layers, from, taps, word)
  claim is_on_course(layers, from.text, word)

  accents.turns_into_itself(layers)
  no_tap_mends_the_text(layers, word)
  if taps.first() is some(tap) and tapped(layers, from, tap) is some(next) {
    keyboard.next_is_shown(layers, from.layer, tap)
    is_never_off_course(layers, next, taps[1..], word)
  }
}

proof fn no_tap_mends_the_text(layers: [Layer], word: [Char]) {
  claim every from: Tablet {
    every tap: Int {
      if can_be_shown(layers, from.layer)
          and tapped(layers, from, tap) is some(next)
          and is_on_course(layers, next.text, word) {
        is_on_course(layers, from.text, word)
      }
    }
  } by {
    accents.turns_into_itself(layers)
    if layers[from.layer].keys[tap].action is :changes_last(pairs)
        and from.text.last() is some(last)
        and pairs.get(last) is some(changed) {
      accents.one_change_earlier(layers, last, changed, word[from.text.size - 1])
    }
  }
}

// It doesn't matter in what order a waiting accent's pairs were written.
proof fn equal_tablets_agree(layers: [Layer], a: Tablet, b: Tablet, taps: [Int], word: [Char]) {
  require a == b
  claim spells(layers, a, taps, word) == spells(layers, b, taps, word)

  if taps.first() is some(tap)
      and tapped(layers, a, tap) is some(next_a)
      and tapped(layers, b, tap) is some(next_b) {
    equal_tablets_agree(layers, next_a, next_b, taps[1..], word)
  }
}

proof fn one_tap_earlier(search: Search, from: Place, tap: Int, to: Place, taps: [Int]) {
  require is_valid(search, from),
    stands_for(search, to, tapped(search.layers, tablet_at(search, from), tap))
  claim spells(search.layers, tablet_at(search, from), [tap] + taps, search.word)
    == spells(search.layers, tablet_at(search, to), taps, search.word)

  if tapped(search.layers, tablet_at(search, from), tap) is some(tablet) {
    equal_tablets_agree(search.layers, tablet, tablet_at(search, to), taps, search.word)
  }
}

proof fn wrong_initial_spoils(search: Search, from: Place, tap: Int, letter: Char) {
  require is_valid(search, from), search.word.get(from.typed) != letter
  require search.accents.fixed_initials[from.layer].get(tap) is some(initial) and initial == letter
  claim search.after_tap(from, tap) is none
}

// Any taps that finish the word from a known place have to get as deep as the frontier.
proof fn passes_frontier(
  search: Search,
  arrivals: Arrivals,
  frontier: [Place],
  depth: Int,
  from: Place,
  taps: [Int],
) {
  require can_be_retraced(search, arrivals), is_searched_to(search, arrivals, frontier, depth)
  require arrivals.has(from)
  claim if spells(search.layers, tablet_at(search, from), taps, search.word) {
    not frontier.is_empty() and depth <= arrivals[from].depth + taps.size
  }

  if arrivals[from].depth != depth
      and taps.first() is some(tap)
      and spells(search.layers, tablet_at(search, from), taps, search.word) {
    if tapped(search.layers, tablet_at(search, from), tap) is some(tablet) {
      keyboard.next_is_shown(search.layers, from.layer, tap)
      is_never_off_course(search.layers, tablet, taps[1..], search.word)
    }

    if search.after_tap(from, tap) is some(next) {
      one_tap_earlier(search, from, tap, next, taps[1..])
      passes_frontier(search, arrivals, frontier, depth, next, taps[1..])
    }
  }
}
