// What the search for the shortest taps keeps true as it goes.
part of spelling

spec fn tablet_at(search: Search, place: Place) -> Tablet {
  right = search.word[..place.typed]
  Tablet {
    text: if place.stand_in is some(last) {
      right.with_item_at(place.typed - 1, last)
    } else {
      right
    },
    layer: place.layer,
    waiting: if place.waiting is some(index) { search.accents.next[index] } else { none },
  }
}

// Each place but the start is one tap on from a place that's one tap nearer to the start.
spec fn can_be_retraced(search: Search, arrivals: Arrivals) -> Bool {
  every place, arrival in arrivals {
    place.typed <= search.word.size
      and place.layer < search.layers.size
      and arrival.depth >= 0
      and if arrival.depth == 0 {
        place == start
      } else {
        arrivals.get(arrival.from) is some(before)
          and before.depth == arrival.depth - 1
          and search.after_tap(arrival.from, arrival.tap) == place
      }
  }
}

// The frontier is the places at this depth. Those before it are explored, and don't end the word.
spec fn is_searched_to(search: Search, arrivals: Arrivals, frontier: [Place], depth: Int) -> Bool {
  (every place in frontier {
    arrivals.get(place) is some(arrival) and arrival.depth == depth
  })
    and every place, arrival in arrivals {
      if arrival.depth == depth {
        frontier.has(place)
      } else {
        arrival.depth < depth
          and not search.ends_at(place)
          and is_explored(search, arrivals, place, arrival.depth)
      }
    }
}

spec fn is_explored(search: Search, arrivals: Arrivals, from: Place, depth: Int) -> Bool {
  search.layers.get(from.layer) is some(layer)
    and every tap in 0..layer.keys.size { is_followed(search, arrivals, from, tap, depth) }
}

spec fn is_followed(search: Search, arrivals: Arrivals, from: Place, tap: Int, depth: Int) -> Bool {
  if search.after_tap(from, tap) is some(place) {
    arrivals.get(place) is some(arrival) and arrival.depth <= depth + 1
  } else {
    true
  }
}

// `after` is `before` with the places in `found` added, all at this depth.
spec fn extends(before: Arrivals, after: Arrivals, found: [Place], depth: Int) -> Bool {
  (every place, arrival in before { after.get(place) == arrival })
    and (every place in found { after.get(place) is some(arrival) and arrival.depth == depth })
    and every place, _ in after { before.has(place) or found.has(place) }
}

// Any taps that finish the word from a known place have to get as deep as the frontier.
proof fn passes_frontier(
  search: Search,
  arrivals: Arrivals,
  frontier: [Place],
  depth: Int,
  from: Place,
  taps: [Int],
) {
  require can_be_retraced(search, arrivals), is_searched_to(search, arrivals, frontier, depth)
  require arrivals.has(from)
  claim if spells(search.layers, tablet_at(search, from), taps, search.word) {
    not frontier.is_empty() and depth <= arrivals[from].depth + taps.size
  }

  if arrivals[from].depth != depth
      and taps.first() is some(tap)
      and spells(search.layers, tablet_at(search, from), taps, search.word) {
    if search.after_tap(from, tap) is some(next) {
      passes_frontier(search, arrivals, frontier, depth, next, taps[1..])
    }
  }
}
