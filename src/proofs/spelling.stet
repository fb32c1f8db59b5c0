// What the search for the shortest taps keeps true as it goes.
part of spelling

// Each place but the start is one tap on from a place that's one tap nearer to the start.
spec fn can_be_retraced(layers: [Layer], word: [u8], arrivals: Arrivals) -> Bool {
  every place, arrival in arrivals {
    place.typed <= word.size
      and place.layer < layers.size
      and arrival.depth >= 0
      and if arrival.depth == 0 {
        place == start
      } else {
        arrivals.get(arrival.from) is some(before)
          and before.depth == arrival.depth - 1
          and after_tap(layers, word, arrival.from, arrival.tap) == place
      }
  }
}

// The frontier is the places at this depth. Those before it are explored, and don't end the word.
spec fn is_searched_to(
  layers: [Layer],
  word: [u8],
  arrivals: Arrivals,
  frontier: [Place],
  depth: Int,
) -> Bool {
  (every place in frontier {
    arrivals.get(place) is some(arrival) and arrival.depth == depth
  })
    and every place, arrival in arrivals {
      if arrival.depth == depth {
        frontier.has(place)
      } else {
        arrival.depth < depth
          and place.typed != word.size
          and is_explored(layers, word, arrivals, place, arrival.depth)
      }
    }
}

spec fn is_explored(
  layers: [Layer],
  word: [u8],
  arrivals: Arrivals,
  from: Place,
  depth: Int,
) -> Bool {
  layers.get(from.layer) is some(layer)
    and every tap in 0..layer.keys.size { is_followed(layers, word, arrivals, from, tap, depth) }
}

spec fn is_followed(
  layers: [Layer],
  word: [u8],
  arrivals: Arrivals,
  from: Place,
  tap: Int,
  depth: Int,
) -> Bool {
  if after_tap(layers, word, from, tap) is some(place) {
    arrivals.get(place) is some(arrival) and arrival.depth <= depth + 1
  } else {
    true
  }
}

// `after` is `before` with the places in `found` added, all at this depth.
spec fn extends(before: Arrivals, after: Arrivals, found: [Place], depth: Int) -> Bool {
  (every place, arrival in before { after.get(place) == arrival })
    and (every place in found { after.get(place) is some(arrival) and arrival.depth == depth })
    and every place, _ in after { before.has(place) or found.has(place) }
}

// Any taps that finish the word from a known place have to get as deep as the frontier.
proof fn passes_frontier(
  layers: [Layer],
  word: [u8],
  arrivals: Arrivals,
  frontier: [Place],
  depth: Int,
  from: Place,
  taps: [Int],
) {
  require can_be_retraced(layers, word, arrivals),
    is_searched_to(layers, word, arrivals, frontier, depth)
  require arrivals.has(from)
  claim if spells(layers, from.layer, taps, word[from.typed..]) {
    not frontier.is_empty() and depth <= arrivals[from].depth + taps.size
  }

  if arrivals[from].depth != depth
      and taps.first() is some(tap)
      and spells(layers, from.layer, taps, word[from.typed..]) {
    if after_tap(layers, word, from, tap) is some(next) {
      passes_frontier(layers, word, arrivals, frontier, depth, next, taps[1..])
    }
  }
}
