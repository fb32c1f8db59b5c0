// Why the searches among the layers find all that they should, and nothing else.
part of keyboard

// If this layer is unmarked, so is every layer that its keys lead to.
spec fn stays_unmarked(layers: [Layer], marked: [Bool], from: Int) -> Bool {
  marked[from] or every key in layers[from].keys { not marked[next_layer(layers, from, key)] }
}

// Each layer that this one's keys lead to has been reached, or is pending.
spec fn is_followed(layers: [Layer], reached: [Bool], pending: [Size], from: Int) -> Bool {
  every key in layers[from].keys {
    reached[next_layer(layers, from, key)] or pending.has(next_layer(layers, from, key))
  }
}

proof fn leads_by(layers: [Layer], from: Int, to: Int, route: Route) {
  require layer_after(layers, from, route.taps) == to
  claim leads_to(layers, from, to)
}

proof fn one_tap_earlier(layers: [Layer], from: Int, tap: Int, to: Int) {
  require 0 <= from < layers.size, 0 <= tap < layers[from].keys.size
  require leads_to(layers, layer_after(layers, from, [tap]), to)
  claim leads_to(layers, from, to)

  next = layer_after(layers, from, [tap])
  prove every route: Route {
    if layer_after(layers, next, route.taps) == to { leads_to(layers, from, to) }
  } by {
    leads_by(layers, from, to, Route { taps: [tap] + route.taps })
  }
}

proof fn taps_earlier(layers: [Layer], from: Int, taps: [Int], via: Int, to: Int) {
  require layer_after(layers, from, taps) == via, leads_to(layers, via, to)
  claim leads_to(layers, from, to)

  if taps.first() is some(tap) and layers.get(from) is some(layer) and 0 <= tap < layer.keys.size {
    taps_earlier(layers, layer_after(layers, from, [tap]), taps[1..], via, to)
    one_tap_earlier(layers, from, tap, to)
  }
}

proof fn never_gets_marked(layers: [Layer], marked: [Bool], from: Int, taps: [Int]) {
  require are_linked(layers),
    marked.size == layers.size,
    marked[main_layer],
    0 <= from < layers.size
  require every layer in 0..layers.size { stays_unmarked(layers, marked, layer) }
  claim marked[from] or layer_after(layers, from, taps) != main_layer
}

proof fn stays_reached(layers: [Layer], reached: [Bool], from: Int, taps: [Int]) {
  require are_linked(layers), reached.size == layers.size, reached.get(from) == true
  require every layer in 0..layers.size {
    if reached[layer] { is_followed(layers, reached, [], layer) }
  }

  claim reached.get(layer_after(layers, from, taps)) == true
}

pub proof fn next_is_shown(layers: [Layer], from: Int, tap: Int) {
  require can_be_shown(layers, from)
  claim can_be_shown(layers, layer_after(layers, from, [tap]))

  next = layer_after(layers, from, [tap])
  prove every route: Route {
    if layer_after(layers, main_layer, route.taps) == from { can_be_shown(layers, next) }
  } by {
    taps_earlier(layers, main_layer, route.taps, from, next)
  }
}
