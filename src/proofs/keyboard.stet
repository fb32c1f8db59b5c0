// Why the searches among the layers find all that they should, and nothing else.
part of keyboard

// If this layer is unmarked, so is every layer that its keys lead to.
spec fn stays_unmarked(layers: [Layer], marked: [Bool], from: Int) -> Bool {
  marked[from] or every key in layers[from].keys { not marked[next_layer(layers, from, key)] }
}

proof fn one_tap_further(layers: [Layer], from: Size, tap: Size) {
  require from < layers.size, tap < layers[from].keys.size
  require has_way_back(layers, next_layer(layers, from, layers[from].keys[tap]))
  claim has_way_back(layers, from)

  next = next_layer(layers, from, layers[from].keys[tap])
  prove every route: Route {
    if layer_after(layers, next, route.taps) == main_layer { has_way_back(layers, from) }
  } by {
    leads_back(layers, from, Route { taps: [tap] + route.taps })
  }
}

proof fn leads_back(layers: [Layer], from: Int, route: Route) {
  require layer_after(layers, from, route.taps) == main_layer
  claim has_way_back(layers, from)
}

proof fn never_gets_marked(layers: [Layer], marked: [Bool], from: Int, taps: [Int]) {
  require are_linked(layers),
    marked.size == layers.size,
    marked[main_layer],
    0 <= from < layers.size
  require every layer in 0..layers.size { stays_unmarked(layers, marked, layer) }
  claim marked[from] or layer_after(layers, from, taps) != main_layer
}
