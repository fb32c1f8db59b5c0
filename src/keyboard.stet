// A keyboard's layers and what their keys do. A layer is known by its index, and so is a key. A
// *tap* is the index of the key that was touched, which is the same position on every layer.
part proofs/keyboard

pub const main_layer = 0

// Each letter that an accent key changes, and its result, in the order they're written. Here a
// *letter* is any one code point.
pub type Pairs = Map<Char, Char>

pub type Action =
  | blank
  | types(Text)
  | changes_next(Pairs)
  | changes_last(Pairs)
  | opens(Size)
  | sends(Text)  // a command for the tablet, such as backspace

pub data Key { label: Text, action: Action }

// `after_typing` is the layer that's shown once a key has typed something, or an accent key has
// been tapped. It's usually this one.
pub data Layer { name: Text, keys: List<Key>, after_typing: Size }

pub type Keyboard { pub readonly layers: List<Layer> }
  claim are_linked(@layers)
  // Every layer has a way back to the main one.
  claim every layer in 0..@layers.size { has_way_back(@layers, layer) }

pub data NoWayBack { layers: List<Size> }

// The layer that's shown after these taps.
pub spec fn layer_after(layers: [Layer], from: Int, taps: [Int]) -> Int {
  tap = taps.first() else return from
  layer = layers.get(from) else return from
  key = layer.keys.get(tap) else return from
  match key.action {
    :types(_) | :changes_next(_) | :changes_last(_) =>
      layer_after(layers, layer.after_typing, taps[1..])
    :opens(next) => layer_after(layers, next, taps[1..])
    :blank | :sends(_) => layer_after(layers, from, taps[1..])
  }
}

// Taps, with no limit on how many.
pub spec data Route { taps: List<Int> }

spec fn leads_to(layers: [Layer], from: Int, to: Int) -> Bool {
  any route: Route { layer_after(layers, from, route.taps) == to }
}

pub spec fn has_way_back(layers: [Layer], from: Int) -> Bool { leads_to(layers, from, main_layer) }

pub spec fn can_be_shown(layers: [Layer], layer: Int) -> Bool {
  leads_to(layers, main_layer, layer)
}

// There's a main layer, and every key leads to a layer that exists.
pub fn are_linked(layers: [Layer]) -> Bool {
  layers.size > 0 and layers.all(layer => {
    layer.after_typing < layers.size
      and layer.keys.all(key => if key.action is :opens(next) { next < layers.size } else { true })
  })
}

pub fn Keyboard.new(take layers: List<Layer>) -> Keyboard {
  require are_linked(layers)
  claim succeeds == every layer in 0..(old layers).size { has_way_back(old layers, layer) }
  claim if succeeds { result.layers == old layers }

  // A rejection lists just the layers that have no way back, once each and in order.
  claim if fails NoWayBack { layers: named } {
    named == range_list(0, (old layers).size).filter(layer => not has_way_back(old layers, layer))
  }

  can_return = layers_that_return(layers)
  var stranded = List<Size>()
  for layer, returns in can_return {
    invariant stranded == range_list(0, layer).filter(each => not has_way_back(layers, each))

    if not returns { stranded.push(layer) }
  }

  if not stranded.is_empty() { fail NoWayBack { layers: stranded } }
  Keyboard { layers }
}

// For each layer, whether any taps lead to it from the main one.
pub fn Keyboard.reachable_layers(self) -> List<Bool> {
  claim result.size == @layers.size
  claim every layer in 0..@layers.size { result[layer] == can_be_shown(@layers, layer) }

  var reached = List.filled(@layers.size, false), pending: List<Size> = [main_layer]
  while pending.pop() is some(from) {
    invariant every layer in pending { layer < @layers.size and can_be_shown(@layers, layer) }

    // These are why no layer is missed, once none is pending.
    invariant reached[main_layer] or pending.has(main_layer)
    invariant every layer in 0..@layers.size {
      if reached[layer] {
        can_be_shown(@layers, layer) and is_followed(@layers, reached, pending, layer)
      }
    }

    if reached[from] { continue }
    reached[from] = true
    spec earlier = pending
    for tap, key in @layers[from].keys {
      invariant every layer in earlier { pending.has(layer) }
      invariant every done in 0..tap {
        pending.has(next_layer(@layers, from, @layers[from].keys[done]))
      }

      proof next_is_shown(@layers, from, tap)
      pending.push(next_layer(@layers, from, key))
    }
  }

  prove every layer in 0..@layers.size {
    every route: Route {
      reached[layer] or layer_after(@layers, main_layer, route.taps) != layer
    }
  } by {
    stays_reached(@layers, reached, main_layer, route.taps)
  }

  reached
}

// The layer that's shown after a tap on this key.
pub fn next_layer(layers: [Layer], from: Size, key: Key) -> Size {
  match key.action {
    :types(_) | :changes_next(_) | :changes_last(_) => layers[from].after_typing
    :opens(next) => next
    :blank | :sends(_) => from
  }
}

// Works backward from the main layer, until no more layers have a key that leads to a marked one.
fn layers_that_return(layers: [Layer]) -> List<Bool> {
  require are_linked(layers)
  claim result.size == layers.size
  claim every layer in 0..layers.size { result[layer] == has_way_back(layers, layer) }

  var marked = List.filled(layers.size, false)
  marked[main_layer] = true
  loop {
    invariant every layer in 0..layers.size {
      if marked[layer] { has_way_back(layers, layer) }
    }

    var is_settled = true
    for from, layer in layers {
      invariant if is_settled {
        every each in 0..from { stays_unmarked(layers, marked, each) }
      }

      if marked[from] { continue }
      tap = layer.keys.find_where(key => marked[next_layer(layers, from, key)]) else continue
      proof one_tap_earlier(layers, from, tap, main_layer)
      marked[from] = true
      is_settled = false
    }

    if is_settled {
      prove every layer in 0..layers.size {
        every route: Route {
          marked[layer] or layer_after(layers, layer, route.taps) != main_layer
        }
      } by {
        never_gets_marked(layers, marked, layer, route.taps)
      }

      return marked
    }
  }
}
