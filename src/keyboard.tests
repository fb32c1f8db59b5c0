fn layer_with(take actions: List<Action>, after_typing: Size) -> Layer {
  Layer { name: "", keys: actions.map(action => Key { label: "", action }), after_typing }
}

test "a way back may pass through other layers" {
  layers = [layer_with([:opens(1)], 0), layer_with([:opens(2)], 1), layer_with([:opens(0)], 2)]
  expect Keyboard.new(layers).layers == layers
}

test "typing is a way back from a layer that returns by itself" {
  main = layer_with([:opens(1)], 0)
  expect Keyboard.new([main, layer_with([:types("A")], 0)]).layers.size == 2
  expect Keyboard.new([main, layer_with([:types("A")], 1)]) fails NoWayBack { layers: [1] }
  expect Keyboard.new([main, layer_with([:blank, :sends("enter")], 0)]) fails NoWayBack {
    layers: [1],
  }
}

test "an accent key leads on from a layer that returns by itself, and from no other" {
  pairs = Map.of_pairs([('e', 'é')])
  accent: Action = each(:changes_next(pairs), :changes_last(pairs))
  expect Keyboard.new([layer_with([accent], 1), layer_with([accent], 0)]).reachable_layers()
    == [true, true]
  expect Keyboard.new([layer_with([accent], 1), layer_with([accent], 1)]) fails NoWayBack {
    layers: [1],
  }
}

test "layers that only lead to each other are rejected, even if nothing opens them" {
  layers = [layer_with([:types("a")], 0), layer_with([:opens(2)], 1), layer_with([:opens(1)], 2)]
  expect Keyboard.new(layers) fails NoWayBack { layers: [1, 2] }
}

test "a layer is reached by opening it or by typing, and not just by having a way back" {
  layers = [
    layer_with([:opens(3), :sends("enter")], 1),
    layer_with([:opens(0), :opens(2)], 1),
    layer_with([:opens(0), :blank], 1),
    layer_with([:types("a"), :blank], 2),
  ]
  expect Keyboard.new(layers).reachable_layers() == [true, false, true, true]
}
