// Compares the JSON for random keyboards with a model that tries every tap.
import ./drawing
import ./model { Screen, Sketch, missing_letters, short_words }
import ./random_keyboards { draw, usable_sketches }
import ./regions { Pixels, ScreenSize }

const screen_size = ScreenSize { width: 101, height: 34 }

fn document_for(sketch: Sketch, min_width: Pixels = 1) -> Document {
  var report = Report.new(drawing.read(draw(sketch)), screen_size, min_width)
  report.add_list("words", short_words().join("\n"))
  json.decode<Document>(write(report))
}

// Acts as a tablet that knows nothing but the JSON, and touches the middle of each key. Returns
// none if an accent is left waiting.
fn typed_on_tablet(document: Document, taps: [Int]) -> Text? {
  var text = "", layer = 0, waiting: Map<Text, Text>? = none
  for tap in taps {
    aim = document.regions[tap]
    (x, y) = (aim.x + aim.width / 2, aim.y + aim.height / 2)
    touched = document.regions.find_where(region => {
      region.x <= x < region.x + region.width and region.y <= y < region.y + region.height
    }) else panic("the touch missed every key")

    key = document.layers[layer].keys[touched]
    if key.types is some(typed) {
      first = typed.first_chars(1)
      text += waiting?.get(first) else first
      text += typed[first.size..]
      waiting = none
    }

    if key.changes_next is some(pairs) { waiting = pairs }
    if key.changes_last is some(pairs) and text.pop() is some(last) {
      text += pairs.get("{last}") else "{last}"
    }

    layer = key.next_layer
  }

  if waiting is none { text } else { none }
}

test "the report agrees with a model that tries every tap" (seed: u64) {
  for sketch in usable_sketches(seed) {
    (document, best, provided) = (document_for(sketch), sketch.best_taps(), sketch.provided_texts())

    expect document.lists[0].words.map(entry => copy entry.word) == short_words()
    for entry in document.lists[0].words {
      expect entry.taps == best.get(entry.word)
      if entry.taps is some(taps) { expect typed_on_tablet(document, taps) == entry.word }
      expect (entry.missing is none) == best.has(entry.word)
      expect (entry.missing else []) == missing_letters(entry.word, provided)
    }

    expect document.characters.map(entry => copy entry.text) == sketch.listed_texts()
    for entry in document.characters {
      // "ab" can be typed a letter at a time, even if its own key can't be reached.
      expect entry.reachable == (provided.has(entry.text) or best.has(entry.text))
      expect entry.taps == best.get(entry.text)
      if entry.taps is some(taps) { expect typed_on_tablet(document, taps) == entry.text }
    }

    expect document.untypable
      == sketch.untypable(best).map((text, needed_by) => UntypableEntry { text, needed_by })
  }
}

test "each key is where it was drawn, and does what the drawing says" (seed: u64) {
  for sketch in usable_sketches(seed) {
    document = document_for(sketch)
    expect document.regions.map(region => [region.x, region.y, region.width, region.height])
      == sketch.boxes(screen_size.width, screen_size.height)
    expect document.layers == sketch.layer_numbers().map(layer => LayerEntry {
      name: "l{layer}",
      keys: sketch.layers[layer].labels.map(label => expected_key(sketch, layer, label)),
    })
  }
}

test "a minimum width changes the regions, and nothing else" (seed: u64) {
  for sketch in usable_sketches(seed) {
    boxes = sketch.boxes(screen_size.width, screen_size.height)
    narrowest = boxes.map(box => box[2]).min() else panic("a sketch has keys")
    min_width = narrowest + 3
    expected = boxes.map(box => model.widened(box, min_width))
    if not model.have_own_pixels(expected, screen_size.width) { continue }

    (plain, wider) = (document_for(sketch), document_for(sketch, min_width))
    expect wider.regions.map(r => [r.x, r.y, r.width, r.height]) == expected
    expect Document { ..wider, regions: plain.regions } == plain
  }
}

fn expected_key(sketch: Sketch, layer: Int, label: Str) -> KeyEntry {
  (after, effect) = (sketch.press(Screen { layer }, label), sketch.effect(layer, label))
  KeyEntry {
    label,
    types: if after.text == "" { none } else { after.text },
    changes_next: if effect is :changes_next(pairs) { expected_pairs(pairs) } else { none },
    changes_last: if effect is :changes_last(pairs) { expected_pairs(pairs) } else { none },
    sends: if effect is :sends(command) { command } else { none },
    next_layer: after.layer,
  }
}

fn expected_pairs(pairs: Str) -> Map<Text, Text> {
  Map.of(pairs.words().map(pair => pair.char_list()), pair => ("{pair[0]}", "{pair[1]}"))
}
