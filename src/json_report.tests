// Draws random keyboards, and compares their reports with a model that tries every tap.
import ./drawing
import ./regions { ScreenSize }

type LayerNumber = Int where 0 <= it <= 2

table ModelKey | label: Str | text: Str | opens: Int? {
  a            | "a"        | "a"       | none
  b            | "b"        | "b"       | none
  accent       | "é"        | "é"       | none
  pair         | "ab"       | "ab"      | none
  blank        | ""         | ""        | none
  to_first     | "to0"      | ""        | 0
  to_second    | "to1"      | ""        | 1
  to_third     | "to2"      | ""        | 2
}

data ModelLayer { keys: [ModelKey; 3], returns_to: LayerNumber }
data Screen { text: Text, layer: Int }

const longest_word = 3

// Each letter takes at most two layer switches and a tap.
const most_taps = 3 * longest_word

fn draw(layers: [ModelLayer]) -> Text {
  var text = ""
  for number, layer in layers {
    cells = layer.keys.map(key => "[ {key.label} {" ".repeat(3 - key.label.char_count())}]")
    text += "layer l{number} returns to l{layer.returns_to}\n{cells[0]}{cells[1]}\n  {cells[2]}\n"
    for key in ModelKey.all {
      if not layer.keys.has(key) { continue }
      if key.opens is some(other) { text += "key [{key.label}] opens l{other}\n" }
      if key is :pair { text += "key [ab] types \"ab\"\n" }
    }
  }

  text
}

fn model_tap(layers: [ModelLayer], screen: Screen, tap: Int) -> Screen {
  layer = layers[screen.layer]
  key = layer.keys[tap]
  if key.text.is_empty() {
    return Screen { ..screen, layer: key.opens else screen.layer }
  }

  Screen { text: screen.text + key.text, layer: layer.returns_to }
}

// The layers that two taps can lead to, which is enough among three.
fn layers_after(layers: [ModelLayer], from: Int) -> Set<Int> {
  var found = Set.of([from])
  for first in 0..3 {
    screen = model_tap(layers, Screen { text: "", layer: from }, first)
    found.add(screen.layer)
    for second in 0..3 { found.add(model_tap(layers, screen, second).layer) }
  }

  found
}

// The fewest taps for every short word that can be typed.
fn fewest_taps(layers: [ModelLayer]) -> Map<Text, Int> {
  var fewest = Map<Text, Int>(), screens = Set.of([Screen { text: "", layer: 0 }])
  for count in 1..=most_taps {
    var next = Set<Screen>()
    for screen in screens {
      for tap in 0..3 {
        after = model_tap(layers, screen, tap)
        if after.text.char_count() > longest_word { continue }
        if not fewest.has(after.text) { fewest[after.text] = count }
        next.add(after)
      }
    }

    screens = next
  }

  fewest
}

fn short_words() -> List<Text> {
  var words: List<Text> = ["a", "b", "é"], at = 0
  while words[at].char_count() < longest_word {
    for letter in ["a", "b", "é"] { words.push(words[at] + letter) }
    at += 1
  }

  words
}

// Acts as a tablet that knows nothing but the JSON, and touches the middle of each key.
fn typed_on_tablet(document: Document, taps: [Int]) -> Text {
  var text = "", layer = 0
  for tap in taps {
    aim = document.regions[tap]
    (x, y) = (aim.x + aim.width / 2, aim.y + aim.height / 2)
    touched = document.regions.find_where(region => {
      region.x <= x < region.x + region.width and region.y <= y < region.y + region.height
    }) else panic("the touch missed every key")

    key = document.layers[layer].keys[touched]
    text += key.types else ""
    layer = key.next_layer
  }

  text
}

test "the report agrees with a model that tries every tap" (layers: [ModelLayer; 3]) {
  if [1, 2].any(layer => not layers_after(layers, layer).has(0)) {
    expect drawing.read(draw(layers)) fails drawing.Rejection { .. }
    return
  }

  var report = Report.new(drawing.read(draw(layers)), ScreenSize { width: 101, height: 33 })
  report.add_list("words", short_words().join("\n"))
  document = json.decode<Document>(write(report))
  fewest = fewest_taps(layers)
  reachable =
    layers_after(layers, 0).keys().flat_map(layer => layers[layer].keys.map(key => key.text))

  expect document.lists[0].words.map(entry => copy entry.word) == short_words()
  for entry in document.lists[0].words {
    expect entry.taps.map(taps => Int(taps.size)) == fewest.get(entry.word)
    if entry.taps is some(taps) { expect typed_on_tablet(document, taps) == entry.word }

    // Whatever is left once each reachable key's text is crossed out is missing.
    var left = copy entry.word
    for text in ["ab", "a", "b", "é"] {
      if reachable.has(text) { left = left.replace(text, "-") }
    }

    expect Set.of(entry.missing else [])
      == Set.of(left.replace("-", "").char_list().map(c => "{c}"))
  }

  drawn = layers.flat_map(layer => layer.keys.map(key => "{key.text}")).filter(text => text != "")
  expect document.characters.map(entry => copy entry.text) == Set.of(drawn).keys()
  for entry in document.characters {
    // "ab" can be typed a letter at a time, even if its own key can't be reached.
    expect entry.reachable == (reachable.has(entry.text) or fewest.has(entry.text))
    expect entry.taps.map(taps => Int(taps.size)) == fewest.get(entry.text)
    if entry.taps is some(taps) { expect typed_on_tablet(document, taps) == entry.text }
  }
}
