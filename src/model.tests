// A slow model of what a keyboard does. It's written from README.md and NOTES.md, and shares no
// code with the program.

// An accent's pairs are kept as they're written, as in "aá bé".
pub type Effect =
  | nothing
  | types(Text)
  | changes_next(Text)
  | changes_last(Text)
  | opens(Int)
  | sends(Text)

pub data Spot { row: Int, left: Int, right: Int }

// `own` and `common` are the `key` lines under a layer, and those above all of them.
pub data SketchLayer { labels: List<Text>, own: Map<Text, Effect>, returns_to: Int }
pub data Sketch { spots: List<Spot>, common: Map<Text, Effect>, layers: List<SketchLayer> }

// What a pupil sees, and the pairs of any accent that's waiting.
pub data Screen { text: Text = "", layer: Int = 0, waiting: Text = "" }

pub const circled_accent = "◌\u{301}"

// Each key's x, y, width and height on a screen of this size.
pub fn Sketch.boxes(self, width: Int, height: Int) -> List<[Int; 4]> {
  edges = @spots.flat_map(spot => [spot.left, spot.right]).sorted()
  (margin, end, rows) = (edges[0], edges[edges.size - 1], @spots[@spots.size - 1].row + 1)
  @spots.map(spot => {
    left = (spot.left - margin) * width / (end - margin)
    right = (spot.right - margin) * width / (end - margin)
    (top, bottom) = (spot.row * height / rows, (spot.row + 1) * height / rows)
    [left, top, right - left, bottom - top]
  })
}

// Grows a box a pixel at a time, on its right and then on its left.
pub fn widened(box: [Int; 4], min_width: Int) -> [Int; 4] {
  var left = box[0], right = box[0] + box[2]
  for step in 0..min_width - box[2] {
    if step % 2 == 0 { right += 1 } else { left -= 1 }
  }

  [left, box[1], right - left, box[3]]
}

// No pixel is in two boxes, or past a side of the screen.
pub fn have_own_pixels(boxes: [[Int; 4]], screen_width: Int) -> Bool {
  var taken = Set<(Int, Int)>()
  for [left, top, width, height] in boxes {
    for x in left..left + width {
      for y in top..top + height {
        if x < 0 or x >= screen_width or taken.has((x, y)) { return false }
        taken.add((x, y))
      }
    }
  }

  true
}

pub fn Sketch.effect(self, layer: Int, label: Str) -> Effect {
  if label == "" { return :nothing }
  typed = if label == circled_accent { "\u{301}" } else { label }
  @layers[layer].own.get(label) else @common.get(label) else :types(typed)
}

// The first layer with a `key` line of its own that makes this label open a layer or send a
// command.
pub fn Sketch.layer_where_it_opens_or_sends(self, label: Str) -> Int? {
  @layers.find_where(layer => layer.own.get(label) is some(:opens(_) | :sends(_)))
}

// The layer and the number of each key that has such a label, and no `key` line.
pub fn Sketch.unclear_keys(self) -> List<(Int, Int)> {
  var found = List<(Int, Int)>()
  for number, layer in @layers {
    for at, label in layer.labels {
      if layer.own.has(label) or @common.has(label) { continue }
      if @layer_where_it_opens_or_sends(label) is not none { found.push((number, at)) }
    }
  }

  found
}

pub fn Sketch.press(self, screen: Screen, label: Str) -> Screen {
  returned = Screen { ..screen, layer: @layers[screen.layer].returns_to }
  match @effect(screen.layer, label) {
    :types(text) => Screen {
      text: screen.text + change_first(text, screen.waiting),
      layer: returned.layer,
    }
    :changes_next(pairs) => Screen { ..returned, waiting: pairs }
    :changes_last(pairs) => Screen { ..returned, text: change_last(screen.text, pairs) }
    :opens(layer) => Screen { ..screen, layer }
    :nothing | :sends(_) => screen
  }
}

fn halves(pair: Str) -> (Str, Str) {
  letter = pair.first_chars(1)
  (letter, pair[letter.size..])
}

fn change_first(text: Str, pairs: Str) -> Text {
  for pair in pairs.words() {
    (letter, changed) = halves(pair)
    if text.strip_prefix(letter) is some(rest) { return changed + rest }
  }

  text
}

fn change_last(text: Str, pairs: Str) -> Text {
  for pair in pairs.words() {
    (letter, changed) = halves(pair)
    if text.strip_suffix(letter) is some(rest) { return rest + changed }
  }

  text
}

// The layers that any taps lead to. None is further away than there are layers.
pub fn Sketch.layers_after(self, from: Int) -> Set<Int> {
  var found = Set.of([from])
  for _ in @layers {
    for layer in found.keys() {
      for label in @layers[layer].labels { found.add(@press(Screen { layer }, label).layer) }
    }
  }

  found
}

pub fn Sketch.layer_numbers(self) -> List<Int> {
  List.filled_by(@layers.size, number => Int(number))
}

pub fn Sketch.stranded_layers(self) -> List<Int> {
  @layer_numbers().filter(layer => not @layers_after(layer).has(0))
}

// What the keys of these layers type, once each.
pub fn Sketch.texts_on(self, numbers: [Int]) -> List<Text> {
  typed = numbers.flat_map(
    layer => @layers[layer].labels.map(label => @press(Screen { layer }, label).text)
  )
  Set.of(typed.filter(text => text != "")).keys()
}

pub fn Sketch.reachable_texts(self) -> List<Text> { @texts_on(@layers_after(0).keys()) }

fn Sketch.effects_on(self, numbers: [Int]) -> List<Effect> {
  numbers.flat_map(layer => @layers[layer].labels.map(label => @effect(layer, label)))
}

// The reachable texts, in every way that reachable accent keys could change them.
pub fn Sketch.provided_texts(self) -> List<Text> {
  effects = @effects_on(@layers_after(0).keys())
  var provided = Set.of(@reachable_texts())
  for effect in effects {
    :changes_next(pairs) = effect else continue
    for text in @reachable_texts() { provided.add(change_first(text, pairs)) }
  }

  // No letter is more changes away than there are results.
  for _ in Set.of(@results()) {
    for effect in effects {
      :changes_last(pairs) = effect else continue
      for text in provided.keys() { provided.add(change_last(text, pairs)) }
    }
  }

  provided.keys()
}

// The result of every pair on any layer.
pub fn Sketch.results(self) -> List<Text> {
  @effects_on(@layer_numbers()).flat_map(effect => match effect {
    :changes_next(pairs) | :changes_last(pairs) => pairs.words().map(pair => copy halves(pair).1)
    else => []
  })
}

// What the list of characters has.
pub fn Sketch.listed_texts(self) -> List<Text> {
  Set.of(@texts_on(@layer_numbers()) + @results()).keys()
}

const longest_word = 3

// The fewest taps for every short text that can be typed. Of those, the one with earlier keys.
pub fn Sketch.best_taps(self) -> Map<Text, List<Int>> {
  var best = Map<Text, List<Int>>(), ways = Map<Screen, List<Int>>(), changed = Set.of([Screen {}])
  ways[Screen {}] = []
  while not changed.is_empty() {
    for screen in replace(edit changed, Set()) {
      // The later keys go first, so that only the comparison can settle a tie.
      for tap, label in reverse @layers[screen.layer].labels {
        (after, taps) = (@press(screen, label), ways[screen] + [Int(tap)])
        if after.text.char_count() > longest_word or not beats(taps, ways.get(after)) { continue }
        if after.waiting == "" and beats(taps, best.get(after.text)) { best[after.text] = taps }
        ways[after] = taps
        changed.add(after)
      }
    }
  }

  best
}

fn beats(taps: List<Int>, known: read List<Int>?) -> Bool {
  other = known else return true
  taps.size < other.size or (taps.size == other.size and taps < other)
}

pub fn short_words() -> List<Text> {
  var words: List<Text> = ["a", "b", "é"], at = 0
  while words[at].char_count() < longest_word {
    for letter in ["a", "b", "é"] { words.push(words[at] + letter) }
    at += 1
  }

  // An accent composes with "a" but not with "b". The last of these is a repeat.
  words + ["a b", "[]", "]a[", "あb", "á", "b\u{301}", "b\u{301}b", "あ\u{301}", "ab"]
}

// The code points that are left once each of these texts is crossed out, wherever the word has it.
pub fn missing_letters(word: Str, provided: [Text]) -> List<Text> {
  letters = word.char_list().map(letter => "{letter}")
  var left = copy letters
  for start in 0..letters.size {
    for end in start + 1..=letters.size {
      if not provided.has(letters[start..end].join("")) { continue }
      for at in start..end { left[at] = "" }
    }
  }

  Set.of(left.filter(letter => letter != "")).keys()
}

// Each character that can't be typed, and the short words that need it.
pub fn Sketch.untypable(self, best: Map<Text, List<Int>>) -> Map<Text, List<Text>> {
  provided = @provided_texts()
  var needed_by = Map<Text, List<Text>>()
  for word in short_words() {
    for letter in missing_letters(word, provided) {
      needed_by.get_or_insert(letter, []).push_unique(word)
    }
  }

  for text in @listed_texts() {
    if not provided.has(text) and not best.has(text) { _ = needed_by.get_or_insert(text, []) }
  }

  needed_by
}
