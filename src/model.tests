// Random keyboards, and a slow model of what they do. It's written from README.md and NOTES.md, and
// shares no code with the program.
import random { Rng }

// An accent's pairs are kept as they're written, as in "aá bé".
pub type Effect =
  | nothing
  | types(Text)
  | changes_next(Text)
  | changes_last(Text)
  | opens(Int)
  | sends(Text)

pub data Spot { row: Int, left: Int, right: Int }

// `own` and `common` are the `key` lines under a layer, and those above all of them.
pub data SketchLayer { labels: List<Text>, own: Map<Text, Effect>, returns_to: Int }
pub data Sketch { spots: List<Spot>, common: Map<Text, Effect>, layers: List<SketchLayer> }

// What a pupil sees, and the pairs of any accent that's waiting.
pub data Screen { text: Text = "", layer: Int = 0, waiting: Text = "" }

const circled_accent = "◌\u{301}"

// Few, so that keys often repeat and sequences tie.
const labels: List<Text> = [
  "a",
  "a",
  "b",
  "b",
  "é",
  "あ",
  "[",
  "]",
  "",
  "ab",
  "up",
  "a b",
  circled_accent,
]

const texts: List<Text> = ["a", "b", "é", "ab", "ba", " ", "\u{301}", "b\u{301}"]
const pair_letters = ['a', 'a', 'b', 'b', 'é', 'á', '\u{301}']

// How many of a seed's keyboards have no accent keys. They come first.
const plain_count = 8

// Generated values lean toward the smallest, and those keyboards can type next to nothing. So a
// test's parameter is just a seed.
pub fn sketches(seed: u64) -> List<Sketch> {
  var all = rough_sketches(seed)
  for edit sketch in all {
    for (layer, at) in sketch.unclear_keys() {
      label = sketch.layers[layer].labels[at]
      sketch.layers[layer].own[label] = :types(label)
    }
  }

  all
}

// These may still have unclear keys.
pub fn rough_sketches(seed: u64) -> List<Sketch> {
  var rng = random.new(seed)
  plain = List.filled_by(plain_count, _ => random_sketch(edit rng))
  plain + List.filled_by(4, _ => random_sketch_with_accents(edit rng))
}

fn random_sketch(edit rng: Rng) -> Sketch {
  var sketch = Sketch { spots: random_spots(edit rng), common: Map(), layers: [] }
  layer_count = rng.between(1, 5)
  for number in 0..layer_count {
    drawn = sketch.spots.map(_ => copy labels[rng.below(labels.size)])
    var own = Map<Text, Effect>()
    for label in Set.of(drawn) {
      is_one_character = label.char_count() == 1 or label == circled_accent
      if label == "" or (is_one_character and rng.chance(0.7)) { continue }
      effect = random_effect(edit rng, layer_count)
      if rng.chance(0.5) { own[label] = effect } else { sketch.common[label] = effect }
    }

    returns_to = if rng.chance(0.5) { number } else { rng.below(layer_count) }
    sketch.layers.push(SketchLayer { labels: drawn, own, returns_to })
  }

  sketch
}

fn random_sketch_with_accents(edit rng: Rng) -> Sketch {
  var sketch = random_sketch(edit rng)
  for edit layer in sketch.layers {
    for label in Set.of(layer.labels) {
      // A shared `key` line has to stay in use.
      if label == "" or (sketch.common.has(label) and not layer.own.has(label)) { continue }
      match rng.below(5) {
        0 => layer.own[label] = :changes_next(random_pairs(edit rng))
        1 => layer.own[label] = :changes_last(random_pairs(edit rng))
        else => {}
      }
    }
  }

  sketch
}

fn random_pairs(edit rng: Rng) -> Text {
  var pairs = Map<Char, Text>()
  count = rng.between(1, 3)
  while pairs.size < count {
    letter = pair_letters[rng.below(pair_letters.size)]
    pair = "{letter}{pair_letters[rng.below(pair_letters.size)]}"

    // An accent after "a" would compose with it, and leave one code point.
    if pair != "{letter}{letter}" and pair != "a\u{301}" { pairs[letter] = pair }
  }

  pairs.values().join(" ")
}

// Staggered rows of keys, with gaps and different widths. Each key has room for any label.
fn random_spots(edit rng: Rng) -> List<Spot> {
  var spots = List<Spot>()
  for row in 0..rng.between(1, 3) {
    var right = 0
    for _ in 0..rng.between(1, 4) {
      left = right + rng.below(3)
      right = left + rng.between(5, 9)
      spots.push(Spot { row, left, right })
    }
  }

  spots
}

fn random_effect(edit rng: Rng, layer_count: Int) -> Effect {
  match rng.below(8) {
    0 => :sends("undo")
    1..=2 => :types(texts[rng.below(texts.size)])
    else => :opens(rng.below(layer_count))
  }
}

pub fn Sketch.draw(self) -> Text {
  var text = key_lines(@common)
  for number, layer in @layers {
    text += "layer {@heading(number)}{@picture(layer)}\n{key_lines(layer.own)}"
  }

  text
}

pub fn Sketch.heading(self, number: Int) -> Text {
  other = @layers[number].returns_to
  if other == number { "l{number}" } else { "l{number} returns to l{other}" }
}

fn Sketch.picture(self, layer: SketchLayer) -> Text {
  var text = "", previous = Spot { row: -1, left: 0, right: 0 }
  for at, spot in @spots {
    text += if spot.row == previous.row {
      " ".repeat(spot.left - previous.right)
    } else {
      "\n" + " ".repeat(spot.left)
    }

    label = layer.labels[at]
    columns = label.char_list().sum(columns_of)
    padding = spot.right - spot.left - 2 - columns
    text += "[{" ".repeat(padding / 2)}{label}{" ".repeat(padding - padding / 2)}]"
    previous = spot
  }

  text
}

table columns_of(c: Char) -> Int {
  'あ'      => 2
  '\u{301}' => 0
  else      => 1
}

const line_endings: List<Text> = ["\n", "\r\n", "\r", "\u{2028}", "\u{2029}"]

// The same lines, as if they were joined from files that different programs had saved.
pub fn saved_another_way(text: Str, seed: u64) -> Text {
  var rng = random.new(seed), saved = ""
  for line in text.lines() {
    marks = if rng.chance(0.7) { 0 } else { rng.between(1, 2) }

    // The space keeps an empty line's LF from pairing up with a CR before it.
    saved += "{"\u{feff}".repeat(marks)}{line} {line_endings[rng.below(line_endings.size)]}"
  }

  saved
}

const direction_marks =
  "\u{61c}\u{200e}\u{200f}\u{202a}\u{202b}\u{202c}\u{202d}\u{202e}\u{2066}\u{2067}\u{2068}\u{2069}"

// The same lines, with direction marks anywhere in them.
pub fn with_direction_marks(text: Str, seed: u64) -> Text {
  kinds = direction_marks.char_list()
  var rng = random.new(seed), marked = ""
  for c in text.chars {
    is_in_line_ending = c == '\n' and marked.ends_with("\r")
    while not is_in_line_ending and rng.chance(0.3) {
      marked.push_char(kinds[rng.below(kinds.size)])
    }

    marked.push_char(c)
  }

  marked
}

// Every kind that's trimmed from a word, apart from control characters and line endings.
pub const spaces = " \u{a0}\u{1680}\u{2000}\u{2001}\u{2002}\u{2003}\u{2004}\u{2005}\u{2006}\u{2007}\u{2008}\u{2009}\u{200a}\u{202f}\u{205f}\u{3000}"

// These count as spaces too, in a `key` or `layer` line, outside its label and its quotes.
pub const zero_width_spaces = "\u{200b}\u{2060}\u{feff}"
pub const line_spaces: Text = spaces + zero_width_spaces

// The same drawing, with any spaces before, between and after the words of `key` and `layer` lines.
pub fn spaced_another_way(text: Str, seed: u64) -> Text {
  var rng = random.new(seed), spaced = ""
  for line in text.lines() {
    if line.starts_with("key") or line.starts_with("layer") {
      var is_in_quotes = false

      // A ~ stands in for the space in a label or a text, which has to stay as it is.
      for word in line.replace("[a b]", "[a~b]").replace(`" "`, `"~"`).words() {
        spaced += random_spaces(edit rng, if is_in_quotes { spaces } else { line_spaces })
        spaced += word.replace("~", " ")
        if word.count(`"`) == 1 { is_in_quotes = not is_in_quotes }
      }

      spaced += "{random_spaces(edit rng, line_spaces)}\n"
    } else {
      spaced += "{line}\n"
    }
  }

  spaced
}

fn random_spaces(edit rng: Rng, allowed: Str) -> Text {
  kinds = allowed.char_list()
  List.filled_by(rng.between(1, 2), _ => "{kinds[rng.below(kinds.size)]}").join("")
}

// The same drawing, with left-to-right marks anywhere outside the keys of its rows.
pub fn Sketch.draw_with_marks(self, seed: u64) -> Text {
  var rng = random.new(seed), marked = "", row = -1
  for line in @draw().lines() {
    row = if line.trim().starts_with("[") { row + 1 } else { -1 }
    var column = 0
    for c in "{line}\n".char_list() {
      is_in_key = @spots.any(spot => spot.row == row and spot.left < column < spot.right)
      if row >= 0 and not is_in_key { marked += "\u{200e}".repeat(rng.below(3)) }
      marked.push_char(c)
      column += columns_of(c)
    }
  }

  marked
}

fn key_lines(effects: Map<Text, Effect>) -> Text {
  effects.map((label, effect) => "key {describe(label, effect)}\n").join("")
}

pub fn describe(label: Str, effect: Effect) -> Text {
  match effect {
    :nothing => panic("a blank key has no `key` line")
    :types(text) => "[{label}] types \"{text}\""
    :changes_next(pairs) => "[{label}] changes next \"{pairs}\""
    :changes_last(pairs) => "[{label}] changes last \"{pairs}\""
    :opens(layer) => "[{label}] opens l{layer}"
    :sends(command) => "[{label}] sends {command}"
  }
}

// Each key's x, y, width and height on a screen of this size.
pub fn Sketch.boxes(self, width: Int, height: Int) -> List<[Int; 4]> {
  edges = @spots.flat_map(spot => [spot.left, spot.right]).sorted()
  (margin, end, rows) = (edges[0], edges[edges.size - 1], @spots[@spots.size - 1].row + 1)
  @spots.map(spot => {
    left = (spot.left - margin) * width / (end - margin)
    right = (spot.right - margin) * width / (end - margin)
    (top, bottom) = (spot.row * height / rows, (spot.row + 1) * height / rows)
    [left, top, right - left, bottom - top]
  })
}

// Grows a box a pixel at a time, on its right and then on its left.
pub fn widened(box: [Int; 4], min_width: Int) -> [Int; 4] {
  var left = box[0], right = box[0] + box[2]
  for step in 0..min_width - box[2] {
    if step % 2 == 0 { right += 1 } else { left -= 1 }
  }

  [left, box[1], right - left, box[3]]
}

// No pixel is in two boxes, or past a side of the screen.
pub fn have_own_pixels(boxes: [[Int; 4]], screen_width: Int) -> Bool {
  var taken = Set<(Int, Int)>()
  for [left, top, width, height] in boxes {
    for x in left..left + width {
      for y in top..top + height {
        if x < 0 or x >= screen_width or taken.has((x, y)) { return false }
        taken.add((x, y))
      }
    }
  }

  true
}

pub fn Sketch.effect(self, layer: Int, label: Str) -> Effect {
  if label == "" { return :nothing }
  typed = if label == circled_accent { "\u{301}" } else { label }
  @layers[layer].own.get(label) else @common.get(label) else :types(typed)
}

// The first layer with a `key` line of its own that makes this label open a layer or send a
// command.
pub fn Sketch.layer_where_it_opens_or_sends(self, label: Str) -> Int? {
  @layers.find_where(layer => layer.own.get(label) is some(:opens(_) | :sends(_)))
}

// The layer and the number of each key that has such a label, and no `key` line.
pub fn Sketch.unclear_keys(self) -> List<(Int, Int)> {
  var found = List<(Int, Int)>()
  for number, layer in @layers {
    for at, label in layer.labels {
      if layer.own.has(label) or @common.has(label) { continue }
      if @layer_where_it_opens_or_sends(label) is not none { found.push((number, at)) }
    }
  }

  found
}

pub fn Sketch.press(self, screen: Screen, label: Str) -> Screen {
  returned = Screen { ..screen, layer: @layers[screen.layer].returns_to }
  match @effect(screen.layer, label) {
    :types(text) => Screen {
      text: screen.text + change_first(text, screen.waiting),
      layer: returned.layer,
    }
    :changes_next(pairs) => Screen { ..returned, waiting: pairs }
    :changes_last(pairs) => Screen { ..returned, text: change_last(screen.text, pairs) }
    :opens(layer) => Screen { ..screen, layer }
    :nothing | :sends(_) => screen
  }
}

fn halves(pair: Str) -> (Str, Str) {
  letter = pair.first_chars(1)
  (letter, pair[letter.size..])
}

fn change_first(text: Str, pairs: Str) -> Text {
  for pair in pairs.words() {
    (letter, changed) = halves(pair)
    if text.strip_prefix(letter) is some(rest) { return changed + rest }
  }

  text
}

fn change_last(text: Str, pairs: Str) -> Text {
  for pair in pairs.words() {
    (letter, changed) = halves(pair)
    if text.strip_suffix(letter) is some(rest) { return rest + changed }
  }

  text
}

// The layers that any taps lead to. None is further away than there are layers.
pub fn Sketch.layers_after(self, from: Int) -> Set<Int> {
  var found = Set.of([from])
  for _ in @layers {
    for layer in found.keys() {
      for label in @layers[layer].labels { found.add(@press(Screen { layer }, label).layer) }
    }
  }

  found
}

pub fn Sketch.layer_numbers(self) -> List<Int> {
  List.filled_by(@layers.size, number => Int(number))
}

pub fn Sketch.stranded_layers(self) -> List<Int> {
  @layer_numbers().filter(layer => not @layers_after(layer).has(0))
}

pub fn usable_sketches(seed: u64) -> List<Sketch> {
  sketches(seed).filter(sketch => sketch.stranded_layers().is_empty())
}

// What the keys of these layers type, once each.
pub fn Sketch.texts_on(self, numbers: [Int]) -> List<Text> {
  typed = numbers.flat_map(
    layer => @layers[layer].labels.map(label => @press(Screen { layer }, label).text)
  )
  Set.of(typed.filter(text => text != "")).keys()
}

pub fn Sketch.reachable_texts(self) -> List<Text> { @texts_on(@layers_after(0).keys()) }

fn Sketch.effects_on(self, numbers: [Int]) -> List<Effect> {
  numbers.flat_map(layer => @layers[layer].labels.map(label => @effect(layer, label)))
}

// The reachable texts, in every way that reachable accent keys could change them.
pub fn Sketch.provided_texts(self) -> List<Text> {
  effects = @effects_on(@layers_after(0).keys())
  var provided = Set.of(@reachable_texts())
  for effect in effects {
    :changes_next(pairs) = effect else continue
    for text in @reachable_texts() { provided.add(change_first(text, pairs)) }
  }

  // No letter is more changes away than there are letters.
  for _ in pair_letters {
    for effect in effects {
      :changes_last(pairs) = effect else continue
      for text in provided.keys() { provided.add(change_last(text, pairs)) }
    }
  }

  provided.keys()
}

// The result of every pair on any layer.
pub fn Sketch.results(self) -> List<Text> {
  @effects_on(@layer_numbers()).flat_map(effect => match effect {
    :changes_next(pairs) | :changes_last(pairs) => pairs.words().map(pair => copy halves(pair).1)
    else => []
  })
}

// What the list of characters has.
pub fn Sketch.listed_texts(self) -> List<Text> {
  Set.of(@texts_on(@layer_numbers()) + @results()).keys()
}

const longest_word = 3

// The fewest taps for every short text that can be typed. Of those, the one with earlier keys.
pub fn Sketch.best_taps(self) -> Map<Text, List<Int>> {
  var best = Map<Text, List<Int>>(), ways = Map<Screen, List<Int>>(), changed = Set.of([Screen {}])
  ways[Screen {}] = []
  while not changed.is_empty() {
    for screen in replace(edit changed, Set()) {
      // The later keys go first, so that only the comparison can settle a tie.
      for tap, label in reverse @layers[screen.layer].labels {
        (after, taps) = (@press(screen, label), ways[screen] + [Int(tap)])
        if after.text.char_count() > longest_word or not beats(taps, ways.get(after)) { continue }
        if after.waiting == "" and beats(taps, best.get(after.text)) { best[after.text] = taps }
        ways[after] = taps
        changed.add(after)
      }
    }
  }

  best
}

fn beats(taps: List<Int>, known: read List<Int>?) -> Bool {
  other = known else return true
  taps.size < other.size or (taps.size == other.size and taps < other)
}

pub fn short_words() -> List<Text> {
  var words: List<Text> = ["a", "b", "é"], at = 0
  while words[at].char_count() < longest_word {
    for letter in ["a", "b", "é"] { words.push(words[at] + letter) }
    at += 1
  }

  // An accent composes with "a" but not with "b". The last of these is a repeat.
  words + ["a b", "[]", "]a[", "あb", "á", "b\u{301}", "b\u{301}b", "あ\u{301}", "ab"]
}

// The code points that are left once each of these texts is crossed out, wherever the word has it.
pub fn missing_letters(word: Str, provided: [Text]) -> List<Text> {
  letters = word.char_list().map(letter => "{letter}")
  var left = copy letters
  for start in 0..letters.size {
    for end in start + 1..=letters.size {
      if not provided.has(letters[start..end].join("")) { continue }
      for at in start..end { left[at] = "" }
    }
  }

  Set.of(left.filter(letter => letter != "")).keys()
}

// Each character that can't be typed, and the short words that need it.
pub fn Sketch.untypable(self, best: Map<Text, List<Int>>) -> Map<Text, List<Text>> {
  provided = @provided_texts()
  var needed_by = Map<Text, List<Text>>()
  for word in short_words() {
    for letter in missing_letters(word, provided) {
      needed_by.get_or_insert(letter, []).push_unique(word)
    }
  }

  for text in @listed_texts() {
    if not provided.has(text) and not best.has(text) { _ = needed_by.get_or_insert(text, []) }
  }

  needed_by
}

// The same keyboard, with its keys numbered from the other end.
fn Sketch.backward(self) -> Sketch {
  Sketch {
    ..self,
    layers: @layers.map(layer => SketchLayer { ..layer, labels: layer.labels.reversed() }),
  }
}

test "the random keyboards often have each thing that's worth comparing" {
  usable = List
    .filled_by(25, seed => u64(seed))
    .flat_map(
      seed => sketches(seed)[..plain_count].filter(sketch => sketch.stranded_layers().is_empty())
    )
  expect 100 <= usable.size <= 180  // Of 200, so some are rejected too.
  expect usable.count(sketch => sketch.layers_after(0).size >= 3) >= 10
  expect usable.count(sketch => sketch.layers_after(0).size < sketch.layers.size) >= 10
  expect usable.count(sketch => sketch.common.any((_, effect) => effect is :sends(_))) >= 10

  overriding = usable.count(
    sketch => sketch.layers.any(layer => layer.own.any((label, _) => sketch.common.has(label)))
  )
  tied = usable.count(sketch => {
    latest = sketch.backward().best_taps()
    sketch.best_taps()
      .any((text, taps) => taps != latest[text].map(tap => sketch.spots.size - 1 - tap))
  })

  expect overriding >= 10 and tied >= 10
}

test "the rough keyboards often have an unclear key, and often don't" {
  rough = List.filled_by(25, seed => u64(seed)).flat_map(rough_sketches)
  expect 50 <= rough.count(sketch => sketch.unclear_keys().is_empty()) <= rough.size - 50
}

// What each of these taps does.
fn Sketch.effects_along(self, taps: [Int]) -> List<Effect> {
  var screen = Screen {}, effects = List<Effect>()
  for tap in taps {
    label = @layers[screen.layer].labels[tap]
    effects.push(@effect(screen.layer, label))
    screen = @press(screen, label)
  }

  effects
}

test "the random keyboards' words often use each kind of accent, and sometimes both" {
  var next = 0, last = 0, both = 0
  for sketch in List.filled_by(50, seed => u64(seed)).flat_map(usable_sketches) {
    best = sketch.best_taps()
    for word in short_words() {
      effects = sketch.effects_along(best.get(word) else continue)
      has_next = effects.any(effect => effect is :changes_next(_))
      has_last = effects.any(effect => effect is :changes_last(_))
      if has_next { next += 1 }
      if has_last { last += 1 }
      if has_next and has_last { both += 1 }
    }
  }

  expect next >= 200 and last >= 200 and both >= 50
}

test "the random keyboards' narrowest keys sometimes have room to grow, and often don't" {
  usable = List.filled_by(25, seed => u64(seed)).flat_map(usable_sketches)
  roomy = usable.count(sketch => {
    boxes = sketch.boxes(61, 4)
    narrowest = boxes.map(box => box[2]).min() else panic("a sketch has keys")
    have_own_pixels(boxes.map(box => widened(box, narrowest + 2)), 61)
  })

  expect 20 <= roomy <= usable.size - 20
}
