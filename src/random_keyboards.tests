// Makes random keyboards for other tests, and draws them. It shares no code with the program.
import random { Rng }
import ./model {
  Effect, Screen, Sketch, SketchLayer, Spot, circled_accent, have_own_pixels, short_words, widened,
}

// Few, so that keys often repeat and sequences tie.
const labels: List<Text> = [
  "a",
  "a",
  "b",
  "b",
  "é",
  "あ",
  "[",
  "]",
  "",
  "ab",
  "up",
  "a b",
  circled_accent,
]

const texts: List<Text> = ["a", "b", "é", "ab", "ba", " ", "\u{301}", "b\u{301}"]
const pair_letters = ['a', 'a', 'b', 'b', 'é', 'á', '\u{301}']

// How many of a seed's keyboards have no accent keys. They come first.
const plain_count = 8

// Generated values lean toward the smallest, and those keyboards can type next to nothing. So a
// test's parameter is just a seed.
pub fn sketches(seed: u64) -> List<Sketch> {
  var all = rough_sketches(seed)
  for edit sketch in all {
    for (layer, at) in sketch.unclear_keys() {
      label = sketch.layers[layer].labels[at]
      sketch.layers[layer].own[label] = :types(label)
    }
  }

  all
}

pub fn usable_sketches(seed: u64) -> List<Sketch> {
  sketches(seed).filter(sketch => sketch.stranded_layers().is_empty())
}

// These may still have unclear keys.
pub fn rough_sketches(seed: u64) -> List<Sketch> {
  var rng = random.new(seed)
  plain = List.filled_by(plain_count, _ => random_sketch(edit rng))
  plain + List.filled_by(4, _ => random_sketch_with_accents(edit rng))
}

fn random_sketch(edit rng: Rng) -> Sketch {
  var sketch = Sketch { spots: random_spots(edit rng), common: Map(), layers: [] }
  layer_count = rng.between(1, 5)
  for number in 0..layer_count {
    drawn = sketch.spots.map(_ => copy labels[rng.below(labels.size)])
    var own = Map<Text, Effect>()
    for label in Set.of(drawn) {
      is_one_character = label.char_count() == 1 or label == circled_accent
      if label == "" or (is_one_character and rng.chance(0.7)) { continue }
      effect = random_effect(edit rng, layer_count)
      if rng.chance(0.5) { own[label] = effect } else { sketch.common[label] = effect }
    }

    returns_to = if rng.chance(0.5) { number } else { rng.below(layer_count) }
    sketch.layers.push(SketchLayer { labels: drawn, own, returns_to })
  }

  sketch
}

fn random_sketch_with_accents(edit rng: Rng) -> Sketch {
  var sketch = random_sketch(edit rng)
  for edit layer in sketch.layers {
    for label in Set.of(layer.labels) {
      // A shared `key` line has to stay in use.
      if label == "" or (sketch.common.has(label) and not layer.own.has(label)) { continue }
      match rng.below(5) {
        0 => layer.own[label] = :changes_next(random_pairs(edit rng))
        1 => layer.own[label] = :changes_last(random_pairs(edit rng))
        else => {}
      }
    }
  }

  sketch
}

fn random_pairs(edit rng: Rng) -> Text {
  var pairs = Map<Char, Text>()
  count = rng.between(1, 3)
  while pairs.size < count {
    letter = pair_letters[rng.below(pair_letters.size)]
    pair = "{letter}{pair_letters[rng.below(pair_letters.size)]}"

    // An accent after "a" would compose with it, and leave one code point.
    if pair != "{letter}{letter}" and pair != "a\u{301}" { pairs[letter] = pair }
  }

  pairs.values().join(" ")
}

// Staggered rows of keys, with gaps and different widths. Each key has room for any label.
fn random_spots(edit rng: Rng) -> List<Spot> {
  var spots = List<Spot>()
  for row in 0..rng.between(1, 3) {
    var right = 0
    for _ in 0..rng.between(1, 4) {
      left = right + rng.below(3)
      right = left + rng.between(5, 9)
      spots.push(Spot { row, left, right })
    }
  }

  spots
}

fn random_effect(edit rng: Rng, layer_count: Int) -> Effect {
  match rng.below(8) {
    0 => :sends("undo")
    1..=2 => :types(texts[rng.below(texts.size)])
    else => :opens(rng.below(layer_count))
  }
}

// ## Drawing them

pub fn draw(sketch: Sketch) -> Text {
  var text = key_lines(sketch.common)
  for number, layer in sketch.layers {
    text += "layer {heading(sketch, number)}{picture(sketch, layer)}\n{key_lines(layer.own)}"
  }

  text
}

pub fn heading(sketch: Sketch, number: Int) -> Text {
  other = sketch.layers[number].returns_to
  if other == number { "l{number}" } else { "l{number} returns to l{other}" }
}

fn picture(sketch: Sketch, layer: SketchLayer) -> Text {
  var text = "", previous = Spot { row: -1, left: 0, right: 0 }
  for at, spot in sketch.spots {
    text += if spot.row == previous.row {
      " ".repeat(spot.left - previous.right)
    } else {
      "\n" + " ".repeat(spot.left)
    }

    label = layer.labels[at]
    columns = label.char_list().sum(columns_of)
    padding = spot.right - spot.left - 2 - columns
    text += "[{" ".repeat(padding / 2)}{label}{" ".repeat(padding - padding / 2)}]"
    previous = spot
  }

  text
}

pub table columns_of(c: Char) -> Int {
  'あ'      => 2
  '\u{301}' => 0
  else      => 1
}

fn key_lines(effects: Map<Text, Effect>) -> Text {
  effects.map((label, effect) => "key {describe(label, effect)}\n").join("")
}

pub fn describe(label: Str, effect: Effect) -> Text {
  match effect {
    :nothing => panic("a blank key has no `key` line")
    :types(text) => "[{label}] types \"{text}\""
    :changes_next(pairs) => "[{label}] changes next \"{pairs}\""
    :changes_last(pairs) => "[{label}] changes last \"{pairs}\""
    :opens(layer) => "[{label}] opens l{layer}"
    :sends(command) => "[{label}] sends {command}"
  }
}

// ## How varied they are

// The same keyboard, with its keys numbered from the other end.
fn backward(sketch: Sketch) -> Sketch {
  Sketch {
    ..sketch,
    layers: sketch.layers.map(layer => SketchLayer { ..layer, labels: layer.labels.reversed() }),
  }
}

test "the random keyboards often have each thing that's worth comparing" {
  usable = List
    .filled_by(25, seed => u64(seed))
    .flat_map(
      seed => sketches(seed)[..plain_count].filter(sketch => sketch.stranded_layers().is_empty())
    )
  expect 100 <= usable.size <= 180  // Of 200, so some are rejected too.
  expect usable.count(sketch => sketch.layers_after(0).size >= 3) >= 10
  expect usable.count(sketch => sketch.layers_after(0).size < sketch.layers.size) >= 10
  expect usable.count(sketch => sketch.common.any((_, effect) => effect is :sends(_))) >= 10

  overriding = usable.count(
    sketch => sketch.layers.any(layer => layer.own.any((label, _) => sketch.common.has(label)))
  )
  tied = usable.count(sketch => {
    latest = backward(sketch).best_taps()
    sketch.best_taps()
      .any((text, taps) => taps != latest[text].map(tap => sketch.spots.size - 1 - tap))
  })

  expect overriding >= 10 and tied >= 10
}

test "the rough keyboards often have an unclear key, and often don't" {
  rough = List.filled_by(25, seed => u64(seed)).flat_map(rough_sketches)
  expect 50 <= rough.count(sketch => sketch.unclear_keys().is_empty()) <= rough.size - 50
}

// What each of these taps does.
fn effects_along(sketch: Sketch, taps: [Int]) -> List<Effect> {
  var screen = Screen {}, effects = List<Effect>()
  for tap in taps {
    label = sketch.layers[screen.layer].labels[tap]
    effects.push(sketch.effect(screen.layer, label))
    screen = sketch.press(screen, label)
  }

  effects
}

test "the random keyboards' words often use each kind of accent, and sometimes both" {
  var next = 0, last = 0, both = 0
  for sketch in List.filled_by(50, seed => u64(seed)).flat_map(usable_sketches) {
    best = sketch.best_taps()
    for word in short_words() {
      effects = effects_along(sketch, best.get(word) else continue)
      has_next = effects.any(effect => effect is :changes_next(_))
      has_last = effects.any(effect => effect is :changes_last(_))
      if has_next { next += 1 }
      if has_last { last += 1 }
      if has_next and has_last { both += 1 }
    }
  }

  expect next >= 200 and last >= 200 and both >= 50
}

test "the random keyboards' narrowest keys sometimes have room to grow, and often don't" {
  usable = List.filled_by(25, seed => u64(seed)).flat_map(usable_sketches)
  roomy = usable.count(sketch => {
    boxes = sketch.boxes(61, 4)
    narrowest = boxes.map(box => box[2]).min() else panic("a sketch has keys")
    have_own_pixels(boxes.map(box => widened(box, narrowest + 2)), 61)
  })

  expect 20 <= roomy <= usable.size - 20
}
