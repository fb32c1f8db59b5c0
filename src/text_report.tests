// Reads the text for random keyboards as a teacher would, and tries it on the model's tablet.
import ./drawing
import ./model { Screen, Sketch, missing_letters, short_words }
import ./random_keyboards { describe, draw, heading, usable_sketches }
import ./regions { ScreenSize }

// The lines of each part of the report.
fn sections_for(sketch: Sketch) -> List<List<Text>> {
  var report = Report.new(drawing.read(draw(sketch)), ScreenSize { width: 1003, height: 200 })
  report.add_list("words", short_words().join("\n"))
  write(report).split_text("\n\n").map(section => section.lines().map(line => "{line}"))
}

// Taps the key that shows each label in turn, and returns the keys' numbers and what they typed.
fn follow(sketch: Sketch, directions: Str) -> (List<Int>, Text) {
  var screen = Screen {}, taps = List<Int>(), rest = directions
  while not rest.is_empty() {
    shown = sketch.layers[screen.layer].labels
    tap = shown.find_where(label => rest == "[{label}]" or rest.starts_with("[{label}]["))
      else panic("the next label isn't on the layer that's shown")
    screen = sketch.press(screen, shown[tap])
    taps.push(tap)
    rest = rest[shown[tap].size + 2..]
  }

  expect screen.waiting == ""
  (taps, screen.text)
}

// What a line says about its subject.
fn said_of(subject: Str, line: Str) -> Text {
  (line.strip_prefix("  {subject}  ") else panic("this line is about something else")).trim_start()
}

test "following a word's labels types it, by the model's best taps" (seed: u64) {
  for sketch in usable_sketches(seed) {
    (lines, best) = (sections_for(sketch)[3], sketch.best_taps())
    provided = sketch.provided_texts()
    expect lines.size == 1 + short_words().size
    for at, word in short_words() {
      said = said_of(word, lines[at + 1])
      missing = missing_letters(word, provided)
      if best.get(word) is some(taps) {
        expect follow(sketch, said) == (taps, word)
      } else if missing.is_empty() {
        expect said == "can't be typed: its keys can't be tapped in that order"
      } else {
        expect said == "can't be typed: no key for \"{missing.join(`", "`)}\""
      }
    }
  }
}

test "following a character's labels types it, by the model's best taps" (seed: u64) {
  for sketch in usable_sketches(seed) {
    (lines, best) = (sections_for(sketch)[2], sketch.best_taps())
    texts = sketch.listed_texts()
    expect lines.size == 1 + texts.size
    for at, text in texts {
      said = said_of("\"{text}\"", lines[at + 1])
      if best.get(text) is some(taps) {
        expect follow(sketch, said) == (taps, text)
      } else if sketch.results().has(text) and not sketch.reachable_texts().has(text) {
        expect said == "can't be made by itself"
      } else if sketch.provided_texts().has(text) {
        expect said == "only after typing something else"
      } else {
        expect said == "only on a layer that can't be reached"
      }
    }
  }
}

test "the table and the layers say where each key is, and what it does" (seed: u64) {
  for sketch in usable_sketches(seed) {
    sections = sections_for(sketch)
    expect sections[0].size == 2 + sketch.spots.size
    for at, box in sketch.boxes(1003, 200) {
      cells = box.map(number => "{number}") + sketch.layers.map(layer => "[{layer.labels[at]}]")
      expect sections[0][at + 2].words().list().join(" ") == "{at} {cells.join(" ")}"
    }

    var expected = List<Text>()
    for number, layer in sketch.layers {
      expected.push("Layer {heading(sketch, number)}")
      for label in Set.of(layer.labels) {
        effect = sketch.effect(number, label)
        if effect is :nothing or effect == :types(label) { continue }
        expected.push("  {describe(label, effect)}")
      }
    }

    expect sections[1] == expected
  }
}

test "the report ends with what can't be typed, and how many words can" (seed: u64) {
  for sketch in usable_sketches(seed) {
    (sections, best) = (sections_for(sketch), sketch.best_taps())
    listed = sketch.untypable(best).map((text, words) => {
      codes = text.char_list().map(c => "U+{Int(c).to_radix(16, 4).upper_ascii()}").join(" ")
      "  \"{text}\"  {codes}  needed by {words.size} {if words.size == 1 { "word" } else { "words" }}"
    })

    var ending = List<List<Text>>()
    if not listed.is_empty() { ending.push(["Characters that can't be typed"] + listed) }
    words = short_words()
    ending.push(["{words.count(word => best.has(word))} of {words.size} words can be typed."])
    expect sections[4..] == ending
  }
}
