// Writes a report for people to read.
import printf
import unicode
import ./characters { Reach }
import ./keyboard { Key, Keyboard, Layer, Pairs, layer_after, main_layer, next_layer }
import ./report { Report, WordList }

const word_columns = 16

pub fn write(report: Report) -> Text {
  var sections: List<Text> = [
    regions_table(report),
    layer_list(report.keyboard),
    character_list(report.keyboard, report.characters.reach),
  ]
  for list in report.lists { sections.push(word_list(report.keyboard, list)) }
  untypable = report.untypable()
  if not untypable.is_empty() { sections.push(untypable_list(untypable)) }
  if not report.lists.is_empty() {
    total = report.word_count()
    sections.push(
      "{(total - report.impossible_count()).with_commas()} of {total.with_noun("word", "words")} can be typed.\n"
    )
  }

  sections.join("\n")
}

fn regions_table(report: Report) -> Text {
  layers = report.keyboard.layers
  heading: List<Text> = ["key", "x", "y", "width", "height"]
  var rows: List<List<Text>> = [heading + layers.map(layer => copy layer.name)]
  for index, region in report.regions {
    numbers = [index, region.x, region.y, region.width, region.height].map(number => "{number}")
    rows.push(numbers + layers.map(layer => "[{layer.keys[index].label}]"))
  }

  table = unicode.format_table(rows, List.filled(heading.size, unicode.Align.right))
  "Touch regions in {report.size} pixels\n{table}"
}

fn layer_list(keyboard: Keyboard) -> Text {
  var text = ""
  for index, layer in keyboard.layers {
    text += "Layer {layer.name}"
    if layer.after_typing != index {
      text += " returns to {keyboard.layers[layer.after_typing].name}"
    }

    text += "\n"
    for line in Set.of(layer.keys.filter_map(key => explanation(keyboard, key))) {
      text += "  {line}\n"
    }
  }

  text
}

// Says what a key does, unless its label already shows that.
fn explanation(keyboard: Keyboard, key: Key) -> Text? {
  match key.action {
    :blank => none
    :types(text) => if text == key.label { none } else { "[{key.label}] types {quoted(text)}" }
    :changes_next(pairs) => "[{key.label}] changes next {quoted_pairs(pairs)}"
    :changes_last(pairs) => "[{key.label}] changes last {quoted_pairs(pairs)}"
    :opens(layer) => "[{key.label}] opens {keyboard.layers[layer].name}"
    :sends(command) => "[{key.label}] sends {command}"
  }
}

fn quoted_pairs(pairs: Pairs) -> Text {
  quoted(pairs.map((letter, changed) => "{letter}{changed}").join(" "))
}

fn character_list(keyboard: Keyboard, reaches: Map<Text, Reach>) -> Text {
  var text = "Characters\n"
  for character, reach in reaches {
    how = match reach {
      :taps(taps) => tap_labels(keyboard, taps)
      :provided(:accent_result) | :unreachable(:accent_result) => "can't be made by itself"
      :provided(:key_text) => "only after typing something else"
      :unreachable(:key_text) => "only on a layer that can't be reached"
    }

    text += "  {quoted(character)}  {how}\n"
  }

  text
}

fn word_list(keyboard: Keyboard, list: WordList) -> Text {
  var text = "Words in {printf.replace_control_chars(list.name)}\n"
  for word in list.words {
    how = match word.outcome {
      :taps(taps) => tap_labels(keyboard, taps)
      :impossible([]) => "can't be typed: its keys can't be tapped in that order"
      :impossible(missing) =>
        "can't be typed: no key for {missing.map(each => quoted(each)).join(", ")}"
    }

    text += "  {unicode.pad_end(printf.replace_control_chars(word.text), word_columns)}  {how}\n"
  }

  text
}

// The code points tell look-alikes apart, such as a straight apostrophe and a curly one.
fn untypable_list(untypable: Map<Text, Set<Text>>) -> Text {
  var text = "Characters that can't be typed\n"
  for character, words in untypable {
    codes = character.char_list().map(c => "U+{Int(c).hex(4).upper_ascii()}").join(" ")
    text += "  {quoted(character)}  {codes}  needed by {words.size.with_noun("word", "words")}\n"
  }

  text
}

// Each key's label at the moment that it's tapped, in brackets.
spec fn labels_along(layers: [Layer], from: Int, taps: [Int]) -> [u8] {
  tap = taps.first() else return []
  layer = layers.get(from) else return []
  key = layer.keys.get(tap) else return []
  ['[']
    + key.label.bytes
    + [']']
    + labels_along(layers, layer_after(layers, from, [tap]), taps[1..])
}

fn tap_labels(keyboard: Keyboard, taps: [Int]) -> Text {
  claim result.bytes == labels_along(keyboard.layers, main_layer, taps)

  var text = "", layer: Size = main_layer
  for at, tap in taps {
    invariant text.bytes + labels_along(keyboard.layers, layer, taps[at..])
      == labels_along(keyboard.layers, main_layer, taps)

    key = keyboard.layers[layer].keys[tap]
    text += "[{key.label}]"
    layer = next_layer(keyboard.layers, layer, key)
  }

  text
}

fn quoted(text: Str) -> Text { "\"{printf.replace_control_chars(text)}\"" }
