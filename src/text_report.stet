// Writes a report for people to read.
import unicode
import ./keyboard { Key, Keyboard, Layer }
import ./report { Report }

pub fn write(report: Report) -> Text {
  [regions_table(report), layer_list(report.keyboard)].join("\n")
}

fn regions_table(report: Report) -> Text {
  layers = report.keyboard.layers
  heading: List<Text> = ["key", "x", "y", "width", "height"]
  var rows: List<List<Text>> = [heading + layers.map(layer => copy layer.name)]
  for index, region in report.regions {
    numbers = [index, region.x, region.y, region.width, region.height].map(number => "{number}")
    rows.push(numbers + layers.map(layer => "[{layer.keys[index].label}]"))
  }

  table = unicode.format_table(rows, List.filled(heading.size, unicode.Align.right))
  "Touch regions in {report.size} pixels\n{table}"
}

fn layer_list(keyboard: Keyboard) -> Text {
  var text = ""
  for index, layer in keyboard.layers {
    text += "Layer {layer.name}"
    if layer.after_typing != index {
      text += " returns to {keyboard.layers[layer.after_typing].name}"
    }

    text += "\n"
    for line in Set.of(layer.keys.filter_map(key => explanation(keyboard, key))) {
      text += "  {line}\n"
    }
  }

  text
}

// Says what a key does, unless its label already shows that.
fn explanation(keyboard: Keyboard, key: Key) -> Text? {
  match key.action {
    :blank => none
    :types(text) => if text == key.label { none } else { "[{key.label}] types \"{text}\"" }
    :opens(layer) => "[{key.label}] opens {keyboard.layers[layer].name}"
    :sends(command) => "[{key.label}] sends {command}"
  }
}
