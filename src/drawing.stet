// Builds a keyboard's layers from the lines of its drawing, and checks that they fit together.
import unicode
import ./keyboard { Action, Key, Keyboard, Layer }
import ./picture { DrawnKey, Picture }
import ./text_file
import ./wording { Heading, Meaning }

// `picture` is the main layer's. It says where the keys of every layer are.
pub type Drawing { pub readonly picture: Picture, pub readonly keyboard: Keyboard }
  claim every layer in @keyboard.layers { layer.keys.size == @picture.keys.size }
  claim every layer in @keyboard.layers { has_clear_labels(layer) }

// Keys with the same label do the same thing, so someone who is told a label may tap any of them.
spec fn has_clear_labels(layer: Layer) -> Bool {
  every a in layer.keys {
    every b in layer.keys { a.label != b.label or a.action == b.action }
  }
}

// Why a drawing can't be used. Lines and columns count from 1.
pub data Rejection { line: Int, column: Int? = none, message: Text }

data Definition { line: Int, meaning: Meaning }

// A layer as it's written, before the names in it are looked up.
data Section {
  name: Text,
  line: Int,
  returns_to: Text,
  picture: Picture = Picture.new(),
  row_lines: List<Int> = [],
  definitions: Map<Text, Definition> = Map(),
}

type Draft {
  // These come before the first layer, and apply to all.
  definitions: Map<Text, Definition> = Map(),
  sections: List<Section> = [],
  layer_indexes: Map<Text, Size> = Map(),

  // For each label, the first line under a layer that makes it open a layer or send a command.
  opens_or_sends_lines: Map<Text, Int> = Map(),
}
  claim every label: Text {
    opens_or_sends_in(@sections, label) == @opens_or_sends_lines.has(label)
  }

// A `key` line under some layer makes this label open a layer or send a command.
spec fn opens_or_sends_in(sections: [Section], label: Text) -> Bool {
  any section in sections {
    section.definitions.get(label) is some(definition)
      and definition.meaning is :opens(_) | :sends(_)
  }
}

pub fn read(text: Str) -> Drawing {
  var draft = Draft {}
  for index, line in text_file.lines(text) { draft.add_line(line, index + 1) }
  main = draft.sections.first() else fail Rejection { line: 1, message: "there are no layers" }
  var layers = List<Layer>()
  for section in draft.sections {
    check_lines_up(section, main)
    layers.push(draft.layer_of(section))
  }

  draft.check_definitions_are_used()
  keyboard = Keyboard.new(layers) catch stranded { fail draft.no_way_back(stranded.layers) }
  Drawing { picture: main.picture, keyboard }
}

fn Draft.add_line(edit self, text: Str, line: Int) {
  statement = wording.read(text) catch bad { fail Rejection { line, message: bad.message } }
  match take statement {
    :nothing => {}
    :row(row) => @add_row(row, line)
    :layer(Heading { name, returns_to }) => @add_section(Section { name, line, returns_to })
    :key(label, meaning) => @add_definition(label, meaning, line)
  }
}

fn Draft.add_section(edit self, take section: Section) {
  require section.definitions.is_empty()

  if @layer_indexes.has(section.name) {
    fail Rejection { line: section.line, message: "there's already a layer called {section.name}" }
  }

  @layer_indexes[section.name] = @sections.size
  @sections.push(section)
}

fn Draft.add_row(edit self, text: Str, line: Int) {
  edit section = @sections.last()
    else fail Rejection { line, message: "a picture needs a `layer NAME` line above it" }
  section.picture.add_row(text) catch bad {
    fail Rejection { line, column: bad.column + 1, message: bad.problem.message }
  }

  section.row_lines.push(line)
}

fn Draft.add_definition(edit self, label: Text, meaning: Meaning, line: Int) {
  edit definitions = if @sections.is_empty() {
    @definitions
  } else {
    @sections[@sections.size - 1].definitions
  }

  if definitions.get(label) is some(earlier) {
    fail Rejection { line, message: "[{label}] is already defined on line {earlier.line}" }
  }

  definitions[label] = Definition { line, meaning }
  if not @sections.is_empty() and meaning is :opens(_) | :sends(_) {
    _ = @opens_or_sends_lines.get_or_insert(label, line)
  }
}

fn Section.rejection_at(self, key: DrawnKey, take message: Text) -> Rejection {
  Rejection { line: @row_lines[key.slot.row], column: key.slot.left + 1, message }
}

// Fails unless the section has a key wherever the main picture has one, and nowhere else.
fn check_lines_up(section: Section, main: Section) {
  claim if succeeds { section.picture.keys.size == main.picture.keys.size }
  claim if succeeds {
    every at, key in section.picture.keys { key.slot == main.picture.keys[at].slot }
  }

  keys = section.picture.keys
  if keys.is_empty() {
    fail Rejection { line: section.line, message: "layer {section.name} has no picture" }
  }

  for at, key in keys {
    if main.picture.keys.get(at)?.slot == key.slot { continue }
    if main.picture.keys.any(other => other.slot == key.slot) {
      fail missing_key(section, main, at)
    }

    fail section.rejection_at(key, "[{key.label}] doesn't line up with a key of layer {main.name}")
  }

  if keys.size < main.picture.keys.size { fail missing_key(section, main, keys.size) }
}

fn missing_key(section: Section, main: Section, at: Size) -> Rejection {
  key = main.picture.keys[at]
  message = "layer {section.name} has no key where layer {main.name} has [{key.label}]"
  if key.slot.row < section.picture.rows { return section.rejection_at(key, message) }
  Rejection { line: section.line, message }
}

fn Draft.layer_of(self, section: Section) -> Layer {
  claim if succeeds {
    has_clear_labels(result) and result.keys.size == section.picture.keys.size
  }

  // A label that opens a layer or sends a command never types unless a `key` line says so.
  claim if succeeds {
    every key in result.keys {
      if key.action is :types(_) and opens_or_sends_in(@sections, key.label) {
        section.definitions.has(key.label) or @definitions.has(key.label)
      }
    }
  }

  after_typing = @find_layer(section.returns_to, section.line)
  keys = section.picture.keys.map(key => Key { label: key.label, action: @action_of(section, key) })
  Layer { name: section.name, keys, after_typing }
}

fn Draft.action_of(self, section: Section, key: DrawnKey) -> Action {
  if (section.definitions.get(key.label) else @definitions.get(key.label)) is some(definition) {
    return match definition.meaning {
      :types(text) => :types(text)
      :changes_next(pairs) => :changes_next(pairs)
      :changes_last(pairs) => :changes_last(pairs)
      :opens(name) => :opens(@find_layer(name, definition.line))
      :sends(command) => :sends(command)
    }
  }

  if @opens_or_sends_lines.get(key.label) is some(line) {
    fail section.rejection_at(
      key,
      "[{key.label}] needs a `key` line, since line {line} only defines it for another layer",
    )
  }

  match unicode.grapheme_count(key.label) {
    0 => :blank
    1 => :types(without_dotted_circle(key.label))
    else =>
      fail section.rejection_at(key, "[{key.label}] isn't one character, so it needs a `key` line")
  }
}

// A sign is usually drawn on a dotted circle, which stands for the letter that it will join.
fn without_dotted_circle(label: Str) -> Str {
  if label == "◌" { label } else { label.trim_prefix("◌") }
}

// A `key` line that no key uses is probably misspelled, or under the wrong layer. The key that it
// was meant for would then quietly type its own label.
fn Draft.check_definitions_are_used(self) {
  var left_to_shared = Set<Text>()
  for section in @sections {
    labels = Set.of(section.picture.keys.map(key => copy key.label))
    check_used(section.definitions, labels)
    for label in labels {
      if not section.definitions.has(label) { left_to_shared.add(label) }
    }
  }

  check_used(@definitions, left_to_shared)
}

fn check_used(definitions: Map<Text, Definition>, labels: Set<Text>) {
  for label, definition in definitions {
    if not labels.has(label) {
      fail Rejection { line: definition.line, message: "no key uses this definition of [{label}]" }
    }
  }
}

fn Draft.find_layer(self, name: Str, line: Int) -> Size {
  @layer_indexes.get(name) else fail Rejection { line, message: "there's no layer called {name}" }
}

fn Draft.no_way_back(self, stranded: [Size]) -> Rejection {
  names = stranded.map(layer => copy @sections[layer].name).join(", ")
  subject = if stranded.size == 1 { "layer {names} has" } else { "layers {names} have" }
  Rejection {
    line: @sections[stranded[0]].line,
    message: "{subject} no way back to layer {@sections[keyboard.main_layer].name}",
  }
}
