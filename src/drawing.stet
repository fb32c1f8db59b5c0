// Reads a drawing, and matches the keys of its pictures by position. README.md has the format.
import unicode
import ./keyboard { Action, Key, Keyboard, Layer, Pairs }
import ./picture { DrawnKey, Picture }
import ./text_file

// The most code points that NFC composes into one, as for ᾂ.
const max_letter_parts = 4

// `picture` is the main layer's. It says where the keys of every layer are.
pub type Drawing { pub readonly picture: Picture, pub readonly keyboard: Keyboard }
  claim every layer in @keyboard.layers { layer.keys.size == @picture.keys.size }
  claim every layer in @keyboard.layers { has_clear_labels(layer) }

// Keys with the same label do the same thing, so someone who is told a label may tap any of them.
spec fn has_clear_labels(layer: Layer) -> Bool {
  every a in layer.keys {
    every b in layer.keys { a.label != b.label or a.action == b.action }
  }
}

// Why a drawing can't be used. Lines and columns count from 1.
pub data Rejection { line: Int, column: Int? = none, message: Text }

// What a `key` line says that a label means.
type Meaning = types(Text) | changes_next(Pairs) | changes_last(Pairs) | opens(Text) | sends(Text)
data Definition { line: Int, meaning: Meaning }

// A layer as it's written, before the names in it are looked up.
data Section {
  name: Text,
  line: Int,
  returns_to: Text,
  picture: Picture = Picture.new(),
  row_lines: List<Int> = [],
  definitions: Map<Text, Definition> = Map(),
}

type Draft {
  // These come before the first layer, and apply to all.
  definitions: Map<Text, Definition> = Map(),
  sections: List<Section> = [],
  layer_indexes: Map<Text, Size> = Map(),
  control_lines: Map<Text, Int> = Map(),  // the first under a layer that makes each label a control
}
  claim every label: Text { is_control_in(@sections, label) == @control_lines.has(label) }

// A *control* opens a layer or sends a command. A `key` line under some layer makes this label one.
spec fn is_control_in(sections: [Section], label: Text) -> Bool {
  any section in sections {
    section.definitions.get(label) is some(definition)
      and definition.meaning is :opens(_) | :sends(_)
  }
}

pub fn read(text: Str) -> Drawing {
  var draft = Draft {}
  for index, line in text_file.lines(text) { draft.add_line(line, index + 1) }
  main = draft.sections.first() else fail Rejection { line: 1, message: "there are no layers" }
  var layers = List<Layer>()
  for section in draft.sections {
    check_lines_up(section, main)
    layers.push(draft.layer_of(section))
  }

  draft.check_definitions_are_used()
  keyboard = Keyboard.new(layers) catch stranded { fail draft.no_way_back(stranded.layers) }
  Drawing { picture: main.picture, keyboard }
}

fn Draft.add_line(edit self, text: Str, line: Int) {
  content = text.trim()
  if content.is_empty() or content.starts_with("#") { return }
  if is_row(text) {
    return @add_row(picture.without_marks_outside_keys(text), line)
  }

  check_printable(text, line)
  match words_of(unicode.nfc(content)) {
    ["key", ..] => @add_definition(trimmed(content).trim_prefix("key"), line)
    ["layer", name] => @add_section(Section { name, line, returns_to: name })
    ["layer", name, "returns", "to", other] =>
      @add_section(Section { name, line, returns_to: other })
    else => fail Rejection {
      line,
      message: "expected a row of keys, a `key` line, `layer NAME` or `layer NAME returns to LAYER`",
    }
  }
}

// A space in a `key` or `layer` line. Unicode's own list leaves out the zero-width ones.
fn is_line_space(c: Char) -> Bool { c.is_space() or c is '\u{200b}' | '\u{2060}' | '\u{feff}' }

fn trimmed(text: Str) -> Str { unicode.trim_where(text, is_line_space) }

fn words_of(text: Str) -> List<Str> {
  unicode.split_where(text, is_line_space).filter(word => not word.is_empty())
}

// This looks past all control characters, so that a rejection names one that a row can't hold.
fn is_row(text: Str) -> Bool {
  unicode.trim_where(text, c => c == ' ' or c.is_unsafe_to_print()).starts_with("[")
}

fn check_printable(text: Str, line: Int) {
  if text.char_list().first_where(c => c.is_unsafe_to_print()) is some(c) {
    what = if c == '\t' { "a tab" } else { "the control character U+{Int(c).hex(4).upper_ascii()}" }
    fail Rejection { line, message: "this line has {what}, which a drawing can't hold" }
  }
}

fn Draft.add_section(edit self, take section: Section) {
  require section.definitions.is_empty()

  if @layer_indexes.has(section.name) {
    fail Rejection { line: section.line, message: "there's already a layer called {section.name}" }
  }

  @layer_indexes[section.name] = @sections.size
  @sections.push(section)
}

fn Draft.add_row(edit self, text: Str, line: Int) {
  check_printable(text, line)
  edit section = @sections.last()
    else fail Rejection { line, message: "a picture needs a `layer NAME` line above it" }
  section.picture.add_row(text) catch bad {
    fail Rejection { line, column: bad.column + 1, message: bad.problem.message }
  }

  section.row_lines.push(line)
}

fn Draft.add_definition(edit self, text: Str, line: Int) {
  (label, meaning) = parse_definition(text, line) else fail Rejection {
    line,
    message: "expected `key [LABEL]`, and then `types \"TEXT\"`, `changes next \"PAIRS\"`, `changes last \"PAIRS\"`, `opens LAYER` or `sends COMMAND`",
  }

  edit definitions = if @sections.is_empty() {
    @definitions
  } else {
    @sections[@sections.size - 1].definitions
  }

  if definitions.get(label) is some(earlier) {
    fail Rejection { line, message: "[{label}] is already defined on line {earlier.line}" }
  }

  definitions[label] = Definition { line, meaning }
  if not @sections.is_empty() and meaning is :opens(_) | :sends(_) {
    _ = @control_lines.get_or_insert(label, line)
  }
}

// Reads what follows the word `key`.
fn parse_definition(text: Str, line: Int) -> (Text, Meaning)? {
  (inside, rest) = try picture.cut_key(trimmed(text))
  label = picture.label_of(inside)
  if label.is_empty() { return none }

  phrase = trimmed(rest)
  match words_of(phrase) {
    ["types", ..] => (label, :types(unicode.nfc(try quoted_after(phrase, "types"))))
    ["changes", "next", ..] =>
      (label, :changes_next(parse_pairs(try quoted_after(phrase, "next"), line)))
    ["changes", "last", ..] =>
      (label, :changes_last(parse_pairs(try quoted_after(phrase, "last"), line)))
    ["opens", layer] => (label, :opens(unicode.nfc(layer)))
    ["sends", command] => (label, :sends(unicode.nfc(command)))
    else => none
  }
}

// The text runs to the last quote, so it needs no escapes. But an earlier quote with a space or a #
// after it looks like the end, and what follows is more likely a remark than something to type.
fn quoted_after(phrase: Str, keyword: Str) -> Str? {
  operand = trimmed(try phrase.cut_text(keyword).1)
  text = try (try operand.strip_prefix(`"`)).strip_suffix(`"`)
  if text.is_empty() { return none }
  for (at, c) in unicode.char_indices(text) {
    if (is_line_space(c) or c == '#') and text[..at].ends_with(`"`) { return none }
  }

  text
}

fn parse_pairs(text: Str, line: Int) -> Pairs {
  if text.has('"') {
    fail Rejection { line, message: "an accent key's pairs can't hold a quote" }
  }

  var pairs = Pairs()
  for pair in unicode.words(text) {
    (letter, changed) = cut_pair(pair) else fail Rejection {
      line,
      message: "\"{unicode.nfc(pair)}\" isn't two code points, a letter and its result",
    }

    if letter == changed {
      fail Rejection { line, message: "\"{letter}{changed}\" changes nothing" }
    }

    if pairs.has(letter) {
      fail Rejection { line, message: "\"{letter}\" begins two pairs" }
    }

    pairs[letter] = changed
  }

  if pairs.is_empty() {
    fail Rejection { line, message: "an accent key needs at least one pair" }
  }

  pairs
}

// Each half is composed by itself, since composing them together could reorder their marks.
fn cut_pair(pair: Str) -> (Char, Char)? {
  if composed_letter(pair) is not none { return none }
  for parts in 1..=max_letter_parts {
    first = pair.first_chars(parts)
    letter = composed_letter(first) else continue
    changed = composed_letter(pair[first.size..]) else continue
    return (letter, changed)
  }

  none
}

fn composed_letter(text: Str) -> Char? {
  [letter] = unicode.nfc(text).char_list() else return none
  letter
}

fn Section.rejection_at(self, key: DrawnKey, take message: Text) -> Rejection {
  Rejection { line: @row_lines[key.slot.row], column: key.slot.left + 1, message }
}

// Fails unless the section has a key wherever the main picture has one, and nowhere else.
fn check_lines_up(section: Section, main: Section) {
  claim if succeeds { section.picture.keys.size == main.picture.keys.size }
  claim if succeeds {
    every at, key in section.picture.keys { key.slot == main.picture.keys[at].slot }
  }

  keys = section.picture.keys
  if keys.is_empty() {
    fail Rejection { line: section.line, message: "layer {section.name} has no picture" }
  }

  for at, key in keys {
    if main.picture.keys.get(at)?.slot == key.slot { continue }
    if main.picture.keys.any(other => other.slot == key.slot) {
      fail missing_key(section, main, at)
    }

    fail section.rejection_at(key, "[{key.label}] doesn't line up with a key of layer {main.name}")
  }

  if keys.size < main.picture.keys.size { fail missing_key(section, main, keys.size) }
}

fn missing_key(section: Section, main: Section, at: Size) -> Rejection {
  key = main.picture.keys[at]
  message = "layer {section.name} has no key where layer {main.name} has [{key.label}]"
  if key.slot.row < section.picture.rows { return section.rejection_at(key, message) }
  Rejection { line: section.line, message }
}

fn Draft.layer_of(self, section: Section) -> Layer {
  claim if succeeds {
    has_clear_labels(result) and result.keys.size == section.picture.keys.size
  }

  // A label that opens a layer or sends a command never types unless a `key` line says so.
  claim if succeeds {
    every key in result.keys {
      if key.action is :types(_) and is_control_in(@sections, key.label) {
        section.definitions.has(key.label) or @definitions.has(key.label)
      }
    }
  }

  after_typing = @find_layer(section.returns_to, section.line)
  keys = section.picture.keys.map(key => Key { label: key.label, action: @action_of(section, key) })
  Layer { name: section.name, keys, after_typing }
}

fn Draft.action_of(self, section: Section, key: DrawnKey) -> Action {
  if (section.definitions.get(key.label) else @definitions.get(key.label)) is some(definition) {
    return match definition.meaning {
      :types(text) => :types(text)
      :changes_next(pairs) => :changes_next(pairs)
      :changes_last(pairs) => :changes_last(pairs)
      :opens(name) => :opens(@find_layer(name, definition.line))
      :sends(command) => :sends(command)
    }
  }

  if @control_lines.get(key.label) is some(line) {
    fail section.rejection_at(
      key,
      "[{key.label}] needs a `key` line, since line {line} only defines it for another layer",
    )
  }

  match unicode.grapheme_count(key.label) {
    0 => :blank
    1 => :types(without_dotted_circle(key.label))
    else =>
      fail section.rejection_at(key, "[{key.label}] isn't one character, so it needs a `key` line")
  }
}

// A sign is usually drawn on a dotted circle, which stands for the letter that it will join.
fn without_dotted_circle(label: Str) -> Str {
  if label == "◌" { label } else { label.trim_prefix("◌") }
}

// A `key` line that no key uses is probably misspelled, or under the wrong layer. The key that it
// was meant for would then quietly type its own label.
fn Draft.check_definitions_are_used(self) {
  var left_to_shared = Set<Text>()
  for section in @sections {
    labels = Set.of(section.picture.keys.map(key => copy key.label))
    check_used(section.definitions, labels)
    for label in labels {
      if not section.definitions.has(label) { left_to_shared.add(label) }
    }
  }

  check_used(@definitions, left_to_shared)
}

fn check_used(definitions: Map<Text, Definition>, labels: Set<Text>) {
  for label, definition in definitions {
    if not labels.has(label) {
      fail Rejection { line: definition.line, message: "no key uses this definition of [{label}]" }
    }
  }
}

fn Draft.find_layer(self, name: Str, line: Int) -> Size {
  @layer_indexes.get(name) else fail Rejection { line, message: "there's no layer called {name}" }
}

fn Draft.no_way_back(self, stranded: [Size]) -> Rejection {
  names = stranded.map(layer => copy @sections[layer].name).join(", ")
  subject = if stranded.size == 1 { "layer {names} has" } else { "layers {names} have" }
  Rejection {
    line: @sections[stranded[0]].line,
    message: "{subject} no way back to layer {@sections[keyboard.main_layer].name}",
  }
}
