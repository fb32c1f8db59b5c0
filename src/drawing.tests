import ./random_keyboards { describe, draw, heading, rough_sketches, sketches }
import ./respelling

// Reads a drawing whose lines are separated by slashes, as they are in most tests.
pub fn read_slashed(lines: Str) -> Drawing { read(lines.replace("/", "\n")) }

// Each layer's actions.
pub fn actions(lines: Str) -> List<List<Action>> {
  read_slashed(lines).keyboard.layers.map(layer => layer.keys.map(key => copy key.action))
}

pub fn rejection(lines: Str) -> Text {
  _ = actions(lines) catch e {
    place = if e.column is some(column) { "{e.line}:{column}" } else { "{e.line}" }
    return "{place}: {e.message}"
  }

  "accepted"
}

pub fn code_points_where(is_wanted: fn(Char) -> Bool) -> List<Char> {
  var found = List<Char>()
  for code in 0..=0x10ffff {
    if Char.of(u32(code)) is some(c) and is_wanted(c) { found.push(c) }
  }

  found
}

// ## Layers and their pictures

test "keys are matched across pictures by position" {
  expect actions("layer main/[a][ b ]/ [c]/layer up returns to main/[A][B  ]/ [ ]")
    == [[:types("a"), :types("b"), :types("c")], [:types("A"), :types("B"), :blank]]
}

test "a layer stays after typing, unless it returns to another" {
  layers =
    read("layer main\n[a]\nlayer x returns to y\n[x]\nlayer y returns to main\n[y]").keyboard.layers
  expect layers.map(layer => Int(layer.after_typing)) == [0, 2, 0]
}

test "a picture that doesn't line up with the main one is rejected" {
  start = "layer main/[a][b]/ [c]/layer up returns to main"
  expect rejection("{start}/[A][B ]/ [C]") == "5:4: [B] doesn't line up with a key of layer main"
  expect rejection("{start}/[A][B]/[C]") == "6:1: [C] doesn't line up with a key of layer main"
  expect rejection("{start}/[A][B]/ [C][D]") == "6:5: [D] doesn't line up with a key of layer main"
  expect rejection("{start}/[A]/ [C]") == "5:4: layer up has no key where layer main has [b]"
  expect rejection("{start}/[A][B]") == "4: layer up has no key where layer main has [c]"
  expect rejection(start) == "4: layer up has no picture"
}

test "layers with no way back are named" {
  expect rejection("layer main/[a]/layer up/[A]") == "3: layer up has no way back to layer main"
  expect rejection("layer abc/[a]/layer x returns to y/[x]/layer y/[y]")
    == "3: layers x, y have no way back to layer abc"
  expect rejection("layer abc/[a]/layer x/[x]/layer y returns to abc/[y]/layer z returns to x/[z]")
    == "3: layers x, z have no way back to layer abc"
}

test "a random keyboard's rejection names just the layers with no way back" (seed: u64) {
  for sketch in sketches(seed) {
    (text, stranded) = (draw(sketch), sketch.stranded_layers())
    first = stranded.first() else {
      expect rejection(text) == "accepted"
      continue
    }

    index = text.lines().find("layer {heading(sketch, first)}") else panic("every layer is drawn")
    names = stranded.map(layer => "l{layer}").join(", ")
    subject = if stranded.size == 1 { "layer {names} has" } else { "layers {names} have" }
    expect rejection(text) == "{index + 1}: {subject} no way back to layer l0"
  }
}

test "other mistakes are reported at their line" {
  expect rejection("# Nothing") == "1: there are no layers"
  expect rejection("layer main") == "1: layer main has no picture"
  expect rejection("[a]") == "1: a picture needs a `layer NAME` line above it"
  expect rejection("layer main/[a]/layer main/[a]") == "3: there's already a layer called main"
  expect rejection("layer main returns to up/[a]") == "1: there's no layer called up"
  expect rejection("layer main/[a] b") == "2:5: only spaces can come between keys"
  expect rejection("layer main/\t[a]") == "2: this line has a tab, which a drawing can't hold"
  expect rejection("layer main/[\u{1b}]")
    == "2: this line has the control character U+001B, which a drawing can't hold"
  expect rejection("layer main/[a][shift]")
    == "2:4: [shift] isn't one character, so it needs a `key` line"
  expect rejection("layer two words").starts_with("1: expected a row of keys")
}

// ## What a label means

test "a key line under a layer applies to that layer alone" {
  lines = "key [^] opens up/layer main/[^][x]/layer up/[^][x]/key [^] opens main/key [x] opens up"
  expect rejection(lines)
    == "3:4: [x] needs a `key` line, since line 7 only defines it for another layer"
  expect actions(`key [x] types "x"/` + lines) == [[:opens(1), :types("x")], [:opens(0), :opens(1)]]
}

test "a label that only types or changes letters on another layer needs no key line" {
  meaning = each(`types "y"`, `changes next "aá"`, `changes last "aá"`)
  expect actions("layer main/[x]/layer up returns to main/[x]/key [x] {meaning}")[0]
    == [:types("x")]
}

test "a key line that's wrong or unused is rejected" {
  expect rejection("key [a] opens up/layer main/[a]") == "1: there's no layer called up"
  expect rejection("key [a] sends x/key [a] sends y") == "2: [a] is already defined on line 1"
  expect rejection("key [b] sends x/layer main/[a]") == "1: no key uses this definition of [b]"
  expect rejection("key [a] sends x/layer main/[a]/key [a] sends y")
    == "1: no key uses this definition of [a]"
  expect rejection("layer main/[a]/key [^] opens main/layer up/[^]")
    == "5:1: [^] needs a `key` line, since line 3 only defines it for another layer"
  expect rejection("layer main/[a]/key [^] opens main/layer up/[^]/key [^] opens main")
    == "3: no key uses this definition of [^]"
  expect rejection(`layer main/[a]/key [^] types "b"/layer up/[^]`)
    == "3: no key uses this definition of [^]"
}

test "a random keyboard is rejected at its first key that's only defined elsewhere" (seed: u64) {
  for sketch in rough_sketches(seed) {
    (layer, at) = sketch.unclear_keys().first() else continue
    (text, label, spot) = (draw(sketch), sketch.layers[layer].labels[at], sketch.spots[at])
    other = sketch.layer_where_it_opens_or_sends(label) else panic("that's why the key is unclear")
    lines = text.lines()
    [top, other_top] = [layer, other].filter_map(
      each => lines.find("layer {heading(sketch, each)}")
    ) else panic("every layer is drawn")
    below = lines[other_top..].find("key {describe(label, sketch.effect(other, label))}")
      else panic("every key line is drawn")
    expect rejection(text)
      == "{top + 2 + spot.row}:{spot.left + 1}: [{label}] needs a `key` line, "
        + "since line {other_top + below + 1} only defines it for another layer"
  }
}

test "every sign that sits on a dotted circle is typed alone, and keeps its label" {
  signs = code_points_where(c => unicode.grapheme_count("◌{c}") == 1).map(c => "{c}")
  expect signs.size > 2000
  for sign in signs + ["\u{651}\u{64e}", "\u{942}\u{901}"] {
    expect read("layer main\n[ ◌{sign} ]").keyboard.layers[0].keys
      == [Key { label: unicode.nfc("◌{sign}"), action: :types(unicode.nfc(sign)) }]
  }
}

test "a dotted circle is only dropped from the start of one character with no key line" {
  expect actions("layer main/[◌][x\u{301}][\u{600}◌]")
    == [[:types("◌"), :types("x\u{301}"), :types("\u{600}◌")]]
  expect actions("key [◌\u{942}] types \"◌\u{942}\"/layer main/[◌\u{942}]")
    == [[:types("◌\u{942}")]]
  expect rejection("layer main/[◌a]") == "2:1: [◌a] isn't one character, so it needs a `key` line"
}

// ## Respelled and damaged drawings

fn expect_same_meaning(changed: Str, plain: Str) {
  expect rejection(changed) == rejection(plain)
  if rejection(plain) == "accepted" {
    expect read(changed).keyboard.layers == read(plain).keyboard.layers
    expect read(changed).picture.keys == read(plain).picture.keys
  }
}

test "a drawing means the same, however it was saved" (seed: u64) {
  for sketch in sketches(seed) {
    plain = "# A comment\n\n{draw(sketch)}"
    expect_same_meaning(respelling.saved_another_way(plain, seed), plain)
  }
}

test "a drawing means the same, whatever spaces its key and layer lines have" (seed: u64) {
  for sketch in sketches(seed) {
    expect_same_meaning(respelling.spaced_another_way(draw(sketch), seed), draw(sketch))
  }
}

test "a drawing means the same with left-to-right marks outside its rows' keys" (seed: u64) {
  for sketch in sketches(seed) {
    expect_same_meaning(respelling.drawn_with_marks(sketch, seed), draw(sketch))
  }
}

// Changes one byte of a valid drawing, or cuts it off there.
test "a damaged drawing is read or rejected, without a panic" (position: u8, new_byte: u8?) {
  var input = copy `key [⇧] opens up/key [sp] types " "/layer main/[a][⇧]/ [sp]/layer up returns to main/key [x] sends y/[A][x]/ [ ]]`.bytes
  index = Int(position) % input.size
  if new_byte is some(byte) { input[index] = byte } else { input.truncate(index) }
  _ = rejection(input.utf8_lossy())
}
