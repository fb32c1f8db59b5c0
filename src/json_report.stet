// Writes a report for programs to read, such as the tablets' keyboard. README.md lists the fields.
import json { Json }
import ./characters { Reach }
import ./keyboard { Key, Keyboard, Pairs, next_layer }
import ./regions { Region }
import ./report { Report, Word }

pub data Document is Json {
  width: Int,
  height: Int,
  regions: List<Region>,
  layers: List<LayerEntry>,
  characters: List<CharacterEntry>,
  lists: List<ListEntry>,
  untypable: List<UntypableEntry>,
}

pub data LayerEntry { name: Text, keys: List<KeyEntry> }

// Every key says which layer comes next, so a tablet needs no rules of its own about shift keys.
pub data KeyEntry {
  label: Text,
  types: Text?,
  changes_next: Map<Text, Text>?,
  changes_last: Map<Text, Text>?,
  sends: Text?,
  next_layer: Size,
}

pub data CharacterEntry { text: Text, reachable: Bool, taps: List<Int>? }
pub data ListEntry { name: Text, words: List<WordEntry> }
pub data WordEntry { word: Text, line: Int, taps: List<Int>?, missing: List<Text>? }
pub data UntypableEntry { text: Text, needed_by: List<Text> }

pub fn write(report: Report) -> Text {
  document = Document {
    width: report.size.width,
    height: report.size.height,
    regions: report.regions,
    layers: layer_entries(report.keyboard),
    characters: report.characters.reach.map((text, reach) => character_entry(text, reach)),
    lists: report.lists.map(list => ListEntry {
      name: list.name,
      words: list.words.map(word_entry),
    }),
    untypable: report.untypable()
      .map((text, words) => UntypableEntry { text, needed_by: words.keys() }),
  }

  json.encode(document) + "\n"
}

fn layer_entries(keyboard: Keyboard) -> List<LayerEntry> {
  var entries = List<LayerEntry>()
  for index, layer in keyboard.layers {
    keys = layer.keys.map(key => key_entry(key, next_layer(keyboard.layers, index, key)))
    entries.push(LayerEntry { name: layer.name, keys })
  }

  entries
}

fn key_entry(key: Key, next: Size) -> KeyEntry {
  KeyEntry {
    label: key.label,
    types: if key.action is :types(text) { text } else { none },
    changes_next: if key.action is :changes_next(pairs) { pairs_object(pairs) } else { none },
    changes_last: if key.action is :changes_last(pairs) { pairs_object(pairs) } else { none },
    sends: if key.action is :sends(command) { command } else { none },
    next_layer: next,
  }
}

fn pairs_object(pairs: Pairs) -> Map<Text, Text> {
  Map.of_pairs(pairs.map((letter, changed) => ("{letter}", "{changed}")))
}

fn character_entry(text: Str, reach: Reach) -> CharacterEntry {
  match reach {
    :taps(taps) => CharacterEntry { text, reachable: true, taps }
    :provided(_) => CharacterEntry { text, reachable: true, taps: none }
    :unreachable(_) => CharacterEntry { text, reachable: false, taps: none }
  }
}

fn word_entry(word: Word) -> WordEntry {
  match word.outcome {
    :taps(taps) => WordEntry { word: word.text, line: word.line, taps, missing: none }
    :impossible(missing) => WordEntry { word: word.text, line: word.line, taps: none, missing }
  }
}
