// Everything that the command has to say, whichever format it's written in.
import unicode
import ./characters { Characters }
import ./drawing { Drawing }
import ./keyboard { Keyboard }
import ./regions { Region, ScreenSize }
import ./spelling { are_quickest, can_be_typed }

pub type Outcome =
  | taps(List<Int>)
  // The missing characters. There are none if the keys exist, but can't be tapped in this order.
  | impossible(List<Text>)

pub data Word { text: Text, line: Int, outcome: Outcome }
pub data WordList { name: Text, words: List<Word> }

pub type Report {
  pub readonly size: ScreenSize,
  pub readonly regions: List<Region>,
  pub readonly keyboard: Keyboard,
  pub readonly characters: Characters,
  pub readonly lists: List<WordList> = [],
}
  claim every region in @regions { regions.fits(region, @size) }
  claim every j in 0..@regions.size {
    every i in 0..j { regions.are_apart(@regions[i], @regions[j]) }
  }
  claim every list in @lists {
    every word in list.words { is_right(@keyboard, word) }
  }

// The word's taps type it, and no others do so sooner. If it has no taps, none would type it.
spec fn is_right(keyboard: Keyboard, word: Word) -> Bool {
  match word.outcome {
    :taps(taps) => are_quickest(keyboard.layers, taps, word.text)
    :impossible(_) => not can_be_typed(keyboard.layers, word.text)
  }
}

pub fn Report.new(drawing: Drawing, size: ScreenSize) -> Report {
  Report {
    size,
    regions: regions.scale(drawing.picture, size),
    keyboard: drawing.keyboard,
    characters: Characters.of(drawing.keyboard),
  }
}

// A list has a word or a phrase on each line.
pub fn Report.add_list(edit self, name: Str, contents: Str) {
  var words = List<Word>()
  for index, line in contents.lines() {
    text = unicode.nfc(unicode.trim(line))
    if text.is_empty() { continue }
    outcome: Outcome = match spelling.shortest_taps(@keyboard, text) {
      some(taps) => :taps(taps)
      none => :impossible(@characters.missing_from(text))
    }

    words.push(Word { text, line: index + 1, outcome })
  }

  @lists.push(WordList { name, words })
}

pub fn Report.word_count(self) -> Int { @lists.sum(list => list.words.size) }

pub fn Report.impossible_count(self) -> Int {
  @lists.sum(list => list.words.count(word => word.outcome is :impossible(_)))
}

// Each character that can't be typed, with the different words that need it. One that's only drawn
// on a layer that can't be reached is listed even if no word needs it.
pub fn Report.untypable(self) -> Map<Text, Set<Text>> {
  var needed_by = Map<Text, Set<Text>>()
  for list in @lists {
    for word in list.words {
      :impossible(missing) = word.outcome else continue
      for character in missing { needed_by.get_or_insert(character, Set()).add(word.text) }
    }
  }

  for text, reach in @characters.reach {
    if reach is :unreachable and not needed_by.has(text) { needed_by[text] = Set() }
  }

  needed_by
}
