// Everything that the command has to say, whichever format it's written in.
import unicode
import ./accents { Accents }
import ./characters { Characters, has_provider, is_accounted_for, is_missing }
import ./drawing { Drawing }
import ./invisible { after_byte_order_marks, without_direction_marks }
import ./keyboard { Keyboard }
import ./regions { NoRoom, Pixels, Region, ScreenSize, TooSmall }
import ./spelling { are_quickest, can_be_typed, letters_of }
import ./text_file

pub type Outcome =
  | taps(List<Int>)
  // The missing characters. There are none if the keys exist, but can't be tapped in this order.
  | impossible(List<Text>)

pub data Word { text: Text, line: Int, outcome: Outcome }
pub data WordList { name: Text, words: List<Word> }

pub type Report {
  pub readonly size: ScreenSize,
  pub readonly regions: List<Region>,
  pub readonly keyboard: Keyboard,
  accents: Accents,
  pub readonly characters: Characters,
  pub readonly lists: List<WordList> = [],
}
  claim every layer in @keyboard.layers { layer.keys.size == @regions.size }
  // Touch regions stay within the requested size, and never overlap.
  claim every region in @regions { regions.fits(region, @size) }
  claim every j in 0..@regions.size {
    every i in 0..j { regions.are_apart(@regions[i], @regions[j]) }
  }
  claim identical(@accents.layers, @keyboard.layers)
  claim identical(@characters.layers, @keyboard.layers)
  // Every reported tap sequence types exactly its word.
  claim every list in @lists {
    every word in list.words { is_right(@keyboard, word) }
  }

// The word's taps type it, and no others do so sooner. If it has no taps, none would type it, and
// its missing characters are just those that no reachable key provides.
spec fn is_right(keyboard: Keyboard, word: Word) -> Bool {
  match word.outcome {
    :taps(taps) => are_quickest(keyboard.layers, taps, word.text)
    :impossible(missing) => not can_be_typed(keyboard.layers, word.text)
      and (every character in missing {
        is_missing(keyboard.layers, letters_of(word.text), character)
      })
      and every at in 0..letters_of(word.text).size {
        is_accounted_for(keyboard.layers, letters_of(word.text), missing, at)
      }
  }
}

pub fn Report.new(drawing: Drawing, size: ScreenSize, min_width: Pixels = 1) -> Report {
  claim (fails TooSmall { .. }) == (regions.scale(drawing.picture, size) fails)
  claim if succeeds {
    result.size == size
      and result.keyboard == drawing.keyboard
      and result.lists.is_empty()
      and regions.are_widened(result.regions, regions.scale(drawing.picture, size), min_width)
  }

  // A minimum width is only refused if keys would overlap, or one would go outside the size.
  claim if fails NoRoom(clash) {
    regions.would_happen(clash, regions.scale(drawing.picture, size), size, min_width)
  }

  // No key is left too narrow, or loses a pixel that it was drawn with.
  claim if succeeds {
    every at, key in drawing.picture.keys {
      result.regions[at].width >= min_width
        and regions.covers(result.regions[at], regions.stretched(drawing.picture, size, key.slot))
    }
  }

  // Without a minimum width, nothing more is refused, and every key is just where it was drawn.
  claim if min_width == 1 { succeeds == (regions.scale(drawing.picture, size) succeeds) }
  claim if min_width == 1 and succeeds {
    regions.are_as_drawn(result.regions, drawing.picture, size)
  }

  accents = Accents.of(drawing.keyboard)
  Report {
    size,
    regions: regions.widen(regions.scale(drawing.picture, size), size, min_width),
    keyboard: drawing.keyboard,
    characters: Characters.of(drawing.keyboard, accents),
    accents,
  }
}

spec fn word_on(line: Str) -> Text {
  unicode.nfc(unicode.trim(after_byte_order_marks(without_direction_marks(line))))
}

// There's one word for each of the first `count` lines that isn't blank, in the same order.
spec fn are_words_of(words: [Word], lines: [Str], count: Int) -> Bool {
  words.map(word => word.line - 1) == range_list(0, count)
      .filter(at => lines.get(at) is some(line) and not word_on(line).is_empty())
    and every word in words {
      lines.get(word.line - 1) is some(line) and word.text == word_on(line)
    }
}

// A list has a word or a phrase on each line.
pub fn Report.add_list(edit self, name: Str, contents: Str) {
  claim identical(self, Report { ..old self, lists: @lists })
  claim @lists.last() is some(added)
    and @lists == old @lists + [added]
    and added.name == name
    and are_words_of(added.words, text_file.lines(contents), text_file.lines(contents).size)

  var words = List<Word>()
  for index, line in text_file.lines(contents) {
    text = read_word(line)
    if text.is_empty() { continue }
    outcome: Outcome = match spelling.shortest_taps(@keyboard, @accents, text) {
      some(taps) => :taps(taps)
      none => :impossible(@characters.missing_from(text))
    }

    words.push(Word { text, line: index + 1, outcome })
  }

  @lists.push(WordList { name, words })
}

// Direction marks go first, since one can hide a byte order mark from `text_file.lines`, keep a
// space from being trimmed, or come between a letter and its accent.
fn read_word(line: Str) -> Text {
  claim result == word_on(line)

  unmarked = without_direction_marks(line)
  unicode.nfc(unicode.trim(after_byte_order_marks(unmarked)))
}

pub fn Report.word_count(self) -> Int { @lists.sum(list => list.words.size) }

pub fn Report.impossible_count(self) -> Int {
  claim (result > 0) == any list in @lists {
    any word in list.words { not can_be_typed(@keyboard.layers, word.text) }
  }

  @lists.sum(list => list.words.count(word => word.outcome is :impossible(_)))
}

// For each character, the different words that need it.
pub type NeededBy = Map<Text, Set<Text>>

spec fn is_noted(needed_by: NeededBy, character: Text, word: Text) -> Bool {
  needed_by.get(character) is some(words) and words.has(word)
}

spec fn lacks(word: Word, character: Text) -> Bool {
  word.outcome is :impossible(missing) and missing.has(character)
}

// The characters that can't be typed. A key's text or an accent's result that can't be reached is
// listed even if no word needs it.
pub fn Report.untypable(self) -> NeededBy {
  // Nobody is sent to add a key that pupils already have.
  claim every character, _ in result {
    not can_be_typed(@keyboard.layers, character)
      and not has_provider(@keyboard.layers, letters_of(character))
  }

  claim every character: Text {
    result.has(character)
      == (@characters.reach.get(character) is some(:unreachable(_)) or any list in @lists {
        any word in list.words { lacks(word, character) }
      })
  }

  claim every character: Text {
    every text: Text {
      is_noted(result, character, text) == any list in @lists {
        any word in list.words { word.text == text and lacks(word, character) }
      }
    }
  }

  var needed_by = NeededBy()
  for at, list in @lists {
    invariant every character: Text {
      needed_by.has(character) == any i in 0..at {
        any word in @lists[i].words { lacks(word, character) }
      }
    }

    invariant every character: Text {
      every text: Text {
        is_noted(needed_by, character, text) == any i in 0..at {
          any word in @lists[i].words { word.text == text and lacks(word, character) }
        }
      }
    }

    note_missing(edit needed_by, list.words)
  }

  spec from_words = needed_by
  for text, reach in @characters.reach {
    invariant every character: Text {
      needed_by.has(character)
        == (from_words.has(character)
          or (@characters.reach.get(character) is some(:unreachable(_))
            and not _rest.has(character)))
    }

    invariant every character: Text {
      every word: Text {
        is_noted(needed_by, character, word) == is_noted(from_words, character, word)
      }
    }

    if reach is :unreachable(_) and not needed_by.has(text) { needed_by[text] = Set() }
  }

  needed_by
}

fn note_missing(edit needed_by: NeededBy, words: [Word]) {
  claim are_noted(old needed_by, needed_by, words, words.size)

  for index, word in words {
    invariant are_noted(old needed_by, needed_by, words, index)

    :impossible(missing) = word.outcome else continue
    spec before = needed_by
    for at, character in missing {
      invariant every each: Text {
        needed_by.has(each) == (before.has(each) or missing[..at].has(each))
      }

      invariant every each: Text {
        every text: Text {
          is_noted(needed_by, each, text)
            == (is_noted(before, each, text) or (text == word.text and missing[..at].has(each)))
        }
      }

      needed_by.get_or_insert(character, Set()).add(word.text)
    }
  }
}

// `after` is `before` with just what the first `count` words lack added.
spec fn are_noted(before: NeededBy, after: NeededBy, words: [Word], count: Int) -> Bool {
  (every character: Text {
    after.has(character)
      == (before.has(character) or any i in 0..count { lacks(words[i], character) })
  })
    and every character: Text {
      every text: Text {
        is_noted(after, character, text)
          == (is_noted(before, character, text)
            or any i in 0..count { words[i].text == text and lacks(words[i], character) })
      }
    }
}
