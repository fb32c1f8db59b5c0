// Writes a drawing or a list in other ways that mustn't change what it means. Its lists of
// characters come from README.md and NOTES.md, and not from the program.
import random { Rng }
import ./model { Sketch }
import ./random_keyboards { columns_of, draw }

const line_endings: List<Text> = ["\n", "\r\n", "\r", "\u{2028}", "\u{2029}"]

pub const direction_marks =
  "\u{61c}\u{200e}\u{200f}\u{202a}\u{202b}\u{202c}\u{202d}\u{202e}\u{2066}\u{2067}\u{2068}\u{2069}"

// Every kind that's trimmed from a word, apart from control characters and line endings.
pub const spaces = " \u{a0}\u{1680}\u{2000}\u{2001}\u{2002}\u{2003}\u{2004}\u{2005}\u{2006}\u{2007}\u{2008}\u{2009}\u{200a}\u{202f}\u{205f}\u{3000}"

// These count as spaces too, in a `key` or `layer` line, outside its label and its quotes.
pub const zero_width_spaces = "\u{200b}\u{2060}\u{feff}"
pub const line_spaces: Text = spaces + zero_width_spaces

// The same lines, as if they were joined from files that different programs had saved.
pub fn saved_another_way(text: Str, seed: u64) -> Text {
  var rng = random.new(seed), saved = ""
  for line in text.lines() {
    marks = if rng.chance(0.7) { 0 } else { rng.between(1, 2) }

    // The space keeps an empty line's LF from pairing up with a CR before it.
    saved += "{"\u{feff}".repeat(marks)}{line} {line_endings[rng.below(line_endings.size)]}"
  }

  saved
}

// The same lines, with direction marks anywhere in them.
pub fn with_direction_marks(text: Str, seed: u64) -> Text {
  kinds = direction_marks.char_list()
  var rng = random.new(seed), marked = ""
  for c in text.chars {
    is_in_line_ending = c == '\n' and marked.ends_with("\r")
    while not is_in_line_ending and rng.chance(0.3) {
      marked.push_char(kinds[rng.below(kinds.size)])
    }

    marked.push_char(c)
  }

  marked
}

// The same drawing, with any spaces before, between and after the words of `key` and `layer` lines.
pub fn spaced_another_way(text: Str, seed: u64) -> Text {
  var rng = random.new(seed), spaced = ""
  for line in text.lines() {
    if line.starts_with("key") or line.starts_with("layer") {
      var is_in_quotes = false

      // A NUL stands in for the space in a label or a text, which has to stay as it is.
      for word in line.replace("[a b]", "[a\0b]").replace(`" "`, "\"\0\"").words() {
        spaced += random_spaces(edit rng, if is_in_quotes { spaces } else { line_spaces })
        spaced += word.replace("\0", " ")
        if word.count(`"`) == 1 { is_in_quotes = not is_in_quotes }
      }

      spaced += "{random_spaces(edit rng, line_spaces)}\n"
    } else {
      spaced += "{line}\n"
    }
  }

  spaced
}

fn random_spaces(edit rng: Rng, allowed: Str) -> Text {
  kinds = allowed.char_list()
  List.filled_by(rng.between(1, 2), _ => "{kinds[rng.below(kinds.size)]}").join("")
}

// The same drawing, with left-to-right marks anywhere outside the keys of its rows.
pub fn drawn_with_marks(sketch: Sketch, seed: u64) -> Text {
  var rng = random.new(seed), marked = "", row = -1
  for line in draw(sketch).lines() {
    row = if line.trim().starts_with("[") { row + 1 } else { -1 }
    var column = 0
    for c in "{line}\n".char_list() {
      is_in_key = sketch.spots.any(spot => spot.row == row and spot.left < column < spot.right)
      if row >= 0 and not is_in_key { marked += "\u{200e}".repeat(rng.below(3)) }
      marked.push_char(c)
      column += columns_of(c)
    }
  }

  marked
}
