import ./drawing

fn taps_for(lines: Str, word: Str) -> List<Int>? {
  keyboard = drawing.read_slashed(lines).keyboard
  shortest_taps(keyboard, Accents.of(keyboard), word)
}

const with_caps_lock = "key [^] opens shift/key [!] opens caps/layer main/[a][^][!]/"
  + "layer shift returns to main/[A][ ][ ]/layer caps/[A][ ][!]/key [!] opens main"

test "shift is used for one capital, and caps lock for several" {
  expect taps_for(with_caps_lock, "aa") == [0, 0]
  expect taps_for(with_caps_lock, "Aa") == [1, 0, 0]
  expect taps_for(with_caps_lock, "AAA") == [2, 0, 0, 0]
  expect taps_for(with_caps_lock, "AAAa") == [2, 0, 0, 0, 2, 0]
}

test "earlier keys win a tie" {
  expect taps_for(with_caps_lock, "A") == [1, 0]
  expect taps_for("layer main/[b][a][a]", "a") == [1]
}

test "a key for several letters is used when it helps, and not when it's a dead end" {
  lines = `key [ch] types "ch"/key [hi] types "hi"/layer main/[c][h][ch][hi]`
  expect taps_for(lines, "chch") == [2, 2]
  expect taps_for(lines, "chi") == [0, 3]
  expect taps_for(lines, "ci") is none
}

test "a word never depends on a command, or on a key's label" {
  lines = `key [ab] types "ab"/key [<] sends backspace/layer main/[ab][<]`
  expect taps_for(lines, each("a", "<", "ab<")) is none
}

test "the empty word takes no taps" { expect taps_for(with_caps_lock, "") == List<Int>() }

test "`changes next` changes just the first code point of the next key's text" {
  lines = `key [^] changes next "oô"/key [oo] types "oo"/layer main/[^][oo]`
  expect taps_for(lines, "ôooo") == [0, 1, 1]
  expect taps_for(lines, each("ôô", "oô", "ô")) is none
}

test "an accent waits through layer keys and `changes last` keys" {
  shifted =
    `key [´] changes next "EÉ"/key [^] opens up/layer main/[´][^]/layer up returns to main/[E][ ]`
  expect taps_for(shifted, "É") == [0, 1, 0]
  expect taps_for(in_turn("a´~e"), "ãé") == [0, 0, 0, 0]
}

// A drawing whose keys can only be tapped in this order, round and round.
fn in_turn(labels: Str) -> Text {
  var lines = ""
  for at, label in labels.char_list() {
    lines += "layer l{at} returns to l{(at + 1) % labels.char_count()}/[{label}]/"
    lines += match label {
      '´' => `key [´] changes next "aá eé"/`
      '^' => `key [^] changes next "aâ"/`
      '~' => `key [~] changes last "aã"/`
      else => ""
    }
  }

  lines
}

test "the wait ends at a letter that begins no pair, or at another accent" {
  expect taps_for(in_turn("´xe"), "xe") == [0, 0, 0]
  expect taps_for(in_turn("´xe"), "xé") is none
  expect taps_for(in_turn("´^a"), "â") == [0, 0, 0]
  expect taps_for(in_turn("´^e"), "e") == [0, 0, 0]
  expect taps_for(in_turn("´^e"), "é") is none
}

test "a word can't end with an accent waiting" { expect taps_for(in_turn("a´~"), "ã") is none }

test "`changes last` leaves the text alone if there's none, or no pair for its last letter" {
  expect taps_for(in_turn("~a"), "a") == [0, 0]
  expect taps_for(in_turn("ax~e"), "axe") == [0, 0, 0, 0]
  expect taps_for(in_turn("ax~e"), "ãx") is none
}

test "`changes last` works on a letter that has already been changed" {
  kana = `key [゛] changes last "はば ばぱ ぱは"/layer main/[は][゛]`
  expect taps_for(kana, "ぱばは") == [0, 1, 1, 0, 1, 0]
  tones = `key [^] changes next "aâ"/key [´] changes last "âấ"/layer main/[a][^][´]`
  expect taps_for(tones, "ấ") == [1, 0, 2]
}

test "earlier keys win a tie between the two kinds of accent" {
  keys = `key [>] changes next "eé"/key [<] changes last "eé"/layer main`
  expect taps_for("{keys}/[>][e][<]", "é") == [0, 1]
  expect taps_for("{keys}/[<][e][>]", "é") == [1, 0]
}
