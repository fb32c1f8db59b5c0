import ./drawing

// The drawing's lines are separated by slashes.
fn taps_for(lines: Str, word: Str) -> List<Int>? {
  shortest_taps(drawing.read(lines.replace("/", "\n")).keyboard, word)
}

const with_caps_lock = "key [^] opens shift/key [!] opens caps/layer main/[a][^][!]/"
  + "layer shift returns to main/[A][ ][ ]/layer caps/[A][ ][!]/key [!] opens main"

test "shift is used for one capital, and caps lock for several" {
  expect taps_for(with_caps_lock, "aa") == [0, 0]
  expect taps_for(with_caps_lock, "Aa") == [1, 0, 0]
  expect taps_for(with_caps_lock, "AAA") == [2, 0, 0, 0]
  expect taps_for(with_caps_lock, "AAAa") == [2, 0, 0, 0, 2, 0]
}

test "earlier keys win a tie" {
  expect taps_for(with_caps_lock, "A") == [1, 0]
  expect taps_for("layer main/[b][a][a]", "a") == [1]
}

test "a key for several letters is used when it helps, and not when it's a dead end" {
  lines = `key [ch] types "ch"/key [hi] types "hi"/layer main/[c][h][ch][hi]`
  expect taps_for(lines, "chch") == [2, 2]
  expect taps_for(lines, "chi") == [0, 3]
  expect taps_for(lines, "ci") is none
}

test "a word never depends on a command, or on a key's label" {
  lines = `key [ab] types "ab"/key [<] sends backspace/layer main/[ab][<]`
  expect taps_for(lines, each("a", "<", "ab<")) is none
}

test "the empty word takes no taps" { expect taps_for(with_caps_lock, "") == List<Int>() }
