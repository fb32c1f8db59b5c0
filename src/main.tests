// These tests run the real main on a simulated machine. Where a report is long, a test shows the
// values that it's about, and then compares all of it with a file in golden/.
import json
import server/scenarios { CommandResult, run_command, start_command }
import ./json_report { Document, KeyEntry, WordEntry }

const golden_reports = embed "golden/"

// Runs the command on a new machine that has just these files.
fn run_with(files: [(Str, [u8])], arguments: Str) -> CommandResult {
  var run = CommandResult {}
  scenarios.run(main, autostart: false, files: files, () => { run = run_command(arguments) })
  run
}

// Runs the command on a drawing in keys.txt, and any list in words.txt.
fn run_on(drawn: [u8], options: Str, words: Str? = none) -> CommandResult {
  list = words else return run_with([("keys.txt", drawn)], "keys.txt {options}")
  run_with([("keys.txt", drawn), ("words.txt", list)], "keys.txt words.txt {options}")
}

fn refusal(message: Str) -> CommandResult {
  CommandResult { exit_code: 2, stderr: "keydraw: {message}\n" }
}

// The run that prints just this report. JSON is printed on one line, but is stored on many.
fn golden(name: Str, exit_code: Int = 0) -> CommandResult {
  file = golden_reports.first_where(each => each.0 == name) else panic("there's no such report")
  stored = file.1.utf8_lossy()
  if not name.ends_with(".json") { return CommandResult { exit_code, stdout: stored } }
  CommandResult { exit_code, stdout: stored.lines().map(line => line.trim()).join("") + "\n" }
}

fn document_of(run: CommandResult) -> Document { json.decode<Document>(run.stdout) }

fn word_in(run: CommandResult, word: Str) -> WordEntry {
  document_of(run).lists[0].words.first_where(entry => entry.word == word)
    else panic("the list has no such word")
}

fn key_in(run: CommandResult, label: Str, layer: Size = 0) -> KeyEntry {
  document_of(run).layers[layer].keys.first_where(key => key.label == label)
    else panic("the layer has no such key")
}

// Each region's x and width.
fn spans_in(run: CommandResult) -> List<(Int, Int)> {
  document_of(run).regions.map(region => (region.x, region.width))
}

// The rest of each line of a text report that has this in its first column.
fn said_of(run: CommandResult, subject: Str) -> List<Text> {
  run.stdout.lines()
    .filter_map(line => line.trim().strip_prefix("{subject}  "))
    .map(rest => copy rest.trim())
}

// ## The layout and its layers

const small_drawing = """
  key [^] opens shift
  key [sp] types " "
  key [<] sends backspace
  layer main
  [a ][b ][< ]
   [^][ sp  ]
  layer shift returns to main
  [A ][  ][< ]
   [^][ sp  ]
  """

const small_layout = """
  Touch regions in 120x40 pixels
  key   x   y  width  height  main  shift
    0   0   0     40      20  [a]   [A]
    1  40   0     40      20  [b]   []
    2  80   0     40      20  [<]   [<]
    3  10  20     30      20  [^]   [^]
    4  40  20     70      20  [sp]  [sp]

  Layer main
    [<] sends backspace
    [^] opens shift
    [sp] types " "
  Layer shift returns to main
    [<] sends backspace
    [^] opens shift
    [sp] types " "

  Characters
    "a"  [a]
    "b"  [b]
    " "  [sp]
    "A"  [^][A]

  """

test "the layout is printed" with scenarios {
  expect run_on(small_drawing, "--size 120x40") == CommandResult { stdout: small_layout }
}

test "--json writes the same report for a program" with scenarios {
  drawn = """
    key [^] opens up
    key [<] sends undo
    layer main
    [a][^][<]
    layer up returns to main
    ["][ ][<]
    layer lost returns to main
    [z][ ][ ]
    """
  run = run_on(drawn, "-s 90x10 --json", words: "a\"\n\nab\n")
  expect word_in(run, "a\"").taps == [0, 1, 0]
  expect word_in(run, "ab").missing == ["b"]
  expect run == golden("three_layers.json", exit_code: 1)
}

test "caps lock is used where it takes fewer taps than shift" with scenarios {
  drawn = """
    key [^] opens shift
    key [!] opens caps
    layer main
        [ a ][ n ][ [ ]
    # The second row.

          [ ^ ] [ ! ]
    layer shift returns to main
        [ A ][ N ][ ] ]
          [   ] [   ]
    layer caps
        [ A ][ N ][   ]
          [   ] [ ! ]
    key [!] opens main
    """
  run = run_on(drawn, "--size 100x45", words: "Ann\nANNA\nNANa\nANa\n[a]\n")
  expect said_of(run, "NANa") == ["[!][N][A][N][!][a]"]
  expect said_of(run, "ANa") == ["[^][A][^][N][a]"]
  expect run == golden("caps_lock.txt")
}

const layers_in_turn = """
  layer first returns to rest
  [A]
  layer rest returns to first
  [a]
  layer spare returns to first
  [Ω]
  """

test "keys that can't be reached, or not in a word's order, are explained" with scenarios {
  ending = """
    Characters
      "A"  [A]
      "a"  only after typing something else
      "Ω"  only on a layer that can't be reached

    Words in words.txt
      Aa                [A][a]
      aA                can't be typed: its keys can't be tapped in that order

    Characters that can't be typed
      "Ω"  U+03A9  needed by 0 words

    1 of 2 words can be typed.

    """
  run = run_on(layers_in_turn, "-s 9x9", words: "Aa\naA")
  expect run.exit_code == 1 and run.stdout.ends_with(ending)
}

test "an unreachable character that no word needs leaves the exit code at 0" with scenarios {
  run = run_on(layers_in_turn, "--size 30x10")
  expect said_of(run, `"Ω"`)
    == ["only on a layer that can't be reached", "U+03A9  needed by 0 words"]
  expect run == golden("layers_in_turn.txt", exit_code: 0)
}

test "a layer key's label can be told to type, and an accent key's needn't be" with scenarios {
  drawn = """
    layer main
    [a][^][1]
    key [1] opens numbers
    key [^] changes next "aâ"
    layer numbers returns to main
    [2][^][1]
    key [1] types "1"
    """
  run = run_on(drawn, "--size 300x100 --json", words: "â1\n2^\n")
  expect key_in(run, "1", layer: 1).types == "1"
  expect key_in(run, "^", layer: 1).types == "^"
  expect run == golden("label_told_to_type.json")
}

// ## Lists, and what they lack

test "each word's taps are printed" with scenarios {
  words = """
    Words in one
      Ab                [^][A][b]
      a b               [a][sp][b]

    Words in empty

    2 of 2 words can be typed.

    """
  run = run_with(
    [("keys", small_drawing), ("one", "\u{feff}Ab\r\n\r\n \ta b\u{a0}"), ("empty", "")],
    "keys one empty -s 120x40",
  )
  expect run == CommandResult { stdout: "{small_layout}\n{words}" }
}

test "a list from an older Mac, or two that were joined, has the same words" with scenarios {
  contents = each("ab\rba\r", "\u{feff}ab\r\n\u{feff}ba\r\n", "ab\u{2028}ba")
  words = """
    Words in words.txt
      ab                [a][b]
      ba                [b][a]

    2 of 2 words can be typed.

    """
  expect run_on(small_drawing, "-s 120x40", words: contents)
    == CommandResult { stdout: "{small_layout}\n{words}" }
}

test "words and characters that can't be typed are listed, and the exit code is 1" with scenarios {
  words = """
    Words in one
      Bébé              can't be typed: no key for "B", "é"
      a                 [a]

    Words in two
      Bébé              can't be typed: no key for "B", "é"
      B\u{fffd}a               can't be typed: no key for "B", "\u{fffd}"

    Characters that can't be typed
      "B"  U+0042  needed by 2 words
      "é"  U+00E9  needed by 1 word
      "\u{fffd}"  U+001B  needed by 1 word

    1 of 4 words can be typed.

    """
  run = run_with(
    [("keys", small_drawing), ("one", "Bébé\na\n"), ("two", "Be\u{301}be\u{301}\nB\u{1b}a\n")],
    "keys one two -s 120x40",
  )
  expect run == CommandResult { exit_code: 1, stdout: "{small_layout}\n{words}" }
}

test "a word that's on two lists is counted once for each character it lacks" with scenarios {
  drawn = """
    key [sp] types " "
    layer main
    [a][b]['][sp]
    """
  run = run_with(
    [
      ("keys.txt", drawn),
      ("one.txt", "\u{feff}ab\r\n\r\n a b \r\nb’a\r\n"),
      ("empty.txt", ""),
      ("two.txt", "b’a\r\u{200f}\u{feff}b'a\rBa’\rab"),
    ],
    "keys.txt one.txt empty.txt two.txt --size 130x20",
  )
  expect said_of(run, `"’"`) == ["U+2019  needed by 2 words"]
  expect run == golden("three_lists.txt", exit_code: 1)
}

test "a missing vowel sign is named, and not each syllable that needs it" with scenarios {
  ending = """
    Words in words.txt
      फूल                can't be typed: no key for "\u{0942}"
      तू                 can't be typed: no key for "\u{0942}"
      क्ष                can't be typed: no key for "ष"
      कल                [क][ल]
      दूध                can't be typed: no key for "द", "\u{0942}", "ध"

    Characters that can't be typed
      "\u{0942}"  U+0942  needed by 3 words
      "ष"  U+0937  needed by 1 word
      "द"  U+0926  needed by 1 word
      "ध"  U+0927  needed by 1 word

    1 of 5 words can be typed.

    """
  drawn = "key [halant] types \"\u{094d}\"\nlayer main\n[क][फ][ल][त]\n[  halant  ]"
  run = run_on(drawn, "-s 300x100", words: "फूल\nतू\nक्ष\nकल\nदूध\n")
  expect run.exit_code == 1 and run.stdout.ends_with(ending)
}

test "an unreachable text is listed whole, and a word needs just its missing part" with scenarios {
  drawn = "key [abc] opens main\nlayer main\n[ą][ s ]\nlayer spare\n[ą\u{301}][abc]"
  run = run_on(drawn, "-s 300x100 --json", words: "są\u{301}\nsą\n")
  expect document_of(run).untypable.map(entry => copy entry.text) == ["\u{301}", "ą\u{301}"]
  expect word_in(run, "są\u{301}").missing == ["\u{301}"]
  expect run == golden("unreachable_text.json", exit_code: 1)
}

// ## Accent keys

test "both reports give an accent key's pairs in their written order" with scenarios {
  kind = each("next", "last")
  drawn = "key [´] changes {kind} \" eé  EÉ\u{a0}aá\"\nlayer main\n[´]"
  expect run_on(drawn, "-s 9x9").stdout.contains("Layer main\n  [´] changes {kind} \"eé EÉ aá\"\n")
  expect run_on(drawn, "-s 9x9 --json").stdout
    .contains(`{"label":"´","changes_` + kind + `":{"e":"é","E":"É","a":"á"},"next_layer":0}`)
}

test "an accent is tapped before shift, and a result with no letter is untypable" with scenarios {
  drawn = """
    key [´] changes next "eé  EÉ aá"
    key [up] opens shift
    layer main
    [ e ][ t ][ ´ ][ up ]
    layer shift returns to main
    [ E ][ T ][ ´ ][ up ]
    """
  run = run_on(drawn, "--size 210x40", words: "Été\nté\nTe\ntè\n")
  expect said_of(run, `"É"`) == ["[´][up][E]"]
  expect said_of(run, `"á"`) == ["can't be made by itself", "U+00E1  needed by 0 words"]
  expect run == golden("accent_before_shift.txt", exit_code: 1)
}

test "`changes last` can be tapped again and again" with scenarios {
  drawn = """
    layer main
    [ は ][ ゛ ][ ん ]
    key [゛] changes last "はば ばぱ ぱは"
    """
  run = run_on(drawn, "--size 180x40 --json", words: "ぱん\nばば\nはは\n")
  expect word_in(run, "ぱん").taps == [0, 1, 1, 2]
  expect run == golden("changes_last_again.json")
}

test "both kinds of accent combine, and a changed \"qu\" provides no letter alone" with scenarios {
  drawn = """
    key [qu] types "qu"
    key [^] changes next "aâ"
    key [´] changes last "aá âấ uú"
    layer main
    [ a ][ m ][ qu ][ ^ ][ ´ ]
    """
  run = run_on(drawn, "--size 260x40 --json", words: "ấm\nquá\nqú\nmú\nmâm\n")
  expect word_in(run, "ấm").taps == [3, 0, 4, 1]
  expect word_in(run, "qú").taps == [2, 4]
  expect word_in(run, "mú").missing == ["ú"]
  expect run == golden("both_accents.json", exit_code: 1)
}

test "an accent key leads to the layer that typing would" with scenarios {
  drawn = """
    layer main returns to second
    [ a ][ ´ ]
    key [´] changes next "aá EÉ"
    layer second returns to main
    [ E ][   ]
    layer lost returns to main
    [ á ][ ` ]
    key [`] changes last "aà"
    """
  run = run_on(drawn, "--size 100x40", words: "áE\naÉ\nà\n")
  expect said_of(run, `"É"`) == ["[´][E]"]
  expect said_of(run, `"á"`) == ["can't be made by itself"]
  expect run == golden("accent_changes_layer.txt", exit_code: 1)
}

test "a tap that changes nothing can be needed, and no word ends with an accent waiting"
    with scenarios {
  drawn = """
    key [^] changes next "oô"
    key [´] changes last "aá"
    key [oo] types "oo"
    layer main returns to letters
    [ a ][ ^  ]
    layer letters returns to tones
    [ ^ ][ oo ]
    layer tones returns to main
    [ ´ ][    ]
    """
  run = run_on(drawn, "--size 110x40 --json", words: "á\náa\nôo\nôô\n")
  expect word_in(run, "áa").taps == [0, 0, 0, 0]  // [a][^][´][a]
  expect word_in(run, "á").taps is none
  expect run == golden("tap_that_changes_nothing.json", exit_code: 1)
}

test "accent keys compete with keys that type the same letter" with scenarios {
  drawn = """
    key [´] changes next "eé oó"
    key [more] opens more
    key [~] changes last "nñ éê"
    layer main
    [ e ][ more ][ ´ ][ o ][ n ]
    layer more returns to main
    [ é ][ ~    ][   ][   ][ ê ]
    """
  run = run_on(drawn, "--size 280x40", words: "é\nóe\nño\nêé\n")
  expect said_of(run, `"é"`) == ["[more][é]"]
  expect said_of(run, `"ó"`) == ["[´][o]"]
  expect run == golden("accents_compete.txt")
}

test "a text with no taps is explained by whether it's an accent's result" with scenarios {
  drawn = """
    key [´] changes last "aá eé oó uú"
    key [q] types "qu"
    key [Q] types "qú"
    layer first returns to second
    [A][ ][ ][ ][ ]
    layer second returns to first
    [a][e][é][q][´]
    layer lost returns to first
    [Q][ó][ ][ ][ ]
    """
  ending = """
      "é"  only after typing something else
      "qu"  only after typing something else
      "qú"  only after typing something else
      "ó"  can't be made by itself
      "á"  can't be made by itself
      "ú"  can't be made by itself

    Characters that can't be typed
      "ó"  U+00F3  needed by 0 words
      "ú"  U+00FA  needed by 0 words

    """
  run = run_on(drawn, "-s 50x9")
  expect run.exit_code == 0 and run.stdout.ends_with(ending)
}

test "a drawing with a bad pair is refused at that line" with scenarios {
  expect run_on("layer main\n[ e ][ ´ ]\nkey [´] changes next \"eé aá eè\"\n", "-s 100x40")
    == refusal(`keys.txt:3: "e" begins two pairs`)
  expect run_on("key [´] changes last \"eé ąą\u{301}\"\nlayer main\n[ e ][ ´ ]\n", "-s 100x40")
    == refusal("keys.txt:1: \"ąą\u{301}\" isn't two code points, a letter and its result")
}

// ## Combining and invisible characters

test "a pair of combining marks keeps its written order" with scenarios {
  drawn = """
    key [N] changes last "\u{64e}\u{64b} \u{64b}\u{64e} á\u{323}"
    key [Q] changes next "\u{5b8}\u{5b7} ee\u{301}"
    layer main
    [ \u{628} ][  \u{64e} ][ N ][ Q ][  \u{5b8} ][ e ]
    """
  run = run_on(drawn, "--size 600x100 --json", words: "\u{628}\u{64b}\n\u{628}\u{64e}\né\n")
  expect key_in(run, "N").changes_last?.get("\u{64e}") == "\u{64b}"
  expect key_in(run, "Q").changes_next?.get("\u{5b8}") == "\u{5b7}"
  expect run == golden("combining_pairs.json")
}

test "a letter that NFC splits doesn't pass for a pair" with scenarios {
  drawn = "key [N] changes last \"\u{95b}\"\nlayer main\n[ ज ][ N ][ a ]\n"
  expect run_on(drawn, "--size 300x100", words: "a\n")
    == refusal("keys.txt:1: \"ज\u{93c}\" isn't two code points, a letter and its result")
}

test "a vowel sign that's drawn on a dotted circle types just the sign" with scenarios {
  drawn = """
    layer main
    [ फ ][ ◌\u{942} ][ ल ][ ◌ ]
    """
  run = run_on(drawn, "--size 400x100", words: "फ\u{942}ल\n")
  expect said_of(run, "\"\u{942}\"") == ["[◌\u{942}]"]
  expect run == golden("dotted_circle.txt")
}

test "a list's direction marks are dropped, and a joiner stays" with scenarios {
  drawn = """
    layer main
    [\u{628}][\u{627}][é]
    """
  words = """
    \u{200f}\u{628}\u{627}\u{628}
    \u{200f}
    \u{202b} \u{628}\u{61c}\u{627} \u{202c}
    e\u{200e}\u{301}
    \u{628}\u{200c}\u{627}
    """
  run = run_on(drawn, "--size 300x100 --json", words)
  expect word_in(run, "\u{628}\u{627}").taps == [0, 1]
  expect word_in(run, "\u{628}\u{200c}\u{627}").missing == ["\u{200c}"]
  expect run == golden("direction_marks.json", exit_code: 1)
}

test "an unclosed key is refused for that, and not for the marks after it" with scenarios {
  expect run_on("layer main\n\u{200e}[ש]\u{200e}[ל\u{200e} \u{200e}[ו]\n", "--size 90x20")
    == refusal("keys.txt:2:4: this key has no closing ]")
}

test "a remark after a zero-width space is refused" with scenarios {
  message = "keys.txt:1: expected `key [LABEL]`, and then `types \"TEXT\"`, "
    + "`changes next \"PAIRS\"`, `changes last \"PAIRS\"`, `opens LAYER` or `sends COMMAND`"
  drawn = "key [c] types \".com\"\u{200b} # was \".org\"\nlayer main\n[a][c]\n"
  expect run_on(drawn, "--size 300x100", words: "a\n") == refusal(message)
}

test "a zero-width space is a space outside a key's quotes, and is typed inside them"
    with scenarios {
  drawn = """
    key [e] sends enter\u{200b}
    key [z]\u{2060}types "\u{200b}"\u{feff}
    layer main\u{2060}
    [a][e][z]
    """
  run = run_on(drawn, "--size 300x100 --json", words: "a\n")
  expect key_in(run, "e").sends == "enter"
  expect key_in(run, "z").types == "\u{200b}"
  expect run == golden("zero_width_spaces.json")
}

// ## Widening narrow keys

const comma_drawing = "layer main\n[  a  ]   [,]   [  b  ]\n"

test "--min-width widens a narrow key in the text report" with scenarios {
  run = run_on(comma_drawing, "--size 230x60 --min-width 45", words: "a,b\nba\n")
  expect said_of(run, "1") == ["93  0     45      60  [,]"]
  expect run == golden("widened_comma.txt")
}

test "--min-width widens a narrow key in the JSON" with scenarios {
  run = run_on(comma_drawing, "--size 230x60 --min-width 70 --json", words: "a,b\n")
  expect spans_in(run) == [(0, 70), (80, 70), (160, 70)]
  expect run == golden("widened_comma.json")
}

test "keys that are just wide enough stay as they are" with scenarios {
  drawn = """
    layer main
    [a][  b  ][c]
    """
  run = run_on(drawn, "--size 130x50 --min-width 30 --json", words: "cab\n")
  expect spans_in(run) == [(0, 30), (30, 70), (100, 30)]
  expect run == golden("wide_enough.json")
}

test "every kind of key is widened, and the layers share the regions" with scenarios {
  drawn = """
    key [⇧] opens shift
    key [del] sends backspace
    key [´] changes next "eé EÉ"
    layer main
    [  e  ][  t  ][  l  ][ del ]
      [⇧]   [´]   [ ]   [']
    layer shift returns to main
    [  E  ][  T  ][  L  ][ del ]
      [⇧]   [´]   [!]   [-]
    """
  run = run_on(drawn, "--size 280x101 --min-width 44", words: "L'été\nÉté!\nlit\n")
  expect said_of(run, "4") == ["13  50     44      51  [⇧]    [⇧]"]
  expect said_of(run, "5") == ["73  50     44      51  [´]    [´]"]
  expect said_of(run, "6") == ["133  50     44      51  []     [!]"]
  expect run == golden("widened_kinds.txt", exit_code: 1)
}

test "rounding may leave only one of two like keys too narrow" with scenarios {
  drawn = """
    layer main
    [   a   ][   b   ]
      [c]     [d]
    """
  run = run_on(drawn, "--size 100x40 --min-width 17 --json", words: "cd\n")
  expect spans_in(run_on(drawn, "--size 100x40 --json"))[2..] == [(11, 16), (55, 17)]
  expect spans_in(run)[2..] == [(11, 17), (55, 17)]
  expect run == golden("widened_after_rounding.json")
}

test "an accent key is widened under the keys of another row" with scenarios {
  drawn = """
    key [゛] changes last "かが きぎ"
    layer main
    [  か  ][  き  ]
          [゛]
    """
  run = run_on(drawn, "--size 160x90 --min-width 75 --json", words: "かぎ\n")
  expect spans_in(run) == [(0, 80), (80, 80), (43, 75)]
  expect run == golden("widened_accent.json")
}

test "a minimum width has to be a whole number above zero" with scenarios {
  value =
    each(" 0", " -5", " +45", " 4.5", " 4_5", " 0x2d", " 45px", " 9223372036854775808", "=", "")
  run = run_on(comma_drawing, "--size 230x60 --min-width{value}")
  expect run.exit_code == 2 and run.stdout == "" and run.stderr.lines()[0].contains("--min-width")
}

test "a size that's too small is refused before any key is widened" with scenarios {
  min_width = each(1, 45)
  expect run_on(comma_drawing, "--size 5x60 --min-width {min_width}")
    == refusal("5x60 is too small: [,] would get no pixels")
}

test "a minimum width is refused if a key has no room for it" with scenarios {
  format = each("", " --json")
  expect run_on(small_drawing, "-s 120x40 --min-width 31{format}")
    == refusal("--min-width 31 is too wide for 120x40: key 3 [^] would overlap key 4 [sp]")
  expect run_on(comma_drawing, "-s 230x60 --min-width 71{format}", words: "")
    == refusal("--min-width 71 is too wide for 230x60: key 2 [b] would go outside the keyboard")
}

test "a minimum width is refused if two keys would grow into the same pixel" with scenarios {
  expect run_on("layer main\n[     a     ]\n   [b] [c]\n", "--size 130x40 --min-width 41")
    == refusal("--min-width 41 is too wide for 130x40: key 1 [b] would overlap key 2 [c]")
}

test "a margin gives the key beside it no room to grow" with scenarios {
  expect run_on("layer main\n     [a]         [  b  ]\n", "--size 190x60 --min-width 40 --json")
    == refusal("--min-width 40 is too wide for 190x60: key 0 [a] would go outside the keyboard")
}

// ## Other refusals

test "a drawing that can't be used is refused, and nothing is printed" with scenarios {
  expect run_on("key [^] opens up\nlayer main\n[a][^]\nlayer up\n[A][^]\n", "-s 9x9")
    == refusal("keys.txt:4: layer up has no way back to layer main")
  expect run_with([("stray", "layer main\n[a] b\n")], "stray -s 9x9")
    == refusal("stray:2:5: only spaces can come between keys")
  expect run_on(concat(["layer main\n[", [u8(0xe9)], "]"]), "-s 9x9")
    == refusal("keys.txt: it isn't UTF-8 text")
  expect run_with([], "missing -s 9x9") == refusal("missing: no such file or folder")
  expect run_on(small_drawing, "-s 2x9") == refusal("2x9 is too small: [a] would get no pixels")
}

test "layers that only open each other are refused together" with scenarios {
  drawn = """
    key [1] opens numbers
    key [+] opens symbols
    layer main
    [a][1]
    layer numbers
    [2][+]
    layer symbols
    [%][1]
    """
  expect run_on(drawn, "--size 60x20")
    == refusal("keys.txt:5: layers numbers, symbols have no way back to layer main")
}

test "a key that's a column out of line is refused at that key" with scenarios {
  drawn = """
    key [^] opens shift
    layer main
    [a][b]
     [^]
    layer shift returns to main
    [A][B]
      [^]
    """
  expect run_on(drawn, "--size 60x20")
    == refusal("keys.txt:7:3: [^] doesn't line up with a key of layer main")
}

test "a shift key that's only defined for another layer is refused" with scenarios {
  drawn = "layer main\n[a][⇧]\nkey [⇧] opens shift\nlayer shift returns to main\n[A][⇧]\n"
  expect run_on(drawn, "--size 300x100", words: "a\n") == refusal(
    "keys.txt:5:4: [⇧] needs a `key` line, since line 3 only defines it for another layer"
  )
}

test "a list that can't be read isn't skipped" with scenarios {
  expect run_on(small_drawing, "missing -s 120x40") == refusal("missing: no such file or folder")
}

test "a size has to be two whole numbers above zero" with scenarios {
  size =
    each("0x9", "9x0", "9", "9x", "x9", "9x-9", "+9x9", "9x9x9", "1.5x9", "9223372036854775808x9")
  run = run_on(small_drawing, "--size {size}")
  expect run.exit_code == 2 and run.stdout == "" and run.stderr.contains("such as 1024x320")
}

test "lost output isn't taken for success" with scenarios {
  scenarios.run(main, autostart: false, files: [("keys.txt", small_drawing)], () => {
    process = start_command("keys.txt -s 120x40")
    process.close_output()
    expect process.wait_for_exit(1m) == 3
  })
}

// ## The examples

const school_drawing: Str = embed "../examples/school.txt"
const class_list: Str = embed "../examples/class-4.txt"

const readme: Str = embed "../README.md"
const readme_drawing: Str = embed "../examples/small.txt"
const readme_list: Str = embed "../examples/words.txt"

// README.md has a block of code with just this text.
fn readme_shows(text: Str) -> Bool {
  block = text.lines().map(line => "    {line}\n").join("").replace("    \n", "\n")
  readme.contains("\n\n{block}\n")
}

test "the example in README.md runs as it's shown" with scenarios {
  arguments = "examples/small.txt examples/words.txt --size 220x100"
  run = run_with(
    [("examples/small.txt", readme_drawing), ("examples/words.txt", readme_list)],
    arguments,
  )
  expect readme_shows(readme_drawing) and readme_shows(readme_list)
  expect readme_shows("stet build\ntmp/main {arguments}")
  expect run.exit_code == 1 and readme_shows(run.stdout)
}

test "the example keyboard types all but one word of its class's list" with scenarios {
  ending = """
    Words in words.txt
      because           [b][e][c][a][u][s][e]
      Monday            [⇧][M][o][n][d][a][y]
      don't             [d][o][n]['][t]
      ice cream         [i][c][e][space][c][r][e][a][m]
      café              [c][a][f][áé][é]
      garçon            [g][a][r][áé][ç][o][n]
      mañana            [m][a][áé][ñ][a][n][a]
      ¿Qué?             [123][¿][abc][⇧][Q][u][áé][é][123][?]
      1066              [123][1][0][6][6]
      sœur              can't be typed: no key for "œ"

    Characters that can't be typed
      "œ"  U+0153  needed by 1 word

    9 of 10 words can be typed.

    """
  run = run_on(school_drawing, "--size 1000x320", words: class_list)
  expect run.exit_code == 1 and run.stdout.ends_with(ending)
}

test "the example keyboard's accent keys make letters that have no key" with scenarios {
  ending = """
    Words in words.txt
      École             [áé][´][⇧][E][c][o][l][e]
      août              [a][o][áé][^][u][t]
      Ángel             [áé][´][⇧][A][n][g][e][l]

    3 of 3 words can be typed.

    """
  run = run_on(school_drawing, "--size 1000x320", words: "École\naoût\nÁngel")
  expect run.exit_code == 0 and run.stdout.ends_with(ending)
}
