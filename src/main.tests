// These tests run the real main on a simulated machine.
import server/scenarios { CommandResult, run_command, start_command, write_file }

const small_drawing = """
  key [^] opens shift
  key [sp] types " "
  key [<] sends backspace
  layer main
  [a ][b ][< ]
   [^][ sp  ]
  layer shift returns to main
  [A ][  ][< ]
   [^][ sp  ]
  """

const small_layout = """
  Touch regions in 120x40 pixels
  key   x   y  width  height  main  shift
    0   0   0     40      20  [a]   [A]
    1  40   0     40      20  [b]   []
    2  80   0     40      20  [<]   [<]
    3  10  20     30      20  [^]   [^]
    4  40  20     70      20  [sp]  [sp]

  Layer main
    [<] sends backspace
    [^] opens shift
    [sp] types " "
  Layer shift returns to main
    [<] sends backspace
    [^] opens shift
    [sp] types " "

  Characters
    "a"  [a]
    "b"  [b]
    " "  [sp]
    "A"  [^][A]

  """

fn with_tool(scene: fn()) {
  scenarios.run(main, autostart: false, files: [("keys", small_drawing)], scene)
}

fn refusal(message: Str) -> CommandResult {
  CommandResult { exit_code: 2, stderr: "keydraw: {message}\n" }
}

test "the layout is printed" with scenarios {
  with_tool(() => {
    expect run_command("keys --size 120x40") == CommandResult { stdout: small_layout }
  })
}

test "each word's taps are printed" with scenarios {
  words = """
    Words in one
      Ab                [^][A][b]
      a b               [a][sp][b]

    Words in empty

    2 of 2 words can be typed.

    """
  with_tool(() => {
    write_file("one", "\u{feff}Ab\r\n\r\n \ta b\u{a0}")
    write_file("empty", "")
    expect run_command("keys one empty -s 120x40")
      == CommandResult { stdout: "{small_layout}\n{words}" }
  })
}

test "a list from an older Mac, or two that were joined, has the same words" with scenarios {
  contents = each("ab\rba\r", "\u{feff}ab\r\n\u{feff}ba\r\n", "ab\u{2028}ba")
  words = """
    Words in one
      ab                [a][b]
      ba                [b][a]

    2 of 2 words can be typed.

    """
  with_tool(() => {
    write_file("one", contents)
    expect run_command("keys one -s 120x40") == CommandResult { stdout: "{small_layout}\n{words}" }
  })
}

test "words and characters that can't be typed are listed, and the exit code is 1" with scenarios {
  words = """
    Words in one
      Bébé              can't be typed: no key for "B", "é"
      a                 [a]

    Words in two
      Bébé              can't be typed: no key for "B", "é"
      B\u{fffd}a               can't be typed: no key for "B", "\u{fffd}"

    Characters that can't be typed
      "B"  U+0042  needed by 2 words
      "é"  U+00E9  needed by 1 word
      "\u{fffd}"  U+001B  needed by 1 word

    1 of 4 words can be typed.

    """
  with_tool(() => {
    write_file("one", "Bébé\na\n")
    write_file("two", "Be\u{301}be\u{301}\nB\u{1b}a\n")
    expect run_command("keys one two -s 120x40")
      == CommandResult { exit_code: 1, stdout: "{small_layout}\n{words}" }
  })
}

test "a missing vowel sign is named, and not each syllable that needs it" with scenarios {
  ending = """
    Words in words
      फूल                can't be typed: no key for "\u{0942}"
      तू                 can't be typed: no key for "\u{0942}"
      क्ष                can't be typed: no key for "ष"
      कल                [क][ल]
      दूध                can't be typed: no key for "द", "\u{0942}", "ध"

    Characters that can't be typed
      "\u{0942}"  U+0942  needed by 3 words
      "ष"  U+0937  needed by 1 word
      "द"  U+0926  needed by 1 word
      "ध"  U+0927  needed by 1 word

    1 of 5 words can be typed.

    """
  with_tool(() => {
    write_file("hindi", "key [halant] types \"\u{094d}\"\nlayer main\n[क][फ][ल][त]\n[  halant  ]")
    write_file("words", "फूल\nतू\nक्ष\nकल\nदूध\n")
    run = run_command("hindi words -s 300x100")
    expect run.exit_code == 1 and run.stdout.ends_with(ending)
  })
}

test "an unreachable text is listed whole, and a word needs just its missing part" with scenarios {
  ending = `"untypable":[{"text":"´","needed_by":["są´"]},{"text":"ą´","needed_by":[]}]}` + "\n"
  with_tool(() => {
    write_file("spare", "key [abc] opens main\nlayer main\n[ą][ s ]\nlayer spare\n[ą\u{301}][abc]")
    write_file("words", "są\u{301}\nsą\n")
    run = run_command("spare words -s 300x100 --json")
    expect run.exit_code == 1 and run.stdout.ends_with(ending.replace("´", "\u{301}"))
  })
}

test "keys that can't be reached, or not in a word's order, are explained" with scenarios {
  ending = """
    Characters
      "A"  [A]
      "a"  only after typing something else
      "Ω"  only on a layer that can't be reached

    Words in words
      Aa                [A][a]
      aA                can't be typed: its keys can't be tapped in that order

    Characters that can't be typed
      "Ω"  U+03A9  needed by 0 words

    1 of 2 words can be typed.

    """
  with_tool(() => {
    write_file(
      "odd",
      "layer x returns to y\n[A]\nlayer y returns to x\n[a]\nlayer z returns to x\n[Ω]",
    )
    write_file("words", "Aa\naA")
    run = run_command("odd words -s 9x9")
    expect run.exit_code == 1 and run.stdout.ends_with(ending)
  })
}

test "a text with no taps is explained by whether it's an accent's result" with scenarios {
  drawn = """
    key [´] changes last "aá eé oó uú"
    key [q] types "qu"
    key [Q] types "qú"
    layer first returns to second
    [A][ ][ ][ ][ ]
    layer second returns to first
    [a][e][é][q][´]
    layer lost returns to first
    [Q][ó][ ][ ][ ]
    """
  ending = """
      "é"  only after typing something else
      "qu"  only after typing something else
      "qú"  only after typing something else
      "ó"  can't be made by itself
      "á"  can't be made by itself
      "ú"  can't be made by itself

    Characters that can't be typed
      "ó"  U+00F3  needed by 0 words
      "ú"  U+00FA  needed by 0 words

    """
  with_tool(() => {
    write_file("odd", drawn)
    run = run_command("odd -s 50x9")
    expect run.exit_code == 0 and run.stdout.ends_with(ending)
  })
}

test "--json writes the same report for a program" with scenarios {
  expected = `{"width":90,"height":10,"regions":[`
    + `{"x":0,"y":0,"width":30,"height":10},{"x":30,"y":0,"width":30,"height":10},`
    + `{"x":60,"y":0,"width":30,"height":10}],"layers":[`
    + `{"name":"main","keys":[{"label":"a","types":"a","next_layer":0},`
    + `{"label":"^","next_layer":1},{"label":"<","sends":"undo","next_layer":0}]},`
    + `{"name":"up","keys":[{"label":"\"","types":"\"","next_layer":0},`
    + `{"label":"","next_layer":1},{"label":"<","sends":"undo","next_layer":1}]},`
    + `{"name":"lost","keys":[{"label":"z","types":"z","next_layer":0},`
    + `{"label":"","next_layer":2},{"label":"","next_layer":2}]}],`
    + `"characters":[{"text":"a","reachable":true,"taps":[0]},`
    + `{"text":"\"","reachable":true,"taps":[1,0]},{"text":"z","reachable":false}],`
    + `"lists":[{"name":"words","words":[{"word":"a\"","line":1,"taps":[0,1,0]},`
    + `{"word":"ab","line":3,"missing":["b"]}]}],`
    + `"untypable":[{"text":"b","needed_by":["ab"]},{"text":"z","needed_by":[]}]}`
  drawn = """
    key [^] opens up
    key [<] sends undo
    layer main
    [a][^][<]
    layer up returns to main
    ["][ ][<]
    layer lost returns to main
    [z][ ][ ]
    """
  with_tool(() => {
    write_file("tiny", drawn)
    write_file("words", "a\"\n\nab\n")
    expect run_command("tiny words -s 90x10 --json")
      == CommandResult { exit_code: 1, stdout: "{expected}\n" }
  })
}

test "both reports give an accent key's pairs in their written order" with scenarios {
  kind = each("next", "last")
  with_tool(() => {
    write_file("accent", "key [´] changes {kind} \" eé  EÉ\u{a0}aá\"\nlayer main\n[´]")
    expect run_command("accent -s 9x9").stdout
      .contains("Layer main\n  [´] changes {kind} \"eé EÉ aá\"\n")
    expect run_command("accent -s 9x9 --json").stdout
      .contains(`{"label":"´","changes_` + kind + `":{"e":"é","E":"É","a":"á"},"next_layer":0}`)
  })
}

const school_drawing: [u8] = embed "../examples/school.txt"
const class_list: [u8] = embed "../examples/class-4.txt"

test "the example in README.md gives the taps that it shows" with scenarios {
  ending = """
    Words in class
      because           [b][e][c][a][u][s][e]
      Monday            [⇧][M][o][n][d][a][y]
      don't             [d][o][n]['][t]
      ice cream         [i][c][e][space][c][r][e][a][m]
      café              [c][a][f][áé][é]
      garçon            [g][a][r][áé][ç][o][n]
      mañana            [m][a][áé][ñ][a][n][a]
      ¿Qué?             [123][¿][abc][⇧][Q][u][áé][é][123][?]
      1066              [123][1][0][6][6]
      sœur              can't be typed: no key for "œ"

    Characters that can't be typed
      "œ"  U+0153  needed by 1 word

    9 of 10 words can be typed.

    """
  with_tool(() => {
    write_file("school", school_drawing)
    write_file("class", class_list)
    run = run_command("school class --size 1000x320")
    expect run.exit_code == 1 and run.stdout.ends_with(ending)
  })
}

test "a list that can't be read isn't skipped" with scenarios {
  with_tool(() => {
    expect run_command("keys missing -s 120x40") == refusal("missing: no such file or folder")
  })
}

test "a drawing that can't be used is refused, and nothing is printed" with scenarios {
  with_tool(() => {
    write_file("trap", "key [^] opens up\nlayer main\n[a][^]\nlayer up\n[A][^]\n")
    write_file("stray", "layer main\n[a] b\n")
    write_file("latin1", concat(["layer main\n[", [u8(0xe9)], "]"]))
    expect run_command("trap -s 9x9") == refusal("trap:4: layer up has no way back to layer main")
    expect run_command("stray -s 9x9") == refusal("stray:2:5: only spaces can come between keys")
    expect run_command("latin1 -s 9x9") == refusal("latin1: it isn't UTF-8 text")
    expect run_command("missing -s 9x9") == refusal("missing: no such file or folder")
    expect run_command("keys -s 2x9") == refusal("2x9 is too small: [a] would get no pixels")
  })
}

test "a size has to be two whole numbers above zero" with scenarios {
  size =
    each("0x9", "9x0", "9", "9x", "x9", "9x-9", "+9x9", "9x9x9", "1.5x9", "9223372036854775808x9")
  with_tool(() => {
    run = run_command("keys --size {size}")
    expect run.exit_code == 2 and run.stdout == "" and run.stderr.contains("such as 1024x320")
  })
}

test "lost output isn't taken for success" with scenarios {
  with_tool(() => {
    process = start_command("keys -s 120x40")
    process.close_output()
    expect process.wait_for_exit(1m) == 3
  })
}
