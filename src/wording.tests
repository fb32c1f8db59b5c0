// These read each line as part of a whole drawing, to check what its author would get.
import ./drawing { actions, code_points_where, rejection }
import ./keyboard { Action }
import ./respelling

// ## `key` lines

test "a key line gives a label its meaning" {
  expect actions(
    `key [a b] types " "/key [ ] ] types """/key [⌫] sends backspace/layer main/[a b][]][⌫]`
  ) == [[:types(" "), :types("\""), :sends("backspace")]]
  expect actions("key [e\u{301}] types \"e\u{301}s\"/layer main/[é]") == [[:types("és")]]
}

test "the names of layers and commands are composed" {
  expect actions(
    "key [a] opens e\u{301}/key [b] sends e\u{301}/layer {each("é", "e\u{301}")}/[a][b]"
  ) == [[:opens(0), :sends("é")]]
}

test "a key's text can hold quotes, spaces and #" {
  text = each(`"`, `""`, `#`, ` #`, `# "`, ` "`, `a"b`, `say "hi"`)
  expect actions("key [a] types \"{text}\"/layer main/[a]") == [[:types(text)]]
}

test "a malformed key line is rejected" {
  rest = each(
    "",
    "a opens b",
    "[] opens b",
    "[a]",
    "[a] opens",
    "[a] opens b c",
    "[a] sends b c",
    "[a] does b",
    "[a] types b",
    `[a] types ""`,
    `[a] types "`,
    `[a] types "b" c`,
    `[a] changes "aá"`,
    `[a] changes first "aá"`,
    "[a] changes next",
    "[a] changes next aá",
    `[a] changes next"aá"`,
    `[a] changes next last "aá"`,
    `[a] changes last ""`,
    `[a] changes last "aá" "eé"`,
  )
  expect rejection("key {rest}").starts_with("1: expected `key [LABEL]`")
}

// ## Comments and remarks

test "comments, blank lines, CR LF and a byte order mark are ignored" {
  expect actions("\u{feff}# One\ttwo\r//layer main\r/[a]\r/  \r/ # three/[#]")
    == [[:types("a"), :types("#")]]
}

test "a comment ends with its line, even if that's at a lone CR" {
  expect actions("# Keys\rkey [⌫] sends backspace/layer main/[⌫]") == [[:sends("backspace")]]
}

test "a remark after a key's text isn't typed, even if it ends in a quote" {
  after_each_space = respelling.line_spaces.char_list().map(space => "{space}# was \".org\"")
  for remark in after_each_space + [`  # was ".org"`, `#".org"`, ` or ".org"`] {
    expect rejection("key [.com] types \".com\"{remark}/layer main/[.com]")
      .starts_with("1: expected `key [LABEL]`")
  }
}

// README.md gives this as a limit.
test "a soft hyphen just after the quote does get a remark typed" {
  expect actions("key [c] types \".com\"\u{ad} # was \".org\"/layer main/[c]")
    == [[:types(".com\"\u{ad} # was \".org")]]
}

table Fragment | text: Str {
  quote        | `"`
  hash         | "#"
  space        | " "
  word         | "a"
  key          | "[a]"
  verb         | "opens"
}

test "a comment at the end of any line is rejected at that line" (fragments: List<Fragment>) {
  comment = "#" + fragments.map(fragment => fragment.text).join("")
  lines: List<Text> = [
    `key [sp] types " "`,
    `key [q] types """`,
    "key [<] sends undo",
    `key [´] changes next "aá"`,
    `key [~] changes last "nñ #♯"`,
    "layer main",
    "[sp][q][<][^][´][~]",
    "key [^] opens up",
    "layer up returns to main",
    `[  ][#]["][ ][ ][ ]`,
  ]
  expect rejection(lines.join("/")) == "accepted"
  for at in 0..lines.size {
    for space in respelling.line_spaces.chars {
      var changed = copy lines
      changed[at] += "{space}{comment}"
      expect rejection(changed.join("/")).starts_with("{at + 1}:")
    }
  }
}

// ## Spaces

test "every kind of space separates the words of key and layer lines, and is in no name" {
  for space in respelling.line_spaces.chars {
    lines = """
      key{space}[c]{space}sends{space}enter{space}
      key [_] types{space}"\u{a0}"{space}
      key [+] opens #+={space}
      layer{space}main{space}
      [a][_][c][+]
      layer #+={space}returns to{space}main
      [!][_][c][ ]
      """
    expect actions(lines) == [
      [:types("a"), :types("\u{a0}"), :sends("enter"), :opens(1)],
      [:types("!"), :types("\u{a0}"), :sends("enter"), :blank],
    ]
    expect drawing.read(lines).keyboard.layers.map(layer => "{layer.name} {layer.after_typing}")
      == ["main 0", "#+= 0"]
  }
}

test "a key types a quoted space of any kind, unless it follows a quote" {
  for space in respelling.line_spaces.chars {
    for text in ["{space}", "{space}a{space}\"b{space}"] {
      expect actions("key [a] types \"{text}\"/layer main/[a]") == [[:types(unicode.nfc(text))]]
    }

    expect rejection("key [a] types \"a\"{space}b\"/layer main/[a]")
      .starts_with("1: expected `key [LABEL]`")
  }
}

test "a key that's filled with a wide or no-break space is blank" {
  expect actions("layer main/[あ][\u{3000}][ \u{a0} ]") == [[:types("あ"), :blank, :blank]]
}

test "an unusual space isn't an ordinary one in a label, a row or a line of its own" {
  expect actions("key [a\u{a0}b] sends x/key [a b] sends y/layer main/[a\u{a0}b][a b]")
    == [[:sends("x"), :sends("y")]]
  for space in respelling.spaces.trim().chars {
    expect rejection("layer main/[a]{space}[b]") == "2:4: only spaces can come between keys"
    expect rejection("layer main/[a]{space}") == "2:4: only spaces can come between keys"
    for rest in ["[a]", "# A comment", ""] {
      expect rejection("layer main/{space}{rest}").starts_with("2: expected a row of keys")
    }
  }
}

test "a zero-width space isn't a space in a label, a row or a pair" {
  for c in respelling.zero_width_spaces.chars {
    expect actions("key [a{c}] sends x/layer main/[a{c}][a][{c}]")
      == [[:sends("x"), :types("a"), :types("{c}")]]
    expect rejection("layer main/[a]{c}[b]") == "2:4: only spaces can come between keys"
    expect actions(with_pair("a{c}")) == [[:changes_last(Map.of_pairs([('a', c)]))]]
    expect is_refused_as_pair("aá{c}eé")
  }
}

test "a tab or another control character isn't a space" {
  control = each("\t", "\u{b}", "\u{c}", "\u{85}")
  line = each("key [a]{control}sends x", "key [a] sends x{control}", "{control}layer main")
  expect rejection(line).ends_with("which a drawing can't hold")
}

// ## Direction marks

const ltr = "\u{200e}"  // the left-to-right mark

test "a Hebrew row runs left to right, and its marks take no column" {
  drawn =
    drawing.read("layer main\n{ltr}[ ש ]{ltr}{ltr}[ ל ]{ltr}[ ו ]{ltr}\n {ltr} [ ם ] {ltr} [ א ]")
  expect drawn.picture.keys.map(key => copy key.label).join("") == "שלוםא"
  expect drawn.picture.keys.map(key => Int(key.slot.left)) == [0, 5, 10, 2, 9]
  expect rejection("layer main/{ltr}[ש]{ltr} x") == "2:5: only spaces can come between keys"
}

test "marks outside a row's keys don't change why or where it's rejected" {
  lines = each(
    "{ltr}[a]",
    "layer main/{ltr}[a]{ltr} x{ltr} {ltr}[b]{ltr}",
    "layer main/{ltr}[a]{ltr}]",
    "layer main/{ltr}[a]{ltr}[b {ltr}[c]{ltr}",
    "layer main/{ltr}[a]{ltr}[shift]{ltr}",
    "layer main/{ltr}\t{ltr}[a]",
    "layer main/{ltr}[a]{ltr}\u{a0}",
    "layer main/[a][b]/layer up/{ltr}[A]{ltr}[B ]",
  )
  expect rejection(lines) != "accepted"
  expect rejection(lines) == rejection(lines.replace(ltr, ""))
}

test "a left-to-right mark is rejected anywhere inside a key" {
  key = each("[]", "[ ]", "[ a ]", "[[]", "[]]", "[ [ ]", "[ ] ]")
  for at in 1..key.size {
    expect rejection("layer main/{key[..at]}{ltr}{key[at..]}")
      == "2: this line has the control character U+200E, which a drawing can't hold"
  }
}

test "a left-to-right mark is rejected on a line that isn't a row" {
  line = each(
    "{ltr}",
    "{ltr}# A comment",
    "{ltr}layer up",
    "layer up{ltr}",
    "key {ltr}[a] sends x",
    "key [a] types \"{ltr}\"",
  )
  expect rejection("layer main/[a]/{line}")
    == "3: this line has the control character U+200E, which a drawing can't hold"
}

test "other direction marks are rejected in a row" {
  for c in respelling.direction_marks.replace(ltr, "").chars {
    for row in ["{ltr}{c}[a]", "[a]{ltr}{c}[b]", "[a]{c}{ltr}"] {
      expect rejection("layer main/{row}")
        .starts_with("2: this line has the control character U+{Int(c).hex(4).upper_ascii()}")
    }
  }
}

// ## An accent key's pairs

fn with_pair(pair: Str, kind: Str = "last") -> Text {
  "key [k] changes {kind} \"{pair}\"/layer main/[k]"
}

fn is_refused_as_pair(text: Str) -> Bool {
  rejection(with_pair(text))
    == "1: \"{unicode.nfc(text)}\" isn't two code points, a letter and its result"
}

test "an accent key's pairs are composed, and any spaces may come between or around them" {
  pairs = Map.of_pairs([('e', 'é'), ('#', '♯'), ('é', '😀')])
  for space in respelling.spaces.chars {
    line = "key [´] changes next \" ee\u{301}  #♯ é😀 \"".replace(" ", "{space}")
    lines = "{line}/layer main/[´]"
    expect actions(lines) == [[:changes_next(pairs)]]
    expect actions(lines.replace("next", "last")) == [[:changes_last(pairs)]]
  }
}

test "an accent key is rejected at its line if its text isn't just pairs" {
  (text, message) = each(
    (" ", "an accent key needs at least one pair"),
    ("eé a", `"a" isn't two code points, a letter and its result`),
    ("aáeé", `"aáeé" isn't two code points, a letter and its result`),
    ("e\u{301}", `"é" isn't two code points, a letter and its result`),
    ("eé ąą\u{301}", "\"ąą\u{301}\" isn't two code points, a letter and its result"),
    ("ée\u{301}", `"éé" changes nothing`),
    ("eé aá eè", `"e" begins two pairs`),
    ("eé eé", `"e" begins two pairs`),
    (`'"`, "an accent key's pairs can't hold a quote"),
  )
  expect rejection("layer main/[e][´]/key [´] changes {each("next", "last")} \"{text}\"")
    == "3: {message}"
}

test "a pair turns its first letter into its second, however each is spelled" {
  // Letters of one to four parts, and marks that NFC would reorder or join to them.
  letters = "aeáệᾂज가각\u{1100}\u{1161}\u{11a8}\u{301}\u{302}\u{323}\u{345}"
    + "\u{5b7}\u{5b8}\u{64b}\u{64e}\u{651}\u{93c}\u{94d}\u{9c7}\u{9be}"
  for letter in letters.chars {
    for changed in letters.replace("{letter}", "").chars {
      pairs = Map.of_pairs([(letter, changed)])
      for first in ["{letter}", unicode.nfd("{letter}")] {
        for pair in ["{first}{changed}", first + unicode.nfd("{changed}")] {
          if unicode.nfc(pair).char_count() == 1 {
            expect is_refused_as_pair(pair)
          } else {
            expect actions(with_pair(pair, "next")) == [[:changes_next(pairs)]]
            expect actions(with_pair(pair, "last")) == [[:changes_last(pairs)]]
          }
        }
      }
    }
  }
}

test "any letter with parts can be half of a pair, unless NFC splits it, and none is a whole one" {
  for written in code_points_where(c => unicode.nfd("{c}") != "{c}" and not c.is_space()) {
    expect is_refused_as_pair("{written}")
    [letter] = unicode.nfc("{written}").char_list() else {
      expect is_refused_as_pair("{written}x") and is_refused_as_pair("x{written}")
      continue
    }

    parts = unicode.nfd("{written}")
    expected: Action = :changes_last(Map.of_pairs([(letter, 'x'), ('x', letter)]))
    expect actions(with_pair("{written}x x{written}")) == [[expected]]
    expect actions(with_pair("{parts}x x{parts}")) == [[expected]]
  }
}

// README.md gives this as a limit.
test "a letter and a separate dot are a pair, though they look like U+095B" {
  expect actions(with_pair("\u{91c}\u{93c}"))
    == [[:changes_last(Map.of_pairs([('\u{91c}', '\u{93c}')]))]]
}

test "a pair that could be cut in two places is cut at the earlier" {
  // Two of this Tulu-Tigalari vowel sign compose to U+113C5.
  expect actions(with_pair("\u{113c2}".repeat(3)))
    == [[:changes_last(Map.of_pairs([('\u{113c2}', '\u{113c5}')]))]]
}
