import ./drawing

fn characters_of(lines: Str) -> Characters {
  keyboard = drawing.read_slashed(lines).keyboard
  Characters.of(keyboard, Accents.of(keyboard))
}

test "a character is reached by following layer switches" {
  lines = "key [1] opens one/key [2] opens two/layer main/[a][1]/layer one returns to main/[b][2]/layer two returns to main/[c][a]"
  expect characters_of(lines).reach.into_list()
    == [("a", :taps([0])), ("b", :taps([1, 0])), ("c", :taps([1, 1, 0]))]
}

test "a layer that nothing opens provides no characters" {
  characters = characters_of("layer main/[a][b]/layer greek returns to main/[Ω][a]")
  expect characters.reach["Ω"] == :unreachable(:key_text)
  expect characters.missing_from("aΩb") == ["Ω"]
}

test "a character that can only follow another isn't missing" {
  characters = characters_of("layer first returns to rest/[A]/layer rest returns to first/[a]")
  expect characters.reach["a"] == :provided(:key_text)
  expect characters.missing_from("Aañ") == ["ñ"]
}

test "an accent's result is provided, even if its keys can't be tapped in that order" {
  characters = characters_of(
    `key [´] changes next "eé"/layer a returns to b/[e][´]/layer b returns to a/[x][ ]`
  )
  expect characters.reach["é"] == :provided(:accent_result)
}

test "missing characters are single code points, and listed once" {
  characters = characters_of("layer main/[x][é][👍]")
  expect characters.missing_from("èxéè👍🏽x\u{301}") == ["è", "🏽", "\u{301}"]
  expect characters.missing_from("🇫🇷🇪🇸🇫🇷") == ["🇫", "🇷", "🇪", "🇸"]
  expect characters_of("layer main/[x][\u{301}]").missing_from("x\u{301}").is_empty()
}

test "each missing part is named, but a composed letter stays whole" {
  characters = characters_of("key [´] types \"\u{301}\"/layer main/[m][a][´][க][\u{645}][\u{6cc}]")
  expect characters.missing_from("má") == ["á"]
  expect characters.missing_from("க\u{bca}") == ["\u{bca}"]
  expect characters.missing_from("\u{645}\u{6cc}\u{200c}\u{645}") == ["\u{200c}"]
  expect characters.missing_from("👍🏽") == ["👍", "🏽"]
  expect characters.missing_from("कू") == ["क", "\u{0942}"]
  expect characters.missing_from("ma").is_empty()
}

test "a key for several letters provides them only together" {
  characters = characters_of(`key [qu] types "qu"/layer main/[qu][i]`)
  expect characters.missing_from("quiz") == ["z"]
  expect characters.missing_from("quiq") == ["q"]
  expect characters_of("layer main/[कू][त]").missing_from("कूतू") == ["\u{0942}"]
}

test "a key provides its text with one change to its first letter, and then any to its last" {
  characters = characters_of(
    `key [>] changes next "ab bc yz"/key [<] changes last "bx xy"/layer main/[a][>][<]`
  )
  expect characters.missing_from("abcxyz") == ["c", "z"]
}

test "a key for several letters provides its changed letters only at its ends" {
  characters = characters_of(
    `key [>] changes next "oô"/key [<] changes last "oó"/key [o] types "ooo"/layer main/[o][>][<]`
  )
  expect characters.missing_from("ôoó!") == ["!"]
  expect characters.missing_from("óoô") == ["ó", "o", "ô"]
  expect characters.reach.into_list() == [
    ("ooo", :taps([0])),
    ("ô", :unreachable(:accent_result)),
    ("ó", :unreachable(:accent_result)),
  ]
}

test "an accent key that can't be reached provides nothing, but its results are listed" {
  characters = characters_of(
    "key [´] changes {each("next", "last")} \"eé\"/layer main/[e]/layer lost returns to main/[´]"
  )
  expect characters.reach["é"] == :unreachable(:accent_result)
  expect characters.missing_from("eé") == ["é"]
}
