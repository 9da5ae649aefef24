// The proofs take these functions at their word, so these tests try all of Unicode, a kind of
// character at a time.

fn chars_with(property: Str) -> List<Char> {
  ranges = unicode.property_ranges(property) else panic("Unicode has this property")
  var found = List<Char>()
  for range in ranges.chunks(2) {
    for code in range[0]..=range[1] {
      if Char.of(u32(code)) is some(char) { found.push(char) }
    }
  }

  found
}

fn unseen_chars() -> List<Char> {
  chars_with("Default_Ignorable_Code_Point") + chars_with("Cc").filter(char => not char.is_space())
}

test "no character that can't be seen makes another name, wherever it is" {
  for char in unseen_chars() {
    expect key_of("{char}Zo{char}e{char}\u{308} {char} Lee{char}") == key_of("Zoë Lee")
  }
}

test "no style of space, hyphen or quotation mark makes another name" {
  for char in chars_with("White_Space") { expect key_of("Ann{char}Lee") == key_of("Ann Lee") }
  for char in chars_with("Pd") + ['\u{2212}'] {
    expect key_of("Smith{char}Day") == key_of("Smith-Day")
  }

  for char in chars_with("Pi") + chars_with("Pf") + ['\u{ff02}', '‚', '„'] {
    expect key_of("Jo {char}JJ{char} Day") == key_of(`Jo "JJ" Day`)
  }
}

test "every letter matches its own capital and its own lower case, with an accent or without" {
  accent = each("", "\u{301}")
  for char in chars_with("L") {
    name = "A {char}{accent} B"
    expect key_of(unicode.upper(unicode.nfd(name))) == key_of(name)
    expect key_of(unicode.lower(name)) == key_of(name)
  }
}

test "the spaces beside each style of full stop, hyphen and apostrophe don't count, and no others" {
  stops = chars_with("Po").filter(char => unicode.nfkc("{char}") is "." | "。")
  hyphens = chars_with("Pd") + ['\u{2212}']
  apostrophes =
    chars_with("Pi") + chars_with("Pf") + "'ʼʻʹ´`′＇\u{374}\u{1fef}\u{1ffd}\"\u{ff02}‚„".char_list()
  marks = Set.of(stops + hyphens + apostrophes)
  for char in marks.keys() + chars_with("P") + chars_with("Sm") {
    for spaced in ["A {char}B", "A{char} B", "A\u{a0}\u{200b} {char}\u{3000}B"] {
      expect (key_of(spaced) == key_of("A{char}B")) == marks.has(char)
    }

    expect key_of("A{char}B") != key_of("A B") and key_of("A{char}B") != key_of("AB")
  }
}

// Two ways to type one piece of a name.
table Piece | one: Str | other: Str | is_mark: Bool {
  letter    | "a"      | "A"        | false
  dotless   | "ı"      | "I"        | false
  dotted    | "İ"      | "I\u{307}" | false
  digit     | "7"      | "7"        | false
  full_stop | "."      | "."        | true
  hyphen    | "-"      | "–"        | true
  quote     | "'"      | "’"        | true
}

// Each piece says whether the one spelling, and the other, has a space before it.
type Spellings = List<(Piece, Bool, Bool)> where it.size <= 5

test "two spellings match just if they have the same spaces between letters" (pieces: Spellings) {
  var one = "", other = "", is_same = true
  for at, (piece, one_is_spaced, other_is_spaced) in pieces {
    one.add(if one_is_spaced { " {piece.one}" } else { piece.one })
    other.add(if other_is_spaced { " {piece.other}" } else { piece.other })
    if at > 0 and not piece.is_mark and not pieces[at - 1].0.is_mark {
      is_same = is_same and one_is_spaced == other_is_spaced
    }
  }

  expect (key_of(one) == key_of(other)) == is_same
}

test "every letter and digit that can be seen tells two names apart" {
  unseen = Set.of(unseen_chars())
  for char in chars_with("L") + chars_with("N") {
    expect unseen.has(char) or key_of("Ann {char}") != key_of("Ann")
  }
}

test "a name is blank just if nothing in it can be seen, and then nothing is left to match" {
  unseen = Set.of(unseen_chars() + chars_with("White_Space"))
  for char in unseen.keys() + chars_with("L") + chars_with("N") + chars_with("P") {
    name = " {char}{char}"
    expect is_blank(name) == unseen.has(char)
    expect is_blank(name) == (key_of(name) == key_of(""))
  }
}

test "a maker's name needs a letter or a digit that can be seen, of any alphabet" {
  var enough = Set.of(chars_with("L") + chars_with("N"))

  // Unicode calls these four letters, but they're styles of apostrophe.
  for char in unseen_chars() + ['ʼ', 'ʻ', 'ʹ', '\u{374}'] { _ = enough.swap_remove(char) }
  for category in ["L", "N", "M", "P", "S", "Cf"] {
    for char in chars_with(category) {
      makers = maker_names_in("?{char}") catch _ { List<Text>() }
      expect (makers == ["?{char}"]) == enough.has(char)
    }
  }
}
