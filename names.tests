// The proofs take these functions at their word, so these tests try all of Unicode, a kind of
// character at a time.

fn chars_with(property: Str) -> List<Char> {
  ranges = unicode.property_ranges(property) else panic("Unicode has this property")
  var found = List<Char>()
  for range in ranges.chunks(2) {
    for code in range[0]..=range[1] {
      if Char.of(u32(code)) is some(char) { found.push(char) }
    }
  }

  found
}

fn unseen_chars() -> List<Char> {
  chars_with("Default_Ignorable_Code_Point") + chars_with("Cc").filter(char => not char.is_space())
}

test "no character that can't be seen makes another name, wherever it is" {
  for char in unseen_chars() {
    expect key_of("{char}Zo{char}e{char}\u{308} {char} Lee{char}") == key_of("Zoë Lee")
  }
}

test "no style of space, hyphen or quotation mark makes another name" {
  for char in chars_with("White_Space") { expect key_of("Ann{char}Lee") == key_of("Ann Lee") }
  for char in chars_with("Pd") + ['\u{2212}'] {
    expect key_of("Smith{char}Day") == key_of("Smith-Day")
  }

  for char in chars_with("Pi") + chars_with("Pf") + ['\u{ff02}', '‚', '„'] {
    expect key_of("Jo {char}JJ{char} Day") == key_of(`Jo "JJ" Day`)
  }
}

test "every letter and digit that can be seen tells two names apart" {
  unseen = Set.of(unseen_chars())
  for char in chars_with("L") + chars_with("N") {
    expect unseen.has(char) or key_of("Ann {char}") != key_of("Ann")
  }
}

test "a name is blank just if nothing in it can be seen, and then nothing is left to match" {
  unseen = Set.of(unseen_chars() + chars_with("White_Space"))
  for char in unseen.keys() + chars_with("L") + chars_with("N") + chars_with("P") {
    name = " {char}{char}"
    expect is_blank(name) == unseen.has(char)
    expect is_blank(name) == (key_of(name) == key_of(""))
  }
}

test "a maker's name needs a letter or a digit that can be seen, of any alphabet" {
  var enough = Set.of(chars_with("L") + chars_with("N"))

  // Unicode calls these three letters, but they're styles of apostrophe.
  for char in unseen_chars() + ['ʼ', 'ʻ', 'ʹ'] { _ = enough.swap_remove(char) }
  for category in ["L", "N", "M", "P", "S", "Cf"] {
    for char in chars_with(category) {
      makers = maker_names_in("?{char}") catch _ { List<Text>() }
      expect (makers == ["?{char}"]) == enough.has(char)
    }
  }
}
