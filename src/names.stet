// How names are compared. Results are typed by many clerks over many years, and a stray capital or
// space mustn't turn a quilter into a new beginner.
import unicode

pub type NameKey = distinct Text

// Two names have the same key if they differ only in case, spacing or the style of an apostrophe.
pub fn key_of(name: Str) -> NameKey {
  NameKey(unicode.words(unicode.name_key(name)).join(" ").replace("’", "'"))
}

pub fn is_blank(name: Str) -> Bool { unicode.trim(name).is_empty() }

// Splits a list of names at its semicolons.
pub fn names_in(list: Str) -> List<Text> {
  list.split(';').filter(name => not is_blank(name)).map(name => copy unicode.trim(name))
}

expect key_of(" Zoë \u{a0} O’Neil") == key_of("ZOE\u{308} o'neil")
expect key_of("Ann Lee") != key_of("Anne Lee")
expect is_blank(" \u{a0}") and not is_blank(" a ")
expect names_in(" Lee, Ann ;; Bea;") == ["Lee, Ann", "Bea"]
