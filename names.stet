// How names are compared. Results are typed by many clerks over many years, and a stray capital or
// space mustn't turn a quilter into a new beginner.
pub module

part name_lists

import unicode

pub type NameKey = distinct Text

// Two names have the same key if they differ only in case, spacing, characters that can't be seen,
// or the style of a hyphen, an apostrophe or a quotation mark. A space counts only where it alone
// parts two words.
pub fn key_of(name: Str) -> NameKey { NameKey(unicode.name_key(plain_spelling(name))) }

// Takes out all of those differences but case.
fn plain_spelling(name: Str) -> Text {
  var plain = "", is_after_word = false, is_after_space = false
  plain.reserve(name.size)
  for typed in name.chars {
    if is_unseen(typed) { continue }
    char = plain_mark(typed)
    if not char.is_space() {
      // An ŉ starts with an apostrophe.
      if is_after_word and is_after_space and not parts_words(char) and char != 'ŉ' {
        plain.push(' ')
      }

      // Case folding alone wouldn't match these two with their capitals.
      match char {
        'ı' => plain.add("i")
        'ŉ' => plain.add("'n")
        else => plain.push_char(char)
      }

      is_after_word = not parts_words(char)
    }

    is_after_space = char.is_space()
  }

  plain
}

// A plain hyphen or apostrophe, or any style of full stop.
fn parts_words(char: Char) -> Bool {
  char is '-' | '\'' | '.' | '\u{2024}' | '﹒' | '\u{ff0e}' | '。' | '｡' | '︒'
}

// The name as it reads, in lower case. Unlike a key, it keeps a space wherever one was typed.
internal fn wording_of(name: Str) -> Text {
  unicode.words(unicode.name_key(with_plain_marks(name))).join(" ")
}

fn with_plain_marks(name: Str) -> Text {
  var plain = ""
  plain.reserve(name.size)
  for char in name.chars {
    if not is_unseen(char) { plain.push_char(plain_mark(char)) }
  }

  plain
}

// Direction marks, soft hyphens and spaces of no width come along when a name is pasted.
fn is_unseen(char: Char) -> Bool {
  if is_ordinary(char) { return false }
  unicode.is_default_ignorable(char) or (unicode.category(char) is :control and not char.is_space())
}

// Most of a name is these, and it's slow to look each one up in Unicode's tables.
fn is_ordinary(char: Char) -> Bool { char is 'a'..='z' | 'A'..='Z' | '0'..='9' | ' ' }

fn plain_mark(char: Char) -> Char {
  if is_ordinary(char) { return char }

  // What gets typed for an apostrophe, and the Hawaiian ʻokina, which is often typed as one.
  if char is 'ʼ' | 'ʻ' | 'ʹ' | '´' | '`' | '′' | '＇' { return '\'' }

  // Greek's signs, which Unicode normalizes to three of those.
  if char is '\u{374}' | '\u{1fef}' | '\u{1ffd}' { return '\'' }

  // Unicode files these under other categories than the ones below.
  if char is '"' | '\u{ff02}' | '‚' | '„' { return '\'' }
  if char == '\u{2212}' { return '-' }
  match unicode.category(char) {
    :initial_punctuation | :final_punctuation => '\''
    :dash_punctuation => '-'
    else => char
  }
}

pub fn is_blank(name: Str) -> Bool { name.chars.all(char => char.is_space() or is_unseen(char)) }

expect key_of(" Zoë \u{a0} O’Neil") == key_of("ZOE\u{308} o'neil")
expect key_of("O{each("’", "‘", "ʼ", "ʻ", "´", "′", "＇", "`")}Neil") == key_of("O'Neil")
expect key_of("Ann {each("\u{200b}", "\u{2060}", "\u{feff}")} Lee") == key_of("Ann Lee")
expect key_of("Ann Lee") != key_of("Anne Lee")
expect is_blank(" \u{a0}") and not is_blank(" a ")
