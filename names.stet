// How names are compared. Results are typed by many clerks over many years, and a stray capital or
// space mustn't turn a quilter into a new beginner.
pub module

part name_lists

import unicode

pub type NameKey = distinct Text

// Two names have the same key if they differ only in case, spacing, characters that can't be seen,
// or the style of a hyphen, an apostrophe or a quotation mark. A space counts only where it alone
// parts two words.
pub fn key_of(name: Str) -> NameKey { NameKey(unicode.name_key(key_spelling(name))) }

// Takes out all of those differences but case.
fn key_spelling(name: Str) -> Text {
  var spelling = PlainSpelling(name.size, keeps_spaces_by_marks: false)
  for char in name.chars {
    // Case folding alone wouldn't match these two with their capitals.
    match char {
      'ı' => spelling.add('i')
      'ŉ' => {
        spelling.add('\'')
        spelling.add('n')
      }
      else => spelling.add(char)
    }
  }

  spelling.text
}

// The name as it reads, in lower case. The order of `standings` and the check for `and` can't use a
// key, which drops the spaces beside a mark. By its key, `J. Smith` would come after `J.A. Lee`,
// and `Ann B. and Bea` would have no `and` among its words.
internal fn wording_of(name: Str) -> Text {
  var spelling = PlainSpelling(name.size, keeps_spaces_by_marks: true)
  for char in name.chars { spelling.add(char) }
  unicode.name_key(spelling.text)
}

// A name with plain marks, single spaces between its words, and nothing that can't be seen.
type PlainSpelling {
  text: Text,
  keeps_spaces_by_marks: Bool,
  is_after_word: Bool = false,
  is_after_space: Bool = false,
}

fn PlainSpelling.new(size: Size, keeps_spaces_by_marks: Bool) -> PlainSpelling {
  var text = ""
  text.reserve(size)
  PlainSpelling { text, keeps_spaces_by_marks }
}

// It's inline, and tries the ordinary characters first, since loading spends much of its time here.
inline fn PlainSpelling.add(edit self, typed: Char) {
  if not is_ordinary(typed) and is_unseen(typed) { return }
  char = plain_mark(typed)
  if not char.is_space() {
    is_in_word = @keeps_spaces_by_marks or not parts_words(char)
    if @is_after_word and @is_after_space and is_in_word { @text.push(' ') }
    @text.push_char(char)
    @is_after_word = is_in_word
  }

  @is_after_space = char.is_space()
}

// A plain hyphen or apostrophe, or any style of full stop.
fn parts_words(char: Char) -> Bool {
  char is '-' | '\'' | '.' | '\u{2024}' | '﹒' | '\u{ff0e}' | '。' | '｡' | '︒'
}

// Direction marks, soft hyphens and spaces of no width come along when a name is pasted.
fn is_unseen(char: Char) -> Bool {
  if is_ordinary(char) { return false }
  unicode.is_default_ignorable(char) or (unicode.category(char) is :control and not char.is_space())
}

// Most of a name is these, and it's slow to look each one up in Unicode's tables.
fn is_ordinary(char: Char) -> Bool { char is 'a'..='z' | 'A'..='Z' | '0'..='9' | ' ' }

fn plain_mark(char: Char) -> Char {
  if is_ordinary(char) { return char }

  // What gets typed for an apostrophe, and the Hawaiian ʻokina, which is often typed as one.
  if char is 'ʼ' | 'ʻ' | 'ʹ' | '´' | '`' | '′' | '＇' { return '\'' }

  // Greek's signs, which Unicode normalizes to three of those.
  if char is '\u{374}' | '\u{1fef}' | '\u{1ffd}' { return '\'' }

  // Unicode files these under other categories than the ones below.
  if char is '"' | '\u{ff02}' | '‚' | '„' { return '\'' }
  if char == '\u{2212}' { return '-' }
  match unicode.category(char) {
    :initial_punctuation | :final_punctuation => '\''
    :dash_punctuation => '-'
    else => char
  }
}

pub fn is_blank(name: Str) -> Bool { name.chars.all(char => char.is_space() or is_unseen(char)) }

expect key_of(" Zoë \u{a0} O’Neil") == key_of("ZOE\u{308} o'neil")
expect key_of("O{each("’", "‘", "ʼ", "ʻ", "´", "′", "＇", "`")}Neil") == key_of("O'Neil")
expect key_of("Ann {each("\u{200b}", "\u{2060}", "\u{feff}")} Lee") == key_of("Ann Lee")
expect key_of("Ann Lee") != key_of("Anne Lee")
expect is_blank(" \u{a0}") and not is_blank(" a ")
