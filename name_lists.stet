// Splits a list of names, and refuses one that could be misread. It's a part of `names`, since
// that's where callers import it from.
part of names

import unicode

pub data RunTogether { first: Text, second: Text }

pub RunTogether is Shown {
  fn text(self) -> Text {
    "put a semicolon between {@first} and {@second}, or a space if they're one name"
  }
}

// Splits a list of names at its semicolons. A line break or a tab may be between two names or
// inside one, and a wrong guess would make a new beginner, so one with no semicolon is refused.
pub fn names_in(list: Str) -> List<Text> fails RunTogether {
  names = parts_of(list, char => char is ';' | '\u{37e}' | '︔' | '﹔' | '；')
  for name in names {
    if parts_of(name, is_break) is [first, second, ..] { fail RunTogether { first, second } }
  }

  names
}

pub data JoinedMakers { name: Text, join: Text }

pub JoinedMakers is Shown {
  fn text(self) -> Text {
    "{@name} may be more than one maker, so put semicolons between makers,"
      + " or write one maker's name without \"{@join}\""
  }
}

pub data StandIn { name: Text }

pub StandIn is Shown {
  fn text(self) -> Text {
    "{@name} isn't a maker's name, so write the maker's own name, or leave it out"
  }
}

// Splits a list of makers as `names_in` does. A name such as "Ann & Bea" may be two people or one
// guild, and taking two for one would make a new beginner of them, so it's refused. So is a
// stand-in such as "same", which would become a quilter with a division of its own.
pub fn maker_names_in(list: Str) -> List<Text> fails RunTogether | StandIn | JoinedMakers {
  names = names_in(list)
  for name in names {
    if is_stand_in(name) { fail StandIn { name } }
    if join_in(name) is some(join) { fail JoinedMakers { name, join } }
  }

  names
}

fn is_stand_in(name: Str) -> Bool {
  not name.chars.any(is_letter_or_digit)
    or Text(key_of(name)) is "same" | "self" | "me" | "ditto" | "unknown" | "none" | "yes" | "no"
}

// Unicode counts a few apostrophes and unseen characters among its letters.
fn is_letter_or_digit(char: Char) -> Bool {
  if is_unseen(char) { return false }
  unicode.is_letter(plain_mark(char))
    or unicode.category(char) is :decimal_number | :letter_number | :other_number
}

fn join_in(name: Str) -> Text? {
  for char in name.chars {
    if is_joining_mark(char) { return "{char}" }
  }

  if wording_of(name).split(' ').has("and") { "and" } else { none }
}

// As with semicolons, the wide and small styles count too.
fn is_joining_mark(char: Char) -> Bool {
  char is ',' | '，' | '﹐' | '︐'
    or char is '&' | '＆' | '﹠'
    or char is '+' | '＋' | '﹢' | '⁺' | '₊' | '\u{fb29}'
    or char is '/' | '\u{ff0f}'
}

fn is_break(char: Char) -> Bool { char is '\t'..='\r' | '\u{85}' | '\u{2028}' | '\u{2029}' }

// Leaves out the blank parts, and trims the rest.
fn parts_of(text: Str, is_separator: fn(Char) -> Bool) -> List<Text> {
  unicode.split_where(text, is_separator)
    .filter(part => not is_blank(part))
    .map(part => copy unicode.trim(part))
}

expect names_in(" Lee, Ann ;; Bea;") == ["Lee, Ann", "Bea"]
