// Splits a written name into its parts.

import unicode
import ./tables { Tables, is_vowel }

pub const max_bytes = 400

// The search for the best pairing can take twice as long with each further part.
pub const max_parts = 12

pub table Problem     | message: Str {
  empty_name          | "has no letters"
  name_too_long       | "has more than 400 bytes"
  too_many_parts      | "has more than 12 parts"
  unsupported_writing | "has a digit, a symbol or a letter that isn't from a to z"
}

pub data Part is Ordered {
  letters: Text,            // only a to z, with no accents
  written: Text,            // as the clerk typed it
  could_be_initials: Bool,  // as "R" and "RK" could
} where not letters.is_empty(), letters.size > 1 or could_be_initials

pub fn Part.is_full_word(self) -> Bool { not @could_be_initials }

pub data Name { parts: List<Part> } where 1 <= parts.size <= max_parts

fn is_separator(c: Char) -> Bool {
  c.is_space() or c is '.' | ',' | '(' | ')' or unicode.category(c) is :dash_punctuation
}

fn is_apostrophe(c: Char) -> Bool { c is '\'' | '`' | '‘' | '’' | 'ʼ' }

fn is_accent(c: Char) -> Bool { c is '\u{300}'..='\u{36f}' }

// Another script is refused, since comparing it letter by letter with a romanized name would
// wrongly call the two different.
fn plain_letters(written: Str) -> Text fails Problem {
  var letters = ""
  for c in unicode.fold_full(unicode.nfkd(written)).chars {
    if c is 'a'..='z' {
      letters.push_char(c)
    } else if not (is_accent(c) or is_apostrophe(c) or unicode.is_default_ignorable(c)) {
      fail :unsupported_writing
    }
  }

  letters
}

// Many documents are all in capitals, so only a word's shape can tell "APJ" from "RAM".
fn looks_like_initials(letters: Str) -> Bool {
  if letters.size <= 2 { return true }
  if is_vowel(letters[0]) and letters.ends_with("sh") { return false }  // as in "Ansh"
  not letters.bytes[1..].any(letter => is_vowel(letter))
}

pub fn parse(tables: Tables, text: Str) -> Name fails Problem {
  if text.size > max_bytes { fail :name_too_long }

  var parts = List<Part>()
  for written in unicode.split_where(text, c => is_separator(c)) {
    letters = plain_letters(written)
    if letters.is_empty() { continue }
    could_be_initials = looks_like_initials(letters) and not tables.lists_as_name(letters)
    parts.push(Part { letters, written, could_be_initials })
  }

  if parts.is_empty() { fail :empty_name }
  if parts.size > max_parts { fail :too_many_parts }
  Name { parts }
}
