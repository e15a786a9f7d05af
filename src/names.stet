// Splits a written name into its parts.

import unicode
import ./tables { Tables, Title, is_vowel }

pub const max_bytes = 400

// The search for the best pairing can take twice as long with each further part.
pub const max_parts = 12

pub table Problem     | message: Str {
  empty_name          | "has no letters"
  name_too_long       | "has more than 400 bytes"
  too_many_parts      | "has more than 12 parts"
  unsupported_writing | "has a digit, a symbol or a letter that isn't from a to z"
}

pub data Part is Ordered {
  letters: Text,            // only a to z, with no accents
  written: Text,            // as the clerk typed it
  could_be_initials: Bool,  // as "R" and "RK" could
  is_title: Bool,
} where not letters.is_empty(), letters.size > 1 or could_be_initials

pub fn Part.is_full_word(self) -> Bool { not @could_be_initials and not @is_title }

pub data Name is Ordered {
  parts: List<Part>,
  has_male_title: Bool,
  has_female_title: Bool,
  has_word: Bool,  // false if it has just initials and listed titles, wherever they stand
} where 1 <= parts.size <= max_parts

fn separates_phrases(c: Char) -> Bool { c is ',' | '(' | ')' }

fn separates_parts(c: Char) -> Bool {
  c.is_space() or c == '.' or unicode.category(c) is :dash_punctuation
}

fn is_apostrophe(c: Char) -> Bool { c is '\'' | '`' | '‘' | '’' | 'ʼ' }

fn is_accent(c: Char) -> Bool { c is '\u{300}'..='\u{36f}' }

// Another script is refused, since comparing it letter by letter with a romanized name would
// wrongly call the two different.
fn plain_letters(written: Str) -> Text fails Problem {
  var letters = ""
  for c in unicode.fold_full(unicode.nfkd(written)).chars {
    if c is 'a'..='z' {
      letters.push_char(c)
    } else if not (is_accent(c) or is_apostrophe(c) or unicode.is_default_ignorable(c)) {
      fail :unsupported_writing
    }
  }

  letters
}

// Many documents are all in capitals, so only a word's shape can tell "APJ" from "RAM".
fn looks_like_initials(letters: Str) -> Bool {
  if letters.size <= 2 { return true }
  if is_vowel(letters[0]) and letters.ends_with("sh") { return false }  // as in "Ansh"
  not letters.bytes[1..].any(letter => is_vowel(letter))
}

// In "MS Varnekar" the capitals mark initials, but in "MS VARNEKAR" they say nothing.
fn is_capitalized_as_initials(written: Str, whole_name: Str) -> Bool {
  written.size == 2 and written == written.upper_ascii() and whole_name != whole_name.upper_ascii()
}

// A title has to lead its phrase, since "Kumari Tara" has one and "Tara Kumari" doesn't.
fn parse_phrase(tables: Tables, phrase: Str, whole_name: Str) -> List<Part> fails Problem {
  var parts = List<Part>()
  for written in unicode.split_where(phrase, c => separates_parts(c)) {
    letters = plain_letters(written)
    if letters.is_empty() { continue }
    could_be_initials = looks_like_initials(letters) and not tables.lists_as_name(letters)
    is_title = tables.title_of(letters) is not none
      and parts.all(part => part.is_title)
      and not is_capitalized_as_initials(written, whole_name)
    parts.push(Part { letters, written, could_be_initials, is_title })
  }

  parts
}

fn has_title(tables: Tables, parts: [Part], title: Title) -> Bool {
  parts.any(part => part.is_title and tables.title_of(part.letters) == title)
}

// "Prof" isn't set aside in "R. K. Prof", but it's still no evidence of who this is.
fn is_word(tables: Tables, part: Part) -> Bool {
  part.is_full_word()
    and (tables.title_of(part.letters) is none or tables.lists_as_name(part.letters))
}

pub fn parse(tables: Tables, text: Str) -> Name fails Problem {
  if text.size > max_bytes { fail :name_too_long }

  var parts = List<Part>()
  for phrase in unicode.split_where(text, c => separates_phrases(c)) {
    parts.append(parse_phrase(tables, phrase, text))
  }

  if parts.is_empty() { fail :empty_name }
  if parts.size > max_parts { fail :too_many_parts }

  // Someone's only name may be "Kumari".
  if parts.all(part => part.is_title) { parts[parts.size - 1].is_title = false }
  Name {
    parts,
    has_male_title: has_title(tables, parts, :male),
    has_female_title: has_title(tables, parts, :female),
    has_word: parts.any(part => is_word(tables, part)),
  }
}
