// Splits a written name into its parts.

import unicode
import ./tables { Tables, Title, is_vowel }
import ./words { is_plain, words_of }

pub const max_bytes = 400

// The search for the best pairing can take twice as long with each further part.
pub const max_parts = 12

pub table Problem     | message: Str {
  empty_name          | "has no letters"
  name_too_long       | "has more than 400 bytes"
  too_many_parts      | "has more than 12 parts"
  unclear_line        | "has a second marker such as S/O, or an @ after a marker"
  unsupported_writing | "has a digit, a symbol or a letter that isn't from a to z"
}

pub data Part is Ordered {
  letters: Text,            // only a to z, with no accents
  written: Text,            // as the clerk typed it
  could_be_initials: Bool,  // as "R" and "RK" could
  could_be_title: Bool,     // wherever it stands, unless the variants list it as a name
  is_title: Bool,           // so it needs no partner
  is_two_capitals: Bool,    // as "MS" is, which may be initials even if it's a title
} where not letters.is_empty(), letters.bytes.is_ascii(), letters.size > 1 or could_be_initials

// "Prof" isn't set aside in "R. K. Prof", but it's still no evidence of who this is.
pub fn Part.is_full_word(self) -> Bool {
  not @could_be_initials and not @could_be_title and not @is_title
}

// The keys of the titles that are set aside, so that "Sree" is "Sri".
pub data Titles is Ordered { male: List<Text>, female: List<Text> }

// The order of two names decides which of two equally good alignments is shown, so a change to the
// order of these fields, or to a Part's, can change a reply.
pub data Name is Ordered {
  parts: List<Part>,
  titles: Titles,
  is_all_capitals: Bool,  // so capitals don't mark any of its parts as initials
} where 1 <= parts.size <= max_parts

fn separates_phrases(c: Char) -> Bool { c is ',' | '(' | ')' }

fn separates_parts(c: Char) -> Bool {
  claim if c is 'a'..='z' | 'A'..='Z' { not result }
  claim if c is ' ' | '.' | '-' { result }

  c.is_space() or c == '.' or unicode.category(c) is :dash_punctuation
}

fn is_apostrophe(c: Char) -> Bool { c is '\'' | '`' | '‘' | '’' | 'ʼ' }

fn is_accent(c: Char) -> Bool { c is '\u{300}'..='\u{36f}' }

// Another script is refused, since comparing it letter by letter with a romanized name would
// wrongly call the two different.
pub fn plain_letters(written: Str) -> Text fails Problem {
  claim if succeeds {
    every c in result.bytes { c is 'a'..='z' }
  }

  claim if written.bytes.all(c => c.is_letter()) { succeeds and result == written.lower_ascii() }

  if written.bytes.all(c => c.is_letter()) { return written.lower_ascii() }

  var letters = ""
  for typed in written.chars {
    for c in unicode.fold_full(unicode.nfkd("{typed}")).chars {
      // NFKD also spells out symbols, and makes "TM" of "™".
      if c is 'a'..='z' and unicode.is_letter(typed) {
        letters.push_char(c)
      } else if not (is_accent(c) or is_apostrophe(c) or unicode.is_default_ignorable(c)) {
        fail :unsupported_writing
      }
    }
  }

  letters
}

// Whether a name reads the same without this character, as it does without an apostrophe.
pub fn is_ignored(c: Char) -> Bool {
  letters = plain_letters("{c}") catch _ { return false }
  letters.is_empty()
}

// "Jha" and "Pri" can be said, and "Rka" can't.
fn can_begin_a_word(first: u8, second: u8) -> Bool {
  is_vowel(first) or is_vowel(second) or second is 'h' | 'l' | 'r' | 'w'
}

// Many documents are all in capitals, so only a word's shape can tell "APJ" from "RAM".
fn looks_like_initials(letters: Str) -> Bool {
  claim result == is_shaped_like_initials(letters)

  if letters.size <= 2 { return true }
  if is_vowel(letters[0]) and letters.ends_with("sh") { return false }  // as in "Ansh"
  if letters.size == 3 and not can_begin_a_word(letters[0], letters[1]) { return true }
  not letters.bytes[1..].any(letter => is_vowel(letter))
}

fn is_in_capitals(text: Str) -> Bool { text == unicode.upper(text) }

// Marks a part by its own letters. Whether it's set aside as a title depends on where it stands.
fn Part.new(tables: Tables, take letters: Text, written: Str) -> Part {
  Part {
    could_be_initials: looks_like_initials(letters) and not tables.lists_as_name(letters),
    could_be_title: tables.title_of(letters) is not none and not tables.lists_as_name(letters),
    is_title: false,
    is_two_capitals: letters.size == 2 and is_in_capitals(written),
    letters,
    written,
  }
}

// Whether a part is a listed abbreviation or title that isn't marked as initials. Capitals mark
// them in "SK Ravi" and "SK. Ravi", but not in "SK RAVI".
pub fn Name.has_as_short_form(self, tables: Tables, part: Part) -> Bool {
  (tables.is_abbreviation(part.letters) or tables.title_of(part.letters) is not none)
    and (@is_all_capitals or not is_in_capitals(part.written))
}

// The claims' own account of which short words are initials, from NOTES.md.
spec fn is_shaped_like_initials(letters: [u8]) -> Bool {
  size = letters.size
  size <= 2
    or (size == 3
      and letters[0] is not 'a' | 'e' | 'i' | 'o' | 'u' | 'y'
      and letters[1] is not 'a' | 'e' | 'i' | 'o' | 'u' | 'y' | 'h' | 'l' | 'r' | 'w')
    or ((every at in 1..size { letters[at] is not 'a' | 'e' | 'i' | 'o' | 'u' | 'y' })
      and not (letters[0] is 'a' | 'e' | 'i' | 'o' | 'u' | 'y' and letters[size - 2..] == "sh"))
}

// This goes by the letters and the tables, and not by how a part was marked.
pub spec fn is_initials_or_title(tables: Tables, letters: Str) -> Bool {
  letters.size == 1
    or ((is_shaped_like_initials(letters) or tables.title_of(letters) is not none)
      and not tables.lists_as_name(letters))
}

pub spec fn are_two_plain_capitals(written: [u8]) -> Bool {
  written.size == 2 and every c in written { c is 'A'..='Z' }
}

pub spec fn is_marked_truly(tables: Tables, part: Part) -> Bool {
  part.could_be_initials
      == (is_shaped_like_initials(part.letters) and not tables.lists_as_name(part.letters))
    and part.could_be_title
      == (tables.title_of(part.letters) is not none and not tables.lists_as_name(part.letters))
    and (not part.is_title or (part.letters.size > 1 and tables.title_of(part.letters) is not none))
    and (part.is_two_capitals or not are_two_plain_capitals(part.written))
}

// The parts are the text's words, in order, with none dropped or changed but for its case.
pub spec fn are_the_words_of(parts: [Part], text: [u8]) -> Bool {
  parts.map(part => part.written.bytes) == words_of(text)
    and every part in parts { part.letters == part.written.lower_ascii() }
}

// Whether `stem` is the part without one listed ending, and is marked by its own letters.
pub spec fn is_stem_of(tables: Tables, stem: Part, part: Part) -> Bool {
  tables.has_stem(part.letters, stem.letters)
    and stem.is_title == part.is_title
    and stem.could_be_initials
      == (is_shaped_like_initials(stem.letters) and not tables.lists_as_name(stem.letters))
}

// Returns the part without each ending that it has. A title is still a title without one.
pub fn Part.stems(self, tables: Tables) -> List<Part> {
  claim every stem in result { is_stem_of(tables, stem, self) }

  tables.stems_of(@letters)
    .map(stem => Part { ..Part(tables, stem, @written), is_title: @is_title })
}

// A title has to lead its phrase, since "Kumari Tara" has one and "Tara Kumari" doesn't.
fn parse_phrase(tables: Tables, phrase: Str, is_all_capitals: Bool) -> List<Part> fails Problem {
  spec is_plain_phrase = every c in phrase.bytes { c.is_letter() or c is ' ' | '.' | '-' }
  claim if is_plain_phrase { succeeds and are_the_words_of(result, phrase) }
  claim if succeeds {
    every part in result { is_marked_truly(tables, part) }
  }

  var parts = List<Part>()
  pieces = words.split(phrase, c => separates_parts(c))
  separators = phrase.char_list().filter(c => separates_parts(c))
  for at, written in pieces {
    invariant if is_plain_phrase {
      parts.map(part => part.written.bytes) == pieces[..at].flat_map(piece => words_of(piece))
        and every part in parts { part.letters == part.written.lower_ascii() }
    }

    proof if is_plain_phrase { words.letters_are_one_word(written) }
    letters = plain_letters(written)
    if letters.is_empty() { continue }
    var part = Part(tables, letters, written)

    // In "MS Varnekar" the capitals mark initials, but not in "MS VARNEKAR" or "DR. Meena".
    has_dot = separators.get(at) == '.'
    is_written_as_initials = part.is_two_capitals and not has_dot and not is_all_capitals
    part.is_title = parts.all(it => it.is_title)
      and tables.title_of(part.letters) is not none
      and not is_written_as_initials
    parts.push(part)
  }

  parts
}

pub spec fn are_the_titles_of(keys: [Text], tables: Tables, parts: [Part], kind: Title) -> Bool {
  (every key in keys {
    any part in parts {
      key.bytes == tables.respelled(part.letters)
        and part.is_title
        and tables.title_of(part.letters) == kind
    }
  })
    and every part in parts {
      if part.is_title and tables.title_of(part.letters) == kind {
        any key in keys { key.bytes == tables.respelled(part.letters) }
      }
    }
}

pub spec fn has_its_titles(tables: Tables, name: Name) -> Bool {
  are_the_titles_of(name.titles.male, tables, name.parts, :male)
    and are_the_titles_of(name.titles.female, tables, name.parts, :female)
}

fn title_keys(tables: Tables, parts: [Part], kind: Title) -> List<Text> {
  claim are_the_titles_of(result, tables, parts, kind)

  parts
    .filter(part => part.is_title and tables.title_of(part.letters) == kind)
    .map(part => tables.key_of(part.letters))
}

pub fn parse(tables: Tables, text: Str) -> Name fails Problem {
  // A plain name is refused only for its size, so never for having just one word.
  claim if is_plain(text) {
    succeeds == (text.size <= 400 and 1 <= words_of(text).size <= 12)
  }

  claim if is_plain(text) and succeeds { are_the_words_of(result.parts, text) }

  // The verdicts go by these marks.
  claim if succeeds {
    every part in result.parts { is_marked_truly(tables, part) }
  }

  claim if succeeds {
    every part in result.parts {
      if part.is_full_word() { not is_initials_or_title(tables, part.letters) }
    }
  }

  claim if succeeds { has_its_titles(tables, result) }

  // Some part always needs a partner.
  claim if succeeds {
    any part in result.parts { not part.is_title }
  }

  if text.size > max_bytes { fail :name_too_long }

  is_all_capitals = is_in_capitals(text)
  var parts = List<Part>()
  var only_name_at: Int? = none  // the part to keep, should they all be titles
  phrases = words.split(text, c => separates_phrases(c))
  for at, phrase in phrases {
    invariant if is_plain(text) {
      parts.map(part => part.written.bytes) == phrases[..at].flat_map(it => words_of(it))
        and every part in parts { part.letters == part.written.lower_ascii() }
    }

    parts.append(parse_phrase(tables, phrase, is_all_capitals))
    if parts.last() is some(last) and not last.could_be_title { only_name_at = parts.size - 1 }
  }

  if parts.is_empty() { fail :empty_name }
  if parts.size > max_parts { fail :too_many_parts }

  // Someone's only name may be "Kumari", in "Smt. Kumari" or "Kumari (Smt.)", but not "Kumari Sri".
  if parts.all(part => part.is_title) { parts[only_name_at else (parts.size - 1)].is_title = false }

  Name {
    parts,
    titles: Titles {
      male: title_keys(tables, parts, :male),
      female: title_keys(tables, parts, :female),
    },
    is_all_capitals,
  }
}

pub proof fn having_no_surname_is_never_an_error(tables: Tables, word: Str) {
  require 1 <= word.size <= 400, every c in word.bytes { c.is_letter() }
  claim parse(tables, word).parts.size == 1
}
