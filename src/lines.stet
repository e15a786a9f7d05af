// Splits a name line, such as "Raju @ Rajendra Varnekar S/O Dinesh", into its names.

import unicode
import ./names { Name, Problem, Titles }
import ./tables { Tables }
import ./words { is_plain, words_of }

pub table Marker | label: Str {
  son_of         | "S/O"
  daughter_of    | "D/O"
  wife_of        | "W/O"
  care_of        | "C/O"
}

pub data Relative { marker: Marker, name: Name }

pub data Line {
  names: List<Name>,  // the applicant's, in written order
  relative: Relative?,
} where not names.is_empty()

pub spec fn Line.is_one_name(self) -> Bool { @names.size == 1 and @relative is none }

// The claims' own account of a line's titles, which leaves out the relative's.
pub spec fn Line.has_titles(self, titles: Titles) -> Bool {
  son: List<Text> = if @relative?.marker is some(:son_of) { ["s/o"] } else { [] }
  woman: List<Text> = if @relative?.marker is some(:daughter_of | :wife_of) {
    ["d/o or w/o"]
  } else {
    []
  }

  titles.male == @names.flat_map(name => name.titles.male) + son
    and titles.female == @names.flat_map(name => name.titles.female) + woman
}

// A marker's key has a slash, so it's never that of a title in the tables.
pub fn Line.titles(self) -> Titles {
  claim @has_titles(result)
  claim if @is_one_name() { result == @names[0].titles }

  var male = @names.flat_map(name => name.titles.male)
  var female = @names.flat_map(name => name.titles.female)
  match @relative?.marker {
    some(:son_of) => male.push("s/o")
    some(:daughter_of | :wife_of) => female.push("d/o or w/o")
    some(:care_of) | none => {}
  }

  Titles { male, female }
}

// A marker, and the text on each side of it.
data Cut { applicant: Str, marker: Marker, relative: Str }

fn is_blank(c: Char) -> Bool { c.is_space() or names.is_ignored(c) }

fn is_in_word(c: Char) -> Bool { unicode.is_letter(c) or names.is_ignored(c) }

fn marker_spelled(first: Str, second: Str) -> Marker? {
  letters = ("{names.plain_letters(first)}/{names.plain_letters(second)}") catch _ { return none }
  Marker.all.first_where(marker => marker.label.equals_no_case_ascii(letters))
}

// This takes the whole word on each side of the slash, so "Ramdas/O" and "S/Om" aren't markers.
fn cut_at_slash(before: Str, after: Str) -> Cut? {
  (head, _) = unicode.split_suffix_where(before, is_blank)
  (applicant, first) = unicode.split_suffix_where(head, is_in_word)
  (_, tail) = unicode.split_prefix_where(after, is_blank)
  (second, rest) = unicode.split_prefix_where(tail, is_in_word)
  marker = try marker_spelled(first, second)
  (_, next) = unicode.split_prefix_where(rest, is_blank)
  Cut { applicant, marker, relative: next.strip_prefix(":") else rest }
}

// Any other slash or colon stays in its name, which is then refused.
fn cuts_at_markers(text: Str) -> List<Cut> {
  claim text.has('/') or result.is_empty()

  var cuts = List<Cut>()
  for at, byte in text.bytes {
    if byte == '/' and cut_at_slash(text[..at], text[at + 1..]) is some(cut) { cuts.push(cut) }
  }

  cuts
}

// What the verdicts rely on in a name.
pub spec fn is_read_truly(tables: Tables, name: Name) -> Bool {
  names.has_its_titles(tables, name)
    and every part in name.parts { names.is_marked_truly(tables, part) }
}

fn parse_applicant(tables: Tables, text: Str) -> List<Name> fails Problem {
  claim if succeeds {
    result.size > 0 and every name in result { is_read_truly(tables, name) }
  }

  claim if is_plain(text) and text.size <= 400 and 1 <= words_of(text).size <= 12 { succeeds }
  claim if succeeds and not text.has('@') { names.parse(tables, text) returns _ }
  claim if not text.has('@') {
    succeeds == (names.parse(tables, text) succeeds)
      and if succeeds { result == [names.parse(tables, text)] }
  }

  pieces = text.split('@').list()

  // A text with no "@" is its own only piece.
  prove if not text.has('@') { pieces.size == 1 and pieces[0] == text }
  found = pieces.map(written => names.parse(tables, written))
  if found.sum(name => name.parts.size) > names.max_parts { fail :too_many_parts }
  found
}

pub fn parse(tables: Tables, text: Str) -> Line fails Problem {
  claim if text.size > 400 { fails :name_too_long }
  claim if is_plain(text) {
    succeeds == (text.size <= 400 and 1 <= words_of(text).size <= 12)
  }

  claim if is_plain(text) and succeeds {
    every name in result.names { names.are_the_words_of(name.parts, text) }
  }

  // A text with no slash and no "@" is just one name.
  claim if text.size <= 400 and not text.has('/') and not text.has('@') {
    succeeds == (names.parse(tables, text) succeeds)
      and if succeeds {
        result.names == [names.parse(tables, text)] and result.relative is none
      }
  }

  claim if succeeds {
    every name in result.names { is_read_truly(tables, name) }
  }

  if text.size > names.max_bytes { fail :name_too_long }
  cuts = cuts_at_markers(text)
  cut = cuts.first() else return Line { names: parse_applicant(tables, text), relative: none }
  if cuts.size > 1 or cut.relative.has('@') { fail :unclear_line }
  Line {
    names: parse_applicant(tables, cut.applicant),
    relative: Relative { marker: cut.marker, name: names.parse(tables, cut.relative) },
  }
}
