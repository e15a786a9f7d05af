// Splits a name line, such as "Raju @ Rajendra Varnekar S/O Dinesh", into its names.

import unicode
import ./names { Name, Problem, Titles }
import ./tables { Tables }

pub table Marker | label: Str {
  son_of         | "S/O"
  daughter_of    | "D/O"
  wife_of        | "W/O"
  care_of        | "C/O"
}

pub data Relative { marker: Marker, name: Name }

pub data Line {
  names: List<Name>,  // the applicant's, in written order
  relative: Relative?,
} where not names.is_empty()

// A marker's key has a slash, so it's never that of a title in the tables.
pub fn Line.titles(self) -> Titles {
  var male = @names.flat_map(name => name.titles.male)
  var female = @names.flat_map(name => name.titles.female)
  match @relative?.marker {
    some(:son_of) => male.push("s/o")
    some(:daughter_of | :wife_of) => female.push("d/o or w/o")
    some(:care_of) | none => {}
  }

  Titles { male, female }
}

// A marker, and the text on each side of it.
data Cut { applicant: Str, marker: Marker, relative: Str }

fn is_blank(c: Char) -> Bool { c.is_space() or names.is_ignored(c) }

fn is_in_word(c: Char) -> Bool { unicode.is_letter(c) or names.is_ignored(c) }

fn marker_spelled(first: Str, second: Str) -> Marker? {
  letters = ("{names.plain_letters(first)}/{names.plain_letters(second)}") catch _ { return none }
  Marker.all.first_where(marker => marker.label.equals_no_case_ascii(letters))
}

// This takes the whole word on each side of the slash, so "Ramdas/O" and "S/Om" aren't markers.
fn cut_at_slash(before: Str, after: Str) -> Cut? {
  (head, _) = unicode.split_suffix_where(before, is_blank)
  (applicant, first) = unicode.split_suffix_where(head, is_in_word)
  (_, tail) = unicode.split_prefix_where(after, is_blank)
  (second, rest) = unicode.split_prefix_where(tail, is_in_word)
  marker = try marker_spelled(first, second)
  (_, next) = unicode.split_prefix_where(rest, is_blank)
  Cut { applicant, marker, relative: next.strip_prefix(":") else rest }
}

// Any other slash or colon stays in its name, which is then refused.
fn cuts_at_markers(text: Str) -> List<Cut> {
  var cuts = List<Cut>()
  for at, byte in text.bytes {
    if byte == '/' and cut_at_slash(text[..at], text[at + 1..]) is some(cut) { cuts.push(cut) }
  }

  cuts
}

fn parse_applicant(tables: Tables, text: Str) -> List<Name> fails Problem {
  var found = List<Name>()
  for written in text.split('@') { found.push(names.parse(tables, written)) }

  if found.sum(name => name.parts.size) > names.max_parts { fail :too_many_parts }
  found
}

pub fn parse(tables: Tables, text: Str) -> Line fails Problem {
  if text.size > names.max_bytes { fail :name_too_long }
  cuts = cuts_at_markers(text)
  cut = cuts.first() else return Line { names: parse_applicant(tables, text), relative: none }
  if cuts.size > 1 or cut.relative.has('@') { fail :unclear_line }
  Line {
    names: parse_applicant(tables, cut.applicant),
    relative: Relative { marker: cut.marker, name: names.parse(tables, cut.relative) },
  }
}
