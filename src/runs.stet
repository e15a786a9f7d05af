// The groups of neighboring parts that another document might write as one word.

import ./names { Name, Part }
import ./tables { Tables }

// Neighboring parts of a name, by position. `end` isn't included.
pub data Span { start: Int, end: Int } where 0 <= start < end <= names.max_parts

pub fn Span.has(self, position: Int) -> Bool { @start <= position < @end }

pub fn Span.overlaps(self, other: Span) -> Bool { @start < other.end and other.start < @end }

pub fn Span.parts_of(self, name: Name) -> [Part] { name.parts[@start..@end] }

pub data Run {
  span: Span,
  parts: List<Part>,  // in the order that they're joined
  letters: Text,
  key: Text,                      // the letters after the spelling rules
  initials: Text,                 // "rmv" for both "Ravi Mohan Varnekar" and "RM Warnekar"
  spellings: Set<Text> = Set(),   // the keys of the run and its variants
  expansions: Set<Text> = Set(),  // its keys with an abbreviation written out
  joins_initials: Bool = false,   // to an abbreviation, as "Md Al Amin" may
} where not parts.is_empty()

fn letters_of(parts: [Part]) -> Text { parts.map(part => part.letters).join("") }

// Each letter is respelled alone, or a rule for "ss" would make one initial of two.
fn initials_of(tables: Tables, part: Part) -> Text {
  letters = if part.could_be_initials { part.letters[..] } else { part.letters.first_bytes(1) }
  letters.char_list().map(letter => tables.key_of("{letter}")).join("")
}

// Returns the keys that result from replacing any one of the parts with one of its other forms.
fn keys_with_one_replaced(
  tables: Tables,
  parts: [Part],
  forms: fn(Part) -> List<Text>,
) -> Set<Text> {
  var keys = Set<Text>()
  for at, part in parts {
    for form in forms(part) {
      keys.add(tables.key_of("{letters_of(parts[..at])}{form}{letters_of(parts[at + 1..])}"))
    }
  }

  keys
}

fn has_initials_beside_abbreviation(tables: Tables, parts: [Part]) -> Bool {
  any at, part in parts {
    tables.is_abbreviation(part.letters)
      and any other_at, other in parts { other_at != at and other.could_be_initials }
  }
}

fn Run.new(tables: Tables, span: Span, parts: [Part]) -> Run {
  letters = letters_of(parts)
  initials = parts.map(part => initials_of(tables, part)).join("")
  var run = Run { span, parts, letters, key: tables.key_of(letters), initials }

  // The tables are for words. The rule for "rr" would make "Ravi" of "R. Ravi", and only an
  // abbreviation can look like initials.
  if run.has_lone_letter() { return run }
  run.expansions = keys_with_one_replaced(tables, parts, part => tables.expansions_of(part.letters))
  run.joins_initials = has_initials_beside_abbreviation(tables, parts)
  if run.has_initials() { return run }
  run.spellings = keys_with_one_replaced(tables, parts, part => tables.variants_of(part.letters))
  run.spellings.add(run.key)
  run
}

pub fn Run.is_one_part(self) -> Bool { @parts.size == 1 }

pub fn Run.is_all_initials(self) -> Bool { @parts.all(part => part.could_be_initials) }

pub fn Run.is_all_titles(self) -> Bool { @parts.all(part => part.is_title) }

pub fn Run.has_title(self) -> Bool { @parts.any(part => part.is_title) }

pub fn Run.has_initials(self) -> Bool { @parts.any(part => part.could_be_initials) }

fn Run.has_lone_letter(self) -> Bool { @parts.any(part => part.letters.size == 1) }

// Two neighbors are also joined backward, since "Devi, Tara" may be "Taradevi".
pub fn all_in(tables: Tables, name: Name) -> List<Run> {
  var found = List<Run>()
  for start in 0..name.parts.size {
    for end in start + 1..=name.parts.size {
      span = Span { start, end }
      parts = span.parts_of(name)
      found.push(Run(tables, span, parts))
      if parts.size == 2 { found.push(Run(tables, span, parts.reversed())) }
    }
  }

  found
}
