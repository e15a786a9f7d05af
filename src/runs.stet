// The groups of neighboring parts that another document might write as one word.

import ./names { Name, Part }

// Neighboring parts of a name, by position. `end` isn't included.
pub data Span { start: Int, end: Int } where 0 <= start < end <= names.max_parts

pub fn Span.has(self, position: Int) -> Bool { @start <= position < @end }

pub fn Span.overlaps(self, other: Span) -> Bool { @start < other.end and other.start < @end }

pub fn Span.parts_of(self, name: Name) -> [Part] { name.parts[@start..@end] }

pub data Run {
  span: Span,
  parts: List<Part>,  // in the order that they're joined
  letters: Text,
  initials: Text,  // "rmv" for both "Ravi Mohan Varnekar" and "RM Varnekar"
} where not parts.is_empty()

fn initials_of(part: Part) -> Text {
  if part.could_be_initials { part.letters } else { part.letters.first_bytes(1) }
}

fn Run.new(span: Span, parts: [Part]) -> Run {
  Run {
    span,
    parts,
    letters: parts.map(part => part.letters).join(""),
    initials: parts.map(part => initials_of(part)).join(""),
  }
}

pub fn Run.is_one_part(self) -> Bool { @parts.size == 1 }

pub fn Run.is_all_initials(self) -> Bool { @parts.all(part => part.could_be_initials) }

pub fn Run.has_lone_letter(self) -> Bool { @parts.any(part => part.letters.size == 1) }

// Two neighbors are also joined backward, since "Devi, Tara" may be "Taradevi".
pub fn all_in(name: Name) -> List<Run> {
  var found = List<Run>()
  for start in 0..name.parts.size {
    for end in start + 1..=name.parts.size {
      span = Span { start, end }
      parts = span.parts_of(name)
      found.push(Run(span, parts))
      if parts.size == 2 { found.push(Run(span, parts.reversed())) }
    }
  }

  found
}
