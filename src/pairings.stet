// Finds every way in which parts of one name could stand for parts of the other.

import ./names { Name, Part }

// Neighboring parts of a name, by position. `end` isn't included.
pub data Span { start: Int, end: Int } where 0 <= start < end <= names.max_parts

pub fn Span.has(self, position: Int) -> Bool { @start <= position < @end }

pub fn Span.overlaps(self, other: Span) -> Bool { @start < other.end and other.start < @end }

pub fn Span.parts_of(self, name: Name) -> [Part] { name.parts[@start..@end] }

pub type How = same | initial

pub data Pairing { left: Span, right: Span, how: How }

pub fn Pairing.mirrored(self) -> Pairing { Pairing { left: @right, right: @left, how: @how } }

// Whether this pairs real words on both sides, which initials or an abbreviation never do.
pub fn Pairing.is_written_out(self, left: Name, right: Name) -> Bool {
  @how is not :initial
    and @left.parts_of(left).any(part => part.is_full_word())
    and @right.parts_of(right).any(part => part.is_full_word())
}

// An initial may have two letters, as "Th." does for "Thangam".
fn is_initial_of(initial: Part, word: Part) -> Bool {
  initial.could_be_initials and word.is_full_word() and word.letters.starts_with(initial.letters)
}

fn relate(left: Part, right: Part) -> How? {
  if left.letters == right.letters { return :same }
  if is_initial_of(left, right) or is_initial_of(right, left) { return :initial }
  none
}

pub fn candidates(left: Name, right: Name) -> List<Pairing> {
  var found = List<Pairing>()
  for i, left_part in left.parts {
    for j, right_part in right.parts {
      how = relate(left_part, right_part) else continue
      found.push(Pairing {
        left: Span { start: i, end: i + 1 },
        right: Span { start: j, end: j + 1 },
        how,
      })
    }
  }

  found
}
