// Finds every way in which parts of one name could stand for parts of the other.

import ./names { Name, Part }

// Neighboring parts of a name, by position. `end` isn't included.
pub data Span { start: Int, end: Int } where 0 <= start < end <= names.max_parts

pub fn Span.has(self, position: Int) -> Bool { @start <= position < @end }

pub fn Span.overlaps(self, other: Span) -> Bool { @start < other.end and other.start < @end }

pub fn Span.parts_of(self, name: Name) -> [Part] { name.parts[@start..@end] }

pub type How = same

pub data Pairing { left: Span, right: Span, how: How }

pub fn Pairing.mirrored(self) -> Pairing { Pairing { left: @right, right: @left, how: @how } }

pub fn candidates(left: Name, right: Name) -> List<Pairing> {
  var found = List<Pairing>()
  for i, left_part in left.parts {
    for j, right_part in right.parts {
      if left_part.letters != right_part.letters { continue }
      found.push(Pairing {
        left: Span { start: i, end: i + 1 },
        right: Span { start: j, end: j + 1 },
        how: :same,
      })
    }
  }

  found
}
