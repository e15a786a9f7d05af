// A pairing of some parts of one name with some of the other, and its kinds.

import ./names { Name }
import ./runs { Span }

// A doubtful pairing is one for a person to look at. These go from the surest to the least sure.
pub table How       | is_doubtful: Bool {
  same              | false
  joined            | false
  variant           | false
  abbreviation      | false
  ending            | false
  initial           | false
  regrouped         | true
  close_spelling    | true
  joined_initial    | true
  joined_title      | true
  possible_initials | true
  first_word        | true
}

pub data Pairing {
  left: Span,
  right: Span,
  how: How,
  is_last_resort: Bool = false,  // so it loses a tie in the search
}

pub fn Pairing.mirrored(self) -> Pairing { Pairing { ..self, left: @right, right: @left } }

pub spec fn Pairing.fits(self, left: Name, right: Name) -> Bool {
  @left.end <= left.parts.size and @right.end <= right.parts.size
}

// Whether this has a full word on each side, and not just initials or titles.
pub fn Pairing.has_full_words(self, left: Name, right: Name) -> Bool {
  @how is not :initial
    and @left.parts_of(left).any(part => part.is_full_word())
    and @right.parts_of(right).any(part => part.is_full_word())
}
