// Stops initials from hiding a slip. "Amit A." and "Amita A." would agree if each word were taken
// for the other name's initial, so those initials are put in doubt.

import ./names { Name }
import ./pairings { Pairing }
import ./runs { Span }

// Whether the span is one word that its name has more often than the other name does.
fn is_own_word(span: Span, name: Name, other: Name) -> Bool {
  proved require span.end <= name.parts.size

  [word] = span.parts_of(name) else return false
  name.parts.count(it => it.letters == word.letters)
    > other.parts.count(it => it.letters == word.letters)
}

// Returns the slips in which each word could pair with an initial instead.
pub fn among(left: Name, right: Name, all: [Pairing]) -> List<Pairing> {
  proved require every pairing in all { pairing.fits(left, right) }

  all.filter(slip => {
    slip.how is :close_spelling
      and is_own_word(slip.left, left, right)
      and is_own_word(slip.right, right, left)
      and all.any(it => it.how is :initial and it.left.overlaps(slip.left))
      and all.any(it => it.how is :initial and it.right.overlaps(slip.right))
  })
}

// Returns the pairing as `possible_initials` if it's an `initial` that takes a word of these slips.
pub fn doubt_initial(pairing: Pairing, slips: [Pairing]) -> Pairing {
  is_doubted = pairing.how is :initial
    and slips.any(slip => pairing.left.overlaps(slip.left) or pairing.right.overlaps(slip.right))
  if is_doubted { Pairing { ..pairing, how: :possible_initials } } else { pairing }
}
