// Judges two names.

import ./alignments { Alignment }
import ./names { Name }
import ./pairings
import ./search
import ./verdicts { Reason }

pub data Judgment { reason: Reason, alignment: Alignment }

fn compare_in_order(left: Name, right: Name) -> Judgment {
  alignment = search.best_alignment(left, right, pairings.candidates(left, right))
  Judgment { reason: verdicts.decide(left, right, alignment), alignment }
}

// Several alignments can be equally good. Searching in a fixed order means that swapping the names
// changes neither the verdict nor which of them the clerk is shown.
pub fn compare(left: Name, right: Name) -> Judgment {
  if left.parts <= right.parts { return compare_in_order(left, right) }
  swapped = compare_in_order(right, left)
  Judgment { reason: swapped.reason, alignment: swapped.alignment.mirrored() }
}

pub proof fn swapping_never_changes_the_verdict(left: Name, right: Name) {
  claim if compare(left, right) returns forward {
    if compare(right, left) returns backward { forward.reason == backward.reason }
  }
}
