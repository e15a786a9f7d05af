// Judges two names.

import ./alignments { Alignment }
import ./names { Name }
import ./pairings
import ./search
import ./verdicts { Reason }

pub data Judgment { reason: Reason, alignment: Alignment }

pub fn compare(left: Name, right: Name) -> Judgment {
  alignment = search.best_alignment(left, right, pairings.candidates(left, right))
  Judgment { reason: verdicts.decide(left, right, alignment), alignment }
}
