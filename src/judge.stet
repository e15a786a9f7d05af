// Judges two names.

import ./alignments { Alignment }
import ./names { Name }
import ./pairings
import ./runs { Span }
import ./search
import ./tables { Tables }
import ./verdicts { Reason }

pub data Judgment { reason: Reason, alignment: Alignment }

spec fn has_only_initials_and_titles(name: Name) -> Bool {
  every part in name.parts {
    part.letters.size == 1 or part.could_be_initials or part.is_title
  }
}

spec fn has_word(name: Name, span: Span) -> Bool {
  any position in 0..name.parts.size {
    span.has(position)
      and name.parts[position].letters.size > 1
      and not name.parts[position].could_be_initials
      and not name.parts[position].is_title
  }
}

fn compare_in_order(tables: Tables, left: Name, right: Name) -> Judgment {
  alignment = search.best_alignment(left, right, pairings.candidates(tables, left, right))
  Judgment { reason: verdicts.decide(left, right, alignment), alignment }
}

// Several alignments can be equally good. Searching in a fixed order means that swapping the names
// changes neither the verdict nor which of them the clerk is shown.
pub fn compare(tables: Tables, left: Name, right: Name) -> Judgment {
  // Initials alone never produce a full match.
  claim if has_only_initials_and_titles(left) or has_only_initials_and_titles(right) {
    result.reason.verdict != :full_match
  }

  // Nor do they where each name has a word, but those words aren't paired with each other.
  claim if result.reason.verdict == :full_match {
    any pairing in result.alignment.pairings {
      pairing.how != :initial and has_word(left, pairing.left) and has_word(right, pairing.right)
    }
  }

  // A match overlooks no part of either name, other than a title.
  claim if result.reason.verdict == :full_match {
    verdicts.overlooks_nothing(left, right, result.alignment)
  }

  if left <= right { return compare_in_order(tables, left, right) }
  swapped = compare_in_order(tables, right, left)
  Judgment { reason: swapped.reason, alignment: swapped.alignment.mirrored() }
}

pub proof fn swapping_never_changes_the_verdict(tables: Tables, left: Name, right: Name) {
  claim if compare(tables, left, right) returns forward {
    if compare(tables, right, left) returns backward { forward.reason == backward.reason }
  }
}
