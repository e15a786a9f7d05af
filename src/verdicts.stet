// Decides what an alignment of two names amounts to.

import ./alignments { Alignment }
import ./names { Name }

// A lower rank is better for the applicant.
pub table Verdict | label: Str     | rank: Int {
  full_match      | "match"        | 0
  needs_review    | "needs_review" | 1
  different       | "different"    | 2
}

pub table Reason  | verdict: Verdict {
  all_parts_agree | :full_match
  extra_parts     | :needs_review
  parts_conflict  | :different
}

// Counts the parts that a match would need a partner for, and that have none.
pub fn count_unpaired(name: Name, is_paired: fn(Int) -> Bool) -> Int {
  var count = 0
  for position in 0..name.parts.size {
    if not is_paired(position) { count += 1 }
  }

  count
}

pub fn decide(left: Name, right: Name, alignment: Alignment) -> Reason {
  left_has_more = count_unpaired(left, position => alignment.uses_left(position)) > 0
  right_has_more = count_unpaired(right, position => alignment.uses_right(position)) > 0
  if left_has_more and right_has_more { return :parts_conflict }
  if left_has_more or right_has_more { return :extra_parts }
  :all_parts_agree
}
