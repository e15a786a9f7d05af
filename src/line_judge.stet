// Judges two name lines.

part proofs/line_judge

import ./judge { Judgment }
import ./lines { Line, Marker }
import ./names { Name }
import ./tables { Tables }
import ./verdicts { Reason }

// One of the applicant's names from each line, judged as if they'd been sent alone.
pub data Pair { left_at: Int, right_at: Int, judgment: Judgment, unpaired: Int }

pub data LineJudgment {
  reason: Reason,
  best: Pair,
  relatives: Judgment?,  // none unless they were compared
}

fn Pair.is_match(self) -> Bool { @judgment.reason.verdict == :full_match }

// The best pair has the lowest rank.
fn Pair.rank(self) -> (Int, Int, Int, Int) {
  (-Int(@judgment.reason), @unpaired, @left_at, @right_at)
}

// Whether the names get this judgment when they're sent alone.
pub spec fn get_alone(tables: Tables, left: Name, right: Name, judgment: Judgment) -> Bool {
  (judge.compare(tables, left, right) returns _) and judge.compare(tables, left, right) == judgment
}

spec fn reason_alone(tables: Tables, left: Name, right: Name) -> Reason? {
  opaque
  if judge.compare(tables, left, right) returns _ {
    judge.compare(tables, left, right).reason
  } else {
    none
  }
}

spec fn Pair.fits(self, left: [Name], right: [Name]) -> Bool {
  0 <= @left_at < left.size
    and 0 <= @right_at < right.size
    and @judgment.fits(left[@left_at], right[@right_at])
}

spec fn Pair.is_true(self, tables: Tables, left: [Name], right: [Name]) -> Bool {
  @fits(left, right) and get_alone(tables, left[@left_at], right[@right_at], @judgment)
}

fn judge_pairs(tables: Tables, left: [Name], right: [Name]) -> List<Pair> {
  claim every pair in result { pair.is_true(tables, left, right) }
  claim every pair in result {
    reason_alone(tables, left[pair.left_at], right[pair.right_at]) == pair.judgment.reason
  }

  claim every a in 0..left.size {
    every b in 0..right.size {
      any pair in result { pair.left_at == a and pair.right_at == b }
    }
  }

  var pairs = List<Pair>()
  for left_at, left_name in left {
    for right_at, right_name in right {
      judgment = judge.compare(tables, left_name, right_name)
      unpaired = verdicts.count_unpaired(left_name, at => judgment.alignment.uses_left(at))
        + verdicts.count_unpaired(right_name, at => judgment.alignment.uses_right(at))
      pairs.push(Pair { left_at, right_at, judgment, unpaired })
    }
  }

  pairs
}

// Two people can share a nickname, so all the names of one line or the other have to match.
fn aliases_conflict(left: Line, right: Line, pairs: [Pair]) -> Bool {
  claim result == leave_both_unmatched(left.names, right.names, pairs)

  (any at in 0..left.names.size {
    not pairs.any(pair => pair.left_at == at and pair.is_match())
  })
    and any at in 0..right.names.size {
      not pairs.any(pair => pair.right_at == at and pair.is_match())
    }
}

table are_comparable(left: Marker, right: Marker) -> Bool {
  :son_of or :daughter_of | :son_of or :daughter_of => true
  :wife_of                | :wife_of                => true
  _                       | _                       => false
}

// Two parents or two husbands are judged as if they'd been sent alone, and no other relatives are.
pub spec fn is_about_relatives(tables: Tables, left: Line, right: Line, found: Judgment?) -> Bool {
  if left.relative is some(a)
      and right.relative is some(b)
      and a.marker != :care_of
      and b.marker != :care_of
      and (a.marker == :wife_of) == (b.marker == :wife_of) {
    found is some(judgment) and get_alone(tables, a.name, b.name, judgment)
  } else {
    found is none
  }
}

pub spec fn fits_relatives(left: Line, right: Line, relatives: Judgment?) -> Bool {
  if left.relative is some(a) and right.relative is some(b) and relatives is some(judgment) {
    judgment.fits(a.name, b.name)
  } else {
    relatives is none
  }
}

fn judge_relatives(tables: Tables, left: Line, right: Line) -> Judgment? {
  claim is_about_relatives(tables, left, right, result)

  left_relative = try left.relative
  right_relative = try right.relative
  if not are_comparable(left_relative.marker, right_relative.marker) { return none }
  judge.compare(tables, left_relative.name, right_relative.name)
}

// Documents often shorten a relative's name, so extra parts and initials are no conflict.
fn relatives_conflict(judgment: Judgment) -> Bool {
  judgment.reason.verdict == :different
    or judgment.alignment.pairings.any(pairing => pairing.how.is_doubtful)
}

spec fn each_has_an_unmatched_name(tables: Tables, left: [Name], right: [Name]) -> Bool {
  (any a in left {
    every b in right { reason_alone(tables, a, b) != :all_parts_agree }
  })
    and any b in right {
      every a in left { reason_alone(tables, a, b) != :all_parts_agree }
    }
}

pub fn compare(tables: Tables, left: Line, right: Line) -> LineJudgment {
  claim result.best.fits(left.names, right.names) and fits_relatives(left, right, result.relatives)

  // The pair that's shown is one applicant's name from each line, so it has no part of a relative.
  claim result.best.is_true(tables, left.names, right.names)
  claim is_about_relatives(tables, left, right, result.relatives)

  // Nobody passes on a relative's name. All that the rest of a line can do is send a match to
  // review.
  claim result.reason == result.best.judgment.reason
    or (result.best.judgment.reason.verdict == :full_match
      and result.reason.verdict == :needs_review)

  // No other pair has a later reason.
  claim every a in left.names {
    every b in right.names {
      reason_alone(tables, a, b) is some(other) and Int(other) <= Int(result.best.judgment.reason)
    }
  }

  // Two bare names get the reason that they get alone.
  claim if left.is_one_name() and right.is_one_name() {
    result.reason == result.best.judgment.reason
  }

  // A match drops with the first of these that fits, and otherwise stands.
  claim if result.best.judgment.reason == :all_parts_agree {
    if verdicts.are_man_and_woman(left.titles(), right.titles()) {
      result.reason == :titles_conflict
    } else if each_has_an_unmatched_name(tables, left.names, right.names) {
      result.reason == :aliases_conflict
    } else if result.relatives is some(found)
        and (found.reason == :parts_conflict or found.has_doubt()) {
      result.reason == :relatives_conflict
    } else {
      result.reason == :all_parts_agree
    }
  }

  pairs = judge_pairs(tables, left.names, right.names)
  proof pairs_show_unmatched_names(tables, left.names, right.names, pairs)
  best = pairs.min_by(pair => pair.rank()) else panic("each line has a name")
  relatives = judge_relatives(tables, left, right)
  reason: Reason = if not best.is_match() {
    best.judgment.reason
  } else if verdicts.titles_conflict(left.titles(), right.titles()) {
    :titles_conflict
  } else if aliases_conflict(left, right, pairs) {
    :aliases_conflict
  } else if relatives is some(judgment) and relatives_conflict(judgment) {
    :relatives_conflict
  } else {
    :all_parts_agree
  }

  LineJudgment { reason, best, relatives }
}

pub proof fn swapping_never_changes_the_verdict(tables: Tables, left: Line, right: Line) {
  claim if compare(tables, left, right) returns forward {
    if compare(tables, right, left) returns backward { forward.reason == backward.reason }
  }

  prove every a in left.names {
    every b in right.names {
      reason_alone(tables, a, b) is none
        or reason_alone(tables, b, a) is none
        or reason_alone(tables, a, b) == reason_alone(tables, b, a)
    }
  } by {
    judge.swapping_never_changes_the_verdict(tables, a, b)
  }

  if left.relative is some(a) and right.relative is some(b) {
    judge.swapping_never_changes_the_verdict(tables, a.name, b.name)
    judge.swapping_never_hides_a_doubt(tables, a.name, b.name)
  }

  // The best pairs have one reason, and the same names are left without a match.
  if compare(tables, left, right) returns forward {
    if compare(tables, right, left) returns backward {
      prove forward.best.judgment.reason == backward.best.judgment.reason
      prove each_has_an_unmatched_name(tables, left.names, right.names)
        == each_has_an_unmatched_name(tables, right.names, left.names)
    }
  }
}

// Nobody is turned away for giving more aliases, wherever they're written, or for any relative.
pub proof fn adding_names_is_never_different(
  tables: Tables,
  left: Line,
  right: Line,
  longer_left: Line,
  longer_right: Line,
) {
  require every name in left.names { longer_left.names.has(name) }
  require every name in right.names { longer_right.names.has(name) }
  claim if compare(tables, left, right) returns before {
    if compare(tables, longer_left, longer_right) returns after {
      before.reason.verdict == :different or after.reason.verdict != :different
    }
  }
}
