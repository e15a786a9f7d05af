// Judges two name lines.

import ./judge { Judgment }
import ./lines { Line, Marker }
import ./names { Name }
import ./tables { Tables }
import ./verdicts { Reason }

// One of the applicant's names from each line, judged as if they'd been sent alone.
pub data Pair { left_at: Int, right_at: Int, judgment: Judgment, unpaired: Int }

pub data LineJudgment {
  reason: Reason,
  best: Pair,
  relatives: Judgment?,  // none unless they were compared
}

fn Pair.is_match(self) -> Bool { @judgment.reason.verdict == :full_match }

// The best pair has the lowest rank.
fn Pair.rank(self) -> (Int, Int, Int, Int) {
  (-Int(@judgment.reason), @unpaired, @left_at, @right_at)
}

fn judge_pairs(tables: Tables, left: [Name], right: [Name]) -> List<Pair> {
  var pairs = List<Pair>()
  for left_at, left_name in left {
    for right_at, right_name in right {
      judgment = judge.compare(tables, left_name, right_name)
      unpaired = verdicts.count_unpaired(left_name, at => judgment.alignment.uses_left(at))
        + verdicts.count_unpaired(right_name, at => judgment.alignment.uses_right(at))
      pairs.push(Pair { left_at, right_at, judgment, unpaired })
    }
  }

  pairs
}

// Two people can share a nickname, so all the names of one line or the other have to match.
fn aliases_conflict(left: Line, right: Line, pairs: [Pair]) -> Bool {
  (any at in 0..left.names.size {
    not pairs.any(pair => pair.left_at == at and pair.is_match())
  })
    and any at in 0..right.names.size {
      not pairs.any(pair => pair.right_at == at and pair.is_match())
    }
}

table are_comparable(left: Marker, right: Marker) -> Bool {
  :son_of or :daughter_of | :son_of or :daughter_of => true
  :wife_of                | :wife_of                => true
  _                       | _                       => false
}

fn judge_relatives(tables: Tables, left: Line, right: Line) -> Judgment? {
  left_relative = try left.relative
  right_relative = try right.relative
  if not are_comparable(left_relative.marker, right_relative.marker) { return none }
  judge.compare(tables, left_relative.name, right_relative.name)
}

// Documents often shorten a relative's name, so extra parts and initials are no conflict.
fn relatives_conflict(judgment: Judgment) -> Bool {
  judgment.reason.verdict == :different
    or judgment.alignment.pairings.any(pairing => pairing.how.is_doubtful)
}

pub fn compare(tables: Tables, left: Line, right: Line) -> LineJudgment {
  pairs = judge_pairs(tables, left.names, right.names)
  best = pairs.min_by(pair => pair.rank()) else panic("each line has a name")
  relatives = judge_relatives(tables, left, right)
  reason: Reason = if not best.is_match() {
    best.judgment.reason
  } else if verdicts.titles_conflict(left.titles(), right.titles()) {
    :titles_conflict
  } else if aliases_conflict(left, right, pairs) {
    :aliases_conflict
  } else if relatives is some(judgment) and relatives_conflict(judgment) {
    :relatives_conflict
  } else {
    :all_parts_agree
  }

  LineJudgment { reason, best, relatives }
}

pub proof fn swapping_never_changes_the_verdict(tables: Tables, left: Line, right: Line) {
  claim if compare(tables, left, right) returns forward {
    if compare(tables, right, left) returns backward { forward.reason == backward.reason }
  }
}
