// Judges two name lines.

import ./judge { Judgment }
import ./lines { Line }
import ./names { Name }
import ./tables { Tables }
import ./verdicts { Reason }

// One of the applicant's names from each line, judged as if they'd been sent alone.
pub data Pair { left_at: Int, right_at: Int, judgment: Judgment, unpaired: Int }

pub data LineJudgment { reason: Reason, best: Pair }

fn Pair.is_match(self) -> Bool { @judgment.reason.verdict == :full_match }

// The best pair has the lowest rank.
fn Pair.rank(self) -> (Int, Int, Int, Int) {
  (-Int(@judgment.reason), @unpaired, @left_at, @right_at)
}

fn judge_pairs(tables: Tables, left: [Name], right: [Name]) -> List<Pair> {
  var pairs = List<Pair>()
  for left_at, left_name in left {
    for right_at, right_name in right {
      judgment = judge.compare(tables, left_name, right_name)
      unpaired = verdicts.count_unpaired(left_name, at => judgment.alignment.uses_left(at))
        + verdicts.count_unpaired(right_name, at => judgment.alignment.uses_right(at))
      pairs.push(Pair { left_at, right_at, judgment, unpaired })
    }
  }

  pairs
}

// Two people can share a nickname, so all the names of one line or the other have to match.
fn aliases_conflict(left: Line, right: Line, pairs: [Pair]) -> Bool {
  (any at in 0..left.names.size {
    not pairs.any(pair => pair.left_at == at and pair.is_match())
  })
    and any at in 0..right.names.size {
      not pairs.any(pair => pair.right_at == at and pair.is_match())
    }
}

pub fn compare(tables: Tables, left: Line, right: Line) -> LineJudgment {
  pairs = judge_pairs(tables, left.names, right.names)
  best = pairs.min_by(pair => pair.rank()) else panic("each line has a name")
  reason: Reason = if not best.is_match() {
    best.judgment.reason
  } else if verdicts.titles_conflict(left.titles(), right.titles()) {
    :titles_conflict
  } else if aliases_conflict(left, right, pairs) {
    :aliases_conflict
  } else {
    :all_parts_agree
  }

  LineJudgment { reason, best }
}
