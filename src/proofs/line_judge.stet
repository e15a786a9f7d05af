part of line_judge

spec fn matches_left(pairs: [Pair], at: Int) -> Bool {
  any pair in pairs {
    pair.left_at == at and pair.judgment.reason == :all_parts_agree
  }
}

spec fn matches_right(pairs: [Pair], at: Int) -> Bool {
  any pair in pairs {
    pair.right_at == at and pair.judgment.reason == :all_parts_agree
  }
}

spec fn leave_both_unmatched(left: [Name], right: [Name], pairs: [Pair]) -> Bool {
  (any at in 0..left.size { not matches_left(pairs, at) })
    and any at in 0..right.size { not matches_right(pairs, at) }
}

proof fn pairs_show_unmatched_names(tables: Tables, left: [Name], right: [Name], pairs: [Pair]) {
  require every pair in pairs {
    0 <= pair.left_at < left.size
      and 0 <= pair.right_at < right.size
      and reason_alone(tables, left[pair.left_at], right[pair.right_at]) == pair.judgment.reason
  }

  require every a in 0..left.size {
    every b in 0..right.size {
      any pair in pairs { pair.left_at == a and pair.right_at == b }
    }
  }

  claim leave_both_unmatched(left, right, pairs) == each_has_an_unmatched_name(tables, left, right)

  // Every two names have a pair, so the pairs tell which names of each side have a match.
  prove every at, a in left {
    matches_left(pairs, at) == any b in right { reason_alone(tables, a, b) == :all_parts_agree }
  }

  prove every at, b in right {
    matches_right(pairs, at) == any a in left { reason_alone(tables, a, b) == :all_parts_agree }
  }
}
