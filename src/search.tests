// Compares the search with trying every alignment.
import ./candidates
import ./helpers { Entries, Rows, shipped, written }
import ./tables { Tables }

// These are few, and related in every way, so that pairings compete for the same parts.
type Word =
  | ravi
  | rawi
  | rani
  | mohan
  | ravimohan
  | mohanrao
  | rao
  | r
  | m
  | rm
  | md
  | mohammed
  | sri
  | sriravi
  | smt
  | kumari

type Words = List<Word> where 1 <= it.size <= 4

fn name_of(words: [Word]) -> Name { names.parse(shipped, written(words)) }

fn shares_a_part(a: Pairing, b: Pairing) -> Bool {
  any position in 0..names.max_parts {
    (a.left.has(position) and b.left.has(position))
      or (a.right.has(position) and b.right.has(position))
  }
}

// The verdict counts first, then the unpaired parts, and then the pairings that are regrouped.
type Rank = (Int, Int, Int)

fn rank_by_hand(left: Name, right: Name, alignment: Alignment) -> Rank {
  unpaired = verdicts.count_unpaired(left, at => alignment.uses_left(at))
    + verdicts.count_unpaired(right, at => alignment.uses_right(at))
  regrouped = alignment.pairings.count(pairing => pairing.how is :regrouped)
  (verdicts.decide(left, right, alignment).verdict.rank, unpaired, regrouped)
}

// Returns the best rank among all the ways to add some of `rest` to `chosen`.
fn best_rank(left: Name, right: Name, chosen: Alignment, rest: [Pairing]) -> Rank {
  var best = rank_by_hand(left, right, chosen)
  for at, pairing in rest {
    if chosen.pairings.any(other => shares_a_part(other, pairing)) { continue }
    var more = copy chosen
    more.add(pairing)
    best = min(best, best_rank(left, right, more, rest[at + 1..]))
  }

  best
}

fn searched_rank(tables: Tables, left: Name, right: Name) -> Rank {
  rank_by_hand(left, right, best_alignment(left, right, candidates.find(tables, left, right)))
}

// The search is run from both sides, so the order that `judge.compare` picks can't be hiding a
// rule that's lopsided.
fn expect_best(tables: Tables, left: Name, right: Name) {
  best = best_rank(left, right, Alignment.new(), candidates.find(tables, left, right))
  expect searched_rank(tables, left, right) == best
  expect searched_rank(tables, right, left) == best
}

test "no alignment has a better verdict than the one that's found" (left: Words, right: Words) {
  expect_best(shipped, name_of(left), name_of(right))
}

// Random names seldom come near a match, which is where the order of the costs matters.
test "the best alignment is found for all names of three words that are closely related" {
  set_time_limit(120s)
  related: List<Word> = [:ravi, :rani, :r, :mohan, :ravimohan, :sri]
  var all = List<Name>()
  for a in related {
    for b in related {
      for c in related { all.push(name_of([a, b, c])) }
    }
  }

  for at, left in all {
    for right in all[at..] { expect_best(shipped, left, right) }
  }
}

// "Kumari KM Tara" matches "Tara Kumari" only if it's "KM" that gets the partner.
test "the best alignment is found where titles in capitals compete for a partner" {
  related = ["KM", "KUMARI", "K M", "TARA", "KUMARITARA"]
  var all = List<Name>()
  for a in related {
    for b in related {
      for rest in ["", "TARA"] { all.push(names.parse(shipped, "{a} {b} {rest}")) }
    }
  }

  for at, left in all {
    for right in all[at..] { expect_best(shipped, left, right) }
  }
}

test "the best alignment is found where parts may be regrouped, or be slips" {
  related = ["Kamal Anita", "Kamala Nita", "Kamalani Ta", "Kamalanita", "Nita", "Kamal", "Sri"]
  all = related.flat_map(a => related.map(b => names.parse(shipped, "{a} {b}")))
  for at, left in all {
    for right in all[at..] { expect_best(shipped, left, right) }
  }
}

test "the best alignment is found with any tables" (rows: Rows, left: Entries, right: Entries) {
  supplied = helpers.tables_of(rows)
  expect_best(supplied, names.parse(supplied, written(left)), names.parse(supplied, written(right)))
}
