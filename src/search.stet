// Finds the alignment with the best verdict. Taking the likeliest pairing first wouldn't do, since
// it can use up the only partner that another part has.
//
// The search goes through the left name in order. What can still be paired depends only on which
// parts of the right name are taken, so it keeps the cheapest draft for each such set.

import ./alignments { Alignment }
import ./names { Name }
import ./pairings { Pairing }
import ./runs { Span }
import ./verdicts

// Costs are compared field by field. Of two drafts that take the same parts of the right name, the
// cheaper must never end with a worse verdict, so this order has to follow `verdicts.decide`.
data Cost is Ordered {
  unpaired: Int = 0,  // parts of the left name, other than titles
  doubts: Int = 0,
  written_out: Int = 0,  // negated, since more is better
  initials: Int = 0,
  pairings: Int = 0,  // negated, since small pairings are the easiest to read
}

fn Cost.plus(self, other: Cost) -> Cost {
  Cost {
    unpaired: @unpaired + other.unpaired,
    doubts: @doubts + other.doubts,
    written_out: @written_out + other.written_out,
    initials: @initials + other.initials,
    pairings: @pairings + other.pairings,
  }
}

fn cost_of(left: Name, right: Name, pairing: Pairing) -> Cost {
  Cost {
    doubts: if pairing.how.is_doubtful { 1 } else { 0 },
    written_out: if pairing.is_written_out(left, right) { -1 } else { 0 },
    initials: if pairing.how is :initial { 1 } else { 0 },
    pairings: -1,
  }
}

data Draft { alignment: Alignment, cost: Cost }

// A key has a bit for each part of the right name that's taken.
type Drafts = Map<u32, Draft>

spec fn are_drawn_from(drafts: Drafts, candidates: [Pairing]) -> Bool {
  every _, draft in drafts {
    every pairing in draft.alignment.pairings { candidates.has(pairing) }
  }
}

fn bits_of(span: Span) -> u32 { (u32(1) << span.end) - (u32(1) << span.start) }

fn is_cheapest(drafts: Drafts, taken: u32, cost: Cost) -> Bool {
  rival = drafts.get(taken) else return true
  cost < rival.cost
}

fn extend_by_pairing(edit extended: Drafts, drafts: Drafts, pairing: Pairing, added: Cost) {
  claim every candidates: List<Pairing> {
    if are_drawn_from(old extended, candidates)
        and are_drawn_from(drafts, candidates)
        and candidates.has(pairing) {
      are_drawn_from(extended, candidates)
    }
  }

  wanted = bits_of(pairing.right)
  for taken_before, draft in drafts {
    if (taken_before & wanted) != 0 { continue }
    taken = taken_before | wanted
    cost = draft.cost.plus(added)
    if not is_cheapest(extended, taken, cost) { continue }

    // The test of the bits is a quick form of this one, on which the proof rests.
    if not draft.alignment.has_room_for(pairing) { continue }

    var alignment = copy draft.alignment
    alignment.add(pairing)
    extended[taken] = Draft { alignment, cost }
  }
}

fn extend_by_skipping(edit extended: Drafts, drafts: Drafts, added: Cost) {
  claim every candidates: List<Pairing> {
    if are_drawn_from(old extended, candidates) and are_drawn_from(drafts, candidates) {
      are_drawn_from(extended, candidates)
    }
  }

  for taken, draft in drafts {
    cost = draft.cost.plus(added)
    if is_cheapest(extended, taken, cost) { extended[taken] = Draft { ..draft, cost } }
  }
}

// Among drafts with the same verdict, the one that pairs the most is the best to show.
fn final_rank(left: Name, right: Name, draft: Draft) -> (Int, Cost) {
  unpaired = verdicts.count_unpaired(right, position => draft.alignment.uses_right(position))
  verdict = verdicts.decide(left, right, draft.alignment).verdict
  (verdict.rank, draft.cost.plus(Cost { unpaired }))
}

pub fn best_alignment(left: Name, right: Name, candidates: [Pairing]) -> Alignment {
  claim every pairing in result.pairings { candidates.has(pairing) }

  // Item n has the drafts that have dealt with the first n parts of the left name.
  var stages = List.filled(left.parts.size + 1, Map<u32, Draft>())
  stages[0][0] = Draft { alignment: Alignment.new(), cost: Cost {} }
  for position in 0..left.parts.size {
    invariant every stage in stages { are_drawn_from(stage, candidates) }

    drafts = replace(edit stages[position], Map<u32, Draft>())
    for pairing in candidates {
      invariant every stage in stages { are_drawn_from(stage, candidates) }

      if pairing.left.start != position { continue }
      cost = cost_of(left, right, pairing)
      extend_by_pairing(edit stages[pairing.left.end], drafts, pairing, cost)
    }

    unpaired = if left.parts[position].is_title { 0 } else { 1 }
    extend_by_skipping(edit stages[position + 1], drafts, Cost { unpaired })
  }

  finished = stages[left.parts.size].values()
  best = finished.min_by(draft => final_rank(left, right, draft))
    else panic("the draft that pairs nothing is always there")
  best.alignment
}
