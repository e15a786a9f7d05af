// Finds the alignment with the best verdict. Taking the likeliest pairing first wouldn't do, since
// it can use up the only partner that another part has.
//
// The search goes through the left name in order. What can still be paired depends only on which
// parts of the right name are taken, so it keeps the cheapest draft for each such set.

part proofs/search

import ./alignments { Alignment }
import ./names { Name }
import ./pairings { Pairing }
import ./runs { Span }
import ./verdicts

// Costs are compared field by field. Of two drafts that take the same parts of the right name, the
// cheaper must never end with a worse verdict, so this order has to follow `verdicts.decide`.
// `best_alignment` breaks the ties that are left.
data Cost is Ordered {
  unpaired: Int = 0,   // parts of the left name, other than titles
  regrouped: Int = 0,  // these are doubts too, but one of them could hide two slips
  doubts: Int = 0,
  full_words: Int = 0,   // the pairings that have them, negated, since more is better
  initials: Int = 0,     // that stand for words, or that the left name may have set aside as titles
  pairings: Int = 0,     // negated, since small pairings are the easiest to read
  endings: Int = 0,      // so that "Ram" is paired with "Ram" sooner than with "Ramrao"
  first_words: Int = 0,  // so that "Kamal" is paired with "Kamala" sooner than with "Kamalnath"
}

fn Cost.plus(self, other: Cost) -> Cost {
  Cost {
    unpaired: @unpaired + other.unpaired,
    regrouped: @regrouped + other.regrouped,
    doubts: @doubts + other.doubts,
    full_words: @full_words + other.full_words,
    initials: @initials + other.initials,
    pairings: @pairings + other.pairings,
    endings: @endings + other.endings,
    first_words: @first_words + other.first_words,
  }
}

data Search { left: read Name, right: read Name, candidates: [Pairing] }

spec fn Search.is_in_range(self) -> Bool {
  every pairing in @candidates { pairing.fits(@left, @right) }
}

fn Search.cost_of(self, pairing: Pairing) -> Cost {
  claim result.score() == @score_of(pairing) and result.is_within(1)

  Cost {
    regrouped: if pairing.how is :regrouped { 1 } else { 0 },
    doubts: if pairing.how.is_doubtful { 1 } else { 0 },
    full_words: if pairing.has_full_words(@left, @right) { -1 } else { 0 },
    initials: if pairing.how is :initial { 1 } else { 0 },
    pairings: -1,
    endings: if pairing.how is :ending { 1 } else { 0 },
    first_words: if pairing.how is :first_word { 1 } else { 0 },
  }
}

fn Search.cost_of_skipping(self, position: Int) -> Cost {
  proved require 0 <= position < @left.parts.size
  claim result.score() == @score_of_skipping(position) and result.is_within(1)

  part = @left.parts[position]
  Cost {
    unpaired: if part.is_title { 0 } else { 1 },
    initials: if verdicts.may_be_own_initials(part, @right) { 1 } else { 0 },
  }
}

data Draft { alignment: Alignment, cost: Cost }

// A key has a bit for each part of the right name that's taken.
type Drafts = Map<u32, Draft>

fn bits_of(span: Span) -> u32 { (u32(1) << span.end) - (u32(1) << span.start) }

fn is_cheapest(drafts: Drafts, taken: u32, cost: Cost) -> Bool {
  rival = drafts.get(taken) else return true
  cost < rival.cost
}

fn Search.extend_by_pairing(self, edit extended: Drafts, drafts: Drafts, pairing: Pairing) {
  proved require @is_in_range(), @candidates.has(pairing)
  proved require @are_sound(drafts, pairing.left.start), @are_sound(extended, pairing.left.end)
  claim @are_sound(extended, pairing.left.end)
  claim is_no_worse(extended, old extended) and @has_tried(extended, drafts, pairing)

  wanted = bits_of(pairing.right)
  prove wanted == mask_of(pairing.right)
  added = @cost_of(pairing)
  for taken_before, draft in drafts {
    invariant @are_sound(extended, pairing.left.end) and is_no_worse(extended, old extended)
    invariant every key, it in drafts {
      if not _rest.has(key) and (key & wanted) == 0 {
        beats(extended, key | wanted, it.cost.score().plus(added.score()))
      }
    }

    if (taken_before & wanted) != 0 { continue }
    taken = taken_before | wanted
    cost = draft.cost.plus(added)
    if not is_cheapest(extended, taken, cost) { continue }

    proof bits_tell_room(self, taken_before, draft, pairing, wanted)
    var alignment = copy draft.alignment
    alignment.add(pairing)
    proof sound_after_pairing(self, taken_before, draft, pairing, wanted, Draft { alignment, cost })
    spec before = extended
    extended[taken] = Draft { alignment, cost }
    prove beats(extended, taken, draft.cost.score().plus(added.score()))
    prove is_no_worse(extended, before)
    prove every key, it in drafts {
      if key == taken_before or beats(before, key | wanted, it.cost.score().plus(added.score())) {
        beats(extended, key | wanted, it.cost.score().plus(added.score()))
      }
    } by {
      if key == taken_before {
        prove it == draft and (key | wanted) == taken
      } else {
        still_beats(extended, before, key | wanted, it.cost.score().plus(added.score()))
      }
    }
  }
}

fn Search.extend_by_skipping(self, edit extended: Drafts, drafts: Drafts, position: Int) {
  proved require 0 <= position < @left.parts.size
  proved require @are_sound(drafts, position), @are_sound(extended, position + 1)
  claim @are_sound(extended, position + 1)
  claim is_no_worse(extended, old extended) and @has_skipped(extended, drafts, position)

  added = @cost_of_skipping(position)
  for taken, draft in drafts {
    invariant @are_sound(extended, position + 1)
    invariant is_no_worse(extended, old extended)
    invariant every key, it in drafts {
      _rest.has(key) or beats(extended, key, it.cost.score().plus(@score_of_skipping(position)))
    }

    cost = draft.cost.plus(added)
    proof sound_after_skipping(self, taken, draft, position, Draft { ..draft, cost })
    if is_cheapest(extended, taken, cost) { extended[taken] = Draft { ..draft, cost } }
  }
}

// Item n of `stages` has the drafts that have dealt with the first n parts of the left name. This
// moves those at `position` on, in every way that they can go.
fn Search.advance(self, edit stages: List<Drafts>, position: Int) {
  proved require @is_in_range(),
    0 <= position < @left.parts.size,
    stages.size == @left.parts.size + 1
  proved require every size, stage in stages { @are_sound(stage, size) }
  claim stages.size == (old stages).size
  claim every size, stage in stages { @are_sound(stage, size) }
  claim if (old stages)[position].has(0) { stages[position + 1].has(0) }
  claim @has_advanced(stages, old stages, position)

  drafts = replace(edit stages[position], Map<u32, Draft>())
  for at, pairing in @candidates {
    invariant stages.size == (old stages).size
    invariant every size in position + 1..stages.size {
      is_no_worse(stages[size], (old stages)[size])
    }

    invariant every tried in @candidates[..at] {
      if tried.left.start == position { @has_tried(stages[tried.left.end], drafts, tried) }
    }

    invariant every size, stage in stages { @are_sound(stage, size) }

    if pairing.left.start != position { continue }
    @extend_by_pairing(edit stages[pairing.left.end], drafts, pairing)
  }

  @extend_by_skipping(edit stages[position + 1], drafts, position)
}

// Among drafts with the same verdict, the one that pairs the most is the best to show.
fn final_rank(left: Name, right: Name, draft: Draft) -> (Int, Cost) {
  proved require draft.cost.is_within(names.max_parts)
  proved require every pairing in draft.alignment.pairings { pairing.fits(left, right) }
  claim never panics
  claim result.0 == rank_of(left, right, draft.alignment)

  unpaired = verdicts.count_unpaired(right, position => draft.alignment.uses_right(position))
  verdict = verdicts.decide(left, right, draft.alignment).verdict
  (verdict.rank, draft.cost.plus(Cost { unpaired }))
}

pub spec fn is_drawn_from(alignment: Alignment, candidates: [Pairing]) -> Bool {
  every pairing in alignment.pairings { candidates.has(pairing) }
}

pub spec fn rank_of(left: Name, right: Name, alignment: Alignment) -> Int {
  match verdicts.first_reason_that_fits(left, right, alignment).verdict {
    :full_match => 0
    :needs_review => 1
    :different => 2
  }
}

pub fn best_alignment(left: Name, right: Name, candidates: [Pairing]) -> Alignment {
  proved require every pairing in candidates { pairing.fits(left, right) }
  claim never panics
  claim is_drawn_from(result, candidates)

  // No other choice of pairings has a better verdict.
  claim every rival: Alignment {
    if is_drawn_from(rival, candidates) {
      rank_of(left, right, result) <= rank_of(left, right, rival)
    }
  }

  // This order breaks the ties that Cost leaves. Two parts may be a slip in one order and pair
  // better in the other, as "La Lal" does with "Lalla", so the last resorts go last. Counting them
  // in Cost would change which pairings are shown in other ties.
  ordered = candidates.sorted_by(pairing => pairing.is_last_resort)
  first_best_alignment(left, right, ordered)
}

// Of drafts that cost the same, this keeps the first that it finds.
fn first_best_alignment(left: Name, right: Name, candidates: [Pairing]) -> Alignment {
  proved require every pairing in candidates { pairing.fits(left, right) }
  claim never panics
  claim is_drawn_from(result, candidates)
  claim every rival: Alignment {
    if is_drawn_from(rival, candidates) {
      rank_of(left, right, result) <= rank_of(left, right, rival)
    }
  }

  search = Search { left, right, candidates }
  var stages = List.filled(left.parts.size + 1, Map<u32, Draft>())
  stages[0][0] = Draft { alignment: Alignment.new(), cost: Cost {} }
  proof sound_at_first(search, stages[0][0])
  prove every rival: Alignment { search.keeps_up(stages, rival, 0) } by {
    keeps_up_at_first(search, stages, rival)
  }

  for position in 0..left.parts.size {
    invariant stages.size == left.parts.size + 1 and stages[position].has(0)
    invariant every rival: Alignment {
      if is_drawn_from(rival, candidates) { search.keeps_up(stages, rival, position) }
    }

    invariant every size, stage in stages { search.are_sound(stage, size) }

    spec before = stages
    search.advance(edit stages, position)
    prove every rival: Alignment {
      if is_drawn_from(rival, candidates) { search.keeps_up(stages, rival, position + 1) }
    } by {
      still_keeps_up(search, stages, before, rival, position)
    }
  }

  finished = stages[left.parts.size].values()
  prove every draft in finished {
    draft.cost.is_within(names.max_parts)
      and every pairing in draft.alignment.pairings { candidates.has(pairing) }
  }

  best = finished.min_by(draft => final_rank(left, right, draft))
    else panic("the draft that pairs nothing is always there")
  prove every draft in finished {
    rank_of(left, right, best.alignment) <= rank_of(left, right, draft.alignment)
  }

  prove every rival: Alignment {
    if is_drawn_from(rival, candidates) {
      rank_of(left, right, best.alignment) <= rank_of(left, right, rival)
    }
  } by {
    some_draft_is_no_worse(search, stages, rival)
  }

  best.alignment
}
