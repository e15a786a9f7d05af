part of search

// What decides a verdict, of the fields of a Cost.
spec data Score { unpaired: Int, doubts: Int, words: Int, initials: Int }

spec fn Score.plus(self, other: Score) -> Score {
  Score {
    unpaired: @unpaired + other.unpaired,
    doubts: @doubts + other.doubts,
    words: @words + other.words,
    initials: @initials + other.initials,
  }
}

spec fn Cost.score(self) -> Score {
  Score { unpaired: @unpaired, doubts: @doubts, words: -@written_out, initials: @initials }
}

// Each part of the left name adds at most one to each field, so none can overflow.
spec fn Cost.is_within(self, limit: Int) -> Bool {
  0 <= @unpaired <= limit
    and 0 <= @doubts <= limit
    and -limit <= @written_out <= 0
    and 0 <= @initials <= limit
    and -limit <= @pairings <= 0
}

spec fn Search.score_of(self, pairing: Pairing) -> Score {
  Score {
    unpaired: 0,
    doubts: Int(verdicts.is_in_doubt(pairing)),
    words: Int(verdicts.pairs_words(@left, @right, pairing)),
    initials: Int(pairing.how is :initial),
  }
}

spec fn Search.needs_partner(self, at: Int) -> Bool {
  0 <= at < @left.parts.size and not @left.parts[at].is_title
}

spec fn Search.score_of_skipping(self, at: Int) -> Score {
  Score { unpaired: Int(@needs_partner(at)), doubts: 0, words: 0, initials: 0 }
}

// The score of some pairings, over the first `size` parts of the left name.
spec fn Search.score_up_to(self, all: [Pairing], size: Int) -> Score {
  Score {
    unpaired: range_list(0, size)
      .count(at => @needs_partner(at) and not all.any(it => it.left.has(at))),
    doubts: all.count(it => it.left.start < size and verdicts.is_in_doubt(it)),
    words: all.count(it => it.left.start < size and verdicts.pairs_words(@left, @right, it)),
    initials: all.count(it => it.left.start < size and it.how is :initial),
  }
}

spec fn has_bit(taken: u32, at: Int) -> Bool { 0 <= at < 12 and ((taken >> at) & 1) == 1 }

// Whether `taken` has a bit for just the parts of the right name that those pairings take.
spec fn marks(taken: u32, all: [Pairing], size: Int) -> Bool {
  every at in 0..12 {
    has_bit(taken, at) == all.any(it => it.left.start < size and it.right.has(at))
  }
}

// Whether a draft has dealt with just the first `size` parts, and its key and cost are its own.
spec fn Search.is_sound(self, taken: u32, draft: Draft, size: Int) -> Bool {
  opaque
  (every pairing in draft.alignment.pairings {
    @candidates.has(pairing) and pairing.left.end <= size
  })
    and marks(taken, draft.alignment.pairings, size)
    and draft.cost.score() == @score_up_to(draft.alignment.pairings, size)
}

spec fn Search.are_sound(self, drafts: Drafts, size: Int) -> Bool {
  every taken, draft in drafts { draft.cost.is_within(size) and @is_sound(taken, draft, size) }
}

spec fn is_mask_of(bits: u32, span: Span) -> Bool { bits == (1 << span.end) - (1 << span.start) }

proof fn adding_bits(taken: u32, wanted: u32, span: Span) {
  require is_mask_of(wanted, span)
  claim every at in 0..12 {
    has_bit(taken | wanted, at) == (has_bit(taken, at) or span.has(at))
  } by bits

  claim ((taken & wanted) == 0)
    == every at in 0..12 { not (has_bit(taken, at) and span.has(at)) } by bits
}

proof fn sound_at_first(search: Search, draft: Draft) {
  require draft.alignment.pairings.size == 0, draft.cost.is_within(0)
  claim search.is_sound(0, draft, 0)
}

proof fn bits_tell_room(search: Search, taken: u32, draft: Draft, pairing: Pairing, wanted: u32) {
  require search.is_sound(taken, draft, pairing.left.start), is_mask_of(wanted, pairing.right)
  require (taken & wanted) == 0
  claim draft.alignment.has_room_for(pairing)

  adding_bits(taken, wanted, pairing.right)
  prove every used in draft.alignment.pairings { not used.right.overlaps(pairing.right) } by {
    at = max(used.right.start, pairing.right.start)
    prove if used.right.has(at) { has_bit(taken, at) }
  }
}

proof fn sound_after_pairing(
  search: Search,
  taken: u32,
  before: Draft,
  pairing: Pairing,
  wanted: u32,
  after: Draft,
) {
  require search.is_sound(taken, before, pairing.left.start), is_mask_of(wanted, pairing.right)
  require search.candidates.has(pairing)
  require after.alignment.pairings == before.alignment.pairings + [pairing]
  require after.cost.score() == before.cost.score().plus(search.score_of(pairing))
  claim search.is_sound(taken | wanted, after, pairing.left.end)

  adding_bits(taken, wanted, pairing.right)
  prove marks(taken | wanted, after.alignment.pairings, pairing.left.end)
  prove every at in pairing.left.start..pairing.left.end {
    after.alignment.pairings.any(it => it.left.has(at))
  }

  range_list_join(0, pairing.left.start, pairing.left.end)
  prove search.score_up_to(after.alignment.pairings, pairing.left.end).unpaired
    == search.score_up_to(before.alignment.pairings, pairing.left.start).unpaired
}

proof fn sound_after_skipping(search: Search, taken: u32, before: Draft, at: Int, after: Draft) {
  require at >= 0,
    search.is_sound(taken, before, at),
    after.alignment.pairings == before.alignment.pairings
  require after.cost.score() == before.cost.score().plus(search.score_of_skipping(at))
  claim search.is_sound(taken, after, at + 1)
}
