part of search

// What decides a verdict, of the fields of a Cost.
spec data Score { unpaired: Int, regrouped: Int, doubts: Int, words: Int, initials: Int }

spec fn Score.plus(self, other: Score) -> Score {
  Score {
    unpaired: @unpaired + other.unpaired,
    regrouped: @regrouped + other.regrouped,
    doubts: @doubts + other.doubts,
    words: @words + other.words,
    initials: @initials + other.initials,
  }
}

spec fn Cost.score(self) -> Score {
  Score {
    unpaired: @unpaired,
    regrouped: @regrouped,
    doubts: @doubts,
    words: -@full_words,
    initials: @initials,
  }
}

// Each part of the left name adds at most one to each field, so none can overflow.
spec fn Cost.is_within(self, limit: Int) -> Bool {
  0 <= @unpaired <= limit
    and 0 <= @regrouped <= limit
    and 0 <= @doubts <= limit
    and -limit <= @full_words <= 0
    and 0 <= @initials <= limit
    and -limit <= @pairings <= 0
    and 0 <= @endings <= limit
    and 0 <= @first_words <= limit
}

spec fn Search.score_of(self, pairing: Pairing) -> Score {
  Score {
    unpaired: 0,
    regrouped: Int(pairing.how is :regrouped),
    doubts: Int(verdicts.is_in_doubt(pairing)),
    words: Int(verdicts.pairs_words(@left, @right, pairing)),
    initials: Int(pairing.how is :initial),
  }
}

spec fn Search.needs_partner(self, at: Int) -> Bool {
  0 <= at < @left.parts.size and not @left.parts[at].is_title
}

spec fn Search.has_capitals(self, at: Int) -> Bool { verdicts.has_own_capitals(@left, @right, at) }

spec fn Search.score_of_skipping(self, at: Int) -> Score {
  Score {
    unpaired: Int(@needs_partner(at)),
    regrouped: 0,
    doubts: 0,
    words: 0,
    initials: Int(@has_capitals(at)),
  }
}

spec fn Search.dropped_capitals(self, all: [Pairing], size: Int) -> Int {
  range_list(0, size).count(at => @has_capitals(at) and not all.any(it => it.left.has(at)))
}

// The score of some pairings, over the first `size` parts of the left name.
spec fn Search.score_up_to(self, all: [Pairing], size: Int) -> Score {
  Score {
    unpaired: range_list(0, size)
      .count(at => @needs_partner(at) and not all.any(it => it.left.has(at))),
    regrouped: all.count(it => it.left.start < size and it.how is :regrouped),
    doubts: all.count(it => it.left.start < size and verdicts.is_in_doubt(it)),
    words: all.count(it => it.left.start < size and verdicts.pairs_words(@left, @right, it)),
    initials: all.count(it => it.left.start < size and it.how is :initial)
      + @dropped_capitals(all, size),
  }
}

spec fn has_bit(taken: u32, at: Int) -> Bool { 0 <= at < 12 and ((taken >> at) & 1) == 1 }

// Whether `taken` has a bit for just the parts of the right name that those pairings take.
spec fn marks(taken: u32, all: [Pairing], size: Int) -> Bool {
  every at in 0..12 {
    has_bit(taken, at) == all.any(it => it.left.start < size and it.right.has(at))
  }
}

// Whether a draft has dealt with just the first `size` parts, and its key and cost are its own.
spec fn Search.is_sound(self, taken: u32, draft: Draft, size: Int) -> Bool {
  opaque
  (every pairing in draft.alignment.pairings {
    @candidates.has(pairing) and pairing.left.end <= size
  })
    and marks(taken, draft.alignment.pairings, size)
    and draft.cost.score() == @score_up_to(draft.alignment.pairings, size)
}

spec fn Search.are_sound(self, drafts: Drafts, size: Int) -> Bool {
  every taken, draft in drafts { draft.cost.is_within(size) and @is_sound(taken, draft, size) }
}

spec fn is_mask_of(bits: u32, span: Span) -> Bool { bits == (1 << span.end) - (1 << span.start) }

proof fn adding_bits(taken: u32, wanted: u32, span: Span) {
  require is_mask_of(wanted, span)
  claim every at in 0..12 {
    has_bit(taken | wanted, at) == (has_bit(taken, at) or span.has(at))
  } by bits

  claim ((taken & wanted) == 0)
    == every at in 0..12 { not (has_bit(taken, at) and span.has(at)) } by bits
}

proof fn sound_at_first(search: Search, draft: Draft) {
  require draft.alignment.pairings.size == 0, draft.cost.is_within(0)
  claim search.is_sound(0, draft, 0)
}

proof fn bits_tell_room(search: Search, taken: u32, draft: Draft, pairing: Pairing, wanted: u32) {
  require search.is_sound(taken, draft, pairing.left.start), is_mask_of(wanted, pairing.right)
  require (taken & wanted) == 0
  claim draft.alignment.has_room_for(pairing)

  adding_bits(taken, wanted, pairing.right)
}

proof fn sound_after_pairing(
  search: Search,
  taken: u32,
  before: Draft,
  pairing: Pairing,
  wanted: u32,
  after: Draft,
) {
  require search.is_sound(taken, before, pairing.left.start), is_mask_of(wanted, pairing.right)
  require search.candidates.has(pairing)
  require after.alignment.pairings == before.alignment.pairings + [pairing]
  require after.cost.score() == before.cost.score().plus(search.score_of(pairing))
  claim search.is_sound(taken | wanted, after, pairing.left.end)

  adding_bits(taken, wanted, pairing.right)
  prove marks(taken | wanted, after.alignment.pairings, pairing.left.end)
  prove every at in pairing.left.start..pairing.left.end {
    after.alignment.pairings.any(it => it.left.has(at))
  }

  range_list_join(0, pairing.left.start, pairing.left.end)
  prove search.score_up_to(after.alignment.pairings, pairing.left.end).unpaired
    == search.score_up_to(before.alignment.pairings, pairing.left.start).unpaired
  prove search.dropped_capitals(after.alignment.pairings, pairing.left.end)
    == search.dropped_capitals(before.alignment.pairings, pairing.left.start)
  counts_after_pairing(search, before.alignment.pairings, after.alignment.pairings, pairing)
}

proof fn counts_after_pairing(
  search: Search,
  before: [Pairing],
  after: [Pairing],
  pairing: Pairing,
) {
  require after == before + [pairing], every it in before { it.left.end <= pairing.left.start }

  spec start = pairing.left.start
  spec end = pairing.left.end
  spec sum = search.score_up_to(before, start).plus(search.score_of(pairing))
  claim search.score_up_to(after, end).regrouped == sum.regrouped
  claim search.score_up_to(after, end).doubts == sum.doubts
  claim search.score_up_to(after, end).words == sum.words
  claim search.score_up_to(after, end).initials - search.dropped_capitals(after, end)
    == sum.initials - search.dropped_capitals(before, start)
}

proof fn sound_after_skipping(search: Search, taken: u32, before: Draft, at: Int, after: Draft) {
  require at >= 0,
    search.is_sound(taken, before, at),
    after.alignment.pairings == before.alignment.pairings
  require after.cost.score() == before.cost.score().plus(search.score_of_skipping(at))
  claim search.is_sound(taken, after, at + 1)

  prove search.score_up_to(after.alignment.pairings, at + 1)
    == search.score_up_to(before.alignment.pairings, at).plus(search.score_of_skipping(at))
}

// The rest shows that the search keeps up with any rival alignment. Wherever the rival is between
// two pairings, some draft has taken the same parts of the right name, and scores no worse.

spec fn Score.is_at_most(self, other: Score) -> Bool {
  if @unpaired != other.unpaired { return @unpaired < other.unpaired }
  if @regrouped != other.regrouped { return @regrouped < other.regrouped }
  if @doubts != other.doubts { return @doubts < other.doubts }
  if @words != other.words { return @words > other.words }
  @initials <= other.initials
}

spec fn beats(drafts: Drafts, taken: u32, score: Score) -> Bool {
  drafts.get(taken) is some(draft) and draft.cost.score().is_at_most(score)
}

spec fn is_no_worse(after: Drafts, before: Drafts) -> Bool {
  every taken, draft in before { beats(after, taken, draft.cost.score()) }
}

spec fn mask_of(span: Span) -> u32 { u32.wrap((1 << span.end) - (1 << span.start)) }

spec fn Search.has_tried(self, extended: Drafts, drafts: Drafts, pairing: Pairing) -> Bool {
  every taken, draft in drafts {
    if (taken & mask_of(pairing.right)) == 0 {
      beats(extended, taken | mask_of(pairing.right), draft.cost.score().plus(@score_of(pairing)))
    }
  }
}

spec fn Search.has_skipped(self, extended: Drafts, drafts: Drafts, at: Int) -> Bool {
  every taken, draft in drafts {
    beats(extended, taken, draft.cost.score().plus(@score_of_skipping(at)))
  }
}

spec fn Search.has_advanced(self, after: [Drafts], before: [Drafts], at: Int) -> Bool {
  opaque
  after.size == before.size
    and 0 <= at < after.size - 1
    and (every size in at + 1..after.size { is_no_worse(after[size], before[size]) })
    and @has_skipped(after[at + 1], before[at], at)
    and every pairing in @candidates {
      if pairing.left.start == at {
        pairing.left.end < after.size and @has_tried(after[pairing.left.end], before[at], pairing)
      }
    }
}

spec fn Search.matches(self, drafts: Drafts, rival: Alignment, size: Int) -> Bool {
  opaque
  (every pairing in rival.pairings { not (pairing.left.start < size < pairing.left.end) })
    and any taken: u32 {
      marks(taken, rival.pairings, size)
        and beats(drafts, taken, @score_up_to(rival.pairings, size))
    }
}

spec fn Search.keeps_up(self, stages: [Drafts], rival: Alignment, at: Int) -> Bool {
  opaque
  any size, stage in stages { size >= at and @matches(stage, rival, size) }
}

proof fn still_beats(after: Drafts, before: Drafts, taken: u32, score: Score) {
  require is_no_worse(after, before), beats(before, taken, score)
  claim beats(after, taken, score)
}

proof fn keeps_up_at_first(search: Search, stages: [Drafts], rival: Alignment) {
  require stages.size > 0, stages[0].has(0), stages[0][0].cost.is_within(0)
  claim search.keeps_up(stages, rival, 0)
}

proof fn still_keeps_up(
  search: Search,
  after: [Drafts],
  before: [Drafts],
  rival: Alignment,
  at: Int,
) {
  require is_drawn_from(rival, search.candidates)
  require search.keeps_up(before, rival, at), search.has_advanced(after, before, at)
  claim search.keeps_up(after, rival, at + 1)

  prove every size in at..before.size {
    if search.matches(before[size], rival, size) { search.keeps_up(after, rival, at + 1) }
  } by {
    if size > at {
      still_matches(search, after[size], before[size], rival, size)
    } else if rival.pairings.find_where(it => it.left.start == at) is some(index) {
      matches_pairing(search, after[rival.pairings[index].left.end], before[at], rival, index)
    } else {
      matches_skipping(search, after[at + 1], before[at], rival, at)
    }
  }
}

proof fn still_matches(search: Search, after: Drafts, before: Drafts, rival: Alignment, size: Int) {
  require search.matches(before, rival, size), is_no_worse(after, before)
  claim search.matches(after, rival, size)
}

proof fn matches_skipping(
  search: Search,
  after: Drafts,
  before: Drafts,
  rival: Alignment,
  at: Int,
) {
  require at >= 0, search.matches(before, rival, at), search.has_skipped(after, before, at)
  require every pairing in rival.pairings { pairing.left.start != at }
  claim search.matches(after, rival, at + 1)

  score = search.score_up_to(rival.pairings, at)
  prove search.score_up_to(rival.pairings, at + 1) == score.plus(search.score_of_skipping(at))
  prove every taken: u32 {
    if marks(taken, rival.pairings, at) and beats(before, taken, score) {
      marks(taken, rival.pairings, at + 1)
        and beats(after, taken, search.score_up_to(rival.pairings, at + 1))
    }
  }
}

proof fn matches_pairing(
  search: Search,
  after: Drafts,
  before: Drafts,
  rival: Alignment,
  index: Int,
) {
  require 0 <= index < rival.pairings.size

  spec pairing = rival.pairings[index]

  require search.matches(before, rival, pairing.left.start),
    search.has_tried(after, before, pairing)

  claim search.matches(after, rival, pairing.left.end)

  alignments.shares_no_part(rival, index)
  score_with_pairing(search, rival, index)
  wanted = mask_of(pairing.right)
  prove every taken: u32 {
    if marks(taken, rival.pairings, pairing.left.start)
        and beats(before, taken, search.score_up_to(rival.pairings, pairing.left.start)) {
      marks(taken | wanted, rival.pairings, pairing.left.end)
        and beats(after, taken | wanted, search.score_up_to(rival.pairings, pairing.left.end))
    }
  } by {
    adding_bits(taken, wanted, pairing.right)
    prove (taken & wanted) == 0
    prove marks(taken | wanted, rival.pairings, pairing.left.end)
  }
}

proof fn score_with_pairing(search: Search, rival: Alignment, index: Int) {
  require 0 <= index < rival.pairings.size

  spec pairing = rival.pairings[index]
  claim search.score_up_to(rival.pairings, pairing.left.end)
    == search.score_up_to(rival.pairings, pairing.left.start).plus(search.score_of(pairing))

  alignments.shares_no_part(rival, index)
  Span { start, end } = pairing.left
  count_differs_at(
    rival.pairings,
    index,
    it => it.left.start < start and it.how is :regrouped,
    it => it.left.start < end and it.how is :regrouped,
  )
  count_differs_at(
    rival.pairings,
    index,
    it => it.left.start < start and verdicts.is_in_doubt(it),
    it => it.left.start < end and verdicts.is_in_doubt(it),
  )
  count_differs_at(
    rival.pairings,
    index,
    it => it.left.start < start and verdicts.pairs_words(search.left, search.right, it),
    it => it.left.start < end and verdicts.pairs_words(search.left, search.right, it),
  )
  count_differs_at(
    rival.pairings,
    index,
    it => it.left.start < start and it.how is :initial,
    it => it.left.start < end and it.how is :initial,
  )
  range_list_join(0, start, end)
}

// This is where the order of a Cost's fields has to follow the order of the reasons.
proof fn lower_score_is_no_worse(search: Search, taken: u32, draft: Draft, rival: Alignment) {
  spec size = search.left.parts.size

  require search.is_in_range(), is_drawn_from(rival, search.candidates)
  require search.is_sound(taken, draft, size), marks(taken, rival.pairings, size)
  require draft.cost.score().is_at_most(search.score_up_to(rival.pairings, size))

  claim rank_of(search.left, search.right, draft.alignment)
    <= rank_of(search.left, search.right, rival)

  whole_score(search, taken, draft.alignment)
  whole_score(search, taken, rival)
}

proof fn whole_score(search: Search, taken: u32, alignment: Alignment) {
  require search.is_in_range(), is_drawn_from(alignment, search.candidates)
  require marks(taken, alignment.pairings, search.left.parts.size)

  spec score = search.score_up_to(alignment.pairings, search.left.parts.size)
  claim (score.unpaired == 0) == verdicts.covers_left(search.left, alignment)
  claim 0 <= score.regrouped <= score.doubts
  claim (score.doubts > 0) == alignment.pairings.any(it => verdicts.is_in_doubt(it))
  claim score.words
    == alignment.pairings.count(it => verdicts.pairs_words(search.left, search.right, it))
  claim (score.initials > 0)
    == (alignment.pairings.any(it => it.how is :initial)
      or verdicts.drops_left_capitals(search.left, search.right, alignment))
  claim verdicts.drops_right_capitals(search.left, search.right, alignment)
    == any at in 0..search.right.parts.size {
      verdicts.has_own_capitals(search.right, search.left, at) and not has_bit(taken, at)
    }

  claim verdicts.covers_right(search.right, alignment)
    == every at, part in search.right.parts { part.is_title or has_bit(taken, at) }

  prove every pairing in alignment.pairings { pairing.left.start < search.left.parts.size }
  prove (search.dropped_capitals(alignment.pairings, search.left.parts.size) > 0)
    == range_list(0, search.left.parts.size)
      .any(at => search.has_capitals(at) and not alignment.uses_left(at))
  prove (search.dropped_capitals(alignment.pairings, search.left.parts.size) > 0)
    == verdicts.drops_left_capitals(search.left, search.right, alignment)
}

proof fn some_draft_is_no_worse(search: Search, stages: [Drafts], rival: Alignment) {
  spec size = search.left.parts.size

  require search.is_in_range(), is_drawn_from(rival, search.candidates), stages.size == size + 1
  require search.are_sound(stages[size], size), search.keeps_up(stages, rival, size)

  claim any _, draft in stages[size] {
    rank_of(search.left, search.right, draft.alignment) <= rank_of(search.left, search.right, rival)
  }

  prove every taken, draft in stages[size] {
    if marks(taken, rival.pairings, size)
        and beats(stages[size], taken, search.score_up_to(rival.pairings, size)) {
      rank_of(search.left, search.right, draft.alignment)
        <= rank_of(search.left, search.right, rival)
    }
  } by {
    lower_score_is_no_worse(search, taken, draft, rival)
  }
}
