part of judge

spec fn pairing_of(left_at: Int, right_at: Int) -> Pairing {
  require 0 <= left_at < 12, 0 <= right_at < 12

  Pairing {
    left: Span { start: left_at, end: left_at + 1 },
    right: Span { start: right_at, end: right_at + 1 },
    how: :same,
  }
}

// Pairs each of the first `size` parts of `short`, other than a title, with itself in `long`.
spec fn word_for_word(
  short: Name,
  long: Name,
  places: [Int],
  size: Int,
  is_short_left: Bool,
) -> Alignment {
  require is_contained(short, long, places), 0 <= size <= places.size
  claim result.pairings.size <= size
  claim every pairing in result.pairings {
    at = if is_short_left { pairing.left.start } else { pairing.right.start }
    at < size
      and not short.parts[at].is_title
      and pairing
        == if is_short_left { pairing_of(at, places[at]) } else { pairing_of(places[at], at) }
  }

  claim every at in 0..size {
    short.parts[at].is_title
      or if is_short_left { result.uses_left(at) } else { result.uses_right(at) }
  }

  decreases size

  if size == 0 { return Alignment.new() }
  at = size - 1
  before = word_for_word(short, long, places, at, is_short_left)
  if short.parts[at].is_title { return before }
  before.with_added(
    if is_short_left { pairing_of(at, places[at]) } else { pairing_of(places[at], at) }
  )
}

proof fn left_title_is_spelled(tables: Tables, left: Name, right: Name, pairing: Pairing) {
  require relations.is_true(tables, left, right, pairing), not verdicts.is_in_doubt(pairing)

  spec title = left.parts[pairing.left.start..pairing.left.end]
  spec other = right.parts[pairing.right.start..pairing.right.end]
  claim is_spelled_in_order(title, other)

  if title.size == 1
      and title[0].is_title
      and other.size > 1
      and other.all(part => part.could_be_initials) {
    prove relations.are_related_whole(tables, pairing.how, title, other)
    prove other[0].could_be_initials and other[1].could_be_initials
  }
}
