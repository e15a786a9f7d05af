part of judge

// The steps that prove the rules in judge.stet.

proof fn all_true_when_mirrored(tables: Tables, left: Name, right: Name, all: [Pairing]) {
  require every pairing in all { relations.is_true(tables, left, right, pairing) }
  claim every pairing in all { relations.is_true(tables, right, left, pairing.mirrored()) } by {
    relations.true_when_mirrored(tables, left, right, pairing)
  }
}

spec fn pairing_of(left_at: Int, right_at: Int) -> Pairing {
  require 0 <= left_at < 12, 0 <= right_at < 12

  Pairing {
    left: Span { start: left_at, end: left_at + 1 },
    right: Span { start: right_at, end: right_at + 1 },
    how: :same,
  }
}

// Pairs each of the first `size` parts of `short`, other than a title, with itself in `long`.
spec fn word_for_word(
  short: Name,
  long: Name,
  places: [Int],
  size: Int,
  is_short_left: Bool,
) -> Alignment {
  require is_contained(short, long, places), 0 <= size <= places.size
  claim result.pairings.size <= size
  claim every pairing in result.pairings {
    at = if is_short_left { pairing.left.start } else { pairing.right.start }
    at < size
      and not short.parts[at].is_title
      and pairing
        == if is_short_left { pairing_of(at, places[at]) } else { pairing_of(places[at], at) }
  }

  claim every at in 0..size {
    short.parts[at].is_title
      or if is_short_left { result.uses_left(at) } else { result.uses_right(at) }
  }

  decreases size

  if size == 0 { return Alignment.new() }
  at = size - 1
  before = word_for_word(short, long, places, at, is_short_left)
  if short.parts[at].is_title { return before }
  before.with_added(
    if is_short_left { pairing_of(at, places[at]) } else { pairing_of(places[at], at) }
  )
}

// Pairing each word with itself leaves nothing of `short` over, and the search can't do worse.
proof fn word_for_word_is_a_rival(tables: Tables, short: Name, long: Name, places: [Int]) {
  require is_contained(short, long, places)
  claim if compare(tables, short, long) returns judgment { judgment.reason.verdict != :different }

  if short <= long {
    if candidates.find(tables, short, long) returns found {
      rival = word_for_word(short, long, places, places.size, true)
      prove search.is_drawn_from(rival, found) and search.rank_of(short, long, rival) < 2
    }
  } else if candidates.find(tables, long, short) returns found {
    rival = word_for_word(short, long, places, places.size, false)
    prove search.is_drawn_from(rival, found) and search.rank_of(long, short, rival) < 2
  }
}

proof fn sure_pairings_spell_titles(tables: Tables, left: Name, right: Name) {
  claim every pairing: Pairing {
    if relations.is_true(tables, left, right, pairing) and not verdicts.is_in_doubt(pairing) {
      a = left.parts[pairing.left.start..pairing.left.end]
      b = right.parts[pairing.right.start..pairing.right.end]
      is_spelled_in_order(a, b) and is_spelled_in_order(b, a)
    }
  } by {
    left_title_is_spelled(tables, left, right, pairing)

    // The mirrored pairing is just as true.
    relations.true_when_mirrored(tables, left, right, pairing)

    // A title on the right is on the left of that one.
    left_title_is_spelled(tables, right, left, pairing.mirrored())
  }
}

proof fn left_title_is_spelled(tables: Tables, left: Name, right: Name, pairing: Pairing) {
  require relations.is_true(tables, left, right, pairing), not verdicts.is_in_doubt(pairing)

  spec title = left.parts[pairing.left.start..pairing.left.end]
  spec other = right.parts[pairing.right.start..pairing.right.end]
  claim is_spelled_in_order(title, other)

  if title.size == 1
      and title[0].is_title
      and other.size > 1
      and other.all(part => part.could_be_initials) {
    prove relations.are_related_whole(tables, pairing.how, title, other)
    prove other[0].could_be_initials and other[1].could_be_initials
  }
}

proof fn true_initials_are_written(tables: Tables, left: Name, right: Name) {
  claim every pairing: Pairing {
    if relations.is_true(tables, left, right, pairing) and pairing.how == :initial {
      a = left.parts[pairing.left.start..pairing.left.end]
      b = right.parts[pairing.right.start..pairing.right.end]
      are_written_initials(a, b) or are_written_initials(b, a)
    }
  } by {
    // An initial is found as the parts are written, or with an ending off one of them.
    a = left.parts[pairing.left.start..pairing.left.end]
    b = right.parts[pairing.right.start..pairing.right.end]
    prove every x in relations.readings(a) {
      every y in relations.readings(b) {
        if relations.are_related(tables, :initial, x, y) {
          are_written_initials(x, b) or are_written_initials(y, a)
        }
      }
    } by {
      cases relations.are_related_whole(tables, :initial, x, y)
    }
  }
}
