// A choice of pairings that don't share any part.

import ./pairings { Pairing }

pub type Alignment { pub readonly pairings: List<Pairing> }
  // Each part of a name is used in at most one pairing.
  claim every position: Int { @pairings.count(pairing => pairing.left.has(position)) <= 1 }
  claim every position: Int { @pairings.count(pairing => pairing.right.has(position)) <= 1 }

pub fn Alignment.new() -> Alignment { Alignment { pairings: [] } }

pub fn Alignment.has_room_for(self, pairing: Pairing) -> Bool {
  @pairings.all(
    used => not used.right.overlaps(pairing.right) and not used.left.overlaps(pairing.left)
  )
}

pub fn Alignment.add(edit self, pairing: Pairing) {
  proved require @has_room_for(pairing)

  @pairings.push(pairing)
}

pub fn Alignment.mirrored(self) -> Alignment {
  claim every position: Int { result.uses_left(position) == @uses_right(position) }
  claim every position: Int { result.uses_right(position) == @uses_left(position) }
  claim result.pairings == @pairings.map(pairing => pairing.mirrored())
  claim every pairing in @pairings { result.pairings.has(pairing.mirrored()) }

  Alignment { pairings: @pairings.map(pairing => pairing.mirrored()) }
}

pub fn Alignment.uses_left(self, position: Int) -> Bool {
  @pairings.any(pairing => pairing.left.has(position))
}

pub fn Alignment.uses_right(self, position: Int) -> Bool {
  @pairings.any(pairing => pairing.right.has(position))
}

// An alignment with one more pairing, for a proof to build a rival from.
pub spec fn Alignment.with_added(self, pairing: Pairing) -> Alignment {
  require @pairings.size < 12,
    not @uses_left(pairing.left.start),
    not @uses_right(pairing.right.start)
  require pairing.left.end == pairing.left.start + 1, pairing.right.end == pairing.right.start + 1
  claim result.pairings == @pairings + [pairing]

  Alignment { pairings: @pairings + [pairing] }
}

pub proof fn shares_no_part(alignment: Alignment, index: Int) {
  require 0 <= index < alignment.pairings.size

  spec pairing = alignment.pairings[index]
  claim every at, other in alignment.pairings {
    at == index or not (other.left.overlaps(pairing.left) or other.right.overlaps(pairing.right))
  } by {
    left = max(other.left.start, pairing.left.start)
    right = max(other.right.start, pairing.right.start)
    two_count_twice(alignment.pairings, at, index, it => it.left.has(left))
    two_count_twice(alignment.pairings, at, index, it => it.right.has(right))
  }
}

proof fn two_count_twice(all: [Pairing], a: Int, b: Int, passes: fn(Pairing) -> Bool) {
  require 0 <= a < all.size, 0 <= b < all.size
  claim if a != b and passes(all[a]) and passes(all[b]) { all.count(passes) >= 2 }
}
