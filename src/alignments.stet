// A choice of pairings that don't share any part.

import ./pairings { Pairing }

pub type Alignment { pub readonly pairings: List<Pairing> }
  // Each part of a name is used in at most one pairing.
  claim every position: Int { @pairings.count(pairing => pairing.left.has(position)) <= 1 }
  claim every position: Int { @pairings.count(pairing => pairing.right.has(position)) <= 1 }

pub fn Alignment.new() -> Alignment { Alignment { pairings: [] } }

pub fn Alignment.has_room_for(self, pairing: Pairing) -> Bool {
  @pairings.all(
    used => not used.right.overlaps(pairing.right) and not used.left.overlaps(pairing.left)
  )
}

pub fn Alignment.add(edit self, pairing: Pairing) {
  proved require @has_room_for(pairing)

  @pairings.push(pairing)
}

pub fn Alignment.mirrored(self) -> Alignment {
  claim every position: Int { result.uses_left(position) == @uses_right(position) }
  claim every position: Int { result.uses_right(position) == @uses_left(position) }
  claim result.pairings == @pairings.map(pairing => pairing.mirrored())
  claim every pairing in @pairings { result.pairings.has(pairing.mirrored()) }

  Alignment { pairings: @pairings.map(pairing => pairing.mirrored()) }
}

pub fn Alignment.uses_left(self, position: Int) -> Bool {
  @pairings.any(pairing => pairing.left.has(position))
}

pub fn Alignment.uses_right(self, position: Int) -> Bool {
  @pairings.any(pairing => pairing.right.has(position))
}
