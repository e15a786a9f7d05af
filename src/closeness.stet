// Spots spellings that the tables don't know, and slips of the keyboard.

// An edit adds, drops or changes a letter, or swaps two neighbors.
pub type Edits = Int where 0 <= it <= 2

// Whether that many edits can turn `a` into `b`, trying each kind at each letter.
pub spec fn can_be_edited(a: [u8], b: [u8], edits: Int) -> Bool {
  decreases a.size + b.size

  if edits < 0 { return false }
  if a.size == 0 or b.size == 0 { return a.size + b.size <= edits }
  is_swap = a.size >= 2 and b.size >= 2 and a[0] == b[1] and a[1] == b[0]
  (a[0] == b[0] and can_be_edited(a[1..], b[1..], edits))
    or can_be_edited(a[1..], b[1..], edits - 1)
    or can_be_edited(a[1..], b, edits - 1)
    or can_be_edited(a, b[1..], edits - 1)
    or (is_swap and can_be_edited(a[2..], b[2..], edits - 1))
}

// The rule in NOTES.md for a close spelling.
pub spec fn is_a_slip(a: [u8], b: [u8], max_edits: Int) -> Bool {
  longer = max(a.size, b.size)
  can_be_edited(a, b, min(max_edits, if longer >= 8 { 2 } else if longer >= 4 { 1 } else { 0 }))
}

fn is_within_edits(a: [u8], b: [u8], edits: Edits) -> Bool {
  claim if result { can_be_edited(a, b, edits) }
  decreases edits

  if (a.size - b.size).abs() > edits { return false }

  var at = 0
  while at < a.size and at < b.size and a[at] == b[at] {
    invariant if can_be_edited(a[at..], b[at..], edits) { can_be_edited(a, b, edits) }

    at += 1
  }

  if at == a.size or at == b.size { return true }
  if edits == 0 { return false }

  is_swap = at + 1 < a.size and at + 1 < b.size and a[at] == b[at + 1] and a[at + 1] == b[at]
  is_within_edits(a[at + 1..], b[at + 1..], edits - 1)
    or is_within_edits(a[at + 1..], b[at..], edits - 1)
    or is_within_edits(a[at..], b[at + 1..], edits - 1)
    or (is_swap and is_within_edits(a[at + 2..], b[at + 2..], edits - 1))
}

// In a short word, one letter is the difference between "Ram" and "Raj".
table allowed_edits(longer_size: Int) -> Edits {
  0..=3 => 0
  4..=7 => 1
  else  => 2
}

pub fn are_close(a: Str, b: Str, max_edits: Edits = 2) -> Bool {
  claim if result { is_a_slip(a, b, max_edits) }

  is_within_edits(a, b, min(max_edits, allowed_edits(max(a.size, b.size))))
}

pub proof fn edits_can_be_undone(a: [u8], b: [u8]) {
  claim every edits: Int { can_be_edited(a, b, edits) == can_be_edited(b, a, edits) }
}
