// Spots spellings that the tables don't know, and slips of the keyboard.

// An edit adds, drops or changes a letter, or swaps two neighbors.
pub type Edits = Int where 0 <= it <= 2

fn is_within_edits(a: [u8], b: [u8], edits: Edits) -> Bool {
  decreases edits

  if (a.size - b.size).abs() > edits { return false }

  var at = 0
  while at < a.size and at < b.size and a[at] == b[at] { at += 1 }

  if at == a.size or at == b.size { return true }
  if edits == 0 { return false }

  is_swap = at + 1 < a.size and at + 1 < b.size and a[at] == b[at + 1] and a[at + 1] == b[at]
  is_within_edits(a[at + 1..], b[at + 1..], edits - 1)
    or is_within_edits(a[at + 1..], b[at..], edits - 1)
    or is_within_edits(a[at..], b[at + 1..], edits - 1)
    or (is_swap and is_within_edits(a[at + 2..], b[at + 2..], edits - 1))
}

// In a short word, one letter is the difference between "Ram" and "Raj".
table allowed_edits(longer_size: Int) -> Edits {
  0..=3 => 0
  4..=7 => 1
  else  => 2
}

pub fn are_close(a: Str, b: Str, max_edits: Edits = 2) -> Bool {
  is_within_edits(a, b, min(max_edits, allowed_edits(max(a.size, b.size))))
}
