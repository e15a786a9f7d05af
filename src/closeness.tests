test "a longer word may differ by more" {
  expect not are_close("ram", "raj")
  expect are_close("ram", "rama")
  expect are_close("mohan", "mohna")
  expect not are_close("kalyani", "kalyesi")
  expect are_close("varnekar", "vernakar")
  expect not are_close("varnekar", "vernaker")
}

// The textbook table of distances between all prefixes.
fn plain_distance(a: [u8], b: [u8]) -> Int {
  var d = List.filled_by(a.size + 1, i => List.filled_by(b.size + 1, j => i + j))
  for i in 1..=a.size {
    for j in 1..=b.size {
      change = if a[i - 1] == b[j - 1] { 0 } else { 1 }
      d[i][j] = min(d[i - 1][j - 1] + change, min(d[i - 1][j], d[i][j - 1]) + 1)
      if i > 1 and j > 1 and a[i - 1] == b[j - 2] and a[i - 2] == b[j - 1] {
        d[i][j] = min(d[i][j], d[i - 2][j - 2] + 1)
      }
    }
  }

  d[a.size][b.size]
}

fn words_up_to(size: Int) -> List<Text> {
  var words: List<Text> = [""]
  if size == 0 { return words }
  for rest in words_up_to(size - 1) { words.extend(["a{rest}", "b{rest}", "c{rest}"]) }

  words
}

test "edits are counted as the textbook does, for all short words" {
  words = words_up_to(4)
  for a in words {
    for b in words {
      distance = plain_distance(a, b)
      for edits in 0..=2 { expect is_within_edits(a, b, edits) == (distance <= edits) }
    }
  }
}
