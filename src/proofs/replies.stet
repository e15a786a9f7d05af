part of replies

// How many of the first `size` parts are written as `word`, and are in the span.
spec fn times_in(parts: [Part], size: Int, span: Span, word: Text) -> Int {
  require 0 <= size <= parts.size

  range_list(0, size).count(at => span.has(at) and parts[at].written == word)
}

// The pairings share no part, so between them they hold each paired part once.
proof fn pairings_add_up(left: Name, right: Name, alignment: Alignment) {
  claim every word: Text {
    alignment.pairings.sum(it => times_in(left.parts, left.parts.size, it.left, word))
        + range_list(0, left.parts.size)
          .count(at => not alignment.uses_left(at) and left.parts[at].written == word)
      == left.parts.count(part => part.written == word)
  } by {
    spans = alignment.pairings.map(pairing => pairing.left)
    spans_add_up_to(left.parts, left.parts.size, spans, word)
    prove every at in 0..left.parts.size {
      spans.any(span => span.has(at)) == alignment.uses_left(at)
    }
  }

  claim every word: Text {
    alignment.pairings.sum(it => times_in(right.parts, right.parts.size, it.right, word))
        + range_list(0, right.parts.size)
          .count(at => not alignment.uses_right(at) and right.parts[at].written == word)
      == right.parts.count(part => part.written == word)
  } by {
    spans = alignment.pairings.map(pairing => pairing.right)
    spans_add_up_to(right.parts, right.parts.size, spans, word)
    prove every at in 0..right.parts.size {
      spans.any(span => span.has(at)) == alignment.uses_right(at)
    }
  }
}

proof fn times_in_slice(parts: [Part], size: Int, span: Span, word: Text) {
  require 0 <= size <= parts.size
  claim times_in(parts, size, span, word)
    == parts[min(span.start, size)..min(span.end, size)].count(part => part.written == word)
  decreases size

  if size > 0 { times_in_slice(parts, size - 1, span, word) }
}

proof fn spans_add_up_to(parts: [Part], size: Int, spans: [Span], word: Text) {
  require 0 <= size <= parts.size
  require every at in 0..parts.size { spans.count(span => span.has(at)) <= 1 }
  claim spans.sum(span => times_in(parts, size, span, word)) + range_list(0, size)
      .count(at => not spans.any(span => span.has(at)) and parts[at].written == word)
    == parts[..size].count(part => part.written == word)
  decreases size

  if size > 0 {
    spans_add_up_to(parts, size - 1, spans, word)
    one_more_part(parts, size - 1, spans, word)
  }
}

proof fn one_more_part(parts: [Part], at: Int, spans: [Span], word: Text) {
  require 0 <= at < parts.size
  claim spans.sum(span => times_in(parts, at + 1, span, word))
    == spans.sum(span => times_in(parts, at, span, word))
      + if parts[at].written == word { spans.count(span => span.has(at)) } else { 0 }
  decreases spans.size

  if spans.size > 0 { one_more_part(parts, at, spans[..spans.size - 1], word) }
}
