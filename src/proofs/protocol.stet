part of protocol

proof fn words_are_evidence(tables: Tables, left: Name, right: Name, paired: [Pairing]) {
  require every part in left.parts { names.is_marked_truly(tables, part) }
  require every part in right.parts { names.is_marked_truly(tables, part) }
  claim paired.count(pairing => is_evidence(tables, left, right, pairing))
    >= paired.count(pairing => verdicts.pairs_words(left, right, pairing))
}

proof fn a_match_has_evidence(tables: Tables, left: Name, right: Name, judgment: Judgment) {
  require lines.is_read_truly(tables, left), lines.is_read_truly(tables, right)
  require line_judge.get_alone(tables, left, right, judgment)

  spec alignment = judgment.alignment
  spec evidence = count_evidence(tables, left, right, alignment)
  claim if judgment.reason == :all_parts_agree {
    left.parts.any(part => part.is_full_word()) and right.parts.any(part => part.is_full_word())
  }

  claim if judgment.reason == :all_parts_agree {
    evidence >= if alignment.pairings.any(pairing => pairing.how is :initial) { 2 } else { 1 }
  }

  claim if judgment.reason == :all_parts_agree and evidence < 2 {
    not overlooks_capitals(left, right, at => alignment.uses_left(at))
      and not overlooks_capitals(right, left, at => alignment.uses_right(at))
  }

  words_are_evidence(tables, left, right, alignment.pairings)
}

proof fn full_words_are_typed(tables: Tables, name: Name, text: Str) {
  require lines.is_read_truly(tables, name)
  claim if names.are_the_words_of(name.parts, text)
      and name.parts.any(part => part.is_full_word()) {
    has_a_word(tables, text)
  }
}

proof fn own_titles_are_unshared(
  tables: Tables,
  name: Name,
  other: Name,
  kind: Title,
  titles: [Text],
  others: [Text],
) {
  require names.are_the_titles_of(titles, tables, name.parts, kind)
  require names.are_the_titles_of(others, tables, other.parts, kind)
  claim if has_own_title(tables, name, other, kind) { not verdicts.are_among(titles, others) }
}

proof fn own_titles_conflict(tables: Tables, left: Name, right: Name) {
  require names.has_its_titles(tables, left), names.has_its_titles(tables, right)
  claim if has_own_title(tables, left, right, :male)
      and has_own_title(tables, right, left, :female) {
    verdicts.are_man_and_woman(left.titles, right.titles)
      and verdicts.are_man_and_woman(right.titles, left.titles)
  }

  own_titles_are_unshared(tables, left, right, :male, left.titles.male, right.titles.male)
  own_titles_are_unshared(tables, right, left, :female, right.titles.female, left.titles.female)
}

// How many of the first `size` parts are written as `word`, and are in the span.
spec fn times_in(parts: [Part], size: Int, span: Span, word: Text) -> Int {
  require 0 <= size <= parts.size

  range_list(0, size).count(at => span.has(at) and parts[at].written == word)
}

// The pairings share no part, so between them they hold each paired part once.
proof fn pairings_add_up(left: Name, right: Name, alignment: Alignment) {
  claim every word: Text {
    alignment.pairings.sum(it => times_in(left.parts, left.parts.size, it.left, word))
        + range_list(0, left.parts.size)
          .count(at => not alignment.uses_left(at) and left.parts[at].written == word)
      == left.parts.count(part => part.written == word)
  } by {
    spans = alignment.pairings.map(pairing => pairing.left)
    spans_add_up_to(left.parts, left.parts.size, spans, word)
    prove every at in 0..left.parts.size {
      spans.any(span => span.has(at)) == alignment.uses_left(at)
    }
  }

  claim every word: Text {
    alignment.pairings.sum(it => times_in(right.parts, right.parts.size, it.right, word))
        + range_list(0, right.parts.size)
          .count(at => not alignment.uses_right(at) and right.parts[at].written == word)
      == right.parts.count(part => part.written == word)
  } by {
    spans = alignment.pairings.map(pairing => pairing.right)
    spans_add_up_to(right.parts, right.parts.size, spans, word)
    prove every at in 0..right.parts.size {
      spans.any(span => span.has(at)) == alignment.uses_right(at)
    }
  }
}

proof fn times_in_slice(parts: [Part], size: Int, span: Span, word: Text) {
  require 0 <= size <= parts.size
  claim times_in(parts, size, span, word)
    == parts[min(span.start, size)..min(span.end, size)].count(part => part.written == word)
  decreases size

  if size > 0 { times_in_slice(parts, size - 1, span, word) }
}

proof fn spans_add_up_to(parts: [Part], size: Int, spans: [Span], word: Text) {
  require 0 <= size <= parts.size
  require every at in 0..parts.size { spans.count(span => span.has(at)) <= 1 }
  claim spans.sum(span => times_in(parts, size, span, word)) + range_list(0, size)
      .count(at => not spans.any(span => span.has(at)) and parts[at].written == word)
    == parts[..size].count(part => part.written == word)
  decreases size

  if size > 0 {
    spans_add_up_to(parts, size - 1, spans, word)
    one_more_part(parts, size - 1, spans, word)
  }
}

proof fn one_more_part(parts: [Part], at: Int, spans: [Span], word: Text) {
  require 0 <= at < parts.size
  claim spans.sum(span => times_in(parts, at + 1, span, word))
    == spans.sum(span => times_in(parts, at, span, word))
      + if parts[at].written == word { spans.count(span => span.has(at)) } else { 0 }
  decreases spans.size

  if spans.size > 0 { one_more_part(parts, at, spans[..spans.size - 1], word) }
}
