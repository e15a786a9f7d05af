part of end_to_end

proof fn words_are_evidence(tables: Tables, left: Name, right: Name, paired: [Pairing]) {
  require every part in left.parts { names.is_marked_truly(tables, part) }
  require every part in right.parts { names.is_marked_truly(tables, part) }
  claim paired.count(pairing => is_evidence(tables, left, right, pairing))
    >= paired.count(pairing => verdicts.pairs_words(left, right, pairing))
}

proof fn a_match_has_evidence(tables: Tables, left: Name, right: Name, judgment: Judgment) {
  require lines.is_read_truly(tables, left), lines.is_read_truly(tables, right)
  require line_judge.get_alone(tables, left, right, judgment)

  spec alignment = judgment.alignment
  spec evidence = count_evidence(tables, left, right, alignment)
  claim if judgment.reason == :all_parts_agree {
    left.parts.any(part => part.is_full_word()) and right.parts.any(part => part.is_full_word())
  }

  claim if judgment.reason == :all_parts_agree {
    evidence >= if alignment.pairings.any(pairing => pairing.how is :initial) { 2 } else { 1 }
  }

  claim if judgment.reason == :all_parts_agree and evidence < 2 {
    not overlooks_capitals(left, right, at => alignment.uses_left(at))
      and not overlooks_capitals(right, left, at => alignment.uses_right(at))
  }

  words_are_evidence(tables, left, right, alignment.pairings)
}

proof fn full_words_are_typed(tables: Tables, name: Name, text: Str) {
  require lines.is_read_truly(tables, name)
  claim if names.are_the_words_of(name.parts, text)
      and name.parts.any(part => part.is_full_word()) {
    has_a_word(tables, text)
  }
}

proof fn own_titles_are_unshared(
  tables: Tables,
  name: Name,
  other: Name,
  kind: Title,
  titles: [Text],
  others: [Text],
) {
  require names.are_the_titles_of(titles, tables, name.parts, kind)
  require names.are_the_titles_of(others, tables, other.parts, kind)
  claim if has_own_title(tables, name, other, kind) { not verdicts.are_among(titles, others) }
}

proof fn own_titles_conflict(tables: Tables, left: Name, right: Name) {
  require names.has_its_titles(tables, left), names.has_its_titles(tables, right)
  claim if has_own_title(tables, left, right, :male)
      and has_own_title(tables, right, left, :female) {
    verdicts.are_man_and_woman(left.titles, right.titles)
      and verdicts.are_man_and_woman(right.titles, left.titles)
  }

  own_titles_are_unshared(tables, left, right, :male, left.titles.male, right.titles.male)
  own_titles_are_unshared(tables, right, left, :female, right.titles.female, left.titles.female)
}
