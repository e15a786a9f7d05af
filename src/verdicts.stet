// Decides what an alignment of two names amounts to.

import ./alignments { Alignment }
import ./names { Name, Part, Titles }
import ./pairings { Pairing }
import ./runs { Span }

// A lower rank is better for the applicant.
pub table Verdict | label: Str     | rank: Int {
  full_match      | "match"        | 0
  needs_review    | "needs_review" | 1
  different       | "different"    | 2
}

// These are in README.md's order. Of two pairs of names, the one with the later reason is better.
pub table Reason     | verdict: Verdict {
  parts_conflict     | :different
  extra_parts        | :needs_review
  doubtful_pairing   | :needs_review
  titles_conflict    | :needs_review
  initials_only      | :needs_review
  too_few_full_words | :needs_review
  aliases_conflict   | :needs_review
  relatives_conflict | :needs_review
  all_parts_agree    | :full_match
}

claim every reason: Reason {
  (reason.verdict == :full_match) == (reason == :all_parts_agree)
}

// "R. Varnekar" could be anyone in Ravi Varnekar's family, so one word isn't enough.
const full_words_beside_an_initial = 2

// Counts the parts that a match would need a partner for, and that have none.
pub fn count_unpaired(name: Name, is_paired: fn(Int) -> Bool) -> Int {
  var count = 0
  for position, part in name.parts {
    if not part.is_title and not is_paired(position) { count += 1 }
  }

  count
}

fn has_more(titles: [Text], others: [Text]) -> Bool {
  claim result == not are_among(titles, others)

  titles.any(title => titles.count(it => it == title) > others.count(it => it == title))
}

fn could_be_husband_and_wife(husband: Titles, wife: Titles) -> Bool {
  has_more(husband.male, wife.male) and has_more(wife.female, husband.female)
}

// A title that both have doesn't tell them apart, and may be a word of the name, as in
// "Smt. Sri Tara" and "Sri Tara".
pub fn titles_conflict(left: Titles, right: Titles) -> Bool {
  claim result == are_man_and_woman(left, right)

  could_be_husband_and_wife(left, right) or could_be_husband_and_wife(right, left)
}

// "MS VARNEKAR" may be M. S. Varnekar, so that title says something that "KM VARNEKAR" doesn't.
pub fn may_be_own_initials(part: Part, other: Name) -> Bool {
  part.is_title and part.is_two_capitals and not other.parts.any(it => it.letters == part.letters)
}

fn sets_initials_aside(name: Name, other: Name, is_paired: fn(Int) -> Bool) -> Bool {
  claim result
    == any at in 0..name.parts.size { has_own_capitals(name, other, at) and not is_paired(at) }

  any position, part in name.parts { may_be_own_initials(part, other) and not is_paired(position) }
}

pub spec fn covers_left(left: Name, alignment: Alignment) -> Bool {
  every position, part in left.parts { part.is_title or alignment.uses_left(position) }
}

pub spec fn covers_right(right: Name, alignment: Alignment) -> Bool {
  every position, part in right.parts { part.is_title or alignment.uses_right(position) }
}

spec fn has_word(name: Name, span: Span) -> Bool {
  any position, part in name.parts {
    span.has(position)
      and part.letters.size > 1
      and not part.could_be_initials
      and not part.could_be_title
      and not part.is_title
  }
}

pub spec fn pairs_words(left: Name, right: Name, pairing: Pairing) -> Bool {
  pairing.how != :initial and has_word(left, pairing.left) and has_word(right, pairing.right)
}

pub spec fn rests_on_a_word(left: Name, right: Name, alignment: Alignment) -> Bool {
  any pairing in alignment.pairings { pairs_words(left, right, pairing) }
}

pub spec fn is_in_doubt(pairing: Pairing) -> Bool {
  pairing.how is :regrouped | :close_spelling | :joined_initial | :joined_title | :possible_initials
    | :first_word
}

pub spec fn are_among(titles: [Text], others: [Text]) -> Bool {
  opaque
  every title in titles {
    titles.count(it => it == title) <= others.count(it => it == title)
  }
}

pub spec fn are_man_and_woman(left: Titles, right: Titles) -> Bool {
  not (are_among(left.male, right.male) or are_among(right.female, left.female))
    or not (are_among(right.male, left.male) or are_among(left.female, right.female))
}

// Whether this part is a title in two capitals, and no part of the other name has its letters.
pub spec fn has_own_capitals(name: Name, other: Name, at: Int) -> Bool {
  0 <= at < name.parts.size
    and name.parts[at].is_title
    and name.parts[at].is_two_capitals
    and every part in other.parts { part.letters != name.parts[at].letters }
}

pub spec fn drops_left_capitals(left: Name, right: Name, alignment: Alignment) -> Bool {
  any at in 0..left.parts.size {
    has_own_capitals(left, right, at) and not alignment.uses_left(at)
  }
}

pub spec fn drops_right_capitals(left: Name, right: Name, alignment: Alignment) -> Bool {
  any at in 0..right.parts.size {
    has_own_capitals(right, left, at) and not alignment.uses_right(at)
  }
}

// The table of reasons in README.md, row by row.
pub spec fn first_reason_that_fits(left: Name, right: Name, alignment: Alignment) -> Reason {
  words = alignment.pairings.count(pairing => pairs_words(left, right, pairing))
  needs_two_words = alignment.pairings.any(pairing => pairing.how is :initial)
    or drops_left_capitals(left, right, alignment)
    or drops_right_capitals(left, right, alignment)
  if not covers_left(left, alignment) and not covers_right(right, alignment) {
    :parts_conflict
  } else if not covers_left(left, alignment) or not covers_right(right, alignment) {
    :extra_parts
  } else if alignment.pairings.any(pairing => is_in_doubt(pairing)) {
    :doubtful_pairing
  } else if are_man_and_woman(left.titles, right.titles) {
    :titles_conflict
  } else if words == 0 {
    :initials_only
  } else if words == 1 and needs_two_words {
    :too_few_full_words
  } else {
    :all_parts_agree
  }
}

pub fn decide(left: Name, right: Name, alignment: Alignment) -> Reason {
  claim result == first_reason_that_fits(left, right, alignment)

  left_has_more = count_unpaired(left, position => alignment.uses_left(position)) > 0
  right_has_more = count_unpaired(right, position => alignment.uses_right(position)) > 0
  if left_has_more and right_has_more { return :parts_conflict }
  if left_has_more or right_has_more { return :extra_parts }
  if alignment.pairings.any(pairing => pairing.how.is_doubtful) { return :doubtful_pairing }
  if titles_conflict(left.titles, right.titles) { return :titles_conflict }

  full_words = alignment.pairings.count(pairing => pairing.has_full_words(left, right))
  if full_words == 0 { return :initials_only }
  if full_words >= full_words_beside_an_initial { return :all_parts_agree }

  needs_two_words = alignment.pairings.any(pairing => pairing.how is :initial)
    or sets_initials_aside(left, right, position => alignment.uses_left(position))
    or sets_initials_aside(right, left, position => alignment.uses_right(position))
  prove needs_two_words
    == (alignment.pairings.any(pairing => pairing.how is :initial)
      or drops_left_capitals(left, right, alignment)
      or drops_right_capitals(left, right, alignment))
  prove full_words == alignment.pairings.count(pairing => pairs_words(left, right, pairing))
  if needs_two_words { :too_few_full_words } else { :all_parts_agree }
}
