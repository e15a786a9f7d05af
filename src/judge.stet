// Judges two names. The rules are stated here: those about one call as claims on `compare`, and the
// rest as a `pub proof fn` each. The steps that prove them are all in proofs/judge.stet.

part proofs/judge

import ./alignments { Alignment }
import ./candidates
import ./names { Name, Part }
import ./pairings { Pairing }
import ./relations
import ./runs { Span }
import ./search
import ./tables { Tables }
import ./verdicts { Reason }

pub data Judgment { reason: Reason, alignment: Alignment }

pub spec fn Judgment.fits(self, left: Name, right: Name) -> Bool {
  every pairing in @alignment.pairings { pairing.fits(left, right) }
}

pub spec fn Judgment.has_doubt(self) -> Bool {
  any pairing in @alignment.pairings { verdicts.is_in_doubt(pairing) }
}

// Whether no choice among the candidates has a better verdict.
spec fn is_the_best(left: Name, right: Name, candidates: [Pairing], reason: Reason) -> Bool {
  every rival: Alignment {
    if search.is_drawn_from(rival, candidates) {
      reason.verdict.rank <= search.rank_of(left, right, rival)
    }
  }
}

fn compare_in_order(tables: Tables, left: Name, right: Name) -> Judgment {
  claim never panics except ["deep recursion"]
  claim every pairing in result.alignment.pairings {
    relations.is_true(tables, left, right, pairing)
  }

  claim is_the_best(left, right, candidates.find(tables, left, right), result.reason)

  alignment = search.best_alignment(left, right, candidates.find(tables, left, right))
  Judgment { reason: verdicts.decide(left, right, alignment), alignment }
}

// Several alignments can be equally good. Searching in a fixed order means that swapping the names
// changes neither the verdict nor which of them the clerk is shown.
pub fn compare(tables: Tables, left: Name, right: Name) -> Judgment {
  claim never panics except ["deep recursion"]
  claim every pairing in result.alignment.pairings {
    relations.is_true(tables, left, right, pairing)
  }

  claim result.reason == verdicts.first_reason_that_fits(left, right, result.alignment)

  // Nobody gets a worse verdict because the parts were paired badly.
  claim if left <= right {
    is_the_best(left, right, candidates.find(tables, left, right), result.reason)
  } else {
    is_the_best(right, left, candidates.find(tables, right, left), result.reason)
  }

  // A match is never one that a person should have looked at.
  claim if result.reason.verdict == :full_match {
    not verdicts.are_man_and_woman(left.titles, right.titles)
      and every pairing in result.alignment.pairings { not verdicts.is_in_doubt(pairing) }
  }

  // A relative can share a word and an initial, so a match that uses an initial has two words.
  claim if result.reason.verdict == :full_match
      and result.alignment.pairings.any(pairing => pairing.how is :initial) {
    result.alignment.pairings.count(pairing => verdicts.pairs_words(left, right, pairing)) >= 2
  }

  // Initials alone never produce a full match, since that takes a full word paired with another.
  claim if result.reason.verdict == :full_match {
    verdicts.rests_on_a_word(left, right, result.alignment)
  }

  // A match overlooks no part of either name, other than a title.
  claim if result.reason.verdict == :full_match {
    verdicts.covers_left(left, result.alignment) and verdicts.covers_right(right, result.alignment)
  }

  // Names are different just when each has a part left over, so a missing surname isn't enough.
  claim (result.reason.verdict != :different)
    == (verdicts.covers_left(left, result.alignment)
      or verdicts.covers_right(right, result.alignment))

  if left <= right { return compare_in_order(tables, left, right) }
  swapped = compare_in_order(tables, right, left)
  proof all_true_when_mirrored(tables, right, left, swapped.alignment.pairings)
  Judgment { reason: swapped.reason, alignment: swapped.alignment.mirrored() }
}

// Swapping the two names never changes the verdict, or its reason.
pub proof fn swapping_never_changes_the_verdict(tables: Tables, left: Name, right: Name) {
  claim if compare(tables, left, right) returns forward {
    if compare(tables, right, left) returns backward { forward.reason == backward.reason }
  }
}

pub proof fn swapping_never_hides_a_doubt(tables: Tables, left: Name, right: Name) {
  claim if compare(tables, left, right) returns forward {
    if compare(tables, right, left) returns backward { forward.has_doubt() == backward.has_doubt() }
  }
}

// "Shri Raj" mustn't pass as "Rajshri". Whatever its kind, each pairing of a match is true with its
// titles in front.
pub proof fn no_match_rests_on_a_title_behind_a_word(tables: Tables, left: Name, right: Name) {
  claim if compare(tables, left, right) returns judgment {
    judgment.reason.verdict != :full_match or every pairing in judgment.alignment.pairings {
      any a in relations.readings(left.parts[pairing.left.start..pairing.left.end]) {
        any b in relations.readings(right.parts[pairing.right.start..pairing.right.end]) {
          relations.are_related(tables, pairing.how, a, b)
            and relations.titles_lead(a)
            and relations.titles_lead(b)
        }
      }
    }
  }
}

// Words that both names write apart are never run together for a match, since that can hide a slip.
pub proof fn no_match_joins_parts_on_both_sides(tables: Tables, left: Name, right: Name) {
  claim if compare(tables, left, right) returns judgment {
    judgment.reason.verdict != :full_match or every pairing in judgment.alignment.pairings {
      pairing.left.end == pairing.left.start + 1 or pairing.right.end == pairing.right.start + 1
    }
  }
}

// Whether `title` is spelled by `other` as that's written, if they're one title and several
// initials.
spec fn is_spelled_in_order(title: [Part], other: [Part]) -> Bool {
  if title.size == 1
      and title[0].is_title
      and other.size > 1
      and other.all(part => part.could_be_initials) {
    relations.joined(other) == title[0].letters.bytes
  } else {
    true
  }
}

// Anyone may be called "Mr.", so in a match it accounts for no initials but "M. R.".
pub proof fn a_title_matches_only_initials_that_spell_it(tables: Tables, left: Name, right: Name) {
  claim if compare(tables, left, right) returns judgment {
    judgment.reason.verdict != :full_match or every pairing in judgment.alignment.pairings {
      a = left.parts[pairing.left.start..pairing.left.end]
      b = right.parts[pairing.right.start..pairing.right.end]
      is_spelled_in_order(a, b) and is_spelled_in_order(b, a)
    }
  }

  sure_pairings_spell_titles(tables, left, right)
}

spec fn are_written_initials(short: [Part], long: [Part]) -> Bool {
  short.size == 1 and short[0].could_be_initials and any reading in relations.readings(long) {
    relations.begin_as_written(short[0].letters, reading)
  }
}

// No table can make "Q." the initial of "Karim", whether by a spelling rule or by an ending.
pub proof fn an_initial_begins_its_word(tables: Tables, left: Name, right: Name) {
  claim if compare(tables, left, right) returns judgment {
    every pairing in judgment.alignment.pairings {
      a = left.parts[pairing.left.start..pairing.left.end]
      b = right.parts[pairing.right.start..pairing.right.end]
      pairing.how != :initial or are_written_initials(a, b) or are_written_initials(b, a)
    }
  }

  true_initials_are_written(tables, left, right)
}

// Whether `places` says where each part of `short` is in `long`. Titles needn't be there.
pub spec fn is_contained(short: Name, long: Name, places: [Int]) -> Bool {
  places.size == short.parts.size and every at, part in short.parts {
    part.is_title
      or (0 <= places[at] < long.parts.size
        and long.parts[places[at]].letters == part.letters
        and every other in 0..at { places[other] != places[at] })
  }
}

// Nobody is turned away because one document has their words in another order, or leaves some out,
// such as a surname.
pub proof fn leaving_out_words_is_never_different(
  tables: Tables,
  short: Name,
  long: Name,
  places: [Int],
) {
  require is_contained(short, long, places)
  claim if compare(tables, short, long) returns judgment { judgment.reason.verdict != :different }

  word_for_word_is_a_rival(tables, short, long, places)
}
