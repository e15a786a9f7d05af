// Goes from the two lines that the clerk typed to the reply, with claims about the whole way.

part proofs/end_to_end

import ./alignments { Alignment }
import ./judge { Judgment }
import ./line_judge
import ./lines { Line }
import ./names { Name }
import ./pairings { Pairing }
import ./relations
import ./replies { Id, Refusal, Reply }
import ./tables { Tables, Title }
import ./verdicts
import ./words { is_plain, words_of }

spec fn is_plain_name(text: Str) -> Bool {
  is_plain(text) and text.size <= 400 and 1 <= words_of(text).size <= 12
}

// Whether a plain text has a word that's neither initials nor a title.
spec fn has_a_word(tables: Tables, text: Str) -> Bool {
  any word: Text {
    words_of(text).has(word.bytes)
      and word.size > 1
      and not names.is_initials_or_title(tables, word.lower_ascii())
  }
}

// Whether both sides have a word, going by their letters and the tables, and not by any marks.
spec fn is_evidence(tables: Tables, left: Name, right: Name, pairing: Pairing) -> Bool {
  (any at, part in left.parts {
    pairing.left.has(at) and not names.is_initials_or_title(tables, part.letters)
  })
    and any at, part in right.parts {
      pairing.right.has(at) and not names.is_initials_or_title(tables, part.letters)
    }
}

spec fn count_evidence(tables: Tables, left: Name, right: Name, alignment: Alignment) -> Int {
  opaque
  alignment.pairings.count(pairing => is_evidence(tables, left, right, pairing))
}

// Whether a name has a title of this kind that the other doesn't have, in any spelling.
spec fn has_own_title(tables: Tables, name: Name, other: Name, kind: Title) -> Bool {
  any part in name.parts {
    part.is_title and tables.title_of(part.letters) == kind and every it in other.parts {
      tables.respelled(it.letters) != tables.respelled(part.letters)
    }
  }
}

// Whether the clerk typed two capitals that have no partner, and that the other name doesn't have.
spec fn overlooks_capitals(name: Name, other: Name, is_paired: fn(Int) -> Bool) -> Bool {
  any at, part in name.parts {
    names.are_two_plain_capitals(part.written)
      and not is_paired(at)
      and every it in other.parts { it.letters != part.letters }
  }
}

fn read_line(tables: Tables, id: Id, side: Str, text: Str) -> Line fails Refusal {
  lines.parse(tables, text) catch problem {
    fail Refusal { id, error: problem.name, message: "the {side} name {problem.message}" }
  }
}

// These claims go from what the clerk typed to what the clerk reads.
pub fn reply_for(tables: Tables, id: Id, left_text: Str, right_text: Str) -> Reply fails Refusal {
  spec left_line = lines.parse(tables, left_text)
  spec right_line = lines.parse(tables, right_text)
  spec judged = line_judge.compare(tables, left_line, right_line)
  spec left = left_line.names[judged.best.left_at]
  spec right = right_line.names[judged.best.right_at]
  spec alignment = judged.best.judgment.alignment

  // Having no surname is never an error, since one word is enough.
  claim if is_plain_name(left_text) and is_plain_name(right_text) { succeeds }
  claim if fails refusal { refusal.id == id }
  claim if succeeds { result.id == id }

  // Initials and titles alone never match.
  claim if succeeds and result.verdict == "match" {
    (has_a_word(tables, left_text) or not is_plain(left_text))
      and (has_a_word(tables, right_text) or not is_plain(right_text))
  }

  // Nor do they vouch for anything. A match pairs a word with a word, and twice beside an initial.
  claim if succeeds and result.verdict == "match" {
    count_evidence(tables, left, right, alignment)
      >= if alignment.pairings.any(pairing => pairing.how is :initial) { 2 } else { 1 }
  }

  // Two capitals may be all that tells a person from a relative, even if they spell a title.
  claim if succeeds and result.verdict == "match" {
    count_evidence(tables, left, right, alignment) >= 2
      or not (overlooks_capitals(left, right, at => alignment.uses_left(at))
        or overlooks_capitals(right, left, at => alignment.uses_right(at)))
  }

  // A husband never matches his wife, whatever other titles they have.
  claim if succeeds and result.verdict == "match" {
    not (has_own_title(tables, left, right, :male) and has_own_title(tables, right, left, :female))
      and not (has_own_title(tables, left, right, :female)
        and has_own_title(tables, right, left, :male))
  }

  // A match shows nothing unpaired, and nothing in doubt.
  claim if succeeds and result.verdict == "match" {
    result.unpaired.left.is_empty()
      and result.unpaired.right.is_empty()
      and every shown in result.pairings {
        shown.how != "regrouped"
          and shown.how != "close_spelling"
          and shown.how != "joined_initial"
          and shown.how != "joined_title"
          and shown.how != "possible_initials"
          and shown.how != "first_word"
      }
  }

  // A missing surname isn't enough to be called different.
  claim if succeeds {
    (result.verdict == "different")
      == (not result.unpaired.left.is_empty() and not result.unpaired.right.is_empty())
  }

  // Lines that can be read get the judge's verdict, with pairings that are true of the best pair.
  claim succeeds
    == (lines.parse(tables, left_text) succeeds and lines.parse(tables, right_text) succeeds)

  claim if succeeds {
    result == replies.reply_for_lines(tables, id, left_line, right_line)
  }

  claim if succeeds {
    result.verdict == judged.reason.verdict.label
      and result.reason == judged.reason.name
      and replies.shows_each_part_once(result.comparison(), left, right)
      and every shown in result.pairings {
        any pairing: Pairing {
          replies.is_shown_as(left, right, pairing, shown)
            and relations.is_true(tables, left, right, pairing)
        }
      }
  }

  reply = replies.reply_for_lines(
    tables,
    id,
    read_line(tables, id, "left", left_text),
    read_line(tables, id, "right", right_text),
  )

  // A match is the best pair's match, so what holds of two names holds here, for each side.
  proof {
    a_match_has_evidence(tables, left, right, judged.best.judgment)
    full_words_are_typed(tables, left, left_text)
    full_words_are_typed(tables, right, right_text)
    own_titles_conflict(tables, left, right)
    own_titles_conflict(tables, right, left)
  }

  reply
}

pub proof fn swapping_never_changes_the_reply(tables: Tables, id: Id, a: Str, b: Str) {
  claim if reply_for(tables, id, a, b) returns forward {
    if reply_for(tables, id, b, a) returns backward {
      forward.verdict == backward.verdict and forward.reason == backward.reason
    }
  }

  claim if reply_for(tables, id, a, b) fails _ { not (reply_for(tables, id, b, a) returns _) }

  if lines.parse(tables, a) returns left {
    if lines.parse(tables, b) returns right {
      line_judge.swapping_never_changes_the_verdict(tables, left, right)
    }
  }
}
