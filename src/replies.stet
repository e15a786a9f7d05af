// Lays out what the judge found as the reply that a terminal gets.

part proofs/replies

import json { Json }
import ./alignments { Alignment }
import ./judge { Judgment }
import ./line_judge { LineJudgment }
import ./lines { Line }
import ./names { Name, Part }
import ./pairings { Pairing }
import ./runs { Span }
import ./tables { Tables }
import ./verdicts { Reason }

pub const max_id_bytes = 64

// A reply repeats its request's id, so that a late one isn't taken for the next applicant's.
pub type Id = Text where 1 <= it.size <= max_id_bytes

// Some parts of each name, as they were written.
pub data Sides is Json { left: List<Text>, right: List<Text> }
pub data ShownPairing is Json { left: List<Text>, right: List<Text>, how: Text }

pub data Comparison is Json {
  verdict: Text,
  reason: Text,
  pairings: List<ShownPairing>,
  unpaired: Sides,
  titles: Sides,  // those that were set aside
}

// The applicant's names outside the best pair.
pub data Aliases is Json { left: List<List<Text>>, right: List<List<Text>> }

pub data ShownRelative is Json { marker: Text, parts: List<Text> }
pub data Relatives { left: ShownRelative?, right: ShownRelative?, comparison: Comparison? }
pub Relatives is Json { writes_null = true }

// The id is followed by the best pair's Comparison, with the lines' verdict and reason. Its members
// are listed again because nothing can be proved of the JSON of a type that has a `format.Flat`.
pub data Reply is Json {
  id: Id,
  verdict: Text,
  reason: Text,
  pairings: List<ShownPairing>,
  unpaired: Sides,
  titles: Sides,
  aliases: Aliases?,
  relatives: Relatives?,
}

fn Reply.new(id: Id, take comparison: Comparison) -> Reply {
  claim result.comparison() == old comparison

  Comparison { verdict, reason, pairings, unpaired, titles } = take comparison
  Reply { id, verdict, reason, pairings, unpaired, titles, aliases: none, relatives: none }
}

// The members that are about the applicants.
pub spec fn Reply.comparison(self) -> Comparison {
  Reply { verdict, reason, pairings, unpaired, titles, .. } = self
  Comparison { verdict, reason, pairings, unpaired, titles }
}

pub data Refusal is Json { id: Id?, error: Text, message: Text }

fn show_span(name: Name, span: Span) -> List<Text> {
  claim span.end <= name.parts.size
    and result == name.parts[span.start..span.end].map(part => part.written)
  claim every word: Text {
    result.count_of(word) == times_in(name.parts, name.parts.size, span, word)
  } by {
    times_in_slice(name.parts, name.parts.size, span, word)
  }

  span.parts_of(name).map(part => part.written)
}

fn show_pairings(left: Name, right: Name, alignment: Alignment) -> List<ShownPairing> {
  proved require every pairing in alignment.pairings { pairing.fits(left, right) }
  claim never panics
  claim every shown in result {
    any pairing in alignment.pairings { is_shown_as(left, right, pairing, shown) }
  }

  claim every word: Text {
    result.sum(shown => shown.left.count_of(word))
        == alignment.pairings.sum(it => times_in(left.parts, left.parts.size, it.left, word))
      and result.sum(shown => shown.right.count_of(word))
        == alignment.pairings.sum(it => times_in(right.parts, right.parts.size, it.right, word))
  }

  alignment.pairings.sorted_by(pairing => pairing.left.start).map(pairing => ShownPairing {
    left: show_span(left, pairing.left),
    right: show_span(right, pairing.right),
    how: pairing.how.name,
  })
}

// The parts of one name that no pairing has, as they were written.
data LeftOver { unpaired: List<Text> = [], titles: List<Text> = [] }

fn left_over(name: Name, is_paired: fn(Int) -> Bool) -> LeftOver {
  claim result.unpaired.is_empty()
    == every at, part in name.parts { part.is_title or is_paired(at) }
  claim are_titles_of(result.titles, name)
  claim every word: Text {
    result.unpaired.count_of(word) + result.titles.count_of(word)
      == range_list(0, name.parts.size)
        .count(at => not is_paired(at) and name.parts[at].written == word)
  }

  var rest = LeftOver {}
  for position, part in name.parts {
    invariant every word: Text {
      rest.unpaired.count_of(word) + rest.titles.count_of(word)
        == range_list(0, position).count(at => not is_paired(at) and name.parts[at].written == word)
    }

    if is_paired(position) { continue }
    if part.is_title { rest.titles.push(part.written) } else { rest.unpaired.push(part.written) }
  }

  rest
}

pub spec fn is_shown_as(left: Name, right: Name, pairing: Pairing, shown: ShownPairing) -> Bool {
  pairing.fits(left, right)
    and shown.left == left.parts[pairing.left.start..pairing.left.end].map(part => part.written)
    and shown.right == right.parts[pairing.right.start..pairing.right.end].map(part => part.written)
    and shown.how == pairing.how.name
}

// Whether this has each part of each name exactly once: in one pairing, or unpaired, or as a title.
pub spec fn shows_each_part_once(comparison: Comparison, left: Name, right: Name) -> Bool {
  every word: Text {
    comparison.pairings.sum(shown => shown.left.count_of(word))
          + comparison.unpaired.left.count_of(word)
          + comparison.titles.left.count_of(word)
        == left.parts.count(part => part.written == word)
      and comparison.pairings.sum(shown => shown.right.count_of(word))
          + comparison.unpaired.right.count_of(word)
          + comparison.titles.right.count_of(word)
        == right.parts.count(part => part.written == word)
  }
}

spec fn are_titles_of(words: [Text], name: Name) -> Bool {
  every word in words {
    name.parts.any(part => part.is_title and part.written == word)
  }
}

// Whether this has the verdict and the reason, and shows how the judge paired these names.
spec fn shows(
  comparison: Comparison,
  reason: Reason,
  left: Name,
  right: Name,
  alignment: Alignment,
) -> Bool {
  comparison.verdict == reason.verdict.label
    and comparison.reason == reason.name
    and shows_each_part_once(comparison, left, right)
    and comparison.unpaired.left.is_empty() == verdicts.covers_left(left, alignment)
    and comparison.unpaired.right.is_empty() == verdicts.covers_right(right, alignment)
    and are_titles_of(comparison.titles.left, left)
    and are_titles_of(comparison.titles.right, right)
    and every shown in comparison.pairings {
      any pairing in alignment.pairings { is_shown_as(left, right, pairing, shown) }
    }
}

fn show_comparison(left: Name, right: Name, judgment: Judgment) -> Comparison {
  proved require judgment.fits(left, right)
  claim shows(result, judgment.reason, left, right, judgment.alignment)

  // Terminals go by these words, so they're stated apart from the table of verdicts.
  claim result.verdict == match judgment.reason.verdict {
    :full_match => "match"
    :needs_review => "needs_review"
    :different => "different"
  }

  Judgment { reason, alignment } = judgment
  left_rest = left_over(left, position => alignment.uses_left(position))
  right_rest = left_over(right, position => alignment.uses_right(position))
  proof pairings_add_up(left, right, alignment)
  Comparison {
    verdict: reason.verdict.label,
    reason: reason.name,
    pairings: show_pairings(left, right, alignment),
    unpaired: Sides { left: left_rest.unpaired, right: right_rest.unpaired },
    titles: Sides { left: left_rest.titles, right: right_rest.titles },
  }
}

fn show_name(name: Name) -> List<Text> { name.parts.map(part => part.written) }

fn show_other_names(line: Line, best_at: Int) -> List<List<Text>> {
  proved require 0 <= best_at < line.names.size
  claim result == line.names.map(name => name.parts.map(part => part.written)).without(best_at)

  var shown = line.names.map(name => show_name(name))
  _ = shown.remove(best_at)
  shown
}

fn show_aliases(left: Line, right: Line, best: line_judge.Pair) -> Aliases? {
  proved require 0 <= best.left_at < left.names.size, 0 <= best.right_at < right.names.size

  if left.names.size == 1 and right.names.size == 1 { return none }
  Aliases {
    left: show_other_names(left, best.left_at),
    right: show_other_names(right, best.right_at),
  }
}

fn show_relative(line: Line) -> ShownRelative? {
  relative = try line.relative
  ShownRelative { marker: relative.marker.label, parts: show_name(relative.name) }
}

spec fn shows_relatives(shown: Comparison?, left: Line, right: Line, relatives: Judgment?) -> Bool {
  if left.relative is some(a) and right.relative is some(b) and relatives is some(judgment) {
    shown is some(comparison)
      and shows(comparison, judgment.reason, a.name, b.name, judgment.alignment)
  } else {
    shown is none
  }
}

fn show_compared_relatives(left: Line, right: Line, relatives: Judgment?) -> Comparison? {
  proved require line_judge.fits_relatives(left, right, relatives)
  claim shows_relatives(result, left, right, relatives)

  show_comparison((try left.relative).name, (try right.relative).name, try relatives)
}

fn show_relatives(left: Line, right: Line, relatives: Judgment?) -> Relatives? {
  proved require line_judge.fits_relatives(left, right, relatives)

  if left.relative is none and right.relative is none { return none }
  Relatives {
    left: show_relative(left),
    right: show_relative(right),
    comparison: show_compared_relatives(left, right, relatives),
  }
}

pub fn reply_for_lines(tables: Tables, id: Id, left: Line, right: Line) -> Reply {
  spec judged = line_judge.compare(tables, left, right)
  claim line_judge.compare(tables, left, right) returns _
  claim result.id == id
  claim (result.aliases is none and result.relatives is none)
    == (left.is_one_name() and right.is_one_name())
  claim shows_relatives(result.relatives?.comparison, left, right, judged.relatives)
  claim shows(
    result.comparison(),
    judged.reason,
    left.names[judged.best.left_at],
    right.names[judged.best.right_at],
    judged.best.judgment.alignment,
  )

  LineJudgment { reason, best, relatives } = line_judge.compare(tables, left, right)
  judgment = Judgment { ..best.judgment, reason }
  comparison = show_comparison(left.names[best.left_at], right.names[best.right_at], judgment)
  Reply {
    ..Reply(id, comparison),
    aliases: show_aliases(left, right, best),
    relatives: show_relatives(left, right, relatives),
  }
}
