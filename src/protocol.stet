// The JSON that terminals send and receive.

part proofs/protocol

import json { Json }
import ./alignments { Alignment }
import ./judge { Judgment }
import ./line_judge { LineJudgment }
import ./lines { Line, Relative }
import ./names { Name, Part }
import ./pairings { Pairing }
import ./relations
import ./runs { Span }
import ./tables { Tables, Title }
import ./verdicts { Reason }
import ./words { is_plain, words_of }

const max_id_bytes = 64

// A reply repeats its request's id, so that a late one isn't taken for the next applicant's.
type Id = Text where 1 <= it.size <= max_id_bytes

data Request is Json { id: Id, compare: List<Text> }

// Some parts of each name, as they were written.
data Sides is Json { left: List<Text>, right: List<Text> }
data ShownPairing is Json { left: List<Text>, right: List<Text>, how: Text }

data Comparison is Json {
  verdict: Text,
  reason: Text,
  pairings: List<ShownPairing>,
  unpaired: Sides,
  titles: Sides,  // those that were set aside
}

// The applicant's names outside the best pair.
data Aliases is Json { left: List<List<Text>>, right: List<List<Text>> }

data ShownRelative is Json { marker: Text, parts: List<Text> }
data Relatives { left: ShownRelative?, right: ShownRelative?, comparison: Comparison? }
Relatives is Json { writes_null = true }

// The verdict and the reason are the lines', and the next three members are the best pair's.
data Reply is Json {
  id: Id,
  verdict: Text,
  reason: Text,
  pairings: List<ShownPairing>,
  unpaired: Sides,
  titles: Sides,
  aliases: Aliases?,
  relatives: Relatives?,
}

data Refusal is Json { id: Id?, error: Text, message: Text }

fn bad_request(id: Id?) -> Refusal {
  message = "send just an id of 1 to {max_id_bytes} bytes, and two names to compare"
  Refusal { id, error: "bad_request", message }
}

fn read_line(tables: Tables, id: Id, side: Str, text: Str) -> Line fails Refusal {
  lines.parse(tables, text) catch problem {
    fail Refusal { id, error: problem.name, message: "the {side} name {problem.message}" }
  }
}

fn show_span(name: Name, span: Span) -> List<Text> {
  claim span.end <= name.parts.size
    and result == name.parts[span.start..span.end].map(part => part.written)
  claim every word: Text {
    result.count_of(word) == times_in(name.parts, name.parts.size, span, word)
  } by {
    times_in_slice(name.parts, name.parts.size, span, word)
  }

  span.parts_of(name).map(part => part.written)
}

fn show_pairings(left: Name, right: Name, alignment: Alignment) -> List<ShownPairing> {
  proved require every pairing in alignment.pairings { pairing.fits(left, right) }
  claim never panics
  claim every shown in result {
    any pairing in alignment.pairings { is_shown_as(left, right, pairing, shown) }
  }

  claim every word: Text {
    result.sum(shown => shown.left.count_of(word))
        == alignment.pairings.sum(it => times_in(left.parts, left.parts.size, it.left, word))
      and result.sum(shown => shown.right.count_of(word))
        == alignment.pairings.sum(it => times_in(right.parts, right.parts.size, it.right, word))
  }

  alignment.pairings.sorted_by(pairing => pairing.left.start).map(pairing => ShownPairing {
    left: show_span(left, pairing.left),
    right: show_span(right, pairing.right),
    how: pairing.how.name,
  })
}

// The parts of one name that no pairing has, as they were written.
data LeftOver { unpaired: List<Text> = [], titles: List<Text> = [] }

fn left_over(name: Name, is_paired: fn(Int) -> Bool) -> LeftOver {
  claim result.unpaired.is_empty()
    == every at, part in name.parts { part.is_title or is_paired(at) }
  claim every word in result.titles {
    name.parts.any(part => part.is_title and part.written == word)
  }

  claim every word: Text {
    result.unpaired.count_of(word) + result.titles.count_of(word)
      == range_list(0, name.parts.size)
        .count(at => not is_paired(at) and name.parts[at].written == word)
  }

  var rest = LeftOver {}
  for position, part in name.parts {
    invariant every word: Text {
      rest.unpaired.count_of(word) + rest.titles.count_of(word)
        == range_list(0, position).count(at => not is_paired(at) and name.parts[at].written == word)
    }

    if is_paired(position) { continue }
    if part.is_title { rest.titles.push(part.written) } else { rest.unpaired.push(part.written) }
  }

  rest
}

spec fn is_shown_as(left: Name, right: Name, pairing: Pairing, shown: ShownPairing) -> Bool {
  pairing.fits(left, right)
    and shown.left == left.parts[pairing.left.start..pairing.left.end].map(part => part.written)
    and shown.right == right.parts[pairing.right.start..pairing.right.end].map(part => part.written)
    and shown.how == pairing.how.name
}

// Whether this has each part of each name exactly once: in one pairing, or unpaired, or as a title.
spec fn shows_each_part_once(comparison: Comparison, left: Name, right: Name) -> Bool {
  every word: Text {
    comparison.pairings.sum(shown => shown.left.count_of(word))
          + comparison.unpaired.left.count_of(word)
          + comparison.titles.left.count_of(word)
        == left.parts.count(part => part.written == word)
      and comparison.pairings.sum(shown => shown.right.count_of(word))
          + comparison.unpaired.right.count_of(word)
          + comparison.titles.right.count_of(word)
        == right.parts.count(part => part.written == word)
  }
}

fn show(left: Name, right: Name, judgment: Judgment) -> Comparison {
  proved require judgment.fits(left, right)
  claim result.reason == judgment.reason.name
  claim result.verdict == match judgment.reason.verdict {
    :full_match => "match"
    :needs_review => "needs_review"
    :different => "different"
  }

  claim every shown in result.pairings {
    any pairing in judgment.alignment.pairings { is_shown_as(left, right, pairing, shown) }
  }

  claim shows_each_part_once(result, left, right)
  claim result.unpaired.left.is_empty() == verdicts.covers_left(left, judgment.alignment)
  claim result.unpaired.right.is_empty() == verdicts.covers_right(right, judgment.alignment)
  claim every word in result.titles.left {
    left.parts.any(part => part.is_title and part.written == word)
  }

  claim every word in result.titles.right {
    right.parts.any(part => part.is_title and part.written == word)
  }

  Judgment { reason, alignment } = judgment
  left_rest = left_over(left, position => alignment.uses_left(position))
  right_rest = left_over(right, position => alignment.uses_right(position))
  proof pairings_add_up(left, right, alignment)
  Comparison {
    verdict: reason.verdict.label,
    reason: reason.name,
    pairings: show_pairings(left, right, alignment),
    unpaired: Sides { left: left_rest.unpaired, right: right_rest.unpaired },
    titles: Sides { left: left_rest.titles, right: right_rest.titles },
  }
}

fn show_name(name: Name) -> List<Text> { name.parts.map(part => part.written) }

fn show_other_names(line: Line, best_at: Int) -> List<List<Text>> {
  proved require 0 <= best_at < line.names.size
  claim result == line.names.map(name => name.parts.map(part => part.written)).without(best_at)

  var shown = line.names.map(name => show_name(name))
  _ = shown.remove(best_at)
  shown
}

fn show_aliases(left: Line, right: Line, best: line_judge.Pair) -> Aliases? {
  proved require 0 <= best.left_at < left.names.size, 0 <= best.right_at < right.names.size

  if left.names.size == 1 and right.names.size == 1 { return none }
  Aliases {
    left: show_other_names(left, best.left_at),
    right: show_other_names(right, best.right_at),
  }
}

fn show_relative(line: Line) -> ShownRelative? {
  relative = try line.relative
  ShownRelative { marker: relative.marker.label, parts: show_name(relative.name) }
}

spec fn shows_relatives(shown: Comparison?, left: Line, right: Line, relatives: Judgment?) -> Bool {
  if left.relative is some(a) and right.relative is some(b) and relatives is some(judgment) {
    shown is some(comparison)
      and shows(comparison, judgment.reason, a.name, b.name, judgment.alignment)
  } else {
    shown is none
  }
}

fn show_comparison(left: Line, right: Line, relatives: Judgment?) -> Comparison? {
  proved require line_judge.fits_relatives(left, right, relatives)
  claim shows_relatives(result, left, right, relatives)

  show((try left.relative).name, (try right.relative).name, try relatives)
}

fn show_relatives(left: Line, right: Line, relatives: Judgment?) -> Relatives? {
  proved require line_judge.fits_relatives(left, right, relatives)

  if left.relative is none and right.relative is none { return none }
  Relatives {
    left: show_relative(left),
    right: show_relative(right),
    comparison: show_comparison(left, right, relatives),
  }
}

// Whether this has the verdict and the reason, and shows how the judge paired these names.
spec fn shows(
  comparison: Comparison,
  reason: Reason,
  left: Name,
  right: Name,
  alignment: Alignment,
) -> Bool {
  comparison.verdict == reason.verdict.label
    and comparison.reason == reason.name
    and shows_each_part_once(comparison, left, right)
    and comparison.unpaired.left.is_empty() == verdicts.covers_left(left, alignment)
    and comparison.unpaired.right.is_empty() == verdicts.covers_right(right, alignment)
    and every shown in comparison.pairings {
      any pairing in alignment.pairings { is_shown_as(left, right, pairing, shown) }
    }
}

fn reply_for_lines(tables: Tables, id: Id, left: Line, right: Line) -> Reply {
  spec judged = line_judge.compare(tables, left, right)
  claim line_judge.compare(tables, left, right) returns _
  claim result.id == id
  claim (result.aliases is none and result.relatives is none)
    == (left.is_one_name() and right.is_one_name())
  claim shows_relatives(result.relatives?.comparison, left, right, judged.relatives)
  claim shows(
    result.comparison(),
    judged.reason,
    left.names[judged.best.left_at],
    right.names[judged.best.right_at],
    judged.best.judgment.alignment,
  )

  LineJudgment { reason, best, relatives } = line_judge.compare(tables, left, right)
  shown =
    show(left.names[best.left_at], right.names[best.right_at], Judgment { ..best.judgment, reason })
  Reply {
    id,
    verdict: shown.verdict,
    reason: shown.reason,
    pairings: shown.pairings,
    unpaired: shown.unpaired,
    titles: shown.titles,
    aliases: show_aliases(left, right, best),
    relatives: show_relatives(left, right, relatives),
  }
}

// The members that are about the applicants.
spec fn Reply.comparison(self) -> Comparison {
  Comparison {
    verdict: @verdict,
    reason: @reason,
    pairings: @pairings,
    unpaired: @unpaired,
    titles: @titles,
  }
}

spec fn is_plain_name(text: Str) -> Bool {
  is_plain(text) and text.size <= 400 and 1 <= words_of(text).size <= 12
}

// Whether a plain text has a word that's neither initials nor a title.
spec fn has_a_word(tables: Tables, text: Str) -> Bool {
  any word: Text {
    words_of(text).has(word.bytes)
      and word.size > 1
      and not names.is_initials_or_title(tables, word.lower_ascii())
  }
}

// Whether both sides have a word, going by their letters and the tables, and not by any marks.
spec fn is_evidence(tables: Tables, left: Name, right: Name, pairing: Pairing) -> Bool {
  (any at, part in left.parts {
    pairing.left.has(at) and not names.is_initials_or_title(tables, part.letters)
  })
    and any at, part in right.parts {
      pairing.right.has(at) and not names.is_initials_or_title(tables, part.letters)
    }
}

spec fn count_evidence(tables: Tables, left: Name, right: Name, alignment: Alignment) -> Int {
  opaque
  alignment.pairings.count(pairing => is_evidence(tables, left, right, pairing))
}

// Whether a name has a title of this kind that the other doesn't have, in any spelling.
spec fn has_own_title(tables: Tables, name: Name, other: Name, kind: Title) -> Bool {
  any part in name.parts {
    part.is_title and tables.title_of(part.letters) == kind and every it in other.parts {
      tables.respelled(it.letters) != tables.respelled(part.letters)
    }
  }
}

// Whether the clerk typed two capitals that have no partner, and that the other name doesn't have.
spec fn overlooks_capitals(name: Name, other: Name, is_paired: fn(Int) -> Bool) -> Bool {
  any at, part in name.parts {
    names.are_two_plain_capitals(part.written)
      and not is_paired(at)
      and every it in other.parts { it.letters != part.letters }
  }
}

// These claims go from what the clerk typed to what the clerk reads.
fn reply_for(tables: Tables, id: Id, left_text: Str, right_text: Str) -> Reply fails Refusal {
  spec left_line = lines.parse(tables, left_text)
  spec right_line = lines.parse(tables, right_text)
  spec judged = line_judge.compare(tables, left_line, right_line)
  spec left = left_line.names[judged.best.left_at]
  spec right = right_line.names[judged.best.right_at]
  spec alignment = judged.best.judgment.alignment

  // Having no surname is never an error, since one word is enough.
  claim if is_plain_name(left_text) and is_plain_name(right_text) { succeeds }
  claim if fails refusal { refusal.id == id }
  claim if succeeds { result.id == id }

  // Initials and titles alone never match.
  claim if succeeds and result.verdict == "match" {
    (has_a_word(tables, left_text) or not is_plain(left_text))
      and (has_a_word(tables, right_text) or not is_plain(right_text))
  }

  // Nor do they vouch for anything. A match pairs a word with a word, and twice beside an initial.
  claim if succeeds and result.verdict == "match" {
    count_evidence(tables, left, right, alignment)
      >= if alignment.pairings.any(pairing => pairing.how is :initial) { 2 } else { 1 }
  }

  // Two capitals may be all that tells a person from a relative, even if they spell a title.
  claim if succeeds and result.verdict == "match" {
    count_evidence(tables, left, right, alignment) >= 2
      or not (overlooks_capitals(left, right, at => alignment.uses_left(at))
        or overlooks_capitals(right, left, at => alignment.uses_right(at)))
  }

  // A husband never matches his wife, whatever other titles they have.
  claim if succeeds and result.verdict == "match" {
    not (has_own_title(tables, left, right, :male) and has_own_title(tables, right, left, :female))
      and not (has_own_title(tables, left, right, :female)
        and has_own_title(tables, right, left, :male))
  }

  // A match shows nothing unpaired, and nothing in doubt.
  claim if succeeds and result.verdict == "match" {
    result.unpaired.left.is_empty()
      and result.unpaired.right.is_empty()
      and every shown in result.pairings {
        shown.how != "regrouped"
          and shown.how != "close_spelling"
          and shown.how != "joined_initial"
          and shown.how != "joined_title"
          and shown.how != "possible_initials"
          and shown.how != "first_word"
      }
  }

  // A missing surname isn't enough to be called different.
  claim if succeeds {
    (result.verdict == "different")
      == (not result.unpaired.left.is_empty() and not result.unpaired.right.is_empty())
  }

  // Lines that can be read get the judge's verdict, with pairings that are true of the best pair.
  claim succeeds
    == (lines.parse(tables, left_text) succeeds and lines.parse(tables, right_text) succeeds)

  claim if succeeds { result == reply_for_lines(tables, id, left_line, right_line) }
  claim if succeeds {
    result.verdict == judged.reason.verdict.label
      and result.reason == judged.reason.name
      and shows_each_part_once(result.comparison(), left, right)
      and every shown in result.pairings {
        any pairing: Pairing {
          is_shown_as(left, right, pairing, shown)
            and relations.is_true(tables, left, right, pairing)
        }
      }
  }

  reply = reply_for_lines(
    tables,
    id,
    read_line(tables, id, "left", left_text),
    read_line(tables, id, "right", right_text),
  )

  // A match is the best pair's match, so what holds of two names holds here, for each side.
  proof {
    a_match_has_evidence(tables, left, right, judged.best.judgment)
    full_words_are_typed(tables, left, left_text)
    full_words_are_typed(tables, right, right_text)
    own_titles_conflict(tables, left, right)
    own_titles_conflict(tables, right, left)
  }

  reply
}

pub proof fn swapping_never_changes_the_reply(tables: Tables, id: Id, a: Str, b: Str) {
  claim if reply_for(tables, id, a, b) returns forward {
    if reply_for(tables, id, b, a) returns backward {
      forward.verdict == backward.verdict and forward.reason == backward.reason
    }
  }

  claim if reply_for(tables, id, a, b) fails _ { not (reply_for(tables, id, b, a) returns _) }

  if lines.parse(tables, a) returns left {
    if lines.parse(tables, b) returns right {
      line_judge.swapping_never_changes_the_verdict(tables, left, right)
    }
  }
}

fn reply_to(tables: Tables, message: json.Node) -> Reply fails Refusal {
  claim if succeeds {
    any json.Node.decode_strict<Request>(_) returned request {
      request.compare.size == 2
        and result == reply_for(tables, request.id, request.compare[0], request.compare[1])
    }
  }

  request = message.decode_strict<Request>() catch _ {
    fail bad_request(message.at("id").decode<Id>() catch _ { fail bad_request(none) })
  }

  [left_text, right_text] = request.compare[..] else fail bad_request(request.id)
  reply_for(tables, request.id, left_text, right_text)
}

// Returns none unless the datagram is a JSON object with a member "compare". No reply has one, so
// a forged sender can't set two servers answering each other forever.
pub fn answer(tables: Tables, datagram: [u8]) -> Text? {
  // A panic would leave the clerk with no reply, however often the terminal asked. The recursion
  // is in closeness.stet, where it's at most three calls deep.
  claim never panics except ["deep recursion"]
  claim terminates

  // What's sent is the reply that the claims above are about, or else the refusal.
  claim if result is some(text) {
    (any reply_to(_, _) returned reply { json.spells(text, reply) })
      or any reply_to(_, _) failed refusal { json.spells(text, refusal) }
  }

  message = json.parse(datagram) catch _ { return none }
  if message.root().get("compare") is none { return none }
  json.encode(reply_to(tables, message.root()) catch refusal { return json.encode(refusal) })
}
