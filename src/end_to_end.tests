// Compares the reply to two lines with what a clerk would find by sending their names by hand.
import json
import ./judging/asking { ask_about, reply_about }
import ./replies { Comparison }

// These few names get every reason between them.
const pool: List<Text> = [
  "Kiran",
  "Shri Kiran",
  "Smt. Kiran",
  "Karan",
  "Kiran Varnekar",
  "K. Varnekar",
  "MS VARNEKAR",
  "K. V.",
  "Raju",
]

type PoolIndex = Int where 0 <= it < 9
type AliasIndexes = List<PoolIndex> where it.size <= 2
data DrawnLine { first: PoolIndex, others: AliasIndexes, relative: (lines.Marker, PoolIndex)? }

fn DrawnLine.names(self) -> List<Text> { [pool[@first]] + @others.map(at => pool[at]) }

fn DrawnLine.marker(self) -> Text { @relative.map(((marker, _)) => "{marker.label}") else "" }

fn DrawnLine.relative_name(self) -> Text { @relative.map(((_, at)) => pool[at]) else "" }

fn DrawnLine.written(self) -> Text { "{@names().join(" @ ")} {@marker()} {@relative_name()}" }

fn sent_alone(left: Str, right: Str) -> Comparison {
  json.decode<Comparison>(ask_about(left, right))
}

fn DrawnLine.count_title(self, title: Str) -> Int {
  "{@names().join(" ")} {@marker().replace("W/O", "D/O")}".count(title)
}

fn has_more_of(titles: [Str], line: DrawnLine, other: DrawnLine) -> Bool {
  titles.any(title => line.count_title(title) > other.count_title(title))
}

fn are_man_and_woman(man: DrawnLine, woman: DrawnLine) -> Bool {
  has_more_of(["Shri", "S/O"], man, woman) and has_more_of(["Smt", "MS", "D/O"], woman, man)
}

fn has_unmatched_name(line: DrawnLine, other: DrawnLine) -> Bool {
  line.names().any(name => other.names().all(it => sent_alone(name, it).verdict != "match"))
}

fn may_be_two_people(found: Comparison) -> Bool {
  found.verdict == "different"
    or found.pairings.any(
      it => it.how is not "same" | "joined" | "variant" | "abbreviation" | "ending" | "initial"
    )
}

const reasons_from_best: List<Text> = [
  "all_parts_agree",
  "too_few_full_words",
  "initials_only",
  "titles_conflict",
  "doubtful_pairing",
  "extra_parts",
  "parts_conflict",
]

// What a clerk would find by sending each pair of names by hand.
fn best_by_hand(left: DrawnLine, right: DrawnLine) -> Comparison {
  tried = left.names().flat_map(a => right.names().map(b => sent_alone(a, b)))
  for reason in reasons_from_best {
    found = tried.filter(it => it.reason == reason)
    return found.min_by(it => it.unpaired.left.size + it.unpaired.right.size) else continue
  }

  panic("a pair had an unknown reason")
}

test "a reply to lines agrees with sending their names by hand" (
  left: DrawnLine,
  right: DrawnLine,
) {
  best = best_by_hand(left, right)
  markers = "{left.marker()} {right.marker()}".replace("D/O", "S/O")
  relatives: Comparison? = if markers is "S/O S/O" | "W/O W/O" {
    sent_alone(left.relative_name(), right.relative_name())
  } else {
    none
  }

  conflict = if best.verdict != "match" {
    ""
  } else if are_man_and_woman(left, right) or are_man_and_woman(right, left) {
    "titles_conflict"
  } else if has_unmatched_name(left, right) and has_unmatched_name(right, left) {
    "aliases_conflict"
  } else if relatives is some(found) and may_be_two_people(found) {
    "relatives_conflict"
  } else {
    ""
  }

  expect reply_about(left.written(), right.written()).relatives?.comparison == relatives
  expect json.decode<Comparison>(ask_about(left.written(), right.written()))
    == if conflict == "" {
      best
    } else {
      Comparison { ..best, verdict: "needs_review", reason: conflict }
    }
}

test "adding an alias or a relative never makes lines different" (
  left: DrawnLine,
  right: DrawnLine,
  added: PoolIndex,
  marker: lines.Marker,
) {
  if reply_about(left.written(), right.written()).verdict == "different" { return }
  for longer in [
    "{pool[added]} @ {left.written()}",
    "{left.names().join("@")} @ {pool[added]}",
    "{left.names().join("@")} {marker.label} {pool[added]}",
  ] {
    expect reply_about(longer, right.written()).verdict != "different"
  }
}
