// The ways that tests ask for a verdict: of the judge itself, or by a request. Every name in a test
// is invented.
import json
import ../helpers { shipped }
import ../judge
import ../names
import ../protocol
import ../replies { Comparison, Reply, ShownPairing, Sides }
import ../tables { Tables }
import ../verdicts { Reason }

// Judges the names both ways around.
pub fn reason_with(tables: Tables, left_text: Str, right_text: Str) -> Reason {
  left = names.parse(tables, left_text)
  right = names.parse(tables, right_text)
  reason = judge.compare(tables, left, right).reason
  expect judge.compare(tables, right, left).reason == reason
  reason
}

pub fn reason_for(left_text: Str, right_text: Str) -> Reason {
  reason_with(shipped, left_text, right_text)
}

fn words(parts: [names.Part]) -> Text { parts.map(part => part.written).join(" ") }

// Describes the pairings in the order of the left name.
pub fn paired(left_text: Str, right_text: Str) -> Text {
  left = names.parse(shipped, left_text)
  right = names.parse(shipped, right_text)
  found =
    judge.compare(shipped, left, right).alignment.pairings.sorted_by(pairing => pairing.left.start)
  found
    .map(it => "{words(it.left.parts_of(left))}={words(it.right.parts_of(right))} {it.how.name}")
    .join(", ")
}

pub fn ask_about(left: Str, right: Str) -> Text {
  request = "\{\"id\":\"7\",\"compare\":[{json.quote(left)},{json.quote(right)}]}"
  protocol.answer(shipped, request) else "no reply"
}

pub fn reply_about(left: Str, right: Str) -> Reply { json.decode<Reply>(ask_about(left, right)) }

// Returns the reply, which has to have this verdict and reason both ways around.
pub fn reply_with(outcome: Str, left: Str, right: Str) -> Reply {
  reply = json.decode<Reply>(ask_about(left, right))
  swapped = json.decode<Reply>(ask_about(right, left))
  expect "{reply.verdict} {reply.reason}" == outcome
  expect "{swapped.verdict} {swapped.reason}" == outcome
  reply
}

pub const matched = "match all_parts_agree"
pub const doubtful = "needs_review doubtful_pairing"
pub const nothing = Sides { left: [], right: [] }

pub const raju_paired: List<ShownPairing> = [
  ShownPairing { left: ["Raju"], right: ["Raju"], how: "same" },
]

pub fn comparison_in(reply: Reply) -> Comparison {
  reply.relatives?.comparison else panic("the relatives weren't compared")
}

// The kinds of the pairings, in the order of the left name.
pub fn kinds_in(pairings: [ShownPairing]) -> Text { pairings.map(pairing => pairing.how).join(" ") }

pub type Word = ravi | mohan | varnekar | tara | devi | om | tanvir | lakshmi | chatterjee
pub type Words = List<Word> where 1 <= it.size <= names.max_parts
