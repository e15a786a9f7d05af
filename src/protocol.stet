// The JSON that terminals send and receive.

import json { Json }
import ./judge { Judgment }
import ./names { Name, Part }
import ./pairings { Pairing }
import ./tables { Tables }

const max_id_bytes = 64

// A reply repeats its request's id, so that a late one isn't taken for the next applicant's.
type Id = Text where 1 <= it.size <= max_id_bytes

data Request is Json { id: Id, compare: List<Text> }

// Some parts of each name, as they were written.
data Sides is Json { left: List<Text>, right: List<Text> }
data ShownPairing is Json { left: List<Text>, right: List<Text>, how: Text }

data Reply is Json {
  id: Id,
  verdict: Text,
  reason: Text,
  pairings: List<ShownPairing>,
  unpaired: Sides,
  titles: Sides,  // those that were set aside
}

data Refusal is Json { id: Id?, error: Text, message: Text }

fn bad_request(id: Id?) -> Refusal {
  message = "send just an id of 1 to {max_id_bytes} bytes, and two names to compare"
  Refusal { id, error: "bad_request", message }
}

fn read_name(tables: Tables, id: Id, side: Str, text: Str) -> Name fails Refusal {
  names.parse(tables, text) catch problem {
    fail Refusal { id, error: problem.name, message: "the {side} name {problem.message}" }
  }
}

fn as_written(parts: [Part]) -> List<Text> { parts.map(part => part.written) }

fn show_pairing(left: Name, right: Name, pairing: Pairing) -> ShownPairing {
  ShownPairing {
    left: as_written(pairing.left.parts_of(left)),
    right: as_written(pairing.right.parts_of(right)),
    how: pairing.how.name,
  }
}

fn left_over(name: Name, is_paired: fn(Int) -> Bool) -> List<Part> {
  var parts = List<Part>()
  for position, part in name.parts {
    if not is_paired(position) { parts.push(part) }
  }

  parts
}

fn show_sides(left: [Part], right: [Part], is_shown: fn(Part) -> Bool) -> Sides {
  Sides { left: as_written(left.filter(is_shown)), right: as_written(right.filter(is_shown)) }
}

fn show(id: Id, left: Name, right: Name, judgment: Judgment) -> Reply {
  Judgment { reason, alignment } = judgment
  in_order = alignment.pairings.sorted_by(pairing => pairing.left.start)
  left_rest = left_over(left, position => alignment.uses_left(position))
  right_rest = left_over(right, position => alignment.uses_right(position))
  Reply {
    id,
    verdict: reason.verdict.label,
    reason: reason.name,
    pairings: in_order.map(pairing => show_pairing(left, right, pairing)),
    unpaired: show_sides(left_rest, right_rest, part => not part.is_title),
    titles: show_sides(left_rest, right_rest, part => part.is_title),
  }
}

fn reply_to(tables: Tables, message: json.Node) -> Reply fails Refusal {
  request = message.decode_strict<Request>() catch _ {
    fail bad_request(message.at("id").decode<Id>() catch _ { fail bad_request(none) })
  }

  [left_text, right_text] = request.compare[..] else fail bad_request(request.id)
  left = read_name(tables, request.id, "left", left_text)
  right = read_name(tables, request.id, "right", right_text)
  show(request.id, left, right, judge.compare(tables, left, right))
}

// Returns none unless the datagram is a JSON object with a member "compare". No reply has one, so
// a forged sender can't set two servers answering each other forever.
pub fn answer(tables: Tables, datagram: [u8]) -> Text? {
  message = json.parse(datagram) catch _ { return none }
  if message.root().get("compare") is none { return none }
  json.encode(reply_to(tables, message.root()) catch refusal { return json.encode(refusal) })
}
