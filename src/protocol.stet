// The JSON that terminals send and receive.

import json { Json }
import ./names { Name }

const max_id_bytes = 64

// A reply repeats its request's id, so that a late one isn't taken for the next applicant's.
type Id = Text where 1 <= it.size <= max_id_bytes

data Request is Json { id: Id, compare: List<Text> }
data Reply is Json { id: Id, verdict: Text }
data Refusal is Json { id: Id?, error: Text, message: Text }

fn bad_request(id: Id?) -> Refusal {
  message = "send just an id of 1 to {max_id_bytes} bytes, and two names to compare"
  Refusal { id, error: "bad_request", message }
}

fn read_name(id: Id, side: Str, text: Str) -> Name fails Refusal {
  names.parse(text) catch problem {
    fail Refusal { id, error: problem.name, message: "the {side} name {problem.message}" }
  }
}

fn reply_to(message: json.Node) -> Reply fails Refusal {
  request = message.decode_strict<Request>() catch _ {
    fail bad_request(message.at("id").decode<Id>() catch _ { fail bad_request(none) })
  }

  [left_text, right_text] = request.compare[..] else fail bad_request(request.id)
  left = read_name(request.id, "left", left_text)
  right = read_name(request.id, "right", right_text)
  is_same = left.parts.map(part => part.letters) == right.parts.map(part => part.letters)
  Reply { id: request.id, verdict: if is_same { "match" } else { "needs_review" } }
}

// Returns none unless the datagram is a JSON object with a member "compare". No reply has one, so
// a forged sender can't set two servers answering each other forever.
pub fn answer(datagram: [u8]) -> Text? {
  message = json.parse(datagram) catch _ { return none }
  if message.root().get("compare") is none { return none }
  json.encode(reply_to(message.root()) catch refusal { return json.encode(refusal) })
}
