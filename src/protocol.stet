// Reads a datagram as a request, and writes its reply as JSON.

import json { Json }
import ./end_to_end { reply_for }
import ./replies { Id, Refusal, Reply, max_id_bytes }
import ./tables { Tables }

data Request is Json { id: Id, compare: List<Text> }

fn bad_request(id: Id?) -> Refusal {
  message = "send just an id of 1 to {max_id_bytes} bytes, and two names to compare"
  Refusal { id, error: "bad_request", message }
}

fn reply_to(tables: Tables, message: json.Node) -> Reply fails Refusal {
  claim if succeeds {
    any json.Node.decode_strict<Request>(_) returned request {
      request.compare.size == 2
        and result == reply_for(tables, request.id, request.compare[0], request.compare[1])
    }
  }

  request = message.decode_strict<Request>() catch _ {
    fail bad_request(message.at("id").decode<Id>() catch _ { fail bad_request(none) })
  }

  [left_text, right_text] = request.compare[..] else fail bad_request(request.id)
  reply_for(tables, request.id, left_text, right_text)
}

// Returns none unless the datagram is a JSON object with a member "compare". No reply has one, so
// a forged sender can't set two servers answering each other forever.
pub fn answer(tables: Tables, datagram: [u8]) -> Text? {
  // A panic would leave the clerk with no reply, however often the terminal asked. The recursion
  // is in closeness.stet, where it's at most three calls deep.
  claim never panics except ["deep recursion"]
  claim terminates

  // What's sent is the reply that the claims above are about, or else the refusal.
  claim if result is some(text) {
    (any reply_to(_, _) returned reply { json.spells(text, reply) })
      or any reply_to(_, _) failed refusal { json.spells(text, refusal) }
  }

  message = json.parse(datagram) catch _ { return none }
  if message.root().get("compare") is none { return none }
  json.encode(reply_to(tables, message.root()) catch refusal { return json.encode(refusal) })
}
