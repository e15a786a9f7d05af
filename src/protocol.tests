// Which datagrams are refused, and which get no reply.
import ./helpers { shipped }
import ./judging/asking { ask_about }

fn ask(request: Str) -> Text { answer(shipped, request) else "no reply" }

test "a malformed request is refused, with its id" {
  rest = each(`"Meena"`, `[]`, `["Meena"]`, `["A","B","C"]`, `["A",7]`, `null`, `["A","B"],"x":1`)
  expect ask(`{"id":"7","compare":` + rest + "}").starts_with(`{"id":"7","error":"bad_request"`)
}

test "a request needs an id" {
  id = each("", `"id":"",`, `"id":7,`, "\"id\":\"{"x".repeat(65)}\",")
  expect ask("\{{id}\"compare\":[\"A\",\"B\"]}").starts_with(`{"error":"bad_request"`)
}

test "an id's limit is in bytes, and not in characters" {
  longest = "\u{e9}".repeat(32)
  expect ask("\{\"id\":\"{longest}\",\"compare\":[\"Meena\",\"Meena\"]}")
    .starts_with("\{\"id\":\"{longest}\",\"verdict\":\"match\"")
  expect ask("\{\"id\":\"{longest}\u{e9}\",\"compare\":[\"Meena\",\"Meena\"]}")
    .starts_with(`{"error":"bad_request"`)
}

test "a name that can't be read is refused, with the side that it's on" {
  expect ask(`{"id":"7","compare":["Meena","."]}`)
    == `{"id":"7","error":"empty_name","message":"the right name has no letters"}`
}

test "a line that can't be read is refused, with the side that it's on" {
  (line, error) = each(
    ("Sunita D/O Ravi W/O Mohan", "unclear_line"),
    ("Ramesh S/O Dinesh @ Dinu", "unclear_line"),
    ("S/O Dinesh", "empty_name"),
    ("Ramesh S/O", "empty_name"),
    ("Raju @", "empty_name"),
    ("Ramdas/O Dinesh", "unsupported_writing"),
    ("Ramesh S/Om", "unsupported_writing"),
    ("Ramesh H/O Tara", "unsupported_writing"),
  )
  start = `{"id":"7","error":"` + error + `","message":"the `
  expect ask_about(line, "Ramesh").starts_with("{start}left")
  expect ask_about("Ramesh", line).starts_with("{start}right")
}

test "if neither line can be read, the left one's error is given" {
  expect ask_about("Meena 2", ".")
    == `{"id":"7","error":"unsupported_writing","message":"the left name has a digit, a symbol `
      + `or a letter that isn't from a to z"}`
  expect ask_about(".", "Meena 2")
    == `{"id":"7","error":"empty_name","message":"the left name has no letters"}`
}

test "a datagram that isn't a request gets no reply" {
  expect answer(shipped, each("", "hello", "[]", `"compare"`, `{"id":"7"}`, `{"compare":[`)) is none
}

test "a request gets no reply if it repeats a key, or isn't UTF-8" {
  expect answer(shipped, `{"id":"1","id":"2","compare":["Ravi","Ravi"]}`) is none
  expect answer(shipped, concat([`{"id":"1","compare":["Ra`, [0xff], `vi","Ravi"]}`])) is none
}

test "a reply is never answered" (id: Text, names: List<Text>) {
  reply = ask("\{\"id\":{json.quote(id)},\"compare\":{json.encode(names)}}")
  expect reply != "no reply"
  expect answer(shipped, reply) is none
}

test "any bytes get JSON or nothing" (datagram: List<u8>) {
  if answer(shipped, datagram) is some(reply) { _ = json.parse(reply) }
}
