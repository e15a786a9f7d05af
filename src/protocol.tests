import ./helpers { shipped }

fn ask(request: Str) -> Text { answer(shipped, request) else "no reply" }

test "a reply has the request's id, the verdict and how the parts were paired" {
  expect ask(`{"id":"7","compare":["Varnekar, Meena Rani","SMT MEENA VARNEKAR"]}`)
    == `{"id":"7","verdict":"needs_review","reason":"extra_parts","pairings":[`
      + `{"left":["Varnekar"],"right":["VARNEKAR"],"how":"same"},`
      + `{"left":["Meena"],"right":["MEENA"],"how":"same"}],`
      + `"unpaired":{"left":["Rani"],"right":[]},"titles":{"left":[],"right":["SMT"]}}`
}

test "a title in capitals is set aside if it has its dot" {
  dotted =
    json.decode<Reply>(ask(`{"id":"7","compare":["DR. Meena Varnekar","Meena Tara Varnekar"]}`))
  expect dotted.reason == "extra_parts"
  expect dotted.titles == Sides { left: ["DR"], right: [] }
  expect dotted.unpaired == Sides { left: [], right: ["Tara"] }

  bare = json.decode<Reply>(ask(`{"id":"7","compare":["DR Meena Varnekar","Meena Tara Varnekar"]}`))
  expect bare.verdict == "different"
  expect bare.unpaired == Sides { left: ["DR"], right: ["Tara"] }
}

test "each verdict has its word" {
  expect ask(`{"id":"7","compare":["Meena","Meena"]}`).contains(`"verdict":"match"`)
  expect ask(`{"id":"7","compare":["Meena","Tara"]}`).contains(`"verdict":"different"`)
}

test "a malformed request is refused, with its id" {
  rest = each(`"Meena"`, `[]`, `["Meena"]`, `["A","B","C"]`, `["A",7]`, `null`, `["A","B"],"x":1`)
  expect ask(`{"id":"7","compare":` + rest + "}").starts_with(`{"id":"7","error":"bad_request"`)
}

test "a name that can't be read is refused, with the side that it's on" {
  expect ask(`{"id":"7","compare":["Meena","."]}`)
    == `{"id":"7","error":"empty_name","message":"the right name has no letters"}`
}

test "a request needs an id" {
  id = each("", `"id":"",`, `"id":7,`, "\"id\":\"{"x".repeat(65)}\",")
  expect ask("\{{id}\"compare\":[\"A\",\"B\"]}").starts_with(`{"error":"bad_request"`)
}

test "a datagram that isn't a request gets no reply" {
  expect answer(shipped, each("", "hello", "[]", `"compare"`, `{"id":"7"}`, `{"compare":[`)) is none
}

test "a reply is never answered" (id: Text, names: List<Text>) {
  reply = ask("\{\"id\":{json.quote(id)},\"compare\":{json.encode(names)}}")
  expect reply != "no reply"
  expect answer(shipped, reply) is none
}

test "any bytes get JSON or nothing" (datagram: List<u8>) {
  if answer(shipped, datagram) is some(reply) { _ = json.parse(reply) }
}

type Word = ravi | mohan | ravimohan | rawi | rani | r | m | rm | md | mohammed | sri | kumari
type Words = List<Word> where 1 <= it.size <= 6

test "a reply shows each part exactly once" (left: Words, right: Words) {
  left_words: List<Text> = left.map(word => "{word.name}")
  right_words: List<Text> = right.map(word => "{word.name}")
  request = Request { id: "7", compare: [left_words.join(" "), right_words.join(" ")] }
  reply = json.decode<Reply>(ask(json.encode(request)))

  shown_left = reply.pairings.flat_map(it => it.left) + reply.unpaired.left + reply.titles.left
  shown_right = reply.pairings.flat_map(it => it.right) + reply.unpaired.right + reply.titles.right
  expect shown_left.sorted() == left_words.sorted()
  expect shown_right.sorted() == right_words.sorted()
}
