import ./helpers { shipped, written }
import ./judging/asking { ask_about, comparison_in, matched, raju_paired, reply_about, reply_with }
import ./replies { Aliases, Relatives, ShownRelative, Sides }

fn ask(request: Str) -> Text { answer(shipped, request) else "no reply" }

test "a reply has the request's id, the verdict and how the parts were paired" {
  expect ask(`{"id":"7","compare":["Varnekar, Meena Rani","SMT MEENA VARNEKAR"]}`)
    == `{"id":"7","verdict":"needs_review","reason":"extra_parts","pairings":[`
      + `{"left":["Varnekar"],"right":["VARNEKAR"],"how":"same"},`
      + `{"left":["Meena"],"right":["MEENA"],"how":"same"}],`
      + `"unpaired":{"left":["Rani"],"right":[]},"titles":{"left":[],"right":["SMT"]}}`
}

test "each verdict has its word" {
  expect ask(`{"id":"7","compare":["Meena","Meena"]}`).contains(`"verdict":"match"`)
  expect ask(`{"id":"7","compare":["Meena","Tara"]}`).contains(`"verdict":"different"`)
}

test "a malformed request is refused, with its id" {
  rest = each(`"Meena"`, `[]`, `["Meena"]`, `["A","B","C"]`, `["A",7]`, `null`, `["A","B"],"x":1`)
  expect ask(`{"id":"7","compare":` + rest + "}").starts_with(`{"id":"7","error":"bad_request"`)
}

test "a name that can't be read is refused, with the side that it's on" {
  expect ask(`{"id":"7","compare":["Meena","."]}`)
    == `{"id":"7","error":"empty_name","message":"the right name has no letters"}`
}

test "a request needs an id" {
  id = each("", `"id":"",`, `"id":7,`, "\"id\":\"{"x".repeat(65)}\",")
  expect ask("\{{id}\"compare\":[\"A\",\"B\"]}").starts_with(`{"error":"bad_request"`)
}

test "a datagram that isn't a request gets no reply" {
  expect answer(shipped, each("", "hello", "[]", `"compare"`, `{"id":"7"}`, `{"compare":[`)) is none
}

test "a reply is never answered" (id: Text, names: List<Text>) {
  reply = ask("\{\"id\":{json.quote(id)},\"compare\":{json.encode(names)}}")
  expect reply != "no reply"
  expect answer(shipped, reply) is none
}

test "any bytes get JSON or nothing" (datagram: List<u8>) {
  if answer(shipped, datagram) is some(reply) { _ = json.parse(reply) }
}

type Word = ravi | mohan | ravimohan | rawi | rani | r | m | rm | md | mohammed | sri | kumari
type Words = List<Word> where 1 <= it.size <= 6

test "a reply shows each part exactly once" (left: Words, right: Words) {
  reply = reply_about(written(left), written(right))

  shown_left = reply.pairings.flat_map(it => it.left) + reply.unpaired.left + reply.titles.left
  shown_right = reply.pairings.flat_map(it => it.right) + reply.unpaired.right + reply.titles.right
  expect shown_left.sorted().join(" ") == written(left.sorted_by(word => word.name))
  expect shown_right.sorted().join(" ") == written(right.sorted_by(word => word.name))
}

test "one line's relative is shown with nulls, and keeps its own titles" {
  expect ask_about("Smt. Sunita Devi w/o: Late Shri Mohan Lal", "Sunita Devi")
    == `{"id":"7","verdict":"match","reason":"all_parts_agree","pairings":[`
      + `{"left":["Sunita"],"right":["Sunita"],"how":"same"},`
      + `{"left":["Devi"],"right":["Devi"],"how":"same"}],`
      + `"unpaired":{"left":[],"right":[]},"titles":{"left":["Smt"],"right":[]},`
      + `"relatives":{"left":{"marker":"W/O","parts":["Late","Shri","Mohan","Lal"]},`
      + `"right":null,"comparison":null}}`
}

test "a reply may have both aliases and a comparison of relatives" {
  expect ask_about("Raju s/o Late Dinesh Kumar", "Bablu @ Raju @ Dr. Anil S/O Dinesh")
    == `{"id":"7","verdict":"match","reason":"all_parts_agree","pairings":[`
      + `{"left":["Raju"],"right":["Raju"],"how":"same"}],`
      + `"unpaired":{"left":[],"right":[]},"titles":{"left":[],"right":[]},`
      + `"aliases":{"left":[],"right":[["Bablu"],["Dr","Anil"]]},`
      + `"relatives":{"left":{"marker":"S/O","parts":["Late","Dinesh","Kumar"]},`
      + `"right":{"marker":"S/O","parts":["Dinesh"]},`
      + `"comparison":{"verdict":"needs_review","reason":"extra_parts","pairings":[`
      + `{"left":["Dinesh"],"right":["Dinesh"],"how":"same"}],`
      + `"unpaired":{"left":["Kumar"],"right":[]},"titles":{"left":["Late"],"right":[]}}}}`
}

test "nobody passes on a relative's name" {
  father =
    reply_with("different parts_conflict", "Ramesh Varnekar S/O Dinesh Varnekar", "Dinesh Varnekar")
  expect father.unpaired == Sides { left: ["Ramesh"], right: ["Dinesh"] }

  initial = reply_with("needs_review extra_parts", "Senthil S/O Kandasamy", "K. Senthil")
  expect initial.unpaired == Sides { left: [], right: ["K"] }

  line = "R. K. S/O Dinesh Varnekar"
  expect comparison_in(reply_with("needs_review initials_only", line, line)).verdict == "match"
}

test "a father's name tells two people with one name apart" {
  line = "Ramesh Kumar S/O Dinesh Kumar"
  conflict = "needs_review relatives_conflict"
  other = comparison_in(reply_with(conflict, line, "Ramesh Kumar S/O Mohan Kumar"))
  expect other.verdict == "different"

  close = comparison_in(reply_with(conflict, line, "Ramesh Kumar S/O Dipesh"))
  expect close.reason == "extra_parts"
  expect close.pairings.map(pairing => pairing.how) == ["close_spelling"]

  short = comparison_in(reply_with(matched, line, "Ramesh Kumar (s / o. Dinesh)"))
  expect short.reason == "extra_parts"
  expect short.unpaired == Sides { left: ["Kumar"], right: [] }
}

test "relatives that aren't compared are still shown" {
  (left, right) = each(("D/O", "W/O"), ("C/O", "C/O"))
  expect reply_with(matched, "Sunita Devi {left} Ravi", "Sunita Devi {right} Mohan").relatives
    == Relatives {
      left: ShownRelative { marker: left, parts: ["Ravi"] },
      right: ShownRelative { marker: right, parts: ["Mohan"] },
      comparison: none,
    }
}

test "a marker's title or an alias's can conflict, though titles doesn't list it" {
  conflict = "needs_review titles_conflict"
  expect reply_with(conflict, "Kiran S/O Dinesh", "Kiran D/O Dinesh").titles
    == Sides { left: [], right: [] }
  expect reply_with(conflict, "Kiran S/O Dinesh", "Smt. Kiran").titles
    == Sides { left: [], right: ["Smt"] }

  aliased = reply_with(conflict, "Smt. Guddi @ Kiran Varnekar", "Shri Kiran Varnekar")
  expect aliased.aliases == Aliases { left: [["Smt", "Guddi"]], right: [] }
  expect aliased.titles == Sides { left: [], right: ["Shri"] }
}

test "a reply shows the best pair, and lists the other names" {
  line = "Raju @ Rajendra Varnekar"
  full = reply_with(matched, line, "Rajendra Warnekar")
  expect full.aliases == Aliases { left: [["Raju"]], right: [] }
  expect not ask_about(line, "Rajendra Warnekar").contains("relatives")

  mixed = reply_with("needs_review extra_parts", line, "Raju Varnekar")
  expect mixed.pairings == raju_paired
  expect mixed.unpaired == Sides { left: [], right: ["Varnekar"] }
  expect mixed.aliases == Aliases { left: [["Rajendra", "Varnekar"]], right: [] }
}

test "a shared nickname needs review unless the other names match too" {
  shared = reply_with(
    "needs_review aliases_conflict",
    "Raju@Rajendra Varnekar S/O Dinesh",
    "Raju @ Mohan Kondal S/O Anil",
  )
  expect shared.pairings == raju_paired
  expect comparison_in(shared).verdict == "different"

  both = reply_with(matched, "Raju @ Rajendra", "Rajendra @ Raju")
  expect both.pairings == raju_paired
  expect both.aliases == Aliases { left: [["Rajendra"]], right: [["Rajendra"]] }
}

test "a line that can't be read is refused, with the side that it's on" {
  (line, error) = each(
    ("Sunita D/O Ravi W/O Mohan", "unclear_line"),
    ("Ramesh S/O Dinesh @ Dinu", "unclear_line"),
    ("S/O Dinesh", "empty_name"),
    ("Ramesh S/O", "empty_name"),
    ("Raju @", "empty_name"),
    ("Ramdas/O Dinesh", "unsupported_writing"),
    ("Ramesh S/Om", "unsupported_writing"),
    ("Ramesh H/O Tara", "unsupported_writing"),
  )
  start = `{"id":"7","error":"` + error + `","message":"the `
  expect ask_about(line, "Ramesh").starts_with("{start}left")
  expect ask_about("Ramesh", line).starts_with("{start}right")
}

test "if neither line can be read, the left one's error is given" {
  expect ask_about("Meena 2", ".")
    == `{"id":"7","error":"unsupported_writing","message":"the left name has a digit, a symbol `
      + `or a letter that isn't from a to z"}`
  expect ask_about(".", "Meena 2")
    == `{"id":"7","error":"empty_name","message":"the left name has no letters"}`
}

test "an id's limit is in bytes, and not in characters" {
  longest = "\u{e9}".repeat(32)
  expect ask("\{\"id\":\"{longest}\",\"compare\":[\"Meena\",\"Meena\"]}")
    .starts_with("\{\"id\":\"{longest}\",\"verdict\":\"match\"")
  expect ask("\{\"id\":\"{longest}\u{e9}\",\"compare\":[\"Meena\",\"Meena\"]}")
    .starts_with(`{"error":"bad_request"`)
}

test "a request gets no reply if it repeats a key, or isn't UTF-8" {
  expect answer(shipped, `{"id":"1","id":"2","compare":["Ravi","Ravi"]}`) is none
  expect answer(shipped, concat([`{"id":"1","compare":["Ra`, [0xff], `vi","Ravi"]}`])) is none
}
