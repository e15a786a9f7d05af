// What a reply shows, and how it's laid out.
import ./helpers { written }
import ./judging/asking { ask_about, matched, raju_paired, reply_about, reply_with }

test "a reply has the request's id, the verdict and how the parts were paired" {
  expect ask_about("Varnekar, Meena Rani", "SMT MEENA VARNEKAR")
    == `{"id":"7","verdict":"needs_review","reason":"extra_parts","pairings":[`
      + `{"left":["Varnekar"],"right":["VARNEKAR"],"how":"same"},`
      + `{"left":["Meena"],"right":["MEENA"],"how":"same"}],`
      + `"unpaired":{"left":["Rani"],"right":[]},"titles":{"left":[],"right":["SMT"]}}`
}

test "each verdict has its word" {
  expect ask_about("Meena", "Meena").contains(`"verdict":"match"`)
  expect ask_about("Meena", "Tara").contains(`"verdict":"different"`)
}

type Word = ravi | mohan | ravimohan | rawi | rani | r | m | rm | md | mohammed | sri | kumari
type Words = List<Word> where 1 <= it.size <= 6

test "a reply shows each part exactly once" (left: Words, right: Words) {
  reply = reply_about(written(left), written(right))

  shown_left = reply.pairings.flat_map(it => it.left) + reply.unpaired.left + reply.titles.left
  shown_right = reply.pairings.flat_map(it => it.right) + reply.unpaired.right + reply.titles.right
  expect shown_left.sorted().join(" ") == written(left.sorted_by(word => word.name))
  expect shown_right.sorted().join(" ") == written(right.sorted_by(word => word.name))
}

test "a reply shows the best pair, and lists the other names" {
  line = "Raju @ Rajendra Varnekar"
  full = reply_with(matched, line, "Rajendra Warnekar")
  expect full.aliases == Aliases { left: [["Raju"]], right: [] }
  expect not ask_about(line, "Rajendra Warnekar").contains("relatives")

  mixed = reply_with("needs_review extra_parts", line, "Raju Varnekar")
  expect mixed.pairings == raju_paired
  expect mixed.unpaired == Sides { left: [], right: ["Varnekar"] }
  expect mixed.aliases == Aliases { left: [["Rajendra", "Varnekar"]], right: [] }
}

test "one line's relative is shown with nulls, and keeps its own titles" {
  expect ask_about("Smt. Sunita Devi w/o: Late Shri Mohan Lal", "Sunita Devi")
    == `{"id":"7","verdict":"match","reason":"all_parts_agree","pairings":[`
      + `{"left":["Sunita"],"right":["Sunita"],"how":"same"},`
      + `{"left":["Devi"],"right":["Devi"],"how":"same"}],`
      + `"unpaired":{"left":[],"right":[]},"titles":{"left":["Smt"],"right":[]},`
      + `"relatives":{"left":{"marker":"W/O","parts":["Late","Shri","Mohan","Lal"]},`
      + `"right":null,"comparison":null}}`
}

test "relatives that aren't compared are still shown" {
  (left, right) = each(("D/O", "W/O"), ("C/O", "C/O"))
  expect reply_with(matched, "Sunita Devi {left} Ravi", "Sunita Devi {right} Mohan").relatives
    == Relatives {
      left: ShownRelative { marker: left, parts: ["Ravi"] },
      right: ShownRelative { marker: right, parts: ["Mohan"] },
      comparison: none,
    }
}

test "a reply may have both aliases and a comparison of relatives" {
  expect ask_about("Raju s/o Late Dinesh Kumar", "Bablu @ Raju @ Dr. Anil S/O Dinesh")
    == `{"id":"7","verdict":"match","reason":"all_parts_agree","pairings":[`
      + `{"left":["Raju"],"right":["Raju"],"how":"same"}],`
      + `"unpaired":{"left":[],"right":[]},"titles":{"left":[],"right":[]},`
      + `"aliases":{"left":[],"right":[["Bablu"],["Dr","Anil"]]},`
      + `"relatives":{"left":{"marker":"S/O","parts":["Late","Dinesh","Kumar"]},`
      + `"right":{"marker":"S/O","parts":["Dinesh"]},`
      + `"comparison":{"verdict":"needs_review","reason":"extra_parts","pairings":[`
      + `{"left":["Dinesh"],"right":["Dinesh"],"how":"same"}],`
      + `"unpaired":{"left":["Kumar"],"right":[]},"titles":{"left":["Late"],"right":[]}}}}`
}
