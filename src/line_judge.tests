// All of these names are invented.
import ./helpers { shipped }
import ./judging/asking { comparison_in, matched, raju_paired, reply_with }
import ./replies { Aliases, Sides }

// Judges the lines both ways around.
fn judged(left_text: Str, right_text: Str) -> LineJudgment {
  left = lines.parse(shipped, left_text)
  right = lines.parse(shipped, right_text)
  found = compare(shipped, left, right)
  expect compare(shipped, right, left).reason == found.reason
  found
}

fn reason_for(left_text: Str, right_text: Str) -> Reason { judged(left_text, right_text).reason }

fn best_of(left_text: Str, right_text: Str) -> (Int, Int) {
  best = judged(left_text, right_text).best
  (best.left_at, best.right_at)
}

// What each name gets against "Shri R. Varnekar", from the worst to the best.
const ladder: List<(Text, Reason)> = [
  ("Tara Kondal", :parts_conflict),
  ("Varnekar", :extra_parts),
  ("R. Varnekor", :doubtful_pairing),
  ("Smt. R. Varnekar", :titles_conflict),
  ("R. V.", :initials_only),
  ("Ravi Varnekar", :too_few_full_words),
  ("R. Warnekar", :all_parts_agree),
]

test "the best pair is the one with the latest reason, wherever it's written" {
  for at, (better, reason) in ladder {
    expect reason_for(better, "Shri R. Varnekar") == reason
    for (worse, _) in ladder[..at] {
      expect best_of("{worse} @ {better}", "Shri R. Varnekar") == (1, 0)
      expect best_of("Shri R. Varnekar", "{better} @ {worse}") == (0, 0)
    }
  }
}

test "of pairs with one reason, the best has the fewest unpaired parts, not counting titles" {
  expect best_of("Ravi Anil Mohan @ Late Dr. Prof. Ravi Anil", "Ravi") == (1, 0)
  expect best_of("Ravi @ Ravi Anil Mohan Kondal", "Ravi Anil Mohan") == (1, 0)
  expect best_of("Tara Kondal @ Tara Varnekar", "Meena Varnekar") == (1, 0)
}

test "a tie between pairs goes to the first on the left, and then on the right" {
  expect best_of("Raju @ Rajendra", "Rajendra @ Raju") == (0, 1)
  expect best_of("Laxmi", "Tara @ Lakshmi @ Laxmi") == (0, 1)
}

test "parts of two aliases never make one name" {
  expect reason_for("Raju @ Rajendra Varnekar", "Raju Varnekar") == :extra_parts
  expect reason_for("Ravi @ Mohan", "Ravimohan") == :doubtful_pairing
}

test "nobody passes on a relative's name" {
  father =
    reply_with("different parts_conflict", "Ramesh Varnekar S/O Dinesh Varnekar", "Dinesh Varnekar")
  expect father.unpaired == Sides { left: ["Ramesh"], right: ["Dinesh"] }

  initial = reply_with("needs_review extra_parts", "Senthil S/O Kandasamy", "K. Senthil")
  expect initial.unpaired == Sides { left: [], right: ["K"] }

  line = "R. K. S/O Dinesh Varnekar"
  expect comparison_in(reply_with("needs_review initials_only", line, line)).verdict == "match"
}

test "the titles of all the applicant's names count together" {
  expect reason_for("Smt. Guddi @ Kiran", "Shri Kiran") == :titles_conflict
  expect reason_for("Smt. Kiran @ Kiran", "Shri Kiran") == :titles_conflict
  expect reason_for("Smt. Guddi @ Sri Tara", "Sree Tara") == :all_parts_agree
  expect reason_for("Smt. Sri Tara", "Sri Tara @ Sri Guddu") == :titles_conflict
}

test "S/O is a man's title, D/O and W/O are a woman's, and C/O is neither" {
  man = each("Kiran S/O Dinesh", "Shri Kiran", "Shri Kiran C/O Dinesh")
  woman = each("Kiran D/O Dinesh", "Kiran W/O Dinesh", "Smt. Kiran")
  expect reason_for(man, woman) == :titles_conflict
  expect reason_for(each(man, woman), "Kiran C/O Dinesh") == :all_parts_agree
}

test "a marker's title or an alias's can conflict, though titles doesn't list it" {
  conflict = "needs_review titles_conflict"
  expect reply_with(conflict, "Kiran S/O Dinesh", "Kiran D/O Dinesh").titles
    == Sides { left: [], right: [] }
  expect reply_with(conflict, "Kiran S/O Dinesh", "Smt. Kiran").titles
    == Sides { left: [], right: ["Smt"] }

  aliased = reply_with(conflict, "Smt. Guddi @ Kiran Varnekar", "Shri Kiran Varnekar")
  expect aliased.aliases == Aliases { left: [["Smt", "Guddi"]], right: [] }
  expect aliased.titles == Sides { left: [], right: ["Shri"] }
}

test "a marker that both lines have doesn't tell them apart, and D/O and W/O are the same" {
  expect reason_for("Sri Devi D/O Ravi", "Sridevi W/O Mohan") == :all_parts_agree
  expect reason_for("Sri Devi", "Sridevi W/O Mohan") == :titles_conflict
  expect reason_for("Smt. Kiran S/O Dinesh", "Kiran S/O Dinesh") == :all_parts_agree
  expect reason_for("Smt. Kiran S/O Dinesh", "Shri Kiran") == :titles_conflict
}

test "a relative's titles don't count" {
  expect reason_for("Kiran C/O Shri Mohan", "Smt. Kiran") == :all_parts_agree
  expect reason_for("Ravi S/O Shri Kiran", "Ravi S/O Smt. Kiran") == :all_parts_agree
}

test "aliases conflict only if each line has a name with no match" {
  expect reason_for("Raju @ Rajendra", "Raju @ Mohan") == :aliases_conflict
  expect reason_for("Raju @ Kamal", "Raju @ Kamala") == :aliases_conflict
  expect reason_for("Raju @ R. K.", "Raju @ R. K.") == :aliases_conflict
  expect reason_for("Raju @ Rajendra", "Mohan @ Rajendra @ Raju") == :all_parts_agree
  expect reason_for("Laxmi @ Lakshmi", "Laxmi @ Guddi") == :all_parts_agree
}

test "a shared nickname needs review unless the other names match too" {
  shared = reply_with(
    "needs_review aliases_conflict",
    "Raju@Rajendra Varnekar S/O Dinesh",
    "Raju @ Mohan Kondal S/O Anil",
  )
  expect shared.pairings == raju_paired
  expect comparison_in(shared).verdict == "different"

  both = reply_with(matched, "Raju @ Rajendra", "Rajendra @ Raju")
  expect both.pairings == raju_paired
  expect both.aliases == Aliases { left: [["Rajendra"]], right: [["Rajendra"]] }
}

test "only two parents or two husbands are compared" {
  left = each("S", "D", "W", "C")
  right = each("S", "D", "W", "C")
  expect (judged("Kiran {left}/O Ravi", "Tara {right}/O Mohan").relatives is not none)
    == ("{left}{right}" is "SS" | "SD" | "DS" | "DD" | "WW")
  expect judged("Kiran {left}/O Ravi", "Kiran").relatives is none
}

test "a father's name tells two people with one name apart" {
  line = "Ramesh Kumar S/O Dinesh Kumar"
  conflict = "needs_review relatives_conflict"
  other = comparison_in(reply_with(conflict, line, "Ramesh Kumar S/O Mohan Kumar"))
  expect other.verdict == "different"

  close = comparison_in(reply_with(conflict, line, "Ramesh Kumar S/O Dipesh"))
  expect close.reason == "extra_parts"
  expect close.pairings.map(pairing => pairing.how) == ["close_spelling"]

  short = comparison_in(reply_with(matched, line, "Ramesh Kumar (s / o. Dinesh)"))
  expect short.reason == "extra_parts"
  expect short.unpaired == Sides { left: ["Kumar"], right: [] }
}

test "relatives conflict if they're different, or have a doubtful pairing of any kind" {
  (left, right) = each(
    ("Dinesh", "Tara"),
    ("Dinesh Kumar", "Dipesh"),
    ("V. Arun", "Varun"),
    ("Shri Raj", "Rajshri"),
    ("RM Kondal", "Ravi Kondal"),
  )
  marker = each("S/O", "D/O", "W/O")
  expect reason_for("Kiran {marker} {left}", "Kiran {marker} {right}") == :relatives_conflict
}

test "a relative's name may be shortened" {
  short = each("Dinesh", "D. Varnekar", "D. V.")
  expect reason_for("Kiran S/O Dinesh Varnekar", "Kiran S/O {short}") == :all_parts_agree
}

test "titles come before aliases, and aliases before relatives" {
  left = "Kiran @ Raju S/O Dinesh"
  expect reason_for(left, "Kiran @ Guddi D/O Mohan") == :titles_conflict
  expect reason_for(left, "Kiran @ Guddu S/O Mohan") == :aliases_conflict
  expect reason_for(left, "Kiran S/O Mohan") == :relatives_conflict
}

test "a conflict changes no verdict but a match" {
  for (name, reason) in ladder {
    expect reason_for("{name} @ Guddi D/O Mohan", "Shri R. Varnekar @ Bablu S/O Dinesh")
      == if reason == :all_parts_agree { :titles_conflict } else { reason }
  }
}
