// Titles, such as "Smt." and "Dr.".
import ../helpers { Entry, Row, Rows, shipped, shipped_listing }
import ../names
import ../replies { ShownPairing, Sides }
import ../tables { Tables }
import ./asking { matched, paired, reason_for, reason_with, reply_about, reply_with }

// What titles count for.

test "titles are set aside" {
  expect reason_for("Dr. (Mrs.) Meena Varnekar", "Smt Meena Varnekar") == :all_parts_agree
  expect reason_for("Shri Ravi", "Ravi") == :all_parts_agree
  expect paired("Dr. Meena", "Dr. Meena") == "Meena=Meena same"
}

test "a shared title is no evidence" {
  expect reason_for("Shri Ravi", "Shri Dinesh") == :parts_conflict
  expect reason_for("Shri R. V.", "Shri R. V.") == :initials_only
  expect reason_for("Kumari T.", "T. Kumari") == :initials_only
  expect reason_for("Shri R. Varnekar", "Shri Ravi Varnekar") == :too_few_full_words
}

test "titles alone never match, wherever they stand" {
  expect reason_for("Late", "Late") == :initials_only
  expect reason_for("Dr Prof", "Prof") == :initials_only
  expect reason_for("R. K. Prof", "RK Prof") == :initials_only
  expect reason_for("Shri", "Shrii") == :initials_only
}

test "a title after the name doesn't vouch for an initial" {
  expect reason_for("R. Varnekar Prof", "Ravi Varnekar Prof") == :too_few_full_words
  expect reason_for("Ravi V. Prof Late", "R. Varnekar Prof Late") == :initials_only
}

test "a title counts as a word only if the variants list it" {
  listed = tables.parse(`{"titles":{"male":["sri"]},"variants":[["sri"]]}`)
  expect reason_with(listed, "Divya Sri K.", "Divya Sri Kondal") == :all_parts_agree
  expect reason_for("Divya Sri K.", "Divya Sri Kondal") == :too_few_full_words
  expect reason_for("Smt. Kumari", "Kumari") == :all_parts_agree
  expect reason_for("K. Kumari", "K. Kumari") == :all_parts_agree
}

test "someone whose only name is also a title may have a title after it" {
  expect reason_for("Kumari (Smt.)", "Kumari Varnekar") == :extra_parts
  expect reason_for("Kumari, Smt.", "Smt. Kumari") == :all_parts_agree
}

test "a title that leads another is still a title" {
  expect reason_for("Kumari Sri", "Kumari") == :extra_parts
  expect reason_for("Kumari Sri", "Sri Varnekar") == :extra_parts
}

fn expect_title_to_change_nothing(supplied: Tables, title: Str, name: Str) {
  if not names.parse(supplied, title).parts[0].could_be_title { return }
  if reason_with(supplied, name, name) != :all_parts_agree { return }
  for titled in ["{title} {name}", "{name}, {title}", "{name} ({title})", "({title}) {name}"] {
    expect reason_with(supplied, titled, name) == :all_parts_agree
    expect reason_with(supplied, titled, "{name} Kondal").verdict == :needs_review
  }
}

test "a title changes nothing for a name of one word, wherever it may stand" (rows: Rows) {
  supplied =
    helpers.tables_of([Row.neutral(:sri), :female(:kumari), :variants(:kumari, :kumari)] + rows)
  for title in Entry.all {
    for name in Entry.all {
      expect_title_to_change_nothing(supplied, title.name, name.name)
    }
  }
}

test "a man's title against a woman's needs review" {
  expect reason_for("Mr. K. Varnekar", "Mrs. K. Varnekar") == :titles_conflict
  expect reason_for("Dr. K. Varnekar", "Mrs. K. Varnekar") == :all_parts_agree
  expect reason_for("Dr. K. Varnekar", "Mr. K. Varnekar") == :all_parts_agree
  expect reason_for("Smt. Sri Tara", "Sri Tara") == :all_parts_agree
}

test "a second title doesn't hide that one is a man's and the other a woman's" {
  expect reason_for("Mr. Sri Kiran Varnekar", "Mrs. Sri Kiran Varnekar") == :titles_conflict
  expect reason_for("MR MS VARNEKAR", "MRS MS VARNEKAR") == :titles_conflict
  expect reason_for("MR MR VARNEKAR", "MRS MR VARNEKAR") == :titles_conflict
  expect reason_for("Sri Kiran (Smt.)", "Mr. Kiran") == :titles_conflict
  expect reason_for("Smt. Sri Tara", "Mrs. Sree Tara") == :all_parts_agree
}

// Titles in two capitals.

test "a title in capitals with its dot turns nobody away" {
  expect reason_for("DR. Meena Varnekar", "Meena Tara Varnekar") == :extra_parts
  expect reason_for("DR. Meena Varnekar", "Meena Varnekar") == :all_parts_agree
  expect reason_for("DR Meena Varnekar", "Meena Tara Varnekar") == :parts_conflict
}

test "a title in capitals is set aside if it has its dot" {
  dotted = reply_about("DR. Meena Varnekar", "Meena Tara Varnekar")
  expect dotted.reason == "extra_parts"
  expect dotted.titles == Sides { left: ["DR"], right: [] }
  expect dotted.unpaired == Sides { left: [], right: ["Tara"] }

  bare = reply_about("DR Meena Varnekar", "Meena Tara Varnekar")
  expect bare.verdict == "different"
  expect bare.unpaired == Sides { left: ["DR"], right: ["Tara"] }
}

test "a title in two capitals may be initials, so a match that leaves it out takes two words" {
  expect reason_for("MS VARNEKAR", "KM VARNEKAR") == :too_few_full_words
  expect reason_for("MS VARNEKAR", "VARNEKAR") == :too_few_full_words
  expect reason_for("MS. Varnekar", "Varnekar") == :too_few_full_words
  expect reason_for("MŚ\u{200b} VARNEKAR", "VARNEKAR") == :too_few_full_words
  expect reason_for("MR RAVI VARNEKAR", "RAVI VARNEKAR") == :all_parts_agree
}

test "one word is enough if the title is shared, has a partner or isn't two capitals" {
  expect reason_for("MS VARNEKAR", "Ms Varnekar") == :all_parts_agree
  expect reason_for("MS VARNEKAR", "M. S. VARNEKAR") == :all_parts_agree
  expect reason_for("Ms Tara", "Tara") == :all_parts_agree
  expect reason_for("SMT TARA", "TARA") == :all_parts_agree
}

test "a title in two capitals isn't paired with its long form, so a match takes two words" {
  titles = Sides { left: ["KM"], right: ["KUMARI"] }
  short = reply_with("needs_review too_few_full_words", "KM TARA", "KUMARI TARA")
  expect short.pairings == [ShownPairing { left: ["TARA"], right: ["TARA"], how: "same" }]
  expect short.titles == titles
  expect reply_with(matched, "KM TARA VARNEKAR", "KUMARI TARA VARNEKAR").titles == titles
}

test "a title in two capitals hides no earlier reason" {
  expect reason_for("MS VARNEKAR", "TARA VARNEKAR") == :extra_parts
  expect reason_for("MS VARNEKAR", "VERNEKAR") == :doubtful_pairing
  expect reason_for("MS VARNEKAR", "MR VARNEKAR") == :titles_conflict
  expect reason_for("MS V", "V") == :initials_only
}

test "the rules on two capitals have the limits that README.md gives" {
  expect reason_for("DR. Meena Tara", "Devi Rani Meena") == :parts_conflict
  expect reason_for("MR RAVI", "RAVI") == :too_few_full_words
  expect reason_for("MS KIRAN VARNEKAR", "KM KIRAN VARNEKAR") == :all_parts_agree
}

// Titles that have a partner.

test "a title may turn out to be part of the name" {
  expect paired("Sri Devi", "Sreedevi") == "Sri Devi=Sreedevi variant"
  expect reason_for("Kumari Tara", "Tara Kumari") == :all_parts_agree
  expect reason_for("Km. Tara", "Tara Kumari") == :all_parts_agree
  expect reason_for("Shri Raj", "Raj Shri") == :all_parts_agree
  expect reason_for("MS VARNEKAR", "M. S. VARNEKAR") == :all_parts_agree
  expect reason_for("Kumari", "Kumari") == :all_parts_agree
}

test "a title that's joined behind a word needs review" {
  (left, right, shown) = each(
    ("Shri Raj Varnekar", "Rajshri Varnekar", "Shri Raj=Rajshri"),
    ("Sri Jaya Varnekar", "Jayasree Varnekar", "Sri Jaya=Jayasree"),
    ("Raj, Shri", "Rajshri", "Raj Shri=Rajshri"),
    ("Km. Raj", "Rajkumari", "Km Raj=Rajkumari"),
  )
  expect reason_for(left, right) == :doubtful_pairing
  expect paired(left, right).starts_with("{shown} joined_title")
}

test "a title may be joined in front, and a last word that isn't set aside is no title" {
  (left, right, shown) = each(
    ("Sri Devi", "Sridevi", "Sri Devi=Sridevi"),
    ("Devi, Sri", "Sridevi", "Devi Sri=Sridevi"),
    ("Raj Shri", "Rajshri", "Raj Shri=Rajshri"),
  )
  expect reason_for(left, right) == :all_parts_agree
  expect paired(left, right) == "{shown} joined"
}

test "any title matches if it's joined in front, and needs review if it's joined behind" {
  (word, spelling) = each(("raj", "raj"), ("laxmi", "lakshmi"), ("hussain", "hossain"))
  for title in shipped_listing().all_titles() {
    for apart in ["{title} {word}", "{word}, {title}", "{word} ({title})"] {
      expect reason_for(apart, "{title}{spelling}") == :all_parts_agree
        or names.parse(shipped, title).parts[0].could_be_initials
      expect reason_for(apart, "{spelling}{title}") == :doubtful_pairing
    }

    expect reason_for("{word}, {title} Gopal", "{spelling}{title}gopal") == :doubtful_pairing
    expect reason_for("Gopal {word}, {title}", "Gopal{spelling}{title}") == :doubtful_pairing
  }
}

test "a title is never an initial, and never has one" {
  expect reason_for("Dr. Tara Varnekar", "Drishti Tara Varnekar") == :extra_parts
  expect reason_for("Dr. Tara Varnekar", "D. Tara Varnekar") == :extra_parts
  expect reason_for("Mr. Ravi Varnekar", "Mohan Varnekar") == :parts_conflict
}

test "a title doesn't pair with initials that spell it backward" {
  (left, right, title, initials) = each(
    ("Mr. Varnekar", "R. M. Varnekar", "Mr", "R M"),
    ("Ms. Tara", "Tara S. M.", "Ms", "S M"),
    ("Dr. Meena Varnekar", "R. D. Meena Varnekar", "Dr", "R D"),
  )
  reply = reply_with("needs_review extra_parts", left, right)
  expect reply.titles == Sides { left: [title], right: [] }
  expect reply.unpaired.right.join(" ") == initials
}

test "initials still pair with a title in order, and with other initials backward" {
  _ = reply_with(matched, "Dr. Ravi", "D. R. Ravi")
  _ = reply_with(matched, "RM Varnekar", "M. R. Varnekar")
}

test "no title pairs with its own letters as initials out of order, whatever the verdict" {
  for title in shipped_listing().all_titles() {
    for cut in 1..title.size {
      initials = "{title[cut..]} {title[..cut]}".upper_ascii()
      if not names.parse(shipped, initials).parts.all(part => part.could_be_initials) { continue }
      for name in ["{title} Kondal", "Kondal, {title}", "Late {title} Kondal"] {
        expect paired(name, "Kondal {initials}") == "Kondal=Kondal same"
      }
    }
  }
}
