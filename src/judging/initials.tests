// Initials, alone and run together.
import ../helpers { Entry, Rows, shipped, shipped_listing, written }
import ../names
import ../tables { Tables }
import ./asking { Words, doubtful, kinds_in, matched, paired, reason_for, reason_with, reply_with }

// What initials count for.

test "an initial stands for a word in a match only beside two full words" {
  expect reason_for("Ravi M. Varnekar", "Ravi Mohan Varnekar") == :all_parts_agree
  expect reason_for("R. Varnekar", "Ravi Varnekar") == :too_few_full_words
  expect reason_for("Th. Meena", "Meena Thangam") == :too_few_full_words
  expect reason_for("D. Varnekar", "Ravi Varnekar") == :parts_conflict
}

test "the same initials beside the same word match" {
  expect reason_for("K. Meena", "Meena K") == :all_parts_agree
  expect reason_for("K. Meena", "Meena R") == :parts_conflict
}

test "initials alone never match" {
  expect reason_for("R. M. V.", "R. M. V.") == :initials_only
  expect reason_for("R. M. V.", "Ravi Mohan Varnekar") == :initials_only
  expect reason_for("Ravi V.", "R. Varnekar") == :initials_only
  expect reason_for("AKV", "AKV") == :initials_only
}

test "three initials that end in a vowel never match" {
  initials = each("RKA", "RKY", "SKA", "Shri PNU")
  expect reason_for(initials, initials) == :initials_only
  expect reason_for("R. RKY Varnekar", "Ravi RKY Varnekar") == :too_few_full_words
}

test "a name's initials never match, and are never different" (name: Words) {
  initials = name.map(word => word.name.first_bytes(1).upper_ascii())
  dotted = initials.join(".")
  expect reason_for(dotted, written(name)) == :initials_only
  expect reason_for(dotted, dotted) == :initials_only

  run_together = initials.join("")
  reason = reason_for(run_together, written(name))
  expect reason.verdict == :needs_review
  if not run_together.contains("O") {
    expect reason == :initials_only
    expect reason_for(run_together, run_together) == :initials_only
  }
}

test "the initials of a usual name of three parts never match, whatever its surname" {
  given = each("Ravi", "Sunil", "Meena", "Dinesh", "Tara", "Pooja")
  for middle in ["Kumar", "Mohan", "Singh", "Prasad", "Nath", "Devi", "Bai", "Chandra", "Venkat"] {
    for surname_initial in 'A'..='Z' {
      initials = "{given.first_bytes(1)}{middle.first_bytes(1)}{Char(u8(surname_initial))}"
      expect reason_for(initials, initials) == :initials_only
    }
  }
}

test "a name of three letters matches, even in capitals" {
  name = each("RAM", "ANU", "UMA", "JHA", "PRI", "FLO", "JYO", "SAI", "ASH")
  expect reason_for(name, name) == :all_parts_agree
}

test "an initial doesn't take the word that a full word needs" {
  expect paired("M. Mohan Ravi", "Mohan Madhav Ravi")
    == "M=Madhav initial, Mohan=Mohan same, Ravi=Ravi same"
  expect reason_for("M. Mohan Ravi", "Mohan Madhav Ravi") == :all_parts_agree
}

// Initials that are run together, or joined to a word.

test "initials may be run together" {
  expect paired("RM Varnekar", "Ravi Mohan Varnekar")
    == "RM=Ravi Mohan initial, Varnekar=Varnekar same"
  expect reason_for("RM Varnekar", "R. Mohan Varnekar") == :too_few_full_words
  expect reason_for("AKV Tara Devi", "Anil Kiran Varnekar Tara Devi") == :all_parts_agree
  expect reason_for("RM", "Ravi Mohan") == :initials_only
}

test "initials that are run together need review if only some have partners" {
  expect reason_for("RM Varnekar", "Ravi Varnekar") == :doubtful_pairing
  expect reason_for("SS Varnekar", "S Varnekar") == :doubtful_pairing
  expect reason_for("RM Varnekar", "MR Varnekar") == :doubtful_pairing
  expect reason_for("RM Varnekar", "RK Varnekar") == :parts_conflict
  expect reason_for("RM Varnekar", "DK Varnekar") == :parts_conflict
}

test "three initials aren't taken for the start of one word" {
  expect reason_for("ANK Mohan Varnekar", "Ankit Mohan Varnekar") == :doubtful_pairing
  expect reason_for("Indr Mohan Varnekar", "Indrani Mohan Varnekar") == :doubtful_pairing
  expect reason_for("FRT Mohan Varnekar", "Phrtila Mohan Varnekar") == :doubtful_pairing
  expect reason_for("Th. Mohan Varnekar", "Thangam Mohan Varnekar") == :all_parts_agree
}

test "initials that happen to spell a word need review" {
  expect paired("RAM Varnekar", "Ravi Anil Mohan Varnekar")
    == "RAM=Ravi Anil Mohan possible_initials, Varnekar=Varnekar same"
  expect reason_for("RAM Varnekar", "Ravi Anil Dinesh Varnekar") == :parts_conflict
}

test "joining initials doesn't make a word of them" {
  expect reason_for("R. M. V.", "RMV") == :initials_only
  expect reason_for("R. M. Varnekar", "RM Varnekar") == :all_parts_agree
}

test "an initial that's joined to a word needs review" {
  expect reason_for("V. Arun", "Varun") == :doubtful_pairing
  expect reason_for("Kamal A. Varnekar", "Kamala Varnekar") == :doubtful_pairing
  expect reason_for("KR Ishan", "Krishan") == :doubtful_pairing
  expect reason_for("A. N. U.", "Anu") == :doubtful_pairing
}

// Initials and the spellings of their words.

test "one or two letters that begin a word are its initial" {
  (short, word) = each(("Th.", "Thangam"), ("P.", "Phani"))
  reply = reply_with(matched, "{short} Mohan Varnekar", "{word} Mohan Varnekar")
  expect kinds_in(reply.pairings) == "initial same same"
}

test "an initial matches only as its word is written" {
  expect reason_for("Ravi Mohan W.", "Ravi Mohan Varnekar") == :doubtful_pairing
  expect reason_for("F. Mohan Varnekar", "Phani Mohan Varnekar") == :doubtful_pairing
  expect reason_for("F. Mohan Varnekar", "Phanibhai Mohan Varnekar") == :doubtful_pairing
  expect reason_for("WR Mohan Varnekar", "V. Ravi Mohan Varnekar") == :doubtful_pairing
  expect reason_for("RV Mohan Varnekar", "Vijay Ravi Mohan Varnekar") == :all_parts_agree
  expect reason_for("O. Ahmed Varnekar", "Ōwais Ahmed Varnekar") == :all_parts_agree
  expect reason_for("P. Mohan Varnekar", "Phani Mohan Varnekar") == :all_parts_agree
  expect reason_for("W. Meena", "V. Meena") == :doubtful_pairing
}

test "initials need review if their words don't begin with them as they're written" {
  (left, right) = each(
    ("SR Meena Varnekar", "Shruti Meena Varnekar"),
    ("Abdul Q. Varnekar", "Abdul Karim Varnekar"),
    ("A. Ahmed Varnekar", "Owais Ahmed Varnekar"),
    ("F. Mohan Varnekar", "Phani Mohan Varnekar"),
    ("WR Mohan Varnekar", "Vijay Ravi Mohan Varnekar"),
  )
  expect reply_with(doubtful, left, right).pairings.map(pairing => pairing.how).sorted()
    == ["possible_initials", "same", "same"]
}

test "initials that don't begin their word are a conflict in a relative's name" {
  _ = reply_with(
    "needs_review relatives_conflict",
    "Ravi Varnekar S/O DR Kondal",
    "Ravi Varnekar S/O Dhruv Kondal",
  )
}

test "an initial that's taken from another spelling needs review" {
  expect paired("B. Varnekar", "Vijay Varnekar")
    == "B=Vijay possible_initials, Varnekar=Varnekar same"
  expect reason_for("Ravi Mohan A.", "Ravi Mohan Iyer") == :doubtful_pairing
  expect reason_for("P. Mohan Varnekar", "Fani Mohan Varnekar") == :doubtful_pairing
  expect reason_for("FM Varnekar", "Phani Varnekar") == :doubtful_pairing
  expect reason_for("FM Varnekar", "Phani Mohan Varnekar") == :doubtful_pairing
  expect reason_for("O. Mohan Varnekar", "Anil Mohan Varnekar") == :parts_conflict
}

test "an initial needs review if it begins its word only after several rules" {
  chained = tables.parse(`{"spellings":[["w","u"],["u","v"],["bh","v"]]}`)
  expect reason_with(chained, "W. Mohan Varnekar", "Bhaskar Mohan Varnekar") == :doubtful_pairing
}

test "a spelling rule never swallows an initial" {
  expect reason_for("Ravi EE", "Ravi") == :extra_parts
  expect reason_for("R. Ravi", "Ravi") == :extra_parts
  expect reason_for("SS Mohan Varnekar", "Sunil Mohan Varnekar") == :doubtful_pairing
}

test "no table hides an initial" (rows: Rows) {
  supplied = helpers.tables_of(rows)
  for initial in ["R", "M"] {
    for word in Entry.all {
      expect reason_with(supplied, "{initial}. {word.name}", word.name).verdict != :full_match
      expect reason_with(supplied, "{word.name} {initial}.", word.name).verdict != :full_match
    }
  }
}

// Checks the initial of `one` against `other`, alone and run together with another.
fn expect_initial_to_follow(supplied: Tables, one: Str, other: Str) {
  if not names.parse(supplied, other).parts[0].is_full_word() { return }
  if reason_with(supplied, "Kondal {one}", "Kondal {other}") != :all_parts_agree { return }

  // One name has a surname, so the other can't have anything left over.
  initial = one.first_bytes(1).upper_ascii()
  for (short, long) in [
    ("{initial}.", "{other} Varnekar"),
    ("{initial}G", "{other} Varnekar"),
    ("G{initial} Varnekar", "Gopal {other}"),
  ] {
    expect reason_with(supplied, "Kondal {short}", "Kondal {long}") == :extra_parts
  }
}

test "where two spellings match, the initial of one is never different from the other" {
  var by_key = Map<Text, List<Text>>()
  for a in 'a'..='z' {
    for b in 'a'..='z' {
      word = "{Char(u8(a))}{Char(u8(b))}anvir"
      by_key.get_or_insert(shipped.key_of(word), []).push(word)
    }
  }

  for spellings in shipped_listing().variants + by_key.values() {
    for one in spellings {
      for other in spellings { expect_initial_to_follow(shipped, one, other) }
    }
  }
}

test "with any tables, an initial follows each variant of its word" (rows: Rows) {
  supplied = helpers.tables_of(rows)
  for row in helpers.accepted(rows) {
    :variants(a, b) = row else continue
    expect_initial_to_follow(supplied, a.name, b.name)
    expect_initial_to_follow(supplied, b.name, a.name)
  }
}

// Abbreviations and titles that could be the initials of several words.

test "an abbreviation that looks like initials may be initials" {
  expect reason_for("KR", "Kumar") == :initials_only
  expect reason_for("SK Varnekar", "Sunil Kiran Varnekar") == :too_few_full_words
  expect reason_for("K. R. Meena", "Kumar Meena") == :extra_parts
}

test "an abbreviation or a title needs review as the initials of several parts" {
  (left, right) = each(
    ("Md. Ali Varnekar", "Mohammed Danish Ali Varnekar"),
    ("MD. ALI VARNEKAR", "MOHAMMED DANISH ALI VARNEKAR"),
    ("Ram Pd. Varnekar", "Ram Prasad Dubey Varnekar"),
    ("Varnekar Mr. Kiran", "Smt. Meena Ravi Kiran Varnekar"),
  )
  expect reply_with(doubtful, left, right).pairings.map(pairing => pairing.how).sorted()
    == ["possible_initials", "same", "same"]
}

test "capitals among small letters are still initials, and an abbreviation still has its word" {
  (left, right, how) = each(
    ("SK Ravi Varnekar", "Suresh Kumar Ravi Varnekar", "initial"),
    ("Md. Ali Varnekar", "Mohammed Ali Varnekar", "abbreviation"),
  )
  expect kinds_in(reply_with(matched, left, right).pairings) == "{how} same same"
}

test "each name of a line has its own capitals" {
  long = "Suresh Kumar Ravi Varnekar"
  _ = reply_with(doubtful, "Raju @ SK RAVI VARNEKAR", long)
  _ = reply_with("needs_review relatives_conflict", "Raju S/O SK RAVI", "Raju S/O {long}")
  _ = reply_with(matched, "RAJU S/O SK Ravi", "Raju S/O {long}")
}

// `listed` is an abbreviation or a title. It comes last, so that it can't be set aside.
fn expect_to_hide_no_word(supplied: Tables, listed: Str) {
  if not names.parse(supplied, listed).parts[0].could_be_initials { return }
  long = "Tara Kondal {listed.char_list().map(letter => "{letter}uzel").join(" ")}"
  capitals = listed.upper_ascii()
  for dot in ["", "."] {
    for short in [
      "Tara Kondal {listed}",
      "Tara Kondal {capitals[..1]}{listed[1..]}",
      "TARA KONDAL {capitals}",
    ] {
      expect reason_with(supplied, "{short}{dot}", long) == :doubtful_pairing
    }

    expect reason_with(supplied, "Tara Kondal {capitals}{dot}", long) == :all_parts_agree
  }
}

test "an abbreviation or a title matches several words only as capitals among small letters" {
  listing = shipped_listing()
  for listed in listing.abbreviations.keys() + listing.all_titles() {
    expect_to_hide_no_word(shipped, listed)
  }
}

test "with any tables, an abbreviation or a title hides no word" (rows: Rows) {
  supplied = helpers.tables_of(rows)
  for row in helpers.accepted(rows) {
    if row is :male(listed) | :female(listed) | :neutral(listed) | :abbreviation(listed, _) {
      expect_to_hide_no_word(supplied, listed.name)
    }
  }
}
