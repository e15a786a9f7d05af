// A word against a longer one that begins with it, as "Ram" begins "Ramkumar".
import ../helpers { shipped }
import ../replies { ShownPairing, Sides }
import ../tables
import ./asking {
  Word, comparison_in, doubtful, kinds_in, matched, paired, raju_paired, reason_for, reason_with,
  reply_with,
}

test "a joined name needs review against its first word, with or without the next one's initial" {
  expect reply_with(doubtful, "Ramkumar Varnekar", "Ram K. Varnekar").pairings[0]
    == ShownPairing { left: ["Ramkumar"], right: ["Ram", "K"], how: "first_word" }

  (left, right, kinds) = each(
    ("Ramkumar Varnekar", "Ram Varnekar", "first_word same"),
    ("Laxminarayan", "Lakshmi", "first_word"),
    ("Omprakash", "Om", "first_word"),
    ("Ombhai Varnekar", "Om Varnekar", "first_word same"),
    ("Ramesh", "Ram", "first_word"),
  )
  expect kinds_in(reply_with(doubtful, left, right).pairings) == kinds
}

test "a first word begins the other as both are written, or as both are respelled" {
  (left, right) = each(
    ("Ram", "Rammal"),
    ("Ram M", "Rammohan"),
    ("Raam", "Ramkumar"),
    ("Lakshmi N", "Laxminarayan"),
    ("Lakshmi W", "Laxmiwati"),
    ("Ram V", "Ramwati"),
  )
  expect paired(left, right) == "{left}={right} first_word"
  expect paired(each("Raam", "Ram"), "Raamji") == ""
  expect paired("Aum", "Omprakash") == ""
}

test "a first word is the whole of one part, and three letters short of the other" {
  (left, right) =
    each(("Ramji", "Ram"), ("Ramkumar", "Ramlal"), ("Ramkumar", "Kumar"), ("Rambhai", "Ramkumar"))
  _ = reply_with("different parts_conflict", left, right)
  expect kinds_in(reply_with(matched, "Rameshbhai", "Ramesh").pairings) == "ending"
}

test "a first word is a full word, and neither part is a title that could be set aside" {
  expect paired("Jo", "Joginder") == "Jo=Joginder initial"
  expect paired("Tara Sri", "Tara Srinivas") == "Tara=Tara same"
  expect paired("Kumari Tara", "Kumaridevi") == ""
  expect paired("Tara Kumari", "Kumaridevi") == "Kumari=Kumaridevi first_word"
  expect paired("Shrimati Tara", "Shrim") == ""
  expect paired("Tara Shrimati", "Shrim") == "Shrimati=Shrim first_word"
}

test "a first word takes in just one letter, and only from directly after it" {
  other = each("K Ram", "Ram KU", "Ram Anil K")
  expect paired(other, "Ramkumar") == "Ram=Ramkumar first_word"
  expect paired("Ram K U", "Ramkumar") == "Ram K=Ramkumar first_word"
}

test "a first word takes in no other initial, and no word" {
  (left, right, extra) = each(
    ("Ramkumar Varnekar", "Ram D. Varnekar", "D"),
    ("Ramkumarbhai Patel", "Ram Kumar Patel", "Kumar"),
  )
  reply = reply_with("needs_review extra_parts", left, right)
  expect kinds_in(reply.pairings) == "first_word same"
  expect reply.unpaired == Sides { left: [], right: [extra] }
}

test "an ending that's listed doesn't stop a first word from taking in its initial" {
  for supplied in [shipped, tables.parse("\{}")] {
    expect reason_with(supplied, "Ramesh B.", "Rameshbhai Varnekar") == :extra_parts
    expect reason_with(supplied, "Ramesh B.", "Rameshbhai") == :doubtful_pairing
  }
}

test "a partner of another kind is shown before a first word that's no better" {
  for other in ["Kamala Kamalnath", "Kamalnath Kamala"] {
    expect paired("Kamal", other) == "Kamal=Kamala close_spelling"
    expect paired("Kamal Tara", "{other} Dinesh") == "Kamal=Kamala close_spelling"
    expect paired("Tara Kamal", "{other} Dinesh") == "Kamal=Kamala close_spelling"
  }
}

test "a first word or a regrouping is a conflict in a relative's name" {
  (left, right, how) = each(
    ("Ram", "Ramkumar", "first_word"),
    ("Ramesh B.", "Rameshbhai", "first_word"),
    ("Venkatarama Krishna", "Venkata Ramakrishna", "regrouped"),
  )
  reply = reply_with("needs_review relatives_conflict", "Ravi S/O {left}", "Ravi S/O {right}")
  expect kinds_in(comparison_in(reply).pairings) == how
}

test "a first word is a conflict in an alias" {
  expect reply_with("needs_review aliases_conflict", "Raju @ Ramkumar", "Raju @ Ram").pairings
    == raju_paired
}

test "joining two words turns nobody away whose other document shortens the second" {
  for first in Word.all {
    for second in Word.all.filter(word => word.name.size >= 3) {
      joined = "{first.name}{second.name} Kondal"
      for kept in ["", second.name.first_bytes(1)] {
        short = "{first.name} {kept} Kondal"
        expect reason_for(joined, short) == :doubtful_pairing

        // With a further word on one side, the other can't have anything left over.
        expect reason_for("{joined} Gopal", short) == :extra_parts
      }
    }
  }
}
