// The spellings and the abbreviations that the tables know.
import ../helpers { Rows }
import ../names
import ../tables
import ./asking { paired, reason_for, reason_with }

test "romanized spellings match by the rules and the rows of the tables" {
  expect paired("Laxmi Warnekar", "Lakshmee Varnekar")
    == "Laxmi=Lakshmee variant, Warnekar=Varnekar variant"
  expect reason_for("Tara Chatterji", "Thara Chattopadhyay") == :all_parts_agree
  expect reason_for("Om", "Aum") == :all_parts_agree
}

test "an abbreviation matches its word, in any spelling" {
  expect paired("Md. Tanvir", "Muhammad Tanvir") == "Md=Muhammad abbreviation, Tanvir=Tanvir same"
  expect reason_for("Md. Tanvir", "Mohd Tanvir") == :all_parts_agree
  expect reason_for("Ravi Kr. Varnekar", "Ravikumar Varnekar") == :all_parts_agree
}

test "initials that are joined to an abbreviation need review" {
  expect reason_for("Tanvir Md. DH", "Tanvir Mohammed") == :doubtful_pairing
  expect reason_for("Ravi Pd DH", "Ravi Prasad") == :doubtful_pairing
  expect reason_for("Md Al Tanvir", "Mohammedaltanvir") == :doubtful_pairing
  expect reason_for("Md. DH Tanvir", "Mohammed DH Tanvir") == :all_parts_agree
}

test "with no tables, only the letters count" {
  empty = tables.parse("\{}")
  expect reason_with(empty, "Ravi M. Varnekar", "Varnekar Ravi Mohan") == :all_parts_agree
  expect reason_with(empty, "Dr. Ravi", "Ravi") == :extra_parts
  expect reason_with(empty, "Md. Tanvir", "Kumar Tanvir") == :parts_conflict
  expect reason_with(empty, "Meena", "Mina") == :parts_conflict
}

test "each entry of the tables has its effect" (rows: Rows) {
  supplied = helpers.tables_of(rows)
  for row in helpers.accepted(rows) {
    (left, right) = match row {
      :male(title) | :female(title) | :neutral(title) => ("{title.name} Kondal", "Kondal")
      :variants(a, b) | :abbreviation(a, b) => ("Kondal {a.name}", "Kondal {b.name}")
      :ending(ending) => ("Kondal Tara{ending.name}", "Kondal Tara")
      :spelling(_, _) => continue
    }

    // An abbreviation stands for a word, and not for what may be initials.
    if row is :abbreviation(_, _) and names.parse(supplied, right).parts[1].could_be_initials {
      continue
    }

    expect reason_with(supplied, left, right) == :all_parts_agree
  }
}
