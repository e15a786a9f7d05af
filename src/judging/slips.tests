// Slips in spelling, which can earn a review but never a match.
import ../helpers { Rows, shipped, shipped_listing }
import ../names
import ../tables { Tables }
import ./asking {
  doubtful, kinds_in, matched, nothing, paired, reason_for, reason_with, reply_with,
}

test "a close spelling that the tables don't know needs review" {
  expect paired("Kamal Varnekar", "Kamala Vernakar")
    == "Kamal=Kamala close_spelling, Varnekar=Vernakar close_spelling"
  expect reason_for("Kamal Varnekar", "Kamala Varnekar") == :doubtful_pairing
  expect reason_for("Laxmi", "Lakshmy") == :doubtful_pairing
  expect reason_for("Ram Mohan", "Ramamohan") == :doubtful_pairing
}

test "a long shared word doesn't make the rest close" {
  expect reason_for("Ram Varnekar", "Raj Varnekar") == :parts_conflict
  expect reason_for("Varnekar K", "Varnekar R") == :parts_conflict
}

test "exact partners are preferred to close ones" {
  expect reason_for("Kamal Kamala", "Kamala Kamal") == :all_parts_agree
}

// Slips on top of another variation.

test "a slip on top of another variation needs review" {
  (left, right, shown) = each(
    ("Mohd Tanvir", "Mohammod Tanvir", "Mohd=Mohammod close_spelling, Tanvir=Tanvir same"),
    (
      "Tara Banerjee",
      "Tara Bandyopadhyaya",
      "Tara=Tara same, Banerjee=Bandyopadhyaya close_spelling",
    ),
    ("Zia Ul Tanvir", "Ziyaul Tanvir", "Zia Ul=Ziyaul close_spelling, Tanvir=Tanvir same"),
  )
  expect reason_for(left, right) == :doubtful_pairing
  expect paired(left, right) == shown
}

test "a slip in a variation is counted without the spelling rules, and within the usual limits" {
  expect reason_for("Sunita Sharma", "Sunita Verma") == :parts_conflict
  expect reason_for("Mohd Tanvir", "Mahmood Tanvir") == :parts_conflict
  expect reason_for("Tara De", "Tara Dev") == :parts_conflict
  expect reason_for("Zia Ul Tanvir", "Zeeyaul Tanvir") == :parts_conflict
  expect reason_for("Mansur Ul Tanvir", "Manzorul Tanvir") == :parts_conflict
}

test "a slip in a variation takes in no title, and no initials but two letters beside a word" {
  expect reason_for("Kr Tanvir", "Umar Tanvir") == :parts_conflict
  expect reason_for("Zia U Tanvir", "Ziyau Tanvir") == :parts_conflict
  expect reason_for("Zia Ulk Tanvir", "Ziyaulk Tanvir") == :parts_conflict
  expect reason_for("Zi Ul Tanvir", "Jiul Tanvir") == :parts_conflict
  expect paired("Om PK", "OMPR") == "Om=OMPR possible_initials"
  expect reason_for("Dr. Zia Tanvir", "Drziya Tanvir") == :parts_conflict
  expect paired("Kumari Tara", "Kuma Ji Tara") == "Tara=Tara same"
}

test "parts that pair some other way aren't shown as a slip in a variation" {
  expect paired("Md", "Mohammod") == "Md=Mohammod possible_initials"
  expect paired("Zia Ul", "Ziaaul") == "Zia Ul=Ziaaul joined_initial"

  // These are one edit apart as they're written, and the same if they're joined backward.
  expect paired("La Lal", "Lalla") == "La Lal=Lalla joined_initial"
}

test "a last resort breaks some ties between slips, but isn't counted as a cost" {
  expect paired("Mohammod", "Mohd Mohammud") == "Mohammod=Mohammud close_spelling"
  expect paired("Kamala Kamalaben", "Kamalani") == "Kamalaben=Kamalani close_spelling"
}

test "two edits from a long variant are a slip, even if they spell a neighbor" {
  expect paired("Kondal pv hussain", "Kondal pvhossain Varnekar")
    == "Kondal=Kondal same, pv=Varnekar possible_initials, hussain=pvhossain close_spelling"
  expect reason_for("Kondal pv hussain", "Kondal pvhossain Varnekar") == :doubtful_pairing
}

// Each way to drop a letter, swap two, or add or put in a "z", which no table here knows.
fn slips_of(word: Str) -> List<Text> {
  var slips: List<Text> = ["{word}z"]
  for at in 0..word.size {
    (start, letter, rest) = (word[..at], word[at..at + 1], word[at + 1..])
    slips.extend(["{start}{rest}", "{start}z{rest}", "{start}z{letter}{rest}"])
    if not rest.is_empty() { slips.push("{start}{rest[..1]}{letter}{rest[1..]}") }
  }

  slips
}

// `word` is another way to write `text`.
fn expect_slips_to_need_review(supplied: Tables, text: Str, word: Str) {
  if names.parse(supplied, text).parts.all(part => part.could_be_initials) { return }
  for slip in slips_of(word) {
    if max(word.size, slip.size) < 4 { continue }
    if names.parse(supplied, slip).parts[0].could_be_initials { continue }
    reason = reason_with(supplied, "Kondal {text}", "Kondal {slip}")

    // Dropping or swapping letters can give another spelling that the tables know.
    expect reason == :doubtful_pairing or (reason == :all_parts_agree and not slip.has('z'))
  }
}

test "any slip in a form that the shipped tables give needs review" {
  listing = shipped_listing()
  for row in listing.variants {
    for one in row {
      for other in row { expect_slips_to_need_review(shipped, one, other) }
    }
  }

  for short, listed in listing.abbreviations {
    their_rows = listing.variants.filter(row => row.any(word => listed.has(word)))
    for form in listed + their_rows.flat_map(row => row) {
      expect_slips_to_need_review(shipped, short, form)
    }
  }
}

test "with any tables, a slip in a form that they give needs review" (rows: Rows) {
  supplied = helpers.tables_of(rows)
  for row in helpers.accepted(rows) {
    if row is :variants(a, b) | :abbreviation(a, b) {
      expect_slips_to_need_review(supplied, a.name, b.name)
    }
  }
}

test "any slip in a word needs review against the word with an ending" {
  word = each("ramesh", "shankar", "vijay", "shanta")
  for ending in shipped_listing().endings {
    expect_slips_to_need_review(shipped, "{word}{ending}", word)
  }
}

test "any slip in a word that takes in words of two letters needs review" {
  text = each("Zia Ul", "Al Amin", "Shams Ud Din", "Al Noor Ul", "Om Ji", "Ravi PV")
  expect_slips_to_need_review(shipped, text, text.lower_ascii().replace(" ", ""))
}

// Slips that a neighbor could hide.

test "a slip is shown as one, and needs review, even if the next word could hide it" {
  (left, right, kinds) = each(
    ("Amit Ahuja", "Amita Ahuja", "close_spelling same"),
    ("Isha Kumar", "Isha Kumari", "same close_spelling"),
    ("Usha Kumar", "Usha Kumari", "same close_spelling"),
    ("Kamal Anil Varnekar", "Kamala Anil Varnekar", "close_spelling same same"),
    ("Anita Verma", "Nita Varma", "close_spelling variant"),
    ("Md. Danish Varnekar", "Mohammed Anish Varnekar", "abbreviation close_spelling same"),
    ("Raj Kumar Iyer", "Rajkumari Iyer", "close_spelling same"),
    ("Anita Kamal", "Nita Kamala", "close_spelling close_spelling"),
  )
  reply = reply_with(doubtful, left, right)
  expect kinds_in(reply.pairings) == kinds
  expect reply.unpaired == nothing
}

test "a slip that the next word could hide is a conflict in a relative's name or an alias" {
  _ = reply_with("needs_review relatives_conflict", "Ravi S/O Kamal Anil", "Ravi S/O Kamala Anil")
  _ = reply_with("needs_review aliases_conflict", "Raju @ Kamal Anil", "Raju @ Kamala Anil")
  _ = reply_with(matched, "Ravi S/O Ram Kumar", "Ravi S/O Raam Kumar Mishra")
}

test "a slip needs review beside an initial that could stand for either spelling" {
  reply = reply_with(doubtful, "Amit A. Kumar Ahuja", "Amita A. Kumar Ahuja")
  expect kinds_in(reply.pairings) == "close_spelling same same same"
  _ = reply_with("needs_review relatives_conflict", "Ravi S/O K. Kamal", "Ravi S/O K. Kamala")
}

test "an initial is doubted for a slip only if each name has an initial and a word of its own" {
  expect reason_for("R. Ravi Tara Devi", "Rani Rawi Tara Devi") == :all_parts_agree
  expect reason_for("R. Ravi Rani Tara", "R. Ravi R. Tara") == :all_parts_agree
  expect reason_for("K. Kamal Tara Devi", "Kiran K. Tara Devi") == :all_parts_agree
  expect reason_for("R. Ravi Tara Devi", "Rani R. Tara Devi") == :doubtful_pairing
}

test "a slip can hide where two words are joined, or in a word that a name has in two forms" {
  expect kinds_in(reply_with(matched, "Amita Ahuja", "Amitahuja").pairings) == "variant"
  expect kinds_in(reply_with(matched, "Ramesh Rameshbhai", "Ramesh Rameshbai").pairings)
    == "ending ending"
}

// These begin and end with letters that the spelling rules merge, or that could move to a neighbor.
const edged_words: List<Text> = [
  "amit", "anita", "isha", "kumar", "nair", "rajan", "harsh", "umesh",
]

// Returns the slips that add, drop or change the first or the last letter.
fn slips_at_the_edges(word: Str) -> List<Text> {
  (head, tail) = (word[..word.size - 1], word[1..])
  var slips: List<Text> = [head, tail]
  for letter in "aehiknorsu".chars {
    slips.extend(["{letter}{word}", "{word}{letter}", "{letter}{tail}", "{head}{letter}"])
  }

  slips.filter(slip => paired(word, slip).ends_with("close_spelling"))
}

test "a slip in one word never earns a match, whichever words stand beside it" {
  for word in edged_words {
    for slip in slips_at_the_edges(word) {
      for other in edged_words {
        expect reason_for("{other} {word} Rao", "{other} {slip} Rao") == :doubtful_pairing
        for name in ["{word} {other}", "{other} {word}"] {
          // At the start of a name, "Kumari" is a title, and may be set aside.
          reason = reason_for(name, "{slip} {other}")
          expect reason == :doubtful_pairing or (slip == "kumari" and reason == :extra_parts)
        }
      }
    }
  }
}

test "a slip never earns a match beside initials, whichever words they could stand for" {
  for word in edged_words {
    for slip in slips_at_the_edges(word) {
      for beside in [word[..1], word[..2], "{word[..1]}g", "{word[..1]} {word}"] {
        reason = reason_for("{beside} {word} Gopal Tara Devi", "{beside} {slip} Gopal Tara Devi")
        expect reason == :doubtful_pairing
      }
    }
  }
}
