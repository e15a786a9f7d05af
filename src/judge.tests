// What holds of whole names, whatever their parts are. judging/ has the tests of each kind of part.
import random
import ./helpers { Entries, Rows, shipped, written }
import ./judging/asking { Word, Words, paired, reason_for, reason_with }

test "word order doesn't count" {
  expect reason_for("Meena Rani Varnekar", "VARNEKAR, Meena Rani") == :all_parts_agree
  expect paired("Meena Varnekar", "VARNEKAR Meena") == "Meena=Meena same, Varnekar=VARNEKAR same"
}

test "a person with just one name can match" {
  expect reason_for("Meena", "MEENA") == :all_parts_agree
  expect reason_for("Meena", "Meena Varnekar") == :extra_parts
  expect reason_for("Meena", "Tara") == :parts_conflict
}

test "a missing middle name needs review" {
  expect reason_for("Ravi Mohan Varnekar", "Ravi Varnekar") == :extra_parts
}

test "relatives who share all but one part are different" {
  expect reason_for("Ravi Mohan Varnekar", "Dinesh Mohan Varnekar") == :parts_conflict
  expect paired("Ravi Varnekar", "Dinesh Varnekar") == "Varnekar=Varnekar same"
}

test "one part can't answer for two" {
  expect reason_for("Mohan Mohan", "Mohan") == :extra_parts
  expect reason_for("Mohan Mohan Ravi", "Mohan Ravi Ravi") == :parts_conflict
}

test "swapping the names mirrors the pairings, even where there's a tie" {
  left = names.parse(shipped, "Mohan Ravi Mohan")
  right = names.parse(shipped, "Ravi Mohan Mohan Ravi")
  expect compare(shipped, left, right).alignment.pairings
    == compare(shipped, right, left).alignment.pairings.map(pairing => pairing.mirrored())
}

test "words may be joined or split" {
  expect paired("Ravi Mohan Varnekar", "Varnekar Ravimohan")
    == "Ravi Mohan=Ravimohan joined, Varnekar=Varnekar same"
  expect reason_for("Venkata Naga Tara Devi", "Venkatanagataradevi") == :all_parts_agree
  expect reason_for("Venkata Mohanrao", "Venkatamohan Rao") == :doubtful_pairing
  expect reason_for("Devi, Tara", "Taradevi") == :all_parts_agree
  expect reason_for("Om Mohan", "Ommohan") == :all_parts_agree
}

test "parts are shown as regrouped only for a better verdict, or to leave fewer unpaired" {
  expect paired("Laxmiom Rao", "Lakshmi Omrao") == "Laxmiom Rao=Lakshmi Omrao regrouped"
  expect paired("Md Tanvirali", "Mohammedtanvir Ali") == "Md Tanvirali=Mohammedtanvir Ali regrouped"
  expect paired("Kamal Anita", "Kamala Nita")
    == "Kamal=Kamala close_spelling, Anita=Nita close_spelling"
  expect paired("Ravi Kumar", "Rawi Kumar Rao") == "Ravi=Rawi variant, Kumar=Kumar same"

  // Without it, "Sriram" would be unpaired, and the verdict no worse.
  expect paired("Sri Ramkumar", "Sriram Kumar") == "Sri Ramkumar=Sriram Kumar regrouped"
}

test "a part that's been joined can't be paired again" {
  expect reason_for("Ravi Mohan", "Ravimohan Ravi") == :extra_parts
  expect paired("Ravi Mohan", "Ravimohan Mohan") == "Ravi=Ravimohan first_word, Mohan=Mohan same"
  expect paired("Ravi Mohan Rao", "Ravimohan Mohanrao")
    == "Ravi=Ravimohan first_word, Mohan Rao=Mohanrao joined"
}

test "romanized spellings match by the rules and the rows of the tables" {
  expect paired("Laxmi Warnekar", "Lakshmee Varnekar")
    == "Laxmi=Lakshmee variant, Warnekar=Varnekar variant"
  expect reason_for("Tara Chatterji", "Thara Chattopadhyay") == :all_parts_agree
  expect reason_for("Om", "Aum") == :all_parts_agree
}

test "words may be joined and respelled at once" {
  expect reason_for("Laxmi Mohan", "Lakshmimohan") == :all_parts_agree
  expect reason_for("Mohammed Tanvir", "Muhammadtanweer") == :all_parts_agree
  expect reason_for("Md. Tanvir", "Muhammadtanweer") == :all_parts_agree
  expect reason_for("Laxmiom Rao", "Lakshmi Omrao") == :doubtful_pairing
}

test "a short word may be joined and respelled at once, for review" {
  expect paired("Noor Ul Tanvir", "Nurul Tanvir")
    == "Noor Ul=Nurul joined_initial, Tanvir=Tanvir same"
  expect reason_for("Shams Ud Din", "Shamsuddeen") == :doubtful_pairing
  expect reason_for("Ram Ji Varnekar", "Ramjee Varnekar") == :doubtful_pairing
  expect reason_for("Syed Ul Tanvir", "Saiyedul Tanvir") == :doubtful_pairing
}

test "an abbreviation matches its word, in any spelling" {
  expect paired("Md. Tanvir", "Muhammad Tanvir") == "Md=Muhammad abbreviation, Tanvir=Tanvir same"
  expect reason_for("Md. Tanvir", "Mohd Tanvir") == :all_parts_agree
  expect reason_for("Ravi Kr. Varnekar", "Ravikumar Varnekar") == :all_parts_agree
}

test "initials that are joined to an abbreviation need review" {
  expect reason_for("Tanvir Md. DH", "Tanvir Mohammed") == :doubtful_pairing
  expect reason_for("Ravi Pd DH", "Ravi Prasad") == :doubtful_pairing
  expect reason_for("Md Al Tanvir", "Mohammedaltanvir") == :doubtful_pairing
  expect reason_for("Md. DH Tanvir", "Mohammed DH Tanvir") == :all_parts_agree
}

test "a name matches itself in any order and in capitals" (name: Words, seed: u32) {
  var shuffled: List<Word> = name
  var rng = random.new(seed)
  rng.shuffle(edit shuffled)
  expect reason_for(written(name), written(shuffled).upper_ascii()) == :all_parts_agree
}

test "a name matches itself with its spaces left out" (name: Words) {
  expect reason_for(written(name), written(name).replace(" ", "")) == :all_parts_agree
}

table Spelling | one: Str  | other: Str {
  by_vowels    | "noor"    | "nur"
  by_letters   | "laxmi"   | "lakshmee"
  by_row       | "hussain" | "hossain"
}

type Neighbor = ul | ud | ji | al | k | b | pv | om | sri | mohan
type Neighbors = List<Neighbor> where it.size <= 2

test "a respelled word that's joined to any neighbors is never different" (
  word: Spelling,
  leading: Neighbors,
  trailing: Neighbors,
) {
  (first, last) = (written(leading), written(trailing))
  apart = "Kondal {first} {word.one} {last}"
  joined = "Kondal {first.replace(" ", "")}{word.other}{last.replace(" ", "")}"

  // With a surname on one side, the other can't have anything left over. No neighbor has its
  // initial.
  expect reason_for(apart, "{joined} Garnekar") == :extra_parts
}

test "a first name alone is never different from the whole name" (name: Words) {
  expect reason_for(name[0].name, written(name)).verdict != :different
}

test "with no tables, only the letters count" {
  empty = tables.parse("\{}")
  expect reason_with(empty, "Ravi M. Varnekar", "Varnekar Ravi Mohan") == :all_parts_agree
  expect reason_with(empty, "Dr. Ravi", "Ravi") == :extra_parts
  expect reason_with(empty, "Md. Tanvir", "Kumar Tanvir") == :parts_conflict
  expect reason_with(empty, "Meena", "Mina") == :parts_conflict
}

test "with any tables, a name matches itself beside a word that they don't list" (
  rows: Rows,
  name: Entries,
) {
  supplied = helpers.tables_of(rows)
  text = written(name)
  expect reason_with(supplied, "{text} Kondal", "{text} KONDAL") == :all_parts_agree
  expect reason_with(supplied, text, "{text} Kondal").verdict == :needs_review
}

test "each entry of the tables has its effect" (rows: Rows) {
  supplied = helpers.tables_of(rows)
  for row in helpers.accepted(rows) {
    (left, right) = match row {
      :male(title) | :female(title) | :neutral(title) => ("{title.name} Kondal", "Kondal")
      :variants(a, b) | :abbreviation(a, b) => ("Kondal {a.name}", "Kondal {b.name}")
      :ending(ending) => ("Kondal Tara{ending.name}", "Kondal Tara")
      :spelling(_, _) => continue
    }

    // An abbreviation stands for a word, and not for what may be initials.
    if row is :abbreviation(_, _) and names.parse(supplied, right).parts[1].could_be_initials {
      continue
    }

    expect reason_with(supplied, left, right) == :all_parts_agree
  }
}

// Some ways for two documents to write the same words. They share words and initials, so that in a
// long name most parts have several partners, and few choices pair them all.
table Variation | left: Str    | right: Str   | is_word: Bool | is_doubtful: Bool {
  same          | "Ravi"       | "Ravi"       | true          | false
  same_short    | "Rao"        | "Rao"        | true          | false
  joined        | "Ravi Mohan" | "Ravimohan"  | true          | false
  split         | "Mohanrao"   | "Mohan Rao"  | true          | false
  backward      | "Rao Mohan"  | "Mohanrao"   | true          | false
  respelled     | "Rawi"       | "Ravee"      | true          | false
  listed        | "Muhammad"   | "Mohammed"   | true          | false
  abbreviated   | "Mohd"       | "Muhammad"   | true          | false
  with_ending   | "Ravibhai"   | "Rawi"       | true          | false
  without_it    | "Mohan"      | "Mohanrao"   | true          | false
  initial       | "R"          | "Rani"       | false         | false
  spelled_out   | "Mohan"      | "M"          | false         | false
  run_together  | "RM"         | "Rani Mohan" | false         | false
  slip          | "Madhav"     | "Madhva"     | true          | true
  some_initials | "Meena"      | "MK"         | false         | true
  first_word    | "Ravi M"     | "Ravimohan"  | true          | true
  regrouped     | "Rao Mohan"  | "Raomo Han"  | true          | true
}

// Adds variations until neither name has room for another.
fn longest_names(edit rng: random.Rng, choices: [Variation]) -> List<Variation> {
  var chosen = List<Variation>()
  loop {
    left_room = names.max_parts - chosen.sum(it => it.left.words().count())
    right_room = names.max_parts - chosen.sum(it => it.right.words().count())
    fitting = choices.filter(
      it => it.left.words().count() <= left_room and it.right.words().count() <= right_room
    )
    chosen.push(rng.choice(fitting) else return chosen)
  }
}

test "the longest names get at least the verdict that they were built for" (
  seed: u32,
  has_doubts: Bool,
) {
  set_time_limit(120s)
  var rng = random.new(seed)
  var chosen = longest_names(edit rng, Variation.all.filter(it => has_doubts or not it.is_doubtful))
  left = chosen.map(it => it.left).join(" ")
  rng.shuffle(edit chosen)
  right = chosen.map(it => it.right).join(" ")
  expect max(left.words().count(), right.words().count()) == names.max_parts

  verdict = reason_for(left, right).verdict
  expect verdict != :different
  if chosen.count(it => it.is_word) >= 2 and not chosen.any(it => it.is_doubtful) {
    expect verdict == :full_match
  }
}

test "one part in twelve decides the verdict, wherever it stands" {
  all = "Ravi Mohan Rao Ravi Rani Mohan Tara Devi Rao Ravi Mohan Rani".words().list()
  var changed = all.reversed()
  at = each(0..names.max_parts)
  changed[at] = "Kondal"
  expect reason_for(all.join(" "), changed.join(" ")) == :parts_conflict
  changed.remove(at)
  expect reason_for(all.join(" "), changed.join(" ")) == :extra_parts
}
