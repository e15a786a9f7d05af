// What holds of whole names, whatever their parts are. judging/ has the tests of each kind of part.
import random
import ./helpers { Entries, Rows, shipped, written }
import ./judging/asking { Word, Words, paired, reason_for, reason_with }

test "word order doesn't count" {
  expect reason_for("Meena Rani Varnekar", "VARNEKAR, Meena Rani") == :all_parts_agree
  expect paired("Meena Varnekar", "VARNEKAR Meena") == "Meena=Meena same, Varnekar=VARNEKAR same"
}

test "a person with just one name can match" {
  expect reason_for("Meena", "MEENA") == :all_parts_agree
  expect reason_for("Meena", "Meena Varnekar") == :extra_parts
  expect reason_for("Meena", "Tara") == :parts_conflict
}

test "a missing middle name needs review" {
  expect reason_for("Ravi Mohan Varnekar", "Ravi Varnekar") == :extra_parts
}

test "relatives who share all but one part are different" {
  expect reason_for("Ravi Mohan Varnekar", "Dinesh Mohan Varnekar") == :parts_conflict
  expect paired("Ravi Varnekar", "Dinesh Varnekar") == "Varnekar=Varnekar same"
}

test "one part can't answer for two" {
  expect reason_for("Mohan Mohan", "Mohan") == :extra_parts
  expect reason_for("Mohan Mohan Ravi", "Mohan Ravi Ravi") == :parts_conflict
}

test "swapping the names mirrors the pairings, even where there's a tie" {
  left = names.parse(shipped, "Mohan Ravi Mohan")
  right = names.parse(shipped, "Ravi Mohan Mohan Ravi")
  expect compare(shipped, left, right).alignment.pairings
    == compare(shipped, right, left).alignment.pairings.map(pairing => pairing.mirrored())
}

test "a name matches itself in any order and in capitals" (name: Words, seed: u32) {
  var shuffled: List<Word> = name
  var rng = random.new(seed)
  rng.shuffle(edit shuffled)
  expect reason_for(written(name), written(shuffled).upper_ascii()) == :all_parts_agree
}

test "a first name alone is never different from the whole name" (name: Words) {
  expect reason_for(name[0].name, written(name)).verdict != :different
}

test "with any tables, a name matches itself beside a word that they don't list" (
  rows: Rows,
  name: Entries,
) {
  supplied = helpers.tables_of(rows)
  text = written(name)
  expect reason_with(supplied, "{text} Kondal", "{text} KONDAL") == :all_parts_agree
  expect reason_with(supplied, text, "{text} Kondal").verdict == :needs_review
}

// Some ways for two documents to write the same words. They share words and initials, so that in a
// long name most parts have several partners, and few choices pair them all.
table Variation | left: Str    | right: Str   | is_word: Bool | is_doubtful: Bool {
  same          | "Ravi"       | "Ravi"       | true          | false
  same_short    | "Rao"        | "Rao"        | true          | false
  joined        | "Ravi Mohan" | "Ravimohan"  | true          | false
  split         | "Mohanrao"   | "Mohan Rao"  | true          | false
  backward      | "Rao Mohan"  | "Mohanrao"   | true          | false
  respelled     | "Rawi"       | "Ravee"      | true          | false
  listed        | "Muhammad"   | "Mohammed"   | true          | false
  abbreviated   | "Mohd"       | "Muhammad"   | true          | false
  with_ending   | "Ravibhai"   | "Rawi"       | true          | false
  without_it    | "Mohan"      | "Mohanrao"   | true          | false
  initial       | "R"          | "Rani"       | false         | false
  spelled_out   | "Mohan"      | "M"          | false         | false
  run_together  | "RM"         | "Rani Mohan" | false         | false
  slip          | "Madhav"     | "Madhva"     | true          | true
  some_initials | "Meena"      | "MK"         | false         | true
  first_word    | "Ravi M"     | "Ravimohan"  | true          | true
  regrouped     | "Rao Mohan"  | "Raomo Han"  | true          | true
}

// Adds variations until neither name has room for another.
fn longest_names(edit rng: random.Rng, choices: [Variation]) -> List<Variation> {
  var chosen = List<Variation>()
  loop {
    left_room = names.max_parts - chosen.sum(it => it.left.words().count())
    right_room = names.max_parts - chosen.sum(it => it.right.words().count())
    fitting = choices.filter(
      it => it.left.words().count() <= left_room and it.right.words().count() <= right_room
    )
    chosen.push(rng.choice(fitting) else return chosen)
  }
}

test "the longest names get at least the verdict that they were built for" (
  seed: u32,
  has_doubts: Bool,
) {
  set_time_limit(120s)
  var rng = random.new(seed)
  var chosen = longest_names(edit rng, Variation.all.filter(it => has_doubts or not it.is_doubtful))
  left = chosen.map(it => it.left).join(" ")
  rng.shuffle(edit chosen)
  right = chosen.map(it => it.right).join(" ")
  expect max(left.words().count(), right.words().count()) == names.max_parts

  verdict = reason_for(left, right).verdict
  expect verdict != :different
  if chosen.count(it => it.is_word) >= 2 and not chosen.any(it => it.is_doubtful) {
    expect verdict == :full_match
  }
}

test "one part in twelve decides the verdict, wherever it stands" {
  all = "Ravi Mohan Rao Ravi Rani Mohan Tara Devi Rao Ravi Mohan Rani".words().list()
  var changed = all.reversed()
  at = each(0..names.max_parts)
  changed[at] = "Kondal"
  expect reason_for(all.join(" "), changed.join(" ")) == :parts_conflict
  changed.remove(at)
  expect reason_for(all.join(" "), changed.join(" ")) == :extra_parts
}
