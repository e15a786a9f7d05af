// Words that one name joins, and the other writes apart.
import ../helpers { written }
import ../replies { ShownPairing }
import ./asking { Words, doubtful, kinds_in, matched, paired, reason_for, reply_with }

test "words may be joined or split" {
  expect paired("Ravi Mohan Varnekar", "Varnekar Ravimohan")
    == "Ravi Mohan=Ravimohan joined, Varnekar=Varnekar same"
  expect reason_for("Venkata Naga Tara Devi", "Venkatanagataradevi") == :all_parts_agree
  expect reason_for("Venkata Mohanrao", "Venkatamohan Rao") == :doubtful_pairing
  expect reason_for("Devi, Tara", "Taradevi") == :all_parts_agree
  expect reason_for("Om Mohan", "Ommohan") == :all_parts_agree
}

test "a name matches itself with its spaces left out" (name: Words) {
  expect reason_for(written(name), written(name).replace(" ", "")) == :all_parts_agree
}

test "a part that's been joined can't be paired again" {
  expect reason_for("Ravi Mohan", "Ravimohan Ravi") == :extra_parts
  expect paired("Ravi Mohan", "Ravimohan Mohan") == "Ravi=Ravimohan first_word, Mohan=Mohan same"
  expect paired("Ravi Mohan Rao", "Ravimohan Mohanrao")
    == "Ravi=Ravimohan first_word, Mohan Rao=Mohanrao joined"
}

test "a space in another place needs review, and one that's left out doesn't" {
  expect reply_with(doubtful, "Venkatarama Krishna", "Venkata Ramakrishna").pairings == [
    ShownPairing {
      left: ["Venkatarama", "Krishna"],
      right: ["Venkata", "Ramakrishna"],
      how: "regrouped",
    },
  ]

  expect kinds_in(reply_with(matched, "Rama Anand", "Ramanand").pairings) == "variant"
  expect kinds_in(reply_with(matched, "Ravi Mohan", "Ravimohan").pairings) == "joined"
}

test "parts are shown as regrouped only for a better verdict, or to leave fewer unpaired" {
  expect paired("Laxmiom Rao", "Lakshmi Omrao") == "Laxmiom Rao=Lakshmi Omrao regrouped"
  expect paired("Md Tanvirali", "Mohammedtanvir Ali") == "Md Tanvirali=Mohammedtanvir Ali regrouped"
  expect paired("Kamal Anita", "Kamala Nita")
    == "Kamal=Kamala close_spelling, Anita=Nita close_spelling"
  expect paired("Ravi Kumar", "Rawi Kumar Rao") == "Ravi=Rawi variant, Kumar=Kumar same"

  // Without it, "Sriram" would be unpaired, and the verdict no worse.
  expect paired("Sri Ramkumar", "Sriram Kumar") == "Sri Ramkumar=Sriram Kumar regrouped"
}

test "words may be joined and respelled at once" {
  expect reason_for("Laxmi Mohan", "Lakshmimohan") == :all_parts_agree
  expect reason_for("Mohammed Tanvir", "Muhammadtanweer") == :all_parts_agree
  expect reason_for("Md. Tanvir", "Muhammadtanweer") == :all_parts_agree
  expect reason_for("Laxmiom Rao", "Lakshmi Omrao") == :doubtful_pairing
}

test "a short word may be joined and respelled at once, for review" {
  expect paired("Noor Ul Tanvir", "Nurul Tanvir")
    == "Noor Ul=Nurul joined_initial, Tanvir=Tanvir same"
  expect reason_for("Shams Ud Din", "Shamsuddeen") == :doubtful_pairing
  expect reason_for("Ram Ji Varnekar", "Ramjee Varnekar") == :doubtful_pairing
  expect reason_for("Syed Ul Tanvir", "Saiyedul Tanvir") == :doubtful_pairing
}

table Spelling | one: Str  | other: Str {
  by_vowels    | "noor"    | "nur"
  by_letters   | "laxmi"   | "lakshmee"
  by_row       | "hussain" | "hossain"
}

type Neighbor = ul | ud | ji | al | k | b | pv | om | sri | mohan
type Neighbors = List<Neighbor> where it.size <= 2

test "a respelled word that's joined to any neighbors is never different" (
  word: Spelling,
  leading: Neighbors,
  trailing: Neighbors,
) {
  (first, last) = (written(leading), written(trailing))
  apart = "Kondal {first} {word.one} {last}"
  joined = "Kondal {first.replace(" ", "")}{word.other}{last.replace(" ", "")}"

  // With a surname on one side, the other can't have anything left over. No neighbor has its
  // initial.
  expect reason_for(apart, "{joined} Garnekar") == :extra_parts
}
