// All of these names are invented.
import ./helpers { shipped }

fn alone(text: Str) -> Name { names.parse(shipped, text) }

test "an @ separates the applicant's names" {
  expect parse(shipped, "Raju").names == [alone("Raju")]
  expect parse(shipped, "Raju@Raj @ Rajendra Varnekar").names
    == [alone("Raju"), alone("Raj"), alone("Rajendra Varnekar")]
}

test "one name's small letters or words don't change which of another's parts are titles" {
  second = each("MS VARNEKAR", "MS Varnekar", "Smt. Tara", "Kumari")
  expect parse(shipped, "Guddi @ {second}").names == [alone("Guddi"), alone(second)]
}

test "an alias with no letters is refused" {
  expect parse(shipped, each("Raju @", "@ Raju", "Raju @@ Raj", "Raju @ .", "@")) fails :empty_name
}

test "the applicant's names share the limits" {
  expect parse(shipped, "{"a".repeat(200)}@{"a".repeat(199)}").names.size == 2
  expect parse(shipped, "{"a".repeat(200)}@{"a".repeat(200)}") fails :name_too_long
  expect parse(shipped, "{"a@".repeat(11)}a").names.size == 12
  expect parse(shipped, "{"a@".repeat(11)}Dr a") fails :too_many_parts
}

fn line_of(applicant: Str, marker: Marker, relative: Str) -> Line {
  Line { names: [alone(applicant)], relative: Relative { marker, name: alone(relative) } }
}

test "a marker may be in either case, and have spaces and a colon" {
  (letter, marker) =
    each(("S", Marker.son_of), ("D", :daughter_of), ("W", :wife_of), ("C", :care_of))
  for first in [letter, letter.lower_ascii()] {
    for middle in ["/O", "/o", " /O", "/ o", "  /  O", "\u{a0}/\tO"] {
      for end in [" ", ":", ": ", " : ", ". ", ":- "] {
        expect parse(shipped, "Kiran {first}{middle}{end}Dinesh")
          == line_of("Kiran", marker, "Dinesh")
      }
    }
  }
}

test "a marker may follow any separator, and leaves the initials beside it alone" {
  gap = each(" ", ".", ",", "-", " (", "\u{2013}")
  expect parse(shipped, "Kiran S{gap}S/O O. Dinesh") == line_of("Kiran S", :son_of, "O. Dinesh")
}

test "neither letter of a marker may belong to a longer word" {
  marker = each(
    "Ramdas/O",
    "Ramdās/O",
    "Ramda\u{304}s/O",
    "Ramda\u{200b}s/O",
    "D'S/O",
    "S/Om",
    "S/Oṃ",
    "S/O'Varna",
    "S/O\u{ad}m",
    "SD/O",
  )
  expect parse(shipped, "Kiran {marker} Dinesh") fails :unsupported_writing
}

test "a slash or a colon that isn't a marker's is refused" {
  rest = each(
    "H/O Tara",
    "S/D Tara",
    "S//O Tara",
    "S./O Tara",
    "S/0 Tara",
    "/ Tara",
    ": Tara",
    ": S/O Tara",
    "S/O:: Tara",
    "S/O.: Tara",
    "S/O Tara:",
    "S/O Tara/Meena",
    "S/O Tara H/O Ravi",
  )
  expect parse(shipped, "Kiran {rest}") fails :unsupported_writing
}

test "an ignored character doesn't hide a marker" {
  ignored = each("\u{200b}", "\u{feff}", "\u{ad}", "\u{301}", "'")
  text = " S / O : "
  for at in 1..text.size {
    expect parse(shipped, "Kiran{text[..at]}{ignored}{text[at..]}Dinesh")
      == line_of("Kiran", :son_of, "Dinesh")
  }
}

test "the applicant and the relative are each read as if sent alone" {
  applicant = each("MS VARNEKAR", "MS Varnekar", "Kumari", "Tārā, DR.")
  relative = each("MR RAVI", "MR Ravi", "Late Shri Mohan", "Shri", "'Varna")
  expect parse(shipped, "{applicant} d/o {relative}") == line_of(applicant, :daughter_of, relative)
}

test "words for a relative or an alias are ordinary parts" {
  text = each("Ramesh son of Dinesh", "Raju alias Rajendra", "Raju urf Rajendra")
  expect parse(shipped, text) == Line { names: [alone(text)], relative: none }
}

test "a marker needs a name on each side" {
  text = each("S/O Dinesh", "Ramesh S/O", "Ramesh S/O:", "Raju@S/O Dinesh", "S/O")
  expect parse(shipped, text) fails :empty_name
}

test "a second marker, or an @ after a marker, comes before any error but the line's length" {
  start = each("Sunita ", "", "@ ", "Sunita 2 ", "Sunita;", "मीना ", "a ".repeat(13))
  rest = each("D/O Ravi W/O Mohan", "S/O Dinesh @ Dinu", "C/O:C/O", "S/O@", "S/O 7 S/O")
  expect parse(shipped, "{start}{rest}") fails :unclear_line
  expect parse(shipped, "{start}{rest}{" ".repeat(400)}") fails :name_too_long
}

test "the errors of a line's names come in written order" {
  expect parse(shipped, "@ Raju 2") fails :empty_name
  expect parse(shipped, "Raju 2 @") fails :unsupported_writing
  expect parse(shipped, "{"a@".repeat(12)}a S/O") fails :too_many_parts
}

test "the relative has another 12 parts, but shares the line's 400 bytes" {
  twelve = "a ".repeat(12)
  expect parse(shipped, "{twelve}S/O {twelve}") == line_of(twelve, :son_of, twelve)
  expect parse(shipped, "a {twelve}S/O a") fails :too_many_parts
  expect parse(shipped, "a S/O {twelve}a") fails :too_many_parts
  expect parse(shipped, "a S/O {"a".repeat(394)}") succeeds
  expect parse(shipped, "a S/O {"a".repeat(395)}") fails :name_too_long
}
