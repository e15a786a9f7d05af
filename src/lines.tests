// All of these names are invented.
import ./helpers { shipped }

fn alone(text: Str) -> Name { names.parse(shipped, text) }

test "an @ separates the applicant's names" {
  expect parse(shipped, "Raju").names == [alone("Raju")]
  expect parse(shipped, "Raju@Raj @ Rajendra Varnekar").names
    == [alone("Raju"), alone("Raj"), alone("Rajendra Varnekar")]
}

test "one name's small letters or words don't change which of another's parts are titles" {
  second = each("MS VARNEKAR", "MS Varnekar", "Smt. Tara", "Kumari")
  expect parse(shipped, "Guddi @ {second}").names == [alone("Guddi"), alone(second)]
}

test "an alias with no letters is refused" {
  expect parse(shipped, each("Raju @", "@ Raju", "Raju @@ Raj", "Raju @ .", "@")) fails :empty_name
}

test "the applicant's names share the limits" {
  expect parse(shipped, "{"a".repeat(200)}@{"a".repeat(199)}").names.size == 2
  expect parse(shipped, "{"a".repeat(200)}@{"a".repeat(200)}") fails :name_too_long
  expect parse(shipped, "{"a@".repeat(11)}a").names.size == 12
  expect parse(shipped, "{"a@".repeat(11)}Dr a") fails :too_many_parts
}
