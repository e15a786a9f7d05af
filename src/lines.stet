// Splits a name line, such as "Raju @ Rajendra Varnekar", into its names.

import ./names { Name, Problem }
import ./tables { Tables }

pub data Line {
  names: List<Name>,  // the applicant's, in written order
} where not names.is_empty()

fn parse_applicant(tables: Tables, text: Str) -> List<Name> fails Problem {
  var found = List<Name>()
  for written in text.split('@') { found.push(names.parse(tables, written)) }

  if found.sum(name => name.parts.size) > names.max_parts { fail :too_many_parts }
  found
}

pub fn parse(tables: Tables, text: Str) -> Line fails Problem {
  if text.size > names.max_bytes { fail :name_too_long }
  Line { names: parse_applicant(tables, text) }
}
