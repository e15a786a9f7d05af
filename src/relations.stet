// What the tables say about some parts of a name. Only claims use this, so keep it apart from the
// code in runs.stet and pairings.stet, which it checks.

import ./names { Part }
import ./tables { Tables }

pub spec fn joined(parts: [Part]) -> List<u8> { parts.flat_map(part => part.letters.bytes) }

pub spec fn initials_in(tables: Tables, part: Part) -> List<u8> {
  letters = if part.could_be_initials { part.letters.bytes[..] } else { part.letters.bytes[..1] }
  letters.flat_map(letter => tables.respelled([letter]))
}

pub spec fn initials(tables: Tables, parts: [Part]) -> List<u8> {
  parts.flat_map(part => initials_in(tables, part))
}

pub spec fn key_with(tables: Tables, parts: [Part], at: Int, word: [u8]) -> List<u8> {
  require 0 <= at < parts.size

  tables.respelled(joined(parts[..at]) + word + joined(parts[at + 1..]))
}

// Whether the parts are words, and have this key as they stand or with a variant of one.
pub spec fn are_spelled(tables: Tables, parts: [Part], key: [u8]) -> Bool {
  parts.all(part => not part.could_be_initials)
    and (key == tables.respelled(joined(parts)) or any at, part in parts {
      any word: Text {
        tables.has_variant(part.letters, word) and key == key_with(tables, parts, at, word)
      }
    })
}

// Whether the parts have this key once an abbreviation is written out.
pub spec fn are_short_for(tables: Tables, parts: [Part], key: [u8]) -> Bool {
  parts.all(part => part.letters.size > 1) and any at, part in parts {
    any word: Text {
      tables.has_expansion(part.letters, word) and key == key_with(tables, parts, at, word)
    }
  }
}

// Whether there are no initials among the parts, other than their one abbreviation.
pub spec fn abbreviate_only_words(tables: Tables, parts: [Part]) -> Bool {
  every at, part in parts {
    every other_at, other in parts {
      if other.could_be_initials and tables.is_abbreviation(part.letters) { other_at == at }
    }
  }
}
