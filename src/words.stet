// Cuts a text into pieces, and says for the claims what its words are.

// Claims about what the clerk typed cover these texts, since the rest need Unicode's tables.
pub spec fn is_plain(text: [u8]) -> Bool {
  every c in text { c.is_letter() or c is ' ' | '.' | '-' | ',' | '(' | ')' }
}

// The words of a plain text are its runs of letters.
pub spec fn words_of(text: [u8]) -> List<List<u8>> {
  text.split_where(c => not c.is_letter()).filter(word => word.size > 0)
}

// Returns the pieces between the separators, including empty ones. It does what
// `unicode.split_where` does, but that has no claims.
pub fn split(text: Str, separates: fn(Char) -> Bool) -> List<Str> {
  spec keeps_words_whole = is_plain(text)
    and every c in text.bytes { not (c.is_letter() and separates(Char(c))) }
  claim if keeps_words_whole { result.flat_map(piece => words_of(piece)) == words_of(text) }
  claim if keeps_words_whole {
    every piece in result {
      every c in piece.bytes { text.bytes.has(c) and not separates(Char(c)) }
    }
  }

  var pieces = List<Str>(), start = 0, at = 0
  for c in text.chars {
    invariant 0 <= start <= at <= text.size and _rest == text[at..]
    invariant if keeps_words_whole {
      pieces.flat_map(piece => words_of(piece)) + words_of(text.bytes[start..]) == words_of(text)
    }

    invariant if keeps_words_whole {
      every piece in pieces {
        every b in piece.bytes { text.bytes.has(b) and not separates(Char(b)) }
      }
    }

    invariant if keeps_words_whole {
      every i in start..at { not separates(Char(text[i])) }
    }

    if separates(c) {
      proof if keeps_words_whole { words_around(text.bytes[start..], at - start) }
      pieces.push(text[start..at])
      start = at + c.utf8_size()
    }

    at += c.utf8_size()
  }

  pieces.push(text[start..])
  pieces
}

pub proof fn letters_are_one_word(text: [u8]) {
  require every c in text { c.is_letter() }
  claim words_of(text) == if text.size == 0 { [] } else { [text] }
}

proof fn words_around(text: [u8], at: Int) {
  require 0 <= at < text.size, not text[at].is_letter()
  claim words_of(text) == words_of(text[..at]) + words_of(text[at + 1..])

  split_around(text[..at], text[at], text[at + 1..])
}

proof fn split_around(a: [u8], gap: u8, b: [u8]) {
  require not gap.is_letter()
  claim (a + [gap] + b).split_where(c => not c.is_letter())
    == a.split_where(c => not c.is_letter()) + b.split_where(c => not c.is_letter())
  decreases a.size

  if a.find_where(c => not c.is_letter()) is some(at) { split_around(a[at + 1..], gap, b) }
}
