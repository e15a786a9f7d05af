import unicode

type Piece = letter | accented | dot | dash | emoji

table text_of(piece: Piece) -> Str {
  :letter   => "a"
  :accented => "ā"
  :dot      => "."
  :dash     => "\u{2013}"
  :emoji    => "\u{1f642}"
}

test "a text is split as the library splits it, whatever its characters' sizes" (all: List<Piece>) {
  text = all.map(piece => text_of(piece)).join("")
  expect split(text, c => c is '.' | '\u{2013}')
    == unicode.split_where(text, c => c is '.' | '\u{2013}')
}
