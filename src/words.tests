table Piece | text: Str  | is_separator: Bool {
  letter    | "ب"        | false
  latin     | "B"        | false
  digit     | "7"        | false
  space     | " "        | true
  no_break  | "\u{a0}"   | true
  comma     | "،"        | true
  symbol    | "+"        | true
  selector  | "\u{fe0f}" | true
}

test "the words are what's between the separators" (pieces: List<Piece>) {
  words = pieces.split_where(piece => piece.is_separator).filter(word => not word.is_empty())
  expect words_in(pieces.map(piece => piece.text).join("").char_list())
    == words.map(word => word.map(piece => piece.text).join(""))
}
