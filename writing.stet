// Turns the parts of a list into text, and chooses its punctuation.

part of prose

// The text of one part of a list.
data Piece { text: Text, has_comma: Bool }

fn name_piece(text: Str, locale: Locale) -> Piece {
  Piece { text, has_comma: locale.commas.any(comma => text.contains(comma)) }
}

fn join_pieces(pieces: [Piece], conjunction: Conjunction, locale: Locale) -> Piece {
  last = pieces.last() else return Piece { text: "", has_comma: false }
  if pieces.size == 1 { return last }

  has_comma = pieces.any(piece => piece.has_comma)
  joining = locale.joining(conjunction)
  separator = if has_comma { locale.semicolon } else { locale.separator }
  ending = if has_comma {
    joining.with_semicolons
  } else if pieces.size == 2 {
    joining.pair
  } else {
    joining.series
  }

  head = pieces[..pieces.size - 1].map(piece => piece.text[..]).join(separator)
  Piece { text: locale.fill(ending, head, last.text), has_comma: has_comma or pieces.size > 2 }
}
