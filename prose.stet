// Joins items into phrases such as "Monday through Thursday and Saturday".

pub module

part patterns, locales, writing

import unicode

// How a list is worded.
pub data Style { locale: Locale = english(), conjunction: Conjunction = :all_of }

// Joins texts into one phrase.
pub fn join_texts(texts: [Str], style: Style = Style {}) -> Text {
  pieces = texts.map(text => name_piece(text, style.locale))
  join_pieces(pieces, style.conjunction, style.locale).text
}
