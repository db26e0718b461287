// Measures for a room, which the tests and the scripts share.

import unicode

pub fn bytes_in(text: Str) -> Int { text.size }
pub fn padded_size(text: Str, padding: Int) -> Int { text.size + padding }

// Leaves out everything from each < to the next >, or to the end if there's none.
pub fn without_tags(text: Str) -> Text {
  (before, some(rest)) = text.cut('<') else return text
  (_, some(after)) = rest.cut('>') else return before
  before + without_tags(after)
}

// For names that are links.
pub fn visible_width(text: Str) -> Int { unicode.display_width(without_tags(text)) }
