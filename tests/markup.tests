// A measure for names that are links.

import unicode

// Leaves out everything from each < to the next >, or to the end if there's none.
pub fn without_tags(text: Str) -> Text {
  (before, some(rest)) = text.cut('<') else return text
  (_, some(after)) = rest.cut('>') else return before
  before + without_tags(after)
}

pub fn visible_width(text: Str) -> Int { unicode.display_width(without_tags(text)) }
