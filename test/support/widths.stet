// Measures for a room, which the tests and the scripts share.

import unicode

pub fn bytes_in(text: Str) -> Int { text.size }
pub fn padded_size(text: Str, padding: Int) -> Int { text.size + padding }

// Leaves out everything from each < to the next >, or to the end if there's none.
pub fn without_tags(text: Str) -> Text {
  (before, some(rest)) = text.cut('<') else return text
  (_, some(after)) = rest.cut('>') else return before

  // allow(may-not-terminate): each call has less of the text than the one before.
  before + without_tags(after)
}

// For names that are links.
pub fn visible_width(text: Str) -> Int { unicode.display_width(without_tags(text)) }

pub type Padding = Int where 0 <= it <= 30
pub type Unit = Int where 1 <= it <= 30

// A measure that never falls as a text gains columns. It can add padding, count lines or round
// down.
pub data Scale { padding: Padding = 0, unit: Unit = 1 }

pub fn scaled_width(text: Str, scale: Scale) -> Int {
  (text.char_count() + scale.padding) / scale.unit
}

pub type Measure = lines | padded | squared | erratic

// None of these gives a text the sum of its pieces' widths.
pub fn odd_width(text: Str, measure: Measure) -> Int {
  match measure {
    :lines => text.size.ceil_div(25)
    :padded => text.size + 4
    :squared => text.size * text.size
    :erratic => text.size * 7 % 31
  }
}
