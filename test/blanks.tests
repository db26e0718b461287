// Draws texts from characters that can and can't be seen, and asks what a reader would see.

import prose { BlankItem, Room, group, item, items }
import unicode
import ./support/widths { bytes_in }

table Character   | text: Str {
  space           | " "
  no_break_space  | "\u{a0}"
  wide_space      | "\u{3000}"
  new_line        | "\n"
  bell            | "\u{7}"
  zero_width      | "\u{200b}"
  joiner          | "\u{200d}"
  right_to_left   | "\u{200f}"
  byte_order_mark | "\u{feff}"
  accent          | "\u{301}"
  as_emoji        | "\u{fe0f}"
  soft_hyphen     | "\u{ad}"
  hangul_filler   | "\u{3164}"
  letter          | "x"
}

type Characters = List<Character> where it.size <= 4

fn takes_no_columns(text: Str) -> Bool { unicode.display_width(unicode.words(text).join("")) == 0 }

fn always_zero(_text: Str) -> Int { 0 }

test "an item is refused if it takes no columns, and otherwise written, whatever the measure" (
  characters: Characters,
  shortens_groups: Bool,
) {
  text = characters.map(one => one.text).join("")
  entries = [item("Ann"), group([item(text)])]
  for room in [
    Room { width: 99, measure: bytes_in, shortens_groups },
    Room { width: 0, measure: always_zero, shortens_groups },
  ] {
    if takes_no_columns(text) {
      expect prose.fit(entries, room) fails BlankItem { entry_index: 1 }
    } else {
      expect prose.fit(entries, room).text == "Ann and {text}"
    }
  }
}

test "a label that takes no columns is no label, and any other is written" (
  characters: Characters,
) {
  label = characters.map(one => one.text).join("")
  couple = items(["Ann", "Bob"])
  phrase = prose.join([group(couple, label: label), item("Cy")])
  if takes_no_columns(label) {
    expect phrase == prose.join([group(couple), item("Cy")])
  } else {
    expect phrase.text == "{label} (Ann and Bob) and Cy"
  }
}
