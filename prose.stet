// Joins items into phrases such as "Monday through Thursday and Saturday".

pub module

part entries, patterns, locales, outline, writing

import unicode

pub type RangeSize = Int where it >= 2

// How a list is worded.
pub data Style {
  locale: Locale = english(),
  conjunction: Conjunction = :all_of,

  // A run of fewer items than this is named in full.
  shortest_range: RangeSize = 3,
}

// A list in words. `parts` says what the text mentions, in the same order.
pub data Phrase { text: Text, parts: List<Part> }

// A blank item can't be seen in a phrase, which would then seem to have lost one. The index is that
// of the entry that is or holds the item.
pub data BlankItem { entry_index: Int }

BlankItem is Shown {
  fn text(self) -> Text { "entry {@entry_index} has an item with no text" }
}

// Joins all of the entries into one phrase.
pub fn join(entries: [Entry], style: Style = Style {}) -> Phrase fails BlankItem {
  if entries.find_where(entry => entry.has_blank_item()) is some(entry_index) {
    fail BlankItem { entry_index }
  }

  parts = outline(arranged(entries), style.shortest_range)
  Phrase { text: write_parts(parts, style.conjunction, style.locale).text, parts }
}

// The same for plain texts, when only the words are wanted.
pub fn join_texts(texts: [Str], style: Style = Style {}) -> Text fails BlankItem {
  join(items(texts), style).text
}
