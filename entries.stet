// What a caller provides to be joined.

part of prose

pub type Entry = item(Item) | group(Group)

pub data Item {
  text: Text,

  // Items at consecutive positions of the same sequence collapse into a range. A list that mixes
  // sequences, such as days and months, has to name them.
  position: Int? = none,
  sequence: Text = "",

  // When space is short, items with the lowest priority are hidden first.
  priority: Int = 0,
}

// A list inside a list, with its own conjunction. With a label, it reads "Design (Ann and Bob)". A
// blank label is the same as none.
pub data Group { entries: List<Entry>, conjunction: Conjunction = :all_of, label: Text = "" }

pub fn item(text: Str, position: Int? = none, sequence: Str = "", priority: Int = 0) -> Entry {
  :item(Item { text, position, sequence, priority })
}

pub fn items(texts: [Str]) -> List<Entry> { texts.map(text => item(text)) }

pub fn group(entries: [Entry], conjunction: Conjunction = :all_of, label: Str = "") -> Entry {
  :group(Group { entries, conjunction, label })
}

// Counts items at any depth. A group isn't itself an item.
pub fn count_items(entries: [Entry]) -> Int {
  claim result == copies(entries, none)

  entries.sum(entry => entry.item_count())
}

fn Entry.item_count(self) -> Int {
  claim result == copies_in(self, none)

  match self {
    :item(_) => 1
    :group(inner) => inner.entries.sum(entry => entry.item_count())
  }
}

// A group is as important as its most important item, so that hiding it never hides that too soon.
fn Entry.importance(self) -> Int {
  claim result == top_priority(self) and stays_under(self, result)
  claim if copies_in(self, none) > 0 {
    entry_reaches(self, result)
  } else {
    result == Int.min_value()
  }

  match self {
    :item(one) => one.priority
    :group(inner) => {
      var highest = Int.min_value()
      for index, entry in inner.entries {
        invariant every wanted: Item {
          if wanted.priority > highest { copies(inner.entries[..index], wanted) == 0 }
        }

        invariant if copies(inner.entries[..index], none) > 0 {
          any one: Item {
            one.priority >= highest and copies(inner.entries[..index], one) > 0
          }
        } else {
          highest == Int.min_value()
        }

        highest = max(highest, entry.importance())
      }

      highest
    }
  }
}

fn Entry.has_blank_item(self) -> Bool {
  claim result == holds_a_blank(self)

  match self {
    :item(one) => is_blank_text(one.text)
    :group(inner) => inner.entries.any(entry => entry.has_blank_item())
  }
}

// This goes by columns and not by a room's measure, so that `join` and `fit` agree.
fn is_blank_text(text: Str) -> Bool {
  claim result == is_blank(text)

  text.chars.all(c => c.is_space() or unicode.char_width(c) == 0)
}

fn shown_label(label: Str) -> Str {
  if is_blank_text(label) { "" } else { label }
}
