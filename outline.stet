// Decides what a phrase mentions and in what order, whatever its language.

part of prose

// One thing that a phrase mentions. A range holds every item that it covers.
pub type Part = name(Item) | range(Run) | group(Sublist)

pub type Run = List<Item> where it.size >= 2

// A group as it appears in a phrase.
pub data Sublist { parts: List<Part>, conjunction: Conjunction, label: Text }

// Puts entries in the order that they're mentioned in. Each sequence is gathered where its first
// item stood, and sorted by position. Groups that have no items are left out.
fn arranged(entries: [Entry]) -> List<Entry> {
  var first_places = Map<Str, Int>(), keyed = List<((Int, Int), Entry)>()
  for index, entry in entries {
    if entry is :item(one) and one.position is some(position) {
      keyed.push(((first_places.get_or_insert(one.sequence, index), position), entry))
    } else if entry.item_count() > 0 {
      keyed.push(((index, 0), entry))
    }
  }

  keyed.sort_by(pair => pair.0)
  keyed.map(pair => pair.1)
}

// Whether `next` comes directly after `previous` in a sequence.
fn is_successor(previous: Entry, next: Entry) -> Bool {
  (:item(a), :item(b)) = (previous, next) else return false
  (some(from), some(to)) = (a.position, b.position) else return false
  from < to and from == to - 1 and a.sequence == b.sequence
}

// Returns the parts for entries that have been arranged.
fn outline(entries: [Entry], shortest_range: RangeSize) -> List<Part> {
  var parts = List<Part>(), start = 0
  while start < entries.size {
    var end = start + 1
    while end < entries.size and is_successor(entries[end - 1], entries[end]) { end += 1 }
    if end - start >= shortest_range {
      parts.push(:range(entries[start..end].map(entry => entry.as_item())))
    } else {
      for entry in entries[start..end] { parts.push(part_for(entry, shortest_range)) }
    }

    start = end
  }

  parts
}

fn Entry.as_item(self) -> Item {
  :item(one) = self else panic("only items are in runs")
  one
}

fn part_for(entry: Entry, shortest_range: RangeSize) -> Part {
  match entry {
    :item(one) => :name(one)
    :group(inner) => {
      parts = outline(arranged(inner.entries), shortest_range)
      :group(Sublist { parts, conjunction: inner.conjunction, label: inner.label })
    }
  }
}
