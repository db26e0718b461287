// Decides what a phrase mentions and in what order, whatever its language.

part of prose

// One thing that a phrase mentions.
pub type Part = name(Item) | group(Sublist)

// A group as it appears in a phrase.
pub data Sublist { parts: List<Part>, conjunction: Conjunction, label: Text }

// Leaves out the groups that have no items.
fn arranged(entries: [Entry]) -> List<Entry> { entries.filter(entry => entry.item_count() > 0) }

fn outline(entries: [Entry]) -> List<Part> { entries.map(entry => part_for(entry)) }

fn part_for(entry: Entry) -> Part {
  match entry {
    :item(one) => :name(one)
    :group(inner) => {
      parts = outline(arranged(inner.entries))
      :group(Sublist { parts, conjunction: inner.conjunction, label: inner.label })
    }
  }
}
