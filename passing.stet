// Finds the items that are passed over, so that one long name doesn't crowd out the rest.

part of prose

// Marks each item that has no position, and is too wide even with all the others behind a count.
fn too_long_among(entries: [Entry], room: Room, style: Style) -> List<Bool> {
  width = room.width else return List.filled(entries.size, false)
  others = count_items(entries) - 1
  entries.map(entry => {
    entry is :item(one)
      and one.position is none
      and room.measure(write_phrase([:name(one)], others, style)) > width
  })
}

// Returns the phrase that names the entry which usually goes first, if that's a lone item and the
// phrase fits. It can have an item that's too long, since a short name is narrower than a count.
fn without_hiding(entries: [Entry], room: Room, style: Style) -> Phrase? {
  unmarked = List.filled(entries.size, false)
  cutoff = try hiding_order(entries, unmarked).first()
  if entries[cutoff.index].item_count() > 1 { return none }
  named = compose(entries, roles_at(entries, unmarked, cutoff, :apart), style)
  if room.holds(named) { named } else { none }
}
