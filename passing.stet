// Finds the items that are passed over, so that one long name doesn't crowd out the rest.

part of prose

// Marks each item that has no position, and is too wide even with all the others behind a count.
fn too_long_among(entries: [Entry], room: Room, style: Style) -> List<Bool> {
  width = room.width else return List.filled(entries.size, false)
  others = count_items(entries) - 1
  entries.map(entry => {
    entry is :item(one)
      and one.position is none
      and room.measure(write_phrase([:name(one)], others, style)) > width
  })
}
