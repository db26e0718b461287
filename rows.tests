import ./test/support/lists { Few, Shapes, shaped }
import ./test/support/styles { uneven_style }

test "a row has the width and the break of its group, whichever entries are shown" (
  shapes: Shapes,
  shortest: Few,
  conjunction: Conjunction,
  is_closed: Bool,
) {
  style = uneven_style(conjunction, shortest, is_closed)
  entries = arranged(shaped(shapes))
  branch = Branch {
    slots: entries.map(entry => Slot.whole(entry)),
    conjunction,
    label: "Staff",
    item_count: count_items(entries),
    parent: Spot { branch: outer, index: 0 },
  }

  room = Room {}
  var row = Row(branch, room, style), roles = List.filled(entries.size, Role.hidden)
  for cutoff in reverse hiding_order(entries, List.filled(entries.size, false)) {
    row.show(cutoff.index, entries[cutoff.index].item_count())
    roles[cutoff.index] = :shown
    if row.count == 1 { continue }

    (shown, _) =
      split_group(group(entries, conjunction, "Staff"), Plan { roles }, style.shortest_range)
    piece = write_part(shown, style.locale)
    expect row.extent().width == unicode.display_width(piece.text)
    expect row.extent().opening.strongest == piece.strongest
  }
}
