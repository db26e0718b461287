// Finds the items that are passed over, so that one long name doesn't crowd out the rest.

part of prose

// Marks each item that has no position, and is too wide even with all the others behind a count.
fn too_long_among(entries: [Entry], room: Room, style: Style) -> List<Bool> {
  claim result.size == entries.size
  claim every i, entry in entries {
    result[i] == is_too_long(entry, copies(entries, none) - 1, room, style)
  }

  width = room.width else return List.filled(entries.size, false)
  others = count_items(entries) - 1
  plain = Frame(:unbroken, others, style)
  with_comma = Frame(:comma, others, style)
  entries.map(entry => {
    :item(one) = entry else return false
    if one.position is not none { return false }
    frame = if break_in(one.text, style.locale) is :comma { with_comma } else { plain }
    room.measure("{frame.before}{one.text}{frame.after}") > width
  })
}

// What's written around a name that only has a count beside it. That just depends on whether the
// name has a comma, and working it out for each item would slow every long list.
data Frame { before: Text = "", after: Text = "" }

fn Frame.new(strongest: Break, others: Int, style: Style) -> Frame {
  claim every one: Item {
    if comma_in([one.text], style.locale) == strongest {
      spelled([:name(one)], others, style) == result.before + one.text + result.after
    }
  }

  if others < 1 { return Frame {} }
  count = write_count(others, style.locale)
  census = Census { pieces: 2, with_comma: Int(strongest is :comma) }
  ending = style.locale.punctuation(style.conjunction, census).ending
  Frame {
    before: ending.before,
    after: style.locale.between(ending, count.text) + count.text + ending.after,
  }
}
