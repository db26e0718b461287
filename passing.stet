// Finds the items that are passed over, so that one long name doesn't crowd out the rest.

part of prose

// Marks each item that has no position, and is too wide even with all the others behind a count.
fn too_long_among(entries: [Entry], room: Room, style: Style) -> List<Bool> {
  claim result.size == entries.size
  claim every i, entry in entries {
    result[i] == is_too_long(entry, copies(entries, none) - 1, room, style)
  }

  width = room.width else return List.filled(entries.size, false)
  others = count_items(entries) - 1
  plain = Frame(:unbroken, others, style)
  with_comma = Frame(:comma, others, style)
  entries.map(entry => {
    :item(one) = entry else return false
    if one.position is not none { return false }
    frame = if break_in(one.text, style.locale) is :comma { with_comma } else { plain }
    room.measure("{frame.before}{one.text}{frame.after}") > width
  })
}

// What's written around a name that only has a count beside it. That just depends on whether the
// name has a comma, and working it out for each item would slow every long list.
data Frame { before: Text = "", after: Text = "" }

fn Frame.new(strongest: Break, others: Int, style: Style) -> Frame {
  claim every one: Item {
    if comma_in([one.text], style.locale) == strongest {
      spelled([:name(one)], others, style) == result.before + one.text + result.after
    }
  }

  if others < 1 { return Frame {} }
  count = write_count(others, style.locale)
  census = Census { pieces: 2, with_comma: Int(strongest is :comma) }
  ending = style.locale.punctuation(style.conjunction, census).ending
  Frame {
    before: ending.before,
    after: style.locale.between(ending, count.text) + count.text + ending.after,
  }
}

// Returns the phrase that names the entry which usually goes first, if that's a lone item and the
// phrase fits. It can have an item that's too long, since a short name is narrower than a count.
fn Fitting.without_hiding(self) -> Phrase? {
  proved require has_no_empty_group(@entries)
  claim (result is not none) == fits_without_hiding(self)
  claim if result is some(phrase) {
    is_faithful(phrase, @entries, @style) and is_within(phrase, @room) and phrase.hidden.is_empty()
  }

  unmarked = List.filled(@entries.size, false)
  cutoff = try hiding_order(@entries, unmarked).first()

  // Only this entry has the first turn. Without these steps, the proof takes a long search.
  prove unmarked == @entries.map(_ => false)
  prove every i in 0..@entries.size {
    if turn(@entries, unmarked, i) == 0 { i == cutoff.index }
  } by {
    turn_grows(@entries, unmarked, cutoff.index, i, @entries.size)
  }

  if @entries[cutoff.index].item_count() > 1 { return none }
  @naming_lone_item(plan_at(@entries, unmarked, cutoff, :apart))
}
