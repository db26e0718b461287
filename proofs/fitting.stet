// The terms in which the helpers of `fit` pass its claims along.

part of prose

// The claims that hold of every phrase, whatever it hides and whether or not it fits.
spec fn is_faithful(phrase: Phrase, entries: [Entry], style: Style) -> Bool {
  accounts_for(phrase, entries)
    and groups_add_up(phrase.parts, entries)
    and has_no_gaps(phrase.parts)
    and phrase.text == spelled(phrase.parts, counted_outside(phrase), style)
    and tells_all(phrase, style.locale)
}

// The claims on `fit` that hold however much is hidden, if groups stay whole.
spec fn is_sound(phrase: Phrase, given: Fitting) -> Bool {
  is_faithful(phrase, given.entries, given.style)
    and is_within(phrase, given.room)
    and counted(phrase.parts) == 0
    and hides_least_important(phrase)
    and names_a_lone_item_if_it_fits(phrase, given)
}

// The same, if groups may be shortened.
spec fn is_sound_inside_groups(phrase: Phrase, given: Fitting) -> Bool {
  is_faithful(phrase, given.entries, given.style)
    and is_within(phrase, given.room)
    and shows_a_lone_item_if_it_fits(phrase, given)
}

// All that `shortened` guarantees of its phrase, for the cutoff that hides `count` entries.
spec fn is_shortening(phrase: Phrase, given: Fitting, count: Int) -> Bool {
  is_sound(phrase, given)
    and if not phrase.hidden.is_empty() {
      phrase.hidden.size == count and phrase == phrase_hiding(given, count)
    }
}

// The count of all the items doesn't fit by itself.
spec fn lacks_room_for_count(given: Fitting) -> Bool {
  count = copies(given.entries, none)
  count <= Int.max_value() and not has_room_for_count(given.room, count, given.style.locale)
}

// What the search needs of an order. The whole phrase has been tried already.
spec fn is_order_for(order: Order, given: Fitting) -> Bool {
  not fits_hiding(given, 0)
    and if order is :whole_groups(cutoffs) {
      has_no_empty_group(given.entries)
        and begins_hiding_order(cutoffs, given.entries, given.too_long)
    }
}

// What's known of a step's phrase, if it fits.
spec fn is_found_at(phrase: Phrase, given: Fitting, order: Order, step: Int) -> Bool {
  match order {
    :whole_groups(_) => is_shortening(phrase, given, step + 1)
    :inside_groups(_, _) => is_sound_inside_groups(phrase, given)
  }
}

// What's known if it doesn't. A step that hides everything has the bare count.
spec fn is_ruled_out(given: Fitting, order: Order, step: Int) -> Bool {
  hides_all = match order {
    :whole_groups(_) => step == given.entries.size - 1
    :inside_groups(tree, _) =>
      step == tree.omissions.size - 1 and hides_each(tree.omissions, outer, given.entries.size)
  }

  (if order is :whole_groups(_) { not fits_hiding(given, step + 1) })
    and if hides_all and copies(given.entries, none) > 0 { lacks_room_for_count(given) }
}

// There's an omission for each of a branch's entries.
spec fn hides_each(omissions: [Omission], branch: Int, size: Int) -> Bool {
  every index in 0..size {
    any one in omissions { one.spot.branch == branch and one.spot.index == index }
  }
}

spec fn has_omission_at(ranked: [RankedOmission], spot: Spot) -> Bool {
  any one in ranked { one.omission.spot == spot }
}
