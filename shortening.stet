// Chooses what to hide when a phrase doesn't fit, and labeled groups may be shortened.

part of prose

// Returns the fullest phrase that fits, when the whole one is too long.
fn Fitting.with_groups_shortened(self) -> Phrase? {
  proved require not fits_hiding(self, 0)
  claim if result is some(phrase) { is_sound_inside_groups(phrase, self) }
  claim if result is none and copies(@entries, none) > 0 { lacks_room_for_count(self) }

  if @entries.is_empty() { return none }
  var tree = Tree(@entries, @too_long, @style.conjunction)
  (stop, phrase) = try @search(tree, 0, tree.omissions.size - 1)

  // Hiding a label or an outer entry may have made room for members that went before it.
  returning = tree.put_returning_last(stop)
  if returning == 0 { return phrase }
  (_, fuller) =
    @search(tree, stop - returning, stop) else panic("the phrase at `stop` has fitted already")
  fuller
}

// Returns the earliest step in `first..=last` whose phrase fits, and that phrase.
fn Fitting.search(self, tree: Tree, first: Size, last: Size) -> (Size, Phrase)? {
  proved require not fits_hiding(self, 0)
  claim if result is some((_, phrase)) { is_sound_inside_groups(phrase, self) }
  claim if result is none
      and last == tree.omissions.size - 1
      and hides_each(tree.omissions, outer, @entries.size)
      and copies(@entries, none) > 0 {
    lacks_room_for_count(self)
  }

  (leads, verdicts) = @leads_in(tree, first, last)
  @first_that_fits(:inside_groups(tree, verdicts), first, last, leads)
}

// Columns decide which groups are whole, so there's a survey in columns whatever the measure.
fn Fitting.leads_in(self, tree: Tree, first: Size, last: Size) -> (Leads, Verdicts) {
  Survey { forecasts: in_columns, verdicts } = Survey(tree, first, last, @room.in_columns(), @style)
  narrower = narrowing_among(in_columns)
  narrowing = narrower.map(one => one.step)
  if not @room.needs_measuring() {
    return (Leads { promising: promising_steps(in_columns, @room), narrowing }, verdicts)
  }

  in_room = Survey(tree, first, last, @room, @style, verdicts).forecasts
  var promising = promising_steps(in_room, @room)
  if first_to_fit_as_filler(narrower, @room) is some(step) { promising.push_unique(step) }
  promising.sort()
  (Leads { promising, narrowing }, verdicts)
}
