// Chooses what to hide when a phrase doesn't fit, and labeled groups may be shortened.

part of prose

// Returns the fullest phrase that fits, when the whole one is too long.
fn Fitting.with_groups_shortened(self) -> Phrase? {
  proved require not fits_hiding(self, 0)
  claim if result is some(phrase) { is_sound_inside_groups(phrase, self) }
  claim if result is none and copies(@entries, none) > 0 {
    not has_room_for_count(@room, copies(@entries, none), @style.locale)
  }

  if @entries.is_empty() { return none }
  var tree = Tree(@entries, @too_long, @style.conjunction)
  (stop, phrase) = try @first_that_fits(tree, 0, tree.steps.size - 1)

  // Hiding a label or an outer entry may have made room for members that went before it.
  returning = tree.put_returning_last(stop)
  if returning == 0 { return phrase }
  (_, fuller) = @first_that_fits(tree, stop - returning, stop)
    else panic("the phrase at `stop` has fitted already")
  fuller
}

// Returns the earliest step in `first..=last` whose phrase fits, and that phrase. This searches as
// `least_shortened` does, and so it only trusts a phrase that it has written and measured.
fn Fitting.first_that_fits(self, tree: Tree, first: Size, last: Size) -> (Size, Phrase)? {
  proved require not fits_hiding(self, 0)
  claim if result is some((_, phrase)) { is_sound_inside_groups(phrase, self) }
  claim if result is none
      and last == tree.steps.size - 1
      and hides_each(tree.steps, outer, @entries.size)
      and copies(@entries, none) > 0 {
    not has_room_for_count(@room, copies(@entries, none), @style.locale)
  }

  in_columns = Survey(tree, first, @room.in_columns(), @style)
  verdicts = in_columns.verdicts
  narrower = narrowing_among(in_columns.forecasts).filter(one => one.step < last)
  narrowing = narrower.map(one => one.step)

  var likely = first_promising(in_columns.forecasts, last, @room)
  if @room.needs_measuring() {
    likely = first_promising(Survey(tree, first, @room, @style, verdicts).forecasts, last, @room)
    if first_to_fit_as_filler(narrower, @room) is some(step) { likely.push_unique(step) }
    likely.sort()
  }

  starts = likely + narrowing.last_items(1) + [last]
  for tried, start in starts {
    // The phrase that's tried last is the bare count, if every step has been taken by then.
    invariant if tried == starts.size
        and last == tree.steps.size - 1
        and hides_each(tree.steps, outer, @entries.size)
        and copies(@entries, none) > 0 {
      not has_room_for_count(@room, copies(@entries, none), @style.locale)
    }

    var best = @phrase_for(tree.plan_at(start, verdicts)) else continue
    var low = first, high = start
    while low < high {
      step = step_to_try(low, high, narrowing, trusts_estimate: high == start)
      if @phrase_for(tree.plan_at(step, verdicts)) is some(fuller) {
        best = fuller
        high = step
      } else {
        low = step + 1
      }
    }

    return (high, best)
  }

  none
}

fn first_promising(forecasts: [Forecast], last: Size, room: Room) -> List<Size> {
  forecasts
    .filter(one => one.step < last and one.may_fit(room))
    .first_items(most_promising)
    .map(one => one.step)
}

// If the measure grows with the columns, filler as wide as a phrase shows whether it fits. That's
// much cheaper than writing the phrase, and so saves most of the bisecting.
fn first_to_fit_as_filler(narrower: [Forecast], room: Room) -> Size? {
  most = try room.width
  too_wide = narrower.partition_point(one => room.measure("x".repeat(Int(one.width))) > most)
  narrower.get(too_wide)?.step
}
