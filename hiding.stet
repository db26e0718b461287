// Chooses what to hide when a phrase doesn't fit.

part of prose

// Names the last entry to be hidden. So are all that are less important. Among those that are as
// important, the ones that are too long go first, and otherwise the later.
data Cutoff { importance: Int, is_too_long: Bool, index: Size }

fn Cutoff.hides(self, entry: Entry, is_too_long: Bool, index: Int) -> Bool {
  importance = entry.importance()
  if importance != @importance { return importance < @importance }
  if is_too_long != @is_too_long { is_too_long } else { index >= @index }
}

fn Cutoff.plan(self, entries: [Entry], too_long: [Bool]) -> Plan {
  claim if has_no_empty_group(entries) { divides_at(entries, result.roles, @importance) }
  claim if is_cutoff_of(self, entries, too_long) {
    result == plan_hiding(entries, too_long, turn(entries, too_long, @index) + 1, :hidden)
  } by {
    turns_are_in_order(entries, too_long, @index)
  }

  roles = List.filled_by(entries.size, i => {
    if @hides(entries[i], too_long[i], i) { Role.hidden } else { Role.shown }
  })

  Plan { roles }
}

// Returns a cutoff for each entry, so that each hides one entry more than the one before it.
fn hiding_order(entries: [Entry], too_long: [Bool]) -> List<Cutoff> {
  claim result.size == entries.size and begins_hiding_order(result, entries, too_long)

  var cutoffs = List<Cutoff>()
  for index, entry in reverse entries {
    cutoffs.push(Cutoff { importance: entry.importance(), is_too_long: too_long[index], index })
  }

  spec unsorted = cutoffs
  cutoffs.sort_by_int(cutoff => Int(not cutoff.is_too_long))
  cutoffs.sort_by_int(cutoff => cutoff.importance)
  proof sorted_cutoffs_take_turns(cutoffs, unsorted, entries, too_long)
  cutoffs
}

// The estimate is too low if a measure gives a text more than the sum of its pieces, as when it
// rounds down. Each try writes the whole list, so after this many, bisecting is cheaper.
const most_promising = 8

// Returns the phrase that fits and hides least, when the whole one is too long.
fn Fitting.least_shortened(self) -> Phrase? {
  proved require has_no_empty_group(@entries) and not fits_hiding(self, 0)
  claim if result is some(phrase) {
    is_sound(phrase, self) and hides_no_more_than_needed(phrase, self)
  }

  claim if result is none and not @entries.is_empty() {
    not has_room_for_count(@room, copies(@entries, none), @style.locale)
  }

  if @entries.is_empty() { return none }
  cutoffs = hiding_order(@entries, @too_long)
  narrowing = narrowing_steps(@entries, cutoffs, @room, @style)

  // If the estimate finds nothing, that leaves the narrowest phrase that shows something, and the
  // last cutoff, which gives the bare count.
  promising = promising_steps(@entries, cutoffs, @room, @style)
  steps = promising.first_items(most_promising) + narrowing.last_items(1) + [cutoffs.size - 1]
  for step in steps {
    if @shortened(cutoffs[step]) is some(phrase) {
      return @with_more_shown(phrase, cutoffs[..step], narrowing)
    }
  }

  // The phrase that was tried last is the bare count.
  prove roles_hiding(@entries, @too_long, @entries.size, :hidden).all(role => role is :hidden)
  spec bare = phrase_hiding(self, @entries.size)
  prove bare.parts.is_empty() and bare.hidden_count == copies(@entries, none)
  none
}

// The estimate is too high if a measure gives a text less than the sum of its pieces. So this
// searches the cutoffs before the phrase's.
fn Fitting.with_more_shown(
  self,
  take phrase: Phrase,
  earlier: [Cutoff],
  narrowing: [Size],
) -> Phrase {
  proved require has_no_empty_group(@entries) and begins_hiding_order(earlier, @entries, @too_long)
  proved require is_shortening(phrase, self, earlier.size + 1) and not fits_hiding(self, 0)
  claim is_sound(result, self) and hides_no_more_than_needed(result, self)

  var best = phrase, low = 0, high = earlier.size
  while low < high {
    // Hiding `high + 1` entries fits, and hiding `low` doesn't.
    invariant 0 <= low <= high <= earlier.size and is_shortening(best, self, high + 1)
    invariant not fits_hiding(self, low)

    step = step_to_try(low, high, narrowing, trusts_estimate: high == earlier.size)
    if @shortened(earlier[step]) is some(fuller) {
      best = fuller
      high = step
    } else {
      low = step + 1
    }
  }

  best
}

// Chooses a step in `low..high`, and a narrowing one while there are any. The estimate is usually
// right, so this takes the last until one has fitted, and only then bisects.
fn step_to_try(low: Size, high: Size, narrowing: [Size], trusts_estimate: Bool) -> Size {
  proved require low < high
  claim low <= result < high

  untried = narrowing.filter(step => low <= step < high)
  if untried.is_empty() {
    return if trusts_estimate { high - 1 } else { (low + high) / 2 }
  }

  untried[if trusts_estimate { untried.size - 1 } else { untried.size / 2 }]
}

// Returns the phrase for a cutoff, if it fits.
fn Fitting.shortened(self, cutoff: Cutoff) -> Phrase? {
  proved require has_no_empty_group(@entries) and is_cutoff_of(cutoff, @entries, @too_long)
  proved require not fits_hiding(self, 0)
  spec count = turn(@entries, @too_long, cutoff.index) + 1
  claim if result is some(shorter) { is_shortening(shorter, self, count) }
  claim if result is none { not fits_hiding(self, count) }

  // One item is never hidden if the same phrase would fit with its name.
  claim if result is some(shorter) and shorter.hidden_count == 1 {
    not fits_with_ranges_or_full_runs(self, plan_hiding(@entries, @too_long, count, :apart))
  }

  proof turns_are_in_order(@entries, @too_long, cutoff.index)
  @phrase_for(cutoff.plan(@entries, @too_long))
}
