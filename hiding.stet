// Chooses what to hide when a phrase doesn't fit, and groups are kept whole.
//
// The order of hiding here is just a sorted list of the outer entries. That's cheaper than the tree
// that shortening.stet needs, and simple enough for the order and the fullness to be proved.

part of prose

// A place to stop hiding, given by the entry that's hidden last. A cutoff hides that entry and all
// that go before it. Less important entries go first. Among equally important ones, those that are
// too long go first, and then those that are later in the list.
data Cutoff { importance: Int, is_too_long: Bool, index: Size }

fn Cutoff.hides(self, entry: Entry, is_too_long: Bool, index: Int) -> Bool {
  importance = entry.importance()
  if importance != @importance { return importance < @importance }
  if is_too_long != @is_too_long { is_too_long } else { index >= @index }
}

fn Cutoff.plan(self, entries: [Entry], too_long: [Bool]) -> Plan {
  claim if has_no_empty_group(entries) { divides_at(entries, result.roles, @importance) }
  claim if is_cutoff_of(self, entries, too_long) {
    result == plan_hiding(entries, too_long, turn(entries, too_long, @index) + 1, :hidden)
  } by {
    turns_are_in_order(entries, too_long, @index)
  }

  roles = List.filled_by(entries.size, i => {
    if @hides(entries[i], too_long[i], i) { Role.hidden } else { Role.shown }
  })

  Plan { roles }
}

// Returns a cutoff for each entry, so that each hides one entry more than the one before it.
fn hiding_order(entries: [Entry], too_long: [Bool]) -> List<Cutoff> {
  claim result.size == entries.size and begins_hiding_order(result, entries, too_long)

  var cutoffs = List<Cutoff>()
  for index, entry in reverse entries {
    cutoffs.push(Cutoff { importance: entry.importance(), is_too_long: too_long[index], index })
  }

  spec unsorted = cutoffs
  cutoffs.sort_by_int(cutoff => Int(not cutoff.is_too_long))
  cutoffs.sort_by_int(cutoff => cutoff.importance)
  proof sorted_cutoffs_take_turns(cutoffs, unsorted, entries, too_long)
  cutoffs
}

// Returns the phrase that fits and hides least, when the whole one is too long.
fn Fitting.least_shortened(self) -> Phrase? {
  proved require has_no_empty_group(@entries) and not fits_hiding(self, 0)
  claim if result is some(phrase) {
    is_sound(phrase, self) and hides_no_more_than_needed(phrase, self)
  }

  claim if result is none and not @entries.is_empty() { lacks_room_for_count(self) }

  if @entries.is_empty() { return none }
  cutoffs = hiding_order(@entries, @too_long)
  leads = @leads_among(cutoffs)
  (_, phrase) = try @first_that_fits(:whole_groups(cutoffs), 0, cutoffs.size - 1, leads)
  phrase
}

fn Fitting.leads_among(self, cutoffs: [Cutoff]) -> Leads {
  promising = promising_steps(forecasts(@entries, cutoffs, @room, @style), @room)

  // With no width, or one in columns, the promising steps are exact already.
  if not @room.needs_measuring() { return Leads { promising } }
  narrower = narrowing_among(forecasts(@entries, cutoffs, @room.in_columns(), @style))
  Leads { promising, narrowing: narrower.map(one => one.step) }
}

// Returns the phrase for a cutoff, if it fits.
fn Fitting.shortened(self, cutoff: Cutoff) -> Phrase? {
  proved require has_no_empty_group(@entries) and is_cutoff_of(cutoff, @entries, @too_long)
  proved require not fits_hiding(self, 0)
  spec count = turn(@entries, @too_long, cutoff.index) + 1
  claim if result is some(shorter) { is_shortening(shorter, self, count) }
  claim if result is none { not fits_hiding(self, count) }
  claim if result is none and count == @entries.size { lacks_room_for_count(self) }

  // One item is never hidden if the same phrase would fit with its name.
  claim if result is some(shorter) and shorter.hidden_count == 1 {
    not fits_with_ranges_or_full_runs(self, plan_hiding(@entries, @too_long, count, :apart))
  }

  proof turns_are_in_order(@entries, @too_long, cutoff.index)
  plan = cutoff.plan(@entries, @too_long)
  prove if count == @entries.size { plan.roles.all(role => role is :hidden) }
  spec named = plan_hiding(@entries, @too_long, count, :apart)
  prove roles_unhiding(plan, :apart) == named.roles
  prove not plan.roles.has(:shortened)
  phrase = try @phrase_for(plan)

  // The claims about the plan's own phrase are taken one at a time, or the proof needs a long
  // search.
  prove counted(phrase.parts) == 0
  if not phrase.hidden.is_empty() {
    prove phrase == compose(@entries, plan, @style)
    prove phrase.hidden.size == count
    prove is_divided_at(phrase.parts, phrase.hidden, cutoff.importance)
  }

  prove hides_least_important(phrase)
  if phrase.hidden_count == 1 {
    prove not phrase.hidden.is_empty()
    prove follows_roles(phrase.parts, phrase.hidden, @entries, plan.roles)
    proof no_more_entries_than_items(phrase.hidden)
    prove count == 1
    prove not named.roles.has(:hidden) and not named.roles.has(:shortened)
    prove every entry in phrase.hidden {
      any i in 0..@entries.size { named.roles[i] is :apart and @entries[i] == entry }
    }

    prove names_instead(compose(@entries, named, @style), phrase.hidden)
  }

  prove names_a_lone_item_if_it_fits(phrase, self)
  phrase
}
