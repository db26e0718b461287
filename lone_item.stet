// Shows a lone item, if there's room for it, rather than end the outer list with "one other".
//
// Three ways are tried, in this order. The groups stay as they were in all of them.
// 1. As usual, where a range may cover the item or a label come with it.
// 2. By its name alone, which can be narrower than either.
// 3. By its name, with every run of the outer list in full, since a range can be wider than its
//    names. No mixture of ranges and full runs is tried.

part of prose

// Returns the phrase for a plan, if it fits, or in its place one that shows the plan's lone item.
fn Fitting.phrase_for(self, plan: Plan) -> Phrase? {
  proved require not fits_hiding(self, 0)
  claim if result is some(phrase) { is_sound_inside_groups(phrase, self) }
  claim plan.roles.size == @entries.size
  claim if result is none { not plan_fits(self, plan) }

  // It's the plan's own phrase, unless that has a lone item which can be shown.
  spec own = compose(@entries, plan, @style)
  claim if result is some(phrase) {
    phrase == own
      or (counted_outside(own) == 1
        and counted_outside(phrase) == 0
        and if not plan.roles.has(:shortened) {
          phrase.hidden.is_empty() and counted(phrase.parts) == 0
        })
  }

  claim if result is some(phrase) and counted_outside(phrase) == 1 {
    not fits_with_ranges_or_full_runs(self, Plan { ..plan, roles: roles_unhiding(plan, :apart) })
  }

  claim if result is none
      and plan.roles.all(role => role is :hidden)
      and copies(@entries, none) > 0 {
    lacks_room_for_count(self)
  }

  phrase = compose(@entries, plan, @style)
  if phrase.outer_count() == 1 {
    // The whole phrase is known to be too long, so it isn't written again.
    usual = plan.unhiding(:shown)
    prove usual.roles == roles_unhiding(plan, :shown) and not usual.roles.has(:hidden)
    prove all_shown(@entries).roles == roles_hiding(@entries, @too_long, 0, :hidden)
    if usual != all_shown(@entries) and @written_if_it_fits(usual) is some(shown) { return shown }
    if @naming_lone_item(plan) is some(named) { return named }
  }

  if not @room.holds(phrase) { return none }

  // Without these steps, the proof takes a long search.
  prove is_faithful(phrase, @entries, @style)
  prove if counted_outside(phrase) == 1 {
    not plan_fits(self, Plan { ..plan, roles: roles_unhiding(plan, :shown) })
  }

  phrase
}

// Tries the two ways that name the item which a plan hides.
fn Fitting.naming_lone_item(self, plan: Plan) -> Phrase? {
  require plan.roles.size == @entries.size
  claim (result is not none)
    == fits_with_ranges_or_full_runs(self, Plan { ..plan, roles: roles_unhiding(plan, :apart) })
  claim if result is some(phrase) {
    is_faithful(phrase, @entries, @style) and is_within(phrase, @room)
  }

  claim if result is some(phrase) {
    counted_outside(phrase) == 0
      and if not plan.roles.has(:shortened) {
        phrase.hidden.is_empty() and counted(phrase.parts) == 0
      }
  }

  named = plan.unhiding(:apart)
  @written_if_it_fits(named) else @written_if_it_fits(named.with_full_runs(@entries))
}

fn Fitting.written_if_it_fits(self, plan: Plan) -> Phrase? {
  phrase = compose(@entries, plan, @style)
  if @room.holds(phrase) { phrase } else { none }
}

// Gives the outer entries that are hidden another role.
fn Plan.unhiding(self, instead: Role) -> Plan {
  Plan { ..self, roles: @roles.map(role => if role is :hidden { instead } else { role }) }
}

// Keeps each item that's shown apart. Groups stay as they are.
fn Plan.with_full_runs(self, entries: [Entry]) -> Plan {
  require @roles.size == entries.size
  claim result == Plan { ..self, roles: roles_in_full(entries, @roles) }

  roles = List.filled_by(entries.size, i => {
    if @roles[i] is :shown and entries[i] is :item(_) { Role.apart } else { @roles[i] }
  })

  Plan { ..self, roles }
}

// Names the entry that would go first if nothing were passed over, if it's a lone item and the
// phrase then fits. That can keep an item that's too long, as a short name is narrower than a
// count.
fn Fitting.naming_first_to_go(self) -> Phrase? {
  proved require has_no_empty_group(@entries)
  claim (result is not none) == fits_naming_first_to_go(self)
  claim if result is some(phrase) {
    is_faithful(phrase, @entries, @style) and is_within(phrase, @room) and phrase.hidden.is_empty()
  }

  unmarked = List.filled(@entries.size, false)
  cutoff = try hiding_order(@entries, unmarked).first()

  // Only this entry has the first turn. Without these steps, the proof takes a long search.
  prove unmarked == @entries.map(_ => false)
  prove every i in 0..@entries.size {
    if turn(@entries, unmarked, i) == 0 { i == cutoff.index }
  } by {
    turn_grows(@entries, unmarked, cutoff.index, i, @entries.size)
  }

  if @entries[cutoff.index].item_count() > 1 { return none }
  @naming_lone_item(cutoff.plan(@entries, unmarked))
}

// A forecast has to allow for the three ways too. If groups are kept whole, only the first step can
// leave a lone item, so that step is just tried, however wide it is with its count.
fn Forecast.allow_for_lone_item(edit self, outer_count: Int) { @may_be_narrower = outer_count == 1 }

// If groups are shortened, any number of steps can leave one, so each way has a row of its own.
fn Surveyor.allow_for_lone_item(edit self) {
  @lone_rows.clear()
  lone = @rows[outer].lone_entry() else return
  var usual = copy @rows[outer], named = copy @rows[outer]
  usual.show(lone, item_count: 1)
  named.show_by_name(lone)
  var in_full = copy named
  in_full.name_runs_in_full()
  @lone_rows = [usual, named, in_full]
}
