// Finds out what each step shows when groups are shortened, and how wide that is.
//
// As in estimating.stet, this starts with everything hidden and undoes the steps one by one. Each
// changes one row, and then the rows around it.

part of prose

// Which branches are shown whole, because shortening them would save no columns. A branch starts
// out shortened, and has a verdict for each step at which that changes, from the last step.
data Verdicts { changes: List<List<Verdict>> }

// It holds at its step and the earlier ones, until another replaces it.
data Verdict { step: Size, is_whole: Bool }

fn Verdicts.is_whole(self, branch: Size, step: Size) -> Bool {
  reached = @changes[branch].partition_point(verdict => verdict.step >= step)
  reached > 0 and @changes[branch][reached - 1].is_whole
}

// The steps have to be recorded from the last.
fn Verdicts.record(edit self, branch: Size, step: Size, is_whole: Bool) {
  if is_whole != @is_whole(branch, step) { @changes[branch].push(Verdict { step, is_whole }) }
}

// There's a forecast for each step that leaves few enough parts, in order.
data Survey { forecasts: List<Forecast>, verdicts: Verdicts }

// Surveys the steps in `first..last`. Columns decide which groups are whole, so a room with another
// measure needs the verdicts of a survey in columns.
fn Survey.new(
  tree: Tree,
  first: Size,
  last: Size,
  room: Room,
  style: Style,
  take given: Verdicts? = none,
) -> Survey {
  var surveyor = Surveyor(tree, room, style, given), forecasts = List<Forecast>()
  for step in reverse first..tree.omissions.size - 1 {
    surveyor.undo(tree.omissions[step + 1], step)
    if step < last and surveyor.narrowest() is some(width) {
      forecasts.push(Forecast { step, width })
    }
  }

  forecasts.reverse()
  Survey { forecasts, verdicts: take surveyor.verdicts }
}

// The state of a survey, with a row for each branch.
type Surveyor {
  room: read Room,
  rows: List<Row>,

  // While the outer count is one, the outer row with that item shown in each way that's tried.
  lone_rows: List<Row> = [],

  // Each branch's extent with nothing hidden, and as its row has it now.
  whole: List<Extent>,
  shortened: List<Extent>,
  verdicts: Verdicts,

  // It's false if the verdicts were given.
  is_judging: Bool,
}

// Every entry starts hidden.
fn Surveyor.new(tree: Tree, room: Room, style: Style, take given: Verdicts?) -> Surveyor {
  var rows = tree.branches.map(branch => Row(branch, room, style))
  shortened = List.filled_by(rows.size, branch => rows[branch].extent())
  whole = whole_extents(rows)
  is_judging = given is none
  verdicts = given else Verdicts { changes: List.filled(rows.size, []) }
  Surveyor { room, rows, whole, shortened, verdicts, is_judging }
}

// Measures each group with nothing hidden, from rows that show nothing yet. The outer list is never
// compared with its whole text, so its extent is left empty.
fn whole_extents(rows: [Row]) -> List<Extent> {
  var whole = List.filled(rows.size, Extent.empty())

  // The groups inside a branch come after it, so they're measured first.
  for branch in reverse outer + 1..rows.size {
    var full = copy rows[branch]
    for index, slot in rows[branch].branch.slots {
      match slot {
        :whole(entry) => full.show(index, entry.item_count())
        :branch(inner) => full.show_inner(index, rows[inner].count, whole[inner])
      }
    }

    whole[branch] = full.extent()
  }

  whole
}

// Goes back to the phrase at `step`, by undoing the omission after it.
fn Surveyor.undo(edit self, undone: Omission, step: Size) {
  Spot { branch, index } = undone.spot
  if @rows[branch].is_shown[index] { return }
  if @rows[branch].branch.slots[index] is :branch(inner) {
    extent = @settled(inner, step)
    @rows[branch].show_inner(index, undone.item_count, extent)
  } else {
    @rows[branch].show(index, undone.item_count)
  }

  if branch == outer {
    @allow_for_lone_item()
  } else {
    // A group's count is never one.
    edit row = @rows[branch]
    if row.lone_entry() is some(lone) { row.show(lone, item_count: 1) }
    @shortened[branch] = row.extent()
    @settle_outward(branch, step)
  }
}

// Takes a change in a branch to each list that it's in. They all show it by then, since a label is
// only hidden after everything under it.
fn Surveyor.settle_outward(edit self, changed: Size, step: Size) {
  var branch = changed
  while @rows[branch].branch.parent is some(spot) {
    extent = @settled(branch, step)
    if spot.branch == outer {
      for edit lone_row in @lone_rows { lone_row.change_inner(spot.index, extent) }
    }

    // If only the width has changed, so has only the list's. That makes deep groups much cheaper.
    edit row = @rows[spot.branch]
    if row.widen_inner(spot.index, extent) is some(growth) {
      @shortened[spot.branch].width += growth
    } else {
      row.change_inner(spot.index, extent)
      @shortened[spot.branch] = row.extent()
    }

    branch = spot.branch
  }
}

// Returns the extent that a branch has in the phrase. It's whole unless shortening it saves
// columns.
fn Surveyor.settled(edit self, branch: Size, step: Size) -> Extent {
  saves_nothing = @shortened[branch].width >= @whole[branch].width
  if @is_judging { @verdicts.record(branch, step, is_whole: saves_nothing) }
  if @verdicts.is_whole(branch, step) { @whole[branch] } else { @shortened[branch] }
}

// The width of the narrowest phrase that this step may give, of those with few enough parts.
fn Surveyor.narrowest(edit self) -> i128? {
  var widths = List<i128>()
  for edit row in @lone_rows {
    if row.width_within(@room.parts) is some(width) { widths.push(width) }
  }

  if @rows[outer].width_within(@room.parts) is some(width) { widths.push(width) }
  widths.min()
}

// What's shown at a step. A lone outer item is still hidden.
fn Tree.plan_at(self, step: Size, verdicts: Verdicts) -> Plan {
  claim every taken in @omissions[..=step] {
    if taken.spot.branch == outer { result.roles.get(taken.spot.index) is some(:hidden) }
  }

  var plans = @branches.map(branch => Plan { roles: List.filled(branch.slots.size, Role.shown) })
  var counts = List.filled(@branches.size, 0)
  for taken in @omissions[..=step] { counts[taken.spot.branch] += taken.item_count }
  for at, taken in @omissions[..=step] {
    invariant every done in @omissions[..at] {
      if done.spot.branch == outer {
        plans.size > 0 and plans[outer].roles.get(done.spot.index) is some(:hidden)
      }
    }

    Spot { branch, index } = taken.spot
    if branch == outer or counts[branch] > 1 { plans[branch].roles[index] = :hidden }
  }

  // Each plan is finished before the one that it goes in, which collects them from the last.
  loop {
    invariant every taken in @omissions[..=step] {
      if taken.spot.branch == outer {
        plans.size > 0 and plans[outer].roles.get(taken.spot.index) is some(:hidden)
      }
    }

    var plan = plans.pop() else panic("the outer list is the last to be finished")
    plan.inner.reverse()
    branch = plans.size
    if branch == outer { return plan }
    spot = @branches[branch].parent else panic("only the outer list has no parent")
    edit around = plans[spot.branch]
    if around.roles[spot.index] is :shown and not verdicts.is_whole(branch, step) {
      around.roles[spot.index] = :shortened
      around.inner.push(plan)
    }
  }
}
