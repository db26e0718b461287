// Extends the model to groups that are shortened. It writes out every phrase that the rules give.

import prose { Conjunction, Entry, Room }
import ./model { Outcome, Wording, Words }
import ./model { in_order, items_in, model_count, model_entry, model_join, model_parts }

// The indexes that lead to an entry, so that a later path is later in the phrase.
type Path = List<Int>

data Thing { path: Path, rank: Int, is_member: Bool }

fn Thing.list(self) -> Path { @path[..@path.size - 1] }

fn things_in(entries: [Entry], list: [Int]) -> List<Thing> {
  var things = List<Thing>()
  for i, entry in in_order(entries) {
    path = list + [Int(i)]
    rank = items_in(entry).map(one => one.priority).max() else panic("empty")
    if entry is :group(inner) and model.has_label(inner) {
      things.push(Thing { path, rank, is_member: false })
      things.append(things_in(inner.entries, path))
    } else {
      things.push(Thing { path, rank, is_member: not list.is_empty() })
    }
  }

  things
}

fn next_to_go(left: [Thing], too_long: [Int]) -> Thing? {
  lowest = try left.map(thing => thing.rank).min()
  due = left.filter(thing => thing.rank == lowest)
  passed = due.filter(thing => thing.path is [index] and too_long.has(index))
  if not passed.is_empty() { return passed.max_by(thing => thing.path) }
  if not due.any(thing => thing.is_member) {
    return due.max_by(thing => (thing.path.size, thing.path))
  }

  due.filter(thing => thing.is_member).max_by(member => {
    (left.count(other => other.is_member and other.list() == member.list()), member.path)
  })
}

fn in_hiding_order(entries: [Entry], too_long: [Int]) -> List<Thing> {
  var left = things_in(entries, []), order = List<Thing>()
  while next_to_go(left, too_long) is some(next) {
    left.retain(thing => thing != next)
    order.push(next)
  }

  order
}

data Told { words: Words, part_count: Int, hidden: List<Entry> }

// The entries at `counted` are behind the list's count, and those at `apart` are just named.
fn tell_list(
  ordered: [Entry],
  list: [Int],
  counted: [Int],
  apart: [Int],
  conjunction: Conjunction,
  gone: [Thing],
  wording: Wording,
) -> Told {
  // A labeled group is stood in for by an item, whose words are then replaced with the group's.
  var stand_ins = copy ordered, groups = Map<Text, Words>(), hidden = List<Entry>()
  for i, entry in ordered {
    if counted.has(i) {
      hidden.push(entry)
    } else if apart.has(i) {
      stand_ins[i] = :item(items_in(entry)[0])
    } else if entry is :group(inner) and model.has_label(inner) {
      told = tell_group(inner, list + [Int(i)], gone, wording)
      stand_ins[i] = prose.item("#{i}")
      groups["#{i}"] = told.words
      hidden.extend(told.hidden)
    }
  }

  var parts =
    model_parts(stand_ins, counted, apart, wording).map(words => groups.get(words.text) else words)
  count = counted.sum(i => items_in(ordered[i]).size)
  if count > 0 {
    parts.push(Words {
      text: model_count(count, parts.is_empty(), wording.language),
      mark: :no_mark,
    })
  }

  Told { words: model_join(parts, conjunction, wording.language), part_count: parts.size, hidden }
}

fn gone_from(list: [Int], gone: [Thing]) -> List<Int> {
  gone.filter(thing => thing.list() == list).map(thing => thing.path[list.size])
}

fn is_one_item(ordered: [Entry], indexes: [Int]) -> Bool {
  indexes.sum(i => items_in(ordered[i]).size) == 1
}

fn tell_group(group: prose.Group, path: [Int], gone: [Thing], wording: Wording) -> Told {
  ordered = in_order(group.entries)
  var counted = gone_from(path, gone)
  if is_one_item(ordered, counted) { counted.clear() }

  told = tell_list(ordered, path, counted, [], group.conjunction, gone, wording)
  full = model_entry(:group(group), wording)
  words = model.model_labeled(group.label, told.words, wording)
  if words.text.char_count() >= full.text.char_count() {
    return Told { words: full, part_count: 1, hidden: [] }
  }

  hidden = prose.group(told.hidden, group.conjunction, group.label)
  Told { words, part_count: 1, hidden: [hidden] }
}

// The phrases that may be shown once these things are gone, from the one that's preferred.
fn outcomes(entries: [Entry], gone: [Thing], wording: Wording) -> List<Outcome> {
  ordered = in_order(entries)
  counted = gone_from([], gone)
  var ways = List<(List<Int>, List<Int>)>()
  if is_one_item(ordered, counted) {
    outer_items = List.filled_by(ordered.size, i => Int(i)).filter(i => ordered[i] is :item(_))
    ways = [([], []), ([], counted), ([], counted + outer_items)]
  }

  ways.push((counted, []))
  ways.map(((behind_count, apart)) => {
    told = tell_list(ordered, [], behind_count, apart, wording.conjunction, gone, wording)
    Outcome { text: told.words.text, part_count: told.part_count, hidden: told.hidden }
  })
}

// For each place to stop, the phrases with the most members back come first, and its own come last.
pub data Stop { own: List<Outcome>, with_members_back: List<Outcome> }

// The phrases that hide nothing, though the outer entry that usually goes first is gone.
fn hiding_nothing(entries: [Entry], wording: Wording) -> List<Outcome> {
  first = in_hiding_order(entries, []).filter(thing => thing.list().is_empty()).first_items(1)
  outcomes(entries, first, wording).filter(outcome => outcome.hidden.is_empty())
}

pub fn stops(entries: [Entry], too_long: [Int], wording: Wording) -> List<Stop> {
  order = in_hiding_order(entries, too_long)
  List.filled_by(order.size + 1, taken => {
    var gone = copy order[..taken]
    var own = outcomes(entries, gone, wording)
    if taken == 0 and not too_long.is_empty() { own += hiding_nothing(entries, wording) }

    var with_members_back = List<Outcome>()
    for thing in reverse order[..taken] {
      is_group_shown = not gone.any(label => label.path == thing.list())
      if thing.is_member and thing.rank == order[taken - 1].rank and is_group_shown {
        gone.retain(other => other != thing)
        with_members_back = outcomes(entries, gone, wording) + with_members_back
      }
    }

    Stop { own, with_members_back }
  })
}

pub fn fits(outcome: Outcome, room: Room) -> Bool {
  room.measure(outcome.text) <= (room.width else 9_999)
    and outcome.part_count <= (room.parts else 999)
}

pub fn model_fit(all_stops: [Stop], room: Room) -> Outcome? {
  stop = try all_stops.first_where(one => one.own.any(outcome => fits(outcome, room)))
  (stop.with_members_back + stop.own).first_where(outcome => fits(outcome, room))
}

pub fn every_outcome(all_stops: [Stop]) -> List<Outcome> {
  all_stops.flat_map(stop => stop.own + stop.with_members_back)
}
