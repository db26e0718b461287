// Decides what a phrase mentions and in what order, whatever its language.

part of prose

// One thing that a phrase mentions. A range holds every item that it covers.
pub type Part = name(Item) | range(Run) | group(Sublist)

pub type Run = List<Item> where it.size >= 2

// A group as it appears in a phrase.
pub data Sublist {
  parts: List<Part>,
  conjunction: Conjunction,

  // It's empty if the group's label is blank.
  label: Text,

  // The number in the group's own count. The groups inside it have theirs.
  hidden_count: GroupCount = 0,
}

// A group names a lone item, and doesn't count it.
pub type GroupCount = Int where it >= 0 and it != 1

// The total of the groups' counts, at any depth.
fn counted_in_groups(parts: [Part]) -> Int {
  claim result == counted(parts)

  parts.sum(one_part => one_part.counted_items())
}

fn Part.counted_items(self) -> Int {
  claim result == counted_in(self)

  :group(sublist) = self else return 0
  sublist.hidden_count + sublist.parts.sum(member => member.counted_items())
}

// What becomes of an entry. One that's kept apart is just named, outside any range or group.
type Role = shown | apart | hidden | shortened

// The roles of a list's arranged entries, and in order, a plan for each group that's shortened. A
// role doesn't hold its plan, because that makes every long list slower.
data Plan { roles: List<Role>, inner: List<Plan> = [] }

fn all_shown(entries: [Entry]) -> Plan { Plan { roles: List.filled(entries.size, Role.shown) } }

// Puts entries in the order that they're mentioned in. Each sequence is gathered where its first
// item stood, and sorted by position. Groups that have no items are left out.
fn arranged(entries: [Entry]) -> List<Entry> {
  claim every wanted: Item? { copies(result, wanted) == copies(entries, wanted) }
  claim has_no_empty_group(result) and every entry in result { entries.has(entry) }

  var first_places = Map<Str, Int>(), keyed = List<((Int, Int), Entry)>()
  keyed.reserve(entries.size)
  for index, entry in entries {
    // A group that's left out can't have held an item.
    proof no_copies_if_empty(entry)
    if entry is :item(one) and one.position is some(position) {
      keyed.push(((first_places.get_or_insert(one.sequence, index), position), entry))
    } else if entry.item_count() > 0 {
      keyed.push(((index, 0), entry))
    }
  }

  keyed.sort_by(pair => pair.0)

  // A `map` would copy each entry again, with all that's inside it.
  var ordered = List<Entry>()
  ordered.reserve(keyed.size)
  spec sorted = keyed.map(pair => pair.1)
  prove every wanted: Item? { copies(sorted, wanted) == copies(entries, wanted) }
  for (_, entry) in take keyed { ordered.push(entry) }
  ordered
}

// Whether `next` comes directly after `previous` in a sequence.
fn is_successor(previous: Entry, next: Entry) -> Bool {
  (:item(a), :item(b)) = (previous, next) else return false
  (some(from), some(to)) = (a.position, b.position) else return false
  from < to and from == to - 1 and a.sequence == b.sequence
}

// The list's own count leaves out what its shortened groups hide.
data Outline { parts: List<Part>, hidden: List<Entry>, own_count: Int }

// Divides entries that have been arranged into what's mentioned and what's hidden.
fn outline(entries: [Entry], plan: Plan, shortest_range: RangeSize) -> Outline {
  require plan.roles.size == entries.size
  claim every wanted: Item? {
    mentions(result.parts, wanted) + copies(result.hidden, wanted) == copies(entries, wanted)
  }

  claim has_no_gaps(result.parts) and groups_add_up(result.parts, entries)
  claim every priority: Int {
    if divides_at(entries, plan.roles, priority) {
      is_divided_at(result.parts, result.hidden, priority)
    }
  }

  claim result.own_count >= 0
    and result.own_count + counted(result.parts) == copies(result.hidden, none)
  claim if not plan.roles.has(:hidden) { result.own_count == 0 }
  claim if plan.roles.all(role => role is :hidden) { result.parts.is_empty() }
  claim if not plan.roles.has(:shortened) {
    counted(result.parts) == 0
      and follows_roles(result.parts, result.hidden, entries, plan.roles)
      and result.hidden.size == plan.roles.count(role => role is :hidden)
  }

  claim if not plan.roles.has(:shortened) and not plan.roles.has(:hidden) {
    result.hidden.is_empty()
  }

  Plan { roles, inner } = plan
  var parts = List<Part>(), hidden = List<Entry>(), own_count = 0, plans_used = 0, start = 0
  hidden.reserve(roles.count(role => role is :hidden))
  while start < entries.size {
    // Each pass moves the next entries into one of the two lists, so no item is lost or repeated.
    invariant every wanted: Item? {
      mentions(parts, wanted) + copies(hidden, wanted) == copies(entries[..start], wanted)
    }

    invariant groups_add_up(parts, entries)
    invariant own_count >= 0 and own_count + counted(parts) == copies(hidden, none)
    invariant if not roles.has(:shortened) { counted(parts) == 0 }
    invariant if not roles.has(:shortened) {
      hidden.size == roles[..start].count(role => role is :hidden)
    }

    invariant if not roles.has(:shortened) {
      every entry in hidden {
        any i in 0..entries.size { roles[i] is :hidden and entries[i] == entry }
      }
    }

    if roles[start] is :hidden {
      hidden.push(entries[start])
      own_count += entries[start].item_count()
      start += 1
    } else if roles[start] is :shortened {
      (shown, rest) = split_group(entries[start], inner[plans_used], shortest_range)
      parts.push(shown)
      hidden.push(rest)
      plans_used += 1
      start += 1
    } else if roles[start] is :apart {
      parts.append(bare_names(entries[start]))
      start += 1
    } else {
      end = run_end(entries, roles, start)
      parts.append(parts_for_run(entries[start..end], shortest_range))
      start = end
    }
  }

  Outline { parts, hidden, own_count }
}

// Divides a group into the part that's shown, and a group of what it hides.
fn split_group(entry: Entry, plan: Plan, shortest_range: RangeSize) -> (Part, Entry) {
  claim every wanted: Item? {
    mentions_in(result.0, wanted) + copies_in(result.1, wanted) == copies_in(entry, wanted)
  }

  claim is_gapless(result.0) and counted_in(result.0) == copies_in(result.1, none)
  claim stands_for(result.0, entry)

  :group(Group { entries, conjunction, label }) = entry else panic("only groups are shortened")
  Outline { parts, hidden, own_count } = outline(arranged(entries), plan, shortest_range)
  (
    :group(Sublist { parts, conjunction, label: shown_label(label), hidden_count: own_count }),
    :group(Group { entries: hidden, conjunction, label }),
  )
}

// Names an entry's items, without any labels.
fn bare_names(entry: Entry) -> List<Part> {
  claim every wanted: Item? { mentions(result, wanted) == copies_in(entry, wanted) }
  claim every one_part in result { one_part is :name(_) }
  claim is_named(entry, result) and counted(result) == 0

  match entry {
    :item(one) => [:name(one)]
    :group(inner) => inner.entries.flat_map(member => bare_names(member))
  }
}

fn parts_for_run(run: [Entry], shortest_range: RangeSize) -> List<Part> {
  proved require is_run(run)
  claim every wanted: Item? { mentions(result, wanted) == copies(run, wanted) }
  claim has_no_gaps(result) and counted(result) == 0 and groups_add_up(result, run)
  claim every priority: Int {
    if (every entry in run { entry_reaches(entry, priority) }) { parts_reach(result, priority) }
  }

  if run.size >= shortest_range { return [:range(run.map(entry => entry.as_item()))] }

  // allow(may-not-terminate): each level of the recursion is a group inside the one before.
  run.map(entry => part_for(entry, shortest_range))
}

// Returns the end of the run that begins at `start`. An entry that can't be in a range is a run of
// one.
fn run_end(entries: [Entry], roles: [Role], start: Size) -> Size {
  require start < entries.size, roles.size == entries.size
  claim start < result <= entries.size and is_run(entries[start..result])
  claim every i in start + 1..result { roles[i] is :shown }

  var end = start + 1
  while end < entries.size
      and roles[end] is :shown
      and is_successor(entries[end - 1], entries[end]) {
    end += 1
  }

  end
}

fn Entry.as_item(self) -> Item {
  :item(one) = self else panic("only items are in runs")
  one
}

fn part_for(entry: Entry, shortest_range: RangeSize) -> Part {
  claim every wanted: Item? { mentions_in(result, wanted) == copies_in(entry, wanted) }
  claim is_gapless(result) and counted_in(result) == 0
  claim result is not :group(_) or stands_for(result, entry)
  claim every priority: Int {
    part_reaches(result, priority) == entry_reaches(entry, priority)
  }

  match entry {
    :item(one) => :name(one)
    :group(inner) => {
      members = arranged(inner.entries)
      parts = outline(members, all_shown(members), shortest_range).parts
      :group(Sublist { parts, conjunction: inner.conjunction, label: shown_label(inner.label) })
    }
  }
}
