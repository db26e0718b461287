// The terms that the claims on `join`, `join_texts` and `fit` are written in. They're never
// compiled. Those that only the helpers' claims need are in proofs/.

part of prose

// How many times an item occurs in an entry, at any depth. With none, every item is counted.
pub spec fn copies_in(entry: Entry, wanted: Item?) -> Int {
  claim 0 <= result

  match entry {
    :item(one) => Int(wanted is none or wanted == one)
    :group(inner) => inner.entries.sum(member => copies_in(member, wanted))
  }
}

pub spec fn copies(entries: [Entry], wanted: Item?) -> Int {
  entries.sum(entry => copies_in(entry, wanted))
}

// How many times a part names or covers an item, in the same way.
pub spec fn mentions_in(one_part: Part, wanted: Item?) -> Int {
  match one_part {
    :name(one) => Int(wanted is none or wanted == one)
    :range(run) => run.sum(one => Int(wanted is none or wanted == one))
    :group(sublist) => sublist.parts.sum(member => mentions_in(member, wanted))
  }
}

pub spec fn mentions(parts: [Part], wanted: Item?) -> Int {
  parts.sum(one_part => mentions_in(one_part, wanted))
}

// The total of the counts that a part's groups have, at any depth.
pub spec fn counted_in(one_part: Part) -> Int {
  claim 0 <= result

  match one_part {
    :name(_) | :range(_) => 0
    :group(sublist) => sublist.hidden_count + sublist.parts.sum(member => counted_in(member))
  }
}

pub spec fn counted(parts: [Part]) -> Int { parts.sum(one_part => counted_in(one_part)) }

// What's left of the hidden count for the end of the outer list.
pub spec fn counted_outside(phrase: Phrase) -> Int { phrase.hidden_count - counted(phrase.parts) }

// Each item is named, covered or hidden as often as it was given, and the counts are of the hidden.
pub spec fn accounts_for(phrase: Phrase, entries: [Entry]) -> Bool {
  phrase.hidden_count == copies(phrase.hidden, none)
    and counted_outside(phrase) >= 0
    and every wanted: Item? {
      mentions(phrase.parts, wanted) + copies(phrase.hidden, wanted) == copies(entries, wanted)
    }
}

// Every group that's read, at any depth, stands for one that was given in the list that it's in.
pub spec fn groups_add_up(parts: [Part], entries: [Entry]) -> Bool {
  every one_part in parts {
    one_part is not :group(_) or any entry in entries { stands_for(one_part, entry) }
  }
}

// The part has the group's conjunction, and its label unless that's blank. It only mentions that
// group's items, and its counts make up the rest of them.
spec fn stands_for(one_part: Part, entry: Entry) -> Bool {
  :group(sublist) = one_part else return false
  :group(given) = entry else return false
  (if is_blank(given.label) { sublist.label == "" } else { sublist.label == given.label })
    and sublist.conjunction == given.conjunction
    and (every wanted: Item? { mentions_in(one_part, wanted) <= copies_in(entry, wanted) })
    and mentions_in(one_part, none) + counted_in(one_part) == copies_in(entry, none)
    and every member in sublist.parts {
      member is not :group(_) or any inner in given.entries { stands_for(member, inner) }
    }
}

// An item, at any depth, is blank.
pub spec fn has_a_blank(entries: [Entry]) -> Bool {
  any entry in entries { holds_a_blank(entry) }
}

spec fn holds_a_blank(entry: Entry) -> Bool {
  match entry {
    :item(one) => is_blank(one.text)
    :group(inner) => any member in inner.entries { holds_a_blank(member) }
  }
}

// Each character is white space or takes no columns, so a reader would see nothing.
spec fn is_blank(text: Str) -> Bool {
  every c in text.char_list() { c.is_space() or unicode.char_width(c) == 0 }
}

// Every range, at any depth, has an item of its sequence for each position from its first to its
// last.
pub spec fn has_no_gaps(parts: [Part]) -> Bool {
  every one_part in parts { is_gapless(one_part) }
}

spec fn is_gapless(one_part: Part) -> Bool {
  match one_part {
    :name(_) => true
    :range(run) => every offset, one in run { is_after(run[0], one, offset) }
    :group(sublist) => every member in sublist.parts { is_gapless(member) }
  }
}

spec fn is_after(first: Item, later: Item, steps: Int) -> Bool {
  first.position is some(from)
    and later.position is some(to)
    and to == from + steps
    and later.sequence == first.sequence
}

// Whatever its punctuation, the text has each name, each label, both ends of each range, and the
// locale's words for each count.
pub spec fn tells_all(phrase: Phrase, locale: Locale) -> Bool {
  count = counted_outside(phrase)
  (every one_part in phrase.parts { tells_part(phrase.text, one_part, locale) })
    and tells_count(phrase.text, count, phrase.parts.is_empty(), locale)
    and if phrase.parts.is_empty() and phrase.hidden_count > 0 {
      phrase.text == locale.count_alone(phrase.hidden_count)
    }
}

spec fn tells_part(text: [u8], one_part: Part, locale: Locale) -> Bool {
  match one_part {
    :name(one) => text.contains(one.text)
    :range(run) => text.contains(run[0].text) and text.contains(run[run.size - 1].text)
    :group(sublist) => text.contains(sublist.label)
      and tells_count(text, sublist.hidden_count, sublist.parts.is_empty(), locale)
      and every member in sublist.parts { tells_part(text, member, locale) }
  }
}

spec fn tells_count(text: [u8], count: Int, is_alone: Bool, locale: Locale) -> Bool {
  if not 1 <= count <= Int.max_value() { return true }
  if is_alone {
    text.contains(locale.count_alone(count))
  } else {
    text.contains(locale.count_of_others(count))
  }
}

pub spec fn is_within(phrase: Phrase, room: Room) -> Bool {
  (if room.width is some(width) { room.measure(phrase.text) <= width })
    and (if room.parts is some(most) {
      phrase.parts.size + Int(counted_outside(phrase) > 0) <= most
    })
}

pub spec fn has_room_for_count(room: Room, count: Int, locale: Locale) -> Bool {
  room.parts != 0
    and if room.width is some(width) { room.measure(locale.count_alone(count)) <= width }
}

// No hidden item has a higher priority than one that the outer list names or covers, or than the
// most important item of a group that it shows.
pub spec fn hides_least_important(phrase: Phrase) -> Bool {
  every wanted: Item {
    if copies(phrase.hidden, wanted) > 0 { parts_reach(phrase.parts, wanted.priority) }
  }
}

spec fn parts_reach(parts: [Part], priority: Int) -> Bool {
  every one_part in parts { part_reaches(one_part, priority) }
}

// A group that's shown may carry items of any priority along with its most important one.
spec fn part_reaches(one_part: Part, priority: Int) -> Bool {
  match one_part {
    :name(one) => one.priority >= priority
    :range(run) => every one in run { one.priority >= priority }
    :group(_) => any one: Item { one.priority >= priority and mentions_in(one_part, one) > 0 }
  }
}

// The priority of an item, or the highest of any in a group.
spec fn top_priority(entry: Entry) -> Int {
  match entry {
    :item(one) => one.priority
    :group(inner) => largest(inner.entries.map(member => top_priority(member)))
  }
}

spec fn largest(numbers: [Int]) -> Int {
  last = numbers.last() else return Int.min_value()
  max(largest(numbers[..numbers.size - 1]), last)
}

// An item with no position is wider than the room, with just a count of the others beside it.
spec fn is_too_long(entry: Entry, others: Int, room: Room, style: Style) -> Bool {
  :item(one) = entry else return false
  width = room.width else return false
  text = spelled([:name(one)], others, style)

  // A measure is ordinary code, so it can only be given a real text.
  one.position is none and is_utf8(text) and text.size <= 1 << 48 and room.measure(text) > width
}

spec fn is_marked(too_long: [Bool], index: Int) -> Bool { too_long.get(index) is some(true) }

// Of two entries, the less important is hidden first, or else one that's too long, or else the
// later.
spec fn is_hidden_before(entries: [Entry], too_long: [Bool], a: Int, b: Int) -> Bool {
  entries.get(a) is some(first)
    and entries.get(b) is some(second)
    and (top_priority(first) < top_priority(second)
      or (top_priority(first) == top_priority(second)
        and if is_marked(too_long, a) == is_marked(too_long, b) {
          a > b
        } else {
          is_marked(too_long, a)
        }))
}

// The number of entries that are hidden before this one.
spec fn turn(entries: [Entry], too_long: [Bool], index: Int) -> Int {
  range_list(0, entries.size).count(other => is_hidden_before(entries, too_long, other, index))
}

// Gives `role` to the first `count` entries to be hidden, and shows the rest.
spec fn roles_hiding(entries: [Entry], too_long: [Bool], count: Int, role: Role) -> [Role] {
  claim role is :shortened or not result.has(:shortened)

  range_list(0, entries.size)
    .map(i => if turn(entries, too_long, i) < count { role } else { Role.shown })
}

spec fn plan_hiding(entries: [Entry], too_long: [Bool], count: Int, role: Role) -> Plan {
  Plan { roles: roles_hiding(entries, too_long, count, role) }
}

// The phrase that hides the first `count` entries in turn.
spec fn phrase_hiding(given: Fitting, count: Int) -> Phrase {
  compose(given.entries, plan_hiding(given.entries, given.too_long, count, :hidden), given.style)
}

spec fn fits_hiding(given: Fitting, count: Int) -> Bool {
  is_within(phrase_hiding(given, count), given.room)
}

// What's hidden is the first few entries in turn, and the last of them had to go too.
spec fn hides_no_more_than_needed(phrase: Phrase, given: Fitting) -> Bool {
  count = phrase.hidden.size
  if count > 0 {
    phrase == phrase_hiding(given, count) and not fits_hiding(given, count - 1)
  }
}

// The same roles, except that no item of the outer list is left in a range.
spec fn roles_in_full(entries: [Entry], roles: [Role]) -> [Role] {
  range_list(0, entries.size).map(i => {
    role = roles.get(i) else Role.shown
    if role is :shown and entries.get(i) is some(:item(_)) { Role.apart } else { role }
  })
}

spec fn plan_fits(given: Fitting, plan: Plan) -> Bool {
  plan.roles.size == given.entries.size
    and is_within(compose(given.entries, plan, given.style), given.room)
}

// The phrase for this plan fits, either as it is or with every run of the outer list in full.
spec fn fits_with_ranges_or_full_runs(given: Fitting, plan: Plan) -> Bool {
  plan.roles.size == given.entries.size
    and (plan_fits(given, plan)
      or plan_fits(given, Plan { ..plan, roles: roles_in_full(given.entries, plan.roles) }))
}

// If just one item is hidden, the whole phrase wouldn't fit. Nor would the one that has that item
// by its name alone, either beside the outer list's ranges or with all of its runs in full. This
// says nothing about a mixture of ranges and full runs, which isn't tried.
spec fn names_a_lone_item_if_it_fits(phrase: Phrase, given: Fitting) -> Bool {
  if phrase.hidden_count != 1 { return true }
  plan = plan_hiding(given.entries, given.too_long, 1, :apart)
  not fits_hiding(given, 0)
    and not fits_with_ranges_or_full_runs(given, plan)
    and names_instead(compose(given.entries, plan, given.style), phrase.hidden)
}

// The entry that goes first when none is too long is a lone item, and naming it makes the phrase
// fit, beside ranges or runs in full.
spec fn fits_naming_first_to_go(given: Fitting) -> Bool {
  entries = given.entries
  unmarked = entries.map(_ => false)
  (any i in 0..entries.size {
    turn(entries, unmarked, i) == 0 and copies_in(entries[i], none) == 1
  }) and fits_with_ranges_or_full_runs(given, plan_hiding(entries, unmarked, 1, :apart))
}

// If the outer count is one, that item wouldn't fit as usual or by its name alone, beside ranges or
// runs in full, with the same plans for the groups.
spec fn shows_a_lone_item_if_it_fits(phrase: Phrase, given: Fitting) -> Bool {
  counted_outside(phrase) != 1 or any plan: Plan {
    plan.roles.size == given.entries.size
      and phrase == compose(given.entries, plan, given.style)
      and not plan_fits(given, Plan { ..plan, roles: roles_unhiding(plan, :shown) })
      and not fits_with_ranges_or_full_runs(given, Plan {
        ..plan,
        roles: roles_unhiding(plan, :apart),
      })
  }
}

// A plan's roles, once the outer entries that it hides have another.
spec fn roles_unhiding(plan: Plan, instead: Role) -> [Role] {
  plan.roles.map(role => if role is :hidden { instead } else { role })
}

// The phrase hides nothing, and has each of these entries' items by name.
spec fn names_instead(named: Phrase, hidden: [Entry]) -> Bool {
  named.hidden.is_empty() and every entry in hidden { is_named(entry, named.parts) }
}

// Each item of the entry, however deep in groups, is a part by itself.
spec fn is_named(entry: Entry, parts: [Part]) -> Bool {
  every one: Item {
    if copies_in(entry, one) > 0 { parts.has(:name(one)) }
  }
}
