// Joins items into phrases such as "Monday through Thursday and Saturday".

pub module

part entries, patterns, locales, outline, writing, rules, spelling
part searching, hiding, shortening, branches, passing, lone_item
part estimating, extents, rows, surveying
part proofs/outlining, proofs/ranking, proofs/fitting, proofs/telling

import unicode

pub type RangeSize = Int where it >= 2

// How a list is worded.
pub data Style {
  locale: Locale = english(),
  conjunction: Conjunction = :all_of,

  // A run of fewer items than this is named in full.
  shortest_range: RangeSize = 3,
}

// The space that a phrase has to fit in. A limit that's none doesn't apply.
pub data Room {
  width: Size? = none,

  // The most parts that the outer list may have. A name, a range, a group and the count are one
  // each.
  parts: Size? = none,

  // The width of a text, which is in terminal columns unless this is replaced. The fullest phrase
  // is found if the measure adds up over the names, the labels and the locale's words, or never
  // falls as a text gains columns. With any other, a phrase still fits, and wouldn't with one more
  // entry, but one that shows several more may be missed.
  measure: fn(Str) -> Int = unicode.display_width,

  // Lets a labeled group hide members behind a count of its own, as in "Design (Ann and six
  // others)". Otherwise a group is shown or hidden whole.
  shortens_groups: Bool = false,
}

// A list in words.
pub data Phrase {
  text: Text,

  // What the text mentions before any count, in the same order.
  parts: List<Part>,

  // What's behind the counts, which can be joined in its turn, and the number of items in it. A
  // shortened group is here with only what it hid.
  hidden: List<Entry>,
  hidden_count: Int,
}

// The number in the count at the end of the outer list, which leaves out the groups' own counts.
pub fn Phrase.outer_count(self) -> Int {
  claim result == counted_outside(self)

  @hidden_count - counted_in_groups(@parts)
}

// A blank item can't be seen in a phrase, which would then seem to have lost one. The index is that
// of the entry that is or holds the item.
pub data BlankItem { entry_index: Int }

BlankItem is Shown {
  fn text(self) -> Text { "entry {@entry_index} has an item with no text" }
}

// No phrase fits, not even the count by itself.
pub data NoRoom {}

NoRoom is Shown {
  fn text(self) -> Text { "there isn't room for the list, even as a count" }
}

// Joins all of the entries into one phrase.
pub fn join(entries: [Entry], style: Style = Style {}) -> Phrase fails BlankItem {
  claim if succeeds { accounts_for(result, entries) and result.hidden.is_empty() }
  claim if succeeds { groups_add_up(result.parts, entries) }
  claim if succeeds {
    has_no_gaps(result.parts) and result.text == spelled(result.parts, 0, style)
  }

  claim if succeeds { tells_all(result, style.locale) }
  claim fails == has_a_blank(entries)

  refuse_blank_items(entries)
  ordered = arranged(entries)
  compose(ordered, all_shown(ordered), style)
}

// The same for plain texts, when only the words are wanted.
pub fn join_texts(texts: [Str], style: Style = Style {}) -> Text fails BlankItem {
  claim fails == texts.any(text => is_blank(text))
  claim if succeeds {
    every text in texts { result.contains(text) }
  }

  phrase = join(items(texts), style)
  prove every i, text in texts { phrase.text.contains(text) } by {
    prove items(texts)[i] == :item(Item { text })
    loose_item_is_told(phrase.text, phrase.parts, Item { text }, style.locale)
  }

  phrase.text
}

// Joins the entries, and hides as few of the least important as it takes to fit the room. An item
// that's too long to show beside a count goes before others of its priority.
pub fn fit(entries: [Entry], room: Room, style: Style = Style {}) -> Phrase
    fails BlankItem | NoRoom {
  claim if succeeds { accounts_for(result, entries) and has_no_gaps(result.parts) }
  claim if succeeds { groups_add_up(result.parts, entries) }
  claim if succeeds { is_within(result, room) }
  claim if succeeds {
    result.text == spelled(result.parts, counted_outside(result), style)
  }

  claim if succeeds { tells_all(result, style.locale) }

  spec marks = too_long_among(arranged(entries), room, style)
  spec given = Fitting { entries: arranged(entries), too_long: marks, room, style }

  // Unless it's asked for, no group has a count of its own.
  claim if succeeds and not room.shortens_groups {
    counted(result.parts) == 0 and hides_least_important(result)
  }

  // One more entry wouldn't fit, whatever the measure.
  claim if succeeds and not room.shortens_groups { hides_no_more_than_needed(result, given) }

  claim if succeeds and not room.shortens_groups { names_a_lone_item_if_it_fits(result, given) }

  claim if succeeds and room.shortens_groups { shows_a_lone_item_if_it_fits(result, given) }

  claim (fails BlankItem) == has_a_blank(entries)
  claim if fails NoRoom and count_items(entries) > 0 {
    not has_room_for_count(room, count_items(entries), style.locale)
  }

  // Nothing is hidden, and the call doesn't fail, when the whole phrase fits.
  claim if not has_a_blank(entries) and is_within(join(entries, style), room) {
    succeeds and result == join(entries, style)
  }

  // Nor is an item passed over when naming a lone item is enough.
  claim if not has_a_blank(entries) and marks.has(true) and fits_naming_first_to_go(given) {
    succeeds and result.hidden.is_empty()
  }

  refuse_blank_items(entries)
  ordered = arranged(entries)
  whole = compose(ordered, all_shown(ordered), style)
  if room.holds(whole) { return whole }

  too_long = too_long_among(ordered, room, style)
  fitting = Fitting { entries: ordered, too_long, room, style }

  // Passing over an item mustn't cost a phrase that hides nothing.
  if too_long.has(true) and fitting.naming_first_to_go() is some(named) { return named }

  if room.shortens_groups { return fitting.with_groups_shortened() else fail NoRoom {} }

  fitting.least_shortened() else fail NoRoom {}
}

// What `fit` works from once the whole phrase has turned out to be too long. The entries have been
// arranged, and `too_long` says of each whether it's an item to pass over.
data Fitting { entries: [Entry], too_long: [Bool], room: read Room, style: read Style }

// Whether a phrase is within both of the room's limits.
pub fn Room.holds(self, phrase: Phrase) -> Bool {
  claim result == is_within(phrase, self)

  if @parts is some(most) and phrase.parts.size + Int(phrase.outer_count() > 0) > most {
    return false
  }

  width = @width else return true
  @measure(phrase.text) <= width
}

fn refuse_blank_items(entries: [Entry]) fails BlankItem {
  claim fails == has_a_blank(entries)

  if entries.find_where(entry => entry.has_blank_item()) is some(entry_index) {
    fail BlankItem { entry_index }
  }
}

// Makes the phrase in which each of the arranged entries has the role that the plan gives it.
fn compose(entries: [Entry], plan: Plan, style: Style) -> Phrase {
  require plan.roles.size == entries.size
  spec roles = plan.roles
  claim accounts_for(result, entries) and has_no_gaps(result.parts)
  claim groups_add_up(result.parts, entries)
  claim result.text == spelled(result.parts, counted_outside(result), style)
  claim if not roles.has(:shortened) {
    counted(result.parts) == 0
      and follows_roles(result.parts, result.hidden, entries, roles)
      and result.hidden.size == roles.count(role => role is :hidden)
  }

  claim if not roles.has(:hidden) { counted_outside(result) == 0 }
  claim if roles.all(role => role is :hidden) { result.parts.is_empty() }
  claim tells_all(result, style.locale)
  claim every priority: Int {
    if divides_at(entries, roles, priority) { is_divided_at(result.parts, result.hidden, priority) }
  }

  Outline { parts, hidden, own_count } = outline(entries, plan, style.shortest_range)
  hidden_count = own_count + counted_in_groups(parts)
  phrase = Phrase { text: write_phrase(parts, own_count, style), parts, hidden, hidden_count }

  // The count that's written at the end is what the groups' counts leave of the total.
  prove phrase.text == spelled(phrase.parts, counted_outside(phrase), style)
  proof spelling_tells_all(phrase, style)
  phrase
}
