// Looks for what a reader would mind about items that are passed over, without the order of hiding.

import prose { Entry, Item, Phrase, Room }
import ./support/lists { Priority }
import ./support/model { Language, Wording, items_in, model_count, model_join, plain_words }

type Length = Int where 0 <= it <= 40
type Names = List<(Length, Priority)> where 2 <= it.size <= 8

// No two are the same.
fn entries_for(names: Names) -> List<Entry> {
  List.filled_by(names.size, i => prose.item("{i}{"x".repeat(names[i].0)}", priority: names[i].1))
}

fn is_too_long(one: Item, total: Int, width: Int, wording: Wording) -> Bool {
  count = model_count(total - 1, is_alone: false, language: wording.language)
  words = [plain_words(one.text), plain_words(count)]
  model_join(words, wording.conjunction, wording.language).text.char_count() > width
}

fn named_in(phrase: Phrase) -> List<Item> {
  phrase.parts.filter_map(one_part => if one_part is :name(one) { some(one) } else { none })
}

test "a long name is counted once and returned, and only crowds out what's less important" (
  names: Names,
  wording: Wording,
  shortens_groups: Bool,
) {
  entries = entries_for(names)
  given = entries.flat_map(entry => items_in(entry))
  top = given.map(one => one.priority).max() else panic("there are at least two")
  for width in Language.spanish.widest_count()..prose.join(entries, wording.style()).text
      .char_count() {
    phrase = prose.fit(entries, Room { width, shortens_groups }, wording.style())
    named = named_in(phrase)
    hidden = phrase.hidden.flat_map(entry => items_in(entry))
    expect hidden == given.filter(one => not named.has(one))
    expect phrase.hidden_count == given.size - named.size
    expect hidden.all(one => named.all(shown => shown.priority >= one.priority))

    short = given.filter(one => not is_too_long(one, given.size, width, wording))
    expect named.all(one => short.has(one))
    expect named.is_empty() == not short.any(one => one.priority == top)
  }
}

test "it makes no difference to the text where a long name stands" (
  names: Names,
  priority: Priority,
  shortens_groups: Bool,
) {
  entries = entries_for(names)
  long = prose.item("y".repeat(100), priority: priority)
  for width in Language.spanish.widest_count()..100 by 3 {
    room = Room { width, shortens_groups }
    at_the_end = prose.fit(entries + [long], room).text
    for at in 0..entries.size {
      expect prose.fit(entries[..at] + [long] + entries[at..], room).text == at_the_end
    }
  }
}
