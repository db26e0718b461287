// Reads phrases with shortened groups as a person would, and looks for what would mislead one.

import prose { Entry, Part, Room }
import ./model { Priority, items_in }

type Few = Int where 1 <= it <= 4

// A step adds a few names, or puts a label on the last few entries.
type Step = add(Few, Priority) | enclose(Few)
type Steps = List<Step> where it.size <= 10

// Every name and label is a different word, and a name is longer than any count. `sizes` gets the
// number of items under each label.
fn entries_from(steps: [Step], edit sizes: Map<Text, Int>) -> List<Entry> {
  var entries = List<Entry>()
  for at, step in steps {
    match step {
      :add(count, priority) => for n in 0..count {
        entries.push(prose.item("Featherstonehaugh-{at}-{n}", priority: priority))
      }
      :enclose(count) => {
        members = entries.split_off(max(entries.size - count, 0))
        sizes["Team{at}"] = members.flat_map(member => items_in(member)).size
        entries.push(prose.group(members, label: "Team{at}"))
      }
    }
  }

  entries
}

const widest_count = "three items".size
const number_words = ["one", "two", "three", "four", "five", "six", "seven", "eight", "nine"]

test "every group in the text adds up by itself, and none has a count of one" (steps: Steps) {
  var sizes = Map<Text, Int>()
  entries = entries_from(steps, edit sizes)
  given = entries.flat_map(entry => items_in(entry)).map(one => one.text)
  for width in widest_count..prose.join(entries).text.size by 7 {
    phrase = prose.fit(entries, Room { width, shortens_groups: true })

    // Each open list has its label, and the number of items read in it so far.
    var open: List<(Text, Int)> = [("", 0)], named = List<Text>(), counted = 0
    for word in phrase.text.replace(")", " )").replace("(", "").replace(",", "").words() {
      number = number_words.find(word).map(at => at + 1) else word.to_int()
      if word.starts_with("Team") {
        open.push((word, 0))
      } else if word == ")" {
        (label, total) = open.pop() else panic("no list is open")
        expect sizes.get(label) == total
        open[open.size - 1].1 += total
      } else if given.has(word) {
        named.push(word)
        open[open.size - 1].1 += 1
      } else if number is some(count) {
        expect count > 1 or open.size == 1
        counted += count
        open[open.size - 1].1 += count
      }
    }

    hidden = phrase.hidden.flat_map(entry => items_in(entry)).map(one => one.text)
    expect open == [("", given.size)] and counted == phrase.hidden_count
    expect (named + hidden).sorted() == given.sorted()
  }
}

fn named_priorities(one_part: Part) -> List<Int> {
  match one_part {
    :name(one) => [one.priority]
    :range(run) => run.map(one => one.priority)
    :group(sublist) => sublist.parts.flat_map(member => named_priorities(member))
  }
}

// The rank of each label that's in the text.
fn label_ranks(entry: Entry, text: Str) -> List<Int> {
  :group(inner) = entry else return []
  if not text.contains("{inner.label} (") { return [] }
  rank = items_in(entry).map(one => one.priority).max() else panic("an empty group is shown")
  [rank] + inner.entries.flat_map(member => label_ranks(member, text))
}

// With long names, and two of each priority in a list, no exception reaches across priorities.
test "nothing is hidden while a less important name or label is shown" (
  teams: Teams,
  loose: Pairs,
) {
  var entries = names_for(loose)
  for at, (pairs, takes_in_previous) in teams {
    var members = names_for(pairs)
    if takes_in_previous and at > 0 and entries.pop() is some(previous) { members.push(previous) }
    entries.push(prose.group(members, label: "Team{at}"))
  }

  for width in widest_count..prose.join(entries).text.size by 7 {
    phrase = prose.fit(entries, Room { width, shortens_groups: true })
    shown = phrase.parts.flat_map(one_part => named_priorities(one_part))
      + entries.flat_map(entry => label_ranks(entry, phrase.text))
    hidden = phrase.hidden.flat_map(entry => items_in(entry))
    expect hidden.all(one => shown.all(priority => priority >= one.priority))
  }
}

type Pairs = List<Priority> where it.size <= 3
type Teams = List<(Pairs, Bool)> where it.size <= 4

fn names_for(pairs: [Priority]) -> List<Entry> {
  pairs.flat_map(priority => List.filled(2, prose.item("Featherstonehaugh", priority: priority)))
}
