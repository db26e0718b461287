// Reads phrases as a person would, and looks for what would mislead one.

import prose { Entry, Locale, Part, Pattern, Room, Style }
import ./support/lists { Label, ListSteps, Priority, Sketch, Spelling, Step }
import ./support/lists { entries_from, nested_list, run_of, teams_in }
import ./support/model { Language, items_in, read_count }

// Returns the numbers that a phrase about numbers names or covers, and its count.
fn read_back(text: Str) -> (List<Int>, Int) {
  var told = List<Int>(), count = 0
  for piece in text.replace(", and ", ", ").replace(" and ", ", ").split_text(", ") {
    match piece.words().list() {
      [] => {}
      [name] => told.push(number_in(name))
      [first, "through", last] => for n in number_in(first)..=number_in(last) { told.push(n) }
      [number, _] => count += read_count(number) else panic("{number} isn't a count")
      else => panic("can't read {piece}")
    }
  }

  (told, count)
}

fn number_in(word: Str) -> Int { word.to_int() else panic("{word} isn't a number") }

type Number = Int where 0 <= it <= 15
type Width = Int where 12 <= it <= 60

test "the words and what was hidden give back exactly the numbers given" (
  numbers: List<(Number, Priority)>,
  width: Width,
) {
  entries = numbers.map(((n, priority)) => prose.item("{n}", position: n, priority: priority))
  phrase = prose.fit(entries, Room { width })
  (told, count) = read_back(phrase.text)
  (hidden, _) = read_back(prose.join(phrase.hidden).text)
  expect count == hidden.size
  expect (told + hidden).sorted() == numbers.map(((n, _)) => Int(n)).sorted()
}

type Days = List<(Priority, Spelling)> where 1 <= it.size <= 6

test "writing the hidden name over a count of one never gives a phrase that fits" (days: Days) {
  entries = run_of(days) + [prose.item("Saturday", priority: 1)]
  for width in 11..70 {
    phrase = prose.fit(entries, Room { width })
    if phrase.hidden is [:item(one)] {
      expect phrase.text.replace("one other", one.text).char_count() > width
    }
  }
}

test "nothing is hidden if every name would fit in a plain list" (
  numbers: List<(Number, Priority)>,
  name: Spelling,
  priority: Priority,
  shortens_groups: Bool,
) {
  entries = numbers.map(((n, rank)) => prose.item("{n}", position: n, priority: rank))
    + [Sketch { kind: :loose, position: 0, priority, spelling: name }.entry()]
  names = entries.flat_map(entry => items_in(entry)).map(one => prose.item(one.text))
  width = prose.join(names).text.char_count()
  expect prose.fit(entries, Room { width, shortens_groups }).hidden.is_empty()
}

test "a count of one never stands for a name in groups that would fit" (
  steps: ListSteps,
  spelling: Spelling,
  labels: [Label; 2],
) {
  name = Sketch { kind: :loose, position: 0, priority: -1, spelling }.entry()
  wrapped = prose.group([prose.group([name], label: labels[0].text)], label: labels[1].text)
  entries = nested_list(steps) + [wrapped]
  whole_width = prose.join(entries).text.char_count()
  for width in max(whole_width - 40, 11)..whole_width {
    phrase = prose.fit(entries, Room { width })
    if phrase.hidden.flat_map(entry => items_in(entry)) is [one] {
      named = phrase.text.replace("one other", one.text).replace("one item", one.text)
      expect named.char_count() > width
    }
  }
}

// What a reader sees of a text's outer list.
fn outside_brackets(text: Str) -> Text {
  var outside = "", depth = 0
  for c in text.chars {
    match c {
      '(' | '[' => depth += 1
      ')' | ']' => depth -= 1
      else => if depth == 0 { outside.push_char(c) }
    }
  }

  outside
}

test "a phrase's strongest mark is only found between its parts" (steps: ListSteps) {
  labeled = Pattern.parse(each(`{0} ({1})`, `[{0}: {1}]`, `{0}: {1}`, `for {0} {1}`))
  style = Style { locale: Locale { ..prose.english(), labeled } }
  phrase = prose.join(nested_list(steps) + [prose.item("Zed")], style)
  outside = outside_brackets(phrase.text).replace(" or ", " and ")
  strongest = [";", ","].first_where(mark => outside.contains(mark)) else " and "
  expect outside.count(strongest) == phrase.parts.size - 1
}

type TeamSteps = List<Step> where it.size <= 10

test "every group in the text adds up by itself, and none has a count of one" (steps: TeamSteps) {
  entries = entries_from(steps, [:add_long_names, :enclose_team])
  teams = teams_in(entries)
  given = entries.flat_map(entry => items_in(entry)).map(one => one.text)
  for width in Language.american.widest_count()..prose.join(entries).text.size by 7 {
    phrase = prose.fit(entries, Room { width, shortens_groups: true })

    // Each open list has its label, and the number of items read in it so far.
    var open: List<(Text, Int)> = [("", 0)], named = List<Text>(), counted = 0
    for word in phrase.text.replace(")", " )").replace("(", "").replace(",", "").words() {
      if word.starts_with("Team") {
        open.push((word, 0))
      } else if word == ")" {
        (label, total) = open.pop() else panic("no list is open")
        expect teams.get(label)?.size == total
        open[open.size - 1].1 += total
      } else if given.has(word) {
        named.push(word)
        open[open.size - 1].1 += 1
      } else if read_count(word) is some(count) {
        expect count > 1 or open.size == 1
        counted += count
        open[open.size - 1].1 += count
      }
    }

    hidden = phrase.hidden.flat_map(entry => items_in(entry)).map(one => one.text)
    expect open == [("", given.size)] and counted == phrase.hidden_count
    expect (named + hidden).sorted() == given.sorted()
  }
}

fn named_priorities(one_part: Part) -> List<Int> {
  match one_part {
    :name(one) => [one.priority]
    :range(run) => run.map(one => one.priority)
    :group(sublist) => sublist.parts.flat_map(member => named_priorities(member))
  }
}

// The rank of each label that's in the text.
fn label_ranks(entry: Entry, text: Str) -> List<Int> {
  :group(inner) = entry else return []
  if not text.contains("{inner.label} (") { return [] }
  rank = items_in(entry).map(one => one.priority).max() else panic("an empty group is shown")
  [rank] + inner.entries.flat_map(member => label_ranks(member, text))
}

// With long names, and two of each priority in a list, no exception reaches across priorities.
test "nothing is hidden while a less important name or label is shown" (
  teams: Teams,
  loose: Pairs,
) {
  var entries = names_for(loose)
  for at, (pairs, takes_in_previous) in teams {
    var members = names_for(pairs)
    if takes_in_previous and at > 0 and entries.pop() is some(previous) { members.push(previous) }
    entries.push(prose.group(members, label: "Team{at}"))
  }

  for width in Language.american.widest_count()..prose.join(entries).text.size by 7 {
    phrase = prose.fit(entries, Room { width, shortens_groups: true })
    shown = phrase.parts.flat_map(one_part => named_priorities(one_part))
      + entries.flat_map(entry => label_ranks(entry, phrase.text))
    hidden = phrase.hidden.flat_map(entry => items_in(entry))
    expect hidden.all(one => shown.all(priority => priority >= one.priority))
  }
}

type Pairs = List<Priority> where it.size <= 3
type Teams = List<(Pairs, Bool)> where it.size <= 4

fn names_for(pairs: [Priority]) -> List<Entry> {
  pairs.flat_map(priority => List.filled(2, prose.item("Featherstonehaugh", priority: priority)))
}
