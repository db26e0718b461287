// Reads phrases whose labels don't close, by the one rule that a reader is given: a label reaches
// to the next semicolon outside brackets, or else to the end of its own brackets or of the phrase.

import prose { Entry, Locale, Pattern, Room, Style }
import ./support/lists { Priority }
import ./support/model { Language, items_in, read_count }

type Few = Int where 1 <= it <= 3

// A step adds a few names, or makes a group of the last few entries.
type Step = add(Few, Priority) | add_with_comma(Priority) | label(Few) | enclose(Few)
type Steps = List<Step> where it.size <= 10

// Every name and label is a different word. `teams` gets the names under each label.
fn entries_from(steps: [Step], edit teams: Map<Text, List<Text>>) -> List<Entry> {
  var entries = List<Entry>()
  for at, step in steps {
    match step {
      :add(count, priority) => for n in 0..count {
        entries.push(prose.item("Person{at}-{n}", priority: priority))
      }
      :add_with_comma(priority) => entries.push(prose.item("Person{at}, Jr", priority: priority))
      :label(count) => {
        members = entries.split_off(max(entries.size - count, 0))
        teams["Team{at}:"] =
          members.flat_map(member => items_in(member)).map(one => one.text.trim_suffix(", Jr"))
        entries.push(prose.group(members, label: "Team{at}"))
      }
      :enclose(count) => {
        members = entries.split_off(max(entries.size - count, 0))
        entries.push(prose.group(members))
      }
    }
  }

  entries
}

// What's read under a label, which stands inside `depth` brackets.
data Reading { label: Text, depth: Int, names: List<Text> = [], counted: Int = 0 }

fn read_labels(text: Str) -> List<Reading> {
  var open = List<Reading>(), closed = List<Reading>(), depth = 0
  spaced = text.replace("(", "( ").replace(")", " )").replace(";", " ;").replace(",", "")
  for word in spaced.words() {
    if word == "(" {
      depth += 1
    } else if word == ";" or word == ")" {
      closed.append(open.split_off(open.count(reading => reading.depth < depth)))
      if word == ")" { depth -= 1 }
    } else if word.starts_with("Team") {
      open.push(Reading { label: word, depth })
    } else if word.starts_with("Person") {
      for edit reading in open { reading.names.push(word) }
    } else if read_count(word) is some(count) {
      for edit reading in open { reading.counted += count }
    }
  }

  closed + open
}

test "the text alone says which items are under which label" (steps: Steps, shortens_groups: Bool) {
  var teams = Map<Text, List<Text>>()
  entries = entries_from(steps, edit teams)
  style = Style { locale: Locale { ..prose.english(), labeled: Pattern.parse(`{0}: {1}`) } }
  widest_count = Language.american.widest_count()
  for width in widest_count..prose.join(entries, style).text.size + widest_count by 5 {
    for reading in read_labels(prose.fit(entries, Room { width, shortens_groups }, style).text) {
      given = teams.get(reading.label) else panic("there's no {reading.label}")
      expect reading.names.all(name => given.has(name))
      expect reading.names.size + reading.counted == given.size
    }
  }
}
