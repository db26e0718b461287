// Reads phrases whose labels don't close, by the one rule that a reader is given: a label reaches
// to the next semicolon outside brackets, or else to the end of its own brackets or of the phrase.

import prose { Locale, Pattern, Room, Style }
import ./support/lists { Step, entries_from, teams_in }
import ./support/model { Language, read_count }

// What's read under a label, which stands inside `depth` brackets.
data Reading { label: Text, depth: Int, names: List<Text> = [], counted: Int = 0 }

fn read_labels(text: Str) -> List<Reading> {
  var open = List<Reading>(), closed = List<Reading>(), depth = 0
  spaced = text.replace("(", "( ").replace(")", " )").replace(";", " ;").replace(",", "")
  for word in spaced.words() {
    if word == "(" {
      depth += 1
    } else if word == ";" or word == ")" {
      closed.append(open.split_off(open.count(reading => reading.depth < depth)))
      if word == ")" { depth -= 1 }
    } else if word.starts_with("Team") {
      open.push(Reading { label: word.trim_suffix(":"), depth })
    } else if word.starts_with("Person") {
      for edit reading in open { reading.names.push(word) }
    } else if read_count(word) is some(count) {
      for edit reading in open { reading.counted += count }
    }
  }

  closed + open
}

type Steps = List<Step> where it.size <= 10

test "the text alone says which items are under which label" (steps: Steps, shortens_groups: Bool) {
  entries = entries_from(steps, [:add_people, :add_junior, :enclose_team, :enclose_plainly])
  teams = teams_in(entries)
  style = Style { locale: Locale { ..prose.english(), labeled: Pattern.parse(`{0}: {1}`) } }
  widest_count = Language.american.widest_count()
  for width in widest_count..prose.join(entries, style).text.size + widest_count by 5 {
    for reading in read_labels(prose.fit(entries, Room { width, shortens_groups }, style).text) {
      team = teams.get(reading.label) else panic("there's no {reading.label}")
      given = team.map(name => name.trim_suffix(", Jr"))
      expect reading.names.all(name => given.has(name))
      expect reading.names.size + reading.counted == given.size
    }
  }
}
