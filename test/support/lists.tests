// Generates the lists that the tests join and fit.

import prose { Conjunction, Entry }
import ./model { blank_label }

pub type Position = Int where 0 <= it <= 8
pub type Priority = Int where -1 <= it <= 2
pub type Spelling = short | long | with_comma
pub type Kind = loose | day | month | pair

// An entry, drawn from few enough values that runs, repeats and ties are common.
pub data Sketch { kind: Kind, position: Position, priority: Priority, spelling: Spelling }

fn Sketch.word(self) -> Text {
  match @spelling {
    :short => "{@position}"
    :long => "Isla número {@position}"
    :with_comma => "{@position}, x"
  }
}

pub fn Sketch.entry(self) -> Entry {
  match @kind {
    :loose => prose.item(@word(), priority: @priority)
    :day | :month => prose.item(@word(), @position, @kind.name, @priority)
    :pair => prose.group([prose.item("p"), prose.item("q", priority: @priority)], :one_of)
  }
}

pub type Sketches = List<Sketch> where it.size <= 12
pub type PartLimit = Int where 0 <= it <= 6

pub fn run_of(days: [(Priority, Spelling)]) -> List<Entry> {
  List.filled_by(days.size, position => {
    Sketch { kind: :day, position, priority: days[position].0, spelling: days[position].1 }.entry()
  })
}

pub table Label | text: Str {
  unlabeled     | ""
  blank         | blank_label
  team          | "Team"
  with_comma    | "Sales, West"
}

pub type Few = Int where 0 <= it <= 4

// A step adds an entry, adds a few days in falling order, or makes a group of the last few entries.
pub type Step = add(Sketch) | add_days(Few, Priority) | enclose(Few, Conjunction, Label)
pub type Steps = List<Step> where it.size <= 12

pub fn entries_from(steps: [Step]) -> List<Entry> {
  var entries = List<Entry>()
  for step in steps {
    match step {
      :add(sketch) => entries.push(sketch.entry())
      :add_days(count, priority) => for position in reverse 0..count {
        entries.push(Sketch { kind: :day, position, priority, spelling: :short }.entry())
      }
      :enclose(count, conjunction, label) => {
        members = entries.split_off(max(entries.size - count, 0))
        entries.push(prose.group(members, conjunction, label.text))
      }
    }
  }

  entries
}
