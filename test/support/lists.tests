// Generates the lists that the tests join and fit.

import prose { Conjunction, Entry, group, item, items }
import ./model { blank_label, items_in }

pub type Position = Int where 0 <= it <= 8
pub type Priority = Int where -1 <= it <= 2
pub type Spelling = short | long | with_comma
pub type Kind = loose | day | month | pair

// An entry, drawn from few enough values that runs, repeats and ties are common.
pub data Sketch { kind: Kind, position: Position, priority: Priority, spelling: Spelling }

fn Sketch.word(self) -> Text {
  match @spelling {
    :short => "{@position}"
    :long => "Isla número {@position}"
    :with_comma => "{@position}, x"
  }
}

pub fn Sketch.entry(self) -> Entry {
  match @kind {
    :loose => item(@word(), priority: @priority)
    :day | :month => item(@word(), @position, @kind.name, @priority)
    :pair => group([item("p"), item("q", priority: @priority)], :one_of)
  }
}

pub type Sketches = List<Sketch> where it.size <= 12
pub type PartLimit = Int where 0 <= it <= 6

pub fn run_of(days: [(Priority, Spelling)]) -> List<Entry> {
  List.filled_by(days.size, position => {
    Sketch { kind: :day, position, priority: days[position].0, spelling: days[position].1 }.entry()
  })
}

pub table Label | text: Str {
  unlabeled     | ""
  blank         | blank_label
  letter        | "A"
  team          | "Team"
  with_form     | "Open"
  with_comma    | "Sales, West"
}

pub type Few = Int where 0 <= it <= 5
pub type Several = Int where 1 <= it <= 4

// Entries whose breaks, runs and first sounds each bring other marks or forms to a list.
pub type Shape = word | place | numbered | pair | places | team | run | empty

fn entry_for(shape: Shape, position: Few, priority: Int) -> Entry {
  (ann, paris) = (item("Ann", priority: priority), item("Paris, TX"))
  match shape {
    :word => item("東京", priority: priority)
    :place => item("Oslo, NO", position, priority: priority)
    :numbered => item("{position + 7}", position, priority: priority)
    :pair => group([ann, ann], :one_of)
    :places => group([ann, paris])
    :team => group([ann, paris], label: "Team")
    :run => group([item("c", 3), item("a", 1), item("b", 2, priority: priority)])
    :empty => group([])
  }
}

// Each has a position and a priority.
pub type Shapes = List<(Shape, Few, Few)> where it.size <= 10

pub fn shaped(shapes: Shapes) -> List<Entry> {
  shapes.map(((shape, position, priority)) => entry_for(shape, position, priority))
}

// A move adds entries to a list, or makes a group of its last few.
pub type Move =
  | add_sketch
  | add_shape
  | add_falling_days
  | add_digits
  | add_crew
  | add_week
  | enclose

  // With these, every name and label is a different word, so that a reader can tell them apart.
  | add_people
  | add_long_names
  | add_junior
  | enclose_team
  | enclose_plainly

// The range is a multiple of the size of any test's list of moves.
pub type Pick = Int where 0 <= it < 60

// Picks one of a test's moves, and has the details that any move needs. Don't narrow a variant of
// all the moves by `where` instead, since the lists that are generated are then half as long.
pub data Step {
  pick: Pick,
  sketch: Sketch,
  shape: Shape,
  few: Few,
  several: Several,
  conjunction: Conjunction,
  label: Label,
}

// Applies the move that each step picks, to a list that begins as `start`.
pub fn entries_from(steps: [Step], moves: [Move], start: [Entry] = []) -> List<Entry> {
  var entries = copy start
  for at, step in steps {
    Step { pick, sketch, shape, few, several, conjunction, label } = step
    priority = sketch.priority
    match moves[pick % moves.size] {
      :add_sketch => entries.push(sketch.entry())
      :add_shape => entries.push(entry_for(shape, few, priority))
      :add_falling_days => entries.append(falling_days(few, priority))
      :add_digits => entries.append(digits("digits {at}", priority))
      :add_crew => entries.push(crew(few, priority))
      :add_week => entries.push(week(few, priority))
      :enclose => enclose_last(edit entries, few, conjunction, label.text)
      :add_people => entries.append(numbered("Person{at}", several, priority))
      :add_long_names => entries.append(numbered("Featherstonehaugh-{at}", several, priority))
      :add_junior => entries.push(item("Person{at}, Jr", priority: priority))
      :enclose_team => enclose_last(edit entries, several, :all_of, "Team{at}")
      :enclose_plainly => enclose_last(edit entries, several, :all_of, "")
    }
  }

  entries
}

pub type ListSteps = List<Step> where it.size <= 12

pub fn nested_list(steps: ListSteps) -> List<Entry> {
  entries_from(steps, [:add_sketch, :add_falling_days, :enclose])
}

pub type ShapeSteps = List<Step> where it.size <= 14

pub fn nested_shapes(steps: ShapeSteps) -> List<Entry> {
  entries_from(steps, [:enclose, :add_shape], start: [item("Ann"), item("ocho", priority: 1)])
}

fn enclose_last(edit entries: List<Entry>, count: Size, conjunction: Conjunction, label: Str) {
  members = entries.split_off(max(entries.size - count, 0))
  entries.push(group(members, conjunction, label))
}

fn falling_days(count: Few, priority: Priority) -> List<Entry> {
  List.filled_by(
    count,
    n => Sketch { kind: :day, position: count - 1 - n, priority, spelling: :short }.entry(),
  )
}

// A run whose range is wider than its names.
fn digits(sequence: Str, priority: Priority) -> List<Entry> {
  [1, 2, 3].map(n => item("{n}", n, sequence, priority))
}

fn crew(count: Few, priority: Priority) -> Entry {
  names = ["Annabel", "Bo", "Isla Grande", "Paris, Texas", "Cy"].first_items(count)
  group([item("Maximilian", priority: priority)] + items(names), label: "Crew")
}

// Five days in falling order, of which at most one has the priority.
fn week(odd_one: Few, priority: Priority) -> Entry {
  days = List.filled_by(5, day => {
    item("day {4 - day}", 4 - day, priority: if day == odd_one { priority } else { 0 })
  })

  group(days, :one_of, "Open")
}

fn numbered(stem: Str, count: Several, priority: Priority) -> List<Entry> {
  List.filled_by(count, n => item("{stem}-{n}", priority: priority))
}

// The names under each label, at any depth.
pub fn teams_in(entries: [Entry]) -> Map<Text, List<Text>> {
  var teams = Map<Text, List<Text>>()
  for entry in entries {
    :group(inner) = entry else continue
    if inner.label != "" { teams[inner.label] = items_in(entry).map(one => one.text) }
    for label, names in teams_in(inner.entries) { teams[label] = names }
  }

  teams
}
