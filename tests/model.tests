// Compares the package with a slow, plain model of American English lists, which shares none of its
// code, and reads phrases back as a person would.

import prose { Entry, Room, Style }

type Position = Int where 0 <= it <= 7
type Priority = Int where 0 <= it <= 2
type Spelling = short | long | with_comma
type Kind = loose | day | month | pair

// An entry, drawn from few enough values that runs, repeats and ties are common.
data Sketch { kind: Kind, position: Position, priority: Priority, spelling: Spelling }

fn Sketch.word(self) -> Text {
  match @spelling {
    :short => "{@position}"
    :long => "number {@position} here"
    :with_comma => "{@position}, x"
  }
}

fn Sketch.is_placed(self) -> Bool { @kind is :day | :month }

fn Sketch.entry(self) -> Entry {
  match @kind {
    :loose => prose.item(@word(), priority: @priority)
    :day | :month => prose.item(@word(), @position, @kind.name, @priority)
    :pair => prose.group([prose.item("p"), prose.item("q", priority: @priority)], :one_of)
  }
}

fn in_order(sketches: [Sketch]) -> List<Sketch> {
  var ordered = List<Sketch>()
  for sketch in sketches {
    if not sketch.is_placed() {
      ordered.push(sketch)
    } else if not ordered.any(done => done.kind == sketch.kind) {
      ordered.append(sketches.filter(other => other.kind == sketch.kind).sorted_by(s => s.position))
    }
  }

  ordered
}

data Outcome { text: Text, part_count: Int, hidden: List<Entry> }

// `hidden` and `apart` hold indexes. Those that are apart are named outside any range.
fn model_phrase(ordered: [Sketch], hidden: [Int], apart: [Int], shortest: Int) -> Outcome {
  var runs = List<List<Sketch>>(), left_out = List<Entry>(), count = 0
  for i, sketch in ordered {
    if hidden.has(i) {
      left_out.push(sketch.entry())
      count += if sketch.kind is :pair { 2 } else { 1 }
    } else if i > 0
        and sketch.is_placed()
        and ordered[i - 1].kind == sketch.kind
        and ordered[i - 1].position + 1 == sketch.position
        and not hidden.has(i - 1)
        and not apart.has(i - 1)
        and not apart.has(i) {
      runs[runs.size - 1].push(sketch)
    } else {
      runs.push([sketch])
    }
  }

  var words = List<Text>()
  for run in runs {
    if run.size >= shortest {
      words.push("{run[0].word()} through {run[run.size - 1].word()}")
    } else {
      for sketch in run {
        words.push(if sketch.kind is :pair { "p or q" } else { sketch.word() })
      }
    }
  }

  if count > 0 {
    noun = if words.is_empty() { "item" } else { "other" }
    words.push("{number_words.get(count) else "{count}"} {noun}{if count > 1 { "s" } else { "" }}")
  }

  Outcome { text: model_join(words), part_count: words.size, hidden: left_out }
}

const number_words: List<Text> = [
  "", "one", "two", "three", "four", "five", "six", "seven", "eight", "nine",
]

fn model_join(words: [Text]) -> Text {
  if words.size < 2 { return words.join("") }
  mark = if words.any(word => word.contains(",")) { ";" } else { "," }
  if words.size == 2 and mark == "," and not words.has("p or q") { return words.join(" and ") }
  "{words[..words.size - 1].join("{mark} ")}{mark} and {words[words.size - 1]}"
}

// Every phrase that the rules allow, from the most complete to the least.
fn model_choices(sketches: [Sketch], shortest: Int) -> List<Outcome> {
  ordered = in_order(sketches)
  victims = List.filled_by(ordered.size, i => Int(i)).sorted_by(i => (ordered[i].priority, -i))
  var choices = List<Outcome>()
  for count in 0..=ordered.size {
    if count == 1 {
      choices.push(model_phrase(ordered, [], victims[..1], shortest))
    }

    choices.push(model_phrase(ordered, victims[..count], [], shortest))
  }

  choices
}

fn expect_as_model(sketches: [Sketch], shortest: prose.RangeSize, parts: Size?) {
  entries = sketches.map(sketch => sketch.entry())
  style = Style { shortest_range: shortest }
  choices = model_choices(sketches, shortest)
  expect prose.join(entries, style).text == choices[0].text

  // The answer can only change at the width of one of the choices.
  for width in choices.flat_map(choice => [choice.text.size, max(choice.text.size - 1, 0)]) {
    room = Room { width, parts }
    if choices.first_where(c => c.text.size <= width and c.part_count <= (parts else 999))
        is some(best) {
      phrase = prose.fit(entries, room, style)
      expect phrase.text == best.text and phrase.hidden == best.hidden
    } else {
      expect prose.fit(entries, room, style) fails prose.NoRoom {}
    }
  }
}

type Sketches = List<Sketch> where it.size <= 12
type Shortest = Int where 2 <= it <= 4
type PartLimit = Int where 0 <= it <= 6

test "any list agrees with the model" (sketches: Sketches, shortest: Shortest, parts: PartLimit?) {
  expect_as_model(sketches, shortest, parts)
}

// Long runs are rare in the test above.
test "a whole run agrees with the model" (
  days: [(Priority, Spelling); 8],
  shortest: Shortest,
  parts: PartLimit?,
) {
  sketches = List.filled_by(8, position => {
    Sketch { kind: :day, position, priority: days[position].0, spelling: days[position].1 }
  })

  expect_as_model(sketches, shortest, parts)
}

// Returns the numbers that a phrase about numbers names or covers, and its count.
fn read_back(text: Str) -> (List<Int>, Int) {
  var told = List<Int>(), count = 0
  for piece in text.replace(", and ", ", ").replace(" and ", ", ").split_text(", ") {
    match piece.words().list() {
      [] => {}
      [name] => told.push(number_in(name))
      [first, "through", last] => for n in number_in(first)..=number_in(last) { told.push(n) }
      [number, _] => count += number_words.find_where(word => word == number) else number_in(number)
      else => panic("can't read {piece}")
    }
  }

  (told, count)
}

fn number_in(word: Str) -> Int { word.to_int() else panic("{word} isn't a number") }

type Number = Int where 0 <= it <= 15
type Width = Int where 12 <= it <= 60

test "the words and what was hidden give back exactly the numbers given" (
  numbers: List<(Number, Priority)>,
  width: Width,
) {
  entries = numbers.map(((n, priority)) => prose.item("{n}", position: n, priority: priority))
  phrase = prose.fit(entries, Room { width })
  (told, count) = read_back(phrase.text)
  (hidden, _) = read_back(prose.join(phrase.hidden).text)
  expect count == hidden.size
  expect (told + hidden).sorted() == numbers.map(((n, _)) => Int(n)).sorted()
}
