// Compares the package with a slow, plain model of lists in each of its languages, which shares
// none of its code, and reads phrases back as a person would.

import prose { Conjunction, Entry, Item, Locale, Pattern, Room, Style }

pub table Language | and_word: Str | or_word: Str | range_word: Str | has_serial_comma: Bool {
  american         | "and"         | "or"         | "through"       | true
  british          | "and"         | "or"         | "to"            | false
  spanish          | "y"           | "o"          | "a"             | false
}

pub type Shortest = Int where 2 <= it <= 4

// The model's version of a style. An open label has a colon, and nothing after its members.
pub data Wording {
  language: Language,
  conjunction: Conjunction,
  shortest: Shortest,
  has_open_labels: Bool,
}

pub fn Wording.style(self) -> Style {
  var locale = match @language {
    :american => prose.english()
    :british => prose.british_english()
    :spanish => prose.spanish()
  }

  if @has_open_labels { locale.labeled = Pattern { between: ": " } }
  Style { locale, conjunction: @conjunction, shortest_range: @shortest }
}

pub fn items_in(entry: Entry) -> List<Item> {
  match entry {
    :item(one) => [one]
    :group(inner) => inner.entries.flat_map(member => items_in(member))
  }
}

fn place_of(entry: Entry) -> (Text, Int)? {
  :item(one) = entry else return none
  (one.sequence, try one.position)
}

fn sequence_of(entry: Entry) -> Text? { place_of(entry).map(place => place.0) }

pub fn in_order(entries: [Entry]) -> List<Entry> {
  var ordered = List<Entry>()
  for entry in entries.filter(entry => not items_in(entry).is_empty()) {
    if sequence_of(entry) is none {
      ordered.push(entry)
    } else if not ordered.any(done => sequence_of(done) == sequence_of(entry)) {
      sequence = entries.filter(other => sequence_of(other) == sequence_of(entry))
      ordered.append(sequence.sorted_by(other => place_of(other)?.1 else panic("no position")))
    }
  }

  ordered
}

// The words for one part of a list, and the strongest mark in them that isn't enclosed.
pub type Mark = no_mark | joining_word | comma | semicolon
pub data Words { text: Text, mark: Mark }

pub fn plain_words(text: Str) -> Words {
  Words { text, mark: if text.contains(",") { :comma } else { :no_mark } }
}

// Only knows the sounds of the words that these tests use.
fn model_conjunction(conjunction: Conjunction, next: Str, language: Language) -> Text {
  start = next.trim_chars("(")
  match (language, conjunction) {
    (:spanish, :all_of) if start.starts_with("Isla") => "e"
    (:spanish, :one_of) if ["8", "ocho", "11 ", "Open"].any(sound => start.starts_with(sound)) =>
      "u"
    (_, :all_of) => language.and_word
    (_, :one_of) => language.or_word
  }
}

pub fn model_join(parts: [Words], conjunction: Conjunction, language: Language) -> Words {
  if parts.size < 2 { return parts.first() else plain_words("") }

  texts = parts.map(one => if one.mark is :semicolon { "({one.text})" } else { one.text })
  (earlier, last) = (texts[..texts.size - 1], texts[texts.size - 1])
  word = model_conjunction(conjunction, last, language)
  if parts.any(one => one.mark is :comma) {
    Words { text: "{earlier.join("; ")}; {word} {last}", mark: :semicolon }
  } else if parts.any(one => one.mark is :joining_word)
      or (parts.size > 2 and language.has_serial_comma) {
    Words { text: "{earlier.join(", ")}, {word} {last}", mark: :comma }
  } else {
    mark = if parts.size > 2 { Mark.comma } else { Mark.joining_word }
    Words { text: "{earlier.join(", ")} {word} {last}", mark }
  }
}

pub fn has_label(group: prose.Group) -> Bool {
  group.label != "" and group.label != Label.blank.text
}

pub fn model_entry(entry: Entry, wording: Wording) -> Words {
  match entry {
    :item(one) => plain_words(one.text)
    :group(inner) => {
      parts = model_parts(in_order(inner.entries), [], [], wording)
      members = model_join(parts, inner.conjunction, wording.language)
      if not has_label(inner) { return members }
      model_labeled(inner.label, members, wording)
    }
  }
}

pub fn model_labeled(label: Str, members: Words, wording: Wording) -> Words {
  if not wording.has_open_labels {
    return Words { text: "{label} ({members.text})", mark: plain_words(label).mark }
  }

  text = if members.mark is :semicolon { "({members.text})" } else { members.text }
  Words { text: "{label}: {text}", mark: :comma }
}

// `hidden` and `apart` hold indexes. Those that are apart are named outside any range.
pub fn model_parts(ordered: [Entry], hidden: [Int], apart: [Int], wording: Wording) -> List<Words> {
  var runs = List<List<Entry>>()
  for i, entry in ordered {
    if hidden.has(i) { continue }
    if i > 0
        and place_of(ordered[i - 1]) is some((sequence, position))
        and place_of(entry) == some((sequence, position + 1))
        and not hidden.has(i - 1)
        and not apart.has(i - 1)
        and not apart.has(i) {
      runs[runs.size - 1].push(entry)
    } else {
      runs.push([entry])
    }
  }

  var parts = List<Words>()
  for run in runs {
    names = run.map(entry => model_entry(entry, wording))
    if run.size >= wording.shortest {
      (first, last) = (names[0].text, names[run.size - 1].text)
      parts.push(plain_words("{first} {wording.language.range_word} {last}"))
    } else {
      parts.append(names)
    }
  }

  parts
}

const number_words: List<Text> = [
  "", "one", "two", "three", "four", "five", "six", "seven", "eight", "nine",
]

const spanish_number_words: List<Text> = [
  "", "uno", "dos", "tres", "cuatro", "cinco", "seis", "siete", "ocho", "nueve",
]

pub fn model_count(count: Int, is_alone: Bool, language: Language) -> Text {
  if language is :spanish {
    number = spanish_number_words.get(count) else "{count}"
    if not is_alone { return "{number} más" }
    return if count == 1 { "un elemento" } else { "{number} elementos" }
  }

  noun = if is_alone { "item" } else { "other" }
  "{number_words.get(count) else "{count}"} {noun}{if count > 1 { "s" } else { "" }}"
}

pub data Outcome { text: Text, part_count: Int, hidden: List<Entry> }

fn model_phrase(ordered: [Entry], hidden: [Int], apart: [Int], wording: Wording) -> Outcome {
  var parts = model_parts(ordered, hidden, apart, wording)
  left_out = hidden.sorted().map(i => ordered[i])
  count = left_out.sum(entry => items_in(entry).size)
  if count > 0 {
    parts.push(Words {
      text: model_count(count, parts.is_empty(), wording.language),
      mark: :no_mark,
    })
  }

  text = model_join(parts, wording.conjunction, wording.language).text
  Outcome { text, part_count: parts.size, hidden: left_out }
}

// The widths at which the same items are too long, and those items' indexes once they're in order.
pub data Band { from: Int, until: Int, too_long: List<Int> }

// Divides all widths into bands, by what each item needs beside a count of the others.
pub fn bands(entries: [Entry], wording: Wording, room: Room) -> List<Band> {
  ordered = in_order(entries)
  indexes = List.filled_by(ordered.size, i => Int(i))
  needs = indexes.filter(i => ordered[i] is :item(one) and one.position is none).map(i => {
    (i, room.measure(model_phrase(ordered, indexes.filter(j => j != i), [], wording).text))
  })

  edges = Set.of([0, 999_999_999] + needs.map(((_, need)) => need)).keys().sorted()
  List.filled_by(edges.size - 1, at => {
    too_long = needs.filter(((_, need)) => need > edges[at]).map(((i, _)) => i)
    Band { from: edges[at], until: edges[at + 1], too_long }
  })
}

// Of these widths and the band's first and last, those that are in the band.
pub fn Band.among(self, widths: [Int]) -> Set<Int> {
  Set.of((widths + [@from, @until - 1]).filter(width => @from <= width < @until))
}

// Every phrase that the rules allow, from the most complete to the least.
fn model_choices(entries: [Entry], too_long: [Int], wording: Wording) -> List<Outcome> {
  usual = choices_in_turn(entries, [], wording)
  if too_long.is_empty() { return usual }
  usual.filter(choice => choice.hidden.is_empty())
    + choices_in_turn(entries, too_long, wording)[1..]
}

fn choices_in_turn(entries: [Entry], too_long: [Int], wording: Wording) -> List<Outcome> {
  ordered = in_order(entries)
  ranks = ordered.map(entry => items_in(entry).map(one => one.priority).max() else panic("empty"))
  victims =
    List.filled_by(ordered.size, i => Int(i)).sorted_by(i => (ranks[i], not too_long.has(i), -i))
  var choices = List<Outcome>()
  for count in 0..=ordered.size {
    if count == 1 and items_in(ordered[victims[0]]) is [only] {
      var unwrapped = copy ordered
      unwrapped[victims[0]] = :item(only)
      choices.push(model_phrase(unwrapped, [], victims[..1], wording))
      choices.push(model_phrase(unwrapped, [], victims, wording))
    }

    choices.push(model_phrase(ordered, victims[..count], [], wording))
  }

  choices
}

pub type Padding = Int where 0 <= it <= 30
pub type Unit = Int where 1 <= it <= 30

// A measure that never falls as a text gains columns. It can add padding, count lines or round
// down.
pub data Scale { padding: Padding = 0, unit: Unit = 1 }

pub fn scaled_width(text: Str, scale: Scale) -> Int {
  (text.char_count() + scale.padding) / scale.unit
}

fn expect_as_model(entries: [Entry], wording: Wording, parts: Size?, scale: Scale? = none) {
  style = wording.style()
  var room = Room { parts }
  if scale is some(chosen) { room.measure = scaled_width(_, chosen) }
  for band in bands(entries, wording, room) {
    choices = model_choices(entries, band.too_long, wording)
    expect prose.join(entries, style).text == choices[0].text

    // Within a band, the answer can only change at the width of one of the choices.
    widths = choices.map(choice => scaled_width(choice.text, scale else Scale {}))
    for width in band.among(widths.flat_map(exact => [exact, exact - 1])) {
      room.width = width
      if List
            .filled_by(choices.size, i => Int(i))
            .first_where(i => widths[i] <= width and choices[i].part_count <= (parts else 999))
          is some(best) {
        phrase = prose.fit(entries, room, style)
        expect phrase.text == choices[best].text and phrase.hidden == choices[best].hidden
      } else {
        expect prose.fit(entries, room, style) fails prose.NoRoom {}
      }
    }
  }
}

pub type Position = Int where 0 <= it <= 8
pub type Priority = Int where -1 <= it <= 2
pub type Spelling = short | long | with_comma
pub type Kind = loose | day | month | pair

// An entry, drawn from few enough values that runs, repeats and ties are common.
pub data Sketch { kind: Kind, position: Position, priority: Priority, spelling: Spelling }

fn Sketch.word(self) -> Text {
  match @spelling {
    :short => "{@position}"
    :long => "Isla número {@position}"
    :with_comma => "{@position}, x"
  }
}

pub fn Sketch.entry(self) -> Entry {
  match @kind {
    :loose => prose.item(@word(), priority: @priority)
    :day | :month => prose.item(@word(), @position, @kind.name, @priority)
    :pair => prose.group([prose.item("p"), prose.item("q", priority: @priority)], :one_of)
  }
}

pub type Sketches = List<Sketch> where it.size <= 12
pub type PartLimit = Int where 0 <= it <= 6

test "any list agrees with the model" (sketches: Sketches, wording: Wording, parts: PartLimit?) {
  expect_as_model(sketches.map(sketch => sketch.entry()), wording, parts)
}

fn run_of(days: [(Priority, Spelling)]) -> List<Entry> {
  List.filled_by(days.size, position => {
    Sketch { kind: :day, position, priority: days[position].0, spelling: days[position].1 }.entry()
  })
}

// Long runs are rare in the test above.
test "a whole run agrees with the model" (
  days: [(Priority, Spelling); 8],
  wording: Wording,
  parts: PartLimit?,
) {
  expect_as_model(run_of(days), wording, parts)
}

pub table Label | text: Str {
  unlabeled     | ""
  blank         | " \u{200b}"
  team          | "Team"
  with_comma    | "Sales, West"
}

type Few = Int where 0 <= it <= 4

// A step adds an entry, adds a few days in falling order, or makes a group of the last few entries.
type Step = add(Sketch) | add_days(Few, Priority) | enclose(Few, Conjunction, Label)
type Steps = List<Step> where it.size <= 12

fn entries_from(steps: [Step]) -> List<Entry> {
  var entries = List<Entry>()
  for step in steps {
    match step {
      :add(sketch) => entries.push(sketch.entry())
      :add_days(count, priority) => for position in reverse 0..count {
        entries.push(Sketch { kind: :day, position, priority, spelling: :short }.entry())
      }
      :enclose(count, conjunction, label) => {
        members = entries.split_off(max(entries.size - count, 0))
        entries.push(prose.group(members, conjunction, label.text))
      }
    }
  }

  entries
}

test "nested groups agree with the model" (steps: Steps, wording: Wording, parts: PartLimit?) {
  expect_as_model(entries_from(steps), wording, parts)
}

test "a measure that grows with the columns agrees with the model" (
  days: [(Priority, Spelling); 6],
  steps: Steps,
  wording: Wording,
  parts: PartLimit?,
  scale: Scale,
) {
  expect_as_model(entries_from(steps), wording, parts, scale)
  expect_as_model(run_of(days) + entries_from(steps.first_items(3)), wording, parts, scale)
}

pub type Measure = lines | padded | squared | erratic

// None of these gives a text the sum of its pieces' widths.
pub fn odd_width(text: Str, measure: Measure) -> Int {
  match measure {
    :lines => text.size.ceil_div(25)
    :padded => text.size + 4
    :squared => text.size * text.size
    :erratic => text.size * 7 % 31
  }
}

test "under any measure, the phrase fits and the model's next fuller one doesn't" (
  steps: Steps,
  wording: Wording,
  measure: Measure,
) {
  entries = entries_from(steps)
  room = Room { measure: odd_width(_, measure) }
  for band in bands(entries, wording, room) {
    choices = model_choices(entries, band.too_long, wording)
    widths = choices.map(choice => odd_width(choice.text, measure))
    for width in band.among(widths).filter(width => width >= widths[widths.size - 1]) {
      phrase = prose.fit(entries, Room { ..room, width }, wording.style())
      at = choices.find_where(c => c.text == phrase.text and c.hidden == phrase.hidden)
        else panic("the rules don't allow {phrase.text}")

      expect widths[at] <= width
      expect at == 0 or (widths[0] > width and widths[at - 1] > width)
    }
  }
}

// Returns the numbers that a phrase about numbers names or covers, and its count.
fn read_back(text: Str) -> (List<Int>, Int) {
  var told = List<Int>(), count = 0
  for piece in text.replace(", and ", ", ").replace(" and ", ", ").split_text(", ") {
    match piece.words().list() {
      [] => {}
      [name] => told.push(number_in(name))
      [first, "through", last] => for n in number_in(first)..=number_in(last) { told.push(n) }
      [number, _] => count += number_words.find_where(word => word == number) else number_in(number)
      else => panic("can't read {piece}")
    }
  }

  (told, count)
}

fn number_in(word: Str) -> Int { word.to_int() else panic("{word} isn't a number") }

type Number = Int where 0 <= it <= 15
type Width = Int where 12 <= it <= 60

test "the words and what was hidden give back exactly the numbers given" (
  numbers: List<(Number, Priority)>,
  width: Width,
) {
  entries = numbers.map(((n, priority)) => prose.item("{n}", position: n, priority: priority))
  phrase = prose.fit(entries, Room { width })
  (told, count) = read_back(phrase.text)
  (hidden, _) = read_back(prose.join(phrase.hidden).text)
  expect count == hidden.size
  expect (told + hidden).sorted() == numbers.map(((n, _)) => Int(n)).sorted()
}

type Days = List<(Priority, Spelling)> where 1 <= it.size <= 6

test "writing the hidden name over a count of one never gives a phrase that fits" (days: Days) {
  entries = run_of(days) + [prose.item("Saturday", priority: 1)]
  for width in 11..70 {
    phrase = prose.fit(entries, Room { width })
    if phrase.hidden is [:item(one)] {
      expect phrase.text.replace("one other", one.text).char_count() > width
    }
  }
}

test "nothing is hidden if every name would fit in a plain list" (
  numbers: List<(Number, Priority)>,
  name: Spelling,
  priority: Priority,
  shortens_groups: Bool,
) {
  entries = numbers.map(((n, rank)) => prose.item("{n}", position: n, priority: rank))
    + [Sketch { kind: :loose, position: 0, priority, spelling: name }.entry()]
  names = entries.flat_map(entry => items_in(entry)).map(one => prose.item(one.text))
  width = prose.join(names).text.char_count()
  expect prose.fit(entries, Room { width, shortens_groups }).hidden.is_empty()
}

test "a count of one never stands for a name in groups that would fit" (
  steps: Steps,
  spelling: Spelling,
  labels: [Label; 2],
) {
  name = Sketch { kind: :loose, position: 0, priority: -1, spelling }.entry()
  wrapped = prose.group([prose.group([name], label: labels[0].text)], label: labels[1].text)
  entries = entries_from(steps) + [wrapped]
  whole_width = prose.join(entries).text.char_count()
  for width in max(whole_width - 40, 11)..whole_width {
    phrase = prose.fit(entries, Room { width })
    if phrase.hidden.flat_map(entry => items_in(entry)) is [one] {
      named = phrase.text.replace("one other", one.text).replace("one item", one.text)
      expect named.char_count() > width
    }
  }
}

// What a reader sees of a text's outer list.
fn outside_brackets(text: Str) -> Text {
  var outside = "", depth = 0
  for c in text.chars {
    match c {
      '(' | '[' => depth += 1
      ')' | ']' => depth -= 1
      else => if depth == 0 { outside.push_char(c) }
    }
  }

  outside
}

test "a phrase's strongest mark is only found between its parts" (steps: Steps) {
  labeled = Pattern.parse(each(`{0} ({1})`, `[{0}: {1}]`, `{0}: {1}`, `for {0} {1}`))
  style = Style { locale: Locale { ..prose.english(), labeled } }
  phrase = prose.join(entries_from(steps) + [prose.item("Zed")], style)
  outside = outside_brackets(phrase.text).replace(" or ", " and ")
  strongest = [";", ","].first_where(mark => outside.contains(mark)) else " and "
  expect outside.count(strongest) == phrase.parts.size - 1
}
