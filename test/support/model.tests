// A slow, plain model of lists in each of the package's languages, which shares none of its code.
// Groups are kept whole here, and group_model.tests shortens them.

import prose { Conjunction, Entry, Item, Pattern, Room, Style }

pub table Language | and_word: Str | or_word: Str | range_word: Str | has_serial_comma: Bool {
  american         | "and"         | "or"         | "through"       | true
  british          | "and"         | "or"         | "to"            | false
  spanish          | "y"           | "o"          | "a"             | false
}

pub type Shortest = Int where 2 <= it <= 4

// The model's version of a style. An open label has a colon, and nothing after its members.
pub data Wording {
  language: Language,
  conjunction: Conjunction,
  shortest: Shortest,
  has_open_labels: Bool,
}

pub fn Wording.style(self) -> Style {
  var locale = match @language {
    :american => prose.english()
    :british => prose.british_english()
    :spanish => prose.spanish()
  }

  if @has_open_labels { locale.labeled = Pattern { between: ": " } }
  Style { locale, conjunction: @conjunction, shortest_range: @shortest }
}

pub fn items_in(entry: Entry) -> List<Item> {
  match entry {
    :item(one) => [one]
    :group(inner) => inner.entries.flat_map(member => items_in(member))
  }
}

fn place_of(entry: Entry) -> (Text, Int)? {
  :item(one) = entry else return none
  (one.sequence, try one.position)
}

fn sequence_of(entry: Entry) -> Text? { place_of(entry).map(place => place.0) }

pub fn in_order(entries: [Entry]) -> List<Entry> {
  var ordered = List<Entry>()
  for entry in entries.filter(entry => not items_in(entry).is_empty()) {
    if sequence_of(entry) is none {
      ordered.push(entry)
    } else if not ordered.any(done => sequence_of(done) == sequence_of(entry)) {
      sequence = entries.filter(other => sequence_of(other) == sequence_of(entry))
      ordered.append(sequence.sorted_by(other => place_of(other)?.1 else panic("no position")))
    }
  }

  ordered
}

// The words for one part of a list, and the strongest mark in them that isn't enclosed.
pub type Mark = no_mark | joining_word | comma | semicolon
pub data Words { text: Text, mark: Mark }

pub fn plain_words(text: Str) -> Words {
  Words { text, mark: if text.contains(",") { :comma } else { :no_mark } }
}

// Only knows the sounds of the words that these tests use.
fn model_conjunction(conjunction: Conjunction, next: Str, language: Language) -> Text {
  start = next.trim_chars("(")
  match (language, conjunction) {
    (:spanish, :all_of) if start.starts_with("Isla") => "e"
    (:spanish, :one_of) if ["8", "ocho", "11 ", "Open"].any(sound => start.starts_with(sound)) =>
      "u"
    (_, :all_of) => language.and_word
    (_, :one_of) => language.or_word
  }
}

pub fn model_join(parts: [Words], conjunction: Conjunction, language: Language) -> Words {
  if parts.size < 2 { return parts.first() else plain_words("") }

  texts = parts.map(one => if one.mark is :semicolon { "({one.text})" } else { one.text })
  (earlier, last) = (texts[..texts.size - 1], texts[texts.size - 1])
  word = model_conjunction(conjunction, last, language)
  if parts.any(one => one.mark is :comma) {
    Words { text: "{earlier.join("; ")}; {word} {last}", mark: :semicolon }
  } else if parts.any(one => one.mark is :joining_word)
      or (parts.size > 2 and language.has_serial_comma) {
    Words { text: "{earlier.join(", ")}, {word} {last}", mark: :comma }
  } else {
    mark = if parts.size > 2 { Mark.comma } else { Mark.joining_word }
    Words { text: "{earlier.join(", ")} {word} {last}", mark }
  }
}

// The only blank label that these tests use.
pub const blank_label = " \u{200b}"

pub fn has_label(group: prose.Group) -> Bool { group.label != "" and group.label != blank_label }

pub fn model_entry(entry: Entry, wording: Wording) -> Words {
  match entry {
    :item(one) => plain_words(one.text)
    :group(inner) => {
      parts = model_parts(in_order(inner.entries), [], [], wording)
      members = model_join(parts, inner.conjunction, wording.language)
      if not has_label(inner) { return members }
      model_labeled(inner.label, members, wording)
    }
  }
}

pub fn model_labeled(label: Str, members: Words, wording: Wording) -> Words {
  if not wording.has_open_labels {
    return Words { text: "{label} ({members.text})", mark: plain_words(label).mark }
  }

  text = if members.mark is :semicolon { "({members.text})" } else { members.text }
  Words { text: "{label}: {text}", mark: :comma }
}

// `hidden` and `apart` hold indexes. Those that are apart are named outside any range.
pub fn model_parts(ordered: [Entry], hidden: [Int], apart: [Int], wording: Wording) -> List<Words> {
  var runs = List<List<Entry>>()
  for i, entry in ordered {
    if hidden.has(i) { continue }
    if i > 0
        and place_of(ordered[i - 1]) is some((sequence, position))
        and place_of(entry) == some((sequence, position + 1))
        and not hidden.has(i - 1)
        and not apart.has(i - 1)
        and not apart.has(i) {
      runs[runs.size - 1].push(entry)
    } else {
      runs.push([entry])
    }
  }

  var parts = List<Words>()
  for run in runs {
    names = run.map(entry => model_entry(entry, wording))
    if run.size >= wording.shortest {
      (first, last) = (names[0].text, names[run.size - 1].text)
      parts.push(plain_words("{first} {wording.language.range_word} {last}"))
    } else {
      parts.append(names)
    }
  }

  parts
}

const number_words: List<Text> = [
  "", "one", "two", "three", "four", "five", "six", "seven", "eight", "nine",
]

const spanish_number_words: List<Text> = [
  "", "uno", "dos", "tres", "cuatro", "cinco", "seis", "siete", "ocho", "nueve",
]

pub fn model_count(count: Int, is_alone: Bool, language: Language) -> Text {
  if language is :spanish {
    number = spanish_number_words.get(count) else "{count}"
    if not is_alone { return "{number} más" }
    return if count == 1 { "un elemento" } else { "{number} elementos" }
  }

  noun = if is_alone { "item" } else { "other" }
  "{number_words.get(count) else "{count}"} {noun}{if count > 1 { "s" } else { "" }}"
}

// The width of a room that has space for any bare count in these tests.
pub fn Language.widest_count(self) -> Size {
  if self is :spanish { "cuatro elementos".size } else { "three items".size }
}

// Reads an English count, in words or in digits.
pub fn read_count(word: Str) -> Int? {
  number_words.find_where(one => one == word) else word.to_int()
}

pub data Outcome { text: Text, part_count: Int, hidden: List<Entry> }

fn model_phrase(ordered: [Entry], hidden: [Int], apart: [Int], wording: Wording) -> Outcome {
  var parts = model_parts(ordered, hidden, apart, wording)
  left_out = hidden.sorted().map(i => ordered[i])
  count = left_out.sum(entry => items_in(entry).size)
  if count > 0 {
    parts.push(Words {
      text: model_count(count, parts.is_empty(), wording.language),
      mark: :no_mark,
    })
  }

  text = model_join(parts, wording.conjunction, wording.language).text
  Outcome { text, part_count: parts.size, hidden: left_out }
}

// The widths at which the same items are too long, and those items' indexes once they're in order.
pub data Band { from: Int, until: Int, too_long: List<Int> }

// Divides all widths into bands, by what each item needs beside a count of the others.
pub fn bands(entries: [Entry], wording: Wording, room: Room) -> List<Band> {
  ordered = in_order(entries)
  indexes = List.filled_by(ordered.size, i => Int(i))
  needs = indexes.filter(i => ordered[i] is :item(one) and one.position is none).map(i => {
    (i, room.measure(model_phrase(ordered, indexes.filter(j => j != i), [], wording).text))
  })

  edges = Set.of([0, 999_999_999] + needs.map(((_, need)) => need)).keys().sorted()
  List.filled_by(edges.size - 1, at => {
    too_long = needs.filter(((_, need)) => need > edges[at]).map(((i, _)) => i)
    Band { from: edges[at], until: edges[at + 1], too_long }
  })
}

// Of these widths and the band's first and last, those that are in the band.
pub fn Band.among(self, widths: [Int]) -> Set<Int> {
  Set.of((widths + [@from, @until - 1]).filter(width => @from <= width < @until))
}

// Every phrase that the rules allow, from the most complete to the least.
pub fn model_choices(entries: [Entry], too_long: [Int], wording: Wording) -> List<Outcome> {
  usual = choices_in_turn(entries, [], wording)
  if too_long.is_empty() { return usual }
  usual.filter(choice => choice.hidden.is_empty())
    + choices_in_turn(entries, too_long, wording)[1..]
}

fn choices_in_turn(entries: [Entry], too_long: [Int], wording: Wording) -> List<Outcome> {
  ordered = in_order(entries)
  ranks = ordered.map(entry => items_in(entry).map(one => one.priority).max() else panic("empty"))
  victims =
    List.filled_by(ordered.size, i => Int(i)).sorted_by(i => (ranks[i], not too_long.has(i), -i))
  var choices = List<Outcome>()
  for count in 0..=ordered.size {
    if count == 1 and items_in(ordered[victims[0]]) is [only] {
      var unwrapped = copy ordered
      unwrapped[victims[0]] = :item(only)
      choices.push(model_phrase(unwrapped, [], victims[..1], wording))
      choices.push(model_phrase(unwrapped, [], victims, wording))
    }

    choices.push(model_phrase(ordered, victims[..count], [], wording))
  }

  choices
}
