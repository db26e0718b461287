// Compares `fit` with the model when groups are shortened.

import prose { Conjunction, Entry, Room }
import ./support/group_model { every_outcome, fits, model_fit, stops }
import ./support/lists { Label, PartLimit, Priority, Sketch, Sketches }
import ./support/model { Language, Wording, bands }
import ./support/widths { Measure, Scale, odd_width, scaled_width }

fn expect_as_model(entries: [Entry], wording: Wording, take room: Room) {
  for band in bands(entries, wording, room) {
    all_stops = stops(entries, band.too_long, wording)

    // Within a band, the answer can only change at the width of one of the phrases.
    widths = every_outcome(all_stops).map(outcome => room.measure(outcome.text))
    for width in band.among(widths.flat_map(exact => [exact, exact - 1])) {
      room.width = width
      if model_fit(all_stops, room) is some(best) {
        phrase = prose.fit(entries, room, wording.style())
        expect phrase.text == best.text and phrase.hidden == best.hidden
      } else {
        expect prose.fit(entries, room, wording.style()) fails prose.NoRoom {}
      }
    }
  }
}

type Few = Int where 0 <= it <= 4

// A step adds an entry, a run whose range is wider than its names, or a labeled group of names or
// of days. Or it makes a group of the last few entries.
type Step =
  | add(Sketch)
  | add_digits(Priority)
  | add_names(Few, Priority)
  | add_days(Few, Priority)
  | enclose(Few, Conjunction, Label)

type Steps = List<Step> where it.size <= 7

fn entries_from(steps: [Step]) -> List<Entry> {
  var entries = List<Entry>()
  for at, step in steps {
    match step {
      :add(sketch) => entries.push(sketch.entry())
      :add_digits(priority) => for n in 1..=3 {
        entries.push(prose.item("{n}", n, sequence: "digits {at}", priority: priority))
      }
      :add_names(count, priority) => {
        names = ["Annabel", "Bo", "Isla Grande", "Paris, Texas"].first_items(count)
        entries.push(
          prose.group(
            [prose.item("Maximilian", priority: priority)] + prose.items(names),
            label: "Crew",
          )
        )
      }
      :add_days(odd_one, priority) => {
        days = List.filled_by(
          5,
          day => prose.item(
            "day {4 - day}",
            4 - day,
            priority: if day == odd_one { priority } else { 0 },
          ),
        )
        entries.push(prose.group(days, :one_of, "Open"))
      }
      :enclose(count, conjunction, label) => {
        members = entries.split_off(max(entries.size - count, 0))
        entries.push(prose.group(members, conjunction, label.text))
      }
    }
  }

  entries
}

test "shortened groups agree with the model" (steps: Steps, wording: Wording, parts: PartLimit?) {
  set_time_limit(120s)
  expect_as_model(entries_from(steps), wording, Room { parts, shortens_groups: true })
}

test "they agree under a measure that grows with the columns" (
  steps: Steps,
  wording: Wording,
  parts: PartLimit?,
  scale: Scale,
) {
  set_time_limit(120s)
  room = Room { parts, measure: scaled_width(_, scale), shortens_groups: true }
  expect_as_model(entries_from(steps), wording, room)
}

// As in a proportional font, this adds up, but a text with more columns can be narrower.
fn font_width(text: Str) -> Int { text.size + 9 * text.count("n") + 4 * text.count(",") }

test "they agree under a measure that adds up" (steps: Steps, wording: Wording, parts: PartLimit?) {
  set_time_limit(120s)
  room = Room { parts, measure: font_width, shortens_groups: true }
  expect_as_model(entries_from(steps), wording, room)
}

test "under any measure, the phrase is one that the rules give, and the step before doesn't fit" (
  steps: Steps,
  wording: Wording,
  measure: Measure,
) {
  set_time_limit(120s)
  entries = entries_from(steps)
  var room = Room { measure: odd_width(_, measure), shortens_groups: true }
  for band in bands(entries, wording, room) {
    all_stops = stops(entries, band.too_long, wording)
    bare = room.measure(all_stops[all_stops.size - 1].own.last()?.text else panic("no phrase"))
    widths = all_stops.map(stop => room.measure(stop.own[0].text))
    for width in band.among(widths + [bare]).filter(width => width >= bare) {
      room.width = width
      phrase = prose.fit(entries, room, wording.style())
      expect room.holds(phrase)
      expect List.filled_by(all_stops.size, i => i).any(i => {
        (i == 0 or not all_stops[i - 1].own.any(outcome => fits(outcome, room)))
          and every_outcome(all_stops[i..=i])
            .any(one => one.text == phrase.text and one.hidden == phrase.hidden)
      })
    }
  }
}

test "the option changes nothing in a list that has no labels" (
  sketches: Sketches,
  wording: Wording,
  parts: PartLimit?,
) {
  entries = sketches.map(sketch => sketch.entry())
  for width in Language.spanish.widest_count()..90 by 3 {
    room = Room { width, parts: parts.map(most => most + 1) }
    expect prose.fit(entries, Room { ..room, shortens_groups: true }, wording.style())
      == prose.fit(entries, room, wording.style())
  }
}
