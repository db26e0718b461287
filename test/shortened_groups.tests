// Compares `fit` with the model when groups are shortened.

import prose { Entry, Room }
import ./support/group_model { every_outcome, fits, model_fit, stops }
import ./support/lists { PartLimit, Sketches, Step, entries_from }
import ./support/model { Language, Wording, bands }
import ./support/widths { Measure, Scale, odd_width, scaled_width }

fn expect_as_model(entries: [Entry], wording: Wording, take room: Room) {
  for band in bands(entries, wording, room) {
    all_stops = stops(entries, band.too_long, wording)

    // Within a band, the answer can only change at the width of one of the phrases.
    widths = every_outcome(all_stops).map(outcome => room.measure(outcome.text))
    for width in band.among(widths.flat_map(exact => [exact, exact - 1])) {
      room.width = width
      if model_fit(all_stops, room) is some(best) {
        phrase = prose.fit(entries, room, wording.style())
        expect phrase.text == best.text and phrase.hidden == best.hidden
      } else {
        expect prose.fit(entries, room, wording.style()) fails prose.NoRoom {}
      }
    }
  }
}

type Steps = List<Step> where it.size <= 7

fn with_teams(steps: Steps) -> List<Entry> {
  entries_from(steps, [:add_sketch, :add_digits, :add_crew, :add_week, :enclose])
}

test "shortened groups agree with the model" (steps: Steps, wording: Wording, parts: PartLimit?) {
  set_time_limit(120s)
  expect_as_model(with_teams(steps), wording, Room { parts, shortens_groups: true })
}

test "they agree under a measure that grows with the columns" (
  steps: Steps,
  wording: Wording,
  parts: PartLimit?,
  scale: Scale,
) {
  set_time_limit(120s)
  room = Room { parts, measure: scaled_width(_, scale), shortens_groups: true }
  expect_as_model(with_teams(steps), wording, room)
}

// As in a proportional font, this adds up, but a text with more columns can be narrower.
fn font_width(text: Str) -> Int { text.size + 9 * text.count("n") + 4 * text.count(",") }

test "they agree under a measure that adds up" (steps: Steps, wording: Wording, parts: PartLimit?) {
  set_time_limit(120s)
  room = Room { parts, measure: font_width, shortens_groups: true }
  expect_as_model(with_teams(steps), wording, room)
}

test "under any measure, the phrase is one that the rules give, and the step before doesn't fit" (
  steps: Steps,
  wording: Wording,
  measure: Measure,
) {
  set_time_limit(120s)
  entries = with_teams(steps)
  var room = Room { measure: odd_width(_, measure), shortens_groups: true }
  for band in bands(entries, wording, room) {
    all_stops = stops(entries, band.too_long, wording)
    bare = room.measure(all_stops[all_stops.size - 1].own.last()?.text else panic("no phrase"))
    widths = all_stops.map(stop => room.measure(stop.own[0].text))
    for width in band.among(widths + [bare]).filter(width => width >= bare) {
      room.width = width
      phrase = prose.fit(entries, room, wording.style())
      expect room.holds(phrase)
      expect List.filled_by(all_stops.size, i => i).any(i => {
        (i == 0 or not all_stops[i - 1].own.any(outcome => fits(outcome, room)))
          and every_outcome(all_stops[i..=i])
            .any(one => one.text == phrase.text and one.hidden == phrase.hidden)
      })
    }
  }
}

test "the option changes nothing in a list that has no labels" (
  sketches: Sketches,
  wording: Wording,
  parts: PartLimit?,
) {
  entries = sketches.map(sketch => sketch.entry())
  for width in Language.spanish.widest_count()..90 by 3 {
    room = Room { width, parts: parts.map(most => most + 1) }
    expect prose.fit(entries, Room { ..room, shortens_groups: true }, wording.style())
      == prose.fit(entries, room, wording.style())
  }
}
