// Compares `join`, and `fit` when groups are kept whole, with the model.

import prose { Entry, Room }
import ./support/lists { ListSteps, PartLimit, Priority, Sketches, Spelling, nested_list, run_of }
import ./support/model { Wording, bands, model_choices }
import ./support/widths { Measure, Scale, odd_width, scaled_width }

fn expect_as_model(entries: [Entry], wording: Wording, parts: Size?, scale: Scale? = none) {
  style = wording.style()
  var room = Room { parts }
  if scale is some(chosen) { room.measure = scaled_width(_, chosen) }
  for band in bands(entries, wording, room) {
    choices = model_choices(entries, band.too_long, wording)
    expect prose.join(entries, style).text == choices[0].text

    // Within a band, the answer can only change at the width of one of the choices.
    widths = choices.map(choice => scaled_width(choice.text, scale else Scale {}))
    for width in band.among(widths.flat_map(exact => [exact, exact - 1])) {
      room.width = width
      if List
            .filled_by(choices.size, i => Int(i))
            .first_where(i => widths[i] <= width and choices[i].part_count <= (parts else 999))
          is some(best) {
        phrase = prose.fit(entries, room, style)
        expect phrase.text == choices[best].text and phrase.hidden == choices[best].hidden
      } else {
        expect prose.fit(entries, room, style) fails prose.NoRoom {}
      }
    }
  }
}

test "any list agrees with the model" (sketches: Sketches, wording: Wording, parts: PartLimit?) {
  expect_as_model(sketches.map(sketch => sketch.entry()), wording, parts)
}

// Long runs are rare in the test above.
test "a whole run agrees with the model" (
  days: [(Priority, Spelling); 8],
  wording: Wording,
  parts: PartLimit?,
) {
  expect_as_model(run_of(days), wording, parts)
}

test "nested groups agree with the model" (steps: ListSteps, wording: Wording, parts: PartLimit?) {
  expect_as_model(nested_list(steps), wording, parts)
}

test "a measure that grows with the columns agrees with the model" (
  days: [(Priority, Spelling); 6],
  steps: ListSteps,
  wording: Wording,
  parts: PartLimit?,
  scale: Scale,
) {
  expect_as_model(nested_list(steps), wording, parts, scale)
  expect_as_model(run_of(days) + nested_list(steps.first_items(3)), wording, parts, scale)
}

test "under any measure, the phrase fits and the model's next fuller one doesn't" (
  steps: ListSteps,
  wording: Wording,
  measure: Measure,
) {
  entries = nested_list(steps)
  room = Room { measure: odd_width(_, measure) }
  for band in bands(entries, wording, room) {
    choices = model_choices(entries, band.too_long, wording)
    widths = choices.map(choice => odd_width(choice.text, measure))
    for width in band.among(widths).filter(width => width >= widths[widths.size - 1]) {
      phrase = prose.fit(entries, Room { ..room, width }, wording.style())
      at = choices.find_where(c => c.text == phrase.text and c.hidden == phrase.hidden)
        else panic("the rules don't allow {phrase.text}")

      expect widths[at] <= width
      expect at == 0 or (widths[0] > width and widths[at - 1] > width)
    }
  }
}
