import ./test/support/lists { Few, Shapes, shaped }
import ./test/support/styles { uneven_locale }
import ./test/support/widths { padded_size }

// The plain version of `fit`, which writes out the phrase for every cutoff.
fn plain_fit(entries: [Entry], room: Room, style: Style) -> Phrase? {
  whole = join(entries, style)
  if room.holds(whole) { return whole }

  ordered = arranged(entries)
  too_long = too_long_among(ordered, room, style)
  fitting = Fitting { entries: ordered, too_long, room, style }
  if fitting.naming_first_to_go() is some(named) { return named }
  for cutoff in hiding_order(ordered, too_long) {
    if fitting.shortened(cutoff) is some(phrase) { return phrase }
  }

  none
}

fn fitted(entries: [Entry], room: Room, style: Style = Style {}) -> Phrase? {
  some(fit(entries, room, style)) catch NoRoom(_) { none }
}

test "the search misses no phrase, and no forecast proposes one in vain" (
  shapes: Shapes,
  shortest: Few,
  conjunction: Conjunction,
  marks: [Bool; 10],
) {
  entries = shaped(shapes)
  style = Style { locale: uneven_locale(), conjunction, shortest_range: 2 + shortest / 2 }
  ordered = arranged(entries)
  too_long = marks[..ordered.size]
  cutoffs = hiding_order(ordered, too_long)
  for step, cutoff in cutoffs {
    phrase = compose(ordered, cutoff.plan(ordered, too_long), style)
    width = unicode.display_width(phrase.text)
    parts = phrase.parts.size
    for room in [
      Room { width },
      Room { width: width - 1 },
      Room { parts },
      Room { parts: parts + 1 },
    ] {
      expect fitted(entries, room, style) == plain_fit(entries, room, style)
      if phrase.hidden_count > 1 and not phrase.parts.is_empty() {
        forecast = forecasts(ordered, cutoffs, room, style).first_where(one => one.step == step)
        expect (forecast is some(one) and one.may_fit(room)) == room.holds(phrase)
      }
    }

    too_few_parts = Room { width, parts, measure: padded_size(_, 6) }
    fitting = Fitting { entries: ordered, too_long, room: too_few_parts, style }
    expect not fitting.leads_among(cutoffs).narrowing.has(step)
  }
}

// Gives a width of 0 to the phrases of the steps that are to fit. Each step hides one #.
fn chosen_width(text: Str, fits: [Bool; 8]) -> Int {
  shown = text.count("#")
  Int(shown == 8 or not fits[7 - shown])
}

type EarlyStep = Size where it <= 6

test "whatever its leads, the search ends at a step that fits, just after one that doesn't" (
  fits: [Bool; 8],
  promising: List<EarlyStep>,
  narrowing: List<EarlyStep>,
) {
  // Each entry has two items, so that none is a lone item.
  entries = List.filled(8, group(items(["#", "y"])))
  too_long = List.filled(8, false)
  cutoffs = hiding_order(entries, too_long)
  (room, style) = (Room { width: 0, measure: chosen_width(_, fits) }, Style {})
  fitting = Fitting { entries, too_long, room, style }
  leads = Leads {
    promising: promising.map(step => Size(step)),
    narrowing: narrowing.map(step => Size(step)),
  }

  match fitting.first_that_fits(:whole_groups(cutoffs), 0, 7, leads) {
    some((step, _)) => expect fits[step] and (step == 0 or not fits[step - 1])
    none => expect not fits[7] and not promising.any(step => fits[step])
  }
}

fn squared_size(text: Str) -> Int { text.size * text.size }

test "a phrase fits even if the measure doesn't add up" {
  room = Room { width: 30 * 30, measure: squared_size }
  expect fit(List.filled(9, item("Annabel")), room).text == "Annabel and eight others"
}

fn lines_of(text: Str, columns: Int) -> Int { unicode.display_width(text).ceil_div(columns) }

test "a measure that counts lines doesn't bring the bare count too soon" {
  crowd = List.filled(20, item("Annabel"))
  expect fit(crowd, Room { width: 1, measure: lines_of(_, 40) }).text
    == "Annabel, Annabel, Annabel, and 17 others"
  expect fit(crowd, Room { width: 4, measure: lines_of(_, 40) }).hidden_count == 4
}

test "a phrase that fits on one line is found, even if the count alone doesn't fit" {
  guests = items(["Ana", "Benedicto", "Cornelia"])
  room = Room { width: 1, measure: lines_of(_, 13) }
  expect fit(guests, room, Style { locale: spanish() }).text == "Ana y dos más"
}

test "a range that fits on one line is found, even if its beginning doesn't fit" {
  names = ["Monday", "Tuesday", "Wednesday", "Thursday", "Friday"]
  days = List.filled_by(5, day => item(names[day], position: day))
  entries = days + items(["public holidays", "school holidays"])
  expect fit(entries, Room { width: 1, measure: lines_of(_, 36) }).text
    == "Monday through Friday and two others"
}

test "a measure that adds padding gives the same phrase as a narrower room" {
  (size, width) = (each(1, 2, 3, 12), each(9..110))
  crowd = List.filled(size, item("Annabel"))
  padded = Room { width: width + 6, measure: padded_size(_, 6) }
  expect fitted(crowd, padded) == fitted(crowd, Room { width })
}

fn endless_if_multiline(text: Str) -> Int {
  if text.has('\n') { Int.max_value() } else { text.size }
}

test "a measure may rule a text out by giving it the largest width" {
  room = Room { width: 80, measure: endless_if_multiline }
  expect fit(items(["Ann", "B\nob", "C\ny", "Di"]), room).text == "Ann, Di, and two others"
}

fn tokens_in(text: Str) -> Int { text.size / 4 }

test "a measure that rounds down doesn't make a long list slow" {
  crowd = List.filled(20_000, item("Annabel"))
  expect fit(crowd, Room { width: 20_000, measure: tokens_in }).hidden_count == 11_113
}
