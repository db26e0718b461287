import ./test/support/lists { Few, Shape, ShapeSteps, entry_for, nested_shapes }
import ./test/support/widths { bytes_in, padded_size, visible_width, without_tags }

// The plain version of `fit`, which writes out the phrase for every cutoff.
fn plain_fit(entries: [Entry], room: Room, style: Style) -> Phrase? {
  whole = join(entries, style)
  if room.holds(whole) { return whole }

  ordered = arranged(entries)
  too_long = too_long_among(ordered, room, style)
  fitting = Fitting { entries: ordered, too_long, room, style }
  if fitting.naming_first_to_go() is some(named) { return named }
  for cutoff in hiding_order(ordered, too_long) {
    if fitting.shortened(cutoff) is some(phrase) { return phrase }
  }

  none
}

fn fitted(entries: [Entry], room: Room, style: Style = Style {}) -> Phrase? {
  some(fit(entries, room, style)) catch NoRoom(_) { none }
}

// No two of its patterns have the same width, so using the wrong one shows.
fn uneven_locale() -> Locale {
  joining = Joining {
    pair: Pattern { before: "<", between: " y " },
    series: Pattern { between: " y ", after: ">>" },
    with_groups: Pattern { between: ",,, y " },
    with_semicolons: Pattern { before: "<<", between: "; o ", after: ">" },
  }

  Locale {
    ..spanish(),
    all_of: joining,
    one_of: Joining.of_word("o bien", serial_comma: true),
    range: Pattern { before: "de ", between: " o ", after: "." },
    separator: "、",
    semicolon: " ;; ",
    forms: [Form { usual: " o ", instead: " uuu ", applies_before: starts_with_spanish_o }],
  }
}

type Sketches = List<(Shape, Few, Few)> where it.size <= 10

test "the estimate misses no phrase, and proposes none in vain" (
  sketches: Sketches,
  shortest: Few,
  conjunction: Conjunction,
  marks: [Bool; 10],
) {
  entries = sketches.map(((shape, position, priority)) => entry_for(shape, position, priority))
  style = Style { locale: uneven_locale(), conjunction, shortest_range: 2 + shortest / 2 }
  ordered = arranged(entries)
  too_long = marks[..ordered.size]
  cutoffs = hiding_order(ordered, too_long)
  for step, cutoff in cutoffs {
    phrase = compose(ordered, cutoff.plan(ordered, too_long), style)
    width = unicode.display_width(phrase.text)
    parts = phrase.parts.size
    for room in [
      Room { width },
      Room { width: width - 1 },
      Room { parts },
      Room { parts: parts + 1 },
    ] {
      expect fitted(entries, room, style) == plain_fit(entries, room, style)
      if phrase.hidden_count > 1 and not phrase.parts.is_empty() {
        forecast = forecasts(ordered, cutoffs, room, style).first_where(one => one.step == step)
        expect (forecast is some(one) and one.may_fit(room)) == room.holds(phrase)
      }
    }

    too_few_parts = Room { width, parts, measure: padded_size(_, 6) }
    fitting = Fitting { entries: ordered, too_long, room: too_few_parts, style }
    expect not fitting.leads_among(cutoffs).narrowing.has(step)
  }
}

test "an item is too long from just below the width of its phrase with a count" (
  conjunction: Conjunction,
) {
  style = uneven_style(conjunction, 2, is_closed: true)
  entries = [item(each("東京", "Paris, TX"))] + List.filled(each(0, 1, 8), item("Ann"))
  roles = List.filled_by(entries.size, i => if i == 0 { Role.shown } else { Role.hidden })
  width = unicode.display_width(compose(entries, Plan { roles }, style).text)
  expect not too_long_among(entries, Room { width }, style)[0]
  expect too_long_among(entries, Room { width: width - 1 }, style)[0]
}

fn squared_size(text: Str) -> Int { text.size * text.size }

test "a phrase fits even if the measure doesn't add up" {
  room = Room { width: 30 * 30, measure: squared_size }
  expect fit(List.filled(9, item("Annabel")), room).text == "Annabel and eight others"
}

fn lines_of(text: Str, columns: Int) -> Int { unicode.display_width(text).ceil_div(columns) }

test "a measure that counts lines doesn't bring the bare count too soon" {
  crowd = List.filled(20, item("Annabel"))
  expect fit(crowd, Room { width: 1, measure: lines_of(_, 40) }).text
    == "Annabel, Annabel, Annabel, and 17 others"
  expect fit(crowd, Room { width: 4, measure: lines_of(_, 40) }).hidden_count == 4
}

test "a phrase that fits on one line is found, even if the count alone doesn't fit" {
  guests = items(["Ana", "Benedicto", "Cornelia"])
  room = Room { width: 1, measure: lines_of(_, 13) }
  expect fit(guests, room, Style { locale: spanish() }).text == "Ana y dos más"
}

test "a range that fits on one line is found, even if its beginning doesn't fit" {
  names = ["Monday", "Tuesday", "Wednesday", "Thursday", "Friday"]
  days = List.filled_by(5, day => item(names[day], position: day))
  entries = days + items(["public holidays", "school holidays"])
  expect fit(entries, Room { width: 1, measure: lines_of(_, 36) }).text
    == "Monday through Friday and two others"
}

test "a measure that adds padding gives the same phrase as a narrower room" {
  (size, width) = (each(1, 2, 3, 12), each(9..110))
  crowd = List.filled(size, item("Annabel"))
  padded = Room { width: width + 6, measure: padded_size(_, 6) }
  expect fitted(crowd, padded) == fitted(crowd, Room { width })
}

fn endless_if_multiline(text: Str) -> Int {
  if text.has('\n') { Int.max_value() } else { text.size }
}

test "a measure may rule a text out by giving it the largest width" {
  room = Room { width: 80, measure: endless_if_multiline }
  expect fit(items(["Ann", "B\nob", "C\ny", "Di"]), room).text == "Ann, Di, and two others"
}

fn tokens_in(text: Str) -> Int { text.size / 4 }

test "a measure that rounds down doesn't make a long list slow" {
  crowd = List.filled(20_000, item("Annabel"))
  expect fit(crowd, Room { width: 20_000, measure: tokens_in }).hidden_count == 11_113
}

// Every pattern here changes its width before some words, and the label's may not close.
fn uneven_style(conjunction: Conjunction, shortest: Few, is_closed: Bool) -> Style {
  locale = Locale {
    ..uneven_locale(),
    labeled: Pattern { between: " o ", after: if is_closed { "]" } else { "" } },
    forms: [
      Form { usual: " o ", instead: " uuu ", applies_before: starts_with_spanish_o },
      Form { usual: " y ", instead: " yyyy ", applies_before: starts_with_spanish_o },
      Form { usual: " o ", instead: "/", applies_before: starts_with_bracket },
    ],
  }

  Style { locale, conjunction, shortest_range: 2 + shortest / 2 }
}

fn starts_with_bracket(text: Str) -> Bool { text.starts_with("(") or text.starts_with("<") }

test "a row has the width and the break of its group, whichever entries are shown" (
  sketches: Sketches,
  shortest: Few,
  conjunction: Conjunction,
  is_closed: Bool,
) {
  style = uneven_style(conjunction, shortest, is_closed)
  members = sketches.map(((shape, position, priority)) => entry_for(shape, position, priority))
  entries = arranged(members)
  branch = Branch {
    slots: entries.map(entry => Slot.whole(entry)),
    conjunction,
    label: "Staff",
    item_count: count_items(entries),
    parent: Spot { branch: outer, index: 0 },
  }

  room = Room {}
  var row = Row(branch, room, style), roles = List.filled(entries.size, Role.hidden)
  for cutoff in reverse hiding_order(entries, List.filled(entries.size, false)) {
    row.show(cutoff.index, entries[cutoff.index].item_count())
    roles[cutoff.index] = :shown
    if row.count == 1 { continue }

    (shown, _) =
      split_group(group(entries, conjunction, "Staff"), Plan { roles }, style.shortest_range)
    piece = write_part(shown, style.locale)
    expect row.extent().width == unicode.display_width(piece.text)
    expect row.extent().opening.strongest == piece.strongest
  }
}

fn expect_exact_survey(entries: [Entry], too_long: [Bool], room: Room, style: Style) {
  tree = Tree(entries, too_long, style.conjunction)
  last = tree.omissions.size - 1
  in_columns = Survey(tree, 0, last, room.in_columns(), style)
  in_room = Survey(tree, 0, last, room, style, in_columns.verdicts)
  for step in 0..last {
    plan = tree.plan_at(step, in_columns.verdicts)
    var phrases: List<Phrase> = [compose(entries, plan, style)]
    if phrases[0].outer_count() == 1 {
      named = plan.unhiding(:apart)
      for way in [plan.unhiding(:shown), named, named.with_full_runs(entries)] {
        phrases.push(compose(entries, way, style))
      }
    }

    phrases.retain(phrase => room.holds(phrase))
    expect in_columns.forecasts.first_where(one => one.step == step)?.width
      == phrases.map(phrase => i128(unicode.display_width(phrase.text))).min()
    expect in_room.forecasts.first_where(one => one.step == step)?.width
      == phrases.map(phrase => i128(room.measure(phrase.text))).min()
  }
}

test "a survey has the width of every step, in columns or in a measure that adds up" (
  steps: ShapeSteps,
  shortest: Few,
  conjunction: Conjunction,
  is_closed: Bool,
  parts: Few?,
  marks: [Bool; 16],
) {
  style = uneven_style(conjunction, shortest, is_closed)
  entries = arranged(nested_shapes(steps))
  too_long = List.filled_by(entries.size, i => marks[i] and entries[i] is :item(_))
  expect_exact_survey(entries, too_long, Room { parts, measure: bytes_in }, style)
}

// One medium link is short enough to be written out at each step, but two together aren't.
table LinkSize | letters: Size {
  short        | 1
  medium       | 70
  long         | 200
}

fn link(text: Str, size: LinkSize) -> Text {
  if text.is_empty() { "" } else { "<a href={"x".repeat(size.letters)}>{text}</a>" }
}

// Each size is used at another depth, so long texts are found both inside and around short ones.
fn linked(entry: Entry, sizes: [LinkSize; 3]) -> Entry {
  match entry {
    :item(one) => :item(Item { ..one, text: link(one.text, sizes[one.text.size % 3]) })
    :group(inner) => group(
      inner.entries.map(member => linked(member, [sizes[1], sizes[2], sizes[0]])),
      inner.conjunction,
      link(inner.label, sizes[0]),
    )
  }
}

fn shows_spanish_o(text: Str) -> Bool { starts_with_spanish_o(without_tags(text)) }

// Some of the locale's words are links too, and its forms test the first word that's seen.
fn linked_style(conjunction: Conjunction, is_closed: Bool, size: LinkSize) -> Style {
  joining = Joining.of_word("o")
  locale = Locale {
    ..spanish(),
    all_of: Joining { ..joining, series: Pattern { before: link("¡", size), between: ", o " } },
    one_of: joining,
    range: Pattern { before: link("«", size), between: " o " },
    labeled: Pattern { between: " o ", after: if is_closed { link("]", size) } else { "" } },
    count_alone: english_count(_, link("item", size), link("items", size)),
    open_bracket: link("(", size),
    forms: [Form { usual: " o ", instead: " uuu ", applies_before: shows_spanish_o }],
  }

  Style { locale, conjunction, shortest_range: 2 }
}

test "each estimate is exact, however long the names, the labels and the locale's words are" (
  steps: ShapeSteps,
  conjunction: Conjunction,
  is_closed: Bool,
  sizes: [LinkSize; 3],
  size_in_locale: LinkSize,
) {
  set_time_limit(120s)
  style = linked_style(conjunction, is_closed, size_in_locale)
  entries = arranged(nested_shapes(steps).map(entry => linked(entry, sizes)))
  unmarked = List.filled(entries.size, false)
  room = Room { measure: visible_width }
  expect_exact_survey(entries, unmarked, room, style)

  cutoffs = hiding_order(entries, unmarked)
  for one in forecasts(entries, cutoffs, room, style) {
    phrase = compose(entries, cutoffs[one.step].plan(entries, unmarked), style)
    expect one.width == visible_width(phrase.text)
  }
}
