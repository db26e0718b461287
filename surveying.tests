import ./test/support/lists { Few, ShapeSteps, nested_shapes }
import ./test/support/styles { LinkSize, linked, linked_style, uneven_style }
import ./test/support/widths { bytes_in, visible_width }

fn expect_exact_survey(entries: [Entry], too_long: [Bool], room: Room, style: Style) {
  tree = Tree(entries, too_long, style.conjunction)
  last = tree.omissions.size - 1
  in_columns = Survey(tree, 0, last, room.in_columns(), style)
  in_room = Survey(tree, 0, last, room, style, in_columns.verdicts)
  for step in 0..last {
    plan = tree.plan_at(step, in_columns.verdicts)
    var phrases: List<Phrase> = [compose(entries, plan, style)]
    if phrases[0].outer_count() == 1 {
      named = plan.unhiding(:apart)
      for way in [plan.unhiding(:shown), named, named.with_full_runs(entries)] {
        phrases.push(compose(entries, way, style))
      }
    }

    phrases.retain(phrase => room.holds(phrase))
    expect in_columns.forecasts.first_where(one => one.step == step)?.width
      == phrases.map(phrase => i128(unicode.display_width(phrase.text))).min()
    expect in_room.forecasts.first_where(one => one.step == step)?.width
      == phrases.map(phrase => i128(room.measure(phrase.text))).min()
  }
}

test "a survey has the width of every step, in columns or in a measure that adds up" (
  steps: ShapeSteps,
  shortest: Few,
  conjunction: Conjunction,
  is_closed: Bool,
  parts: Few?,
  marks: [Bool; 16],
) {
  style = uneven_style(conjunction, shortest, is_closed)
  entries = arranged(nested_shapes(steps))
  too_long = List.filled_by(entries.size, i => marks[i] and entries[i] is :item(_))
  expect_exact_survey(entries, too_long, Room { parts, measure: bytes_in }, style)
}

test "a survey is exact, however long the names, the labels and the locale's words are" (
  steps: ShapeSteps,
  conjunction: Conjunction,
  is_closed: Bool,
  sizes: [LinkSize; 3],
  size_in_locale: LinkSize,
) {
  set_time_limit(120s)
  style = linked_style(conjunction, is_closed, size_in_locale)
  entries = arranged(nested_shapes(steps).map(entry => linked(entry, sizes)))
  unmarked = List.filled(entries.size, false)
  expect_exact_survey(entries, unmarked, Room { measure: visible_width }, style)
}
