import ./test/support/lists { ShapeSteps, nested_shapes }
import ./test/support/styles { LinkSize, linked, linked_style }
import ./test/support/widths { visible_width }

test "each estimate is exact, however long the names, the labels and the locale's words are" (
  steps: ShapeSteps,
  conjunction: Conjunction,
  is_closed: Bool,
  sizes: [LinkSize; 3],
  size_in_locale: LinkSize,
) {
  set_time_limit(120s)
  style = linked_style(conjunction, is_closed, size_in_locale)
  entries = arranged(nested_shapes(steps).map(entry => linked(entry, sizes)))
  unmarked = List.filled(entries.size, false)
  room = Room { measure: visible_width }
  cutoffs = hiding_order(entries, unmarked)
  for one in forecasts(entries, cutoffs, room, style) {
    phrase = compose(entries, cutoffs[one.step].plan(entries, unmarked), style)
    expect one.width == visible_width(phrase.text)
  }
}
