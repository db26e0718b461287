// Gives a width of 0 to the phrases of the steps that are to fit. Each step hides one #.
fn chosen_width(text: Str, fits: [Bool; 8]) -> Int {
  shown = text.count("#")
  Int(shown == 8 or not fits[7 - shown])
}

type EarlyStep = Size where it <= 6

test "whatever its leads, the search ends at a step that fits, just after one that doesn't" (
  fits: [Bool; 8],
  promising: List<EarlyStep>,
  narrowing: List<EarlyStep>,
) {
  // Each entry has two items, so that none is a lone item.
  entries = List.filled(8, group(items(["#", "y"])))
  too_long = List.filled(8, false)
  cutoffs = hiding_order(entries, too_long)
  (room, style) = (Room { width: 0, measure: chosen_width(_, fits) }, Style {})
  fitting = Fitting { entries, too_long, room, style }
  leads = Leads {
    promising: promising.map(step => Size(step)),
    narrowing: narrowing.map(step => Size(step)),
  }

  match fitting.first_that_fits(:whole_groups(cutoffs), 0, 7, leads) {
    some((step, _)) => expect fits[step] and (step == 0 or not fits[step - 1])
    none => expect not fits[7] and not promising.any(step => fits[step])
  }
}
