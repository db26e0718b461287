// Finds the earliest step of hiding whose phrase fits. A step is an index into an order of hiding,
// which comes from hiding.stet if groups are kept whole, and otherwise from shortening.stet.
//
// Hiding more doesn't always shorten a phrase, since it can break a range. So a plain binary search
// could miss the best step, and writing the phrase for each would take quadratic time. Instead,
// forecasts of the widths say which steps to try, and only a phrase that has been written and
// measured is trusted.

part of prose

// An order of hiding, which has a phrase for each step.
type Order = whole_groups([Cutoff]) | inside_groups(read Tree, read Verdicts)

// Returns the phrase for a step, if it fits.
fn Fitting.phrase_at(self, order: Order, step: Size) -> Phrase? {
  proved require is_order_for(order, self)
  claim if result is some(phrase) { is_found_at(phrase, self, order, step) }
  claim if result is none { is_ruled_out(self, order, step) }

  match order {
    :whole_groups(cutoffs) => @shortened(cutoffs[step])
    :inside_groups(tree, verdicts) => @phrase_for(tree.plan_at(step, verdicts))
  }
}

// Returns the earliest step in `first..=last` that's found to fit, and its phrase.
fn Fitting.first_that_fits(
  self,
  order: Order,
  first: Size,
  last: Size,
  leads: Leads,
) -> (Size, Phrase)? {
  proved require is_order_for(order, self)

  // Whatever the leads, the step before the one that's found doesn't fit.
  claim if result is some((step, phrase)) {
    is_found_at(phrase, self, order, step)
      and (step <= first or is_ruled_out(self, order, step - 1))
  }

  claim if result is none { is_ruled_out(self, order, last) }

  // If nothing promising fits, that leaves the narrowest phrase before the last, and the last.
  starts = leads.promising + leads.narrowing.last_items(1) + [last]
  for tried, start in starts {
    invariant if tried == starts.size { is_ruled_out(self, order, last) }

    var best = @phrase_at(order, start) else continue

    // A forecast is too high if a measure gives a text less than the sum of its pieces, so an
    // earlier step may fit too.
    var low = first, high = start
    while low < high {
      invariant is_found_at(best, self, order, high)
      invariant low == first or (first < low <= high and is_ruled_out(self, order, low - 1))

      step = step_to_try(low, high, leads.narrowing, trusts_forecast: high == start)
      if @phrase_at(order, step) is some(fuller) {
        best = fuller
        high = step
      } else {
        low = step + 1
      }
    }

    return (high, best)
  }

  none
}

// Chooses a step in `low..high`, and a narrowing one while there are any. The forecast is usually
// right, so this takes the last until one has fitted, and only then bisects.
fn step_to_try(low: Size, high: Size, narrowing: [Size], trusts_forecast: Bool) -> Size {
  proved require low < high
  claim low <= result < high

  untried = narrowing.filter(step => low <= step < high)
  if untried.is_empty() {
    return if trusts_forecast { high - 1 } else { (low + high) / 2 }
  }

  untried[if trusts_forecast { untried.size - 1 } else { untried.size / 2 }]
}

// The steps before the last that are worth trying, in order. Each order of hiding finds its own,
// since whole groups need only one estimate, and shortened ones need a costlier survey.
data Leads {
  // These are expected to fit.
  promising: List<Size>,

  // These have fewer columns than any earlier step. If the measure grows with the columns, as a
  // count of lines does, the best step is among them, and so they can be bisected even though the
  // measure doesn't add up.
  narrowing: List<Size> = [],
}

// What's expected of a step's phrase. The width is exact if a text's width is the sum of its
// pieces'. A step that leaves too many parts has no forecast.
data Forecast {
  step: Size,
  width: i128,

  // The step can also give a phrase whose width hasn't been estimated.
  may_be_narrower: Bool = false,
}

fn Forecast.may_fit(self, room: Room) -> Bool {
  most = room.width else return true
  @may_be_narrower or @width <= most
}

// A forecast is too low if a measure gives a text more than the sum of its pieces, as when it
// rounds down. Each try writes the whole list, so after this many, bisecting is cheaper.
const most_promising = 8

fn promising_steps(in_room: [Forecast], room: Room) -> List<Size> {
  in_room.filter(one => one.may_fit(room)).first_items(most_promising).map(one => one.step)
}

fn narrowing_among(in_columns: [Forecast]) -> List<Forecast> {
  var found = List<Forecast>(), narrowest: i128? = none
  for one in in_columns {
    if narrowest is some(width) and one.width >= width { continue }
    found.push(one)
    narrowest = one.width
  }

  found
}

// If the measure grows with the columns, filler as wide as a phrase shows whether it fits. That's
// much cheaper than writing the phrase, and so saves most of the bisecting.
fn first_to_fit_as_filler(narrower: [Forecast], room: Room) -> Size? {
  most = try room.width
  too_wide = narrower.partition_point(one => room.measure("x".repeat(Int(one.width))) > most)
  narrower.get(too_wide)?.step
}

fn Room.in_columns(self) -> Room { Room { ..self, measure: unicode.display_width } }

// Whether it takes more than a phrase's columns and parts to know if it fits.
fn Room.needs_measuring(self) -> Bool { @width is not none and self != @in_columns() }
