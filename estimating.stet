// Forecasts the width of the phrase for each cutoff. This reveals the entries one by one, most
// important first, and keeps a running total of the width.

part of prose

// The totals of some pieces, without the punctuation between them. The widths come from the
// caller's measure, so their sum may not fit in an Int.
data Tally { census: Census = Census {}, width: i128 = 0 }

fn Tally.plus(self, other: Tally, times: Int = 1) -> Tally {
  census = Census {
    pieces: @census.pieces + times * other.census.pieces,
    with_conjunction: @census.with_conjunction + times * other.census.with_conjunction,
    with_comma: @census.with_comma + times * other.census.with_comma,
  }

  Tally { census, width: @width + times * other.width }
}

fn Tally.minus(self, other: Tally) -> Tally { @plus(other, times: -1) }

// The width of these pieces, of which there's at least one, with a count after them.
fn Tally.width_with_count(self, hidden_count: Int, room: Room, style: Style) -> i128 {
  count = write_count(hidden_count, style.locale)
  var census = @census
  census.add(count)
  marks = style.locale.punctuation(style.conjunction, census)
  separators: i128 = (@census.pieces - 1) * room.measure(marks.separator)
  @width + separators + room.measure(style.locale.fill(marks.ending, "", count.text))
}

type Estimate {
  entries: [Entry],
  shortest_range: RangeSize,
  ruler: Ruler,

  // Of each entry by itself. Only these are used from then on, since a text may be very long.
  extents: List<Extent>,

  // At each index, the total of the entries before it, if none were in a range.
  named_before: List<Tally>,

  // At each end of a run that's been revealed, the index of its other end. It's none while hidden.
  other_end: List<Size?>,

  revealed: Tally = Tally {},
}

fn Estimate.new(entries: [Entry], room: Room, style: Style) -> Estimate {
  ruler = Ruler { room, locale: style.locale }
  extents = List.filled_by(entries.size, index => {
    ruler.extent_of(write_part(part_for(entries[index], style.shortest_range), style.locale), index)
  })

  var named_before: List<Tally> = [Tally {}]
  for index, extent in extents {
    named_before.push(named_before[index].plus(ruler.tally(extent)))
  }

  Estimate {
    entries,
    shortest_range: style.shortest_range,
    ruler,
    extents,
    named_before,
    other_end: List.filled(entries.size, none),
  }
}

// Shows one more entry, which may join the runs on either side of it into one.
fn Estimate.show(edit self, index: Size) {
  var first = index, last = index
  if index > 0 and @other_end[index - 1] is some(start) and @continues_run(index) {
    first = start
    @add_run(first, index - 1, times: -1)
  }

  if index + 1 < @entries.size
      and @other_end[index + 1] is some(end)
      and @continues_run(index + 1) {
    last = end
    @add_run(index + 1, last, times: -1)
  }

  @add_run(first, last, times: 1)
  @other_end[first] = last
  @other_end[last] = first
}

// Takes each range that's been revealed apart into its names. No more can be shown after this.
fn Estimate.name_runs_in_full(edit self) {
  for first in 0..@entries.size {
    last = @other_end[first] else continue
    @add_run(first, last, times: -1)
    @revealed = @revealed.plus(@by_name(first, last))
    for index in first..=last { @other_end[index] = none }
  }
}

fn Estimate.continues_run(self, index: Size) -> Bool {
  is_successor(@entries[index - 1], @entries[index])
}

fn Estimate.add_run(edit self, first: Size, last: Size, times: Int) {
  tally = match @range(first, last) {
    some(extent) => @ruler.tally(extent)
    none => @by_name(first, last)
  }

  @revealed = @revealed.plus(tally, times)
}

fn Estimate.by_name(self, first: Size, last: Size) -> Tally {
  @named_before[last + 1].minus(@named_before[first])
}

// Returns none if the run is too short to be a range.
fn Estimate.range(edit self, first: Size, last: Size) -> Extent? {
  if last + 1 - first < @shortest_range { return none }
  @ruler.range(@extents[first], @extents[last])
}

// Has one for each cutoff that shows something and leaves few enough parts, from the one that hides
// least.
fn forecasts(entries: [Entry], cutoffs: [Cutoff], room: Room, style: Style) -> List<Forecast> {
  var estimate = Estimate(entries, room, style), hidden_count = count_items(entries)
  var found = List<Forecast>()
  for step in reverse 1..cutoffs.size {
    index = cutoffs[step].index
    estimate.show(index)
    hidden_count -= entries[index].item_count()
    if room.parts is some(most) and estimate.revealed.census.pieces >= most { continue }
    width = estimate.revealed.width_with_count(hidden_count, room, style)
    var forecast = Forecast { step: step - 1, width }
    forecast.allow_for_lone_item(hidden_count)
    found.push(forecast)
  }

  found.reverse()
  found
}
