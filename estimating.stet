// Forecasts the width of every step's phrase for searching.stet, without writing the phrases. It
// starts with everything hidden, reveals the entries one by one, and keeps a running total.
//
// Each of these is built on those before it.
// - An `Extent` (extents.stet) stands for a piece of text, such as a name, a range or a group. It
//   has the piece's width, and just enough of its text to choose the marks and words around it.
// - A `Ruler` (extents.stet) measures pieces, and combines extents as writing.stet combines texts.
// - An `Estimate` (here) is the running total for one list. If groups are kept whole, `forecasts`
//   needs just one, for the outer list.
// - A `Row` (rows.stet) adds a label and a count to an estimate. If groups are shortened, there's
//   one for each branch, and its extent is an entry in the row around it.
// - A `Survey` (surveying.stet) then has the forecasts. A `Surveyor` makes it, by taking all of the
//   rows through the steps.

part of prose

// The width of one list, kept up to date as its entries are revealed.
type Estimate {
  conjunction: Conjunction,
  shortest_range: RangeSize,
  ruler: Ruler,

  // Of each entry by itself. Only these are used from then on, since a text may be very long.
  extents: List<Extent>,

  // Whether each entry comes directly after the one before it in a sequence.
  continues_run: List<Bool>,

  // At each index, the total of the entries before it, if none were in a range.
  named_before: List<Tally>,

  // At each end of a run that's been revealed, the index of its other end. It's none while hidden.
  other_end: List<Size?>,

  // The total of what's been revealed, and the indexes of its first and last entries.
  revealed: Tally = Tally {},
  ends: (Size, Size)? = none,
}

// Every entry starts hidden. Where `entry_at` gives none, the extent is left for `show_apart`.
fn Estimate.new(
  size: Size,
  entry_at: fn(Size) -> read Entry?,
  conjunction: Conjunction,
  room: Room,
  style: Style,
) -> Estimate {
  ruler = Ruler { room, locale: style.locale }
  extents = List.filled_by(size, index => {
    entry = entry_at(index) else return Extent.empty()
    ruler.part(part_for(entry, style.shortest_range), index)
  })

  continues_run = List.filled_by(size, index => {
    index > 0
      and entry_at(index - 1) is some(previous)
      and entry_at(index) is some(next)
      and is_successor(previous, next)
  })

  var named_before: List<Tally> = [Tally {}]
  for index, extent in extents {
    named_before.push(named_before[index].plus(ruler.tally(extent)))
  }

  Estimate {
    conjunction,
    shortest_range: style.shortest_range,
    ruler,
    extents,
    continues_run,
    named_before,
    other_end: List.filled(size, none),
  }
}

// Shows one more entry, which may join the runs on either side of it into one.
fn Estimate.show(edit self, index: Size) {
  var first = index, last = index
  if @continues_run[index] and @other_end[index - 1] is some(start) {
    first = start
    @add_run(first, index - 1, times: -1)
  }

  if index + 1 < @extents.size
      and @continues_run[index + 1]
      and @other_end[index + 1] is some(end) {
    last = end
    @add_run(index + 1, last, times: -1)
  }

  @add_run(first, last, times: 1)
  @other_end[first] = last
  @other_end[last] = first
  @extend_ends(index)
}

// Shows an entry outside any run, with an extent that's given here and may change later.
fn Estimate.show_apart(edit self, index: Size, take extent: Extent) {
  @revealed = @revealed.plus(@ruler.tally(extent))
  @extents[index] = extent
  @extend_ends(index)
}

// Gives a new extent to an entry that's shown apart.
fn Estimate.change(edit self, index: Size, take extent: Extent) {
  @revealed = @revealed.minus(@ruler.tally(@extents[index]))
  @show_apart(index, extent)
}

// The same, but only if nothing but the width differs. Returns the growth, which is the list's too.
fn Estimate.widen(edit self, index: Size, extent: Extent) -> i128? {
  if extent.opening != @extents[index].opening { return none }
  growth = extent.width - @extents[index].width
  @extents[index].width = extent.width
  @revealed.width += growth
  growth
}

// Takes each range that's been revealed apart into its names. No more can be shown after this.
fn Estimate.name_runs_in_full(edit self) {
  for first in 0..@extents.size {
    last = @other_end[first] else continue
    @add_run(first, last, times: -1)
    @revealed = @revealed.plus(@by_name(first, last))
    for index in first..=last { @other_end[index] = none }
  }
}

// The number of names, ranges and groups that have been revealed.
fn Estimate.piece_count(self) -> Int { @revealed.census.pieces }

// The extent of what `join_with_count` would write.
fn Estimate.extent_with_count(edit self, count: Int) -> Extent {
  (first, last) = @ends else return @ruler.count_alone(count)
  if @piece_count() == 1 and count == 0 { return @piece_at(first) }

  initial = @piece_at(first)
  final = if count > 0 { @ruler.count_of_others(count) } else { @piece_at(last) }
  total = if count > 0 { @revealed.plus(@ruler.tally(final)) } else { @revealed }
  @ruler.list(total, @conjunction, initial, final)
}

// Just the width, of a list that shows something and has a count.
fn Estimate.width_with_count(self, count: Int) -> i128 {
  @ruler.width_ending_in_count(@revealed, @conjunction, count)
}

fn Estimate.extend_ends(edit self, index: Size) {
  (first, last) = @ends else (index, index)
  @ends = (min(first, index), max(last, index))
}

fn Estimate.add_run(edit self, first: Size, last: Size, times: Int) {
  tally = match @range(first, last) {
    some(extent) => @ruler.tally(extent)
    none => @by_name(first, last)
  }

  @revealed = @revealed.plus(tally, times)
}

fn Estimate.by_name(self, first: Size, last: Size) -> Tally {
  @named_before[last + 1].minus(@named_before[first])
}

// Returns none if the run is too short to be a range.
fn Estimate.range(edit self, first: Size, last: Size) -> Extent? {
  if last + 1 - first < @shortest_range { return none }
  @ruler.range(@extents[first], @extents[last])
}

// The piece that has the first or the last entry that's shown.
fn Estimate.piece_at(edit self, end: Size) -> Extent {
  if @other_end[end] is some(other) and @range(min(end, other), max(end, other)) is some(extent) {
    return extent
  }

  @extents[end]
}

// Has one for each cutoff that shows something and leaves few enough parts, from the one that hides
// least.
fn forecasts(entries: [Entry], cutoffs: [Cutoff], room: Room, style: Style) -> List<Forecast> {
  var estimate = Estimate(entries.size, i => entries[i], style.conjunction, room, style)
  var hidden_count = count_items(entries), found = List<Forecast>()
  for step in reverse 1..cutoffs.size {
    index = cutoffs[step].index
    estimate.show(index)
    hidden_count -= entries[index].item_count()
    if room.parts is some(most) and estimate.piece_count() >= most { continue }
    width = estimate.width_with_count(hidden_count)
    var forecast = Forecast { step: step - 1, width }
    forecast.allow_for_lone_item(hidden_count)
    found.push(forecast)
  }

  found.reverse()
  found
}
