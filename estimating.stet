// Finds the cutoffs that are worth writing out.
//
// Hiding more doesn't always shorten a phrase, since it can break a range. So a binary search could
// miss the best cutoff, and writing the phrase for each would take quadratic time. This instead
// reveals the entries one by one, most important first, and keeps a running total of the width.

part of prose

// The totals of some pieces, without the punctuation between them. The widths come from the
// caller's measure, so their sum may not fit in an Int.
data Tally { census: Census = Census {}, width: i128 = 0 }

fn Tally.of(take piece: Piece, room: Room, locale: Locale) -> Tally {
  piece.enclose_semicolons(locale)
  var census = Census {}
  census.add(piece)
  Tally { census, width: room.measure(piece.text) }
}

fn Tally.plus(self, other: Tally, times: Int = 1) -> Tally {
  census = Census {
    pieces: @census.pieces + times * other.census.pieces,
    with_conjunction: @census.with_conjunction + times * other.census.with_conjunction,
    with_comma: @census.with_comma + times * other.census.with_comma,
  }

  Tally { census, width: @width + times * other.width }
}

fn Tally.minus(self, other: Tally) -> Tally { @plus(other, times: -1) }

// Whether these pieces, of which there's at least one, would fit with a count after them.
fn Tally.fits_with_count(self, hidden_count: Int, room: Room, style: Style) -> Bool {
  if room.parts is some(most) and @census.pieces >= most { return false }
  width = room.width else return true

  count = write_count(hidden_count, style.locale)
  var census = @census
  census.add(count)
  marks = style.locale.punctuation(style.conjunction, census)
  separators: i128 = (@census.pieces - 1) * room.measure(marks.separator)
  @width + separators + room.measure(style.locale.fill(marks.ending, "", count.text)) <= width
}

type Estimate {
  entries: [Entry],
  room: read Room,
  style: read Style,

  // At each index, the total of the entries before it, if none were in a range.
  named_before: List<Tally>,

  // At each end of a run that's been revealed, the index of its other end. It's none while hidden.
  other_end: List<Size?>,

  revealed: Tally = Tally {},
}

fn Estimate.new(entries: [Entry], room: Room, style: Style) -> Estimate {
  var named_before: List<Tally> = [Tally {}]
  for index, entry in entries {
    piece = write_part(part_for(entry, style.shortest_range), style.locale)
    named_before.push(named_before[index].plus(Tally.of(piece, room, style.locale)))
  }

  Estimate { entries, room, style, named_before, other_end: List.filled(entries.size, none) }
}

// Shows one more entry, which may join the runs on either side of it into one.
fn Estimate.show(edit self, index: Size) {
  var first = index, last = index
  if index > 0 and @other_end[index - 1] is some(start) and @continues_run(index) {
    first = start
    @revealed = @revealed.minus(@run_tally(first, index - 1))
  }

  if index + 1 < @entries.size
      and @other_end[index + 1] is some(end)
      and @continues_run(index + 1) {
    last = end
    @revealed = @revealed.minus(@run_tally(index + 1, last))
  }

  @revealed = @revealed.plus(@run_tally(first, last))
  @other_end[first] = last
  @other_end[last] = first
}

fn Estimate.continues_run(self, index: Size) -> Bool {
  is_successor(@entries[index - 1], @entries[index])
}

fn Estimate.run_tally(self, first: Size, last: Size) -> Tally {
  if last + 1 - first < @style.shortest_range {
    return @named_before[last + 1].minus(@named_before[first])
  }

  piece = write_range(@entries[first].as_item().text, @entries[last].as_item().text, @style.locale)
  Tally.of(piece, @room, @style.locale)
}

// Returns the indexes of the cutoffs that show something and are expected to fit, from the one that
// hides least. That's exact if a text's width is the sum of its pieces'.
fn promising_steps(entries: [Entry], cutoffs: [Cutoff], room: Room, style: Style) -> List<Size> {
  var estimate = Estimate(entries, room, style), hidden_count = count_items(entries)
  var promising = List<Size>()
  for step in reverse 1..cutoffs.size {
    index = cutoffs[step].index
    estimate.show(index)
    hidden_count -= entries[index].item_count()

    // A single item may fit by name even if its count doesn't.
    if hidden_count == 1 or estimate.revealed.fits_with_count(hidden_count, room, style) {
      promising.push(step - 1)
    }
  }

  promising.reversed()
}
