// Keeps the width of one branch up to date as its entries are revealed, without writing it out.

part of prose

type Row {
  branch: read Branch,

  // It's none for the outer list.
  label: Extent?,

  // Its total includes the inner branches that are shown, and the entry that's kept apart. An inner
  // branch's extent changes as more of it is revealed.
  estimate: Estimate,
  is_shown: List<Bool>,

  // The indexes of the first and last entries that are shown.
  ends: (Size, Size)? = none,
  count: Int,
}

// Every entry starts hidden. An inner branch needs its extent set before it's shown.
fn Row.new(branch: Branch, room: Room, style: Style) -> Row {
  estimate = Estimate(branch.entries, room, style)
  label = branch.parent.map(spot => {
    strongest = break_in_labeled(branch.label, style.locale)
    estimate.ruler.extent_of(Piece { text: branch.label, strongest }, spot.index)
  })

  Row {
    branch,
    label,
    estimate,
    is_shown: List.filled(branch.entries.size, false),
    count: branch.item_count,
  }
}

fn Row.show(edit self, index: Size, item_count: Int) {
  if @branch.inner[index] is none { @estimate.show(index) } else { @add_to_total(index, times: 1) }
  @mark_shown(index, item_count)
}

// Shows an entry of one item by its name alone.
fn Row.show_apart(edit self, index: Size) {
  [name] = bare_names(@branch.entries[index]) else panic("only a lone item is kept apart")
  ruler = @estimate.ruler
  @estimate.extents[index] = ruler.extent_of(write_part(name, ruler.locale), index)
  @add_to_total(index, times: 1)
  @mark_shown(index, item_count: 1)
}

fn Row.mark_shown(edit self, index: Size, item_count: Int) {
  (first, last) = @ends else (index, index)
  @ends = (min(first, index), max(last, index))
  @is_shown[index] = true
  @count -= item_count
}

fn Row.add_to_total(edit self, index: Size, times: Int) {
  tally = @estimate.ruler.tally(@estimate.extents[index])
  @estimate.revealed = @estimate.revealed.plus(tally, times)
}

fn Row.set_inner(edit self, index: Size, take extent: Extent) {
  if @is_shown[index] { @add_to_total(index, times: -1) }
  @estimate.extents[index] = extent
  if @is_shown[index] { @add_to_total(index, times: 1) }
}

// The same, for a branch that's shown and has only changed its width.
fn Row.widen_inner(edit self, index: Size, growth: i128) {
  @estimate.extents[index].width += growth
  @estimate.revealed.width += growth
}

// The entry that's hidden, if the count is one.
fn Row.lone_entry(self) -> Size? {
  if @count == 1 { @is_shown.find(false) } else { none }
}

// Returns none if there are too many parts.
fn Row.width_within(edit self, most_parts: Size?) -> i128? {
  if most_parts is some(most) and @part_count() > most { return none }
  @extent().width
}

fn Row.part_count(self) -> Int { @estimate.revealed.census.pieces + Int(@count > 0) }

// The extent of what's shown and the count, under the label if there is one.
fn Row.extent(edit self) -> Extent {
  list = @list_extent()
  if @label is some(label) { @estimate.ruler.labeled(label, list) } else { list }
}

// This is what `join_with_count` would write.
fn Row.list_extent(edit self) -> Extent {
  room = @estimate.ruler.room
  locale = @estimate.ruler.locale
  (first, last) =
    @ends else return Extent.of_count(Piece { text: locale.count_alone(@count) }, room)
  if @part_count() == 1 { return @piece_at(first) }

  initial = @piece_at(first)
  final = if @count > 0 {
    Extent.of_count(write_count(@count, locale), room)
  } else {
    @piece_at(last)
  }

  var total = @estimate.revealed
  edit ruler = @estimate.ruler
  if @count > 0 { total = total.plus(ruler.tally(final)) }

  marks = locale.punctuation(@branch.conjunction, total.census)
  between = ruler.between(marks.ending, ruler.enclosed(final))
  separators = i128(total.census.pieces - 2) * room.measure(marks.separator)
  start = ruler.enclosed(initial)
  Extent {
    opening: Piece { text: marks.ending.before + start.opening.text, strongest: marks.strongest },
    long_text: start.long_text,
    width: total.width
      + separators
      + room.measure(marks.ending.before + between + marks.ending.after),
  }
}

// The piece that has the first or the last entry that's shown.
fn Row.piece_at(edit self, end: Size) -> Extent {
  if @estimate.other_end[end] is some(other)
      and @estimate.range(min(end, other), max(end, other)) is some(extent) {
    return extent
  }

  @estimate.extents[end]
}
