// Keeps the width of one branch up to date as its entries are revealed, without writing it out.

part of prose

type Row {
  branch: read Branch,
  ruler: Ruler,

  // It's none for the outer list.
  label: Extent?,

  // Its total includes the inner branches that are shown, and the entry that's kept apart.
  estimate: Estimate,

  // Of each entry by itself. An inner branch's changes as more of it is revealed.
  entry_extents: List<Extent>,
  is_shown: List<Bool>,

  // The indexes of the first and last entries that are shown.
  ends: (Size, Size)? = none,
  count: Int,
}

// Every entry starts hidden. An inner branch needs its extent set before it's shown.
fn Row.new(branch: Branch, room: Room, style: Style) -> Row {
  ruler = Ruler { room, locale: style.locale }
  entry_extents = List.filled_by(branch.entries.size, index => {
    one_part = part_for(branch.entries[index], style.shortest_range)
    ruler.extent_of(write_part(one_part, style.locale), index)
  })

  label = branch.parent.map(spot => {
    strongest = break_in_labeled(branch.label, style.locale)
    ruler.extent_of(Piece { text: branch.label, strongest }, spot.index)
  })

  Row {
    branch,
    ruler,
    label,
    estimate: Estimate(branch.entries, room, style),
    entry_extents,
    is_shown: List.filled(branch.entries.size, false),
    count: branch.item_count,
  }
}

fn Row.show(edit self, index: Size, item_count: Int) {
  if @branch.inner[index] is none { @estimate.show(index) } else { @add_to_total(index, times: 1) }
  @mark_shown(index, item_count)
}

// Shows an entry of one item by its name alone.
fn Row.show_apart(edit self, index: Size) {
  [name] = bare_names(@branch.entries[index]) else panic("only a lone item is kept apart")
  @entry_extents[index] = @ruler.extent_of(write_part(name, @ruler.locale), index)
  @add_to_total(index, times: 1)
  @mark_shown(index, item_count: 1)
}

fn Row.mark_shown(edit self, index: Size, item_count: Int) {
  (first, last) = @ends else (index, index)
  @ends = (min(first, index), max(last, index))
  @is_shown[index] = true
  @count -= item_count
}

fn Row.add_to_total(edit self, index: Size, times: Int) {
  @estimate.revealed = @estimate.revealed.plus(@ruler.tally(@entry_extents[index]), times)
}

fn Row.set_inner(edit self, index: Size, take extent: Extent) {
  if @is_shown[index] { @add_to_total(index, times: -1) }
  @entry_extents[index] = extent
  if @is_shown[index] { @add_to_total(index, times: 1) }
}

// The same, for a branch that's shown and has only changed its width.
fn Row.widen_inner(edit self, index: Size, growth: i128) {
  @entry_extents[index].width += growth
  @estimate.revealed.width += growth
}

// The entry that's hidden, if the count is one.
fn Row.lone_entry(self) -> Size? {
  if @count == 1 { @is_shown.find(false) } else { none }
}

// Returns none if there are too many parts.
fn Row.width_within(edit self, most_parts: Size?) -> i128? {
  if most_parts is some(most) and @part_count() > most { return none }
  @extent().width
}

fn Row.part_count(self) -> Int { @estimate.revealed.census.pieces + Int(@count > 0) }

// The extent of what's shown and the count, under the label if there is one.
fn Row.extent(edit self) -> Extent {
  list = @list_extent()
  if @label is some(label) { @ruler.labeled(label, list) } else { list }
}

// This is what `join_with_count` would write.
fn Row.list_extent(edit self) -> Extent {
  room = @ruler.room
  locale = @ruler.locale
  (first, last) =
    @ends else return @ruler.extent_of_count(Piece { text: locale.count_alone(@count) })
  if @part_count() == 1 { return @piece_at(first) }

  var total = @estimate.revealed
  final = if @count > 0 {
    @ruler.extent_of_count(write_count(@count, locale))
  } else {
    @piece_at(last)
  }

  if @count > 0 { total = total.plus(@ruler.tally(final)) }

  marks = locale.punctuation(@branch.conjunction, total.census)
  between = @ruler.between(marks.ending, @ruler.enclosed(final))
  separators = i128(total.census.pieces - 2) * room.measure(marks.separator)
  start = @ruler.enclosed(@piece_at(first))
  Extent {
    opening: Piece { text: marks.ending.before + start.opening.text, strongest: marks.strongest },
    long_text: start.long_text,
    width: total.width
      + separators
      + room.measure(marks.ending.before + between + marks.ending.after),
  }
}

// The piece that has the first or the last entry that's shown.
fn Row.piece_at(edit self, end: Size) -> Extent {
  other = @estimate.other_end[end] else return @entry_extents[end]
  (first, last) = (min(end, other), max(end, other))
  if not @estimate.is_range(first, last) { return @entry_extents[end] }
  @ruler.range(@entry_extents[first], @entry_extents[last])
}
