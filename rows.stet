// Keeps the width of one branch up to date as its entries are revealed, without writing it out.

part of prose

// A form depends on the next word, so it's enough to know how a piece begins. Keeping all of the
// text would take quadratic time.
const opening_size = 128

// What's known of a piece: its first bytes with its strongest break, and its whole width.
data Extent { opening: Piece, width: i128 }

fn Extent.of(piece: Piece, room: Room) -> Extent {
  opening = Piece { text: piece.text.first_bytes(opening_size), strongest: piece.strongest }
  Extent { opening, width: room.measure(piece.text) }
}

// The extent once this piece's opening has been written into a longer text.
fn Extent.inside(self, longer: Piece, room: Room) -> Extent {
  var extent = Extent.of(longer, room)
  extent.width += @width - room.measure(@opening.text)
  extent
}

fn Extent.tally(self, room: Room, locale: Locale) -> Tally {
  var tally = Tally.of(@opening, room, locale)
  tally.width += @width - room.measure(@opening.text)
  tally
}

// How the piece begins when it's one of several.
fn Extent.opening_in_list(self, locale: Locale) -> Text {
  var piece = @opening
  piece.enclose_semicolons(locale)
  piece.text
}

type Row {
  branch: read Branch,

  // Its total includes the inner branches that are shown, and the entry that's kept apart.
  estimate: Estimate,

  // Of each entry by itself. An inner branch's changes as more of it is revealed.
  entry_extents: List<Extent>,
  is_shown: List<Bool>,

  // The indexes of the first and last entries that are shown.
  ends: (Size, Size)? = none,
  count: Int,
}

// Every entry starts hidden. An inner branch needs its extent set before it's shown.
fn Row.new(branch: Branch, room: Room, style: Style) -> Row {
  entry_extents = branch.entries.map(entry => {
    Extent.of(write_part(part_for(entry, style.shortest_range), style.locale), room)
  })

  Row {
    branch,
    estimate: Estimate(branch.entries, room, style),
    entry_extents,
    is_shown: List.filled(branch.entries.size, false),
    count: branch.item_count,
  }
}

fn Row.show(edit self, index: Size, item_count: Int) {
  if @branch.inner[index] is none { @estimate.show(index) } else { @add_to_total(index, times: 1) }
  @mark_shown(index, item_count)
}

// Shows an entry of one item by its name alone.
fn Row.show_apart(edit self, index: Size) {
  [name] = bare_names(@branch.entries[index]) else panic("only a lone item is kept apart")
  @entry_extents[index] = Extent.of(write_part(name, @estimate.style.locale), @estimate.room)
  @add_to_total(index, times: 1)
  @mark_shown(index, item_count: 1)
}

fn Row.mark_shown(edit self, index: Size, item_count: Int) {
  (first, last) = @ends else (index, index)
  @ends = (min(first, index), max(last, index))
  @is_shown[index] = true
  @count -= item_count
}

fn Row.add_to_total(edit self, index: Size, times: Int) {
  tally = @entry_extents[index].tally(@estimate.room, @estimate.style.locale)
  @estimate.revealed = @estimate.revealed.plus(tally, times)
}

fn Row.set_inner(edit self, index: Size, take extent: Extent) {
  if @is_shown[index] { @add_to_total(index, times: -1) }
  @entry_extents[index] = extent
  if @is_shown[index] { @add_to_total(index, times: 1) }
}

// The same, for a branch that's shown and has only changed its width.
fn Row.widen_inner(edit self, index: Size, growth: i128) {
  @entry_extents[index].width += growth
  @estimate.revealed.width += growth
}

// The entry that's hidden, if the count is one.
fn Row.lone_entry(self) -> Size? {
  if @count == 1 { @is_shown.find(false) } else { none }
}

// Returns none if there are too many parts.
fn Row.width_within(self, most_parts: Size?) -> i128? {
  if most_parts is some(most) and @part_count() > most { return none }
  @extent().width
}

fn Row.part_count(self) -> Int { @estimate.revealed.census.pieces + Int(@count > 0) }

// The extent of what's shown and the count, under the label if there is one.
fn Row.extent(self) -> Extent {
  list = @list_extent()
  if @branch.label.is_empty() { return list }
  list.inside(write_labeled(@branch.label, list.opening, @estimate.style.locale), @estimate.room)
}

// This is what `join_with_count` would write.
fn Row.list_extent(self) -> Extent {
  room = @estimate.room
  locale = @estimate.style.locale
  (first, last) = @ends else return Extent.of(Piece { text: locale.count_alone(@count) }, room)
  if @part_count() == 1 { return @piece_at(first) }

  var total = @estimate.revealed
  final = if @count > 0 { Extent.of(write_count(@count, locale), room) } else { @piece_at(last) }
  if @count > 0 { total = total.plus(final.tally(room, locale)) }

  marks = locale.punctuation(@branch.conjunction, total.census)
  between = locale.between(marks.ending, final.opening_in_list(locale))
  separators = i128(total.census.pieces - 2) * room.measure(marks.separator)
  text = marks.ending.before + @piece_at(first).opening_in_list(locale)
  Extent {
    opening: Piece { text, strongest: marks.strongest },
    width: total.width
      + separators
      + room.measure(marks.ending.before + between + marks.ending.after),
  }
}

// The piece that has the first or the last entry that's shown.
fn Row.piece_at(self, end: Size) -> Extent {
  if @estimate.other_end[end] is some(other)
      and @estimate.range(min(end, other), max(end, other)) is some(piece) {
    return Extent.of(piece, @estimate.room)
  }

  @entry_extents[end]
}
