// Keeps the width of one branch up to date as its entries are revealed, without writing it out.

part of prose

// Adds a branch's label and its count to the estimate of its entries.
type Row {
  branch: read Branch,
  ruler: Ruler,
  estimate: Estimate,

  // It's none for the outer list.
  label: Extent?,
  is_shown: List<Bool>,
  count: Int,
}

// Every entry starts hidden.
fn Row.new(branch: Branch, room: Room, style: Style) -> Row {
  size = branch.slots.size
  ruler = Ruler { room, locale: style.locale }
  label = branch.parent.map(spot => {
    strongest = break_in_labeled(branch.label, style.locale)
    ruler.extent_of(Piece { text: branch.label, strongest }, spot.index)
  })

  Row {
    branch,
    ruler,
    estimate: Estimate(size, i => branch.slots[i].entry(), branch.conjunction, room, style),
    label,
    is_shown: List.filled(size, false),
    count: branch.item_count,
  }
}

// Shows an entry that isn't a branch.
fn Row.show(edit self, index: Size, item_count: Int) {
  @estimate.show(index)
  @mark_shown(index, item_count)
}

// Shows an entry of one item by its name alone.
fn Row.show_by_name(edit self, index: Size) {
  :whole(entry) = @branch.slots[index] else panic("a branch has more than one item")
  [name] = bare_names(entry) else panic("only a lone item is shown by name")
  @estimate.show_apart(index, @ruler.part(name, index))
  @mark_shown(index, item_count: 1)
}

// Shows an inner branch, whose extent then changes as more of it is revealed.
fn Row.show_inner(edit self, index: Size, item_count: Int, take extent: Extent) {
  @estimate.show_apart(index, extent)
  @mark_shown(index, item_count)
}

fn Row.change_inner(edit self, index: Size, take extent: Extent) { @estimate.change(index, extent) }

// Returns how much the row has grown, or changes nothing if more than the width differs.
fn Row.widen_inner(edit self, index: Size, extent: Extent) -> i128? {
  @estimate.widen(index, extent)
}

fn Row.name_runs_in_full(edit self) { @estimate.name_runs_in_full() }

fn Row.mark_shown(edit self, index: Size, item_count: Int) {
  @is_shown[index] = true
  @count -= item_count
}

// The entry that's hidden, if the count is one.
fn Row.lone_entry(self) -> Size? {
  if @count == 1 { @is_shown.find(false) } else { none }
}

// Returns none if there are too many parts.
fn Row.width_within(edit self, most_parts: Size?) -> i128? {
  if most_parts is some(most) and @estimate.piece_count() + Int(@count > 0) > most { return none }
  @extent().width
}

// The extent of what's shown and the count, under the label if there is one.
fn Row.extent(edit self) -> Extent {
  list = @estimate.extent_with_count(@count)
  if @label is some(label) { @ruler.labeled(label, list) } else { list }
}
