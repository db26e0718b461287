// Works out the width of a piece from those of the pieces in it, without writing long texts again.

part of prose

// Writing a text of more bytes than this at each step would take quadratic time.
const longest_rewritten = 128

// What's known of a piece: how it begins, its strongest break, and its whole width.
data Extent {
  // A name, a label or a word of the locale is either all here or left out. A measure needn't add
  // up over the halves of one, as when it skips from the start of a tag to its end.
  opening: Piece,

  // What comes straight after the opening, if the piece's first name or label was left out.
  long_text: LongText? = none,
  width: i128,
}

// A count is new at each step, so nothing is saved by leaving it out.
fn Extent.of_count(take count: Piece, room: Room) -> Extent {
  Extent { width: room.measure(count.text), opening: count }
}

// Only forms read this, to find the next word. The index is that of its entry in the list.
data LongText { text: Frozen<Text>, index: Size }

// Measures the pieces of one list.
type Ruler {
  room: read Room,
  locale: read Locale,

  // A pattern's middle words before a long text, by their usual form, its opening and its index.
  known_forms: Map<(Text, Text, Size), Text> = Map(),
}

// Takes the text of the entry at `index`, or its label.
fn Ruler.extent_of(self, take piece: Piece, index: Size) -> Extent {
  width = @room.measure(piece.text)
  if piece.text.size <= longest_rewritten { return Extent { opening: piece, width } }
  Extent {
    opening: Piece { text: "", strongest: piece.strongest },
    long_text: LongText { text: Frozen.of(take piece.text), index },
    width,
  }
}

fn Ruler.width_left_out(self, extent: Extent) -> i128 {
  extent.width - @room.measure(extent.opening.text)
}

// This is what `enclose_semicolons` would write.
fn Ruler.enclosed(self, take extent: Extent) -> Extent {
  if extent.opening.strongest is not :semicolon { return extent }
  var whole = copy extent.opening
  whole.enclose_semicolons(@locale)
  width = @room.measure(whole.text) + @width_left_out(extent)
  if extent.long_text is not none { whole.text = @locale.open_bracket + extent.opening.text }
  Extent { ..extent, opening: whole, width }
}

// The piece as one of several.
fn Ruler.tally(self, extent: Extent) -> Tally {
  var census = Census {}
  census.add(extent.opening)
  is_enclosed = extent.opening.strongest is :semicolon
  Tally { census, width: if is_enclosed { @enclosed(extent).width } else { extent.width } }
}

// This is what `Locale.fill` would write.
fn Ruler.fill(
  edit self,
  pattern: Pattern,
  first: Extent,
  second: Extent,
  strongest: Break,
) -> Extent {
  between = @between(pattern, second)
  var text = "{pattern.before}{first.opening.text}{between}{second.opening.text}{pattern.after}"
  width = @room.measure(text) + @width_left_out(first) + @width_left_out(second)
  if first.long_text is not none or text.size > longest_rewritten {
    text = pattern.before + first.opening.text
  }

  Extent { opening: Piece { text, strongest }, long_text: first.long_text, width }
}

// A form may read all of a long text, so it's only asked about each once.
fn Ruler.between(edit self, pattern: Pattern, next: Extent) -> Text {
  (locale, opening) = (@locale, next.opening.text)
  long = next.long_text else return locale.between(pattern, opening)
  @known_forms.get_or_insert_by(
    (pattern.between, opening, long.index),
    () => locale.between(pattern, opening + long.text.value),
  )
}

// This is what `write_range` would write.
fn Ruler.range(edit self, first: Extent, last: Extent) -> Extent {
  has_comma = first.opening.strongest is :comma or last.opening.strongest is :comma
  @fill(@locale.range, first, last, if has_comma { :comma } else { :unbroken })
}

// This is what `write_labeled` would write. The label has the break of its group.
fn Ruler.labeled(edit self, label: Extent, take members: Extent) -> Extent {
  inside = if @locale.has_open_labels() { @enclosed(members) } else { members }
  @fill(@locale.labeled, label, inside, label.opening.strongest)
}
