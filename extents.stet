// Works out the width of a piece from those of the pieces in it, without writing long texts again.

part of prose

// Writing a text of more bytes than this at each step would take quadratic time.
const longest_rewritten = 128

// What's known of a piece: how it begins, its strongest break, and its whole width.
data Extent {
  // A name, a label or a word of the locale is either all here or left out. A measure needn't add
  // up over the halves of one, as when it skips from the start of a tag to its end.
  opening: Piece,

  // What comes straight after the opening, if the piece's first name or label was left out.
  long_text: LongText? = none,
  width: i128,
}

fn Extent.empty() -> Extent { Extent { opening: Piece { text: "" }, width: 0 } }

// Only forms read this, to find the next word. The index is that of its entry in the list.
data LongText { text: Frozen<Text>, index: Size }

// The totals of some pieces, without the punctuation between them. The widths come from the
// caller's measure, so their sum may not fit in an Int.
data Tally { census: Census = Census {}, width: i128 = 0 }

fn Tally.plus(self, other: Tally, times: Int = 1) -> Tally {
  census = Census {
    pieces: @census.pieces + times * other.census.pieces,
    with_conjunction: @census.with_conjunction + times * other.census.with_conjunction,
    with_comma: @census.with_comma + times * other.census.with_comma,
  }

  Tally { census, width: @width + times * other.width }
}

fn Tally.minus(self, other: Tally) -> Tally { @plus(other, times: -1) }

// Measures the pieces of one list.
type Ruler {
  room: read Room,
  locale: read Locale,

  // A pattern's middle words before a long text, by their usual form, its opening and its index.
  known_forms: Map<(Text, Text, Size), Text> = Map(),
}

// Takes the text of the entry at `index`, or its label.
fn Ruler.extent_of(self, take piece: Piece, index: Size) -> Extent {
  width = @room.measure(piece.text)
  if piece.text.size <= longest_rewritten { return Extent { opening: piece, width } }
  Extent {
    opening: Piece { text: "", strongest: piece.strongest },
    long_text: LongText { text: Frozen.of(take piece.text), index },
    width,
  }
}

fn Ruler.part(self, one_part: Part, index: Size) -> Extent {
  @extent_of(write_part(one_part, @locale), index)
}

fn Ruler.count_of_others(self, count: Int) -> Extent { @in_full(write_count(count, @locale)) }

fn Ruler.count_alone(self, count: Int) -> Extent {
  @in_full(Piece { text: @locale.count_alone(count) })
}

// A count is new at each step, so nothing is saved by leaving it out.
fn Ruler.in_full(self, take count: Piece) -> Extent {
  Extent { width: @room.measure(count.text), opening: count }
}

fn Ruler.width_left_out(self, extent: Extent) -> i128 {
  extent.width - @room.measure(extent.opening.text)
}

// This is what `enclose_semicolons` would write.
fn Ruler.enclosed(self, take extent: Extent) -> Extent {
  if extent.opening.strongest is not :semicolon { return extent }
  var whole = copy extent.opening
  whole.enclose_semicolons(@locale)
  width = @room.measure(whole.text) + @width_left_out(extent)
  if extent.long_text is not none { whole.text = @locale.open_bracket + extent.opening.text }
  Extent { ..extent, opening: whole, width }
}

// The piece as one of several.
fn Ruler.tally(self, extent: Extent) -> Tally {
  var census = Census {}
  census.add(extent.opening)
  is_enclosed = extent.opening.strongest is :semicolon
  Tally { census, width: if is_enclosed { @enclosed(extent).width } else { extent.width } }
}

// This is what `Locale.fill` would write.
fn Ruler.fill(
  edit self,
  pattern: Pattern,
  first: Extent,
  second: Extent,
  strongest: Break,
) -> Extent {
  between = @between(pattern, second)
  var text = "{pattern.before}{first.opening.text}{between}{second.opening.text}{pattern.after}"
  width = @room.measure(text) + @width_left_out(first) + @width_left_out(second)
  if first.long_text is not none or text.size > longest_rewritten {
    text = pattern.before + first.opening.text
  }

  Extent { opening: Piece { text, strongest }, long_text: first.long_text, width }
}

// A form may read all of a long text, so it's only asked about each once.
fn Ruler.between(edit self, pattern: Pattern, next: Extent) -> Text {
  (locale, opening) = (@locale, next.opening.text)
  long = next.long_text else return locale.between(pattern, opening)
  @known_forms.get_or_insert_by(
    (pattern.between, opening, long.index),
    () => locale.between(pattern, opening + long.text.value),
  )
}

// This is what `write_range` would write.
fn Ruler.range(edit self, first: Extent, last: Extent) -> Extent {
  has_comma = first.opening.strongest is :comma or last.opening.strongest is :comma
  @fill(@locale.range, first, last, if has_comma { :comma } else { :unbroken })
}

// This is what `write_labeled` would write. The label has the break of its group.
fn Ruler.labeled(edit self, label: Extent, take members: Extent) -> Extent {
  inside = if @locale.has_open_labels() { @enclosed(members) } else { members }
  @fill(@locale.labeled, label, inside, label.opening.strongest)
}

// This is what `join_pieces` would write, for two or more pieces. The total includes both ends.
fn Ruler.list(
  edit self,
  total: Tally,
  conjunction: Conjunction,
  first: Extent,
  last: Extent,
) -> Extent {
  locale = @locale
  marks = locale.punctuation(conjunction, total.census)
  between = @between(marks.ending, @enclosed(last))
  start = @enclosed(first)
  Extent {
    opening: Piece { text: marks.ending.before + start.opening.text, strongest: marks.strongest },
    long_text: start.long_text,
    width: @list_width(total, marks, marks.ending.before + between + marks.ending.after),
  }
}

// The width of `shown` and then a count. Unlike `list`, this measures the count together with the
// words that join it. The two agree if the measure adds up. If it doesn't, using one in place of
// the other changes which steps are tried, and so can change the phrase that a caller gets.
fn Ruler.width_ending_in_count(self, shown: Tally, conjunction: Conjunction, count: Int) -> i128 {
  piece = write_count(count, @locale)
  var total = shown
  total.census.add(piece)
  marks = @locale.punctuation(conjunction, total.census)
  @list_width(total, marks, @locale.fill(marks.ending, "", piece.text))
}

// `ending` is all that the list has besides its separators and the width in its total.
fn Ruler.list_width(self, total: Tally, marks: Punctuation, ending: Str) -> i128 {
  separators: i128 = (total.census.pieces - 2) * @room.measure(marks.separator)
  total.width + separators + @room.measure(ending)
}
