// Turns the parts of a list into text, and chooses its punctuation.

part of prose

// The strongest break inside a part. The list around it needs a stronger one, or a reader couldn't
// tell where the part ends.
type Break = unbroken | conjunction | comma | semicolon

// The text of one part of a list.
data Piece { text: Text, strongest: Break = :unbroken }

// What decides a list's punctuation: how many pieces it has, and how many of those have breaks.
data Census { pieces: Int = 0, with_conjunction: Int = 0, with_comma: Int = 0 }

fn Census.add(edit self, piece: Piece) {
  @pieces += 1
  match piece.strongest {
    :conjunction => @with_conjunction += 1
    :comma => @with_comma += 1
    :unbroken | :semicolon => {}  // Brackets will hide the semicolons.
  }
}

// How a list of two or more pieces is joined, and the strongest break that this puts in it.
data Punctuation { separator: Str, ending: read Pattern, strongest: Break }

fn Locale.punctuation(self, conjunction: Conjunction, census: Census) -> Punctuation {
  joining = @joining(conjunction)
  if census.with_comma > 0 {
    Punctuation { separator: @semicolon, ending: joining.with_semicolons, strongest: :semicolon }
  } else if census.with_conjunction > 0 {
    Punctuation { separator: @separator, ending: joining.with_groups, strongest: :comma }
  } else if census.pieces > 2 {
    Punctuation { separator: @separator, ending: joining.series, strongest: :comma }
  } else {
    Punctuation { separator: @separator, ending: joining.pair, strongest: :conjunction }
  }
}

fn write_phrase(parts: [Part], hidden_count: Int, style: Style) -> Text {
  claim result == spelled(parts, hidden_count, style)

  pieces = parts.map(one_part => write_part(one_part, style.locale))
  join_with_count(pieces, hidden_count, style.conjunction, style.locale).text
}

fn join_with_count(
  take pieces: List<Piece>,
  hidden_count: Int,
  conjunction: Conjunction,
  locale: Locale,
) -> Piece {
  claim words_of(result)
    == counted_words((old pieces).map(piece => words_of(piece)), hidden_count, conjunction, locale)

  if hidden_count > 0 {
    if pieces.is_empty() { return Piece { text: locale.count_alone(hidden_count) } }
    pieces.push(write_count(hidden_count, locale))
  }

  join_pieces(pieces, conjunction, locale)
}

// The comma in "1,200 others" isn't an item's, so it doesn't call for semicolons.
fn write_count(hidden_count: Int, locale: Locale) -> Piece {
  Piece { text: locale.count_of_others(hidden_count) }
}

fn write_part(one_part: Part, locale: Locale) -> Piece {
  claim words_of(result) == part_words(one_part, locale)

  match one_part {
    :name(one) => write_name(one.text, locale)
    :range(run) => write_range(run[0].text, run[run.size - 1].text, locale)
    :group(sublist) => {
      pieces = sublist.parts.map(member => write_part(member, locale))
      members = join_with_count(pieces, sublist.hidden_count, sublist.conjunction, locale)
      if sublist.label.is_empty() { return members }
      write_labeled(sublist.label, members, locale)
    }
  }
}

fn write_labeled(label: Str, take members: Piece, locale: Locale) -> Piece {
  claim words_of(result) == labeled_words(label, words_of(old members), locale)

  if locale.has_open_labels() { members.enclose_semicolons(locale) }
  text = locale.fill(locale.labeled, label, members.text)
  Piece { text, strongest: break_in_labeled(label, locale) }
}

// An open label reaches to the next semicolon outside brackets. So its members' semicolons go in
// brackets, and the list around it needs semicolons, as it does for a comma.
fn Locale.has_open_labels(self) -> Bool { @labeled.after.is_empty() }

fn break_in_labeled(label: Str, locale: Locale) -> Break {
  if locale.has_open_labels() { :comma } else { break_in(label, locale) }
}

fn write_name(text: Str, locale: Locale) -> Piece {
  Piece { text, strongest: break_in(text, locale) }
}

fn write_range(first: Str, last: Str, locale: Locale) -> Piece {
  has_comma = break_in(first, locale) is :comma or break_in(last, locale) is :comma
  text = locale.fill(locale.range, first, last)
  Piece { text, strongest: if has_comma { :comma } else { :unbroken } }
}

fn break_in(text: Str, locale: Locale) -> Break {
  if locale.commas.any(comma => text.contains(comma)) { :comma } else { :unbroken }
}

fn join_pieces(take pieces: List<Piece>, conjunction: Conjunction, locale: Locale) -> Piece {
  claim words_of(result)
    == list_words((old pieces).map(piece => words_of(piece)), conjunction, locale)

  if pieces.size < 2 { return pieces.pop() else Piece { text: "" } }

  var census = Census {}
  spec list = (old pieces).map(piece => words_of(piece))
  for index, edit piece in pieces {
    invariant pieces.size == list.size and census.pieces == index
    invariant census.with_comma >= 0
      and (census.with_comma > 0) == list[..index].any(words => words.strongest is :comma)
    invariant census.with_conjunction >= 0
      and (census.with_conjunction > 0)
        == list[..index].any(words => words.strongest is :conjunction)

    census.add(piece)
    piece.enclose_semicolons(locale)
  }

  marks = locale.punctuation(conjunction, census)
  prove pieces[..pieces.size - 1].map(piece => piece.text[..])
    == list[..list.size - 1].map(words => enclosed(words, locale))
  head = pieces[..pieces.size - 1].map(piece => piece.text[..]).join(marks.separator)
  text = locale.fill(marks.ending, head, pieces[pieces.size - 1].text)
  prove text == series(list, marks.separator, marks.ending, locale)
  Piece { text, strongest: marks.strongest }
}

// No separator is stronger than a semicolon, so a group that uses them goes in brackets.
fn Piece.enclose_semicolons(edit self, locale: Locale) {
  if @strongest is :semicolon {
    self = Piece { text: "{locale.open_bracket}{@text}{locale.close_bracket}" }
  }
}
