// What a caller provides to describe a language.

part of prose

// The words around two texts: `before`, the first text, `between`, the second text and `after`.
pub data Pattern { between: Text, before: Text = "", after: Text = "" }

pub data InvalidPattern { source: Text }

InvalidPattern is Shown {
  fn text(self) -> Text { "the pattern \"{@source}\" needs one \{0} and then one \{1}" }
}

// Reads a pattern as CLDR writes it, such as `{0} and {1}`.
pub fn Pattern.parse(source: Str) -> Pattern fails InvalidPattern {
  claim if succeeds {
    source == result.before + `{0}` + result.between + `{1}` + result.after
  }

  // A missing or repeated placeholder would drop or repeat items, and swapped ones would put the
  // count before the names.
  if source.count(`{0}`) != 1 or source.count(`{1}`) != 1 { fail InvalidPattern { source } }
  (before, some(rest)) = source.cut_text(`{0}`) else fail InvalidPattern { source }
  (between, some(after)) = rest.cut_text(`{1}`) else fail InvalidPattern { source }
  Pattern { before, between, after }
}

// Whether a list is joined by "and" or by "or".
pub type Conjunction = all_of | one_of

// The patterns for one conjunction. Each joins the last part of a list to all that comes before it.
pub data Joining {
  pair: Pattern,             // A and B
  series: Pattern,           // A, B, and C
  with_groups: Pattern,      // A or a, and B
  with_semicolons: Pattern,  // A, a; B, b; and C
}

// The patterns for a language that puts a word between spaces, and punctuates as English does.
pub fn Joining.of_word(word: Str, serial_comma: Bool = false) -> Joining {
  Joining {
    pair: Pattern { between: " {word} " },
    series: Pattern { between: if serial_comma { ", {word} " } else { " {word} " } },
    with_groups: Pattern { between: ", {word} " },
    with_semicolons: Pattern { between: "; {word} " },
  }
}

// Another form of a joining word, such as Spanish "e" for "y". If a pattern's `between` ends with
// `usual`, and the text that comes next passes the test, that ending is replaced with `instead`.
pub data Form { usual: Text, instead: Text, applies_before: fn(Str) -> Bool }

pub data Locale {
  all_of: Joining,
  one_of: Joining,

  // The first and last items of a run.
  range: Pattern,

  // The words for a count of hidden items, which is at least 1: "four others" at the end of a list,
  // and "four items" when nothing else fits. They're functions, since plurals differ so much.
  count_of_others: fn(Int) -> Text,
  count_alone: fn(Int) -> Text,

  // What goes between the earlier parts of a list, and what replaces it if any has a comma.
  separator: Text = ", ",
  semicolon: Text = "; ",

  // A group's label and its members. Whatever comes `after` them has to show where they end. If
  // nothing does, as in `{0}: {1}`, the list around them has semicolons, and they go in brackets if
  // they have semicolons of their own.
  labeled: Pattern = Pattern { between: " (", after: ")" },

  // What goes around a group that has semicolons of its own.
  open_bracket: Text = "(",
  close_bracket: Text = ")",

  // The marks that count as a comma inside an item.
  commas: List<Text> = [",", "،", "、", "，"],

  // The first form that applies is used.
  forms: List<Form> = [],
}

fn Locale.joining(self, conjunction: Conjunction) -> read Joining {
  match conjunction {
    :all_of => @all_of
    :one_of => @one_of
  }
}

fn Locale.fill(self, pattern: Pattern, first: Str, second: Str) -> Text {
  claim result == filled(pattern, first, second, self)

  "{pattern.before}{first}{@between(pattern, second)}{second}{pattern.after}"
}

// Returns the words in the middle of a pattern, in the form that suits the text after them.
fn Locale.between(self, pattern: Pattern, next: Str) -> Text {
  claim result == in_form(pattern.between, next, @forms)

  for index, form in @forms {
    invariant in_form(pattern.between, next, @forms)
      == in_form(pattern.between, next, @forms[index..])

    proof utf8_match(pattern.between, form.usual, pattern.between.size - form.usual.size)
    if pattern.between.strip_suffix(form.usual) is some(stem) and form.applies_before(next) {
      prove suits(form, next)
      prove pattern.between.ends_with(form.usual)
      prove stem == pattern.between.bytes[..pattern.between.size - form.usual.size]
      return stem + form.instead
    }

    prove not (pattern.between.ends_with(form.usual) and suits(form, next))
  }

  pattern.between
}
