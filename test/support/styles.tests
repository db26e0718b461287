// Locales and texts that show up a wrong estimate.

import prose { Conjunction, Entry, Form, Item, Joining, Locale, Pattern, Style }
import prose { english_count, group, spanish }
import ./lists { Few }
import ./widths { without_tags }

const form_before_o = spanish().forms[1]

fn starts_with_spanish_o(text: Str) -> Bool { form_before_o.applies_before(text) }

// No two of its patterns have the same width, so using the wrong one shows.
pub fn uneven_locale() -> Locale {
  joining = Joining {
    pair: Pattern { before: "<", between: " y " },
    series: Pattern { between: " y ", after: ">>" },
    with_groups: Pattern { between: ",,, y " },
    with_semicolons: Pattern { before: "<<", between: "; o ", after: ">" },
  }

  Locale {
    ..spanish(),
    all_of: joining,
    one_of: Joining.of_word("o bien", serial_comma: true),
    range: Pattern { before: "de ", between: " o ", after: "." },
    separator: "、",
    semicolon: " ;; ",
    forms: [Form { usual: " o ", instead: " uuu ", applies_before: starts_with_spanish_o }],
  }
}

// Every pattern here changes its width before some words, and the label's may not close.
pub fn uneven_style(conjunction: Conjunction, shortest: Few, is_closed: Bool) -> Style {
  locale = Locale {
    ..uneven_locale(),
    labeled: Pattern { between: " o ", after: if is_closed { "]" } else { "" } },
    forms: [
      Form { usual: " o ", instead: " uuu ", applies_before: starts_with_spanish_o },
      Form { usual: " y ", instead: " yyyy ", applies_before: starts_with_spanish_o },
      Form { usual: " o ", instead: "/", applies_before: starts_with_bracket },
    ],
  }

  Style { locale, conjunction, shortest_range: 2 + shortest / 2 }
}

fn starts_with_bracket(text: Str) -> Bool { text.starts_with("(") or text.starts_with("<") }

// One medium link is short enough to be written out at each step, but two together aren't.
pub table LinkSize | letters: Size {
  short            | 1
  medium           | 70
  long             | 200
}

fn link(text: Str, size: LinkSize) -> Text {
  if text.is_empty() { "" } else { "<a href={"x".repeat(size.letters)}>{text}</a>" }
}

// Each size is used at another depth, so long texts are found both inside and around short ones.
pub fn linked(entry: Entry, sizes: [LinkSize; 3]) -> Entry {
  match entry {
    :item(one) => :item(Item { ..one, text: link(one.text, sizes[one.text.size % 3]) })
    :group(inner) => group(
      inner.entries.map(member => linked(member, [sizes[1], sizes[2], sizes[0]])),
      inner.conjunction,
      link(inner.label, sizes[0]),
    )
  }
}

fn shows_spanish_o(text: Str) -> Bool { starts_with_spanish_o(without_tags(text)) }

// Some of the locale's words are links too, and its forms test the first word that's seen.
pub fn linked_style(conjunction: Conjunction, is_closed: Bool, size: LinkSize) -> Style {
  joining = Joining.of_word("o")
  locale = Locale {
    ..spanish(),
    all_of: Joining { ..joining, series: Pattern { before: link("¡", size), between: ", o " } },
    one_of: joining,
    range: Pattern { before: link("«", size), between: " o " },
    labeled: Pattern { between: " o ", after: if is_closed { link("]", size) } else { "" } },
    count_alone: english_count(_, link("item", size), link("items", size)),
    open_bracket: link("(", size),
    forms: [Form { usual: " o ", instead: " uuu ", applies_before: shows_spanish_o }],
  }

  Style { locale, conjunction, shortest_range: 2 }
}
