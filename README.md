# prose
A Stet package that joins items into phrases such as "Monday through Thursday and Saturday" or
"Ann, Flo, and four others".

Add it to your program with `stet add DIR words/prose`, where DIR is this folder.

```stet
import words/prose { Room, Style, group, item, items }

fn main() {
  // Paris, Texas; Rome; or Oslo
  Console.print(prose.join_texts(["Paris, Texas", "Rome", "Oslo"], Style { conjunction: :one_of }))

  // Monday through Wednesday and Saturday
  days = [item("Monday", 1), item("Tuesday", 2), item("Wednesday", 3), item("Saturday", 6)]
  Console.print(prose.join(days).text)

  // soup or salad, and bread
  Console.print(prose.join([group(items(["soup", "salad"]), :one_of), item("bread")]).text)

  // Flo and three others, hiding Bartholomew, Cornelia, and Dmitri
  people = items(["Bartholomew", "Cornelia", "Dmitri"]) + [item("Flo", priority: 1)]
  phrase = prose.fit(people, Room { width: 24 })
  Console.print("{phrase.text}, hiding {prose.join(phrase.hidden).text}")
}
```

demo/main.stet is a longer example.

| Call | What it does |
|-|-|
| `item(text, position, sequence, priority)` | Makes an item. Only the text is needed. Consecutive positions of one sequence become a range, and a higher priority is hidden later. |
| `group(entries, conjunction, label)` | Makes a list inside a list. With a label, it reads "Design (Ann and Bob)". |
| `join(entries, style)` | Returns a `Phrase` that hides nothing. `join_texts` goes from plain texts to plain text. |
| `fit(entries, room, style)` | Hides as few of the least important entries as it takes, and passes over items that are too long. It fails with `NoRoom` if no phrase fits, not even "six items". |

- A `Phrase` has its `text`, the `parts` that it mentions, the `hidden` entries and their `hidden_count`.
- A `Room` limits the `width`, the number of `parts`, or both. Width is in terminal columns, unless you
  give a `measure` of your own, such as bytes. `shortens_groups` is described below.
- A `Style` has the `locale`, the `conjunction` (`:all_of` or `:one_of`) and the `shortest_range` (3).
- A text is blank if, without its white space, it takes no columns, whatever the room's measure. A blank
  item, such as a zero-width space, fails the call with `BlankItem`. A character that takes a column is
  accepted, even if it draws nothing, as U+2800 does. Texts that aren't blank are written untouched.
- A group with a blank label is unlabeled. Its label is empty in `parts`, and as you gave it in `hidden`.

## Naming an item in place of "one other"
Before `fit` counts a lone item, it tries that item by name, outside any range and without any label. If
that doesn't fit, it tries the same phrase with every run of the outer list named in full. So in 30
columns, "1 through 3 and Bartholomew Jones" becomes "1, 2, 3, and Bartholomew Jones". Groups stay as they
were.

Mixtures of ranges and full runs aren't tried. You can get "1 through 3, 10 through 20, and one other"
where "1, 2, 3, 10 through 20, and Bartholomew" would have fitted.

## Passing over an item that's too long
When a phrase has to be shortened, one long name doesn't crowd out the rest. It goes behind the count
first, and the other entries are then hidden as usual. You needn't ask for this.

```stet
import words/prose { Room, items }

fn main() {
  files = items(["Quarterly planning review (final draft).docx", "notes.txt", "logo.svg"])

  // notes.txt, logo.svg, and one other
  Console.print(prose.fit(files, Room { width: 40 }).text)
}
```

- An item is too long if its name and a count of all the others, such as "notes.txt and two others", is
  wider than the room, in your locale, conjunction and measure. A limit on parts makes nothing too long.
- Only an item of the outer list that has no position is passed over. Groups, their members and the
  items of a sequence aren't. It works the same way with `shortens_groups`.
- Priority still comes first. An item is only passed over for entries that are at least as important, so
  all that's less important is hidden with it. If the long name above had a higher priority, the phrase
  would be "three items".
- The item is counted once, and has its usual place in `hidden`.
- A long name stays in a phrase that fits with nothing hidden, such as "Bartholomew and Al".

## Shortening inside groups
`fit` shows or hides a group whole, unless the room has `shortens_groups`. Then a labeled group, at any
depth, can hide members behind a count of its own.

```stet
import words/prose { Room, group, items }

fn main() {
  designers = ["Annabel", "Bernard", "Cynthia", "Dominic", "Eleanor", "Francis", "Gabriel", "Harriet"]
  teams = [
    group(items(designers), label: "Design"),
    group(items(["Isadora", "Jocelyn", "Kenneth", "Lucinda"]), label: "Sales"),
  ]

  // 12 items
  Console.print(prose.fit(teams, Room { width: 90 }).text)

  // Design (Annabel, Bernard, and six others) and Sales (Isadora, Jocelyn, and two others)
  phrase = prose.fit(teams, Room { width: 90, shortens_groups: true })
  Console.print(phrase.text)

  // Design (Cynthia, Dominic, Eleanor, Francis, Gabriel, and Harriet) and Sales (Kenneth and Lucinda)
  Console.print(prose.join(phrase.hidden).text)
}
```

- The lowest priority is hidden first, wherever it is. Within one priority, items that are too long go
  first, then members, from the group that has the most left, and then labels and outer entries. NOTES.md
  has the exact order.
- A group's count is never one, and a group is shown in full if shortening it wouldn't save columns. An
  unlabeled group stays whole.
- A phrase's `hidden_count` is the total of all its counts. Each group in `parts` has a `hidden_count` of
  its own, and `phrase.outer_count()` is the count at the end of the outer list.
- In `hidden`, a shortened group has its label, its conjunction and only what it hid.
- A locale's `Form` should only test the next word. If one looks further and changes the width, the phrase
  still fits and adds up, but may not be the fullest.

## Locales
`english()` is the default, and `british_english()` and `spanish()` come with it. Any other is a
`Locale` value, whose fields patterns.stet describes. `Pattern.parse` reads CLDR's notation.

```stet
import words/prose { Form, Joining, Locale, Pattern, Style }

fn starts_with_e(text: Str) -> Bool { text.lower_ascii().starts_with("e") }
fn others(count: Int) -> Text { if count == 1 { "un altro" } else { "altri {count}" } }
fn elements(count: Int) -> Text { if count == 1 { "un elemento" } else { "{count} elementi" } }

fn main() {
  italian = Locale {
    all_of: Joining.of_word("e"),
    one_of: Joining.of_word("o"),
    range: Pattern.parse(`da {0} a {1}`),
    count_of_others: others,
    count_alone: elements,
    forms: [Form { usual: " e ", instead: " ed ", applies_before: starts_with_e }],
  }

  // Anna, Luca ed Elena
  Console.print(prose.join_texts(["Anna", "Luca", "Elena"], Style { locale: italian }))
}
```

If your `labeled` pattern has nothing after the members, as in `{0}: {1}`, a label reaches to the next
semicolon outside brackets, or else to the end of its own brackets or of the phrase. So it's "Design: Ann;
and Bob", and "US: (Paris, Texas; and Rome); and Oslo".

## What's proved
These hold for any entries, locale and room, in calls that return. rules.stet and spelling.stet
define their terms.
- Each item is in the phrase's `parts` or in `hidden` exactly as often as you gave it, and
  `hidden_count` is the number of hidden items.
- Each group in `parts`, at any depth, adds up by itself. It has the conjunction of a group that you gave
  in that list, and its label unless that's blank. It only names or covers that group's items, and the
  counts inside it come to the number that's left.
- Each range in `parts`, at any depth, has an item of yours for every position from its first to its last.
- The `text` is exactly the `parts` in order and then the outer count, joined by the locale's patterns. So
  it has every name and label in `parts`, both ends of each range, and the locale's words for each count.
  What `join_texts` returns has every text that you gave it.
- What `fit` returns is within the room. If the phrase that `join` gives would fit, it returns that.
- The items that `fit` takes to be too long are exactly those described above.
- A long item isn't passed over when it's enough to name the one item that would usually be hidden first,
  without its label or range, beside ranges or with all the outer runs in full. So "Bartholomew and QA
  (Al)" becomes "Bartholomew and Al" if that fits.
- A call fails with `BlankItem` exactly when an item is blank. Given at least one item, `fit` only fails
  with `NoRoom` when the count alone doesn't fit.
- A pattern that `Pattern.parse` accepts keeps all of its words, in order.

Without `shortens_groups`:
- No group has a count of its own.
- No hidden item has a higher priority than an entry that the outer list shows. A group ranks as its most
  important item. In a tie, items that are too long are hidden first, and then the later entries.
- If `fit` hides anything, showing the entry that it hid last wouldn't fit. So it only gives a bare
  count if the phrase with just the last entry to be hidden doesn't fit.
- If `fit` hides just one item, the whole phrase wouldn't fit, and nor would the one that names that
  item in its place, outside any range and without any group's label. Nor would that one with every item
  of the outer list named.

With it:
- If the outer count is one, the same phrase wouldn't fit with that item shown as usual, or by name alone,
  beside ranges or with all the outer runs in full.

### Where the proofs stop
- They take a locale and a measure as given. They don't say that its words are good English or
  Spanish, or that its words for 12 mean twelve.
- They show that the groups in `parts` add up, and which marks set them off, but not that a reader can
  tell from those marks where a group ends.
- They'd allow a run to be named in full, and entries to be put in any order. The fuller phrases that
  `fit` is proved to have ruled out are ordered and collapsed by the package's own code.
- They follow the items in `hidden`, but not the groups around them. They'd also allow the items of a
  group to be named without its label, or one group to be shortened and shown twice, in place of another.
- They rule out showing one more entry, but not several more. Hiding less can complete a range, which
  shortens the phrase. They'd also allow `NoRoom` when a phrase is shorter than the count alone, and fits.
- They don't say that every item that's too long is hidden. Hiding stops at the first phrase that fits, so
  one can stay if your locale or measure makes a smaller count save more than another name costs.
- With `shortens_groups`, they don't say what's hidden first, or that no more is hidden than has to be.
  Nor do they say that the phrases tried in place of "one other" really name that item. That a group's
  count isn't one is checked on every call.
- `fit` keeps to the room, and to the rules about the entry hidden last and a lone item, because it
  writes those phrases out and measures them on every call. Nothing is proved about the estimate
  that tells it which to try.
- They don't rule out a panic or an endless loop. Some indexes and sums, and running out of stack,
  are only checked at run time.

## What's only tested
- The order of the entries, that every run is collapsed, and that a group that's shown keeps its label.
  These are compared with a plain model in all three locales, with either conjunction and with nested
  groups.
- With `shortens_groups`: priority and the order of hiding, including passing over, which members come
  back, when a group is shown in full, and the groups in `hidden`. These are compared with a model that
  writes out every step.
- That an item that's passed over keeps its place in `hidden`, and that in columns and the three locales,
  a phrase with a count never names an item that's too long.
- That stopping any earlier in the order of hiding wouldn't fit, even when `fit` fails with `NoRoom`,
  against the same models. This only holds if a text's width never falls as it gains columns, or is the
  sum of those of its names, its labels and the locale's words. Those may be of any length, so a measure
  can skip the tags of links.
- That the outer list's strongest mark is only found between its parts.
- That the text alone says which items are under which label, whether or not the label pattern closes.
- The words of the three locales, including their counts and Spanish "e" and "u".
- That a group with a blank label is never shortened, and keeps that label in `hidden`.
- Which patterns `Pattern.parse` refuses, and which entry a `BlankItem` points to.
- Speed. Shortening 200,000 items takes about 0.2 s, however many are too long, or 0.6 s with a measure
  that adds padding. With `shortens_groups` it takes 0.3 to 1 s, in one group or in 50,000, and up to
  about 3 s with a measure that doesn't add up. A name or a label of a million letters adds little to
  that. Time and memory grow with the square of how deeply groups are nested: 1,000 levels take about
  0.2 s and 90 MB, and 4,000 take 1.4 GB. So limit the depth of groups that you build from outside input.
