# prose
This Stet package turns a list into a phrase that reads naturally, such as "Monday through Thursday and
Saturday". When space is short, it hides the least important items behind a count, as in "Ann, Flo, and
four others", and gives you back what it hid. It's meant for notifications and summaries.

Add it to your program with `stet add DIR words/prose`, where DIR is this folder.

## Joining and fitting a list
`join` writes the whole list, and `fit` writes as much of it as there's room for.

```stet
import words/prose { Room, Style, group, item, items }

fn main() {
  // Paris, Texas; Rome; or Oslo
  Console.print(prose.join_texts(["Paris, Texas", "Rome", "Oslo"], Style { conjunction: :one_of }))

  // Monday through Wednesday and Saturday
  days = [item("Monday", 1), item("Tuesday", 2), item("Wednesday", 3), item("Saturday", 6)]
  Console.print(prose.join(days).text)

  // soup or salad, and bread
  Console.print(prose.join([group(items(["soup", "salad"]), :one_of), item("bread")]).text)

  // Flo and three others, hiding Bartholomew, Cornelia, and Dmitri
  people = items(["Bartholomew", "Cornelia", "Dmitri"]) + [item("Flo", priority: 1)]
  phrase = prose.fit(people, Room { width: 24 })
  Console.print("{phrase.text}, hiding {prose.join(phrase.hidden).text}")
}
```

There's a longer example in demo/main.stet.

| Call | What it does |
|-|-|
| `item(text, position, sequence, priority)` | It makes an item, and only needs the text. Consecutive positions of one sequence become a range, and a higher priority is hidden later. |
| `group(entries, conjunction, label)` | It makes a list inside a list. With a label, that reads "Design (Ann and Bob)". |
| `join(entries, style)` | It returns a `Phrase` that hides nothing. `join_texts` goes from plain texts to plain text. |
| `fit(entries, room, style)` | It hides as few of the least important entries as it takes. It fails with `NoRoom` if no phrase fits, not even "six items". |

- A `Phrase` has its `text`, the `parts` that it mentions, the `hidden` entries and their `hidden_count`.
- A `Room` limits the `width`, the number of `parts` in the outer list, or both. Width is in terminal
  columns, unless you give a `measure` of your own, such as bytes.
- A `Style` has the `locale`, the `conjunction` (`:all_of` or `:one_of`) and the `shortest_range`, which is
  3 unless you change it.

A text is blank if, without its white space, it takes no columns, whatever the room's measure. A blank item,
such as a zero-width space, fails the call with `BlankItem`. A group with a blank label is unlabeled, so its
label is empty in `parts`, though it's as you gave it in `hidden`. Any other text is written untouched, even
one that takes a column and draws nothing, as U+2800 does.

## Locales
`english()` is the default, and `british_english()` and `spanish()` come with it. Any other is a `Locale`
value, whose fields patterns.stet describes. `Pattern.parse` reads CLDR's notation.

```stet
import words/prose { Form, Joining, Locale, Pattern, Style }

fn starts_with_e(text: Str) -> Bool { text.lower_ascii().starts_with("e") }
fn others(count: Int) -> Text { if count == 1 { "un altro" } else { "altri {count}" } }
fn elements(count: Int) -> Text { if count == 1 { "un elemento" } else { "{count} elementi" } }

fn main() {
  italian = Locale {
    all_of: Joining.of_word("e"),
    one_of: Joining.of_word("o"),
    range: Pattern.parse(`da {0} a {1}`),
    count_of_others: others,
    count_alone: elements,
    forms: [Form { usual: " e ", instead: " ed ", applies_before: starts_with_e }],
  }

  // Anna, Luca ed Elena
  Console.print(prose.join_texts(["Anna", "Luca", "Elena"], Style { locale: italian }))
}
```

If your `labeled` pattern has nothing after the members, as in `{0}: {1}`, a label reaches to the next
semicolon outside brackets, or else to the end of its own brackets or of the phrase. So it's "Design: Ann;
and Bob", and "US: (Paris, Texas; and Rome); and Oslo".

## Shortening inside groups
`fit` shows or hides a group whole, unless the room has `shortens_groups`. Then a labeled group, at any
depth, can hide members behind a count of its own.

```stet
import words/prose { Room, group, items }

fn main() {
  designers = ["Annabel", "Bernard", "Cynthia", "Dominic", "Eleanor", "Francis", "Gabriel", "Harriet"]
  teams = [
    group(items(designers), label: "Design"),
    group(items(["Isadora", "Jocelyn", "Kenneth", "Lucinda"]), label: "Sales"),
  ]

  // 12 items
  Console.print(prose.fit(teams, Room { width: 90 }).text)

  // Design (Annabel, Bernard, and six others) and Sales (Isadora, Jocelyn, and two others)
  phrase = prose.fit(teams, Room { width: 90, shortens_groups: true })
  Console.print(phrase.text)

  // Design (Cynthia, Dominic, Eleanor, Francis, Gabriel, and Harriet) and Sales (Kenneth and Lucinda)
  Console.print(prose.join(phrase.hidden).text)
}
```

- The lowest priority is hidden first, wherever it is. NOTES.md has the exact order.
- A group's count is never one, and a group is shown in full if shortening it wouldn't save columns. An
  unlabeled group stays whole, with everything in it.
- A phrase's `hidden_count` is the total of all its counts. Each group in `parts` has a `hidden_count` of
  its own, and `phrase.outer_count()` is the count at the end of the outer list.
- In `hidden`, a shortened group stands in its place, with its label, its conjunction and only what it hid.

## Passing over an item that's too long
When a phrase has to be shortened, one long name doesn't crowd out the rest. It goes behind the count
first, and the other entries are then hidden as usual. You needn't ask for this, and it works the same way
with `shortens_groups`.

```stet
import words/prose { Room, items }

fn main() {
  files = items(["Quarterly planning review (final draft).docx", "notes.txt", "logo.svg"])

  // notes.txt, logo.svg, and one other
  Console.print(prose.fit(files, Room { width: 40 }).text)
}
```

An item is too long if its name and a count of all the other items, such as "notes.txt and two others", is
wider than the room, in your locale, conjunction and measure. Only an item of the outer list that has no
position can be too long, and a limit on parts never makes it so. An item that's passed over keeps its usual
place in `hidden`.

## Naming a lone item in place of "one other"
Before `fit` ends the outer list with a count of one, it tries to show that item in three ways, and takes
the first that's within both limits of the room.
1. It shows the item as usual.
2. It gives just the item's name, outside any range and without any label. So "Bob and Engineering (Ann)"
   becomes "Bob and Ann".
3. It also names every run of the outer list in full. So in 30 columns, "1 through 3 and Bartholomew Jones"
   becomes "1, 2, 3, and Bartholomew Jones".

The groups stay as they were, so the item is shown whatever they hide, and they don't hide more to make room
for it. These ways come before hiding anything more, and before passing over: if one of them fits for the
item that would usually be hidden first, a long name stays. So "Bartholomew and QA (Al)" becomes
"Bartholomew and Al" if that fits.

## Limits
- **A long name can still crowd others out.** An item is only passed over for entries that are at least as
  important, so all that's less important is hidden with it. If the long file name above had a higher
  priority, the phrase would be "three items". The call can then fail with `NoRoom`, even where a phrase
  such as "Ana y tres más" would have fitted. Groups, their members and the items of a sequence aren't
  passed over at all, so a long member can leave "Files (three items)".
- **A name that's too long can stay.** Hiding stops at the first phrase that fits, so this happens if your
  locale or measure makes a smaller count save more than another name costs.
- **Mixtures of ranges and full runs aren't tried.** You can get "1 through 3, 10 through 20, and one other"
  where "1, 2, 3, 10 through 20, and Bartholomew" would have fitted.
- **An unusual measure can hide more than it has to.** The fullest phrase is found if a text's width never
  falls as it gains columns, or is the sum of the widths of its names, its labels and the locale's words.
  Those may be of any length, so a measure can skip the tags of links. With any other measure, such as
  lines that wrap at spaces, a phrase that shows several more entries may be missed. The same can happen
  with `shortens_groups` if a `Form` looks beyond the next word and changes the width.
- **With `shortens_groups`, a bare count can come too soon.** Members only come back to a group once a
  phrase fits without them. So you can get "ocho elementos" in 36 columns, though "Ventas (Ana y tres más) y
  cuatro más" would fit.
- **A repeated position ends a run,** even if it's hidden. So a list that's given twice never collapses, and
  reads "Monday, Monday, Tuesday, Tuesday" and so on.
- **A semicolon or a conjunction inside an item changes nothing,** so such an item can read as two, as the
  first does in "Smith, J.; Jones, K.; and Lee, A.".
- **Deep nesting is costly.** Groups may be nested to any depth, but time and memory grow with the square
  of it: 1,000 levels take about 0.2 s and 90 MB, and 4,000 take 1.4 GB. So limit the depth of groups that
  you build from outside input.
- **A very long list can take seconds.** Fitting 200,000 items takes about 0.2 s, however many are too long,
  or 0.6 s with a measure that adds padding. With `shortens_groups` it takes 0.3 to 1 s, in one group or in
  50,000, and up to about 3 s with a measure that doesn't add up. If those items are nested in pairs, or 30
  deep, it takes up to about 4 s in columns and 15 s in wrapped lines. A name or a label of a million
  letters adds little.

## What's proved
These hold for any entries, locale and room, in calls that return. The claims are in prose.stet, and
rules.stet and spelling.stet define their terms.
- Each item is in the phrase's `parts` or in `hidden` exactly as often as you gave it, and `hidden_count` is
  the number of hidden items.
- Each group in `parts`, at any depth, adds up by itself. It has the conjunction of a group that you gave in
  that list, and its label unless that's blank. It only names or covers that group's items, and the counts
  inside it come to the number that's left.
- Each range in `parts`, at any depth, has an item of yours for every position from its first to its last.
- The `text` is exactly the `parts` in order and then the outer count, joined by the locale's patterns. So
  it has every name and label in `parts`, both ends of each range, and the locale's words for each count.
  What `join_texts` returns has every text that you gave it.
- What `fit` returns is within the room. If the phrase that `join` gives would fit, it returns that.
- If the outer count is one, none of the three ways to show a lone item would fit.
- The items that `fit` takes to be too long are exactly those described above. None is passed over when
  naming a lone item is enough.
- A call fails with `BlankItem` exactly when an item is blank. Given at least one item, `fit` only fails
  with `NoRoom` when the count alone doesn't fit.
- A pattern that `Pattern.parse` accepts keeps all of its words, in order.

Three more things are proved for a room without `shortens_groups`.
- No group has a count of its own.
- No hidden item has a higher priority than an entry that the outer list shows. A group ranks as its most
  important item. In a tie, items that are too long are hidden first, and then the later entries.
- If `fit` hides anything, showing the entry that it hid last wouldn't fit.

`fit` keeps to the room, and to the rules about a lone item and the entry hidden last, because it writes
those phrases out and measures them on every call. That a group's count isn't one is checked on every call
too. The proofs don't rule out a panic or an endless loop, since some indexes and sums, and running out of
stack, are only checked at run time.

## What's only tested
The tests are beside the code and in test/. Many of them compare the package with a slow, plain model that
writes out every step, in all three locales, with either conjunction and with nested groups.
- The order of the entries and the collapsing of every run are only tested. The fuller phrases that `fit` is
  proved to have ruled out are ordered and collapsed by the package's own code.
- It's only tested that a group which is shown keeps its label, that no group is shown twice in place of
  another, and that `hidden` has the right groups around its items.
- The proofs rule out showing one more entry, but hiding less can complete a range and so shorten a phrase.
  That no earlier stop would fit, even when `fit` fails with `NoRoom`, is tested for the measures that the
  limits above allow. Nothing is proved about the estimates that tell `fit` which phrases to try.
- With `shortens_groups`, the tests alone cover the order of hiding, including priority and passing over,
  and that no more is hidden than has to be. They also cover which members come back, when a group is shown
  in full, that one with a blank label is never shortened, and that the phrases tried for a lone item really
  name it.
- It's tested that an item which is passed over keeps its place in `hidden`, and that in columns and the
  three locales, a phrase with a count never names an item that's too long.
- The proofs say which marks set a group off, but not that a reader can tell where it ends. It's tested that
  the outer list's strongest mark is only found between its parts, and that the text alone says which items
  are under which label, whether or not the label pattern closes.
- The proofs take a locale and a measure as given, and don't say that the words for 12 mean twelve. The
  words of the three locales are tested, including their counts and Spanish "e" and "u".
- Which patterns `Pattern.parse` refuses, and which entry a `BlankItem` points to, are only tested.
- Speed is only tested, by the scripts in test/.
