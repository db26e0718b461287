# prose
A Stet package that joins items into phrases such as "Monday through Thursday and Saturday" or
"Ann, Flo, and four others".

Add it to your program with `stet add DIR words/prose`, where DIR is this folder.

```stet
import words/prose { Room, Style, group, item, items }

fn main() {
  // Paris, Texas; Rome; or Oslo
  Console.print(prose.join_texts(["Paris, Texas", "Rome", "Oslo"], Style { conjunction: :one_of }))

  // Monday through Wednesday and Saturday
  days = [item("Monday", 1), item("Tuesday", 2), item("Wednesday", 3), item("Saturday", 6)]
  Console.print(prose.join(days).text)

  // soup or salad, and bread
  Console.print(prose.join([group(items(["soup", "salad"]), :one_of), item("bread")]).text)

  // Flo and three others, hiding Bartholomew, Cornelia, and Dmitri
  people = items(["Bartholomew", "Cornelia", "Dmitri"]) + [item("Flo", priority: 1)]
  phrase = prose.fit(people, Room { width: 24 })
  Console.print("{phrase.text}, hiding {prose.join(phrase.hidden).text}")
}
```

demo/main.stet is a longer example.

| Call | What it does |
|-|-|
| `item(text, position, sequence, priority)` | Makes an item. Only the text is needed. Consecutive positions of one sequence become a range, and a higher priority is hidden later. |
| `group(entries, conjunction, label)` | Makes a list inside a list. With a label, it reads "Design (Ann and Bob)". |
| `join(entries, style)` | Returns a `Phrase` that hides nothing. `join_texts` goes from plain texts to plain text. |
| `fit(entries, room, style)` | Hides as few of the least important entries as it takes. It fails with `NoRoom` if not even "six items" fits. |

- A `Phrase` has its `text`, the `parts` that it mentions, the `hidden` entries and their `hidden_count`.
- A `Room` limits the `width`, the number of `parts`, or both. Width is in terminal columns, unless you
  give a `measure` of your own, such as bytes.
- A `Style` has the `locale`, the `conjunction` (`:all_of` or `:one_of`) and the `shortest_range` (3).
- An item whose text is blank fails the call with `BlankItem`.

## Locales
`english()` is the default, and `british_english()` and `spanish()` come with it. Any other is a
`Locale` value, whose fields patterns.stet describes. `Pattern.parse` reads CLDR's notation.

```stet
import words/prose { Form, Joining, Locale, Pattern, Style }

fn starts_with_e(text: Str) -> Bool { text.lower_ascii().starts_with("e") }
fn others(count: Int) -> Text { if count == 1 { "un altro" } else { "altri {count}" } }
fn elements(count: Int) -> Text { if count == 1 { "un elemento" } else { "{count} elementi" } }

fn main() {
  italian = Locale {
    all_of: Joining.of_word("e"),
    one_of: Joining.of_word("o"),
    range: Pattern.parse(`da {0} a {1}`),
    count_of_others: others,
    count_alone: elements,
    forms: [Form { usual: " e ", instead: " ed ", applies_before: starts_with_e }],
  }

  // Anna, Luca ed Elena
  Console.print(prose.join_texts(["Anna", "Luca", "Elena"], Style { locale: italian }))
}
```

## What's proved
These hold for any entries, locale and room, in calls that return. rules.stet defines their terms.
- Each item is in the phrase's `parts` or in `hidden` exactly as often as you gave it, and
  `hidden_count` is the number of hidden items.
- Each range in `parts`, at any depth, has an item of yours for every position from its first to its last.
- What `fit` returns is within the room.
- If the phrase that `join` gives would fit, `fit` returns that and hides nothing. It only fails with
  `NoRoom` on a list of items when the count alone doesn't fit.
- No hidden item has a higher priority than an item that's named or covered outside a group.

## What's only tested
- That the text says what `parts` and `hidden_count` do, and all of its wording and punctuation.
- That every run is collapsed, that no more is hidden than has to be, and how groups are ranked.
  These are compared with a plain model.
- That a lone hidden item wouldn't fit by name outside its range. That's checked on every call that
  would hide one item.
- Speed. Shortening 200,000 items takes about 0.1 s. Time grows with the square of how deeply groups
  are nested, and is about 0.2 s at 1,000 levels. Running out of stack is only caught at run time.
