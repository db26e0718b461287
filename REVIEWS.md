# Reviews

## 2027-01-07, at f6f173c

### Bug
**With a label pattern that doesn't close, a group of one part takes in what follows it.** The locale is
`english()` with its `labeled` pattern set to `{0}: {1}`, which patterns.stet gives as an example.

| Entries | Call | What it gave |
|-|-|-|
| Design of Ann alone, and then Bob | `join` | "Design: Ann and Bob" |
| Design of Ann alone, and then Bob and Cy | `join` | "Design: Ann, Bob, and Cy" |
| Design of Annabel alone, and then Bernard, Cynthia and Dominic | `fit` in 32, with `shortens_groups` | "Design: Annabel and three others" |
| Open of Monday to Wednesday at 1 to 3, and then holidays | `join` | "Open: Monday through Wednesday and holidays" |
| README.md's Design and Sales | `fit` in 40, with `shortens_groups` | "Design: eight items and four others" |

The first three are, letter for letter, what the same call gives when everyone is in Design. So the reader
is told that Bob is in Design, or that a team of one has four people. The last puts 12 under a label of 8.

The right answer sets the group off, as in "Design: Ann, and Bob", and is never the text of a different
grouping. Rule 2 in NOTES.md says that what's named or counted under a label is exactly what was put in
it. NOTES.md and patterns.stet also say that the list sets such a group off with a stronger mark. It does
when the group has two parts: "Design: Annabel and seven others, and Sales: four items". The three
locales that come with the package use brackets, and aren't affected.

### For the owner to decide
These are gaps that README.md or NOTES.md names. I saw each of them, and the worst is first.
1. **An important long name still crowds out the rest,** though the ticket says to pass over "any item
   that's too long". This is the first open question in NOTES.md. The ticket's PLAN at priority 1, with
   notes.txt and logo.svg, gives "three items" in 40, where "notes.txt, logo.svg, and one other" fits.
   It can even fail the call. In Spanish and 15 columns, PLAN at priority 1 with Ana, Luz and Eva fails
   with `NoRoom`, and with PLAN at 0 it's "Ana y tres más".
2. **A measure of wrapped lines can hide more than it has to.** Take January, February, March, August,
   September, December and "Annabel Lee" at priority 1, and April, May, July, October and "Bartholomew
   Featherstonehaugh" at 0, with the months at their positions and the names last. Two lines of 40 give
   "January through March, August, September, December, and six others", but "January through May, August,
   September, December, Annabel Lee, and three others" fits. That happened in 4 of 18,000 such calls.
3. **Nesting is costly, though NOTES.md allows any depth.** 4,000 levels of one item each took 3.8 s and
   1.5 GB. With `shortens_groups`, 200,000 items nested in pairs, or 30 deep, took up to 4.4 s in columns
   and 15 s in wrapped lines.

### What I tried, with nothing else found
- 215,600 random calls of `fit`, against a model that I wrote from the tickets and NOTES.md. The text and
  the hidden entries always agreed. They mixed long names, ties, repeated positions, nested and empty
  groups, commas, wide characters, limits on parts, four locales and six measures, with and without
  `shortens_groups`.
- By hand: empty lists, rooms of 0, the extreme positions and priorities, emoji, blank texts, items that
  look like counts or conjunctions, and Spanish "e" and "u" before names, marks and numbers.
- 200,000 items, loose, in 10,000 sequences, and in 1, 50,000 or 200,000 groups. The slowest took 1.4 s in
  columns and 3.2 s in wrapped lines.
