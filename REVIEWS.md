# Reviews

## 2027-01-07, at f6f173c

### Bug
**With a label pattern that doesn't close, a group of one part takes in what follows it.** The locale is
`english()` with its `labeled` pattern set to `{0}: {1}`, which patterns.stet gives as an example.

| Entries | Call | What it gave |
|-|-|-|
| Design of Ann alone, and then Bob | `join` | "Design: Ann and Bob" |
| Design of Ann alone, and then Bob and Cy | `join` | "Design: Ann, Bob, and Cy" |
| Design of Annabel alone, and then Bernard, Cynthia and Dominic | `fit` in 32, with `shortens_groups` | "Design: Annabel and three others" |
| Open of Monday to Wednesday at 1 to 3, and then holidays | `join` | "Open: Monday through Wednesday and holidays" |
| README.md's Design and Sales | `fit` in 40, with `shortens_groups` | "Design: eight items and four others" |

The first three are, letter for letter, what the same call gives when everyone is in Design. So the reader
is told that Bob is in Design, or that a team of one has four people. The last puts 12 under a label of 8.

The right answer sets the group off, as in "Design: Ann, and Bob", and is never the text of a different
grouping. Rule 2 in NOTES.md says that what's named or counted under a label is exactly what was put in
it. NOTES.md and patterns.stet also say that the list sets such a group off with a stronger mark. It does
when the group has two parts: "Design: Annabel and seven others, and Sales: four items". The three
locales that come with the package use brackets, and aren't affected.

### For the owner to decide
These are gaps that README.md or NOTES.md names. I saw each of them, and the worst is first.
1. **An important long name still crowds out the rest,** though the ticket says to pass over "any item
   that's too long". This is the first open question in NOTES.md. The ticket's PLAN at priority 1, with
   notes.txt and logo.svg, gives "three items" in 40, where "notes.txt, logo.svg, and one other" fits.
   It can even fail the call. In Spanish and 15 columns, PLAN at priority 1 with Ana, Luz and Eva fails
   with `NoRoom`, and with PLAN at 0 it's "Ana y tres más".
2. **A measure of wrapped lines can hide more than it has to.** Take January, February, March, August,
   September, December and "Annabel Lee" at priority 1, and April, May, July, October and "Bartholomew
   Featherstonehaugh" at 0, with the months at their positions and the names last. Two lines of 40 give
   "January through March, August, September, December, and six others", but "January through May, August,
   September, December, Annabel Lee, and three others" fits. That happened in 4 of 18,000 such calls.
3. **Nesting is costly, though NOTES.md allows any depth.** 4,000 levels of one item each took 3.8 s and
   1.5 GB. With `shortens_groups`, 200,000 items nested in pairs, or 30 deep, took up to 4.4 s in columns
   and 15 s in wrapped lines.

### What I tried, with nothing else found
- 215,600 random calls of `fit`, against a model that I wrote from the tickets and NOTES.md. The text and
  the hidden entries always agreed. They mixed long names, ties, repeated positions, nested and empty
  groups, commas, wide characters, limits on parts, four locales and six measures, with and without
  `shortens_groups`.
- By hand: empty lists, rooms of 0, the extreme positions and priorities, emoji, blank texts, items that
  look like counts or conjunctions, and Spanish "e" and "u" before names, marks and numbers.
- 200,000 items, loose, in 10,000 sequences, and in 1, 50,000 or 200,000 groups. The slowest took 1.4 s in
  columns and 3.2 s in wrapped lines.

## 2027-01-07, second review, at 0274595
The code hasn't changed since the review above, so its bug and its three gaps still stand.

### Bugs
**1. One long name at the start of a run makes `fit` take minutes.** Take the 200,000 lines of a file, as
the items "line 2", "line 3" and so on at their positions, where line 1 is long, as minified JSON is. Call
`fit` with `Room { width: 80 }`.

| Line 1 | `fit` took |
|-|-|
| 1,000 letters x | 0.6 s |
| 10,000 | 3.8 s, or 18 s if they're Cyrillic |
| 100,000 | 32 s, and Cyrillic was stopped after 100 s |
| 1,000,000 | 398 s |

It should take a few seconds at most. The ticket and NOTES.md promise that for 200,000 items, "however many
are too long", and set no limit on a name. The largest input here has only 3 MB of text, and `join` takes
0.04 s on it. With the 100,000 letters as the last line, or with no positions, `fit` takes 0.3 s or less.
The answer, "200,000 items", follows the rules. These are slow too, each with a text of 100,000 letters:
- It's the last line, and later lines have higher priorities: 35 s.
- It's the first line, two loose items follow the run, and the room has `parts: 2` and no width: 36 s.
- It's the label of a group of 200,000 short names, with `shortens_groups`: 19 s, against 0.14 s without.

**2. With `shortens_groups`, a measure that skips markup can hide names that fit.** Write each name as
`<a href="URL">Bo</a>`, with a URL of 130 letters. The measure counts columns, and skips everything from a
`<` until the next `>`. There are seven groups labeled Team. The first has Eleanor, Bernard, Cynthia, Eva and
Bo, and each of the other six has Bo, Ann and Cy. The width is 190. Without their tags, the phrases are:
- What it gave, with 7 names in 190 columns: "Team (Eleanor and four others)", and then "Team (Bo and two
  others)" six times.
- The right answer, with 20 names in 189: "Team (Eleanor, Bernard, and three others)", and then "Team (Bo,
  Ann, and Cy)" six times.

The second comes earlier in the order of hiding, and hiding should stop at the first phrase that fits. The
measure adds up over the names and the locale's words, so NOTES.md and README.md promise the fullest phrase.
With URLs of 100 letters, `fit` gives the right answer, as it does if the measure only skips a tag that
closes. This is rare: 11 of 2,000 calls with long links and 4 to 40 groups, and none with short links.

### For the owner to decide
Each of these follows a rule in NOTES.md or a ticket. I saw them all, and the worst is first.
1. **A list given twice never collapses.** Monday to Friday, twice at the same positions, joins as "Monday,
   Monday, Tuesday, Tuesday, …", and in 40 it's "Monday, Monday, and eight others". With just Wednesday
   repeated, 40 gives "Monday, Tuesday, and four others", though "Monday through Friday and one other" fits.
2. **With `shortens_groups`, a bare count can come too soon,** since members only come back once a phrase
   fits without them. In Spanish, take Ventas, of Ana, Bernardo, Catalina and Domingo, and Diseño, of
   Esteban, Federico, Gabriela and Horacio. A width of 38 gives "Ventas (Ana y tres más) y cuatro más". That
   has 36 columns, yet 36 and 37 give "ocho elementos".
3. **A long member still crowds out its group.** With `shortens_groups`, Files of the ticket's PLAN,
   notes.txt and logo.svg is "Files (three items)" in 45, where "Files (notes.txt and two others)" would fit.
4. **An item with a semicolon reads as two.** "Smith, J.; Jones, K." and "Lee, A." give "Smith, J.; Jones,
   K.; and Lee, A.", which is also the text for three items.
5. **An item that can't be seen isn't always refused.** Ann and a zero-width space give "Ann and ".

### What I tried, with nothing else found
- The package, added to a new program by `stet add`. README.md's four examples print what they say.
- 131,520 joins, of every way to group four or five names, with and without labels and commas, in the three
  locales. Different groupings never had the same text. I left out unlabeled groups of one, and groups that
  only hold another group.
- 41,000 calls with `shortens_groups` and up to 50 outer entries, against the text from a model of the
  ticket. They used Spanish, a locale with words before and after its patterns, names of over 128 bytes,
  and measures of graphemes and of markup. Only bug 2 disagreed. No item in them could be passed over.
- 48,000 calls without it, in such locales and measures. Each phrase came back in a room of its own width.
- 200,000 Cyrillic, Japanese or path-like names, with 1,000 priorities, loose or in 50,000 groups. The
  slowest took 2.7 s in columns and 4 s in graphemes.
