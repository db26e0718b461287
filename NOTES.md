# Notes

## Open questions about the spec
None.

## Rules that must always hold
1. Nothing is lost or told twice: the items named, covered by a range or counted add up to the
   items I gave, and I get back exactly the ones that were counted.
2. Every group that I read adds up by itself: the items named, covered or counted under its label are
   exactly those that I put in it.
3. A range never covers something that I didn't give, or something that was hidden.
4. I never read "and one other" when naming that item would have fitted, beside the outer list's ranges
   or with all of its runs in full, and never inside a group.
5. A shortened phrase fits the room that I gave it.
6. Nothing is hidden while a less important member, label or outer entry is shown, apart from the
   three exceptions below. A label or an unlabeled group ranks as its most important item.
7. I never get less than there was room for: undoing the last step of hiding wouldn't have fitted.
8. Unless I ask for groups to be shortened, each is shown or hidden whole, and the option costs me no time.
9. If none of my items is too long, passing over changes nothing in my answer.
10. An item that's passed over is counted once, and I get it back with the hidden entries.
11. The text alone tells me which items are under which label, unless my own texts imitate the locale's
    patterns.
12. Fitting 200,000 items, with a few megabytes of text in all, takes a few seconds at most, however long
    one name or label is.

## Passing over an item that's too long
- An item is too long if the phrase with just its name and a count of all the other items, at any depth,
  is wider than the room, in the call's own locale, conjunction and measure. A limit on parts makes
  nothing too long.
- Only an item of the outer list that has no position is passed over.
- Such items are hidden before anything else of their priority, the later first, whether or not groups
  are shortened. They keep their usual places among the hidden entries.
- An important item isn't passed over for less important ones, so they're all hidden with it.
- Hiding stops at the first phrase that fits, even if an item that's too long is still shown.
- Nothing is passed over if the whole phrase fits, or would with the entry that usually goes first named
  as a lone item: "Bartholomew and Al" for "Bartholomew and QA (Al)".
- Fitting 200,000 items takes a few seconds at most, however many are too long.

## Shortening inside groups
- A labeled group, at any depth, can hide members behind a count of its own. A member is an item or an
  unlabeled group directly inside it. An unlabeled group stays whole, with everything in it.
- A group's count comes last, joined by the group's conjunction, under the usual rules for ranges,
  semicolons and forms. With nothing else shown, it's the bare count: "Sales (four items)".
- Hiding a label hides its whole group, whose items join the count of the list around it.
- Each step hides one thing, lowest priority first, wherever it is. Within one priority, after any items
  that are passed over:
  1. Members go first, each from the group that has the most members left, counting its more important
     ones too. In a tie, the member that's later in the phrase goes.
  2. Then labels and the outer list's other entries go, the deepest first, and then the later.
- Hiding stops at the first phrase that fits. Then members of the priority hidden last come back, in
  reverse order, to the groups still shown, and the most that fit are kept.
- Three exceptions outrank priority and fullness. They change what a step shows, and not the order.
  1. A group's count is never one. That item stays shown as usual until another joins it.
  2. A group is shown in full if shortening it wouldn't save columns, whatever the room's measure.
     Inner groups are settled first. Only the group's own text is compared, and not the marks around it.
     A group that holds groups is compared with its whole text, with nothing hidden at any depth.
  3. If the outer count would be one, that item is shown wherever that fits, whatever the groups hide:
     as usual if possible, or else by name alone, or else by name with the outer runs in full. Groups
     don't hide more to make room for it.
- A limit on parts counts only the outer list.
- The hidden count is the total of all the counts. Among the hidden entries, a shortened group stands in
  its place, with its label, its conjunction and only what it hid.
- Fitting 200,000 items takes a few seconds at most, in one group or in 50,000.

## Other rules that a user would notice
- Among equally important outer entries, those that are passed over are hidden first, and then the later
  ones. Those that remain keep their order.
- A group that's kept whole shows its minor members, even while a more important item is hidden.
- A lone item loses its label rather than be counted: "Bob and Ann" for "Bob and Engineering (Ann)".
- If a lone item doesn't fit by name, the same phrase is tried with every run of the outer list in full,
  against both limits of the room. That comes before "one other", hiding more and passing anything over.
  Groups stay as they were, and no mixture of ranges and full runs is tried.
- Priority is strict. If every entry of the highest priority is too long, the phrase is a bare count,
  even though a lesser item would fit.
- Hiding more can lengthen a phrase. The fullest one that fits is still found, if the measure adds up
  over the names, the labels and the locale's words, however long those are, or grows with a text's
  columns. With any other, such as lines that wrap at spaces, a phrase that shows several more entries may
  be missed.
- Items are hidden one by one, so hiding can shorten or split a range.
- A sequence is gathered where its first item stood, and sorted by position. Everything else keeps its
  order. Positions don't wrap around, so Saturday through Monday needs the positions 6, 7 and 8.
- Repeated items are all kept. A repeated position ends a run, even if it's hidden: "1 through 3 and 3".
- Groups may be nested to any depth.
- A run doesn't cross the edge of a group. A group with no items is left out, along with its label.
- Any comma in a shown item or label brings semicolons to the list that it's in, even a list of two.
  One in the count, in a hidden item or in the middle of a range doesn't.
- A semicolon or a conjunction inside an item changes nothing.
- An unlabeled group is set off by the next stronger mark than its own: a comma, then semicolons, then
  brackets.
- If the label pattern has nothing after the members, as in `{0}: {1}`, a label reaches to the next
  semicolon outside brackets, or else to the end of its own brackets or of the phrase.
  - Such a group brings semicolons to the list that it's in, whatever its size or place.
  - If its members are separated by semicolons, they go in the locale's brackets after the label, even if
    the group is the whole phrase. Those brackets count as the group's own text.
- A conjunction's form applies to the words between two texts, and not to those before the first.
- Spanish "e" and "u" go by spelling, and look past only spaces and opening marks. So it's "y Yvonne",
  "y iOS" and "y @Inés".
- Counts up to nine are spelled out, and larger ones are in digits. Spanish counts are masculine.
