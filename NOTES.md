# Notes

## Rules that must always hold
1. Nothing is lost or told twice: the items named, covered by a range or counted add up to the
   items I gave, and I get back exactly the ones that were counted, including any that were passed over.
2. Every group that I read adds up by itself: the items named, covered or counted under its label are
   exactly those that I put in it.
3. A range never covers something that I didn't give, or something that was hidden.
4. I never read "and one other" when naming that item would have fitted, beside the outer list's ranges
   or with all of its runs in full, and never inside a group.
5. A shortened phrase fits the room that I gave it.
6. Nothing is hidden while a less important member, label or outer entry is shown, unless rule 4 calls for
   it or shortening a group would save nothing. A label or an unlabeled group ranks as its most important
   item.
7. I never get less than there was room for: undoing the last step of hiding wouldn't have fitted.
8. Unless I ask for groups to be shortened, each is shown or hidden whole, and the option costs me no time.
9. The text alone tells me which items are under which label, unless my own texts imitate the locale's
   patterns.
10. Fitting 200,000 items, with a few megabytes of text in all, takes a few seconds at most, in one group or
    in 50,000, however many are too long and however long one name or label is.

## Hiding
- Items are hidden one by one, so hiding can shorten or split a range. Those that remain keep their order.
- Of several items that are too long and equally important, the later is hidden first.
- A group that's kept whole shows its minor members, even while a more important item is hidden.

## Shortening inside groups
- A member is an item or an unlabeled group that's directly inside a labeled group.
- A group's count comes last, joined by the group's conjunction, under the usual rules for ranges,
  semicolons and forms. With nothing else shown, it's the bare count: "Sales (four items)".
- Hiding a label hides its whole group, whose items join the count of the list around it.
- Each step hides one thing. Within one priority, after any items that are passed over:
  1. Members go first, each from the group that has the most members left, counting its more important
     ones too. In a tie, the member that's later in the phrase goes.
  2. Then labels and the outer list's other entries go, the deepest first, and then the later.
- Once a phrase fits, members of the priority hidden last come back, in reverse order, to the groups still
  shown, and the most that fit are kept.
- The exceptions in rule 6 outrank fullness as well as priority. They change what a step shows, and not the
  order. So the first item that a group would hide stays shown as usual until another joins it.
- Whether shortening a group saves anything goes by columns, whatever the room's measure. Inner groups are
  settled first. Only the group's own text is compared, and not the marks around it. A group that holds
  groups is compared with its whole text, with nothing hidden at any depth.

## Order and wording
- A sequence is gathered where its first item stood, and sorted by position. Everything else keeps its
  order. Positions don't wrap around, so Saturday through Monday needs the positions 6, 7 and 8.
- A run doesn't cross the edge of a group. A group with no items is left out, along with its label.
- Any comma in a shown item or label brings semicolons to the list that it's in, even a list of two.
  One in the count, in a hidden item or in the middle of a range doesn't.
- An unlabeled group is set off by the next stronger mark than its own: a comma, then semicolons, then
  brackets.
- If the label pattern has nothing after the members, a labeled group brings semicolons to the list that
  it's in, whatever its size or place. If its members are separated by semicolons, they go in the locale's
  brackets after the label, even if the group is the whole phrase. Those brackets count as the group's own
  text.
- A conjunction's form applies to the words between two texts, and not to those before the first.
- Spanish "e" and "u" go by spelling, and look past only spaces and opening marks. So it's "y Yvonne",
  "y iOS" and "y @Inés".
- Counts up to nine are spelled out, and larger ones are in digits. Spanish counts are masculine.
