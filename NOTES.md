# Notes

## Open questions about the spec
- **Can part of a group be hidden?** The spec doesn't say. Here a group is shown or hidden whole,
  because "soup or salad, and bread" cut down to "soup, bread, and one other" says something else.
  So a group is as important as its most important item, and a hidden group adds each of its items
  to the count. So a minor member can be shown while a more important item is hidden, and a list that
  is one long group goes straight to "four items". The alternative is "Design (Ann and three others)".
- **May a label be dropped?** Only to keep rule 3: if "Bob and Engineering (Ann)" is too long, it's
  "Bob and Ann" and not "Bob and one other". That reads badly if the name needs its label, as in
  "rooms (4)". The alternative is an exception to the spec's rule.
- **May items be reordered?** Here the items of one sequence are sorted by position, so that a run
  is found however it arrives. Everything else keeps the order that it was given in.
- **What if not even the count fits?** Here the call fails, and doesn't overflow or cut a word.
- **How deep may groups be?** Here there's no limit, though memory grows with the square of the depth.
  The alternative is to fail beyond a depth that the caller sets.

## Rules that must always hold
1. Nothing is lost or told twice: the items named, covered by a range or counted add up to the
   items I gave, and I get back exactly the ones that were counted.
2. A range never covers something that I didn't give, or something that was hidden.
3. I never read "and one other" when naming that item would have fitted.
4. A shortened phrase fits the room that I gave it.
5. Nothing is hidden while a less important entry is shown. A group ranks as its most important item.
6. I never get less than there was room for: showing the next hidden entry wouldn't have fitted.

## Other rules that a user would notice
- Among equally important entries, the later ones are hidden first. Those that remain keep their order.
- Priority is strict. If the most important item is too long, the phrase is a bare count, even though
  a lesser item would fit.
- Hiding more can lengthen a phrase. The fullest one that fits is still found, if the measure adds up
  over a text's pieces or grows with its columns. With any other, such as lines that wrap at spaces, a
  phrase that shows several more entries may be missed.
- Items are hidden one by one, so hiding can shorten or split a range.
- A sequence is gathered where its first item stood. Positions don't wrap around, so Saturday through
  Monday needs the positions 6, 7 and 8.
- Repeated items are all kept. A repeated position ends a run, even if it's hidden: "1 through 3 and 3".
- A run doesn't cross the edge of a group. A group with no items is left out, along with its label.
- Any comma in a shown item or label brings semicolons to the list that it's in, even a list of two.
  One in the count, in a hidden item or in the middle of a range doesn't.
- A semicolon or a conjunction inside an item changes nothing.
- An unlabeled group is set off by the next stronger mark than its own: a comma, then semicolons, then
  brackets. So is a labeled one, if the locale's pattern has nothing after the members.
- A conjunction's form applies to the words between two texts, and not to those before the first.
- Spanish "e" and "u" go by spelling, and look past only spaces and opening marks. So it's "y Yvonne",
  "y iOS" and "y @Inés".
- Counts up to nine are spelled out, and larger ones are in digits. Spanish counts are masculine.
