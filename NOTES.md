# Notes

## Open questions about the spec
- **Can part of a group be hidden?** The spec doesn't say. Here a group is shown or hidden whole,
  because "soup or salad, and bread" cut down to "soup, bread, and one other" says something else.
  So a group is as important as its most important item, and a hidden group adds each of its items
  to the count.
- **May items be reordered?** Here the items of one sequence are sorted by position, so that a run
  is found however it arrives. Everything else keeps the order that it was given in.
- **What if not even the count fits?** Here the call fails, and doesn't overflow or cut a word.

## Rules that must always hold
1. Nothing is lost or told twice: the items named, covered by a range or counted add up to the
   items I gave, and I get back exactly the ones that were counted.
2. A range never covers something that I didn't give, or something that was hidden.
3. I never read "and one other" when naming that item would have fitted.
4. A shortened phrase fits the room that I gave it.
5. Nothing is hidden while something less important is shown.
