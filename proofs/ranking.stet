// The terms and lemmas that link the cutoffs in hiding.stet to the turns that rules.stet defines.

part of prose

spec fn is_cutoff_of(cutoff: Cutoff, entries: [Entry], too_long: [Bool]) -> Bool {
  cutoff.index < entries.size
    and cutoff.importance == top_priority(entries[cutoff.index])
    and cutoff.is_too_long == is_marked(too_long, cutoff.index)
}

// Each cutoff is that of the entry whose turn it is.
spec fn begins_hiding_order(cutoffs: [Cutoff], entries: [Entry], too_long: [Bool]) -> Bool {
  every step, cutoff in cutoffs {
    is_cutoff_of(cutoff, entries, too_long) and turn(entries, too_long, cutoff.index) == step
  }
}

spec fn comes_before(a: Cutoff, b: Cutoff) -> Bool {
  if a.importance != b.importance { return a.importance < b.importance }
  if a.is_too_long != b.is_too_long { a.is_too_long } else { a.index > b.index }
}

proof fn sorted_cutoffs_take_turns(
  sorted: [Cutoff],
  unsorted: [Cutoff],
  entries: [Entry],
  too_long: [Bool],
) {
  require unsorted.size == entries.size, is_permutation(sorted, unsorted)
  require every i, cutoff in unsorted {
    is_cutoff_of(cutoff, entries, too_long) and cutoff.index == entries.size - 1 - i
  }

  require every j in 0..sorted.size {
    every i in 0..j { comes_before(sorted[i], sorted[j]) }
  }

  claim sorted.size == entries.size and begins_hiding_order(sorted, entries, too_long)

  permutation_size(sorted, unsorted)
  prove every cutoff in sorted { is_cutoff_of(cutoff, entries, too_long) }
  prove every step, cutoff in sorted { turn(entries, too_long, cutoff.index) == step } by {
    // Just `step` cutoffs come before this one, in any order. Reversed, `unsorted` is in the order
    // of the entries, which is the one that `turn` counts in.
    prove sorted[..step].count(other => comes_before(other, cutoff)) == step
    prove sorted[step..].count(other => comes_before(other, cutoff)) == 0
    prove sorted.count(other => comes_before(other, cutoff)) == step
    prove unsorted.count(other => comes_before(other, cutoff)) == step
    prove unsorted.reversed().count(other => comes_before(other, cutoff)) == step
    prove unsorted.reversed().count(other => comes_before(other, cutoff))
      == turn(entries, too_long, cutoff.index)
  }
}

// An entry's turn comes after those of the entries that are hidden before it, and of no others.
proof fn turns_are_in_order(entries: [Entry], too_long: [Bool], last: Int) {
  require 0 <= last < entries.size
  claim every i in 0..entries.size {
    (turn(entries, too_long, i) <= turn(entries, too_long, last))
      == not is_hidden_before(entries, too_long, last, i)
  }

  claim roles_hiding(entries, too_long, turn(entries, too_long, last) + 1, :hidden)
      .count(role => role is :hidden)
    == turn(entries, too_long, last) + 1

  prove every i in 0..entries.size {
    (turn(entries, too_long, i) <= turn(entries, too_long, last))
      == not is_hidden_before(entries, too_long, last, i)
  } by {
    // One of any two entries is hidden before the other, and has the earlier turn.
    turn_grows(entries, too_long, i, last, entries.size)
    turn_grows(entries, too_long, last, i, entries.size)
  }

  includes_itself(entries, too_long, last, entries.size)
}

// Whatever is hidden before `a` is also hidden before `b`, and so is `a` itself.
proof fn turn_grows(entries: [Entry], too_long: [Bool], a: Int, b: Int, size: Int) {
  require 0 <= size <= entries.size
  claim if is_hidden_before(entries, too_long, a, b) {
    range_list(0, size).count(i => is_hidden_before(entries, too_long, i, a)) + Int(a < size)
      <= range_list(0, size).count(i => is_hidden_before(entries, too_long, i, b))
  }

  decreases size

  if size > 0 { turn_grows(entries, too_long, a, b, size - 1) }
}

// A cutoff hides the entries that go before its own, and that one too.
proof fn includes_itself(entries: [Entry], too_long: [Bool], last: Int, size: Int) {
  require 0 <= size <= entries.size, 0 <= last < entries.size
  claim range_list(0, size).count(i => not is_hidden_before(entries, too_long, last, i))
    == range_list(0, size).count(i => is_hidden_before(entries, too_long, i, last))
      + Int(last < size)
  decreases size

  if size > 0 { includes_itself(entries, too_long, last, size - 1) }
}
