fn labeled(label: Str, entries: [Entry]) -> Entry { group(entries, label: label) }

// Names what each step hides.
fn steps_for(entries: [Entry], room: Room = Room {}) -> Text {
  ordered = arranged(entries)
  tree = Tree(ordered, too_long_among(ordered, room, Style {}), :all_of)
  names = tree.omissions.map(omission => {
    match tree.slot_at(omission.spot) {
      :branch(inner) => tree.branches[inner].label
      :whole(entry) => join([entry]).text
    }
  })

  names.join(", ")
}

test "members go from the group that has the most left, and in a tie the later goes" {
  entries = [labeled("A", items(["a1", "a2", "a3", "a4"])), labeled("B", items(["b1", "b2"]))]
  expect steps_for(entries) == "a4, a3, b2, a2, b1, a1, B, A"
}

test "a group's more important members count among those that it has left" {
  important = [item("a2", priority: 1), item("a3", priority: 1)]
  entries = [labeled("A", [item("a1")] + important), labeled("B", items(["b1", "b2"]))]
  expect steps_for(entries) == "a1, b2, b1, B, a3, a2, A"
}

test "labels go after members, the deepest first, and aren't members themselves" {
  inner = [labeled("B", items(["b1", "b2"])), labeled("C", [item("c")]), item("a")]
  expect steps_for([labeled("A", inner), item("z")]) == "b2, a, b1, C (c), B, z, A"
}

test "the lowest priority goes first, wherever it is" {
  low = item("a1", priority: Int.min_value())
  high = item("a2", priority: Int.max_value())
  expect steps_for([item("y", priority: -1), labeled("A", [low, high]), item("z")])
    == "a1, y, z, a2, A"
}

test "an unlabeled group is one member, even with a label inside it" {
  whole = group([labeled("B", [item("b1", priority: 1), item("b2", priority: -1)])])
  expect steps_for([labeled("A", [whole, item("a")])]) == "a, B (b1 and b2), A"
}

test "the later member is the one that's later in the phrase" {
  expect steps_for([labeled("A", [item("2", 2), item("x"), item("1", 1)])]) == "x, 2, 1, A"
}

test "an item that's too long goes before members, but not before what's less important" {
  team = labeled("A", [item("a1", priority: -1), item("a2")])
  entries = [item("long 1"), team, item("long 2"), item("z")]
  expect steps_for(entries, Room { width: 20 }) == "a1, long 2, long 1, a2, z, A"
}
