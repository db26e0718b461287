test "one item is hidden only if its name doesn't fit" {
  expect fit(items(["Ann", "Bartholomew"]), Room { width: 19 }).text == "Ann and Bartholomew"
  expect fit(items(["Ann", "Bartholomew"]), Room { width: 18 }).text == "Ann and one other"
}

test "a list of one item is only a count if its name doesn't fit" {
  expect fit(items(["Bartholomew"]), Room { width: 11 }).text == "Bartholomew"
  expect fit(items(["Bartholomew"]), Room { width: 10 }).text == "one item"
  expect fit(items(["Ann"]), Room { width: 3 }).text == "Ann"
  expect fit(items(["Ann"]), Room { width: 2 }) fails NoRoom {}
}

test "the only item of a group is named without its label, if that's all that fits" {
  engineering = group(items(["Ann"]), label: "Engineering")
  entries = [item("Bob"), engineering]
  expect fit(entries, Room { width: 25 }).text == "Bob and Engineering (Ann)"
  expect fit(entries, Room { width: each(11, 24) }).text == "Bob and Ann"
  expect fit(entries, Room { width: 10 }).text == "two items"
  expect fit([group([group([]), engineering], label: "Staff")], Room { width: each(3, 8) }).text
    == "Ann"
}

test "one item isn't hidden for being in a range, when it would fit by name" {
  entries = [item("X"), item("1", 1), item("2", 2), item("the third", 3)]
  expect fit(entries, Room { width: 25 }).text == "X and 1 through the third"
  expect fit(entries, Room { width: 22 }).text == "X, 1, 2, and the third"
}

test "a lone item is named beside runs in full, if it doesn't fit beside their ranges" {
  (name, width, parts, text) = each(
    ("Bartholomew Jones", 33, 9, "1 through 3 and Bartholomew Jones"),
    ("Bartholomew Jones", 32, 9, "1, 2, 3, and Bartholomew Jones"),
    ("Bartholomew Jones", 30, 9, "1, 2, 3, and Bartholomew Jones"),
    ("Bartholomew Jones", 30, 4, "1, 2, 3, and Bartholomew Jones"),
    ("Bartholomew Jones", 30, 3, "1 through 3 and one other"),
    ("Bartholomew Jones", 29, 9, "1 through 3 and one other"),
    ("Al", 15, 9, "1, 2, 3, and Al"),
    ("Al", 14, 9, "four items"),
  )

  entries = [item("1", 1), item("2", 2), item("3", 3), item(name)]
  phrase = fit(entries, Room { width, parts, shortens_groups: each(false, true) })
  expect phrase.text == text
  expect phrase.hidden.is_empty() == text.ends_with(name)
}

fn digits(from: Int, to: Int) -> List<Entry> {
  List.filled_by(to - from + 1, n => item("{from + n}", from + n))
}

test "groups keep their ranges when the outer runs are named in full" {
  entries = digits(1, 3) + [group(digits(5, 7), label: "A"), group([item("Bo")], label: "Guests")]
  phrase = fit(entries, Room { width: 32, shortens_groups: each(false, true) })
  expect phrase.text == "1, 2, 3, A (5 through 7), and Bo"
}

test "runs are named in full beside a group that's shortened" {
  names = ["Annabel", "Bernard", "Cynthia", "Dominic"].map(name => item(name, priority: -1))
  entries = digits(1, 3) + [group(names, label: "Crew"), item("Bartholomew", priority: -2)]
  expect fit(entries, Room { width: 57, shortens_groups: true }).text
    == "1, 2, 3, Crew (Annabel and three others), and Bartholomew"
}

test "a mixture of ranges and full runs isn't tried" {
  entries = digits(1, 3) + digits(10, 20) + [item("Bartholomew")]
  expect fit(entries, Room { width: "1, 2, 3, 10 through 20, and Bartholomew".size + 2 }).text
    == "1 through 3, 10 through 20, and one other"
}
