fn guests() -> List<Entry> {
  items(["Annabel", "Benedict", "Cornelia", "Dorothea", "Edmund", "Flo"])
}

fn within_width(entries: [Entry], width: Size) -> Text { fit(entries, Room { width }).text }

test "as the room shrinks, items are hidden from the end" {
  expect within_width(guests(), 54) == "Annabel, Benedict, Cornelia, Dorothea, Edmund, and Flo"
  expect within_width(guests(), 53) == "Annabel, Benedict, Cornelia, Dorothea, and two others"
  expect within_width(guests(), 34) == "Annabel, Benedict, and four others"
  expect within_width(guests(), 33) == "Annabel and five others"
  expect within_width(guests(), 9) == "six items"
  expect within_width(guests(), 8) fails NoRoom {}
}

test "an empty list needs no room, and a blank item is still refused" {
  expect fit([], Room { width: 0, parts: 0 }).text == ""
  expect fit(items(["Ann", ""]), Room { width: 9 }) fails BlankItem { entry_index: 1 }
}

test "a shorter conjunction leaves room for more" {
  phrase = fit(guests(), Room { width: 33 }, Style { conjunction: :one_of })
  expect phrase.text == "Annabel, Benedict, or four others"
}

test "the least important are hidden and returned, and the rest keep their order" {
  entries = [
    item("Annabel", priority: Int.min_value()),
    item("Benedict", priority: 1),
    item("Cornelia"),
    item("Dorothea", priority: Int.max_value()),
  ]

  phrase = fit(entries, Room { width: 35 })
  expect phrase.text == "Benedict, Dorothea, and two others"
  expect phrase.hidden_count == 2
  expect join(phrase.hidden).text == "Annabel and Cornelia"
}

test "one item is hidden only if its name doesn't fit" {
  expect within_width(items(["Ann", "Bartholomew"]), 19) == "Ann and Bartholomew"
  expect within_width(items(["Ann", "Bartholomew"]), 18) == "Ann and one other"
}

test "a list of one item is only a count if its name doesn't fit" {
  expect within_width(items(["Bartholomew"]), 11) == "Bartholomew"
  expect within_width(items(["Bartholomew"]), 10) == "one item"
  expect within_width(items(["Ann"]), 3) == "Ann"
  expect within_width(items(["Ann"]), 2) fails NoRoom {}
}

test "the only item of a group is named without its label, if that's all that fits" {
  engineering = group(items(["Ann"]), label: "Engineering")
  entries = [item("Bob"), engineering]
  expect within_width(entries, 25) == "Bob and Engineering (Ann)"
  expect within_width(entries, each(11, 24)) == "Bob and Ann"
  expect within_width(entries, 10) == "two items"
  expect within_width([group([group([]), engineering], label: "Staff")], each(3, 8)) == "Ann"
}

test "one item isn't hidden for being in a range, when it would fit by name" {
  entries = [item("X"), item("1", 1), item("2", 2), item("the third", 3)]
  expect within_width(entries, 25) == "X and 1 through the third"
  expect within_width(entries, 22) == "X, 1, 2, and the third"
}

test "the count takes one of the parts, so it never stands for a single name" {
  expect fit(guests(), Room { parts: 6 }).hidden.is_empty()
  expect fit(guests(), Room { parts: 5 }).hidden_count == 2
  expect fit(guests(), Room { parts: 1 }).text == "six items"
  expect fit(guests(), Room { parts: 0 }) fails NoRoom {}
}

test "hiding an item breaks its range" {
  var entries = List.filled_by(9, n => item("{n + 1}", position: n + 1))
  entries[4] = item("5", position: 5, priority: -2)
  entries.push(item("a very long afterthought indeed", priority: -1))
  expect within_width(entries, 40) == "1 through 4, 6 through 9, and two others"
}

test "an important item outlasts the range that it was in" {
  entries = [item("Monday", 1), item("Tuesday", 2, priority: 1), item("Wednesday", 3)]
  expect within_width(entries, 23) == "Tuesday and two others"
}

test "a group is hidden whole, and each of its items is counted" {
  starter = group(items(["onion soup", "green salad"]), :one_of)
  phrase = fit([item("bread"), starter], Room { width: 30 })
  expect phrase.text == "bread and two others"
  expect phrase.hidden == [starter]
}

test "a group is as important as its most important item" {
  couple = group([item("Ann", priority: -5), item("Bob", priority: 5)])
  expect within_width(guests() + [couple], 30) == "Ann and Bob, and six others"
}

test "only the commas of items that are shown bring semicolons" {
  cities = items(["Rome", "Oslo", "Paris, Texas"]) + List.filled(1_199, item("Springfield"))
  expect within_width(cities, 30) == "Rome, Oslo, and 1,200 others"
  expect within_width(cities, 42) == "Rome; Oslo; Paris, Texas; and 1,199 others"
}

fn bytes_in(text: Str) -> Int { text.size }

test "width is in columns, unless the caller measures it" {
  cities = items(["東京", "北京", "上海", "香港"])
  expect fit(cities, Room { width: 26 }).hidden_count == 0
  expect fit(cities, Room { width: 25 }).text == "東京 and three others"
  expect fit(cities, Room { width: 26, measure: bytes_in }).text == "東京 and three others"
}

test "a caller chooses the count's noun" {
  locale = Locale { ..english(), count_of_others: english_count(_, "more guest", "more guests") }
  expect fit(guests(), Room { parts: 2 }, Style { locale }).text == "Annabel and five more guests"
}

test "the conjunction's form suits the count" {
  either = Style { locale: spanish(), conjunction: :one_of }
  for (count, text) in [(8, "Ana o siete más"), (9, "Ana u ocho más"), (12, "Ana u 11 más")] {
    expect fit(List.filled(count, item("Ana")), Room { parts: 2 }, either).text == text
  }

  expect fit(items(["Ana", "Inmaculada"]), Room { width: 13 }, either).text == "Ana o uno más"
  expect fit(items(["María Inmaculada"]), Room { width: 13 }, either).text == "un elemento"
}

test "a lone item is named beside runs in full, if it doesn't fit beside their ranges" {
  (name, width, parts, text) = each(
    ("Bartholomew Jones", 33, 9, "1 through 3 and Bartholomew Jones"),
    ("Bartholomew Jones", 32, 9, "1, 2, 3, and Bartholomew Jones"),
    ("Bartholomew Jones", 30, 9, "1, 2, 3, and Bartholomew Jones"),
    ("Bartholomew Jones", 30, 4, "1, 2, 3, and Bartholomew Jones"),
    ("Bartholomew Jones", 30, 3, "1 through 3 and one other"),
    ("Bartholomew Jones", 29, 9, "1 through 3 and one other"),
    ("Al", 15, 9, "1, 2, 3, and Al"),
    ("Al", 14, 9, "four items"),
  )

  entries = [item("1", 1), item("2", 2), item("3", 3), item(name)]
  phrase = fit(entries, Room { width, parts, shortens_groups: each(false, true) })
  expect phrase.text == text
  expect phrase.hidden.is_empty() == text.ends_with(name)
}

fn digits(from: Int, to: Int) -> List<Entry> {
  List.filled_by(to - from + 1, n => item("{from + n}", from + n))
}

test "groups keep their ranges when the outer runs are named in full" {
  entries = digits(1, 3) + [group(digits(5, 7), label: "A"), group([item("Bo")], label: "Guests")]
  phrase = fit(entries, Room { width: 32, shortens_groups: each(false, true) })
  expect phrase.text == "1, 2, 3, A (5 through 7), and Bo"
}

test "runs are named in full beside a group that's shortened" {
  names = ["Annabel", "Bernard", "Cynthia", "Dominic"].map(name => item(name, priority: -1))
  entries = digits(1, 3) + [group(names, label: "Crew"), item("Bartholomew", priority: -2)]
  expect fit(entries, Room { width: 57, shortens_groups: true }).text
    == "1, 2, 3, Crew (Annabel and three others), and Bartholomew"
}

test "a mixture of ranges and full runs isn't tried" {
  entries = digits(1, 3) + digits(10, 20) + [item("Bartholomew")]
  expect within_width(entries, "1, 2, 3, 10 through 20, and Bartholomew".size + 2)
    == "1 through 3, 10 through 20, and one other"
}
