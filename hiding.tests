import ./test/support/widths { bytes_in }

fn guests() -> List<Entry> {
  items(["Annabel", "Benedict", "Cornelia", "Dorothea", "Edmund", "Flo"])
}

fn within_width(entries: [Entry], width: Size) -> Text { fit(entries, Room { width }).text }

test "as the room shrinks, items are hidden from the end" {
  expect within_width(guests(), 54) == "Annabel, Benedict, Cornelia, Dorothea, Edmund, and Flo"
  expect within_width(guests(), 53) == "Annabel, Benedict, Cornelia, Dorothea, and two others"
  expect within_width(guests(), 34) == "Annabel, Benedict, and four others"
  expect within_width(guests(), 33) == "Annabel and five others"
  expect within_width(guests(), 9) == "six items"
  expect within_width(guests(), 8) fails NoRoom {}
}

test "an empty list needs no room, and a blank item is still refused" {
  expect fit([], Room { width: 0, parts: 0 }).text == ""
  expect fit(items(["Ann", ""]), Room { width: 9 }) fails BlankItem { entry_index: 1 }
}

test "a shorter conjunction leaves room for more" {
  phrase = fit(guests(), Room { width: 33 }, Style { conjunction: :one_of })
  expect phrase.text == "Annabel, Benedict, or four others"
}

test "the least important are hidden and returned, and the rest keep their order" {
  entries = [
    item("Annabel", priority: Int.min_value()),
    item("Benedict", priority: 1),
    item("Cornelia"),
    item("Dorothea", priority: Int.max_value()),
  ]

  phrase = fit(entries, Room { width: 35 })
  expect phrase.text == "Benedict, Dorothea, and two others"
  expect phrase.hidden_count == 2
  expect join(phrase.hidden).text == "Annabel and Cornelia"
}

test "the count takes one of the parts, so it never stands for a single name" {
  expect fit(guests(), Room { parts: 6 }).hidden.is_empty()
  expect fit(guests(), Room { parts: 5 }).hidden_count == 2
  expect fit(guests(), Room { parts: 1 }).text == "six items"
  expect fit(guests(), Room { parts: 0 }) fails NoRoom {}
}

test "hiding an item breaks its range" {
  var entries = List.filled_by(9, n => item("{n + 1}", position: n + 1))
  entries[4] = item("5", position: 5, priority: -2)
  entries.push(item("a very long afterthought indeed", priority: -1))
  expect within_width(entries, 40) == "1 through 4, 6 through 9, and two others"
}

test "an important item outlasts the range that it was in" {
  entries = [item("Monday", 1), item("Tuesday", 2, priority: 1), item("Wednesday", 3)]
  expect within_width(entries, 23) == "Tuesday and two others"
}

test "a group is hidden whole, and each of its items is counted" {
  starter = group(items(["onion soup", "green salad"]), :one_of)
  phrase = fit([item("bread"), starter], Room { width: 30 })
  expect phrase.text == "bread and two others"
  expect phrase.hidden == [starter]
}

test "a group is as important as its most important item" {
  couple = group([item("Ann", priority: -5), item("Bob", priority: 5)])
  expect within_width(guests() + [couple], 30) == "Ann and Bob, and six others"
}

test "only the commas of items that are shown bring semicolons" {
  cities = items(["Rome", "Oslo", "Paris, Texas"]) + List.filled(1_199, item("Springfield"))
  expect within_width(cities, 30) == "Rome, Oslo, and 1,200 others"
  expect within_width(cities, 42) == "Rome; Oslo; Paris, Texas; and 1,199 others"
}

test "width is in columns, unless the caller measures it" {
  cities = items(["東京", "北京", "上海", "香港"])
  expect fit(cities, Room { width: 26 }).hidden_count == 0
  expect fit(cities, Room { width: 25 }).text == "東京 and three others"
  expect fit(cities, Room { width: 26, measure: bytes_in }).text == "東京 and three others"
}

test "a caller chooses the count's noun" {
  locale = Locale { ..english(), count_of_others: english_count(_, "more guest", "more guests") }
  expect fit(guests(), Room { parts: 2 }, Style { locale }).text == "Annabel and five more guests"
}

test "the conjunction's form suits the count" {
  either = Style { locale: spanish(), conjunction: :one_of }
  for (count, text) in [(8, "Ana o siete más"), (9, "Ana u ocho más"), (12, "Ana u 11 más")] {
    expect fit(List.filled(count, item("Ana")), Room { parts: 2 }, either).text == text
  }

  expect fit(items(["Ana", "Inmaculada"]), Room { width: 13 }, either).text == "Ana o uno más"
  expect fit(items(["María Inmaculada"]), Room { width: 13 }, either).text == "un elemento"
}
