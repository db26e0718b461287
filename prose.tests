test "lists of each length" {
  expect join_texts([]) == ""
  expect join_texts(["Ann"]) == "Ann"
  expect join_texts(["Ann", "Bob"]) == "Ann and Bob"
  expect join_texts(["Ann", "Bob", "Cy"]) == "Ann, Bob, and Cy"
  expect join_texts(["Ann", "Bob", "Cy", "Di"]) == "Ann, Bob, Cy, and Di"
}

test "the style chooses the conjunction and the locale" {
  drinks = ["tea", "milk", "juice"]
  expect join_texts(drinks, Style { conjunction: :one_of }) == "tea, milk, or juice"
  expect join_texts(drinks, Style { locale: british_english() }) == "tea, milk and juice"
}

test "a comma in any item switches the list to semicolons" {
  expect join_texts(["Paris, Texas", "Rome", "Oslo"]) == "Paris, Texas; Rome; and Oslo"
  expect join_texts(["Rome", "Oslo", "Paris, Texas"]) == "Rome; Oslo; and Paris, Texas"
  expect join_texts(["Paris, Texas", "Rome"]) == "Paris, Texas; and Rome"
  expect join_texts(["Paris, Texas"]) == "Paris, Texas"
}

test "the commas of other scripts count too" {
  comma = each("،", "、", "，")
  expect join_texts(["a{comma}b", "c", "d"]) == "a{comma}b; c; and d"
}

test "an item that looks like a placeholder is left alone" {
  expect join_texts([`{1}`, `{0}`]) == `{1} and {0}`
}

test "a pattern is read as CLDR writes it" {
  expect Pattern.parse(`{0} and {1}`) == Pattern { between: " and " }
  expect Pattern.parse(`{0}{1}`) == Pattern { between: "" }
  expect Pattern.parse(`<{0}|{1}>`) == Pattern { before: "<", between: "|", after: ">" }
}

test "a pattern that would drop, repeat or swap items is refused" {
  source = each("", `{0}`, `{1}`, `{1} {0}`, `{0} {0} {1}`, `{1} {0} {1}`)
  expect Pattern.parse(source) fails InvalidPattern { .. }
}

test "a pattern's outer words go around the whole list" {
  either = Pattern.parse(`either {0}, or {1}!`)
  locale = Locale { ..english(), one_of: Joining { ..english().one_of, series: either } }
  expect join_texts(["a", "b", "c"], Style { locale, conjunction: :one_of }) == "either a, b, or c!"
}

test "a blank item is refused, at any depth" {
  blank = each("", " ", "\u{a0}\n")
  expect join_texts(["Ann", blank]) fails BlankItem { entry_index: 1 }
  expect join_texts(["Ann", blank, blank]) fails BlankItem { entry_index: 1 }
  expect join([group([group(items(["Ann", blank]))])]) fails BlankItem { entry_index: 0 }
}

test "a group has its own conjunction, and a comma shows where it ends" {
  starter = group(items(["soup", "salad"]), :one_of)
  expect join([starter]).text == "soup or salad"
  expect join([starter, item("bread")]).text == "soup or salad, and bread"
  expect join([item("bread"), starter]).text == "bread, and soup or salad"

  british = Style { locale: british_english() }
  expect join([item("tea"), starter, item("bread")], british).text
    == "tea, soup or salad, and bread"
}

test "a group with commas gets semicolons around it, and one with semicolons gets brackets" {
  trio = group(items(["Ann", "Bob", "Cy"]))
  expect join([trio, item("Di")]).text == "Ann, Bob, and Cy; and Di"

  quartet = group([trio, item("Di")], :one_of)
  expect join([quartet]).text == "Ann, Bob, and Cy; or Di"
  expect join([quartet, item("Ed")]).text == "(Ann, Bob, and Cy; or Di) and Ed"
}

test "a label encloses its group" {
  design = group(items(["Ann", "Bob", "Cy"]), label: "Design")
  sales = group(items(["Di"]), label: "Sales, West")
  expect join([design, item("Ed")]).text == "Design (Ann, Bob, and Cy) and Ed"
  expect join([sales, item("Ed")]).text == "Sales, West (Di); and Ed"
}

test "a labeled group keeps its own conjunction" {
  starter = group(items(["soup", "salad"]), :one_of, "a starter")
  expect join([starter, item("bread")]).text == "a starter (soup or salad) and bread"
}

test "a group of one is just its item, and a group of none is left out" {
  nobody = group([group([])], label: "Nobody")
  entries = [group(items(["Ann"])), nobody, item("Bob")]
  expect join(entries).text == "Ann and Bob"
  expect count_items(entries) == 2
}

fn with_open_labels() -> Style {
  Style { locale: Locale { ..english(), labeled: Pattern.parse(`{0}: {1}`) } }
}

test "a label that doesn't enclose its group leaves its commas in the outer list" {
  style = with_open_labels()
  american = group(items(["Paris, Texas"]), label: "US")
  expect join([american] + items(["Rome", "Oslo"]), style).text
    == "US: Paris, Texas; Rome; and Oslo"

  design = group(items(["Ann", "Bob", "Cy"]), label: "Design")
  expect join([design] + items(["Di", "Ed"]), style).text == "Design: Ann, Bob, and Cy; Di; and Ed"
}

test "a label that doesn't close brings semicolons, whatever its group's size or place" {
  style = with_open_labels()
  (ann, bob, cy) = (item("Ann"), item("Bob"), item("Cy"))
  expect join([group([ann], label: "Design"), bob], style).text == "Design: Ann; and Bob"
  expect join([group([ann], label: "Design"), bob, cy], style).text == "Design: Ann; Bob; and Cy"
  expect join([group([ann, bob, cy], label: "Design")], style).text == "Design: Ann, Bob, and Cy"
  expect join([group([ann, bob], label: "Design"), cy], style).text == "Design: Ann and Bob; and Cy"
  expect join([bob, group([ann], label: "Design")], style).text == "Bob; and Design: Ann"

  open = group([item("Monday", 1), item("Tuesday", 2), item("Wednesday", 3)], label: "Open")
  expect join([open, item("holidays")], style).text
    == "Open: Monday through Wednesday; and holidays"
}

test "members that have semicolons go in brackets after a label that doesn't close" {
  style = with_open_labels()
  cities = items(["Paris, Texas", "Rome", "Oslo"])
  expect join([group(cities[..2], label: "US"), cities[2]], style).text
    == "US: (Paris, Texas; and Rome); and Oslo"
  expect join([group(cities, label: "US")], style).text == "US: (Paris, Texas; Rome; and Oslo)"
}

test "a count isn't taken in by a label that doesn't close" {
  names = items("Annabel Bernard Cynthia Dominic Eleanor Francis Gabriel Harriet".words().list())
  one_designer = [group(names[..1], label: "Design")] + names[1..4]
  sales = group(items(["Isadora", "Jocelyn", "Kenneth", "Lucinda"]), label: "Sales")
  teams: List<Entry> = [group(names, label: "Design"), sales]
  (entries, width, text) = each(
    (one_designer, 33, "Design: Annabel; and three others"),
    (one_designer, 32, "four items"),
    (teams, 42, "Design: eight items; and Sales: four items"),
    (teams, 41, "Design: eight items; and four others"),
    (teams, 35, "12 items"),
  )

  expect fit(entries, Room { width, shortens_groups: true }, with_open_labels()).text == text
}

test "an item that takes no columns is refused" {
  unseen = each("\u{200b}", " \u{feff}\u{2060} ", "\u{200b} \u{200b}")
  expect join_texts(["Ann", unseen]) fails BlankItem { entry_index: 1 }
}

test "an item with a character that takes a column is written untouched" {
  name = each("B\u{200b}ob", " \u{200b}Bob", "\u{2800}")
  expect join_texts(["Ann", name]) == "Ann and {name}"
}

test "a group with a blank label is unlabeled, and is given back with that label" {
  couple = group(items(["Ann", "Bob"]), label: each(" ", "\u{200b}"))
  expect join([couple, item("Cy")]).text == "Ann and Bob, and Cy"
  expect fit([item("Cy"), couple], Room { width: 17 }).hidden == [couple]
}
