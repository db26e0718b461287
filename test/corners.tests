// Pins the exact answers where several rules meet, as a program that imports the package sees them.

import prose { Entry, Locale, Pattern, Room, Style, fit, group, item, items, join, join_texts }

fn digits(numbers: [Int]) -> List<Entry> { numbers.map(n => item("{n}", n)) }

fn with_colons(locale: Locale) -> Style {
  Style { locale: Locale { ..locale, labeled: Pattern.parse(`{0}: {1}`) } }
}

test "two sequences that are given out of order are gathered, and hidden from the end" {
  (sunday, monday) = (item("Sunday", 7, "days"), item("Monday", 8, "days"))
  entries = [
    item("March", 3, "months"),
    sunday,
    item("January", 1, "months"),
    monday,
    item("February", 2, "months"),
    item("Saturday", 6, "days"),
  ]

  expect join(entries).text == "January through March and Saturday through Monday"
  phrase = fit(entries, Room { width: 48 })
  expect phrase.text == "January through March, Saturday, and two others"
  expect phrase.hidden == [sunday, monday]
}

test "a conjunction or a semicolon inside an item changes nothing" {
  expect join_texts(["Marks and Spencer", "Boots"]) == "Marks and Spencer and Boots"
  expect join_texts(["a; b", "c", "d"]) == "a; b, c, and d"
}

test "Spanish y goes by spelling, and only looks past opening marks" {
  word = each("Yvonne", "iOS", "@Inés")
  expect join_texts(["Ana", word], Style { locale: prose.spanish() }) == "Ana y {word}"
}

test "a repeated position ends a run, even if it's hidden" {
  (position, text) = each((2, "a, b, c, d, and one other"), (9, "a through d and one other"))
  letters = [item("a", 1), item("b", 2), item("c", 3), item("d", 4)]
  long = item("Bartholomew Featherstonehaugh Jr.", position, priority: -1)
  expect fit(letters + [long], Room { width: 40 }).text == text
}

test "a lone item after two runs is named beside both in full" {
  (width, text, hidden_count) = each(
    (41, "1 through 3, 5 through 7, and Bartholomew", 0),
    (40, "1, 2, 3, 5, 6, 7, and Bartholomew", 0),
    (33, "1, 2, 3, 5, 6, 7, and Bartholomew", 0),
    (32, "1 through 3, 5, and three others", 3),
  )

  entries = digits([1, 2, 3, 5, 6, 7]) + [item("Bartholomew")]
  phrase = fit(entries, Room { width, shortens_groups: each(false, true) })
  expect phrase.text == text and phrase.hidden_count == hidden_count
}

test "a long name before a run isn't passed over while the run fits in full" {
  (width, text, hidden) = each(
    (27, "Bartholomew and 1 through 3", ""),
    (26, "Bartholomew, 1, 2, and 3", ""),
    (24, "Bartholomew, 1, 2, and 3", ""),
    (23, "1, 2, and two others", "Bartholomew and 3"),
  )

  entries = [item("Bartholomew")] + digits([1, 2, 3])
  phrase = fit(entries, Room { width, shortens_groups: each(false, true) })
  expect phrase.text == text and join(phrase.hidden).text == hidden
}

test "labels that don't close are shortened at any depth" {
  france = group(items(["Paris", "Marseille", "Toulouse"]), label: "France")
  spain = group(items(["Madrid", "Barcelona", "Valencia"]), label: "Spain")
  entries = [group([france, spain], label: "Europe"), item("Tokyo")]
  style = with_colons(prose.english())
  expect join(entries, style).text
    == "Europe: (France: Paris, Marseille, and Toulouse; and Spain: Madrid, Barcelona, and Valencia); and Tokyo"

  (width, text) = each(
    (80, "Europe: (France: Paris and two others; and Spain: three items); and Tokyo"),
    (60, "Europe: (France: three items; and three others); and Tokyo"),
    (50, "Europe: six items; and Tokyo"),
  )

  expect fit(entries, Room { width, shortens_groups: true }, style).text == text
}

test "a conjunction's form suits a label that doesn't close" {
  entries = [item("Ana"), group(items(["Luz", "Inés"]), label: "Ingeniería")]
  expect join(entries, with_colons(prose.spanish())).text == "Ana; e Ingeniería: Luz e Inés"
}

test "a group is shortened inside a labeled one, but not inside one whose label is blank" {
  (label, width, text) = each(
    ("Staff", 50, "Zoe and Staff (Design (Annabel and three others))"),
    (" ", 55, "Zoe and Design (Annabel, Bernard, Cynthia, and Dominic)"),
    (" ", 54, "Zoe and four others"),
  )

  design = group(items(["Annabel", "Bernard", "Cynthia", "Dominic"]), label: "Design")
  entries = [item("Zoe"), group([design], label: label)]
  expect fit(entries, Room { width, shortens_groups: true }).text == text
}
