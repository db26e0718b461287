import ./test/support/widths { visible_width, without_tags }

fn people(label: Str, names: Str) -> Entry { group(items(names.words().list()), label: label) }

fn design() -> Entry {
  people("Design", "Annabel Bernard Cynthia Dominic Eleanor Francis Gabriel Harriet")
}

fn sales() -> Entry { people("Sales", "Isadora Jocelyn Kenneth Lucinda") }
fn legal() -> Entry { people("Legal", "Al Bo Cy") }

fn shortened_to(entries: [Entry], width: Size, style: Style = Style {}) -> Phrase {
  fit(entries, Room { width, shortens_groups: true }, style)
}

fn group_counts(phrase: Phrase) -> List<Int> {
  phrase.parts.map(one => if one is :group(sublist) { Int(sublist.hidden_count) } else { 0 })
}

test "each group hides members behind its own count, but only if that's asked for" {
  phrase = shortened_to([design(), sales()], 90)
  expect phrase.text
    == "Design (Annabel, Bernard, and six others) and Sales (Isadora, Jocelyn, and two others)"
  expect phrase.hidden_count == 8 and group_counts(phrase) == [6, 2]
  expect join(phrase.hidden).text
    == "Design (Cynthia, Dominic, Eleanor, Francis, Gabriel, and Harriet) and Sales (Kenneth and Lucinda)"
  expect fit([design(), sales()], Room { width: 90 }).text == "12 items"
}

test "as the room shrinks, members go and then labels" {
  teams = [design(), sales()]
  expect shortened_to(teams, 60).text == "Design (Annabel and seven others) and Sales (four items)"
  expect shortened_to(teams, 50).text == "Design (eight items) and Sales (four items)"
  expect shortened_to(teams, 40).text == "Design (eight items) and four others"
  expect shortened_to(teams, 30).text == "12 items"
  expect shortened_to(teams, 7) fails NoRoom {}
}

test "a group is shown in full if shortening it saves nothing" {
  phrase = shortened_to([legal(), design()], 62)
  expect phrase.text == "Legal (Al, Bo, and Cy) and Design (Annabel and seven others)"
  expect phrase.hidden_count == 7
  expect shortened_to([legal(), design()], 45).text
    == "Legal (three items) and Design (eight items)"
}

fn crew_and_guests() -> List<Entry> {
  crew =
    group(items(["Annabel", "Bernard", "Cynthia"]) + [item("Dominic", priority: 1)], label: "Crew")
  [crew, item("Maximilian"), item("Nathaniel", priority: -1), item("Ottoline", priority: -1)]
}

test "the lowest priority is hidden first, inside a group or outside" {
  phrase = shortened_to(crew_and_guests(), 70)
  expect phrase.text == "Crew (Annabel, Dominic, and two others), Maximilian, and two others"
  expect join(phrase.hidden).text == "Crew (Bernard and Cynthia), Nathaniel, and Ottoline"
  expect shortened_to(crew_and_guests(), 60).text
    == "Crew (Dominic and three others), Maximilian, and two others"
}

fn continents() -> List<Entry> {
  countries = [
    people("France", "Paris Marseille Toulouse"),
    people("Spain", "Madrid Barcelona Valencia"),
  ]
  [group(countries, label: "Europe"), people("Asia", "Tokyo Singapore Bangkok")]
}

test "groups are shortened at any depth, and a hidden label joins the count around it" {
  phrase = shortened_to(continents(), 120)
  expect phrase.text
    == "Europe (France (Paris, Marseille, and Toulouse) and Spain (Madrid and two others)) and Asia (Tokyo and two others)"
  expect join(phrase.hidden).text
    == "Europe (Spain (Barcelona and Valencia)) and Asia (Singapore and Bangkok)"
  expect shortened_to(continents(), 70).text
    == "Europe (France (three items) and three others) and Asia (three items)"
}

test "a range inside a group is kept until breaking it saves columns" {
  names = ["Monday", "Tuesday", "Wednesday", "Thursday", "Friday"]
  week =
    List.filled_by(5, day => item(names[day], day + 1, priority: if day == 3 { -1 } else { 0 }))
  open = group(week + [item("Sunday", 7), item("holidays", priority: -1)], label: "Open")
  expect shortened_to([open], 50).text == "Open (Monday through Friday, Sunday, and holidays)"
  expect shortened_to([open], 49).text == "Open (Monday through Wednesday and four others)"
}

test "a group's count is never one" {
  crew = group(items(["Annabel", "Bernard", "Bartholomew Featherstonehaugh"]), label: "Crew")
  expect shortened_to([crew], 45).text == "Crew (Annabel and two others)"
}

test "a lone outer item is shown wherever it fits, whatever the groups hide" {
  zed = item("Zed", priority: -1)
  expect shortened_to([design(), zed], 55).text
    == "Design (Annabel, Bernard, and six others) and Zed"

  guest = [design(), group([zed], label: "Guest")]
  expect shortened_to(guest, 57).text == "Design (Annabel, Bernard, and six others) and Guest (Zed)"
  expect shortened_to(guest, 56).text == "Design (Annabel, Bernard, and six others) and Zed"

  long_name = [design(), item("Bartholomew", priority: -1)]
  expect shortened_to(long_name, 56).text
    == "Design (Annabel, Bernard, and six others) and one other"
}

test "a group's count takes its conjunction, in the form that suits it" {
  names = "Ana Bernardo Catalina Domingo Esteban Federico Gabriela Horacio Inés".words().list()
  ventas = group(items(names), :one_of, "Ventas")
  expect shortened_to([ventas], 30, Style { locale: spanish() }).text == "Ventas (Ana u ocho más)"
}

test "only the commas of members that are shown bring semicolons" {
  stops = group(items(["Rome", "Paris, Texas", "Copenhagen", "Stockholm"]), label: "Stops")
  expect shortened_to([stops], 45).text == "Stops (Rome; Paris, Texas; and two others)"
  expect shortened_to([stops], 40).text == "Stops (Rome and three others)"
}

test "an unlabeled group stays whole, with everything in it" {
  starter = group(items(["soup", "salad"]), :one_of)
  lunch = group([starter] + items(["sandwiches", "lemonade", "cheesecake"]), label: "Lunch")
  expect shortened_to([lunch], 40).text == "Lunch (soup or salad, and three others)"
  expect shortened_to([lunch], 38).text == "Lunch (five items)"
  expect shortened_to([group([design()])], 70).text == "eight items"
}

test "shortening groups copes with no items, one item and a blank one" {
  expect shortened_to([group([], label: "Nobody")], 0).text == ""
  expect shortened_to([people("Engineering", "Ann")], 16).text == "Ann"
  expect shortened_to([people("Engineering", "Ann")], 2) fails NoRoom {}
  expect shortened_to([design(), group(items([" "]), label: "X")], 9) fails BlankItem {
    entry_index: 1,
  }
}

test "members come back to the groups that are still shown" {
  expect shortened_to([legal(), design()], 43).text == "Legal (Al, Bo, and Cy) and eight others"
  expect shortened_to(crew_and_guests(), 58).text
    == "Crew (Annabel, Dominic, and two others) and three others"
  expect shortened_to(continents(), 60).text
    == "Europe (six items) and Asia (Tokyo, Singapore, and Bangkok)"
}

test "members of a lower priority than the one hidden last don't come back" {
  minor = ["Annabel", "Bernard", "Cynthia"].map(name => item(name, priority: -1))
  crew = group([item("Dominic")] + minor, label: "Crew")
  others = items(["Bartholomew Featherstonehaugh", "Maximilian Featherstonehaugh"])
  expect shortened_to([crew, group(others)], 70).text
    == "Crew (Dominic and three others) and two others"
}

test "a limit on parts counts only the outer list" {
  expect fit([design(), sales(), legal()], Room { parts: 2, shortens_groups: true }).text
    == "Design (Annabel, Bernard, Cynthia, Dominic, Eleanor, Francis, Gabriel, and Harriet) and seven others"
  expect fit([design(), sales()], Room { width: 50, parts: 2, shortens_groups: true }).text
    == "Design (eight items) and Sales (four items)"
}

test "long links hide no more names than short ones" {
  url = "x".repeat(each(100, 130, 5_000))
  teams = (["Eleanor Bernard Cynthia Eva Bo"] + List.filled(6, "Bo Ann Cy")).map(names => {
    group(names.words().map(name => item("<a href=\"{url}\">{name}</a>")), label: "Team")
  })

  phrase = fit(teams, Room { width: 190, measure: visible_width, shortens_groups: true })
  in_full = "Team (Bo, Ann, and Cy)"
  expect without_tags(phrase.text)
    == "Team (Eleanor, Bernard, and three others), {"{in_full}, ".repeat(5)}and {in_full}"
}
