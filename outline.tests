const day_names = ["Monday", "Tuesday", "Wednesday", "Thursday", "Friday", "Saturday", "Sunday"]

fn days(numbers: [Int]) -> List<Entry> { numbers.map(n => item(day_names[n - 1], position: n)) }

fn numbered(numbers: [Int]) -> List<Entry> { numbers.map(n => item("{n}", position: n)) }

test "a run collapses, and a gap ends it" {
  expect join(days([1, 2, 3, 4, 6])).text == "Monday through Thursday and Saturday"
  expect join(days([1, 2, 3, 5, 6, 7])).text == "Monday through Wednesday and Friday through Sunday"
  expect join(days([1, 2, 4, 5])).text == "Monday, Tuesday, Thursday, and Friday"
}

test "a range tells the caller what it covers" {
  [:range(run), :name(saturday)] = join(days([1, 2, 3, 6])).parts else panic("wrong parts")
  expect run.map(day => day.text) == ["Monday", "Tuesday", "Wednesday"]
  expect saturday.text == "Saturday"
}

test "the style says how long a run has to be" {
  expect join(numbered([1, 2, 4]), Style { shortest_range: 2 }).text == "1 through 2 and 4"
  expect join(numbered([1, 2, 3]), Style { shortest_range: 4 }).text == "1, 2, and 3"
}

test "a sequence is sorted where it first appears, and other items keep their order" {
  expect join(days([6, 3, 1, 4, 2])).text == "Monday through Thursday and Saturday"

  entries = [item("today")] + days([3]) + [item("holidays")] + days([1, 2])
  expect join(entries).text == "today, Monday through Wednesday, and holidays"
}

test "a range stays inside one sequence" {
  entries = days([1, 2]) + [item("March", position: 3, sequence: "months")]
  expect join(entries).text == "Monday, Tuesday, and March"
}

test "a repeated position neither fills a gap nor disappears" {
  expect join(numbered([1, 1, 3])).text == "1, 1, and 3"
  expect join(numbered([1, 2, 3, 3])).text == "1 through 3 and 3"
}

test "positions may be any numbers, and don't wrap around" {
  expect join(numbered([-1, 0, 1])).text == "-1 through 1"

  (low, high) = (Int.min_value(), Int.max_value())
  expect join(numbered([high, low, low + 1])).parts.size == 3
  expect join(numbered([high - 2, high - 1, high])).parts.size == 1
}

test "runs collapse inside a group, but not across its edge" {
  entries = [group(numbered([1, 2, 3]), label: "rooms")] + numbered([4, 5])
  expect join(entries).text == "rooms (1 through 3), 4, and 5"
}

test "a group's sequences are sorted, and collapse as the style says" {
  expect join([group([group(numbered([5, 3, 1, 2]))])]).text == "1 through 3 and 5"
  expect join([group([group(numbered([1, 2]))])], Style { shortest_range: 2 }).text == "1 through 2"
  expect join([group(numbered([1, 2, 3]))], Style { shortest_range: 4 }).text == "1, 2, and 3"
}

test "only a comma that shows in a range brings semicolons" {
  (first, middle, last) = (item("a", 1), item("b, c", 2), item("d", 3))
  expect join([first, middle, last, item("x"), item("y")]).text == "a through d, x, and y"
  expect join([middle, last, item("e", 4), item("x")]).text == "b, c through e; and x"
}

test "each locale has its own range" {
  expect join(numbered([1, 2, 3, 5]), Style { locale: british_english() }).text == "1 to 3 and 5"

  either = Style { locale: spanish(), conjunction: :one_of }
  expect join(numbered([5, 8, 9, 10]), either).text == "5 u 8 a 10"
}

fn team() -> Entry { group(items(["Ann", "Bob", "Cy", "Di"]), :one_of, "Team") }

test "a shortened group ends with its own count, and gives back what it hid" {
  for_team = Plan { roles: [:hidden, :shown, :hidden, :hidden] }
  plan = Plan { roles: [:shortened, :hidden], inner: [for_team] }
  phrase = compose([team(), item("Ed")], plan, Style {})
  expect phrase.text == "Team (Bob or three others) and one other"
  expect phrase.hidden == [group(items(["Ann", "Cy", "Di"]), :one_of, "Team"), item("Ed")]
  expect phrase.hidden_count == 4 and phrase.outer_count() == 1
  expect phrase.parts is [:group(sublist)] and sublist.hidden_count == 3
}

test "a group that shows nothing has the bare count, which isn't a part of the outer list" {
  staff = group([team()], label: "Staff")
  for_staff = Plan { roles: [:shortened], inner: [Plan { roles: List.filled(4, Role.hidden) }] }
  phrase = compose([staff], Plan { roles: [:shortened], inner: [for_staff] }, Style {})
  expect phrase.text == "Staff (Team (four items))"
  expect phrase.hidden == [staff] and phrase.outer_count() == 0
  expect Room { parts: 1 }.holds(phrase)
}
