import ./test/support/styles { uneven_style }
import ./test/support/widths { bytes_in }

fn plan() -> Entry { item("Quarterly planning review (final draft).docx") }
fn files() -> List<Entry> { [plan()] + items(["notes.txt", "logo.svg"]) }

fn marks(entries: [Entry], room: Room, style: Style = Style {}) -> Text {
  too_long_among(entries, room, style).map(is_long => if is_long { "x" } else { "-" }).join("")
}

test "an item is too long if it doesn't fit beside a count of all the others" {
  expect marks(files(), Room { width: 59 }) == "---"
  expect marks(files(), Room { width: each(58, 24) }) == "x--"
  expect marks(files(), Room { width: 23 }) == "xx-"
  expect marks(files(), Room { width: 22 }) == "xxx"
}

test "the count beside a name is of items at any depth, and a single item has none" {
  entries = [item("Ann"), group([item("Bo"), group(items(["Cy", "Di"]))])]
  expect marks(entries, Room { width: "Ann and three others".size }) == "--"
  expect marks(entries, Room { width: "Ann and three others".size - 1 }) == "x-"
  expect marks([item("Ann")], Room { width: 3 }) == "-"
  expect marks([item("Ann")], Room { width: 2 }) == "x"
}

test "what's too long goes by the call's locale, conjunction, punctuation and measure" {
  expect marks(files(), Room { width: 58 }, Style { conjunction: :one_of }) == "---"
  in_spanish = Style { locale: spanish() }
  expect marks(files(), Room { width: 54 }, in_spanish) == "---"
  expect marks(files(), Room { width: 54, measure: bytes_in }, in_spanish) == "x--"
  expect marks(items(["Paris, Texas", "Paris, Tx", "Paris Texas."]), Room { width: 27 }) == "x--"
}

test "only an outer item with no position is too long, and only for a width" {
  entries = [item("Monday", 1), group([plan()]), group([plan()], label: "Files"), item("Al")]
  expect marks(entries, Room { width: 0 }) == "---x"
  expect marks(entries, Room { parts: each(0, 1, 2) }) == "----"
}

fn in_width(entries: [Entry], width: Size) -> Phrase {
  phrase = fit(entries, Room { width })
  expect fit(entries, Room { width, shortens_groups: true }) == phrase
  phrase
}

test "a long name is passed over, and the others are then hidden as usual" {
  expect in_width(files(), 59).text == "Quarterly planning review (final draft).docx and two others"
  expect in_width(files(), each(58, 40)).text == "notes.txt, logo.svg, and one other"
  expect in_width(files(), 33).text == "notes.txt and two others"
  expect in_width(files(), 33).hidden == [plan(), item("logo.svg")]
  expect in_width(files(), 23).text == "logo.svg and two others"
  expect in_width(files(), 22).text == "three items"
  expect in_width(files(), 10) fails NoRoom {}
}

test "several long names are passed over, and keep their places among the hidden entries" {
  shot = item("Screenshot 2027-01-05 at 10.42.17.png")
  entries = [item("notes.txt"), plan(), item("logo.svg"), shot, item("todo.md")]
  expect in_width(entries, 50).text == "notes.txt, logo.svg, todo.md, and two others"
  phrase = in_width(entries, 40)
  expect phrase.text == "notes.txt, logo.svg, and three others"
  expect phrase.hidden == [plan(), shot, item("todo.md")] and phrase.hidden_count == 3
}

test "a long name is passed over in Spanish" {
  guests = items(["Bartholomew Featherstonehaugh", "Ana", "Inés", "Luz"])
  style = Style { locale: spanish() }
  expect fit(guests, Room { width: 40 }, style).text == "Bartholomew Featherstonehaugh y tres más"
  expect fit(guests, Room { width: 39 }, style).text == "Ana, Inés, Luz y uno más"
  expect fit(guests, Room { width: 22 }, style).text == "Ana, Inés y dos más"
}

test "a long name makes room for a sequence, but isn't passed over if it's in one" {
  days = [item("Monday", 1), item("Tuesday", 2), item("Wednesday", 3), item("Thursday", 4)]
  expect in_width([plan()] + days, 40).text == "Monday through Thursday and one other"
  placed = [item(plan().as_item().text, 1), item("notes.txt", 2), item("logo.svg", 5)]
  expect in_width(placed, 40).text == "three items"
}

test "a long name is passed over before a group is shortened" {
  names = "Annabel Bernard Cynthia Dominic Eleanor Francis Gabriel Harriet".words().list()
  entries = [plan(), group(items(names), label: "Design")]
  phrase = fit(entries, Room { width: 60, shortens_groups: true })
  expect phrase.text == "Design (Annabel, Bernard, and six others) and one other"
  expect phrase.hidden_count == 7
  expect phrase.hidden == [plan(), group(items(names[2..]), label: "Design")]
  expect fit(entries, Room { width: 60 }).text == "nine items"
}

test "neither a group nor its member is passed over" {
  entries = [group([plan(), item("notes.txt")], label: "Files")] + items(["logo.svg", "todo.md"])
  expect fit(entries, Room { width: 40 }).text == "four items"
}

test "with a limit on parts, a long name is only passed over for its width" {
  entries = files() + [item("todo.md")]
  expect fit(entries, Room { parts: 2 }).text
    == "Quarterly planning review (final draft).docx and three others"
  expect fit(entries, Room { parts: 2, width: 50 }).text == "notes.txt and three others"
}

test "a long name stays in a phrase that hides nothing" {
  expect in_width([item("Bartholomew"), group(items(["Al"]), label: "QA")], 21).text
    == "Bartholomew and Al"
  expect in_width(items(["Bartholomew", "Al"]), 18).text == "Bartholomew and Al"
}

test "a long name isn't passed over for less important ones" {
  urgent = item(plan().as_item().text, priority: 1)
  minor = items(["notes.txt", "logo.svg"])
  expect in_width([urgent] + minor, 40).text == "three items"
  expect in_width([urgent] + minor + [item("todo.md", priority: 1)], 50).text
    == "todo.md and three others"
}

fn wordy_count(count: Int) -> Text {
  if count == 1 { "1 more" } else { "{count} more besides these" }
}

test "hiding stops at a phrase that fits, even if a long name is left" {
  style = Style { locale: Locale { ..english(), count_of_others: wordy_count } }
  entries = items(["Bartholomew", "Maximilian Featherstonehaugh", "Al"])
  expect marks(entries, Room { width: 30 }, style) == "xx-"
  expect fit(entries, Room { width: 30 }, style).text == "Bartholomew, Al, and 1 more"
}

test "an item is too long from just below the width of its phrase with a count" (
  conjunction: Conjunction,
) {
  style = uneven_style(conjunction, 2, is_closed: true)
  entries = [item(each("東京", "Paris, TX"))] + List.filled(each(0, 1, 8), item("Ann"))
  roles = List.filled_by(entries.size, i => if i == 0 { Role.shown } else { Role.hidden })
  width = unicode.display_width(compose(entries, Plan { roles }, style).text)
  expect not too_long_among(entries, Room { width }, style)[0]
  expect too_long_among(entries, Room { width: width - 1 }, style)[0]
}
