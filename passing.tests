fn plan() -> Entry { item("Quarterly planning review (final draft).docx") }
fn files() -> List<Entry> { [plan()] + items(["notes.txt", "logo.svg"]) }

fn marks(entries: [Entry], room: Room, style: Style = Style {}) -> Text {
  too_long_among(entries, room, style).map(is_long => if is_long { "x" } else { "-" }).join("")
}

test "an item is too long if it doesn't fit beside a count of all the others" {
  expect marks(files(), Room { width: 59 }) == "---"
  expect marks(files(), Room { width: each(58, 24) }) == "x--"
  expect marks(files(), Room { width: 23 }) == "xx-"
  expect marks(files(), Room { width: 22 }) == "xxx"
}

test "the count beside a name is of items at any depth, and a single item has none" {
  entries = [item("Ann"), group([item("Bo"), group(items(["Cy", "Di"]))])]
  expect marks(entries, Room { width: "Ann and three others".size }) == "--"
  expect marks(entries, Room { width: "Ann and three others".size - 1 }) == "x-"
  expect marks([item("Ann")], Room { width: 3 }) == "-"
  expect marks([item("Ann")], Room { width: 2 }) == "x"
}

fn size_in_bytes(text: Str) -> Int { text.size }

test "what's too long goes by the call's locale, conjunction, punctuation and measure" {
  expect marks(files(), Room { width: 58 }, Style { conjunction: :one_of }) == "---"
  in_spanish = Style { locale: spanish() }
  expect marks(files(), Room { width: 54 }, in_spanish) == "---"
  expect marks(files(), Room { width: 54, measure: size_in_bytes }, in_spanish) == "x--"
  expect marks(items(["Paris, Texas", "Paris, Tx", "Paris Texas."]), Room { width: 27 }) == "x--"
}

test "only an outer item with no position is too long, and only for a width" {
  entries = [item("Monday", 1), group([plan()]), group([plan()], label: "Files"), item("Al")]
  expect marks(entries, Room { width: 0 }) == "---x"
  expect marks(entries, Room { parts: each(0, 1, 2) }) == "----"
}
