// One long name or label may only cost a few times what a short one does. If it's written again at
// each step of the search, it costs hundreds of times as much.

import prose { Entry, Room }

const size = 200_000

data Mismatch { name: Text, found: Text }
data TooSlow { name: Text, took: Duration, when_short: Duration }

// Returns the phrase for the list that has the long text in it.
fn expect_quick(name: Str, long: Str, room: Room, list_with: fn(Str) -> List<Entry>) -> Text {
  (_, when_short) = timed(list_with("x"), room)
  (text, took) = timed(list_with(long), room)
  Console.print("{name}: {took}, against {when_short}")

  // Far above what it takes, so that a busy machine doesn't fail the test.
  if took > when_short * 10 + 1s { fail TooSlow { name, took, when_short } }
  text
}

fn timed(entries: [Entry], room: Room) -> (Text, Duration) {
  start = Clock.monotonic()
  text = prose.fit(entries, room).text
  (text, Clock.monotonic() - start)
}

fn expect_text(name: Str, long: Str, room: Room, expected: Str, list_with: fn(Str) -> List<Entry>) {
  found = expect_quick(name, long, room, list_with)
  if found != expected { fail Mismatch { name, found: found.last_bytes(80) } }
}

// The lines of a file, of which one has the given text.
fn lines(at: Int, text: Str, are_rising: Bool = false) -> List<Entry> {
  List.filled_by(size, i => {
    line = i + 1
    priority = if are_rising { line } else { 0 }
    prose.item(if line == at { text } else { "line {line}" }, line, priority: priority)
  })
}

fn main() {
  (letters, room, count) = ("x".repeat(100_000), Room { width: 80 }, "200,000 items")
  expect_text("a last line", letters, room, count, text => lines(size, text, are_rising: true))
  expect_text("a first line", "x".repeat(1_000_000), room, count, text => lines(1, text))
  expect_text("a Cyrillic line", "ж".repeat(100_000), room, count, text => lines(1, text))

  range = "{letters} through line 200000 and two others"
  expect_text("two parts", letters, Room { parts: 2 }, range, text => {
    lines(1, text) + prose.items(["Ann", "Bob"])
  })

  expect_text("a label", letters, Room { ..room, shortens_groups: true }, count, text => {
    [prose.group(List.filled_by(size, n => prose.item("u{n}")), label: text)]
  })
}
