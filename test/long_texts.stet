// One long name or label may only cost a few times what a short one does. If it's written again at
// each step of the search, it costs hundreds of times as much.

import prose { Entry, Form, Locale, Pattern, Room, Style }
import unicode
import ./support/widths { bytes_in }

const size = 200_000

data Mismatch { name: Text, found: Text }
data TooSlow { name: Text, took: Duration, when_short: Duration }

// Returns the phrase for the list that has the long text in it.
fn expect_quick(
  name: Str,
  long: Str,
  room: Room,
  style: Style,
  list_with: fn(Str) -> List<Entry>,
) -> Text {
  (_, when_short) = timed(list_with("x"), room, style)
  (text, took) = timed(list_with(long), room, style)
  Console.print("{name}: {took}, against {when_short}")

  // Far above what it takes, so that a busy machine doesn't fail the test.
  if took > when_short * 10 + 1s { fail TooSlow { name, took, when_short } }
  text
}

fn timed(entries: [Entry], room: Room, style: Style) -> (Text, Duration) {
  start = Clock.monotonic()
  text = prose.fit(entries, room, style).text
  (text, Clock.monotonic() - start)
}

fn expect_text(name: Str, long: Str, room: Room, expected: Str, list_with: fn(Str) -> List<Entry>) {
  found = expect_quick(name, long, room, Style {}, list_with)
  if found != expected { fail Mismatch { name, found: found.last_bytes(80) } }
}

// The lines of a file, of which one has the given text.
fn lines(at: Int, text: Str, are_rising: Bool = false) -> List<Entry> {
  List.filled_by(size, i => {
    line = i + 1
    priority = if are_rising { line } else { 0 }
    prose.item(if line == at { text } else { "line {line}" }, line, priority: priority)
  })
}

type Place = first | middle | last | first_group | last_group | first_label | last_label
type Order = falling | rising | striped

fn pages(order: Order, at: Int? = none, text: Str = "") -> List<Entry> {
  List.filled_by(size / 10, n => {
    priority = match order {
      :falling => -n
      :rising => n
      :striped => n % 2
    }

    prose.item(if n == at { text } else { "page {n}" }, n, priority: priority)
  })
}

fn pages_with(text: Str, place: Place, order: Order) -> List<Entry> {
  important = prose.group([prose.item(text, priority: size), prose.item("Ann")])
  team = prose.group(pages(order), label: "Team")
  match place {
    :first => pages(order, 0, text)
    :middle => pages(order, size / 20, text)
    :last => pages(order, size / 10 - 1, text)
    :first_group => [important, team]
    :last_group => [team, important]
    :first_label => [prose.group(pages(order), label: text), team]
    :last_label => [team, prose.group(pages(order), label: text)]
  }
}

fn has_even_width(text: Str) -> Bool { unicode.display_width(text) % 2 == 0 }

// Every pattern here has a form, which reads all of the text that it's given.
fn expect_quick_anywhere() {
  style = Style {
    locale: Locale {
      ..prose.english(),
      labeled: Pattern { between: ": " },
      forms: [Form { usual: " ", instead: "  ", applies_before: has_even_width }],
    },
  }

  long = "x".repeat(1_000_000)
  for place in Place.all {
    for order in Order.all {
      for (shortens_groups, is_nested) in [(false, false), (true, false), (true, true)] {
        name = "{place}, {order}, shortened: {shortens_groups}, nested: {is_nested}"
        room = Room { width: 20, measure: bytes_in, shortens_groups }
        _ = expect_quick(name, long, room, style, text => {
          entries = pages_with(text, place, order)
          if is_nested { [prose.group(entries, label: "All")] } else { entries }
        })
      }
    }
  }
}

fn main() {
  expect_quick_anywhere()

  (letters, room, count) = ("x".repeat(100_000), Room { width: 80 }, "200,000 items")
  expect_text("a last line", letters, room, count, text => lines(size, text, are_rising: true))
  expect_text("a first line", "x".repeat(1_000_000), room, count, text => lines(1, text))
  expect_text("a Cyrillic line", "ж".repeat(100_000), room, count, text => lines(1, text))

  range = "{letters} through line 200000 and two others"
  expect_text("two parts", letters, Room { parts: 2 }, range, text => {
    lines(1, text) + prose.items(["Ann", "Bob"])
  })

  expect_text("a label", letters, Room { ..room, shortens_groups: true }, count, text => {
    [prose.group(List.filled_by(size, n => prose.item("u{n}")), label: text)]
  })
}
