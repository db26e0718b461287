// Shortens inside very large groups and very many, which would take hours if the search were
// quadratic.

import prose { Entry }
import ./support/endings { expect_ending }

const size = 200_000

// In columns the forecasts find the phrase, and with padding it takes bisecting.
fn expect_shortened(name: Str, entries: [Entry], width: Size, ending: Str) {
  for padding in [0, 1_000] {
    expect_ending(name, entries, width, ending, padding, shortens_groups: true)
  }
}

fn people(first: Int, count: Size) -> List<Entry> {
  List.filled_by(count, n => prose.item("u{(first + n).zero_pad(7)}"))
}

// Puts each two groups in one, until there's only one.
fn paired_up(take groups: List<Entry>) -> List<Entry> {
  while groups.size > 1 {
    groups = groups.chunks(2).map(pair => prose.group(pair, label: "Org"))
  }

  groups
}

fn main() {
  everyone = [prose.group(people(0, size), label: "All")]
  expect_shortened("one group", everyone, 46, "All (u0000000, u0000001, and 199,998 others)")
  expect_shortened("one wide group", everyone, 1_000_024, "u0099999, and 100,000 others)")

  striped = List.filled_by(size, n => prose.item("page {n}", position: n, priority: n % 2))
  expect_shortened(
    "a broken run",
    [prose.group(striped, label: "Book")],
    32,
    "Book (page 1 and 199,999 others)",
  )

  // With its separator, a team takes 19 columns as a count, and 34 with one name.
  teams = List.filled_by(size / 4, n => prose.group(people(n * 4, 4), label: "Team"))
  expect_shortened("two of many groups", teams, 60, "Team (four items), and 199,992 others")
  expect_shortened("half of them", teams, 475_018, "Team (four items), and 100,000 others")
  expect_shortened("all of them", teams, 1_700_002, "and Team (u0199996 and three others)")

  with_guest = teams + [prose.item("Bartholomew", priority: -1)]
  expect_shortened("a lone item", with_guest, 950_015, "Team (four items), and Bartholomew")

  long = List.filled_by(size / 2, n => prose.item("{"too long ".repeat(6)}{n}"))
  expect_shortened(
    "long names before groups",
    long + teams[..size / 8],
    60,
    "Team (four items), Team (four items), and 199,992 others",
  )

  // This has nearly 50,000 groups too, 16 deep.
  larger = List.filled_by(size / 8, n => prose.group(people(n * 8, 8), label: "Team"))
  expect_shortened(
    "groups of groups",
    paired_up(larger),
    50,
    "Org (Org (131,072 items) and Org (68,928 items))",
  )

  var nested = prose.item("core")
  for _ in 0..1_000 {
    nested = prose.group([nested, prose.item("u0000000")], label: "Level")
  }

  expect_shortened("deep groups", [nested], 40, "Level (Level (1,000 items) and u0000000)")
}
