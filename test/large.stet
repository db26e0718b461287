// Shortens very long lists, each of which would take hours if the search were quadratic.

import prose
import ./support/endings { expect_ending }

const size = 200_000

fn main() {
  people = List.filled_by(size, n => prose.item("u{n.zero_pad(7)}"))
  expect_ending("names", people, 40, "u0000000, u0000001, and 199,998 others")

  // Each name takes 10 columns with its separator, and the ending takes 18.
  expect_ending("names in a wide room", people, 1_000_018, "u0099999, and 100,000 others")

  // The estimate counts the padding once for each piece, so it's wrong by nearly 100,000 names.
  expect_ending(
    "a padded measure",
    people,
    1_000_018,
    "u0099999, and 100,000 others",
    padding: 1_000_000,
  )

  // The names that are too long come first, so all of them have to be passed over.
  long = List.filled_by(size, n => prose.item("a name that's too long to show, number {n}"))
  expect_ending("all too long", long, 40, "200,000 items")
  for padding in [0, 1_000_000] {
    half = long[..size / 2] + people[..size / 2]
    expect_ending("half too long", half, 40, "u0000000, u0000001, and 199,998 others", padding)
    nearly_all = long[1..] + people[..1]
    expect_ending("all but one too long", nearly_all, 40, "u0000000 and 199,999 others", padding)
  }

  // Nearly every cutoff here gives a phrase of only three parts, which is still too long.
  pages = List.filled_by(size, n => prose.item("{size - n}", position: size - n))
  with_index = pages + [prose.item("the index at the back", priority: 1)]
  expect_ending("one run", with_index, 41, "the index at the back and 200,000 others")

  // Hiding the even pages first breaks the run into as many parts as it can have.
  striped = List.filled_by(size, n => prose.item("page {n}", position: n, priority: n % 2))
  expect_ending("a broken run", striped, 25, "page 1 and 199,999 others")

  var nested = prose.item("core")
  for _ in 0..1_000 { nested = prose.group([nested, prose.item("x")]) }
  expect_ending("deep groups", [prose.item("Ann"), nested], 20, "Ann and 1,001 others")
}
