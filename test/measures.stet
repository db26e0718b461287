// Whatever a measure does to the estimate, `fit` may only cost as much as writing the list out a
// few dozen times. A search that's quadratic costs thousands of times as much at this size.

import prose { Entry, Room }

const size = 20_000

// Far above what it takes, so that a busy machine doesn't fail the test.
const most_joins = 500

type Measure = bytes | padded | lines | rounded_down | squared | erratic

fn width_of(text: Str, measure: Measure) -> Int {
  match measure {
    :bytes => text.size
    :padded => text.size + 1_000
    :lines => text.size.ceil_div(40)
    :rounded_down => text.size / 40
    :squared => text.size * text.size
    :erratic => text.size + text.size * 7 % 31 * (text.size / 100)
  }
}

data TooSlow { list: Text, measure: Measure, took: Duration, one_join: Duration }

fn expect_quick(list: Str, entries: [Entry], shortens_groups: Bool = false) {
  before_join = Clock.monotonic()
  whole = prose.join(entries).text
  one_join = Clock.monotonic() - before_join
  for measure in Measure.all {
    for bytes in [40, whole.size / 2] {
      width = width_of(whole.first_bytes(bytes), measure)
      before_fit = Clock.monotonic()
      _ = prose.fit(entries, Room { width, measure: width_of(_, measure), shortens_groups })
      took = Clock.monotonic() - before_fit
      if took > one_join * most_joins { fail TooSlow { list, measure, took, one_join } }
    }
  }
}

fn main() {
  expect_quick("names", List.filled_by(size, n => prose.item("user {n}")))
  expect_quick("short runs", List.filled_by(size, n => prose.item("page {n}", n + n / 5)))
  expect_quick(
    "runs that hiding breaks",
    List.filled_by(size, n => prose.item("page {n}", n + n / 50, priority: n % 3)),
  )

  // One of these is too long for every room, and half are for the narrow one.
  with_long = [prose.item("x".repeat(size * 50))]
    + List.filled_by(size, n => prose.item("user {n}{" and more".repeat(n % 2 * 4)}"))
  expect_quick("long names", with_long)
  expect_quick("long names, if groups may be shortened", with_long, shortens_groups: true)

  teams = List
    .filled_by(size, n => prose.item("member number {n}"))
    .chunks(20)
    .map(members => prose.group(members, label: "Team"))
  expect_quick("shortened groups", teams, shortens_groups: true)
}
