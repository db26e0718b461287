// Checks how a very long phrase ends, for the scripts that fit very long lists.

import prose { Entry, Room }
import ./widths { padded_size }

pub data Mismatch { name: Text, expected: Text, found: Text }

// Prints how long the call took. A measure that adds padding is given that much more room, and has
// to give the same phrase as columns do.
pub fn expect_ending(
  name: Str,
  entries: [Entry],
  width: Size,
  ending: Str,
  padding: Size = 0,
  shortens_groups: Bool = false,
) {
  var room = Room { width: width + padding, shortens_groups }
  if padding > 0 { room.measure = padded_size(_, padding) }

  start = Clock.monotonic()
  phrase = prose.fit(entries, room)
  Console.print("{name}, in {width + padding}: {Clock.monotonic() - start}")
  if not phrase.text.ends_with(ending) or phrase.text.size > width {
    fail Mismatch { name, expected: ending, found: phrase.text.last_bytes(80) }
  }
}
