// The locales that come with the package. A caller builds any other in the same way.

part of prose

// American English, with a serial comma: "Ann, Bob, and Cy".
pub fn english() -> Locale {
  Locale {
    all_of: Joining.of_word("and", serial_comma: true),
    one_of: Joining.of_word("or", serial_comma: true),
    range: Pattern { between: " through " },
    count_of_others: english_count(_, "other", "others"),
    count_alone: english_count(_, "item", "items"),
  }
}

// British English, without one: "Ann, Bob and Cy".
pub fn british_english() -> Locale {
  Locale {
    ..english(),
    all_of: Joining.of_word("and"),
    one_of: Joining.of_word("or"),
    range: Pattern { between: " to " },
  }
}

const english_numbers = ["one", "two", "three", "four", "five", "six", "seven", "eight", "nine"]

// A count and its noun, as in "one file", "nine files" and "1,200 files". To count something of
// your own, store `english_count(_, "more file", "more files")` in a locale.
pub fn english_count(count: Int, singular: Str, plural: Str) -> Text {
  noun = if count == 1 { singular } else { plural }
  if 1 <= count <= 9 {
    "{english_numbers[count - 1]} {noun}"
  } else {
    "{count.with_commas()} {noun}"
  }
}

// Spanish, in which "y" and "o" change before their own sound: "Ana e Inés", "siete u ocho".
pub fn spanish() -> Locale {
  Locale {
    all_of: Joining.of_word("y"),
    one_of: Joining.of_word("o"),
    range: Pattern { between: " a " },
    count_of_others: spanish_count(_, "uno más", "más"),
    count_alone: spanish_count(_, "un elemento", "elementos"),
    forms: [
      Form { usual: " y ", instead: " e ", applies_before: starts_with_spanish_i },
      Form { usual: " o ", instead: " u ", applies_before: starts_with_spanish_o },
    ],
  }
}

const spanish_numbers = ["dos", "tres", "cuatro", "cinco", "seis", "siete", "ocho", "nueve"]

// The word for 1 depends on its noun, so `just_one` includes it.
fn spanish_count(count: Int, just_one: Str, plural: Str) -> Text {
  match count {
    1 => just_one
    2..=9 => "{spanish_numbers[count - 2]} {plural}"
    else => "{count} {plural}"
  }
}

// An "i" that glides into another vowel is a consonant, so it's "agua y hielo".
fn starts_with_spanish_i(text: Str) -> Bool {
  sounds = spanish_opening(text)
  if sounds.starts_with("í") { return true }
  rest = sounds.strip_prefix("i") else return false
  not ["a", "e", "o", "u", "á", "é", "ó", "ú"].any(vowel => rest.starts_with(vowel))
}

// Numbers count too: "ocho", "ochenta", and "once" or "once mil", but not 110 or 1100.
fn starts_with_spanish_o(text: Str) -> Bool {
  sounds = spanish_opening(text)
  (digits, _) = unicode.split_prefix_where(sounds, c => c.is_digit())
  ["o", "ó", "8"].any(start => sounds.starts_with(start))
    or (digits.starts_with("11") and digits.size % 3 == 2)
}

// Returns enough of a text to judge its first sound, in lower case and without what's silent.
fn spanish_opening(text: Str) -> Text {
  spoken = unicode.trim_where(text, c => c is ' ' | '"' | '\'' | '«' | '“' | '‘' | '(' | '¿' | '¡')
  unicode.lower(unicode.nfc(spoken.first_bytes(64))).trim_prefix("h")
}
