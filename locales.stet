// The locales that come with the package. A caller builds any other in the same way.

part of prose

// American English, with a serial comma: "Ann, Bob, and Cy".
pub fn english() -> Locale {
  Locale {
    all_of: Joining.of_word("and", serial_comma: true),
    one_of: Joining.of_word("or", serial_comma: true),
    range: Pattern { between: " through " },
  }
}

// British English, without one: "Ann, Bob and Cy".
pub fn british_english() -> Locale {
  Locale {
    ..english(),
    all_of: Joining.of_word("and"),
    one_of: Joining.of_word("or"),
    range: Pattern { between: " to " },
  }
}

// Spanish, in which "y" and "o" change before their own sound: "Ana e Inés", "siete u ocho".
pub fn spanish() -> Locale {
  Locale {
    all_of: Joining.of_word("y"),
    one_of: Joining.of_word("o"),
    range: Pattern { between: " a " },
    forms: [
      Form { usual: " y ", instead: " e ", applies_before: starts_with_spanish_i },
      Form { usual: " o ", instead: " u ", applies_before: starts_with_spanish_o },
    ],
  }
}

// An "i" that glides into another vowel is a consonant, so it's "agua y hielo".
fn starts_with_spanish_i(text: Str) -> Bool {
  sounds = spanish_opening(text)
  if sounds.starts_with("í") { return true }
  rest = sounds.strip_prefix("i") else return false
  not ["a", "e", "o", "u", "á", "é", "ó", "ú"].any(vowel => rest.starts_with(vowel))
}

// Numbers count too: "ocho", "ochenta", and "once" or "once mil", but not 110 or 1100.
fn starts_with_spanish_o(text: Str) -> Bool {
  sounds = spanish_opening(text)
  (digits, _) = unicode.split_prefix_where(sounds, c => c.is_digit())
  ["o", "ó", "8"].any(start => sounds.starts_with(start))
    or (digits.starts_with("11") and digits.size % 3 == 2)
}

// Returns enough of a text to judge its first sound, in lower case and without what's silent.
fn spanish_opening(text: Str) -> Text {
  spoken = unicode.trim_where(text, c => c is ' ' | '"' | '\'' | '«' | '“' | '‘' | '(' | '¿' | '¡')
  unicode.lower(unicode.nfc(spoken.first_bytes(64))).trim_prefix("h")
}
