// The locales that come with the package. A caller builds any other in the same way.

part of prose

// American English, with a serial comma: "Ann, Bob, and Cy".
pub fn english() -> Locale {
  Locale {
    all_of: Joining.of_word("and", serial_comma: true),
    one_of: Joining.of_word("or", serial_comma: true),
  }
}

// British English, without one: "Ann, Bob and Cy".
pub fn british_english() -> Locale {
  Locale { ..english(), all_of: Joining.of_word("and"), one_of: Joining.of_word("or") }
}
