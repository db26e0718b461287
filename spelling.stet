// The exact text of a phrase, as the claims define it. It's never compiled, and it deliberately
// shares nothing with writing.stet, which is proved to agree with it.

part of prose

// The parts in order, and then the count if there is one, with only the locale's words between.
pub spec fn spelled(parts: [Part], count: Int, style: Style) -> [u8] {
  named = parts.map(one_part => part_words(one_part, style.locale))
  counted_words(named, count, style.conjunction, style.locale).text
}

spec fn counted_words(
  named: [Words],
  count: Int,
  conjunction: Conjunction,
  locale: Locale,
) -> Words {
  if not 1 <= count <= Int.max_value() { return list_words(named, conjunction, locale) }
  if named.is_empty() {
    return Words { text: locale.count_alone(count), strongest: :unbroken }
  }

  others = Words { text: locale.count_of_others(count), strongest: :unbroken }
  list_words(named + [others], conjunction, locale)
}

// A piece whose text has no limit on its size.
spec data Words { text: List<u8>, strongest: Break }

spec fn part_words(one_part: Part, locale: Locale) -> Words {
  match one_part {
    :name(one) => Words { text: one.text, strongest: comma_in([one.text], locale) }
    :range(run) => {
      (first, last) = (run[0].text, run[run.size - 1].text)
      Words {
        text: filled(locale.range, first, last, locale),
        strongest: comma_in([first, last], locale),
      }
    }
    :group(sublist) => {
      inner = sublist.parts.map(member => part_words(member, locale))
      members = counted_words(inner, sublist.hidden_count, sublist.conjunction, locale)
      if sublist.label == "" { members } else { labeled_words(sublist.label, members, locale) }
    }
  }
}

spec fn labeled_words(label: [u8], members: Words, locale: Locale) -> Words {
  if locale.labeled.after == "" {
    text = filled(locale.labeled, label, enclosed(members, locale), locale)
    Words { text, strongest: :comma }
  } else {
    text = filled(locale.labeled, label, members.text, locale)
    Words { text, strongest: comma_in([label], locale) }
  }
}

spec fn comma_in(texts: [[u8]], locale: Locale) -> Break {
  if texts.any(text => locale.commas.any(comma => text.contains(comma))) {
    :comma
  } else {
    :unbroken
  }
}

spec fn list_words(list: [Words], conjunction: Conjunction, locale: Locale) -> Words {
  if list.size == 0 { return Words { text: "", strongest: :unbroken } }
  if list.size == 1 { return list[0] }

  joining = if conjunction is :all_of { locale.all_of } else { locale.one_of }
  if list.any(words => words.strongest is :comma) {
    Words {
      text: series(list, locale.semicolon, joining.with_semicolons, locale),
      strongest: :semicolon,
    }
  } else if list.any(words => words.strongest is :conjunction) {
    Words { text: series(list, locale.separator, joining.with_groups, locale), strongest: :comma }
  } else if list.size > 2 {
    Words { text: series(list, locale.separator, joining.series, locale), strongest: :comma }
  } else {
    Words { text: series(list, locale.separator, joining.pair, locale), strongest: :conjunction }
  }
}

spec fn series(list: [Words], separator: [u8], ending: Pattern, locale: Locale) -> [u8] {
  last = list.last() else return ""
  earlier = list[..list.size - 1].map(words => enclosed(words, locale))
  filled(ending, earlier.join(separator), enclosed(last, locale), locale)
}

spec fn enclosed(words: Words, locale: Locale) -> [u8] {
  if words.strongest is :semicolon {
    locale.open_bracket + words.text + locale.close_bracket
  } else {
    words.text
  }
}

spec fn filled(pattern: Pattern, first: [u8], second: [u8], locale: Locale) -> [u8] {
  pattern.before + first + in_form(pattern.between, second, locale.forms) + second + pattern.after
}

spec fn in_form(between: [u8], next: [u8], forms: [Form]) -> [u8] {
  form = forms.first() else return between
  if not (between.ends_with(form.usual) and suits(form, next)) {
    return in_form(between, next, forms[1..])
  }

  between[..between.size - form.usual.size] + form.instead
}

// A form's test is ordinary code, so it can only be given a real text.
spec fn suits(form: Form, next: [u8]) -> Bool {
  is_utf8(next) and next.size <= 1 << 48 and form.applies_before(next)
}

spec fn words_of(piece: Piece) -> Words { Words { text: piece.text, strongest: piece.strongest } }
