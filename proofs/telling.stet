// Proves that a phrase's exact text leaves nothing out. Each lemma starts from a text that contains
// some longer words, and shows that it contains the shorter ones that those were made from.

part of prose

proof fn spelling_tells_all(phrase: Phrase, style: Style) {
  claim if phrase.text == spelled(phrase.parts, counted_outside(phrase), style) {
    tells_all(phrase, style.locale)
  }

  if phrase.text != spelled(phrase.parts, counted_outside(phrase), style) { return }
  locale = style.locale
  text = phrase.text
  named = phrase.parts.map(one_part => part_words(one_part, locale))
  counted_list_is_told(text, named, counted_outside(phrase), style.conjunction, locale)
  prove every i, one_part in phrase.parts { tells_part(text, one_part, locale) } by {
    prove text.bytes.contains(named[i].text)
    part_is_told(text, one_part, locale)
  }
}

// An item with no position can't be inside a range, so if it's mentioned, it's named.
proof fn loose_item_is_told(text: [u8], parts: [Part], one: Item, locale: Locale) {
  require one.position is none
  require every one_part in parts { is_gapless(one_part) and tells_part(text, one_part, locale) }
  claim mentions(parts, one) == 0 or text.contains(one.text)
}

proof fn part_is_told(text: [u8], one_part: Part, locale: Locale) {
  require text.contains(part_words(one_part, locale).text)
  claim tells_part(text, one_part, locale)

  match one_part {
    :name(_) => {}
    :range(run) => pattern_is_told(text, locale.range, run[0].text, run[run.size - 1].text, locale)
    :group(sublist) => {
      inner = sublist.parts.map(member => part_words(member, locale))
      members = counted_words(inner, sublist.hidden_count, sublist.conjunction, locale)
      if sublist.label != "" and locale.labeled.after == "" {
        pattern_is_told(text, locale.labeled, sublist.label, enclosed(members, locale), locale)
        each_is_told(text, locale.open_bracket, members.text, locale.close_bracket)
      } else if sublist.label != "" {
        pattern_is_told(text, locale.labeled, sublist.label, members.text, locale)
      }

      counted_list_is_told(text, inner, sublist.hidden_count, sublist.conjunction, locale)
      prove every i, member in sublist.parts { tells_part(text, member, locale) } by {
        part_is_told(text, member, locale)
      }
    }
  }
}

proof fn counted_list_is_told(
  text: [u8],
  named: [Words],
  count: Int,
  conjunction: Conjunction,
  locale: Locale,
) {
  require text.contains(counted_words(named, count, conjunction, locale).text)
  claim every words in named { text.contains(words.text) }
  claim tells_count(text, count, named.is_empty(), locale)

  if not 1 <= count <= Int.max_value() {
    list_is_told(text, named, conjunction, locale)
  } else if not named.is_empty() {
    others = Words { text: locale.count_of_others(count), strongest: :unbroken }
    list_is_told(text, named + [others], conjunction, locale)
  }
}

proof fn list_is_told(text: [u8], list: [Words], conjunction: Conjunction, locale: Locale) {
  require text.contains(list_words(list, conjunction, locale).text)
  claim every words in list { text.contains(words.text) }

  joining = if conjunction is :all_of { locale.all_of } else { locale.one_of }
  series_is_told(text, list, locale.semicolon, joining.with_semicolons, locale)
  series_is_told(text, list, locale.separator, joining.with_groups, locale)
  series_is_told(text, list, locale.separator, joining.series, locale)
  series_is_told(text, list, locale.separator, joining.pair, locale)
}

proof fn series_is_told(
  text: [u8],
  list: [Words],
  separator: [u8],
  ending: Pattern,
  locale: Locale,
) {
  claim if text.contains(series(list, separator, ending, locale)) {
    every words in list { text.contains(words.text) }
  }

  if not text.contains(series(list, separator, ending, locale)) { return }
  last = list.last() else return
  earlier = list[..list.size - 1].map(words => enclosed(words, locale))
  pattern_is_told(text, ending, earlier.join(separator), enclosed(last, locale), locale)
  joined_are_told(text, earlier, separator)
  prove every i, words in list { text.contains(words.text) } by {
    prove if i < earlier.size { text.contains(earlier[i]) }
    each_is_told(text, locale.open_bracket, words.text, locale.close_bracket)
  }
}

proof fn pattern_is_told(text: [u8], pattern: Pattern, first: [u8], second: [u8], locale: Locale) {
  require text.contains(filled(pattern, first, second, locale))
  claim text.contains(first) and text.contains(second)

  between = in_form(pattern.between, second, locale.forms)

  // Peel off the second text, and then the first.
  each_is_told(text, pattern.before + first + between, second, pattern.after)
  each_is_told(text, pattern.before, first, between)
}

proof fn joined_are_told(text: [u8], texts: [[u8]], separator: [u8]) {
  require text.contains(texts.join(separator))
  claim every one in texts { text.contains(one) }
  decreases texts.size

  if texts.size < 2 { return }
  earlier = texts[..texts.size - 1]
  each_is_told(text, earlier.join(separator), separator, texts[texts.size - 1])
  joined_are_told(text, earlier, separator)
}

proof fn each_is_told(text: [u8], a: [u8], b: [u8], c: [u8]) {
  claim if text.contains(a + b + c) { text.contains(a) and text.contains(b) and text.contains(c) }
}
