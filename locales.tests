fn in_spanish(texts: [Str], conjunction: Conjunction = :all_of) -> Text {
  join_texts(texts, Style { locale: spanish(), conjunction })
}

test "British English has no serial comma before either conjunction" {
  (conjunction, word) = each((Conjunction.all_of, "and"), (Conjunction.one_of, "or"))
  style = Style { locale: british_english(), conjunction }
  expect join_texts(["tea", "milk", "juice"], style) == "tea, milk {word} juice"
}

test "each count has its words, after a list and alone" {
  (count, english_number, spanish_number) = each(
    (2, "two", "dos"),
    (3, "three", "tres"),
    (4, "four", "cuatro"),
    (5, "five", "cinco"),
    (6, "six", "seis"),
    (7, "seven", "siete"),
    (8, "eight", "ocho"),
    (9, "nine", "nueve"),
    (10, "10", "10"),
    (12, "12", "12"),
    (21, "21", "21"),
    (1_001, "1,001", "1001"),
  )

  for locale in [english(), british_english()] {
    expect locale.count_of_others(count) == "{english_number} others"
    expect locale.count_alone(count) == "{english_number} items"
  }

  expect spanish().count_of_others(count) == "{spanish_number} más"
  expect spanish().count_alone(count) == "{spanish_number} elementos"
}

test "Spanish y becomes e before the sound of i" {
  word = each("Inés", "hijos", "Hilda", "Íñigo", "I\u{301}o", "hígado", "«Isla»", "i")
  expect in_spanish(["Ana", word]) == "Ana e {word}"
  expect in_spanish(["Ana", "Luz", word]) == "Ana, Luz e {word}"
  expect in_spanish(["Ana, hija", word]) == "Ana, hija; e {word}"
}

test "Spanish y stays before any other sound" {
  word = each("Luz", "hielo", "hiato", "Hierro", "iodo", "yeso", "oro", "h")
  expect in_spanish(["Inés", word]) == "Inés y {word}"
}

test "Spanish y stays when the i glides into any vowel" {
  vowel = each("a", "e", "o", "u", "á", "é", "ó", "ú")
  expect in_spanish(["agua", "hi{vowel}n"]) == "agua y hi{vowel}n"
}

test "an opening mark doesn't hide a Spanish sound" {
  mark = each(" ", "\"", "'", "«", "“", "‘", "(", "¿", "¡")
  expect in_spanish(["Ana", "{mark}Inés"]) == "Ana e {mark}Inés"
}

test "Spanish o becomes u before the sound of o" {
  word = each(
    "ocho",
    "Óscar",
    "hoy",
    "Holanda",
    "8",
    "800",
    "11",
    "11.000",
    "11000",
    "11000000",
    "11 días",
  )
  expect in_spanish(["siete", word], :one_of) == "siete u {word}"
}

test "Spanish o stays before any other sound" {
  word = each("nueve", "Inés", "1", "18", "110", "1100")
  expect in_spanish(["ocho", word], :one_of) == "ocho o {word}"
}

fn is_not_hebrew(text: Str) -> Bool { text.char_list().first() is some(c) and c is not 'א'..='ת' }

test "a caller's Hebrew puts a hyphen before a foreign word" {
  vav = Pattern { between: " ו" }
  locale = Locale {
    ..english(),
    all_of: Joining { ..english().all_of, pair: vav },
    forms: [Form { usual: " ו", instead: " ו-", applies_before: is_not_hebrew }],
  }

  expect join_texts(["דן", "רות"], Style { locale }) == "דן ורות"
  expect join_texts(["דן", "Bob"], Style { locale }) == "דן ו-Bob"
}

test "a caller's Chinese has its own punctuation, and no spaces" {
  he = Pattern.parse(`{0}和{1}`)
  with_groups = Pattern.parse(`{0}，以及{1}`)
  with_semicolons = Pattern.parse(`{0}；以及{1}`)
  all_of = Joining { pair: he, series: he, with_groups, with_semicolons }
  style = Style { locale: Locale { ..english(), all_of, separator: "、", semicolon: "；" } }
  expect join_texts(["茶", "水", "酒"], style) == "茶、水和酒"
  expect join_texts(["茶，热的", "水", "酒"], style) == "茶，热的；水；以及酒"
}
