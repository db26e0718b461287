// A program that uses the package: opening days, a menu, and a notification as its space shrinks.

import prose { Room, Style, group, item, items }

const day_names = ["Monday", "Tuesday", "Wednesday", "Thursday", "Friday", "Saturday", "Sunday"]

fn print_lists() {
  open_days = [5, 0, 1, 2, 3].map(day => item(day_names[day], position: day))
  Console.print("Open {prose.join(open_days).text}.")

  starter = group(items(["soup", "salad"]), :one_of)
  Console.print("Lunch is {prose.join([starter, item("bread")]).text}.")

  Console.print("We ship to {prose.join_texts(["Paris, Texas", "Rome, Georgia", "Boston"])}.")

  spanish = Style { locale: prose.spanish() }
  Console.print("Vienen {prose.join_texts(["Ana", "Luz", "Inés"], spanish)}.")
}

fn print_notification() {
  // Friends matter more than strangers, so they're the last to be hidden.
  likers = items(["Bartholomew", "Cornelia"])
    + [item("Ann", priority: 1)]
    + items(["Dmitri", "Evangeline"])
    + [item("Flo", priority: 1)]

  for width in [60, 45, 30, 20] {
    phrase = prose.fit(likers, Room { width })
    Console.print("In {width} columns: {phrase.text}")
    if phrase.hidden_count > 0 { Console.print("  hidden: {prose.join(phrase.hidden).text}") }
  }
}

fn main() {
  print_lists()
  print_notification()
}
