// The terms and lemmas for arranging entries, and for dividing them into parts and hidden entries.

part of prose

spec fn has_no_empty_group(entries: [Entry]) -> Bool {
  every entry in entries { copies_in(entry, none) > 0 }
}

// The entries are a single one, or else items at consecutive positions.
spec fn is_run(entries: [Entry]) -> Bool {
  entries.size == 1 or every offset, entry in entries {
    entries[0] is :item(first) and entry is :item(one) and is_after(first, one, offset)
  }
}

spec fn entry_reaches(entry: Entry, priority: Int) -> Bool {
  match entry {
    :item(one) => one.priority >= priority
    :group(_) => any one: Item { one.priority >= priority and copies_in(entry, one) > 0 }
  }
}

spec fn stays_under(entry: Entry, priority: Int) -> Bool {
  every wanted: Item {
    if wanted.priority > priority { copies_in(entry, wanted) == 0 }
  }
}

// The roles hide nothing above a priority, show nothing below it, and only hide or show.
spec fn divides_at(entries: [Entry], roles: [Role], priority: Int) -> Bool {
  roles.size == entries.size and every i, entry in entries {
    match roles[i] {
      :hidden => stays_under(entry, priority)
      :shown => entry_reaches(entry, priority)
      :apart | :shortened => false
    }
  }
}

// The same, of the result.
spec fn is_divided_at(parts: [Part], hidden: [Entry], priority: Int) -> Bool {
  parts_reach(parts, priority) and every wanted: Item {
    if wanted.priority > priority { copies(hidden, wanted) == 0 }
  }
}

// The entries that were hidden had that role, and those that were kept apart have their own names.
spec fn follows_roles(parts: [Part], hidden: [Entry], entries: [Entry], roles: [Role]) -> Bool {
  roles.size == entries.size
    and (every entry in hidden {
      any i in 0..entries.size { roles[i] is :hidden and entries[i] == entry }
    })
    and every i, entry in entries {
      if roles[i] is :apart { is_named(entry, parts) }
    }
}

proof fn no_copies_if_empty(entry: Entry) {
  claim every wanted: Item? { copies_in(entry, wanted) <= copies_in(entry, none) }
}

proof fn no_more_entries_than_items(entries: [Entry]) {
  require has_no_empty_group(entries)
  claim entries.size <= copies(entries, none)
}
