// Finds the lists that can have a count, and the order in which their entries are hidden.

part of prose

// The outer list, or a labeled group that can be shortened.
data Branch {
  // There's one for each of its entries, once they're arranged.
  slots: List<Slot> = [],
  conjunction: Conjunction,
  label: Text = "",
  item_count: Int,

  // Where the group stands. It's none for the outer list.
  parent: Spot? = none,
}

// An entry that's shown or hidden whole, or the index of the branch that it has become.
type Slot = whole(Entry) | branch(Size)

fn Slot.entry(self) -> read Entry? {
  match self {
    :whole(entry) => entry
    :branch(_) => none
  }
}

// Names an entry of a branch.
data Spot { branch: Size, index: Size }

// The hiding of one member, label or outer entry.
data Omission { spot: Spot, priority: Int, is_member: Bool, item_count: Int }

// The outer list is the first branch, and each group comes after the one that it's in.
const outer = 0

// A step of the search is an index into `omissions`, and makes that one and all before it.
data Tree { branches: List<Branch>, omissions: List<Omission> }

fn Tree.slot_at(self, spot: Spot) -> read Slot { @branches[spot.branch].slots[spot.index] }

// Takes entries that have been arranged, and puts the omissions in the order of hiding.
fn Tree.new(entries: [Entry], too_long: [Bool], conjunction: Conjunction) -> Tree {
  claim hides_each(result.omissions, outer, entries.size)

  var builder = TreeBuilder {}
  builder.add(Branch { conjunction, item_count: count_items(entries) }, entries, depth: 0)
  TreeBuilder { branches, ranked } = take builder

  // The sort is stable, so a tie goes to the entry that's later in the phrase.
  var order = ranked
  order.reverse()
  order.sort_by(one => {
    is_too_long = one.omission.spot.branch == outer and too_long[one.omission.spot.index]
    (one.omission.priority, not is_too_long, not one.omission.is_member, -one.urgency)
  })

  Tree { branches, omissions: order.map(one => one.omission) }
}

// A member's urgency is the number of members that its group has left, with itself, when its turn
// comes. That of any other entry is its depth.
data RankedOmission { omission: Omission, urgency: Int }

// The omissions are in the order of the phrase.
data TreeBuilder { branches: List<Branch> = [], ranked: List<RankedOmission> = [] }

fn TreeBuilder.add(edit self, take empty: Branch, take entries: List<Entry>, depth: Int) {
  claim every spot: Spot {
    if has_omission_at(old @ranked, spot) { has_omission_at(@ranked, spot) }
  }

  claim every index in 0..(old entries).size {
    has_omission_at(@ranked, Spot { branch: old @branches.size, index })
  }

  branch = @branches.size
  @branches.push(empty)

  var members = List<Size>()
  for index, entry in take entries {
    invariant every done in 0..index { has_omission_at(@ranked, Spot { branch, index: done }) }

    omission = Omission {
      spot: Spot { branch, index },
      priority: entry.importance(),
      is_member: branch != outer and not entry.is_labeled(),
      item_count: entry.item_count(),
    }

    if omission.is_member { members.push(@ranked.size) }
    @ranked.push(RankedOmission { omission, urgency: depth })

    // A group of one item can't be shortened, since its count would be one.
    if entry.is_labeled() and omission.item_count > 1 {
      :group(Group { entries: inside, conjunction, label }) =
        entry else panic("only groups have labels")
      @branches[branch].slots.push(:branch(@branches.size))
      inner = Branch { conjunction, label, item_count: omission.item_count, parent: omission.spot }

      // allow(may-not-terminate): each level of the recursion is a group inside the one before.
      @add(inner, arranged(inside), depth + 1)
    } else {
      @branches[branch].slots.push(:whole(entry))
    }
  }

  members.reverse()
  members.sort_by_int(at => @ranked[at].omission.priority)
  for gone, at in members { @ranked[at].urgency = members.size - gone }
}

fn Entry.is_labeled(self) -> Bool { self is :group(inner) and not is_blank_text(inner.label) }

// Of the omissions up to `stop`, moves those whose members may come back to the end, and returns
// how many there are. Stopping earlier then brings them back in reverse order.
fn Tree.put_returning_last(edit self, stop: Size) -> Size {
  // After a member, that would only give the earlier phrases again.
  if @omissions[stop].is_member { return 0 }

  var is_shown = List.filled(@branches.size, true)
  for omission in @omissions[..=stop] {
    if @slot_at(omission.spot) is :branch(inner) { is_shown[inner] = false }
  }

  priority = @omissions[stop].priority
  @omissions[..=stop].sort_by(omission => omission.may_return(priority, is_shown))
  @omissions[..=stop].count(omission => omission.may_return(priority, is_shown))
}

// `is_shown` has a value for each branch.
fn Omission.may_return(self, last_priority: Int, is_shown: [Bool]) -> Bool {
  @is_member and @priority == last_priority and is_shown[@spot.branch]
}
