// Deals items into groups, so that each group can go to a core of its own.

// `members` has the positions of each group's items, and `ranks` where each item is in its group.
pub data Groups { members: List<List<u32>>, ranks: List<u32> }

// `homes` has each item's group.
pub fn Groups.new(homes: [u16], count: Size) -> Groups {
  claim result.members.size == count and result.ranks.size == homes.size
  claim every item, home in homes { result.has_at(home, result.ranks[item], item) }

  var groups = Groups { members: List.filled(count, List<u32>()), ranks: [] }
  groups.ranks.reserve_exact(homes.size)
  for item, home in homes {
    groups.ranks.push(u32(groups.members[home].size))
    groups.members[home].push(u32(item))
  }

  groups
}

pub spec fn Groups.has_at(self, group: Int, rank: Int, item: Int) -> Bool {
  0 <= group < @members.size and 0 <= rank < @members[group].size and @members[group][rank] == item
}
