// Which table each group of an amended round sits at. The announced groups' tables have those
// groups' numbers, and any new ones follow.

part proofs/tables

import random
import ./changes { Place, is_rising, is_same_place }
import ./seating
import ./swaps { Anchor }

// A seating's group `g` sits at `order[g]`, so the larger groups' tables come first. The tables
// after the first `open_count` are closed.
pub type Tables { pub readonly order: List<Size>, pub readonly open_count: Size }
  claim @open_count <= @order.size and is_permutation(@order, range_list(0, @order.size))

pub fn Tables.new(announced_count: Size, open_count: Size) -> Tables {
  claim result.open_count == open_count and result.order.size == max(announced_count, open_count)

  order = List.filled_by(max(announced_count, open_count), table => Size(table))
  Tables { order, open_count }
}

// True if these are the same tables, and as many are open.
pub spec fn Tables.rearranges(self, other: Tables) -> Bool {
  @open_count == other.open_count and @order.size == other.order.size
}

pub fn Tables.shuffled(self, edit rng: random.Rng) -> Tables {
  claim result.rearranges(self)

  var order = copy @order
  rng.shuffle(edit order)
  Tables { order, open_count: @open_count }
}

// Trades an open table for any other, which may be closed or have a group of another size.
pub fn Tables.with_trade(self, edit rng: random.Rng) -> Tables {
  claim result.rearranges(self)

  var order = copy @order
  order.swap(rng.below(@open_count), rng.below(order.size))
  Tables { order, open_count: @open_count }
}

// Puts the tables with the lowest ranks first, and so opens those. Ties keep their order.
pub fn Tables.ranked(self, rank: [Int]) -> Tables {
  claim result.rearranges(self)

  Tables { order: @order.sorted_by(table => rank[table]), open_count: @open_count }
}

pub fn Tables.open(self) -> [Size] { @order[..@open_count] }

pub fn Tables.closed(self) -> List<Size> {
  claim is_permutation(result, @order[@open_count..])
  claim is_rising(result) and every table in result { table < @order.size }

  @order[@open_count..].sorted()
}

// Returns the group at each table, or none if it's closed.
pub fn Tables.groups(self) -> List<Size?> {
  claim result.size == @order.size and every table, group in result {
    if group is some(at) {
      at < @open_count and @order[at] == table
    } else {
      not @order[..@open_count].has(table)
    }
  }

  var group_at: List<Size?> = List.filled(@order.size, none)
  for group, table in @open() { group_at[table] = group }

  group_at
}

// Holds people to their places in the announced round. Those who have just arrived, or whose table
// has closed, are as well off in one place as in another.
pub fn Tables.anchors(self, homes: [Place], cost: Int) -> List<Anchor> {
  claim result.size == homes.size
    and every person, home in homes { @is_anchor(result[person], home, cost) }

  group_at = @groups()
  homes.map(home => match home {
    :group(table) if group_at[table] is some(group) => Anchor { group, cost }
    :bench => Anchor { group: none, cost }
    else => Anchor { group: none, cost: 0 }
  })
}

// Returns a seating's groups in the order of their tables.
pub fn Tables.groups_in_order(self) -> List<Size> {
  claim @is_table_order(result)

  groups = List.filled_by(@open_count, group => Size(group))
  prove groups == range_list(0, @open_count)
  groups.sorted_by(group => @order[group])
}
