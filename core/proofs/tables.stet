part of tables

// The place that a seating's group stands for, by the announced round's numbers.
pub spec fn Tables.place_of(self, group: Size?) -> Place {
  if group is some(at) { :group(@order.get(at) else 0) } else { :bench }
}

pub spec fn Tables.is_anchor(self, anchor: Anchor, home: Place, cost: Int) -> Bool {
  if home is :bench or (home is :group(table) and @order[..@open_count].has(table)) {
    anchor.cost == cost and @place_of(anchor.group) == home and (anchor.group else -1) < @open_count
  } else {
    anchor.cost == 0
  }
}

// True if this has each of a seating's groups once, in the order of their tables.
pub spec fn Tables.is_table_order(self, groups: [Size]) -> Bool {
  is_permutation(groups, range_list(0, @open_count))
    and groups.size == @open_count
    and (every group in groups { group < @open_count })
    and every later, group in groups {
      every at in 0..later { @order[groups[at]] < @order[group] }
    }
}

proof fn count_below(end: Int, limit: Int) {
  require 0 <= limit <= end
  claim range_list(0, end).count(each => each < limit) == limit
}

proof fn position_is_count(numbers: [Size], at: Int) {
  require is_rising(numbers), 0 <= at < numbers.size
  claim numbers.count(each => each < numbers[at]) == at
}

// An open table's number in the amended round is its own, less the closed ones before it.
proof fn number_drops(tables: Tables, groups: [Size], closed: [Size], at: Int) {
  require tables.is_table_order(groups), is_permutation(closed, tables.order[tables.open_count..])
  require 0 <= at < groups.size

  spec table = tables.order[groups[at]]
  claim not closed.has(table) and at == table - closed.count(each => each < table)

  open = groups.map(group => tables.order[group])
  permutation_map(groups, range_list(0, tables.open_count), group => tables.order[group])
  position_is_count(open, at)
  count_below(tables.order.size, table)
  prove tables.order.count(each => each < table) == table
  prove tables.order[..tables.open_count].count(each => each < table) == at
  prove tables.order[tables.open_count..].count(each => each < table)
    == closed.count(each => each < table)
}

// Someone has kept her place in the amended round just if her group sits at her old table.
pub proof fn Tables.same_place_is_same_table(
  self,
  groups: [Size],
  closed: [Size],
  table: Size,
  at: Size,
) {
  require @is_table_order(groups), is_permutation(closed, @order[@open_count..])
  require at < groups.size, table < @order.size
  claim is_same_place(:group(table), :group(at), closed) == (@order[groups[at]] == table)

  seating.has_every_number(@order, table)
  group = @order.find_where(each => each == table) else 0
  if group < @open_count {
    number_drops(self, groups, closed, groups.find_where(each => each == group) else 0)
  }
}
