// The ways to open an attempt at an amendment. Each leaves as many people in their places as it
// can, and fits in the rest. The seating is fair, but may have a forbidden pair together.

import random
import ./camps { Share }
import ./closing { Stayers }
import ./seating { Person }
import ./swaps { Link }
import ./tables { Tables }
import ./task { Plan, Task }

// Opens the tables that suit those who stay, and lets any of them take an extra person.
pub fn at_best_tables(
  task: Task,
  tables: Tables,
  edit steps_left: Int,
  edit rng: random.Rng,
) -> Plan {
  claim result.seating.rearranges(task.start) and result.tables.rearranges(tables)
  claim steps_left <= old steps_left

  stayers = who_can_stay(task, edit rng)
  everyone = Share.whole(task.start)
  chosen = close_tables(task, everyone, stayers, tables.shuffled(edit rng), edit steps_left)
  plan_of(task, fill_tables(task, everyone, stayers, chosen, :any_table, edit rng), chosen)
}

// Keeps to these tables and their sizes, but with two of them traded.
pub fn with_two_traded(task: Task, tables: Tables, edit rng: random.Rng) -> Plan {
  claim result.seating.rearranges(task.start) and result.tables.rearranges(tables)

  stayers = who_can_stay(task, edit rng)
  everyone = Share.whole(task.start)
  traded = tables.with_trade(edit rng)
  plan_of(task, fill_tables(task, everyone, stayers, traded, :first_tables, edit rng), traded)
}

// Seats each camp at tables of its own. A table's stayers are all from one camp, so no two camps
// want the same table. If the announced round kept them apart, no seating has fewer moves.
pub fn by_camp(
  task: Task,
  shares: [Share],
  tables: Tables,
  edit steps_left: Int,
  edit rng: random.Rng,
) -> Plan {
  claim result.seating.rearranges(task.start) and result.tables.rearranges(tables)
  claim steps_left <= old steps_left

  stayers = who_can_stay(task, edit rng)
  table_count = tables.order.size

  // First each camp keeps the best of the tables that it has.
  var camp_at: List<Size?> = List.filled(table_count, none)
  for camp, share in shares {
    own = share.among(stayers)
    shuffled = Tables.new(table_count, share.group_count).shuffled(edit rng)
    group_at = close_tables(task, share, own, shuffled, edit steps_left).groups()
    for person in own {
      if task.homes[person] is :group(table) and group_at[table] is not none {
        camp_at[table] = camp
      }
    }
  }

  // Then one that needs more takes any that are free.
  var table_of: List<Size?> = List.filled(task.duties.size, none)
  for camp, share in shares {
    rank = camp_at.map(owner => if owner == camp { 0 } else if owner is none { 1 } else { 2 })
    chosen = Tables.new(table_count, share.group_count).shuffled(edit rng).ranked(rank)
    for table in chosen.open() { camp_at[table] = camp }
    seated = fill_tables(task, share, share.among(stayers), chosen, :any_table, edit rng)
    for person in share.people { table_of[person] = seated[person] }
  }

  plan_of(task, table_of, tables)
}

// How many of those who may sit out are left to play once the bench is full.
fn count_optional_players(task: Task, share: Share) -> Int {
  share.people.count(person => task.duties[person] is not :must_play) - share.sitting_out
}

fn close_tables(
  task: Task,
  share: Share,
  stayers: [Person],
  tables: Tables,
  edit steps_left: Int,
) -> Tables {
  claim result.rearranges(tables) and steps_left <= old steps_left

  var at_table = List.filled(tables.order.size, Stayers { count: 0, optional: 0 })
  for person in stayers {
    :group(table) = task.homes[person] else panic("a stayer has a table")
    if at_table[table].count == task.start.layout.size_of(0) { continue }
    at_table[table].count += 1
    at_table[table].optional += Int(task.duties[person] is :may_sit_out)
  }

  closing.choose(tables, at_table, count_optional_players(task, share), edit steps_left)
}

// Returns those who could keep their tables if there were room, with no forbidden pair among them.
// Those who must play come first, since the others may be needed for the bench.
fn who_can_stay(task: Task, edit rng: random.Rng) -> List<Person> {
  var people = task.start.order.filter(
    person => task.homes[person] is :group(_) and task.duties[person] is not :must_sit_out
  )
  rng.shuffle(edit people)

  // Someone who clashes with several at her table gives way to them all.
  rivals = List.filled_by(
    task.duties.size,
    person => task.avoids[person].filter(
      other => task.homes[other] == task.homes[person] and task.duties[other] is not :must_sit_out
    ),
  )
  var can_stay = List.filled(task.duties.size, false)
  for person in people.sorted_by(each => (rivals[each].size, task.duties[each] is :may_sit_out)) {
    can_stay[person] = not rivals[person].any(other => can_stay[other])
  }

  people.filter(person => can_stay[person]).sorted_by(person => task.duties[person] is :may_sit_out)
}

// The open tables as they fill up. `limits` has the most that each can take, and `larger_left` is
// how many more of them can go over the base size.
type Room {
  table_of: List<Size?>,
  counts: List<Size>,
  limits: List<Size>,
  base_size: Size,
  larger_left: Size,
}

fn Room.has_seat(self, table: Size) -> Bool {
  @counts[table] < @limits[table] and (@counts[table] < @base_size or @larger_left > 0)
}

fn Room.add(edit self, person: Person, table: Size) {
  @table_of[person] = table
  @counts[table] += 1
  if @counts[table] > @base_size { @larger_left -= 1 }
}

// Gives a person a seat at the table where her links cost least, or the first of those.
fn Room.add_cheapest(edit self, person: Person, own: [Link], open: [Size]) {
  // Many forbidden pairs at one table can cost more than an Int holds.
  var cost_at = List.filled(@counts.size, i128(0))
  for link in own {
    if @table_of[link.other] is some(table) { cost_at[table] += link.cost }
  }

  cheapest = open.filter(table => @has_seat(table)).min_by(table => cost_at[table])
  @add(person, cheapest else panic("the layout has a seat for everyone who plays"))
}

// Where the groups that have an extra person may sit.
type LargerAt = any_table | first_tables

// Leaves as many of a share's people in their places as these open tables allow, and then fits in
// the rest. Returns each one's table, and none for anyone else.
fn fill_tables(
  task: Task,
  share: Share,
  stayers: [Person],
  tables: Tables,
  larger_at: LargerAt,
  edit rng: random.Rng,
) -> List<Size?> {
  layout = task.start.layout
  var room = Room {
    table_of: List.filled(task.duties.size, none),
    counts: List.filled(tables.order.size, 0),
    limits: tables.groups().map(group => match group {
      some(at) => layout.size_of(if larger_at is :any_table { 0 } else { at })
      none => 0
    }),
    base_size: layout.base_size,
    larger_left: share.larger_count,
  }

  var optional_players = count_optional_players(task, share)
  for person in stayers {
    :group(table) = task.homes[person] else panic("a stayer has a table")
    is_optional = task.duties[person] is :may_sit_out
    if not room.has_seat(table) or (is_optional and optional_players == 0) { continue }

    room.add(person, table)
    optional_players -= Int(is_optional)
  }

  // The bench goes to those whose turn it is, and among those, to whoever is already there.
  var rest = share.people.filter(person => room.table_of[person] is none)
  var open = copy tables.open()
  rng.shuffle(edit rest)
  rng.shuffle(edit open)
  rest.sort_by(person => (task.start.ranks[person], task.homes[person] is not :bench))
  for person in rest[share.sitting_out..] { room.add_cheapest(person, task.links[person], open) }
  room.table_of
}

// Opens the tables that people have been given. Those of one size keep their order.
fn plan_of(task: Task, table_of: [Size?], tables: Tables) -> Plan {
  claim result.seating.rearranges(task.start) and result.tables.rearranges(tables)

  var rank = List.filled(tables.order.size, 0)
  for table in table_of {
    if table is some(at) { rank[at] -= 1 }
  }

  largest_first = tables.ranked(rank)
  groups = largest_first.groups()
  seating = task.start.regrouped(table_of.map(table => groups[try table]))
  Plan { seating, tables: largest_first }
}
