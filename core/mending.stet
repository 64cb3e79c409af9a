// Proposes a seating that's close to the announced round. It's always fair, but it may have a
// forbidden pair together, so the caller has to see to those.

import random
import ./apart
import ./camps { Share }
import ./changes { Place }
import ./closing { Stayers }
import ./duty { Duty }
import ./seating { Person, Seating }
import ./swaps { Link }
import ./tables { Tables }

// `start` is any fair seating, and `homes` has each person's place in the announced round. `links`
// has the costs of repeats and of forbidden pairs, and `move_cost` is on the same scale.
pub data Task {
  start: Seating,
  homes: [Place],
  avoids: [List<Person>],
  links: [List<Link>],
  move_cost: Int,
}

pub spec fn Task.is_sound(self) -> Bool {
  size = @start.order.size
  @homes.size == size
    and @avoids.size == size
    and @links.size == size
    and apart.are_mutual(@avoids)
    and swaps.are_balanced(@links)
}

// Someone who has just arrived doesn't move, wherever she goes.
pub fn Task.would_move(self, person: Person, to: Place) -> Bool {
  @homes[person] is not :away and @homes[person] != to
}

pub data Plan { seating: Seating, tables: Tables }

// Swaps can't change which tables are open or which have the larger groups, so this makes many
// attempts, with other choices of those, and returns the best.
pub fn propose(task: Task, tables: Tables, max_steps: Size, edit rng: random.Rng) -> Plan {
  proved require task.is_sound()
  claim result.seating.rearranges(task.start) and result.tables.rearranges(tables)

  duties = duty.duties(task.start)
  first = match camps.share_out(task.start, task.avoids) {
    some(shares) => Opening.by_camp(shares)
    none => Opening.choose
  }

  var steps_left: Int = max_steps
  var best = attempt(task, duties, tables, first, edit steps_left, edit rng)
  var best_score = task.score(best)

  // A small roster has few plans to find, so it needn't use all of its steps.
  patience = 4 * duties.size * duties.size
  var dead_ends = 0
  while best_score != (0, 0, 0) and steps_left > 0 and dead_ends < patience {
    decreases max(steps_left, 0)

    opening = if first is :by_camp(_) and rng.chance(0.5) {
      first
    } else if rng.chance(0.5) {
      Opening.choose
    } else {
      Opening.trade_two
    }

    plan = attempt(task, duties, best.tables, opening, edit steps_left, edit rng)
    score = task.score(plan)
    dead_ends = if score < best_score { 0 } else { dead_ends + 1 }
    if score <= best_score {
      best = plan
      best_score = score
    }
  }

  best
}

// Counts the forbidden pairs who are together, then the moves, and then what the links cost.
fn Task.score(self, plan: Plan) -> (Int, Int, i128) {
  proved require @is_sound() and plan.seating.rearranges(@start)

  group_of = plan.seating.group_of_each()
  var clashes = 0, moves = 0
  for person, group in group_of {
    place = if group is some(at) { Place.group(plan.tables.order[at]) } else { Place.bench }
    moves += Int(@would_move(person, place))
    if group is not none {
      clashes += @avoids[person].count(other => group_of[other] == group)
    }
  }

  (clashes, moves, swaps.cost(plan.seating, @links, []))
}

// An attempt can choose the tables that suit those who stay, and let any of them take an extra
// person. But forbidden pairs can make that a poor choice for those who move, so it may instead
// take the best plan's tables and their sizes, with two of them traded. If there are camps, it can
// choose for each camp.
type Opening = choose | trade_two | by_camp(List<Share>)

fn attempt(
  task: Task,
  duties: [Duty],
  tables: Tables,
  opening: Opening,
  edit steps_left: Int,
  edit rng: random.Rng,
) -> Plan {
  proved require task.is_sound() and duties.size == task.homes.size
  claim result.seating.rearranges(task.start) and result.tables.rearranges(tables)
  claim steps_left < old steps_left

  stayers = who_can_stay(task, duties, edit rng)
  everyone = Share.whole(task.start)
  plan = match opening {
    :choose => {
      shuffled = tables.shuffled(edit rng)
      chosen = close_tables(task, duties, everyone, stayers, shuffled, edit steps_left)
      plan_of(task, seat(task, duties, everyone, stayers, chosen, opening, edit rng), chosen)
    }
    :trade_two => {
      traded = tables.with_trade(edit rng)
      plan_of(task, seat(task, duties, everyone, stayers, traded, opening, edit rng), traded)
    }
    :by_camp(shares) => {
      table_of =
        seat_by_camp(task, duties, shares, stayers, tables.order.size, edit steps_left, edit rng)
      plan_of(task, table_of, tables)
    }
  }

  anchors = plan.tables.anchors(task.homes, task.move_cost)
  search_steps = 500 * duties.size
  seats = swaps.improve(plan.seating, task.links, anchors, min(search_steps, steps_left), edit rng)

  // The rest is a rough count, of a few passes over everything, and a sweep for those who move.
  group_at = plan.tables.groups()
  settled = task.homes.count(home => home is :group(table) and group_at[table] is not none)
  link_count: Size = task.links.sum(own => own.size)
  sweep_steps: Size = duties.size * (duties.size - settled)
  steps_left -= search_steps
    + 100 * (duties.size + tables.order.size)
    + 4 * link_count
    + sweep_steps

  // The swaps may join a forbidden pair to save many moves, which would lose the camps' best plan.
  improved = Plan { seating: seats, tables: plan.tables }
  if opening is :by_camp(_) and task.score(plan) < task.score(improved) { plan } else { improved }
}

// How many of those who may sit out are left to play once the bench is full.
fn count_optional_players(share: Share, duties: [Duty]) -> Int {
  share.people.count(person => duties[person] is not :must_play) - share.sitting_out
}

fn close_tables(
  task: Task,
  duties: [Duty],
  share: Share,
  stayers: [Person],
  tables: Tables,
  edit steps_left: Int,
) -> Tables {
  claim result.rearranges(tables) and steps_left <= old steps_left

  var at_table = List.filled(tables.order.size, Stayers { count: 0, optional: 0 })
  for person in stayers {
    :group(table) = task.homes[person] else panic("a stayer has a table")
    if at_table[table].count == task.start.layout.size_of(0) { continue }
    at_table[table].count += 1
    at_table[table].optional += Int(duties[person] is :may_sit_out)
  }

  closing.choose(tables, at_table, count_optional_players(share, duties), edit steps_left)
}

// Returns those who could keep their tables if there were room, with no forbidden pair among them.
// Those who must play come first, since the others may be needed for the bench.
fn who_can_stay(task: Task, duties: [Duty], edit rng: random.Rng) -> List<Person> {
  var people = task.start.order.filter(
    person => task.homes[person] is :group(_) and duties[person] is not :must_sit_out
  )
  rng.shuffle(edit people)

  // Someone who clashes with several at her table gives way to them all.
  rivals = List.filled_by(
    duties.size,
    person => task.avoids[person].filter(
      other => task.homes[other] == task.homes[person] and duties[other] is not :must_sit_out
    ),
  )
  var can_stay = List.filled(duties.size, false)
  for person in people.sorted_by(each => (rivals[each].size, duties[each] is :may_sit_out)) {
    can_stay[person] = not rivals[person].any(other => can_stay[other])
  }

  people.filter(person => can_stay[person]).sorted_by(person => duties[person] is :may_sit_out)
}

// The open tables as they fill up. `limits` has the most that each can take, and `larger_left` is
// how many more of them can go over the base size.
type Room {
  table_of: List<Size?>,
  counts: List<Size>,
  limits: List<Size>,
  base_size: Size,
  larger_left: Size,
}

fn Room.has_seat(self, table: Size) -> Bool {
  @counts[table] < @limits[table] and (@counts[table] < @base_size or @larger_left > 0)
}

fn Room.add(edit self, person: Person, table: Size) {
  @table_of[person] = table
  @counts[table] += 1
  if @counts[table] > @base_size { @larger_left -= 1 }
}

// Gives a person a seat at the table where her links cost least, or the first of those.
fn Room.add_cheapest(edit self, person: Person, own: [Link], open: [Size]) {
  // Many forbidden pairs at one table can cost more than an Int holds.
  var cost_at = List.filled(@counts.size, i128(0))
  for link in own {
    if @table_of[link.other] is some(table) { cost_at[table] += link.cost }
  }

  cheapest = open.filter(table => @has_seat(table)).min_by(table => cost_at[table])
  @add(person, cheapest else panic("the layout has a seat for everyone who plays"))
}

// Leaves as many of a share's people in their places as these open tables allow, and then fits in
// the rest. Returns each one's table, and none for anyone else.
fn seat(
  task: Task,
  duties: [Duty],
  share: Share,
  stayers: [Person],
  tables: Tables,
  opening: Opening,
  edit rng: random.Rng,
) -> List<Size?> {
  layout = task.start.layout
  var room = Room {
    table_of: List.filled(duties.size, none),
    counts: List.filled(tables.order.size, 0),
    limits: tables.groups().map(group => match group {
      some(at) => layout.size_of(if opening is :choose { 0 } else { at })
      none => 0
    }),
    base_size: layout.base_size,
    larger_left: share.larger_count,
  }

  var optional_players = count_optional_players(share, duties)
  for person in stayers {
    :group(table) = task.homes[person] else panic("a stayer has a table")
    is_optional = duties[person] is :may_sit_out
    if not room.has_seat(table) or (is_optional and optional_players == 0) { continue }

    room.add(person, table)
    optional_players -= Int(is_optional)
  }

  // The bench goes to those whose turn it is, and among those, to whoever is already there.
  var rest = share.people.filter(person => room.table_of[person] is none)
  var open = copy tables.open()
  rng.shuffle(edit rest)
  rng.shuffle(edit open)
  rest.sort_by(person => (task.start.ranks[person], task.homes[person] is not :bench))
  for person in rest[share.sitting_out..] { room.add_cheapest(person, task.links[person], open) }
  room.table_of
}

// Seats each camp at tables of its own. A table's stayers are all from one camp, so no two camps
// want the same table. If the announced round kept them apart, no seating has fewer moves.
fn seat_by_camp(
  task: Task,
  duties: [Duty],
  shares: [Share],
  stayers: [Person],
  table_count: Size,
  edit steps_left: Int,
  edit rng: random.Rng,
) -> List<Size?> {
  claim steps_left <= old steps_left

  // First each camp keeps the best of the tables that it has.
  var camp_at: List<Size?> = List.filled(table_count, none)
  for camp, share in shares {
    own = share.among(stayers)
    tables = Tables.new(table_count, share.group_count).shuffled(edit rng)
    group_at = close_tables(task, duties, share, own, tables, edit steps_left).groups()
    for person in own {
      if task.homes[person] is :group(table) and group_at[table] is not none {
        camp_at[table] = camp
      }
    }
  }

  // Then one that needs more takes any that are free.
  var table_of: List<Size?> = List.filled(duties.size, none)
  for camp, share in shares {
    rank = camp_at.map(owner => if owner == camp { 0 } else if owner is none { 1 } else { 2 })
    tables = Tables.new(table_count, share.group_count).shuffled(edit rng).ranked(rank)
    for table in tables.open() { camp_at[table] = camp }
    seated = seat(task, duties, share, share.among(stayers), tables, :choose, edit rng)
    for person in share.people { table_of[person] = seated[person] }
  }

  table_of
}

// Opens the tables that people have been given. Those of one size keep their order.
fn plan_of(task: Task, table_of: [Size?], tables: Tables) -> Plan {
  claim result.seating.rearranges(task.start) and result.tables.rearranges(tables)

  var rank = List.filled(tables.order.size, 0)
  for table in table_of {
    if table is some(at) { rank[at] -= 1 }
  }

  largest_first = tables.ranked(rank)
  groups = largest_first.groups()
  seating = task.start.regrouped(table_of.map(table => groups[try table]))
  Plan { seating, tables: largest_first }
}
