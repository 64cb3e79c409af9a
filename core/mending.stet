// Proposes a seating that's close to the announced round. It's always fair, but it may have a
// forbidden pair together, so the caller has to see to those.

import random
import ./apart
import ./changes { Place }
import ./closing { Stayers }
import ./exhaustive { Duty }
import ./seating { Person, Seating }
import ./swaps { Link }
import ./tables { Tables }

// `start` is any fair seating, and `homes` has each person's place in the announced round. `links`
// has the costs of repeats and of forbidden pairs, and `move_cost` is on the same scale.
pub data Task {
  start: Seating,
  homes: [Place],
  avoids: [List<Person>],
  links: [List<Link>],
  move_cost: Int,
}

pub spec fn Task.is_sound(self) -> Bool {
  size = @start.order.size
  @homes.size == size
    and @avoids.size == size
    and @links.size == size
    and apart.are_mutual(@avoids)
    and swaps.are_balanced(@links)
}

// Someone who has just arrived doesn't move, wherever she goes.
pub fn Task.would_move(self, person: Person, to: Place) -> Bool {
  @homes[person] is not :away and @homes[person] != to
}

pub data Plan { seating: Seating, tables: Tables }

// Swaps can't change which tables are open or which have the larger groups, so this makes many
// attempts, with other choices of those, and returns the best.
pub fn propose(task: Task, tables: Tables, max_steps: Size, edit rng: random.Rng) -> Plan {
  proved require task.is_sound()
  claim result.seating.rearranges(task.start) and result.tables.rearranges(tables)

  duties = exhaustive.duties(task.start)
  var steps_left: Int = max_steps
  var best = attempt(task, duties, tables, :choose, edit steps_left, edit rng)
  var best_score = task.score(best)

  // A small roster has few plans to find, so it needn't use all of its steps.
  patience = 4 * duties.size * duties.size
  var dead_ends = 0
  while best_score != (0, 0, 0) and steps_left > 0 and dead_ends < patience {
    decreases max(steps_left, 0)

    opening = if rng.chance(0.5) { Opening.choose } else { Opening.trade_two }
    plan = attempt(task, duties, best.tables, opening, edit steps_left, edit rng)
    score = task.score(plan)
    dead_ends = if score < best_score { 0 } else { dead_ends + 1 }
    if score <= best_score {
      best = plan
      best_score = score
    }
  }

  best
}

// Counts the forbidden pairs who are together, then the moves, and then what the links cost.
fn Task.score(self, plan: Plan) -> (Int, Int, i128) {
  proved require @is_sound() and plan.seating.rearranges(@start)

  group_of = plan.seating.group_of_each()
  var clashes = 0, moves = 0
  for person, group in group_of {
    place = if group is some(at) { Place.group(plan.tables.order[at]) } else { Place.bench }
    moves += Int(@would_move(person, place))
    if group is not none {
      clashes += @avoids[person].count(other => group_of[other] == group)
    }
  }

  (clashes, moves, swaps.cost(plan.seating, @links, []))
}

// An attempt can choose the tables that suit those who stay, and let any of them take an extra
// person. But forbidden pairs can make that a poor choice for those who move, so it may instead
// take the best plan's tables and their sizes, with two of them traded.
type Opening = choose | trade_two

fn attempt(
  task: Task,
  duties: [Duty],
  tables: Tables,
  opening: Opening,
  edit steps_left: Int,
  edit rng: random.Rng,
) -> Plan {
  proved require task.is_sound() and duties.size == task.homes.size
  claim result.seating.rearranges(task.start) and result.tables.rearranges(tables)
  claim steps_left < old steps_left

  stayers = who_can_stay(task, duties, edit rng)
  chosen = match opening {
    :choose => close_tables(task, duties, stayers, tables.shuffled(edit rng), edit steps_left)
    :trade_two => tables.with_trade(edit rng)
  }

  plan = seat(task, duties, stayers, chosen, opening, edit rng)
  anchors = plan.tables.anchors(task.homes, task.move_cost)
  search_steps = 500 * duties.size
  seats = swaps.improve(plan.seating, task.links, anchors, min(search_steps, steps_left), edit rng)

  // The rest is a rough count, of a few passes over everything, and a sweep for those who move.
  group_at = plan.tables.groups()
  settled = task.homes.count(home => home is :group(table) and group_at[table] is not none)
  link_count: Size = task.links.sum(own => own.size)
  sweep_steps: Size = duties.size * (duties.size - settled)
  steps_left -= search_steps
    + 100 * (duties.size + tables.order.size)
    + 4 * link_count
    + sweep_steps
  Plan { seating: seats, tables: plan.tables }
}

// How many of those who may sit out are left to play once the bench is full.
fn count_optional_players(task: Task, duties: [Duty]) -> Int {
  duties.count(duty => duty is not :must_play) - task.start.layout.sitting_out
}

fn close_tables(
  task: Task,
  duties: [Duty],
  stayers: [Person],
  tables: Tables,
  edit steps_left: Int,
) -> Tables {
  claim result.rearranges(tables) and steps_left <= old steps_left

  var at_table = List.filled(tables.order.size, Stayers { count: 0, optional: 0 })
  for person in stayers {
    :group(table) = task.homes[person] else panic("a stayer has a table")
    if at_table[table].count == task.start.layout.size_of(0) { continue }
    at_table[table].count += 1
    at_table[table].optional += Int(duties[person] is :may_sit_out)
  }

  closing.choose(tables, at_table, count_optional_players(task, duties), edit steps_left)
}

// Returns those who could keep their tables if there were room, with no forbidden pair among them.
// Those who must play come first, since the others may be needed for the bench.
fn who_can_stay(task: Task, duties: [Duty], edit rng: random.Rng) -> List<Person> {
  var people = task.start.order.filter(
    person => task.homes[person] is :group(_) and duties[person] is not :must_sit_out
  )
  rng.shuffle(edit people)

  // Someone who clashes with several at her table gives way to them all.
  rivals = List.filled_by(
    duties.size,
    person => task.avoids[person].filter(
      other => task.homes[other] == task.homes[person] and duties[other] is not :must_sit_out
    ),
  )
  var can_stay = List.filled(duties.size, false)
  for person in people.sorted_by(each => (rivals[each].size, duties[each] is :may_sit_out)) {
    can_stay[person] = not rivals[person].any(other => can_stay[other])
  }

  people.filter(person => can_stay[person]).sorted_by(person => duties[person] is :may_sit_out)
}

// The open tables as they fill up. `limits` has the most that each can take, and `larger_left` is
// how many more of them can go over the base size.
type Room {
  table_of: List<Size?>,
  counts: List<Size>,
  limits: List<Size>,
  base_size: Size,
  larger_left: Size,
}

fn Room.has_seat(self, table: Size) -> Bool {
  @counts[table] < @limits[table] and (@counts[table] < @base_size or @larger_left > 0)
}

fn Room.add(edit self, person: Person, table: Size) {
  @table_of[person] = table
  @counts[table] += 1
  if @counts[table] > @base_size { @larger_left -= 1 }
}

// Gives a person a seat at the table where her links cost least, or the first of those.
fn Room.add_cheapest(edit self, person: Person, own: [Link], open: [Size]) {
  // Many forbidden pairs at one table can cost more than an Int holds.
  var cost_at = List.filled(@counts.size, i128(0))
  for link in own {
    if @table_of[link.other] is some(table) { cost_at[table] += link.cost }
  }

  cheapest = open.filter(table => @has_seat(table)).min_by(table => cost_at[table])
  @add(person, cheapest else panic("the layout has a seat for everyone who plays"))
}

// Leaves as many people in their places as these open tables allow, and then fits in the rest.
fn seat(
  task: Task,
  duties: [Duty],
  stayers: [Person],
  tables: Tables,
  opening: Opening,
  edit rng: random.Rng,
) -> Plan {
  claim result.seating.rearranges(task.start) and result.tables.rearranges(tables)

  layout = task.start.layout
  var room = Room {
    table_of: List.filled(duties.size, none),
    counts: List.filled(tables.order.size, 0),
    limits: tables.groups().map(group => match group {
      some(at) => layout.size_of(if opening is :choose { 0 } else { at })
      none => 0
    }),
    base_size: layout.base_size,
    larger_left: layout.larger_count,
  }

  var optional_players = count_optional_players(task, duties)
  for person in stayers {
    :group(table) = task.homes[person] else panic("a stayer has a table")
    is_optional = duties[person] is :may_sit_out
    if not room.has_seat(table) or (is_optional and optional_players == 0) { continue }

    room.add(person, table)
    optional_players -= Int(is_optional)
  }

  // The bench goes to those whose turn it is, and among those, to whoever is already there.
  var rest = task.start.order.filter(person => room.table_of[person] is none)
  var open = copy tables.open()
  rng.shuffle(edit rest)
  rng.shuffle(edit open)
  rest.sort_by(person => (task.start.turns[person], task.homes[person] is not :bench))
  for person in rest[layout.sitting_out..] { room.add_cheapest(person, task.links[person], open) }

  largest_first = tables.ranked(room.counts.map(count => -count))
  groups = largest_first.groups()
  seating = task.start.regrouped(room.table_of.map(table => groups[try table]))
  Plan { seating, tables: largest_first }
}
