// Amends a small round by trying every seating.

import graph
import random
import ./exhaustive
import ./seating { Seating }
import ./swaps
import ./tables { Tables }
import ./task { Plan, Task }

// Ten people have 6,300 seatings at most, and eleven have up to 17,325.
pub const most_people = 10

// Returns the freshest of the plans that have the fewest moves, or none if no seating keeps the
// pairs apart. Ties are settled by chance.
pub fn best_plan(task: Task, tables: Tables, edit rng: random.Rng) -> Plan? {
  proved require task.is_sound()
  claim if result is some(plan) {
    plan.seating.rearranges(task.start) and plan.tables.rearranges(tables)
  }

  // Tables that nobody is left at are all alike, so a few of them will do.
  homes = task.homes.filter_map(home => if home is :group(table) { table } else { none })
  order = tables.shuffled(edit rng).order
  candidates = order.filter(table => homes.has(table))
    + order.filter(table => not homes.has(table)).first_items(tables.open_count)

  var seatings = exhaustive.every_seating(task.start, task.avoids)
  rng.shuffle(edit seatings)
  var scores = List<(Int, i128)>()
  for seats in seatings {
    scores.push((match_tables(task, seats, candidates).moves, swaps.cost(seats, task.links, [])))
  }

  best = seatings[try scores.find_min_by(score => score)]

  var rank: List<Int> = List.filled(tables.order.size, tables.open_count)
  for group, table in match_tables(task, best, candidates).table_of { rank[table] = group }
  Plan { seating: best, tables: tables.ranked(rank) }
}

type Match { table_of: List<Size>, moves: Int }

// Gives each group of a seating its own table, so that the fewest people move.
fn match_tables(task: Task, seats: Seating, candidates: [Size]) -> Match {
  group_count = seats.layout.group_count
  var moves_at = List<u32>()
  for group in 0..group_count {
    for table in candidates {
      moves_at.push(
        u32(seats.members(group).count(person => task.would_move(person, :group(table))))
      )
    }
  }

  var table_of = List<Size>()
  var moves =
    seats.order[..seats.layout.sitting_out].count(person => task.would_move(person, :bench))
  for group, matched in graph.min_cost_assignment(group_count, candidates.size, moves_at) {
    at = matched else panic("there are as many tables as groups, or more")
    table_of.push(candidates[at])
    moves += moves_at[group * candidates.size + at]
  }

  Match { table_of, moves }
}
