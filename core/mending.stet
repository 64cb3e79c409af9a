// Proposes a seating that's close to the announced round. It's always fair, but it may have a
// forbidden pair together, so the caller has to see to those.

import random
import ./camps { Share }
import ./placing
import ./swaps
import ./tables { Tables }
import ./task { Plan, Task }

// Swaps can't change which tables are open or which have the larger groups, so this makes many
// attempts, with other choices of those, and returns the best.
pub fn propose(task: Task, tables: Tables, max_steps: Size, edit rng: random.Rng) -> Plan {
  proved require task.is_sound()
  claim result.seating.rearranges(task.start) and result.tables.rearranges(tables)

  first = match camps.share_out(task.start, task.avoids) {
    some(shares) => Opening.by_camp(shares)
    none => Opening.choose
  }

  var steps_left: Int = max_steps
  var best = attempt(task, tables, first, edit steps_left, edit rng)
  var best_score = task.score(best)

  // A small roster has few plans to find, so it needn't use all of its steps.
  patience = 4 * task.homes.size * task.homes.size
  var dead_ends = 0
  while best_score != (0, 0, 0) and steps_left > 0 and dead_ends < patience {
    decreases max(steps_left, 0)

    opening = if first is :by_camp(_) and rng.chance(0.5) {
      first
    } else if rng.chance(0.5) {
      Opening.choose
    } else {
      Opening.trade_two
    }

    plan = attempt(task, best.tables, opening, edit steps_left, edit rng)
    score = task.score(plan)
    dead_ends = if score < best_score { 0 } else { dead_ends + 1 }
    if score <= best_score {
      best = plan
      best_score = score
    }
  }

  best
}

// An attempt can choose the tables that suit those who stay, and let any of them take an extra
// person. But forbidden pairs can make that a poor choice for those who move, so it may instead
// take the best plan's tables and their sizes, with two of them traded. If there are camps, it can
// choose for each camp.
type Opening = choose | trade_two | by_camp(List<Share>)

fn attempt(
  task: Task,
  tables: Tables,
  opening: Opening,
  edit steps_left: Int,
  edit rng: random.Rng,
) -> Plan {
  proved require task.is_sound()
  claim result.seating.rearranges(task.start) and result.tables.rearranges(tables)
  claim steps_left < old steps_left

  plan = match opening {
    :choose => placing.at_best_tables(task, tables, edit steps_left, edit rng)
    :trade_two => placing.with_two_traded(task, tables, edit rng)
    :by_camp(shares) => placing.by_camp(task, shares, tables, edit steps_left, edit rng)
  }

  anchors = plan.tables.anchors(task.homes, task.move_cost)
  search_steps = 500 * task.homes.size
  seats = swaps.improve(plan.seating, task.links, anchors, min(search_steps, steps_left), edit rng)

  // The rest is a rough count, of a few passes over everything, and a sweep for those who move.
  group_at = plan.tables.groups()
  settled = task.homes.count(home => home is :group(table) and group_at[table] is not none)
  link_count: Size = task.links.sum(own => own.size)
  sweep_steps: Size = task.homes.size * (task.homes.size - settled)
  steps_left -= search_steps
    + 100 * (task.homes.size + tables.order.size)
    + 4 * link_count
    + sweep_steps

  // The swaps may join a forbidden pair to save many moves, which would lose the camps' best plan.
  improved = Plan { seating: seats, tables: plan.tables }
  if opening is :by_camp(_) and task.score(plan) < task.score(improved) { plan } else { improved }
}
