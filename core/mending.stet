// Proposes a seating that's close to the announced round. It's always fair, but it may have a
// forbidden pair together, so the caller has to see to those.

import random
import ./camps { Share }
import ./placing
import ./swaps
import ./tables { Tables }
import ./task { Plan, Task }

// What one attempt is charged against `max_steps`: an allowance for its swaps, and a rough count of
// its passes over everything. A change to any of these changes the answer that a seed gives.
const swap_steps_per_person = 500
const steps_per_person_or_table = 100
const steps_per_link = 4

// The tables that suit those who stay are usually best. But forbidden pairs can make them a poor
// choice for those who move, so an attempt may instead trade two of the best plan's tables.
type Opening = by_camp(List<Share>) | best_tables | trade_two

// Swaps can't change which tables are open or which have the larger groups, so this makes many
// attempts, with other choices of those, and returns the best.
pub fn propose(task: Task, tables: Tables, max_steps: Size, edit rng: random.Rng) -> Plan {
  proved require task.is_sound()
  claim result.seating.rearranges(task.start) and result.tables.rearranges(tables)

  openings = openings_for(task)
  var steps_left: Int = max_steps
  var best = attempt(task, tables, openings[0], edit steps_left, edit rng)
  var best_score = task.score(best)

  // A small roster has few plans to find, so it needn't use all of its steps.
  patience = 4 * task.homes.size * task.homes.size
  var dead_ends = 0
  while best_score != (0, 0, 0) and steps_left > 0 and dead_ends < patience {
    decreases max(steps_left, 0)

    opening = pick(openings, edit rng)
    plan = attempt(task, best.tables, opening, edit steps_left, edit rng)
    score = task.score(plan)
    dead_ends = if score < best_score { 0 } else { dead_ends + 1 }
    if score <= best_score {
      best = plan
      best_score = score
    }
  }

  best
}

// Lists the openings that apply, with the most promising first.
fn openings_for(task: Task) -> List<Opening> {
  match camps.share_out(task.start, task.avoids) {
    some(shares) => [:by_camp(shares), :best_tables, :trade_two]
    none => [:best_tables, :trade_two]
  }
}

// Gives each opening in turn an even chance, and settles for the last.
fn pick(openings: [Opening], edit rng: random.Rng) -> read Opening {
  var at = 0
  while at < openings.size - 1 and not rng.chance(0.5) { at += 1 }
  openings[at]
}

fn attempt(
  task: Task,
  tables: Tables,
  opening: Opening,
  edit steps_left: Int,
  edit rng: random.Rng,
) -> Plan {
  proved require task.is_sound()
  claim result.seating.rearranges(task.start) and result.tables.rearranges(tables)
  claim steps_left < old steps_left

  match opening {
    :best_tables => {
      placed = placing.at_best_tables(task, tables, edit steps_left, edit rng)
      improve(task, placed, edit steps_left, edit rng)
    }
    :trade_two => {
      placed = placing.with_two_traded(task, tables, edit rng)
      improve(task, placed, edit steps_left, edit rng)
    }
    :by_camp(shares) => {
      placed = placing.by_camp(task, shares, tables, edit steps_left, edit rng)
      improved = improve(task, placed, edit steps_left, edit rng)

      // The swaps may join a forbidden pair to save many moves, and so lose the camps' best plan.
      if task.score(placed) < task.score(improved) { placed } else { improved }
    }
  }
}

// Swaps people among a plan's tables, and charges for the whole attempt.
fn improve(task: Task, plan: Plan, edit steps_left: Int, edit rng: random.Rng) -> Plan {
  proved require task.is_sound() and plan.seating.rearranges(task.start)
  claim result.seating.rearranges(task.start) and result.tables.rearranges(plan.tables)
  claim steps_left < old steps_left

  people = task.homes.size
  anchors = plan.tables.anchors(task.homes, task.move_cost)
  swap_steps = swap_steps_per_person * people
  seats = swaps.improve(plan.seating, task.links, anchors, min(swap_steps, steps_left), edit rng)

  // Each person who has no table to stay at takes a sweep over everyone.
  group_at = plan.tables.groups()
  settled = task.homes.count(home => home is :group(table) and group_at[table] is not none)
  link_count: Size = task.links.sum(own => own.size)
  sweep_steps: Size = people * (people - settled)
  steps_left -= swap_steps
    + steps_per_person_or_table * (people + plan.tables.order.size)
    + steps_per_link * link_count
    + sweep_steps

  Plan { seating: seats, tables: plan.tables }
}
