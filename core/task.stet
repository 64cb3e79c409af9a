// What an amendment's search is given, and what it returns.

import ./apart
import ./changes { Place }
import ./duty { Duty }
import ./seating { Person, Seating }
import ./swaps { Link }
import ./tables { Tables }

// `start` is any fair seating, and `homes` has each person's place in the announced round. `links`
// has the costs of repeats and of forbidden pairs, and `move_cost` is on the same scale.
pub data Task {
  start: Seating,
  duties: List<Duty>,
  homes: [Place],
  avoids: [List<Person>],
  links: [List<Link>],
  move_cost: Int,
}

pub spec fn Task.is_sound(self) -> Bool {
  size = @start.order.size
  @duties.size == size
    and @homes.size == size
    and @avoids.size == size
    and @links.size == size
    and apart.are_mutual(@avoids)
    and swaps.are_balanced(@links)
}

// Someone who has just arrived doesn't move, wherever she goes.
pub fn Task.would_move(self, person: Person, to: Place) -> Bool {
  @homes[person] is not :away and @homes[person] != to
}

pub data Plan { seating: Seating, tables: Tables }

// Counts the forbidden pairs who are together, then the moves, and then what the links cost.
pub fn Task.score(self, plan: Plan) -> (Int, Int, i128) {
  proved require @is_sound() and plan.seating.rearranges(@start)

  group_of = plan.seating.group_of_each()
  var clashes = 0, moves = 0
  for person, group in group_of {
    place = if group is some(at) { Place.group(plan.tables.order[at]) } else { Place.bench }
    moves += Int(@would_move(person, place))
    if group is not none {
      clashes += @avoids[person].count(other => group_of[other] == group)
    }
  }

  (clashes, moves, swaps.cost(plan.seating, @links, []))
}
