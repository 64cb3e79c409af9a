// A slow, plain way to find the fewest moves for camps who mustn't mix, which shares no code with
// the package.

import ./model { Request }

// How many groups of each size one camp has. Of those in it who may either sit out or play,
// `shared_seats` sit out and `level_players` play.
pub data Share { smaller: Int, larger: Int, shared_seats: Int, level_players: Int }

// The announced groups and bench, with the turns of just one camp's people who are still here.
data Camp { groups: List<List<Int>>, benched: List<Int> }

// The round that an amendment has to make. Those who have had `cutoff` turns may sit out or play.
pub data Goal { base_size: Int, smaller: Int, larger: Int, cutoff: Int, turns: Map<Text, Int> }

pub fn goal_of(request: Request) -> Goal {
  drawn = request.drawn()
  base_size = drawn.groups.map(group => group.size).min() else panic("a round has a group")
  smaller = drawn.groups.count(group => group.size == base_size)
  turns = Map.of(request.roster, name => (copy name, request.turns(name)))
  cutoff = turns.values().sorted()[..drawn.sitting_out.size].last() else -1
  Goal { base_size, smaller, larger: drawn.groups.size - smaller, cutoff, turns }
}

// Returns every fair way to share out the groups, each with a share for each camp.
pub fn Goal.ways(self, camps: [List<Text>]) -> List<List<Share>> {
  var ways: List<List<Share>> = [[]]
  for camp in camps {
    must_play = camp.count(name => @turns[name] > @cutoff)
    level = camp.count(name => @turns[name] == @cutoff)
    var longer = List<List<Share>>()
    for smaller in 0..=@smaller {
      for larger in 0..=@larger {
        level_players = (smaller + larger) * @base_size + larger - must_play
        if not (0 <= level_players <= level) { continue }
        share = Share { smaller, larger, shared_seats: level - level_players, level_players }
        longer.extend(ways.map(way => way + [share]))
      }
    }

    ways = longer
  }

  ways.filter(
    way => way.sum(share => share.smaller) == @smaller and way.sum(share => share.larger) == @larger
  )
}

// The fewest moves from an announced round that kept the camps apart, by trying every way to share
// out the groups.
pub fn fewest_moves(request: Request, camps: [List<Text>]) -> Int? {
  goal = goal_of(request)
  own = camps.map(names => Camp {
    groups: request.announced.groups.map(group => goal.turns_among(names, group)),
    benched: goal.turns_among(names, request.announced.sitting_out),
  })

  goal.ways(camps)
    .map(way => {
      var moves = 0
      for at, share in way { moves += goal.moves(own[at], share) }
      moves
    })
    .min()
}

fn Goal.turns_among(self, camp: [Text], names: [Text]) -> List<Int> {
  names.filter(name => camp.has(name)).map(name => @turns[name])
}

// Tries giving each of a camp's tables a smaller group, a larger one, or none of the camp's.
fn Goal.moves(self, camp: Camp, share: Share) -> Int {
  // This has the most who stay, by the groups of each size so far and the level players in them.
  var most = Map<(Int, Int, Int), Int>.of_pairs([((0, 0, 0), 0)])
  for group in camp.groups.filter(each => not each.is_empty()) {
    var next = copy most
    for (smaller, larger, level), staying in most {
      for extra in 0..=1 {
        if smaller + 1 - extra > share.smaller or larger + extra > share.larger { continue }
        players = min(@base_size + extra, group.count(turns => turns > @cutoff))
        others = min(@base_size + extra - players, group.count(turns => turns == @cutoff))
        spared = min(others, share.level_players - level)
        edit best = next.get_or_insert((smaller + 1 - extra, larger + extra, level + spared), 0)
        best = max(best, staying + players + spared)
      }
    }

    most = next
  }

  on_bench = camp.benched.count(turns => turns < @cutoff)
    + min(camp.benched.count(turns => turns == @cutoff), share.shared_seats)
  at_tables = most.values().max() else panic("there's always the way in which nobody stays")
  camp.groups.sum(group => group.size) + camp.benched.size - on_bench - at_tables
}
