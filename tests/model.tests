// A slow, plain reading of the rules for draws, offers and amendments, which shares no code with
// the package.

import freshgroups {
  Amendment, Change, DrawWithOffers, History, Leftovers, Pair, Place, Repeat, Round,
}
import random
import ./helpers { only_groups, people }

// A draw takes no notice of `announced`.
pub data Request {
  roster: List<Text>,
  size: Int,
  leftovers: Leftovers = :sit_out,
  pairs: List<Pair> = [],
  earlier: List<Round>,
  announced: Round = only_groups([]),
}

pub fn Request.amend(self, seed: Int, max_steps: Size = 20_000_000) -> Amendment {
  history = History { rounds: @earlier + [@announced] }
  freshgroups.amend(@roster, @size, @pairs, history, seed, @leftovers, max_steps)
}

pub fn Request.draw(self, offers: [Text], seed: Int, max_steps: Size) -> DrawWithOffers {
  history = History { rounds: @earlier }
  freshgroups.draw_with_offers(@roster, @size, @pairs, history, seed, offers, @leftovers, max_steps)
}

// A round of the shape that an amendment has to have.
pub fn Request.drawn(self) -> Round {
  freshgroups.draw(@roster, @size, [], History.new(), 0, @leftovers).round
}

// A round of some of these people, as if written by hand. Its groups may be uneven, or even empty.
pub fn random_round(names: [Text], size: Int, edit rng: random.Rng) -> Round {
  var waiting = rng.sample(names, names.size - rng.below(min(names.size / 2, 6)))
  sitting_out = waiting.split_off(waiting.size - rng.below(min(size + 2, waiting.size)))
  is_uneven = rng.chance(0.3)
  var groups = List<List<Text>>()
  while not waiting.is_empty() {
    count = if is_uneven { rng.between(0, size + 2) } else { size }
    groups.push(waiting.split_off(max(waiting.size - count, 0)))
  }

  Round { groups, sitting_out }
}

// A request for `count` people, of whom each pair is forbidden with this chance.
pub fn random_request(
  count: Size,
  largest_size: Int,
  chance: F64,
  edit rng: random.Rng,
) -> Request {
  enrolled = people(count + rng.between(1, 4))
  size = rng.between(2, min(largest_size, count))
  old_size = if rng.chance(0.7) { size } else { rng.between(1, largest_size) }
  announced = random_round(enrolled, old_size, edit rng)
  var earlier = List.filled_by(rng.below(4), _ => random_round(enrolled, size, edit rng))

  // Turns matter most when whole groups have had theirs.
  if rng.chance(0.6) {
    share = rng.float()
    spared = announced.groups.filter(_ => rng.chance(share)).flat_map(group => copy group)
    earlier.push(Round { groups: [], sitting_out: spared + rng.sample(enrolled, rng.below(count)) })
  }

  var pairs = List<Pair>()
  for at, first in enrolled {
    for second in enrolled[..at] {
      if rng.chance(chance) { pairs.push((copy first, copy second)) }
    }
  }

  leftovers = Leftovers.all[rng.below(3)]
  Request { roster: rng.sample(enrolled, count), size, leftovers, pairs, earlier, announced }
}

pub fn place_in(round: Round, name: Text) -> Place {
  if round.groups.find_where(group => group.has(name)) is some(at) { return :group(at) }
  if round.sitting_out.has(name) { :bench } else { :away }
}

fn joins(round: Round, first: Text, second: Text) -> Bool {
  round.groups.any(group => group.has(first) and group.has(second))
}

pub fn splits_all(round: Round, pairs: [Pair]) -> Bool {
  not pairs.any(pair => joins(round, pair.0, pair.1))
}

fn everyone(round: Round) -> List<Text> {
  round.groups.flat_map(group => copy group) + round.sitting_out
}

pub fn Request.turns(self, name: Text) -> Int {
  @earlier.count(round => round.sitting_out.has(name))
}

pub fn Request.is_fair_and_apart(self, round: Round) -> Bool {
  most = round.sitting_out.map(name => @turns(name)).max() else 0
  round.groups.all(group => group.all(name => @turns(name) >= most)) and splits_all(round, @pairs)
}

pub fn Request.keeps_rules(self, round: Round) -> Bool {
  everyone(round).sorted() == @roster.sorted()
    and round.groups.map(group => group.size).sorted()
      == @drawn().groups.map(group => group.size).sorted()
    and @is_fair_and_apart(round)
}

// The cost of a round, worked out from the words of README.md.
pub fn Request.staleness(self, round: Round) -> Int {
  var total = 0
  for group in round.groups {
    for at, first in group {
      for second in group[..at] {
        for index, past in @earlier {
          if joins(past, first, second) { total += 1_000 + 4_000 / (@earlier.size - index) }
        }
      }
    }
  }

  total
}

// Tries every way to pair these people off, and returns the lowest cost.
pub fn Request.freshest_pairing(self, names: [Text]) -> Int {
  max_depth 10

  first = names.first() else return 0
  costs = names[1..].map(partner => {
    rest = names[1..].filter(name => name != partner)
    @staleness(only_groups([[first, partner]])) + @freshest_pairing(rest)
  })

  costs.min() else panic("the number of people is even")
}

// The list to read out.
pub fn Request.changes(self, round: Round, closed: [Size]) -> List<Change> {
  still_open = List.filled_by(@announced.groups.size, at => at).filter(at => not closed.has(at))
  (@roster + everyone(@announced).filter(name => not @roster.has(name)))
    .map(name => Change { name, from: place_in(@announced, name), to: place_in(round, name) })
    .filter(change => match (change.from, change.to) {
      (:group(before), :group(after)) => still_open.get(after) != before
      (:bench, :bench) => false
      else => true
    })
}

pub fn count_moves(changes: [Change]) -> Int {
  changes.count(change => change.from is not :away and change.to is not :away)
}

// The moves and then the staleness, so that the lower score is the better amendment.
pub fn Request.amend_score(self, round: Round, closed: [Size]) -> (Int, Int) {
  (count_moves(@changes(round, closed)), @staleness(round))
}

pub fn Request.repeats(self, round: Round) -> List<Repeat> {
  var found = List<Repeat>()
  for at, first in @roster {
    for second in @roster[at + 1..] {
      if not joins(round, first, second) { continue }
      last = @earlier.find_last_where(past => joins(past, first, second)) else continue
      times_met = @earlier.count(past => joins(past, first, second))
      found.push(Repeat { first, second, times_met, rounds_ago: @earlier.size - last })
    }
  }

  found
}

fn traded(names: [Text], first: Text, second: Text) -> List<Text> {
  names.map(name => if name == first {
    copy second
  } else if name == second {
    copy first
  } else {
    copy name
  })
}

fn with_trade(round: Round, first: Text, second: Text) -> Round {
  Round {
    groups: round.groups.map(group => traded(group, first, second)),
    sitting_out: traded(round.sitting_out, first, second),
  }
}

// Says whether a swap that the rules allow would give a round with a lower score.
pub fn Request.has_better_swap(self, round: Round, score_of: fn(Round) -> (Int, Int)) -> Bool {
  score = score_of(round)
  for at, first in @roster {
    for second in @roster[..at] {
      swapped = with_trade(round, first, second)
      if @is_fair_and_apart(swapped) and score_of(swapped) < score { return true }
    }
  }

  false
}

// Returns every way to choose `count` of the numbers below `end`, each in order.
fn choices(end: Int, count: Int) -> List<List<Size>> {
  max_depth 300

  if count == 0 { return [[]] }
  if count > end { return [] }
  choices(end - 1, count) + choices(end - 1, count - 1).map(chosen => chosen + [Size(end - 1)])
}

// The fewest moves when no pairs are forbidden, by trying every set of groups to close.
pub fn Request.fewest_moves(self) -> Int {
  drawn = @drawn()
  sizes = drawn.groups.map(group => group.size).sorted().reversed()
  turns = Map.of(@roster, name => (copy name, @turns(name)))
  bench = turns.values().sorted()[..drawn.sitting_out.size]
  cutoff = bench.last() else -1

  // Those who have had `cutoff` turns share the bench seats that others have no prior claim to.
  shared_seats = bench.count(each => each == cutoff)
  level_players = turns.count((_, each) => each == cutoff) - shared_seats
  groups = @announced.groups.map(group => group.filter_map(name => turns.get(name)))
  benched = @announced.sitting_out.filter_map(name => turns.get(name))
  on_bench =
    benched.count(each => each < cutoff) + min(benched.count(each => each == cutoff), shared_seats)

  var most = 0
  for closed in choices(groups.size, max(groups.size - sizes.size, 0)) {
    open = List.filled_by(groups.size, at => at).filter(at => not closed.has(at))
    var players = 0, anyone = 0
    for rank, at in open.sorted_by(each => -groups[each].size) {
      players += min(sizes[rank], groups[at].count(each => each > cutoff))
      anyone += min(sizes[rank], groups[at].count(each => each >= cutoff))
    }

    most = max(most, min(anyone, players + level_players))
  }

  groups.sum(group => group.size) + benched.size - on_bench - most
}

// The best score of any round that keeps the rules, by trying every one.
pub fn Request.best_score(self) -> (Int, Int)? {
  drawn = @drawn()
  group_count = drawn.groups.size
  sizes = drawn.groups.map(group => group.size).sorted()
  announced_count = @announced.groups.size
  var best: (Int, Int)? = none
  for closed in choices(announced_count, max(announced_count - group_count, 0)) {
    var round = Round { groups: List.filled(group_count, List<Text>()), sitting_out: [] }
    still_open = List.filled_by(announced_count, at => Size(at)).filter(at => not closed.has(at))
    @try_all(
      edit round,
      0,
      Search { sizes, bench: drawn.sitting_out.size, closed, still_open },
      edit best,
    )
  }

  best
}

type Search { sizes: List<Int>, bench: Size, closed: List<Size>, still_open: List<Size> }

// Tries each place for the next person. `moves` is for those who have been placed.
fn Request.try_all(self, edit round: Round, moves: Int, search: Search, edit best: (Int, Int)?) {
  max_depth 20

  if best is some((fewest, _)) and moves > fewest { return }
  name = @roster.get(round.sitting_out.size + round.groups.sum(group => group.size)) else {
    if round.groups.map(group => group.size).sorted() == search.sizes
        and @is_fair_and_apart(round) {
      score = @amend_score(round, search.closed)
      if score < (best else (score.0 + 1, 0)) { best = score }
    }

    return
  }

  home = place_in(@announced, name)
  if round.sitting_out.size < search.bench {
    round.sitting_out.push(name)
    @try_all(edit round, moves + Int(home is :group(_)), search, edit best)
    _ = round.sitting_out.pop()
  }

  for at in 0..round.groups.size {
    if round.groups[at].size == search.sizes.last() { continue }
    stays = home is :away or (home is :group(before) and search.still_open.get(at) == before)
    round.groups[at].push(name)
    @try_all(edit round, moves + Int(not stays), search, edit best)
    _ = round.groups[at].pop()
  }
}

pub fn count_taken(round: Round, offers: [Text]) -> Int {
  round.sitting_out.count(name => offers.has(name))
}

// The offers taken and then the staleness, so that the lower score is the better draw.
pub fn Request.draw_score(self, round: Round, offers: [Text] = []) -> (Int, Int) {
  (-count_taken(round, offers), @staleness(round))
}

// The most offers that any round that keeps the rules takes, by trying every bench.
pub fn Request.most_taken(self, offers: [Text]) -> Int? {
  drawn = @drawn()
  sizes = drawn.groups.map(group => group.size)
  choices(@roster.size, drawn.sitting_out.size)
    .filter_map(chosen => {
      bench = chosen.map(at => copy @roster[at])
      players = @roster.filter(name => not bench.has(name))
      is_fair = bench.all(benched => players.all(name => @turns(benched) <= @turns(name)))
      if is_fair and @can_split(players, sizes) {
        some(bench.count(name => offers.has(name)))
      } else {
        none
      }
    })
    .max()
}

// Says whether these people can make groups of these sizes, with the pairs apart.
fn Request.can_split(self, names: [Text], sizes: [Int]) -> Bool {
  max_depth 20

  size = sizes.first() else return true
  choices(names.size, size).any(chosen => {
    group = chosen.map(at => copy names[at])
    not @pairs.any(pair => group.has(pair.0) and group.has(pair.1))
      and @can_split(names.filter(name => not group.has(name)), sizes[1..])
  })
}
