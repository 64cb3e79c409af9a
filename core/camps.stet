// Camps are the smallest sets of people who are each kept from everyone outside their own set. Each
// group then belongs to one camp. A swap can't hand a group from one camp to another, so this works
// out by arithmetic how many each camp has.

import random
import ./duty
import ./layout { Layout }
import ./seating { Person, Seating }

// One camp's part of a layout. `larger_count` of its groups have one more than the base size, and
// that may be all of them.
pub data Share { people: List<Person>, sitting_out: Size, group_count: Size, larger_count: Size }

// Everyone, as if in one camp.
pub fn Share.whole(start: Seating) -> Share {
  Layout { sitting_out, group_count, larger_count, .. } = start.layout
  Share { people: start.order, sitting_out, group_count, larger_count }
}

pub fn Share.among(self, people: [Person]) -> List<Person> {
  own = Set.of(@people)
  people.filter(person => own.has(person))
}

// Returns each camp's share, or none if everyone is in one camp or no fair round keeps the camps
// apart. `start` is any fair seating.
pub fn share_out(start: Seating, avoids: [List<Person>]) -> List<Share>? {
  camps = split(avoids)
  if camps.size == 1 { return none }

  duties = duty.duties(start)
  var shares = List<Share>()
  for people in camps {
    share = try share_of(people, start.layout)
    must_sit_out = people.count(person => duties[person] is :must_sit_out)
    can_sit_out = people.count(person => duties[person] is not :must_play)
    if not (must_sit_out <= share.sitting_out <= can_sit_out) { return none }
    shares.push(share)
  }

  if shares.sum(share => share.group_count) == start.layout.group_count { shares } else { none }
}

// Puts two people in one camp if they may share a group, or are linked by others who may.
fn split(avoids: [List<Person>]) -> List<List<Person>> {
  var camps = List<List<Person>>(), waiting = List<Person>()
  var unreached = List.filled_by(avoids.size, person => Person(person))
  var avoided_by: List<Person?> = List.filled(avoids.size, none)
  for _ in avoids {
    if waiting.is_empty() { camps.push([]) }
    person = waiting.pop() else unreached.pop() else panic("each person is visited once")
    camps[camps.size - 1].push(person)
    for other in avoids[person] { avoided_by[other] = person }
    waiting.extend(unreached.filter(other => avoided_by[other] != person))
    unreached.retain(other => avoided_by[other] == person)
  }

  camps
}

// Returns the only share that these people could have, if there's one. There's never a choice, as
// `plan` claims: either a layout's extra people are too few to make another group, or its empty
// seats are too few to do without one.
fn share_of(people: [Person], layout: Layout) -> Share? {
  group_count = if layout.larger_count < layout.base_size {
    people.size / layout.base_size
  } else {
    people.size.ceil_div(layout.base_size + 1)
  }

  extra = try Size.of(people.size - group_count * layout.base_size)
  (sitting_out, larger_count) = if layout.sitting_out > 0 { (extra, 0) } else { (0, extra) }
  if larger_count > group_count { return none }
  Share { people, sitting_out, group_count, larger_count }
}

// Seats each camp at random in groups of its own. It takes no notice of pairs within a camp.
pub fn seat(start: Seating, shares: [Share], edit rng: random.Rng) -> Seating {
  claim result.rearranges(start)

  var groups = List<List<Person>>()
  for share in shares {
    var people = copy share.people
    rng.shuffle(edit people)
    people.sort_by(person => start.ranks[person])
    rng.shuffle(edit people[share.sitting_out..])

    var dealt = List.filled(share.group_count, List<Person>())
    for at, person in people[share.sitting_out..] { dealt[at % share.group_count].push(person) }
    groups.append(dealt)
  }

  var group_of: List<Size?> = List.filled(start.order.size, none)
  for group, members in groups.sorted_by(each => -each.size) {
    for person in members { group_of[person] = group }
  }

  start.regrouped(group_of)
}
