// Decides how many groups a round has, how large they are, and how many people sit out.

// A group of one would meet nobody.
pub type GroupSize = Int where it >= 2

// What happens to the people who are left over when the group size doesn't divide the roster.
// - sit_out: They sit out, and every group has exactly the size that was asked for.
// - join_groups: Each group takes up to one of them, and any others sit out.
// - smaller_groups: There's one more group, and people are spread evenly over all of them. Someone
//   only sits out if they'd otherwise be alone.
pub type Leftovers = sit_out | join_groups | smaller_groups

// The first `larger_count` groups have one more person than `base_size`.
pub data Layout { sitting_out: Size, group_count: Size, base_size: Size, larger_count: Size }
  where larger_count < group_count and base_size >= 2

// Returns none if there are too few people for even one group.
pub fn plan(people: Size, size: GroupSize, leftovers: Leftovers) -> Layout? {
  claim (result is none) == (people < if leftovers is :smaller_groups { 2 } else { size })
  claim if result is some(layout) {
    layout.people() == people
      and allows_size(leftovers, size, layout.base_size)
      and (layout.larger_count == 0 or allows_size(leftovers, size, layout.base_size + 1))
      and layout.sitting_out == fewest_sitting_out(people, size, leftovers)
      and layout.group_count == groups_needed(people, size, leftovers)
  }

  // These leave only one way to share out a round among camps.
  claim if result is some(layout) and layout.sitting_out > 0 {
    layout.larger_count == 0 and layout.sitting_out < layout.base_size
  }

  claim if result is some(layout) {
    layout.larger_count < layout.base_size
      or layout.group_count - layout.larger_count <= layout.base_size
  }

  if leftovers is :smaller_groups and size > 2 {
    if people < 2 { return none }
    group_count = people.ceil_div(size)
    return Layout {
      sitting_out: 0,
      group_count,
      base_size: people / group_count,
      larger_count: people % group_count,
    }
  }

  group_count = people / size
  if group_count == 0 { return none }
  extra = people % size
  joining = if leftovers is :join_groups { min(extra, group_count) } else { 0 }
  Layout {
    sitting_out: extra - joining,
    group_count,
    base_size: size + joining / group_count,
    larger_count: joining % group_count,
  }
}

pub fn Layout.size_of(self, group: Size) -> Size {
  if group < @larger_count { @base_size + 1 } else { @base_size }
}

// Seats are numbered from the bench, where people sit out, and then through each group in turn.
pub fn Layout.first_seat(self, group: Size) -> Size {
  claim result == @seats_before(group)

  @sitting_out + group * @base_size + min(group, @larger_count)
}

// Returns where a group's seats begin and end, or the bench's if that's none.
pub fn Layout.seats_of(self, place: Size?) -> (Size, Size) {
  group = place else return (0, @sitting_out)
  (@first_seat(group), @first_seat(group + 1))
}

pub spec fn Layout.seats_before(self, group: Int) -> Int {
  @sitting_out + group * @base_size + min(group, @larger_count)
}

// The group that a seat belongs to, or none for the bench.
pub spec fn Layout.group_at(self, seat: Int) -> Size? {
  opaque

  claim (result is not none) == (@sitting_out <= seat < @people())
  claim if result is some(group) { group < @group_count }
  claim every group in 0..@group_count {
    (result == group) == (@seats_before(group) <= seat < @seats_before(group + 1))
  }

  if not (@sitting_out <= seat < @people()) { return none }
  if seat < @seats_before(@larger_count) { return Size((seat - @sitting_out) / (@base_size + 1)) }
  Size((seat - @sitting_out - @larger_count) / @base_size)
}

pub spec fn Layout.people(self) -> Int { @sitting_out + @group_count * @base_size + @larger_count }

// Says whether a host who asked for groups of `size` may be given one of `actual`.
pub spec fn allows_size(leftovers: Leftovers, size: Int, actual: Int) -> Bool {
  match leftovers {
    :sit_out => actual == size
    :join_groups => size <= actual <= size + 1
    :smaller_groups => 2 <= actual <= size
  }
}

// The number of people for whom groups of the allowed sizes have no room.
pub spec fn fewest_sitting_out(people: Int, size: GroupSize, leftovers: Leftovers) -> Int {
  match leftovers {
    :sit_out => people % size
    :join_groups => max(people % size - people / size, 0)
    :smaller_groups => if size == 2 { people % 2 } else { 0 }
  }
}

// How many groups a round has. Only `smaller_groups` adds one for the leftovers.
pub spec fn groups_needed(people: Int, size: GroupSize, leftovers: Leftovers) -> Int {
  people / size + Int(leftovers is :smaller_groups and size > 2 and people % size > 0)
}
