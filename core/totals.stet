// The numbers that costs are added up in. Each cost fits in an Int, but a forbidden pair outweighs
// all offers or moves together, and each of those outweighs all repeats. So in a large group, a few
// thousand forbidden pairs can add up to more. An i128 has room for any sum, but is slower.

pub trait Total {
  of_cost(cost: Int) -> Self uses nothing
  widened(self) -> i128 uses nothing
}

pub Int is Total {
  fn of_cost(cost: Int) -> Int { cost }
  fn widened(self) -> i128 { self }
}

pub i128 is Total {
  fn of_cost(cost: Int) -> i128 { cost }
  fn widened(self) -> i128 { self }
}
