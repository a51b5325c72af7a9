// Where the capacity of one or more days went, in whole tonnes.
import json { Json }

pub type Balance {
  pub readonly capacity: Size = 0,
  pub readonly output: Size = 0,
  pub readonly explained: Size = 0,
  pub readonly unexplained: Size = 0,
  pub readonly surplus: Size = 0,
}
  claim @output + @explained + @unexplained == @capacity + @surplus

pub Balance is Json

pub fn Balance.of_day(capacity: Size, output: Size, explained: Size) -> Balance {
  require explained <= max(capacity - output, 0)
  claim result.capacity == capacity and result.output == output and result.explained == explained
  claim result.surplus == max(output - capacity, 0)

  shortfall = max(capacity - output, 0)
  surplus = max(output - capacity, 0)
  Balance { capacity, output, explained, unexplained: shortfall - explained, surplus }
}
