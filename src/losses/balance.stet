// Where the capacity of one or more days went, in whole tonnes.
import json { Json }

pub type Balance {
  pub readonly capacity: Size,
  pub readonly output: Size,
  pub readonly explained: Size,
  pub readonly unexplained: Size,
  pub readonly surplus: Size,
}
  claim @output + @explained + @unexplained == @capacity + @surplus

pub Balance is Json

// These let a claim speak of all five at once.
pub type Part = capacity | output | explained | unexplained | surplus

pub spec fn Part.of(self, balance: Balance) -> Int {
  match self {
    :capacity => balance.capacity
    :output => balance.output
    :explained => balance.explained
    :unexplained => balance.unexplained
    :surplus => balance.surplus
  }
}

pub fn Balance.of_day(capacity: Size, output: Size, explained: Size) -> Balance {
  require explained <= max(capacity - output, 0)
  claim result.capacity == capacity and result.output == output and result.explained == explained
  claim result.surplus == max(output - capacity, 0)

  shortfall = max(capacity - output, 0)
  surplus = max(output - capacity, 0)
  Balance { capacity, output, explained, unexplained: shortfall - explained, surplus }
}

// One day's surplus doesn't cancel another's loss.
pub fn Balance.plus(self, other: Balance) -> Balance {
  claim every part: Part { part.of(result) == part.of(self) + part.of(other) }

  Balance {
    capacity: @capacity + other.capacity,
    output: @output + other.output,
    explained: @explained + other.explained,
    unexplained: @unexplained + other.unexplained,
    surplus: @surplus + other.surplus,
  }
}
