// What holds of one item's limits, when they're picked out of a tie.
part of charges

proof fn stay_level(tied: [Limit], item: Int, own: [Limit]) {
  require own == tied.filter(limit => limit.equipment_id == item)
  claim every a: Limit {
    every b: Limit {
      if are_level_limits(a, b, tied) { are_level_limits(a, b, own) }
    }
  }
}

proof fn all_go_to(item: Int, shares: [Charge]) {
  require every charge in shares { charge.limit.equipment_id == item }
  claim every other: Int {
    item_tonnes(shares, other)
      == if other == item { shares.sum(charge => charge.tonnes) } else { 0 }
  }
}
