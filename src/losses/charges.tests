import ./samples { limit }

// The id and tonnes of each charge, on a line that can make 1,000 tonnes a day. The same limits
// have already shared `earlier`. Each is on an item of its own, unless `items` says otherwise.
fn charged(rates: [Rate], tonnes: Size, earlier: Size = 0, items: [Int] = []) -> List<(Int, Int)> {
  var limits = List.filled_by(rates.size, i => limit(i + 1, rates[i], 0, 24))
  for i, item in items { limits[i].equipment_id = item }
  var item_turns = Turns(), limit_turns = Turns()
  _ = charge_tightest(1000, limits, earlier, edit item_turns, edit limit_turns)
  charge_tightest(1000, limits, tonnes, edit item_turns, edit limit_turns)
    .map(charge => (charge.limit.id, Int(charge.tonnes)))
}

test "only the tightest limit is charged" { expect charged([700, 400, 900], 600) == [(2, 600)] }

test "a limit at or above capacity is never charged" { expect charged([1000, 1200], 0) == [] }

test "tied limits share the loss, and take turns at the odd tonnes" {
  expect charged([400, 700, 400], 600) == [(1, 300), (3, 300)]
  expect charged([0, 0, 0], 11) == [(1, 4), (2, 4), (3, 3)]
  expect charged([0, 0, 0], 11, earlier: 11) == [(1, 4), (2, 3), (3, 4)]
}

test "items start in order of id, and an item's limits in the order that they were logged" {
  expect charged([0, 0, 0], 1, items: [2, 1, 1]) == [(1, 0), (2, 1), (3, 0)]
  expect charged([0, 0, 0], 1, earlier: 1, items: [2, 1, 1]) == [(1, 1), (2, 0), (3, 0)]
  expect charged([0, 0, 0], 1, earlier: 2, items: [2, 1, 1]) == [(1, 0), (2, 0), (3, 1)]
}

type Item = Int where 1 <= it <= 6
type Tied = List<Item> where 1 <= it.size <= 6

test "cutting a slice in two changes nobody's share" (tied: Tied, earlier: u8, a: u8, b: u8) {
  (rates, items) = (tied.map(_ => Rate(0)), tied.map(item => Int(item)))
  whole = charged(rates, Int(a) + b, earlier, items)
  (first, second) = (charged(rates, a, earlier, items), charged(rates, b, Int(earlier) + a, items))
  for i in 0..tied.size { expect whole[i].1 == first[i].1 + second[i].1 }
}
