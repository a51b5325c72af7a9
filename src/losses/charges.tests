import ./samples { limit }

// The id and tonnes of each charge, on a line that can make 1,000 tonnes a day. The same limits
// have already shared `earlier`.
fn charged(rates: [Rate], tonnes: Size, earlier: Size = 0) -> List<(Int, Int)> {
  limits = List.filled_by(rates.size, i => limit(i + 1, rates[i], 0, 24))
  var turns = Turns()
  _ = charge_tightest(1000, limits, earlier, edit turns)
  charge_tightest(1000, limits, tonnes, edit turns)
    .map(charge => (charge.limit.id, Int(charge.tonnes)))
}

test "only the tightest limit is charged" { expect charged([700, 400, 900], 600) == [(2, 600)] }

test "a limit at or above capacity is never charged" { expect charged([1000, 1200], 0) == [] }

test "tied limits share the loss, and take turns at the odd tonnes" {
  expect charged([400, 700, 400], 600) == [(1, 300), (3, 300)]
  expect charged([0, 0, 0], 11) == [(1, 4), (2, 4), (3, 3)]
  expect charged([0, 0, 0], 11, earlier: 11) == [(1, 4), (2, 3), (3, 4)]
}

type Tied = Int where 1 <= it <= 6

test "cutting a slice in two changes nobody's share" (tied: Tied, earlier: u8, a: u8, b: u8) {
  rates = List.filled_by(tied, _ => Rate(0))
  whole = charged(rates, Int(a) + b, earlier)
  (first, second) = (charged(rates, a, earlier), charged(rates, b, Int(earlier) + a))
  for i in 0..tied { expect whole[i].1 == first[i].1 + second[i].1 }
}
