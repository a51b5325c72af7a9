import ./samples { day, limit }

// Each equipment's id, with its lost and recoverable tonnes.
fn Tally.by_equipment(self) -> List<(Int, Int, Int)> {
  @ranking(:equipment).filter_map(each => {
    :equipment(id) = each.repair else return none
    (id, Int(each.estimate.lost), Int(each.estimate.recoverable))
  })
}

test "days add up, and the largest loss comes first" {
  var tally = Tally.empty()
  tally.add(days.explain(day(600, [limit(1, 600, 8, 20), limit(2, 0, 4, 12)])))
  expect tally.by_equipment() == [(2, 400, 300), (1, 200, 200)]

  tally.add(days.explain(day(550, [limit(1, 600, 0, 24), limit(3, 900, 0, 24)])))
  expect tally.by_equipment() == [(1, 800, 500), (2, 400, 300)]
  expect tally.balance == Balance.of_day(2400, 1150, 1200)
}

test "of two equal losses, the larger gain comes first" {
  var tally = Tally.empty()
  tally.add(days.explain(day(0, [limit(1, 0, 0, 12), limit(2, 0, 12, 24), limit(3, 600, 0, 12)])))
  expect tally.by_equipment() == [(2, 600, 600), (1, 600, 300)]
}

test "one day's surplus doesn't hide another's loss" {
  var tally = Tally.empty()
  for output in [1100, 1300] { tally.add(days.explain(day(output, []))) }
  expect tally.balance.unexplained == 100 and tally.balance.surplus == 100
}
