import ./samples { day, hour, limit }

// The tonnes charged to each limit, in the order that they were logged.
fn charged(logged: Day) -> List<Int> {
  all = explain(logged).slices.flat_map(each => copy each.charges)
  logged.limits.map(
    each => all.filter(charge => charge.limit == each).sum(charge => Int(charge.tonnes))
  )
}

// The explained loss, the unexplained loss and the surplus.
fn outcome(logged: Day) -> (Int, Int, Int) {
  found = explain(logged).balance
  (found.explained, found.unexplained, found.surplus)
}

test "a looser limit is only charged once the tighter one has ended" {
  logged = day(600, [limit(1, 600, 8, 20), limit(2, 0, 4, 12)])
  expect charged(logged) == [200, 400] and outcome(logged) == (600, 0, 0)
}

test "what the limits don't account for is unexplained" {
  expect outcome(day(1000, [])) == (0, 200, 0)
  expect outcome(day(500, [limit(1, 600, 0, 24)])) == (600, 100, 0)
}

test "if the line beat its limits, only the real shortfall is charged, in proportion" {
  logged = day(975, [limit(1, 600, 8, 20), limit(2, 450, 4, 12)])
  expect charged(logged) == [100, 125] and outcome(logged) == (225, 0, 0)
  expect explain(logged).implied_loss == 450
}

test "full stops are charged first, and only shrink if they alone exceed the shortfall" {
  limits = [limit(1, 600, 8, 20), limit(2, 0, 4, 12), limit(3, 0, 20, 24)]
  expect charged(day(500, limits)) == [100, 400, 200]
  expect charged(day(600, limits)) == [0, 400, 200]
  expect charged(day(900, limits)) == [0, 200, 100]
  expect outcome(day(900, limits)) == (300, 0, 0) and explain(day(900, limits)).implied_loss == 800
}

test "rounding doesn't hand a stop's tonne to a slowdown" {
  // The stops cost 50 1/3 and 100 2/3 tonnes, which is 151. Each slowdown costs a fraction of one.
  limits = [limit(1, 0, 0, 1), limit(2, 1192, 1, 2), limit(3, 0, 2, 4), limit(4, 1176, 4, 5)]
  found = charged(Day { ..day(1208 - 152, limits), capacity_per_day: 1208 })
  expect found[0] + found[2] == 151 and found[1] + found[3] == 1
}

test "output above capacity is surplus, and nobody is charged" {
  logged = day(1230, [limit(1, 0, 4, 12)])
  expect charged(logged) == [0] and outcome(logged) == (0, 0, 30)
}

test "fractions of a tonne add up over the day" {
  // Each of these costs a third of a tonne.
  limits = List.filled_by(24, i => limit(i, 1192, i, i + 1))
  expect outcome(day(0, limits)) == (8, 1192, 0)
}

test "a day's capacity follows its length" {
  expect outcome(Day { ..day(1150, []), ends_at: hour(23) }) == (0, 0, 0)
  expect outcome(Day { ..day(0, [limit(1, 0, -9, none)]), ends_at: hour(25) }) == (1250, 0, 0)
  expect outcome(Day { ..day(5, [limit(1, 0, -9, none)]), ends_at: hour(0) }) == (0, 0, 5)
}

test "the largest line can lose a whole long day" {
  limits = [limit(1, 0, 0, 1), limit(2, 0, 1, none)]
  logged = Day { ..day(1, limits), capacity_per_day: 1_000_000, ends_at: hour(48) }
  expect charged(logged) == [41_667, 1_958_332]
}

test "tied limits go on taking turns after a tighter one has interrupted them" {
  // Every hour costs a tonne. The first two limits tie all day, except in the odd hours.
  tied = [limit(1, 1177, 0, 24), limit(2, 1177, 0, 24)]
  tighter = List.filled_by(12, i => limit(i + 3, 1175, 2 * i + 1, 2 * i + 2))
  expect charged(day(0, tied + tighter))[..2] == [6, 6]
}

test "a day's first odd tonne goes to the item with the lowest id, whatever came before" {
  // Each hour costs a tonne, and one of the three has the first hour to itself.
  tied = [limit(1, 1176, 1, 2), limit(2, 1176, 1, 2)]
  expect charged(day(0, tied + [limit(3, 1176, 0, 1)])) == [1, 0, 1]
  expect charged(day(0, [limit(1, 1176, 0, 2), tied[1]])) == [2, 0]
}

test "a limit that's its item's only one in a tie uses no turn among that item's limits" {
  // Each hour costs a tonne. Two items tie in the first, and two limits of one item in the second.
  second_cause = Limit { ..limit(3, 1176, 1, 2), equipment_id: 1 }
  limits = [limit(1, 1176, 0, 2), limit(2, 1176, 0, 1), second_cause]
  expect charged(day(0, limits)) == [2, 0, 0]
}
