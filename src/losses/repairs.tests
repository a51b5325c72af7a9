import ./samples { day, limit }

// The tonnes that were lost, and those that are recoverable.
fn estimated(output: Size, limits: [Limit], repair: Repair) -> (Int, Int) {
  found = estimate(days.explain(day(output, limits)), repair)
  (found.lost, found.recoverable)
}

test "a repair recovers all of the loss if no other limit is in force" {
  expect estimated(800, [limit(1, 0, 4, 12)], :equipment(1)) == (400, 400)
}

test "a repair only recovers up to the next limit" {
  limits = [limit(1, 600, 8, 20), limit(2, 0, 4, 12)]
  expect estimated(600, limits, :equipment(2)) == (400, 300)
}

test "repairing a limit that was never the tightest recovers nothing" {
  expect estimated(0, [limit(1, 600, 8, 20), limit(2, 0, 0, 24)], :equipment(1)) == (0, 0)
}

test "tied limits recover nothing unless the repair removes them all" {
  limits = [limit(1, 600, 0, 24), Limit { ..limit(2, 600, 0, 24), cause_id: 1 }]
  expect estimated(600, limits, :equipment(1)) == (300, 0)
  expect estimated(600, limits, :both(2, 1)) == (300, 0)
  expect estimated(600, limits, :cause(1)) == (600, 600)
}

test "a repair also removes the looser limits on the same equipment" {
  limits = [limit(1, 0, 0, 24), Limit { ..limit(2, 600, 0, 24), equipment_id: 1 }]
  expect estimated(0, limits, :equipment(1)) == (1200, 1200)
  expect estimated(0, limits, :both(1, 1)) == (1200, 600)
}

test "if the line beat its tightest limit, the gain is counted from what it really made" {
  limits = [limit(1, 400, 0, 24), limit(2, 900, 0, 24)]
  expect estimated(800, limits, :equipment(1)) == (400, 100)
  expect estimated(950, limits, :equipment(1)) == (250, 0)
}

test "equipment isn't charged for the fractions of a tonne that other equipment lost" {
  // Two items take turns at holding the line back, and each hour costs half a tonne.
  limits = List.filled_by(24, i => Limit { ..limit(i, 1188, i, i + 1), equipment_id: i % 2 })
  for item in 0..2 { expect estimated(1188, limits, :equipment(item)) == (6, 6) }
}

test "rounding never lifts a gain above its charge" {
  // Each costs two thirds of a tonne, so the day loses one, and the first limit is charged it.
  limits = [limit(1, 1184, 0, 1), limit(2, 1184, 1, 2)]
  expect estimated(0, limits, :equipment(1)) == (1, 1)
  expect estimated(0, limits, :equipment(2)) == (0, 0)
}
