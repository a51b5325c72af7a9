import ./samples { day, limit }

// The tonnes that were lost on line 1, and those that are recoverable.
fn estimated(output: Size, limits: [Limit], work: [Job]) -> (Int, Int) {
  found = Trial.of(1, day(output, limits)).estimate(work)
  (found.lost, found.recoverable)
}

fn fix(item: Int, to: Rate? = none) -> Job { Job { repair: :equipment(item), tonnes_per_day: to } }

test "two items that stopped together recover nothing apart, and reach the next limit together" {
  limits = [limit(1, 0, 0, 12), limit(2, 0, 0, 12), limit(3, 900, 0, 24)]
  expect estimated(450, limits, [fix(1)]) == (300, 0)
  expect estimated(450, limits, [fix(1), fix(2)]) == (600, 450)
}

test "a partial repair raises a limit to its rate, and doesn't change one that's already there" {
  limits = [limit(1, 600, 0, 24)]
  expect estimated(600, limits, [fix(1, to: 601)]) == (600, 1)
  expect estimated(600, limits, [fix(1, to: 1_000_000)]) == (600, 600)
  for rate in [0, 599, 600] { expect estimated(600, limits, [fix(1, to: rate)]) == (0, 0) }
}

test "a limit gets the best result of any job, and its charge is counted once" {
  limits = [limit(1, 600, 0, 24)]
  expect estimated(600, limits, [fix(1, to: 1000), fix(1, to: 800)]) == (600, 400)
  expect estimated(600, limits, [Job { repair: :cause(1) }, fix(1, to: 800)]) == (600, 600)
}

test "a job for one line does nothing on another" {
  limits = [limit(1, 600, 0, 24)]
  expect estimated(600, limits, [Job { ..fix(1), line_id: 1 }]) == (600, 600)
  expect estimated(600, limits, [Job { ..fix(1), line_id: 2 }]) == (0, 0)
}

test "unexplained loss isn't recovered" {
  expect estimated(0, [limit(1, 600, 0, 24)], [fix(1)]) == (600, 600)
}

test "a day's gain is rounded once, and never above its charge" {
  // Each costs five twelfths of a tonne.
  small = [limit(1, 1190, 0, 1), limit(2, 1190, 1, 2)]
  expect estimated(0, small, [fix(1), fix(2)]) == (1, 1)

  // Each costs two thirds, and the first is charged the day's one tonne.
  expect estimated(0, [limit(1, 1184, 0, 1), limit(2, 1184, 1, 2)], [fix(2)]) == (0, 0)
}
