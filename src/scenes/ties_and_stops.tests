// How the reports share a tie, and charge stops before slowdowns.
import ../main
import ./helpers/plant {
  Period, compressor, fans, fouling, log_day, log_limit, log_output, low_pressure, named, pipeline,
  train_1, trip, with_plant,
}
import ./helpers/reports { charges_of, day_report, month_ranking, ranking_of }

with main

test "a tie's odd tonne goes to the first item, and within one to the limit that was logged first" {
  (item, shares, by_cause) = each(
    (pipeline, [(1, 5999), (2, 6000)], "Trip 6000/0, Low pressure 5999/0"),
    (compressor, [(1, 6000), (2, 5999)], "Low pressure 6000/0, Trip 5999/0"),
  )
  with_plant((_, olga) => {
    // The first to be logged is the last to start and to end, and has the higher cause.
    first = Period { equipment: item, cause: low_pressure, from: "02-10T00", to: "02-12T00" }
    for period in [first, Period { from: "02-09T00", to: "02-11T00" }] {
      expect log_limit(olga, period).status() == 201
    }

    expect olga.patch("/limits/1", `{"note":"A correction keeps its place."}`).status() == 200
    _ = log_output(olga, train_1, "02-10", 1)

    report = olga.get("/lines/1/days/2026-02-10")
    expect report.json_at("slices.0.limits_in_force") == "[1,2]"
    expect charges_of(report, 0) == shares
    expect ranking_of(olga.get("/months/2026-02"), "by_cause", "cause") == by_cause
  })
}

// Each hour from the start of 2026-02-10 to its end.
const hours: List<Text> =
  List.filled_by(25, hour => "02-{10 + hour / 24}T{(hour % 24).zero_pad(2)}")

test "two items that tie all day share equally, though one is logged anew each hour" {
  with_plant((_, olga) => {
    hourly = List.filled_by(24, at => {
      Period { equipment: pipeline, rate: 11_976, from: hours[at], to: hours[at + 1] }
    })

    log_day(olga, [Period { rate: 11_976, from: hours[0], to: hours[24] }] + hourly, 11_976)
    expect month_ranking() == "Compressor 12/0, Pipeline 12/0"
  })
}

test "a standing limit that ties with a new item each hour only pays the first odd tonne" {
  with_plant((eve, olga) => {
    hourly = List.filled_by(24, at => {
      equipment = eve.post("/equipment", named("Item {at + 4}")).int_at("id")
      Period { equipment, rate: 11_976, from: hours[at], to: hours[at + 1] }
    })

    standing = Period { equipment: pipeline, rate: 11_976, from: hours[0], to: hours[24] }
    log_day(olga, [standing] + hourly, 11_976)
    others = List.filled_by(23, at => "Item {at + 5} 1/0")
    expect month_ranking() == "Pipeline 1/0, {others.join(", ")}"
  })
}

test "an item with two tied limits pays one share, and charges are listed as they were logged" {
  (rate, charges, ranking) = each(
    (0, [(1, 3000), (2, 6000), (3, 3000)], "Compressor 6000/0, Pipeline 6000/0"),
    (11_991, [(1, 3), (2, 4), (3, 2)], "Compressor 5/0, Pipeline 4/0"),
  )
  with_plant((_, olga) => {
    periods = [(compressor, trip), (pipeline, low_pressure), (compressor, fouling)].map(
      ((equipment, cause)) => Period { equipment, cause, rate, from: "02-10T00", to: "02-11T00" }
    )

    log_day(olga, periods, rate)
    expect charges_of(day_report(), 0) == charges
    expect month_ranking() == ranking
  })
}

test "a stop is charged in full before a slowdown that the line beat" {
  with_plant((_, olga) => {
    periods = [
      Period { from: "02-10T00", to: "02-10T12" },
      Period { equipment: fans, rate: 9000, from: "02-10T12", to: "02-11T00" },
    ]
    log_day(olga, periods, 5700)
    report = day_report()
    expect report.int_at("balance.explained") == 6300 and report.int_at("implied_loss") == 7500
    expect month_ranking() == "Compressor 6000/6000, Fans 300/300"

    log_day(olga, [], 7000)
    expect charges_of(day_report(), 1) == [(2, 0)]
    expect month_ranking() == "Compressor 5000/5000"
  })
}

test "slowdowns share what a stop leaves of the shortfall, and a gain stops at the next limit" {
  with_plant((_, olga) => {
    periods = [
      Period { from: "02-10T00", to: "02-10T06" },
      Period { equipment: fans, rate: 6000, from: "02-10T06", to: "02-10T12" },
      Period { equipment: pipeline, rate: 9000, from: "02-10T00", to: "02-11T00" },
    ]
    log_day(olga, periods, 8000)
    expect month_ranking() == "Compressor 3000/2250, Pipeline 500/500, Fans 500/0"
  })
}
