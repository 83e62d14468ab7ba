import ./fixtures { place, run_of }

// It's issued at hour 10. Both fields are 100 times the lead's square, plus the point's position
// times the lead.
fn uneven_run() -> Frozen<Run> {
  run_of(
    "m@1970-01-01T10Z lat=0 lon=0..1 hours=1,2,5 fields=temp,rain",
    (_, lead, point) => 100 * lead * lead + point * lead,
  )
}

test "a declared hour gives its own value, and one between steps is interpolated" {
  run = uneven_run()
  expect sample(run, "temp", place(0, 0), 11) == Sample { amount: 100, first_lead: 1, last_lead: 1 }
  expect sample(run, "temp", place(0, 5), 12) == Sample { amount: 401, first_lead: 2, last_lead: 2 }
  expect sample(run, "temp", place(0, 0), 13)
    == Sample { amount: 1100, first_lead: 2, last_lead: 5 }
  expect sample(run, "temp", place(0, 10), 15)
    == Sample { amount: 2505, first_lead: 5, last_lead: 5 }
}

test "rain is the amount in the hour just ended" {
  run = uneven_run()
  expect sample(run, "rain", place(0, 0), 11) is none
  expect sample(run, "rain", place(0, 0), 12) == Sample { amount: 300, first_lead: 1, last_lead: 2 }
  expect sample(run, "rain", place(0, 10), each(13..16))
    == Sample { amount: 701, first_lead: 2, last_lead: 5 }
}

test "a run says nothing beyond its fields, its grid and its hours" {
  run = uneven_run()
  expect sample(run, "wind", place(0, 0), 12) is none
  expect sample(run, "temp", place(0, 11), 12) is none
  expect sample(run, each("temp", "rain"), place(0, 0), each(0, 10, 16, 70_389_527)) is none
}

test "a step's hours share its rain evenly, and lose none of it" (
  start: Value,
  end: Value,
  length: u8,
) {
  whole = Int(length) + 1
  shares = List.filled_by(whole, i => rain_in_hour(start, end, Fraction { part: i + 1, whole }))
  expect shares.sum() == Int(end) - start
  expect shares.all(share => (share * whole - (Int(end) - start)).abs() < whole)
}

test "between grid points, a run's hours add up to the rise in its total there" (
  firsts: [u16; 4],
  rises: [u16; 4],
  north: u8,
  east: u8,
) {
  // `total` holds the same numbers as `rain`, but is sampled as a plain field.
  run = run_of(
    "m@1970-01-01T00Z lat=0..1 lon=0..1 hours=0,1,8 fields=total,rain",
    (_, lead, point) => firsts[point] + Int(rises[point]) * lead / 8,
  )
  spot = place(north % 11, east % 11)
  totals = [0, 8].filter_map(hour => sample(run, "total", spot, hour)?.amount)
  amounts =
    List.filled_by(9, hour => hour).filter_map(hour => sample(run, "rain", spot, hour)?.amount)
  expect amounts.size == 8 and amounts.sum() == totals[1] - totals[0]
}

// From hour 0 to hour 2 the wind reverses. Any other field goes from -10 to -30.
fn reversing_wind(fields: Str) -> Frozen<Run> {
  run_of("m@1970-01-01T00Z lat=0 lon=0 hours=0,2 fields={fields}", (field, lead, _) => {
    match field {
      "u" => 3000 * (1 - lead)
      "v" => 4000 * (1 - lead)
      else => -10 * (1 + lead)
    }
  })
}

test "the wind's components are interpolated before its speed is worked out" {
  run = reversing_wind(each("u,v", "v,temp,u"))
  expect [0, 1, 2, 3].filter_map(hour => sample(run, wind_speed, place(0, 0), hour)) == [
    Sample { amount: 5000, first_lead: 0, last_lead: 0 },
    Sample { amount: 0, first_lead: 0, last_lead: 2 },
    Sample { amount: 5000, first_lead: 2, last_lead: 2 },
  ]
}

test "a run's own speed is a plain field, even beside the components" {
  run = reversing_wind(each("wind_speed", "u,wind_speed", "u,v,wind_speed"))
  expect sample(run, wind_speed, place(0, 0), 1)
    == Sample { amount: -20, first_lead: 0, last_lead: 2 }
}

test "one component gives no speed" {
  expect sample(reversing_wind(each("u", "v,temp")), wind_speed, place(0, 0), 0) is none
}
