import ./fixtures { place, run_of }

// The totals are far apart, so subtracting one run's from the other's would show.
fn fine_and_coarse() -> Lineup {
  Lineup([
    run_of(
      "coarse@1970-01-01T00Z lat=0..4/2 lon=0..4/2 hours=0..12/3 fields=temp,wind,rain",
      (_, lead, _) => 50_000 + 10 * lead,
    ),
    run_of(
      "fine@1970-01-01T02Z lat=0..1 lon=0..1 hours=0..2 fields=temp,rain",
      (_, lead, _) => 7 * lead,
    ),
  ])
}

fn summary(reading: Reading) -> Text {
  match reading {
    :value(source, found) => "{source.model} {found.amount}"
    :gap(gap) => gap.name
  }
}

test "the detailed run is used while it lasts, and the coarse one on either side" {
  lineup = fine_and_coarse()
  expect [1, 2, 4, 5, 12, 13].map(hour => summary(lineup.reading("temp", place(5, 5), hour)))
    == ["coarse 50010", "fine 0", "fine 14", "coarse 50050", "coarse 50120", "no_hour"]
}

test "rain doesn't jump where one run gives way to another" {
  lineup = fine_and_coarse()
  expect [0, 2, 3, 4, 5].map(hour => summary(lineup.reading("rain", place(5, 5), hour)))
    == ["no_hour", "coarse 10", "fine 7", "fine 7", "coarse 10"]
}

test "a field or a place that the detailed run lacks comes from the coarse one, or is a gap" {
  lineup = fine_and_coarse()
  expect summary(lineup.reading("wind", place(5, 5), 3)) == "coarse 50030"
  expect summary(lineup.reading("temp", place(11, 5), 3)) == "coarse 50030"
  expect summary(lineup.reading("temp", place(41, 5), 3)) == "no_area"
  expect summary(lineup.reading("snow", place(5, 5), 3)) == "no_field"
}

test "among runs of the same detail, the newest is preferred, and then the first name" {
  lineup = Lineup(["a@1970-01-01T00Z", "c@1970-01-01T06Z", "b@1970-01-01T06Z"].map(id => {
    run_of("{id} lat=0 lon=0 hours=0 fields=temp", (_, _, _) => 0)
  }))

  expect lineup.runs.map(run => Text(run.id.model)) == ["b", "c", "a"]
}
