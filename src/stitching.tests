import ./arguments
import ./fixtures { place, run_of }

// The totals are far apart, so subtracting one run's from the other's would show.
fn fine_and_coarse() -> Lineup {
  Lineup([
    run_of(
      "coarse@1970-01-01T00Z lat=0..4/2 lon=0..4/2 hours=0..12/3 fields=temp,wind,rain",
      (_, lead, _) => 50_000 + 10 * lead,
    ),
    run_of(
      "fine@1970-01-01T02Z lat=0..1 lon=0..1 hours=0..2 fields=temp,rain",
      (_, lead, _) => 7 * lead,
    ),
  ])
}

fn summary(reading: Reading) -> Text {
  match reading {
    :value(source, found) => "{source.model} {found.amount}"
    :gap(gap) => gap.name
  }
}

test "the detailed run is used while it lasts, and the coarse one on either side" {
  lineup = fine_and_coarse()
  expect [1, 2, 4, 5, 12, 13].map(hour => summary(lineup.reading("temp", place(5, 5), hour)))
    == ["coarse 50010", "fine 0", "fine 14", "coarse 50050", "coarse 50120", "no_hour"]
}

test "rain doesn't jump where one run gives way to another" {
  lineup = fine_and_coarse()
  expect [0, 2, 3, 4, 5].map(hour => summary(lineup.reading("rain", place(5, 5), hour)))
    == ["no_hour", "coarse 10", "fine 7", "fine 7", "coarse 10"]
}

test "a field or a place that the detailed run lacks comes from the coarse one, or is a gap" {
  lineup = fine_and_coarse()
  expect summary(lineup.reading("wind", place(5, 5), 3)) == "coarse 50030"
  expect summary(lineup.reading("temp", place(11, 5), 3)) == "coarse 50030"
  expect summary(lineup.reading("temp", place(41, 5), 3)) == "no_area"
  expect summary(lineup.reading("snow", place(5, 5), 3)) == "no_field"
}

test "among runs of the same detail, the newest is preferred, and then the first name" {
  lineup = Lineup(["a@1970-01-01T00Z", "c@1970-01-01T06Z", "b@1970-01-01T06Z"].map(id => {
    run_of("{id} lat=0 lon=0 hours=0 fields=temp", (_, _, _) => 0)
  }))

  expect lineup.runs.map(run => Text(run.id.model)) == ["b", "c", "a"]
}

fn choice_of(words: Str) -> Choice { arguments.choice(words) else panic("that's a choice") }

fn timeline(words: Str, field: Name, hours: [Hour]) -> List<Text> {
  lineup = fine_and_coarse()
  hours.map(hour => summary(lineup.readings(choice_of(words), [field], place(5, 5), hour)[0]))
}

test "a choice's terms are tried in order, each within its window" {
  expect timeline("coarse fine", "temp", [2, 3]) == ["coarse 50020", "coarse 50030"]
  expect timeline("fine+1..1 coarse+0..3 fine", "temp", [2, 3, 4, 5, 13])
    == ["coarse 50020", "fine 7", "fine 14", "not_chosen", "no_hour"]
}

test "rain at a window's edge is still one run's, and may use its hours outside the window" {
  expect timeline("fine+2..2 coarse+3..5", "rain", [2, 3, 4, 5, 6])
    == ["not_chosen", "coarse 10", "fine 7", "coarse 10", "not_chosen"]
}

test "a gap is only blamed on the choice if some run could have given the value" {
  expect timeline("fine", "wind", [3, 13]) == ["not_chosen", "no_hour"]
  expect timeline("-coarse", "rain", [0, 2]) == ["no_hour", "not_chosen"]
  expect timeline("other", "snow", [3]) == ["no_field"]
}

test "a choice lists its runs term by term, once each, whatever the windows" {
  for (words, models) in [
    ("", "fine coarse"),
    ("coarse+99..99 * coarse", "coarse fine"),
    ("asof=1970-01-01T02Z", "fine coarse"),
    ("fine coarse asof=1970-01-01T01Z", "coarse"),
    ("-fine@1970-01-01T02Z -coarse@1970-01-01T02Z", "coarse"),
    ("fin fine@1970-01-01T00Z", ""),
  ] {
    expect fine_and_coarse().chosen_runs(choice_of(words)).map(run => Text(run.id.model)).join(" ")
      == models
  }
}

// Every value is 3 in the fine run, and 10 in the coarse one.
fn winds(fine_fields: Str, coarse_fields: Str) -> Lineup {
  Lineup([
    run_of("fine@1970-01-01T00Z lat=0..1 lon=0 hours=0..1 fields={fine_fields}", (_, _, _) => 3),
    run_of(
      "coarse@1970-01-01T00Z lat=0..0/2 lon=0 hours=0 fields={coarse_fields}",
      (_, _, _) => 10,
    ),
  ])
}

fn Lineup.speed(self, words: Str, north: Int = 0, hour: Hour = 0) -> Text {
  summary(@readings(choice_of(words), ["wind_speed"], place(north, 0), hour)[0])
}

test "a speed never takes its components from different runs" {
  words = each("", "fine coarse")
  expect winds("u", "v").speed(words) == "no_field"

  row = winds("u", "u,v").readings(choice_of(words), ["u", "v", "wind_speed"], place(0, 0), 0)
  expect row.map(summary) == ["fine 3", "coarse 10", "coarse 14"]
}

test "a run with one component doesn't count toward the reason for a gap in the speed" {
  lineup = winds(each("u", "v"), "u,v")
  expect lineup.speed(each("", "coarse"), north: 10) == "no_area"
  expect lineup.speed(each("", "coarse"), hour: 1) == "no_hour"
  expect lineup.speed("fine") == "not_chosen"
}

test "a run's place in the order doesn't depend on whether its speeds are its own" {
  expect winds("u,v", "wind_speed").speed("") == "fine 4"
  expect winds("u,v", "wind_speed").speed("coarse fine") == "coarse 10"
  expect winds("wind_speed", "u,v").speed("") == "fine 3"
  expect winds("wind_speed", "u,v").speed("coarse fine") == "coarse 14"
}
