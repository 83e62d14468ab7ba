import ./arguments

// Interpolates at a place that's given in tenths of a degree.
fn value_at(latitudes: Str, longitudes: Str, piece: [Value], north: Int, east: Int) -> Value? {
  grid = arguments.grid_of(latitudes, longitudes) else panic("a bad grid")
  cell = try grid.locate(Place { latitude: north * 100_000, longitude: east * 100_000 })
  cell.interpolate(piece)
}

const six_points: List<Value> = [0, 100, 200, 1000, 1100, 5000]

test "a place takes from the four points around it" {
  expect value_at("50..51", "-1..1", six_points, 500, -10) == 0
  expect value_at("50..51", "-1..1", six_points, 510, 10) == 5000
  expect value_at("50..51", "-1..1", six_points, 502, -7) == 230
  expect value_at("50..51", "-1..1", six_points, 505, 5) == 1600
}

test "nothing is extrapolated" {
  expect value_at("50..51", "-1..1", six_points, each(499, 511), 0) is none
  expect value_at("50..51", "-1..1", six_points, 505, each(-11, 11, 1800)) is none
  expect value_at("50", "0", [7], 500, 0) == 7
  expect value_at("50", "0", [7], 500, 1) is none
}

test "a grid can cross the date line" {
  expect value_at("50..51", "179..181", six_points, 500, each(1805, -1795)) == 150
}

test "a global grid has no seam" {
  expect value_at("0", "0..270/90", [0, 100, 200, 900], 0, each(-100, 3500)) == 100
  expect value_at("0", "-180..180/120", [0, 100, 200, 0], 0, 1200) == 100
}
