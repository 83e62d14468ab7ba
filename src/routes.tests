import ./arguments

// Returns the place at each hour of the route's period. Times are on 1 January 1970.
fn places(waypoints: Str) -> List<Text> {
  route = arguments.route(waypoints.replace("@", "@1970-01-01T")) else panic("a bad route")
  (first, last) = period(route)
  List.filled_by(last + 1 - first, i => place_at(route, first + i).text())
}

test "a route passes through its waypoints at a steady rate" {
  expect places("50,0@01Z 52,-1@03Z 52,3@03:30Z 50,3@04:30Z")
    == ["50,0", "51,-0.5", "52,-1", "51,3", "50,3"]
}

test "a trip within one hour has a row for the hour before it, and one for the hour after" {
  expect places("50,0@08:10Z 51,1@08:50Z") == ["50,0", "51,1"]
}

test "a route crosses the date line and Greenwich the short way" {
  expect places("0,179@00Z 0,-178@03Z") == ["0,179", "0,-180", "0,-179", "0,-178"]
  expect places("0,1@00Z 0,359@02Z") == ["0,1", "0,0", "0,-1"]
}

test "a leg stays between its ends' latitudes" (a: Waypoint, b: Waypoint, hour: Hour) {
  if Route.of([a, b]) is some(route) {
    latitude = place_at(route, hour).latitude
    expect min(a.place().latitude, b.place().latitude)
      <= latitude
      <= max(a.place().latitude, b.place().latitude)
  }
}

test "the longest leg doesn't overflow" {
  route = arguments.route("-90,0@1970-01-01T00Z 90,180@9999-12-31T23Z") else panic("a bad route")
  expect place_at(route, 70_389_526).text() == "89.999997,-179.999997"
}
