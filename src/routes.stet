// Where a traveler is at each hour.
import ./grid { Latitude, Place, full_circle, normal_longitude }
import ./hours { Hour, Minute }

type PackedLatitude = i32 where -90_000_000 <= it <= 90_000_000
type PackedLongitude = i32 where -180_000_000 <= it <= full_circle

// It's packed into 12 bytes, since the memory that routes may use is lost to runs.
pub type Waypoint {
  latitude: PackedLatitude,
  longitude: PackedLongitude,
  pub readonly time: Minute,
}

pub fn Waypoint.new(place: Place, time: Minute) -> Waypoint {
  claim result.place() == place and result.time == time

  Waypoint { latitude: i32(place.latitude), longitude: i32(place.longitude), time }
}

pub fn Waypoint.place(self) -> Place { Place { latitude: @latitude, longitude: @longitude } }

pub type Route = List<Waypoint> where it.size >= 1 and is_in_order(it)

fn is_in_order(waypoints: [Waypoint]) -> Bool {
  every i in 1..waypoints.size { waypoints[i - 1].time < waypoints[i].time }
}

pub fn staying_at(place: Place) -> Route { [Waypoint(place, 0)] }

// Returns the first and last of the fewest whole hours that enclose the trip.
pub fn period(route: Route) -> (Hour, Hour) {
  claim 0 <= route[0].time - result.0 * 60 < 60
  claim 0 <= result.1 * 60 - route[route.size - 1].time < 60

  (route[0].time / 60, route[route.size - 1].time.ceil_div(60))
}

// The turn from one meridian to another, the short way around, and westward if it's a tie.
spec fn short_turn(from: Int, to: Int) -> Int {
  east = (to - from).floor_mod(full_circle)
  if 2 * east < full_circle { east } else { east - full_circle }
}

// Whether a place has covered the same share of a leg as the time has, to a millionth of a degree.
pub spec fn is_on_leg(place: Place, start: Waypoint, end: Waypoint, now: Int) -> Bool {
  (elapsed, duration) = (now - start.time, end.time - start.time)
  north_error = (place.latitude - start.place().latitude) * duration
    - (end.place().latitude - start.place().latitude) * elapsed
  east_error = short_turn(start.place().longitude, place.longitude) * duration
    - short_turn(start.place().longitude, end.place().longitude) * elapsed
  -duration < north_error < duration and -duration < east_error < duration
}

// The traveler waits at the first waypoint until it's time to leave, and stays at the last.
pub fn place_at(route: Route, hour: Hour) -> Place {
  claim if route.size == 1 { result == route[0].place() }
  claim if hour * 60 < route[0].time { result == route[0].place() }
  claim if hour * 60 >= route[route.size - 1].time { result == route[route.size - 1].place() }
  claim every leg in 1..route.size {
    if route[leg - 1].time <= hour * 60 < route[leg].time {
      is_on_leg(result, route[leg - 1], route[leg], hour * 60)
    }
  }

  now = hour * 60
  next = route.partition_point(waypoint => waypoint.time <= now)
  if next == 0 { return route[0].place() }
  if next == route.size { return route[next - 1].place() }

  // No other leg has this time.
  prove every leg in 1..route.size {
    if route[leg - 1].time <= now < route[leg].time { leg == next }
  }

  between(route[next - 1], route[next], now)
}

// Latitude and longitude each change at a steady rate, going the short way around.
fn between(start: Waypoint, end: Waypoint, now: Int) -> Place {
  require start.time <= now < end.time
  claim is_on_leg(result, start, end, now)

  elapsed = now - start.time
  duration = end.time - start.time
  north = end.place().latitude - start.place().latitude
  east = normal_longitude(end.place().longitude - start.place().longitude)
  Place {
    latitude: Latitude(start.place().latitude + north * elapsed / duration),
    longitude: normal_longitude(start.place().longitude + east * elapsed / duration),
  }
}
