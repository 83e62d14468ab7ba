// Where a traveler is at each hour.
import ./grid { Latitude, Place, normal_longitude }
import ./hours { Hour, Minute }

pub data Waypoint { place: Place, time: Minute }

pub type Route = List<Waypoint> where it.size >= 1 and is_in_order(it)

fn is_in_order(waypoints: [Waypoint]) -> Bool {
  every i in 1..waypoints.size { waypoints[i - 1].time < waypoints[i].time }
}

pub fn staying_at(place: Place) -> Route { [Waypoint { place, time: 0 }] }

// Returns the first and last of the fewest whole hours that enclose the trip.
pub fn period(route: Route) -> (Hour, Hour) {
  claim 0 <= route[0].time - result.0 * 60 < 60
  claim 0 <= result.1 * 60 - route[route.size - 1].time < 60

  (route[0].time / 60, route[route.size - 1].time.ceil_div(60))
}

// The traveler waits at the first waypoint until it's time to leave, and stays at the last.
pub fn place_at(route: Route, hour: Hour) -> Place {
  claim if route.size == 1 { result == route[0].place }

  now = hour * 60
  next = route.partition_point(waypoint => waypoint.time <= now)
  if next == 0 { return route[0].place }
  if next == route.size { return route[next - 1].place }
  between(route[next - 1], route[next], now)
}

// Latitude and longitude each change at a steady rate, going the short way around.
fn between(start: Waypoint, end: Waypoint, now: Int) -> Place {
  require start.time <= now < end.time

  elapsed = now - start.time
  duration = end.time - start.time
  north = end.place.latitude - start.place.latitude
  east = normal_longitude(end.place.longitude - start.place.longitude)
  Place {
    latitude: Latitude(start.place.latitude + north * elapsed / duration),
    longitude: normal_longitude(start.place.longitude + east * elapsed / duration),
  }
}
