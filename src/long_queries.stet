// Shortens a long POINT's or ROUTE's line as it arrives, so that even a full server can read it.
// Its padding is dropped, and its waypoints are set aside. What's left is parsed like any line.
import ./arguments
import ./protocol { ReaderRequest }
import ./routes { Route, Waypoint }
import ./timelines { Query }

const spaces = ascii_set_where(byte => byte.is_space())

// An exponent has three digits at most, so more zeros than this in a row can't change a number.
const max_zeros = 1100

// What's left of a valid line is its fields and two waypoints at most, which can't be this long.
pub const max_shortened_size = 32 << 10

pub fn is_query(start: [u8]) -> Bool { start.starts_with("POINT ") or start.starts_with("ROUTE ") }

// The waypoints that have been set aside. Past `limit`, the route can't be opened, so they're only
// counted. They're kept in parts, since one growing list would need up to three times the memory.
pub type EarlyWaypoints { limit: Size, pub readonly count: Size, parts: List<List<Waypoint>> }
  claim @all().size == @kept_count()

pub fn EarlyWaypoints.new(limit: Size) -> EarlyWaypoints {
  EarlyWaypoints { limit, count: 0, parts: [] }
}

pub fn EarlyWaypoints.kept_count(self) -> Size {
  if @count <= @limit { @count } else { 0 }
}

pub spec fn EarlyWaypoints.all(self) -> List<Waypoint> { @parts.flat_map(part => part) }

// `start` is what was left of the line, and what has arrived since. Returns what's left now.
pub fn EarlyWaypoints.shorten(edit self, start: [u8]) -> List<u8> {
  (waypoints, rest) = split_off_waypoints(start) else return without_padding(start)
  @count += waypoints.size
  if @count <= @limit { @parts.push(waypoints) } else { @parts.clear() }
  without_padding(rest)
}

// Puts the waypoints back in the request that was parsed from the shortened line.
pub fn EarlyWaypoints.restore(self, take request: ReaderRequest) -> ReaderRequest {
  require @kept_count() == @count
  claim if @count > 0 and request is :open(rest) {
    result is :open(whole)
      and whole.fields == rest.fields
      and whole.route == @all() + rest.route
      and (whole.first, whole.last) == routes.period(whole.route)
  } else {
    result == request
  }

  if @count == 0 { return request }
  :open(query) = request else return request
  var waypoints = List<Waypoint>()
  waypoints.reserve(@count + query.route.size)
  for part in @parts { waypoints.extend(part) }

  waypoints.extend(query.route)
  :open(timelines.along(query.fields, Route(waypoints)))
}

// The last whole waypoint stays in the line, to be compared with the next. So does anything that's
// malformed, for the parser to reject.
fn split_off_waypoints(start: [u8]) -> (List<Waypoint>, List<u8>)? {
  words = try (try start.strip_prefix("ROUTE ")).trim_start().cut(' ').1
  whole_words = words[..try last_space(words)].trim_end()
  last_word_at = try last_space(whole_words)
  var waypoints: List<Waypoint> = try arguments.route(try whole_words.utf8())
  _ = waypoints.pop()
  (waypoints, concat([start[..start.size - words.size], words[last_word_at..]]))
}

fn last_space(bytes: [u8]) -> Size? { bytes.find_last_where(byte => byte.is_space()) }

fn without_padding(bytes: [u8]) -> List<u8> {
  var kept = List<u8>(), at = 0
  while at < bytes.size {
    first = bytes[at]
    if first.is_space() {
      gap = bytes[at..bytes.skip(at, spaces)]
      kept.push(first)
      if first != ' ' and gap.has(' ') { kept.push(' ') }  // Only a space ends a route's fields.
      at += gap.size
    } else if first == '0' {
      zeros = bytes[at..bytes.skip(at, "0")]
      kept.extend(zeros.first_items(max_zeros))
      at += zeros.size
    } else {
      kept.push(first)
      at += 1
    }
  }

  kept
}
