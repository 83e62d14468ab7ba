// Shortens a long POINT's or ROUTE's line as it arrives, so that even a full server can read it.
// Its padding is dropped, and its waypoints are set aside. What's left is parsed like any line.
import ./arguments
import ./protocol
import ./routes { Route, Waypoint }
import ./timelines { Query }

const spaces = ascii_set_where(byte => byte.is_space())

// An exponent has three digits at most, so more zeros than this in a row can't change a number.
const max_zeros = 1100

// What's left of a valid line is its fields and two waypoints at most, which can't be this long.
const max_shortened_size = 32 << 10

pub fn is_query(start: [u8]) -> Bool { start.starts_with("POINT ") or start.starts_with("ROUTE ") }

// The waypoints that have been set aside. Past `limit`, the route can't be opened, so they're only
// counted. They're kept in parts, since one growing list would need up to three times the memory.
pub type EarlyWaypoints { limit: Size, count: Size, parts: List<List<Waypoint>> }
  claim @all().size == @kept_count()

pub fn EarlyWaypoints.kept_count(self) -> Size {
  if @count <= @limit { @count } else { 0 }
}

spec fn EarlyWaypoints.all(self) -> List<Waypoint> { @parts.flat_map(part => part) }

fn EarlyWaypoints.add(edit self, take waypoints: List<Waypoint>) {
  @count += waypoints.size
  if @count <= @limit { @parts.push(waypoints) } else { @parts.clear() }
}

// As much of a line as has arrived. `text` is what's left of it.
pub type ShortenedLine { pub readonly early: EarlyWaypoints, pub text: List<u8> }

pub fn ShortenedLine.new(max_waypoints: Size) -> ShortenedLine {
  ShortenedLine { early: EarlyWaypoints { limit: max_waypoints, count: 0, parts: [] }, text: [] }
}

pub fn ShortenedLine.add(edit self, part: [u8]) {
  @text.extend(part)
  if take split_off_waypoints(@text) is some((waypoints, rest)) {
    @early.add(waypoints)
    @text = rest
  }

  @text = without_padding(@text)
}

// This is only false if the line is malformed.
pub fn ShortenedLine.is_short(self) -> Bool { @text.size <= max_shortened_size }

pub fn ShortenedLine.parse(take self) -> LongQuery {
  claim if succeeds {
    result.early == @early and any protocol.parse(text) returned :consult(:open(parsed)) {
      text == @text and parsed == result.rest
    }
  }

  :consult(:open(rest)) = protocol.parse(@text) else panic("only queries are shortened")
  LongQuery { early: take @early, rest }
}

// A well-formed query, whose route is only put together once it has been given room. `rest` lacks
// the early waypoints, so it never leaves this module.
pub type LongQuery { early: EarlyWaypoints, rest: Query }

pub fn LongQuery.waypoint_count(self) -> Size { @early.count + @rest.route.size }

pub fn LongQuery.whole(self) -> Query {
  require @early.kept_count() == @early.count
  claim result.route.size == @waypoint_count()
  claim if @early.count > 0 {
    result.fields == @rest.fields
      and result.route == @early.all() + @rest.route
      and (result.first, result.last) == routes.period(result.route)
  } else {
    result == @rest
  }

  if @early.count == 0 { return @rest }
  var waypoints = List<Waypoint>()
  waypoints.reserve(@waypoint_count())
  for part in @early.parts { waypoints.extend(part) }

  waypoints.extend(@rest.route)
  timelines.along(@rest.fields, Route(waypoints))
}

// The last whole waypoint stays in the line, to be compared with the next. So does anything that's
// malformed, for the parser to reject.
fn split_off_waypoints(start: [u8]) -> (List<Waypoint>, List<u8>)? {
  words = try (try start.strip_prefix("ROUTE ")).trim_start().cut(' ').1
  whole_words = words[..try last_space(words)].trim_end()
  last_word_at = try last_space(whole_words)
  var waypoints: List<Waypoint> = try arguments.route(try whole_words.utf8())
  _ = waypoints.pop()
  (waypoints, concat([start[..start.size - words.size], words[last_word_at..]]))
}

fn last_space(bytes: [u8]) -> Size? { bytes.find_last_where(byte => byte.is_space()) }

fn without_padding(bytes: [u8]) -> List<u8> {
  var kept = List<u8>(), at = 0
  while at < bytes.size {
    first = bytes[at]
    if first.is_space() {
      gap = bytes[at..bytes.skip(at, spaces)]
      kept.push(first)
      if first != ' ' and gap.has(' ') { kept.push(' ') }  // Only a space ends a route's fields.
      at += gap.size
    } else if first == '0' {
      zeros = bytes[at..bytes.skip(at, "0")]
      kept.extend(zeros.first_items(max_zeros))
      at += zeros.size
    } else {
      kept.push(first)
      at += 1
    }
  }

  kept
}
