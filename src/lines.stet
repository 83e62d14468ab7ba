// Reads the lines that a client sends. A long one is only kept while there's room to carry it out.
import server/listener
import ./grid { max_points }
import ./line_holds { Growth, LineHold }
import ./long_queries { EarlyWaypoints }
import ./memory
import ./protocol { Request }
import ./rejection { Rejection }
import ./route_holds { RouteHolds }

const max_line_size = 64 << 10

// Room for the largest grid, with every value at its longest.
const max_producer_line_size = 32 << 20

// Reading and saving a piece briefly takes many times the memory that it keeps. For the largest,
// this covers the longest line too.
const peak_bytes_per_value = 36

// `date` is when the server started to read it. If it has a `refusal`, `bytes` may be just its
// start. A long route's `early_waypoints` are no longer in `bytes`.
pub data Line {
  bytes: List<u8>,
  date: MonotonicTime,
  refusal: Rejection? = none,
  early_waypoints: EarlyWaypoints = EarlyWaypoints(0),
}

pub fn Line.request(self) -> Request {
  if @refusal is some(refusal) { fail refusal }
  protocol.parse(@bytes)
}

// `hold` is given the room that the request needs.
pub fn read(edit connection: listener.Connection, is_producer: Bool, hold: LineHold) -> Line {
  if connection.buffered_size() == 0 { connection.fill_buffer() }
  date = Clock.monotonic()
  if not is_producer {
    return Line { bytes: connection.read_line(max_line_size), date }
  }

  (bytes, is_whole) = read_part(edit connection)

  // Other short requests need no room, and a removal mustn't be refused for the lack of it.
  if is_whole and not bytes.starts_with("PUT ") { return Line { bytes, date } }

  var arrival = Arrival { size: bytes.size, is_whole, line: Line { bytes, date } }
  if long_queries.is_query(arrival.line.bytes) {
    arrival.read_query(edit connection, hold)
    if arrival.is_whole { return take arrival.line }
  }

  arrival.read_rest(edit connection, hold)
  take arrival.line
}

// `size` counts all of the line that has been read, even if it wasn't kept.
data Arrival { size: Size, is_whole: Bool, line: Line }

fn Arrival.next_part(edit self, edit connection: listener.Connection) -> List<u8> {
  (part, is_last) = read_part(edit connection)
  @is_whole = is_last
  @size += part.size
  if @size > max_producer_line_size { fail listener.EndReason.too_long }
  part
}

fn Arrival.read_rest(edit self, edit connection: listener.Connection, hold: LineHold) {
  var growth = hold.resize(peak_memory(@size))
  while growth is :granted and not @is_whole {
    part = @next_part(edit connection)
    growth = hold.resize(peak_memory(@size))
    if growth is :granted { @line.bytes.extend(part) }
  }

  if growth is :granted { return }
  @line = Line { bytes: copy @line.bytes.first_items(max_line_size), date: @line.date }
  hold.release()
  while not @is_whole { _ = @next_part(edit connection) }

  @line.refusal = refusal_of(@line.bytes, @size, growth)
}

// Reads a POINT or a ROUTE to its end, unless it's malformed. It's never refused here. If its
// waypoints don't fit beside the other lines, it waits for the room that's kept for them.
fn Arrival.read_query(edit self, edit connection: listener.Connection, hold: LineHold) {
  @line.early_waypoints = EarlyWaypoints(RouteHolds.capacity())
  while @shorten_until(edit connection, size => hold.resize(size) is not :granted) {
    _ = memory.with_room_for_route(() => {
      hold.release()
      connection.mark_idle()  // The line's time starts again, since the wait wasn't its sender's.
      @shorten_until(edit connection, size => size == 0)
    }) else fail listener.EndReason.draining
  }
}

// Reads and shortens the line. Before each part, `should_stop` is given the memory that the
// waypoints take. Returns whether it said to stop.
fn Arrival.shorten_until(
  edit self,
  edit connection: listener.Connection,
  should_stop: fn(Size) -> Bool,
) -> Bool {
  while not @is_whole {
    @line.bytes = @line.early_waypoints.shorten(@line.bytes)
    if @line.bytes.size > long_queries.max_shortened_size { break }
    count = route_holds.counted(@line.early_waypoints.kept_count())
    if should_stop(count * memory.bytes_per_waypoint) { return true }
    part = @next_part(edit connection)
    @line.bytes.extend(part)
  }

  false
}

// Returns up to 64 KiB more of a line, and whether that's the end of it.
fn read_part(edit connection: listener.Connection) -> (List<u8>, Bool) {
  rest = connection.read_line(max_line_size) catch :too_long {
    return (connection.read_exact(max_line_size), false)
  }

  (rest, true)
}

fn peak_memory(line_size: Size) -> Size {
  min(line_size.ceil_div(2), max_points) * peak_bytes_per_value
}

// Says why a line that had no room is refused. A PUT whose first words are wrong is still told so.
fn refusal_of(start: [u8], size: Size, growth: Growth) -> Rejection {
  _ = protocol.parse(start) catch rejection {
    is_about_first_words =
      start.starts_with("PUT ") and rejection is :bad_run | :bad_fields | :bad_hours
    if start.size == size or is_about_first_words { return rejection }
  }

  if growth is :too_large { return :full }
  if memory.is_full() or memory.room_under(:lines) < peak_memory(size) { :full } else { :busy }
}
