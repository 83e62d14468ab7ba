// Takes in a client's next line, and finds it room as it arrives.
import server/listener
import ./line_holds { LineHold }
import ./lines { Arrival }
import ./long_queries { LongQuery, ShortenedLine }
import ./memory
import ./refusals
import ./rejection { Rejection }
import ./route_holds { RouteHolds }

pub type Line =
  | whole(bytes: List<u8>, date: MonotonicTime)
  | long_query(LongQuery)  // A POINT or a ROUTE of over 64 KiB, which was parsed as it arrived.
  | rejected(Rejection)    // There was no room for it, or it was a malformed long query.

// `hold` is given the room that the request needs.
pub fn next_line(edit connection: listener.Connection, is_producer: Bool, hold: LineHold) -> Line {
  date = lines.wait_for_start(edit connection)
  if not is_producer { return :whole(lines.read_short(edit connection), date) }

  var arrival = Arrival()
  start = arrival.next_part(edit connection)

  // Other short requests need no room, and a removal mustn't be refused for the lack of it.
  if arrival.is_complete and not start.starts_with("PUT ") { return :whole(start, date) }

  {
    if long_queries.is_query(start) {
      Line.long_query(read_query(edit connection, edit arrival, start, hold))
    } else {
      Line.whole(read_rest(edit connection, edit arrival, start, hold), date)
    }
  } catch Rejection(reason) {
    :rejected(reason)
  }
}

// Returns `start` and the rest of its line, which is only kept while there's room to carry it out.
// Otherwise it's read to its end and refused.
fn read_rest(
  edit connection: listener.Connection,
  edit arrival: Arrival,
  take start: List<u8>,
  hold: LineHold,
) -> List<u8> {
  var bytes = start, growth = hold.resize(memory.needed_for_line(arrival.size))
  while growth is :granted and not arrival.is_complete {
    part = arrival.next_part(edit connection)
    growth = hold.resize(memory.needed_for_line(arrival.size))
    if growth is :granted { bytes.extend(part) }
  }

  if growth is :granted { return bytes }

  // The rest may be slow to come, so the line gives up its memory first.
  bytes = copy bytes.first_items(lines.max_part_size)
  hold.release()
  arrival.skip_rest(edit connection)
  fail refusals.reason(bytes, arrival.size, growth)
}

// Reads a POINT or a ROUTE, which is never refused here if it's well formed. Only its waypoints
// need room, and if they don't fit beside the other lines, it waits for a turn.
fn read_query(
  edit connection: listener.Connection,
  edit arrival: Arrival,
  start: [u8],
  hold: LineHold,
) -> LongQuery {
  var line = ShortenedLine(RouteHolds.capacity())
  line.add(start)
  while not arrival.is_complete and line.is_short() {
    if hold.resize(waypoint_memory(line)) is :granted {
      line.add(arrival.next_part(edit connection))
    } else {
      read_in_turn(edit connection, edit arrival, edit line, hold)
    }
  }

  // Only a malformed line stays long. It takes room like any other, so that its fault can be named.
  if not arrival.is_complete {
    line.text = read_rest(edit connection, edit arrival, line.text, hold)
  }

  line.parse()
}

// Waits for the room that's kept for one arriving route, and reads on in it.
fn read_in_turn(
  edit connection: listener.Connection,
  edit arrival: Arrival,
  edit line: ShortenedLine,
  hold: LineHold,
) {
  memory.with_room_for_route(() => {
    hold.release()
    connection.mark_idle()  // The line's time starts again, since the wait wasn't its sender's.

    // A route that outgrows the share drops its waypoints. It then gives up its turn, so that it
    // keeps nobody waiting if it stalls.
    while not arrival.is_complete and line.is_short() and waypoint_memory(line) > 0 {
      line.add(arrival.next_part(edit connection))
    }
  }) else fail listener.EndReason.draining
}

fn waypoint_memory(line: ShortenedLine) -> Size {
  route_holds.counted(line.early.kept_count()) * memory.bytes_per_waypoint
}
