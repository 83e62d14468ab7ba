// Reads the lines that a client sends. A long one is only kept while there's room to carry it out.
import server/listener
import ./grid { max_points }
import ./holds { Hold }
import ./memory
import ./protocol { Request }
import ./rejection { Rejection }

const max_line_size = 64 << 10

// Room for the largest grid, with every value at its longest.
const max_producer_line_size = 32 << 20

// Reading and saving a piece briefly takes many times the memory that it keeps. For the largest,
// this covers the longest line too.
const peak_bytes_per_value = 36

// `date` is when the server started to read it. If it has a `refusal`, `bytes` may be just its
// start.
pub data Line { bytes: List<u8>, date: MonotonicTime, refusal: Rejection? = none }

pub fn Line.request(self) -> Request {
  if @refusal is some(refusal) { fail refusal }
  protocol.parse(@bytes)
}

// `hold` is given the room that the request needs.
pub fn read(edit connection: listener.Connection, is_producer: Bool, hold: Hold) -> Line {
  if connection.buffered_size() == 0 { connection.fill_buffer() }
  date = Clock.monotonic()
  if not is_producer {
    return Line { bytes: connection.read_line(max_line_size), date }
  }

  var (bytes, is_whole) = read_part(edit connection)

  // Other short requests need no room, and a removal mustn't be refused for the lack of it.
  if is_whole and not bytes.starts_with("PUT ") { return Line { bytes, date } }

  var size = bytes.size, has_room = hold.grow_to(peak_memory(size))
  while not is_whole {
    (part, is_last) = read_part(edit connection)
    is_whole = is_last
    size += part.size
    if size > max_producer_line_size { fail listener.EndReason.too_long }
    if not has_room { continue }
    has_room = hold.grow_to(peak_memory(size))
    if has_room {
      bytes.extend(part)
    } else {
      bytes = copy bytes[..max_line_size]
      hold.shrink_to(0)
    }
  }

  refusal = if has_room { none } else { some(refusal_of(bytes, size)) }
  Line { bytes, date, refusal }
}

// Returns up to 64 KiB more of a line, and whether that's the end of it.
fn read_part(edit connection: listener.Connection) -> (List<u8>, Bool) {
  rest = connection.read_line(max_line_size) catch :too_long {
    return (connection.read_exact(max_line_size), false)
  }

  (rest, true)
}

fn peak_memory(line_size: Size) -> Size {
  min(line_size.ceil_div(2), max_points) * peak_bytes_per_value
}

// Says why a line that had no room is refused. A PUT whose first words are wrong is still told so.
fn refusal_of(start: [u8], size: Size) -> Rejection {
  _ = protocol.parse(start) catch rejection {
    is_about_first_words =
      start.starts_with("PUT ") and rejection is :bad_run | :bad_fields | :bad_hours
    if start.size == size or is_about_first_words { return rejection }
  }

  if memory.is_full() or memory.room_for(:request) < peak_memory(size) { :full } else { :busy }
}
