// Reads a connection's lines, either whole or a part at a time.
import server/listener

// This is also the longest line that may be sent without signing in.
pub const max_part_size = 64 << 10

// Room for the largest grid, with every value at its longest.
const max_line_size = 32 << 20

// Returns the next line's *date*, which is when the server starts to read it.
pub fn wait_for_start(edit connection: listener.Connection) -> MonotonicTime {
  if connection.buffered_size() == 0 { connection.fill_buffer() }
  Clock.monotonic()
}

pub fn read_short(edit connection: listener.Connection) -> List<u8> {
  connection.read_line(max_part_size)
}

// How much of a line has been read, whether or not it was kept.
pub type Arrival { pub readonly size: Size, pub readonly is_complete: Bool }

pub fn Arrival.new() -> Arrival { Arrival { size: 0, is_complete: false } }

pub fn Arrival.next_part(edit self, edit connection: listener.Connection) -> List<u8> {
  (part, is_last) = read_part(edit connection)
  @is_complete = is_last
  @size += part.size
  if @size > max_line_size { fail listener.EndReason.too_long }
  part
}

pub fn Arrival.skip_rest(edit self, edit connection: listener.Connection) {
  while not @is_complete { _ = @next_part(edit connection) }
}

// Returns up to 64 KiB more of a line, and whether that's the end of it.
fn read_part(edit connection: listener.Connection) -> (List<u8>, Bool) {
  rest = read_short(edit connection) catch :too_long {
    return (connection.read_exact(max_part_size), false)
  }

  (rest, true)
}
