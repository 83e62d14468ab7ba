// Reads the lines that a client sends.
import server/listener

// `date` is when the server started to read it.
pub data Line { bytes: List<u8>, date: MonotonicTime }

pub fn read(edit connection: listener.Connection, max_size: Int) -> Line {
  if connection.buffered_size() == 0 { connection.fill_buffer() }
  date = Clock.monotonic()
  Line { bytes: connection.read_line(max_size), date }
}
