// Shares out the server's memory. Once 75% of it is in use, the runtime stops any request that
// needs much, and its client is reset. So each use of memory has a ceiling, which leaves room for
// the later ones. Above them all there's room to remove a run, and 2% for long routes. That leaves
// 5% for the rows that are being worked out, and for the little that each connection needs.
import runtime
import server/slots
import ./declaration { max_fields, max_leads }
import ./grid { max_points }
import ./rejection { Rejection }

// Each is this percentage of the limit, less `kept_size`.
pub table Ceiling | percent: Int {
  new_piece       | 66
  new_run         | 68  // Beginning one, or committing it.
  lines           | 68  // What pieces take while they're being read and saved.
}

// This was measured for removing a run with the longest names. Committing or listing takes less.
const work_per_piece = 640
const removal_size = max_fields * max_leads * work_per_piece

// Under a small limit, 5% isn't enough for even one large fetch. A tiny one can't hold the run that
// takes the most to remove, and has to have room for something.
fn kept_size() -> Size { min(removal_size + (4 << 20), limit() / 5 * 2) }

fn limit() -> Size { runtime.read(:memory_limit) else Size.largest() }

// Under a very small limit, some of the program's code counts too.
fn lasting_size() -> Int {
  (runtime.read(:memory_long_lived) else 0) + (runtime.read(:code_memory) else 0)
}

// Returns how far the server's runs are below the ceiling. It's negative if they're above it.
pub fn room_under(ceiling: Ceiling) -> Int {
  limit() / 100 * ceiling.percent - kept_size() - lasting_size()
}

pub fn is_full() -> Bool { room_under(:new_piece) < 0 }

// Reading and saving a piece briefly takes many times the memory that it keeps. For the largest,
// this covers the longest line too.
const work_per_value = 36

// A line is taken to have a value for every two bytes, up to the most that a piece can have.
pub fn needed_for_line(line_size: Size) -> Size {
  min(line_size.ceil_div(2), max_points) * work_per_value
}

// A waypoint has 12 bytes, and a list's memory is rounded up.
pub const bytes_per_waypoint = 16

// How many waypoints the open long routes may have between them. Their share is 1% of the limit.
pub fn waypoints_in_share() -> Size { limit() / 100 / bytes_per_waypoint }

// The other 1% is for one route that's still arriving. Returns none if the wait is cut short.
pub fn with_room_for_route<R, E>(work: fn() -> R fails E) -> R? {
  slots.run_when_free("routes", () => 1, forever, work)
}

// Work on all of a run's pieces takes turns at the room that's kept for a removal.
pub fn with_room_for_run<R, E>(piece_count: Size, work: fn() -> R fails E) -> R {
  size = piece_count * work_per_piece
  slots.run_when_free_by_size("runs", size, removal_size, forever, work) else fail Rejection.busy
}

// A row's readings are made on a helper thread, and are then copied from it.
const work_per_cell = 256

// Large fetches take turns at a 64th of the limit. A turn ends before the reply is sent, so it
// never waits for a client. Returns none if the wait or the work is cut short.
pub fn with_room_for_rows<R>(cell_count: Size, work: fn() -> R?) -> R? {
  size = cell_count * work_per_cell
  if size <= 64 << 10 { return work() }
  try slots.run_when_free_by_size("rows", size, limit() / 64, forever, work)
}

// The runtime also holds the requests from one address to a share of the memory. The ceilings take
// the place of that for a producer, so readers at its address can't use its share up.
pub fn leave_address_share() { runtime.set_tenant(0) }
