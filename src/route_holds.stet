// Counts the waypoints that open cursors' long routes hold. They have a fixed share of the memory,
// which is apart from the room for loading, and nothing else takes from it.
import ./ledger { Ledger }

const max_short_route = 200

// How many of a route's waypoints count. A short route is part of what each connection is allowed.
pub fn counted(waypoint_count: Size) -> Size {
  if waypoint_count <= max_short_route { 0 } else { waypoint_count }
}

pub shared port RouteHolds = RouteLedger { capacity, open, resize, release }

// One connection's part of the share. However the connection ends, even in a panic, it's given
// back.
pub unique type RouteHold { id: Int } cleanup RouteHolds.release(id)

// It starts out empty.
pub fn RouteHold.new() -> RouteHold { RouteHold { id: RouteHolds.open() } }

// Returns false, and changes nothing, unless all of the holds would still fit.
pub fn RouteHold.resize(self, size: Size) -> Bool { RouteHolds.resize(@id, size) }

pub type RouteLedger { room: Size, waypoints: Ledger }
  claim @waypoints.total <= @room
  claim every method { @room == old @room }

pub fn RouteLedger.new(room: Size) -> RouteLedger { RouteLedger { room, waypoints: Ledger() } }

fn RouteLedger.capacity(self) -> Size { @room }

fn RouteLedger.open(edit self) -> Int { @waypoints.open() }

fn RouteLedger.resize(edit self, id: Int, size: Size) -> Bool {
  claim result == (old @waypoints.total - (old self).waypoints.size_of(id) + size <= @room)
  claim @waypoints.size_of(id) == if result { size } else { (old self).waypoints.size_of(id) }

  // Whoever asks for no more is never refused.
  claim result or size > (old self).waypoints.size_of(id)

  @waypoints.resize(id, size, @room)
}

fn RouteLedger.release(edit self, id: Int) { @waypoints.release(id) }
