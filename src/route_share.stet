// The fixed share of memory that open cursors' long routes have between them. It's counted in
// waypoints, and nothing else takes from it.
import ./ledger { Ledger }

const max_short_route = 200

// How many of a route's waypoints count. A short route is part of what each connection is allowed.
pub fn counted(waypoint_count: Size) -> Size {
  if waypoint_count <= max_short_route { 0 } else { waypoint_count }
}

pub shared port RouteShare = Share { capacity, open, resize, release }

// One connection's part of the share. However the connection ends, even in a panic, it's given
// back.
pub unique type Portion { id: Int } cleanup RouteShare.release(id)

// It starts out empty.
pub fn Portion.new() -> Portion { Portion { id: RouteShare.open() } }

// Returns false, and changes nothing, unless all of the portions would still fit.
pub fn Portion.resize(self, size: Size) -> Bool { RouteShare.resize(@id, size) }

pub type Share { size: Size, portions: Ledger }
  claim @portions.total <= @size
  claim every method { @size == old @size }

pub fn Share.new(size: Size) -> Share { Share { size, portions: Ledger() } }

fn Share.capacity(self) -> Size { @size }

fn Share.open(edit self) -> Int { @portions.open() }

fn Share.resize(edit self, id: Int, size: Size) -> Bool {
  claim result == (old @portions.total - (old self).portions.size_of(id) + size <= @size)
  claim @portions.size_of(id) == if result { size } else { (old self).portions.size_of(id) }

  // Whoever asks for no more is never refused.
  claim result or size > (old self).portions.size_of(id)

  @portions.resize(id, size, @size)
}

fn Share.release(edit self, id: Int) { @portions.release(id) }
