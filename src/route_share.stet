// The fixed share of memory that open cursors' long routes have between them. It's counted in
// waypoints, and nothing else takes from it.
import ./ledger { Ledger }

pub shared port RouteShare = Share { open, resize, release }

// One connection's part of the share. However the connection ends, even in a panic, it's given
// back.
pub unique type Portion { id: Int } cleanup RouteShare.release(id)

// It starts out empty.
pub fn Portion.new() -> Portion { Portion { id: RouteShare.open() } }

// Returns false, and changes nothing, unless all of the portions would still fit.
pub fn Portion.resize(self, size: Size) -> Bool { RouteShare.resize(@id, size) }

pub type Share { capacity: Size, portions: Ledger }
  claim @portions.total <= @capacity
  claim every method { @capacity == old @capacity }

pub fn Share.new(capacity: Size) -> Share { Share { capacity, portions: Ledger() } }

fn Share.open(edit self) -> Int { @portions.open() }

fn Share.resize(edit self, id: Int, size: Size) -> Bool {
  claim result == (old @portions.total - (old self).portions.size_of(id) + size <= @capacity)
  claim @portions.size_of(id) == if result { size } else { (old self).portions.size_of(id) }

  // Whoever asks for no more is never refused.
  claim result or size > (old self).portions.size_of(id)

  @portions.resize(id, size, @capacity)
}

fn Share.release(edit self, id: Int) { @portions.release(id) }
