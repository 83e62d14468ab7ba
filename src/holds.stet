// Counts the memory that producers' lines hold, for as long as they take to arrive and be saved.
// Nobody waits for it, since whoever has it may be stalled.
import ./ledger { Ledger }
import ./memory

pub shared port Holds = HeldLines { open, resize, release }

// However its connection ends, even in a panic, its room is given back.
pub unique type Hold { id: Int } cleanup Holds.release(id)

pub type Growth = granted | crowded_out | too_large

// It starts out empty.
pub fn Hold.new() -> Hold { Hold { id: Holds.open() } }

// Unless all of the holds would still fit under their ceiling, it changes nothing and says why.
pub fn Hold.grow_to(self, size: Size) -> Growth {
  Holds.resize(@id, size, memory.room_for(:request))
}

pub fn Hold.shrink_to(self, size: Size) { _ = Holds.resize(@id, size, 0) }

pub data HeldLines { bytes: Ledger = Ledger() }

fn HeldLines.open(edit self) -> Int { @bytes.open() }

fn HeldLines.resize(edit self, id: Int, size: Size, room: Int) -> Growth {
  // Other lines are never blamed unless they hold something.
  claim if result is :crowded_out { @bytes.total > @bytes.size_of(id) }
  claim (result is :granted) == (Ledger.resize(id: id, size: size, room: room) returned true)

  if @bytes.resize(id, size, room) {
    :granted
  } else if size > room {
    :too_large
  } else {
    :crowded_out
  }
}

fn HeldLines.release(edit self, id: Int) { @bytes.release(id) }
