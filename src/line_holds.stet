// Counts the memory that producers' lines hold, for as long as they take to arrive and be saved.
// This is the room for loading. Nobody waits for it, since whoever has it may be stalled.
import ./ledger { Ledger }
import ./memory

pub shared port LineHolds = LineLedger { open, resize, release }

// One line's room. However its connection ends, even in a panic, it's given back.
pub unique type LineHold { id: Int } cleanup LineHolds.release(id)

// A hold is `too_large` if it wouldn't fit even with no others.
pub type Growth = granted | crowded_out | too_large

// It starts out empty.
pub fn LineHold.new() -> LineHold { LineHold { id: LineHolds.open() } }

// A hold can always shrink. It only grows if all of the holds would still fit under their ceiling.
pub fn LineHold.resize(self, size: Size) -> Growth {
  LineHolds.resize(@id, size, memory.room_under(:lines))
}

// It can grow again afterward.
pub fn LineHold.release(self) { LineHolds.release(@id) }

pub data LineLedger { bytes: Ledger = Ledger() }

fn LineLedger.open(edit self) -> Int { @bytes.open() }

fn LineLedger.resize(edit self, id: Int, size: Size, room: Int) -> Growth {
  // Other lines are never blamed unless they hold something.
  claim if result is :crowded_out { @bytes.total > @bytes.size_of(id) }
  claim (result is :granted) == (Ledger.resize(id: id, size: size, room: room) returned true)

  if @bytes.resize(id, size, room) {
    :granted
  } else if size > room {
    :too_large
  } else {
    :crowded_out
  }
}

fn LineLedger.release(edit self, id: Int) { @bytes.release(id) }
