// Counts the memory that connections hold for as long as their clients like, such as a long line's.
// Nobody waits for it, since whoever has it may be stalled.
import ./memory { Use }

pub shared port Holds = Ledger { open, resize, release }

// However its connection ends, even in a panic, its room is given back.
pub unique type Hold { id: Int, use: Use } cleanup Holds.release(id)

// It starts out empty.
pub fn Hold.new(use: Use) -> Hold { Hold { id: Holds.open(), use } }

// Returns false, and changes nothing, unless all of the holds would still fit under its ceiling.
pub fn Hold.grow_to(self, size: Size) -> Bool { Holds.resize(@id, size, memory.room_for(@use)) }

pub fn Hold.shrink_to(self, size: Size) { _ = Holds.resize(@id, size, 0) }

pub type Ledger { sizes: Map<Int, Size> = Map(), total: Int = 0, last_id: Int = 0 }
  claim @total == @sizes.values().sum()

pub fn Ledger.new() -> Ledger { Ledger {} }

fn Ledger.open(edit self) -> Int {
  @last_id += 1
  @last_id
}

fn Ledger.resize(edit self, id: Int, size: Size, room: Int) -> Bool {
  // The holds never grow past the room that there is, and one is only refused if they would.
  claim @total <= max(room, old @total)
  claim result
    == (size <= (old self).size_of(id) or old @total - (old self).size_of(id) + size <= room)
  claim @size_of(id) == if result { size } else { (old self).size_of(id) }
  claim every other: Int { other == id or @size_of(other) == (old self).size_of(other) }

  growth = size - @size_of(id)
  if growth > 0 and @total + growth > room { return false }
  @sizes[id] = size
  @total += growth
  true
}

fn Ledger.size_of(self, id: Int) -> Size { @sizes.get(id) else 0 }

fn Ledger.release(edit self, id: Int) {
  claim @size_of(id) == 0 and @total == old @total - (old self).size_of(id)

  @total -= @sizes.swap_remove(id) else 0
}
