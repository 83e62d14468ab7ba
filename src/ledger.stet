// Counts how much of some room each *hold* has. Lines and routes have a ledger each.

pub type Ledger { sizes: Map<Int, Size> = Map(), pub readonly total: Int = 0, last_id: Int = 0 }
  claim @total == @sizes.values().sum()

pub fn Ledger.new() -> Ledger { Ledger {} }

pub fn Ledger.open(edit self) -> Int {
  @last_id += 1
  @last_id
}

pub fn Ledger.resize(edit self, id: Int, size: Size, room: Int) -> Bool {
  // The holds never grow past the room that there is, and one is only refused if they would.
  claim @total <= max(room, old @total)
  claim result
    == (size <= (old self).size_of(id) or old @total - (old self).size_of(id) + size <= room)
  claim @size_of(id) == if result { size } else { (old self).size_of(id) }
  claim every other: Int { other == id or @size_of(other) == (old self).size_of(other) }

  growth = size - @size_of(id)
  if growth > 0 and @total + growth > room { return false }
  @sizes[id] = size
  @total += growth
  true
}

pub fn Ledger.size_of(self, id: Int) -> Size { @sizes.get(id) else 0 }

pub fn Ledger.release(edit self, id: Int) {
  claim @size_of(id) == 0 and @total == old @total - (old self).size_of(id)

  @total -= @sizes.swap_remove(id) else 0
}
