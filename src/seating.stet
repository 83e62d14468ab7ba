// Keeps some of the server's connections for producers. Any other connection needs a *seat* to be
// served, and there are fewer seats than connections.

const kept_for_producers = 8

pub shared port Seating = Seats { take_seat, give_back }

// However its connection ends, even in a panic, the seat is given back.
pub unique type Seat { id: Int } cleanup Seating.give_back(id)

// A cleanup may run twice, so this has the seats' ids and not just their number.
pub type Seats { count: Size, taken: Set<Int> = Set(), last_id: Int = 0 }
  claim @taken.size <= @count
  claim every id in @taken { id <= @last_id }
  claim every method { @count == old @count }

pub fn Seats.new(connections: Size) -> Seats {
  // Producers are left eight connections, or half of fewer than sixteen.
  claim result.count == if connections < 16 { connections / 2 } else { connections - 8 }
  claim result.taken.is_empty()

  Seats { count: connections - min(kept_for_producers, connections.ceil_div(2)) }
}

fn Seats.take_seat(edit self) -> Seat? {
  claim (result is none) == (old @taken.size == @count)
  claim @taken.size == old @taken.size + if result is none { 0 } else { 1 }

  if @taken.size == @count { return none }
  @last_id += 1
  @taken.add(@last_id)
  Seat { id: @last_id }
}

fn Seats.give_back(edit self, id: Int) { @taken.swap_remove(id) }
