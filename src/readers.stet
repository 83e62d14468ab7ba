// One connection's pinned runs, its choice among them, and the cursors that are open on them.
import cores
import ./choices { Choice }
import ./declaration { Fields }
import ./memory
import ./rejection { Rejection }
import ./route_holds
import ./runs { Run }
import ./stitching { Lineup }
import ./timelines { Cursor, Query, Row, answers }

// A pin keeps dropped runs in memory, so it can't be held forever.
const pin_lifetime = 15m
const max_cursors = 8
const max_rows_per_fetch = 240

// A cursor ends with its pin, so it never sees another set of runs. `choice` is for the cursors
// that are still to be opened, and each keeps its own copy.
type Pin {
  lineup: Lineup,
  ends: MonotonicTime,
  choice: Choice = choices.everything,
  cursors: Map<Int, Cursor> = Map(),
}
  claim every _, cursor in @cursors { cursor.next_hour() <= cursor.query.last }

// Ids are never used twice, so an ended cursor's id can't fetch from a later one.
pub type Reader { pin: Pin?, last_cursor_id: Size }
  claim if @pin is some(pin) {
    every id, _ in pin.cursors { id <= @last_cursor_id }
  }
  claim every method except [pin_runs] { @keeps_runs_of(old self) }
  claim every method except [pin_runs, choose] { @keeps_choice_of(old self) }
  // Only a fetch moves a cursor, and a later choice doesn't reach it.
  claim every method except [fetch] {
    every id: Int {
      if (old self).cursor(id) is some(was) and @cursor(id) is some(now) { now == was }
    }
  }

pub spec fn Reader.lineup(self) -> Lineup? { @pin?.lineup }

// A pin may have ended, but its runs haven't changed, and no other pin has begun.
pub spec fn Reader.keeps_runs_of(self, was: Reader) -> Bool {
  @lineup() is none or @lineup() == was.lineup()
}

pub spec fn Reader.choice(self) -> Choice? { @pin?.choice }

pub spec fn Reader.keeps_choice_of(self, was: Reader) -> Bool {
  @choice() is none or @choice() == was.choice()
}

pub spec fn Reader.cursor(self, id: Int) -> Cursor? { (try @pin).cursors.get(id) }

spec fn Reader.keeps_cursors_but(self, id: Int, was: Reader) -> Bool {
  every other: Int { other == id or @cursor(other) == was.cursor(other) }
}

pub fn Reader.new() -> Reader { Reader { pin: none, last_cursor_id: 0 } }

// Returns the runs' names, with the most preferred first.
pub fn Reader.pin_runs(edit self, available: [Frozen<Run>], now: MonotonicTime) -> List<Text> {
  claim @pin is some(pin)
    and is_permutation(pin.lineup.runs, available)
    and pin.choice == choices.everything
    and pin.cursors.is_empty()
    and pin.ends == now + pin_lifetime

  lineup = Lineup(available)
  names = lineup.runs.map(run => run.id.text())
  @pin = Pin { lineup, ends: now + pin_lifetime }
  names
}

// Returns the names of the runs that the choice has a term for.
pub fn Reader.choose(edit self, take choice: Choice) -> List<Text> {
  // It replaces the whole choice, and leaves the pin's runs, its end and its cursors alone.
  claim if old @pin is some(was) {
    succeeds and @pin is some(now) and identical(now, Pin { ..was, choice })
  } else {
    fails :no_pin and identical(self, old self)
  }

  edit pin = @pin else fail Rejection.no_pin
  pin.choice = choice
  pin.lineup.chosen_runs(pin.choice).map(run => run.id.text())
}

pub fn Reader.pin_end(self) -> MonotonicTime? { @pin?.ends }

pub fn Reader.counted_waypoints(self) -> Size {
  (@pin else return 0).cursors
    .map((_, cursor) => route_holds.counted(cursor.query.route.size))
    .sum()
}

pub fn Reader.unpin(edit self) { @pin = none }

pub fn Reader.unpin_if_expired(edit self, now: MonotonicTime) {
  claim if old @pin is some(pin) and now < pin.ends {
    identical(self, old self)
  } else {
    @pin is none
  }

  if @pin is some(pin) and now >= pin.ends { @unpin() }
}

pub spec fn Reader.may_open(self) -> Bool { @pin is some(pin) and pin.cursors.size < max_cursors }

pub fn Reader.check_may_open(self) {
  claim if @pin is none {
    fails :no_pin
  } else if @may_open() {
    succeeds
  } else {
    fails :too_many_cursors
  }

  pin = @pin else fail Rejection.no_pin
  if pin.cursors.size >= max_cursors { fail Rejection.too_many_cursors }
}

pub data Opened { id: Int, hour_count: Int }

pub fn Reader.open(edit self, take query: Query) -> Opened {
  claim succeeds == (old self).may_open()
  claim if fails { identical(self, old self) }
  claim if succeeds {
    @cursor(result.id) is some(cursor)
      and cursor.query == query
      and cursor.choice == (old self).choice()
      and cursor.fetched == 0
      and result.hour_count == query.last + 1 - query.first
      and result.id > old @last_cursor_id
      and @keeps_cursors_but(result.id, old self)
  }

  @check_may_open()
  edit pin = @pin else panic("a reader who may open a cursor has a pin")
  @last_cursor_id += 1
  cursor = Cursor(query, pin.choice)
  opened = Opened { id: @last_cursor_id, hour_count: cursor.hours_left() }
  pin.cursors[opened.id] = cursor
  opened
}

pub data Batch { fields: Fields, rows: List<Row>, is_last: Bool }

// The cursor is closed after its last row.
pub fn Reader.fetch(edit self, id: Int, max_rows: Int) -> Batch {
  require max_rows >= 1

  // A fetch that fails loses no hours, and an open cursor is only refused if the server is busy.
  claim if fails { identical(self, old self) }
  claim if (old self).cursor(id) is none { fails } else { succeeds or fails :busy }
  claim @keeps_cursors_but(id, old self)

  // It gives the hours that come next, at least one of them, from the pinned runs.
  claim if succeeds and (old self).cursor(id) is some(was) and (old self).lineup() is some(lineup) {
    hours_left = was.query.last + 1 - was.next_hour()
    result.fields == was.query.fields
      and result.rows.size >= 1
      and result.rows.size == min(min(max_rows, max_rows_per_fetch), hours_left)
      and every i, row in result.rows {
        row.hour == was.next_hour() + i and answers(row, was.query, was.choice, lineup)
      }
  }

  // It says `done` exactly at the last hour, and until then the cursor waits at the next one.
  claim if succeeds and (old self).cursor(id) is some(was) {
    reached = was.next_hour() + result.rows.size
    result.is_last == (reached == was.query.last + 1) and match @cursor(id) {
      some(now) => not result.is_last
        and now.query == was.query
        and now.choice == was.choice
        and now.next_hour() == reached
      none => result.is_last
    }
  }

  edit pin = @pin else fail Rejection.no_pin
  edit cursor = pin.cursors.get(id) else fail Rejection.no_cursor

  // With hundreds of runs this can take a second, and other clients mustn't wait for it. The cursor
  // only moves afterward, so that no hour is lost if it's stopped.
  count = min(min(max_rows, max_rows_per_fetch), cursor.hours_left())
  rows = memory.with_room_for_rows(count * cursor.query.fields.size, () => {
    cores.compute(() => cursor.next_rows(pin.lineup, count))
  }) else fail Rejection.busy

  cursor.advance(count)
  batch = Batch { fields: cursor.query.fields, rows, is_last: cursor.hours_left() == 0 }
  if batch.is_last { pin.cursors.swap_remove(id) }
  batch
}

pub fn Reader.close(edit self, id: Int) {
  claim @cursor(id) is none and @keeps_cursors_but(id, old self)

  edit pin = @pin else fail Rejection.no_pin
  if pin.cursors.swap_remove(id) is none { fail Rejection.no_cursor }
}
