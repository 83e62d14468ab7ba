// Runs and places for the tests.
import ./declaration { Declaration, Name, RunId }
import ./grid { Place }
import ./hours { Lead }
import ./protocol
import ./runs { Run }
import ./values { Piece, Value }

// Makes the run that `BEGIN {declaration}` would. `value` is given a field, a lead and a position
// in the piece.
pub fn run_of(declaration: Str, value: pure fn(Name, Lead, Int) -> Int) -> Frozen<Run> {
  :produce(:begin(id, declared)) =
    protocol.parse("BEGIN {declaration}") else panic("that's a BEGIN")
  Frozen.of(runs.assemble(id, declared, (field, lead) => {
    Piece(List.filled_by(declared.grid.point_count(), point => Value(value(field, lead, point))))
  }))
}

// In tenths of a degree.
pub fn place(north: Int, east: Int) -> Place {
  Place { latitude: north * 100_000, longitude: east * 100_000 }
}
