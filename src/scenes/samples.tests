// The runs that several scenes use. They're loaded on the connection named "ann".
import ./clients { cells_at, expect_listing, send_all, sign_in }

// Each step has a lead, and the piece for each of the fields.
pub fn load_run(run: Str, declared: Str, fields: Str, steps: [(Int, List<Text>)]) {
  send_all("ann", ["BEGIN {run} {declared} fields={fields}"])
  for (lead, pieces) in steps {
    for f, field in fields.split(',').list() {
      send_all("ann", ["PUT {run} {field} {lead} {pieces[f]}"])
    }
  }

  send_all("ann", ["COMMIT {run}"])
}

// A detailed run of temperature and rain.
pub const fine = "fine@2027-01-07T06Z"
pub const begin_fine = "BEGIN {fine} lat=50..51 lon=0..1 hours=0..2 fields=temp,rain"
pub const last_piece_of_fine = "PUT {fine} rain 2 1.5 1.5 3.5 3.5"
pub const open_seven = "POINT temp 50,0 2027-01-07T07Z"
pub const fine_at_seven = "OK 1 done\n2027-01-07T07Z 50,0 temp=1:{fine}+1"

// Signs Ann in, and has her send all of the fine run but its last piece.
pub fn load_most_of_fine() {
  sign_in("ann")
  send_all("ann", [
    begin_fine,
    "PUT {fine} temp 0 0 2 4 6",
    "PUT {fine} temp 1 1 3 5 7",
    "PUT {fine} temp 2 2 4 6 8",
    "PUT {fine} rain 0 0 0 0 0",
    "PUT {fine} rain 1 1 1 3 3",
  ])
}

pub fn load_fine() {
  load_most_of_fine()
  send_all("ann", [last_piece_of_fine, "COMMIT {fine}"])
}

// A run of two pieces, with two values each.
pub const m = "m@2027-01-07T00Z"
pub const begin_m = "BEGIN {m} lat=0 lon=0..1 hours=0..1 fields=t"

pub fn read_m(hour: Int) -> Text {
  expect_listing("PIN", [m])
  cells_at(hour, "t", "0,0")
}

// Signs Ann in, and has her commit a run of that name with one point, whose values are 1 and 2.
pub fn load_tiny_m() {
  sign_in("ann")
  load_run(m, "lat=0 lon=0 hours=0..1", "t", [(0, ["1"]), (1, ["2"])])
}

pub fn begin_at(model: Str, hour: Int) -> Text {
  "BEGIN {model}@2027-01-07T0{hour}Z lat=50..51 lon=0..1 hours=0..1 fields=temp"
}
