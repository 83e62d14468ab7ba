import sim

const requests: List<Text> = [
  "BEGIN m@2027-01-07T06Z lat=50..52/0.5 lon=-2..1/0.5 hours=0..6,9..12/3 fields=temp,rain",
  "PUT m@2027-01-07T06Z temp 3 1 2",
  "POINT temp,rain 51.5,-0.1 2027-01-07T06Z..2027-01-08T06Z",
  "ROUTE temp 50,0@2027-01-07T06:30Z 51,1@2027-01-07T08Z",
  "FETCH 1 24",
  "USE ukv+3..36 glob * -ukv@2027-01-07T00Z asof=2027-01-07T06Z",
]

test "a malformed request is told which part is wrong" {
  for (line, reason) in [
    ("", Rejection.unknown_command),
    ("pin", :unknown_command),
    ("PIN now", :bad_arguments),
    ("AUTH", :bad_arguments),
    ("COMMIT m", :bad_run),
    ("BEGIN m@2027-01-07T06Z lon=0 lat=0 hours=0 fields=temp", :bad_arguments),
    ("BEGIN m@2027-01-07T06Z lat=91 lon=0 hours=0 fields=temp", :bad_grid),
    ("BEGIN m@2027-01-07T06Z lat=0 lon=0 hours=1,1 fields=temp", :bad_hours),
    ("BEGIN m@2027-01-07T06Z lat=0 lon=0 hours=0 fields=", :bad_fields),
    ("POINT temp 91,0 2027-01-07T06Z", :bad_place),
    ("POINT temp 0,0 2027-01-07T06Z..2027-01-07T05Z", :bad_hours),
    ("POINT temp,temp 0,0 2027-01-07T06Z", :bad_fields),
    ("ROUTE temp", :bad_arguments),
    ("ROUTE temp 0,0@2027-01-07T06Z 1,1@2027-01-07T06Z", :bad_route),
    ("FETCH 1 0", :bad_arguments),
    ("FETCH 1 9223372036854775808", :bad_arguments),
  ] {
    expect rejection_of(line) == reason
  }
}

test "a line that isn't UTF-8 is a bad choice after USE, and otherwise isn't a command" {
  expect rejection_of(concat(["USE m", [0xe9], "t"])) == :bad_choice
  expect rejection_of(concat([each("USE", "POINT "), [0xe9]])) == :unknown_command
}

fn rejection_of(line: [u8]) -> Rejection? {
  _ = parse(line) catch reason { return reason }
  none
}

test "a damaged request never causes a panic" (junk: List<u8>, number: Int, removed: u8) {
  request = sim.one_of(requests)
  expect rejection_of(request) is none

  at = Sim.below(request.size)
  rest = request.bytes[min(at + removed % 4, request.size)..]
  _ = rejection_of(concat([request.bytes[..at], junk, rest]))
  _ = rejection_of(concat([request.bytes[..at], "{number}", rest]))
}
