import tasks
import ./fixtures { run_of }
import ./protocol

// The reader has pinned the run, and has opened cursor 1 with the request.
fn reader_with_cursor(run: Frozen<Run>, request: Str) -> Reader {
  :consult(:open(query)) = protocol.parse(request) else panic("that's a POINT")
  var reader = Reader()
  _ = reader.pin_runs([run], Clock.monotonic())
  _ = reader.open(query)
  reader
}

test "however it's fetched, a timeline has each hour once, with the same readings" (
  sizes: List<u8>,
) {
  run = run_of(
    "m@1970-01-01T05Z lat=0 lon=0 hours=0..12/3 fields=rain",
    (_, lead, _) => lead * lead,
  )
  request = "POINT rain,temp 0,0 1970-01-01T03Z..1970-01-01T22Z"
  var at_once = reader_with_cursor(run, request), in_parts = reader_with_cursor(run, request)
  var rows = List<Row>()
  for count in sizes.map(size => Int(size % 8) + 1) + [20] {
    batch = in_parts.fetch(1, count)
    rows += batch.rows
    if batch.is_last { break }
  }

  expect rows.map(row => Int(row.hour)) == List.filled_by(20, i => 3 + i)
  expect rows == at_once.fetch(1, 100).rows
  expect in_parts.fetch(1, 1) fails :no_cursor
}

test "a fetch that's cut short gets busy, stays connected, and gives the same hours next time" {
  run = run_of("ukv@2027-01-07T00Z lat=50 lon=0 hours=0..2 fields=temp", (_, lead, _) => lead)
  request = "POINT temp 50,0 2027-01-07T00Z..2027-01-07T02Z"
  var reader = reader_with_cursor(run, request), undisturbed = reader_with_cursor(run, request)
  for count in [1, 2] {
    expect tasks.limit_waits(0s, () => reader.fetch(1, count)) fails rejection
      and rejection == :busy
      and not rejection.ends_connection()
    expect reader.fetch(1, count) == undisturbed.fetch(1, count)
  }
}
