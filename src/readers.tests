import tasks
import ./fixtures { run_of }
import ./protocol

fn reader_with_cursor() -> Reader {
  run = run_of("ukv@2027-01-07T00Z lat=50 lon=0 hours=0..2 fields=temp", (_, lead, _) => lead)
  :consult(:open(query)) =
    protocol.parse("POINT temp 50,0 2027-01-07T00Z..2027-01-07T02Z") else panic("that's a POINT")
  var reader = Reader()
  _ = reader.pin_runs([run], Clock.monotonic())
  _ = reader.open(query)
  reader
}

test "a fetch that's cut short gets busy, stays connected, and gives the same hours next time" {
  var reader = reader_with_cursor(), undisturbed = reader_with_cursor()
  for count in [1, 2] {
    expect tasks.limit_waits(0s, () => reader.fetch(1, count)) fails rejection
      and rejection == :busy
      and not rejection.ends_connection()
    expect reader.fetch(1, count) == undisturbed.fetch(1, count)
  }
}
