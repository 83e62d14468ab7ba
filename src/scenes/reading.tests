// A reader pins the runs, and fetches timelines through cursors.
import server/scenarios { wait }
import /src/main { with_server }
import ./clients { expect_listing, fetch_cells, open_cursor, send, send_all, sign_in }
import ./samples { fine, fine_at_seven, load_fine, load_run, m, open_seven }

with scenarios

const coarse = "coarse@2027-01-07T00Z"

fn load_coarse() {
  send_all("ann", [
    "BEGIN {coarse} lat=48..52/4 lon=0..4/4 hours=6..9/3 fields=temp,rain",
    "PUT {coarse} temp 6 -3 -3 -3 -3",
    "PUT {coarse} temp 9 6 6 6 6",
    "PUT {coarse} rain 6 40 40 40 40",
    "PUT {coarse} rain 9 41 41 41 41",
    "COMMIT {coarse}",
  ])
}

test "a point's timeline is stitched from the runs, and names each value's source" {
  with_server(() => {
    load_fine()
    load_coarse()
    expect send("reader", "PIN") == "OK 2\n{fine}\n{coarse}"
    expect send("reader", "POINT temp,rain 50.5,0.25 2027-01-07T06Z..2027-01-07T10Z") == "OK 1 5"
    expect send("reader", "FETCH 1 2").lines() == [
      "OK 2 more",
      "2027-01-07T06Z 50.5,0.25 temp=2.5:{fine}+0 rain=gap:no_hour",
      "2027-01-07T07Z 50.5,0.25 temp=3.5:{fine}+1 rain=2:{fine}+0..1",
    ]
    expect send("reader", "FETCH 1 99").lines() == [
      "OK 3 done",
      "2027-01-07T08Z 50.5,0.25 temp=4.5:{fine}+2 rain=0.5:{fine}+1..2",
      "2027-01-07T09Z 50.5,0.25 temp=6:{coarse}+9 rain=0.333:{coarse}+6..9",
      "2027-01-07T10Z 50.5,0.25 temp=gap:no_hour rain=gap:no_hour",
    ]
    expect send("reader", "FETCH 1 1") == "ERR no_cursor"
  })
}

test "a route changes runs as it leaves a grid, and its rain is taken at one place for each hour" {
  with_server(() => {
    load_fine()
    load_coarse()
    expect send("reader", "PIN").starts_with("OK 2\n")
    waypoints = "50,0@2027-01-07T06:30Z 51,0@2027-01-07T07Z 53,2@2027-01-07T09Z"
    expect send("reader", "ROUTE rain {waypoints}") == "OK 1 4"
    expect send("reader", "FETCH 1 4").lines() == [
      "OK 4 done",
      "2027-01-07T06Z 50,0 rain=gap:no_hour",
      "2027-01-07T07Z 51,0 rain=3:{fine}+0..1",
      "2027-01-07T08Z 52,1 rain=0.334:{coarse}+6..9",
      "2027-01-07T09Z 53,2 rain=gap:no_area",
    ]
  })
}

test "only the field named rain is read as running totals" {
  with_server(() => {
    sign_in("ann")
    load_run(m, "lat=0 lon=0 hours=0,3", "rain,snow", [(0, ["0", "0"]), (3, ["6", "6"])])
    expect_listing("PIN", [m])
    expect fetch_cells(open_cursor("POINT rain,snow 0,0 2027-01-07T00Z..2027-01-07T03Z"), 9) == [
      "rain=gap:no_hour snow=0:{m}+0",
      "rain=2:{m}+0..3 snow=2:{m}+0..3",
      "rain=2:{m}+0..3 snow=4:{m}+0..3",
      "rain=2:{m}+0..3 snow=6:{m}+3",
    ]
  })
}

test "a run's hours count on through a leap day" {
  with_server(() => {
    sign_in("ann")
    run = "m@2028-02-28T23Z"
    load_run(run, "lat=0 lon=0 hours=0,25", "t", [(0, ["0"]), (25, ["25"])])
    expect_listing("PIN", [run])
    expect send("reader", "POINT t 0,0 2028-02-29T23Z..2028-03-01T01Z") == "OK 1 3"
    expect fetch_cells("1", 3) == ["t=24:{run}+0..25", "t=25:{run}+25", "t=gap:no_hour"]
  })
}

test "a pin keeps the runs that are dropped, and doesn't see those that are committed" {
  with_server(() => {
    load_fine()
    expect send("reader", "PIN") == "OK 1\n{fine}"
    expect send("reader", open_seven) == "OK 1 1"

    load_coarse()
    send_all("ann", [
      "DROP {fine}",
      "BEGIN {fine} lat=50 lon=0 hours=1 fields=temp",
      "PUT {fine} temp 1 99",
      "COMMIT {fine}",
    ])
    expect send("reader", "FETCH 1 1") == fine_at_seven
    expect send("reader", "POINT temp 50,0 2027-01-07T09Z") == "OK 2 1"
    expect send("reader", "FETCH 2 1") == "OK 1 done\n2027-01-07T09Z 50,0 temp=gap:no_hour"
  })
}

test "cursors end with their pin" {
  with_server(() => {
    expect send("reader", open_seven) == "ERR no_pin"
    send_all("reader", ["PIN", open_seven, "PIN"])
    expect send("reader", open_seven) == "OK 2 1"
    expect send("reader", "FETCH 1 1") == "ERR no_cursor"
    expect send("reader", "UNPIN") == "OK"
    expect send("reader", "FETCH 2 1") == "ERR no_pin"
  })
}

test "a pin ends after a quarter of an hour, however busy it is" {
  with_server(() => {
    send_all("reader", ["PIN", "POINT temp 0,0 2027-01-07T00Z..2027-01-08T00Z"])
    for _ in 0..3 {
      wait(298s)
      expect send("reader", "FETCH 1 1").starts_with("OK 1 more")
    }

    wait(10s)
    expect send("reader", "FETCH 1 1") == "ERR no_pin"
  })
}

test "a timeline can be any length, but cursors and batches are limited" {
  with_server(() => {
    expect send("reader", "PIN") == "OK 0"
    expect send("reader", "POINT temp 0,0 1970-01-01T00Z..9999-12-31T23Z") == "OK 1 70389528"
    expect send("reader", "FETCH 1 9223372036854775807").starts_with("OK 240 more\n")
    for _ in 2..=8 { send_all("reader", [open_seven]) }

    expect send("reader", open_seven) == "ERR too_many_cursors"
    send_all("reader", ["CLOSE 1", open_seven])
    expect send("reader", "CLOSE 1") == "ERR no_cursor"
  })
}
