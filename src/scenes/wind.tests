// A reader asks for the wind's speed.
import server/scenarios { power_loss, start }
import /src/main { with_server }
import ./clients { cells_at, expect_listing, fetch_cells, open_cursor, send, send_all, sign_in }
import ./samples { load_run }

with scenarios

const ukv = "ukv@2027-01-07T00Z"
const glob = "glob@2027-01-07T00Z"

// The reader has pinned a detailed run, whose wind reverses, and a global one.
fn with_winds(scenario: fn()) {
  with_server(() => {
    sign_in("ann")
    load_run(ukv, "lat=50..51 lon=0..1 hours=0..2/2", "u,v", [
      (0, ["3 -3 3 -3", "4 4 4 4"]),
      (2, ["-3 -3 -3 -3", "-4 -4 -4 -4"]),
    ])
    load_run(glob, "lat=48..52/4 lon=0..4/4 hours=0..6/3", "v,temp,u", [
      (0, ["1 1 1 1", "7 7 7 7", "1 1 1 1"]),
      (3, ["3 3 3 3", "7 7 7 7", "2 2 2 2"]),
      (6, ["12 12 12 12", "7 7 7 7", "5 5 5 5"]),
    ])
    expect_listing("PIN", [ukv, glob])
    scenario()
  })
}

test "a timeline of the wind's speed passes through a calm, and on to the next run" {
  with_winds(() => {
    expect fetch_cells(open_cursor("POINT wind_speed 50,0 2027-01-07T00Z..2027-01-07T06Z"), 9) == [
      "wind_speed=5:{ukv}+0",
      "wind_speed=0:{ukv}+0..2",
      "wind_speed=5:{ukv}+2",
      "wind_speed=3.606:{glob}+3",
      "wind_speed=6.708:{glob}+3..6",
      "wind_speed=9.849:{glob}+3..6",
      "wind_speed=13:{glob}+6",
    ]
  })
}

test "the speed is given between grid points, and counts as one of a request's fields" {
  with_winds(() => {
    expect cells_at(0, "u,wind_speed,temp,v", "50,0.5")
      == "u=0:{ukv}+0 wind_speed=4:{ukv}+0 temp=7:{glob}+0 v=4:{ukv}+0"

    others = List.filled_by(31, i => "f{i}").join(",")
    expect cells_at(0, "{others},wind_speed").ends_with(" wind_speed=5:{ukv}+0")
    for fields in ["wind_speed", "{others},u"] {
      expect send("reader", "POINT {fields},wind_speed 50,0 2027-01-07T00Z") == "ERR bad_fields"
    }
  })
}

test "a route's speed is taken at the place reached by each hour" {
  with_winds(() => {
    route = open_cursor("ROUTE wind_speed 50,0.5@2027-01-07T00Z 50,3.5@2027-01-07T03Z")
    expect fetch_cells(route, 9) == [
      "wind_speed=4:{ukv}+0",
      "wind_speed=2.134:{glob}+0..3",
      "wind_speed=2.867:{glob}+0..3",
      "wind_speed=3.606:{glob}+3",
    ]
  })
}

test "the speed follows the cursor's choice" {
  with_winds(() => {
    expect_listing("USE glob", [glob])
    expect cells_at(0, "wind_speed") == "wind_speed=1.414:{glob}+0"
    expect_listing("USE ukv", [ukv])
    expect cells_at(2, "wind_speed") == "wind_speed=5:{ukv}+2"
    expect cells_at(3, "wind_speed") == "wind_speed=gap:not_chosen"
  })
}

test "a gap in the speed has one of the usual reasons" {
  with_winds(() => {
    expect_listing("USE", [ukv, glob])
    expect cells_at(7, "wind_speed") == "wind_speed=gap:no_hour"
    expect cells_at(0, "wind_speed", "60,0") == "wind_speed=gap:no_area"
    send_all("ann", ["DROP {ukv}", "DROP {glob}"])
    expect_listing("PIN", [])
    expect cells_at(0, "wind_speed") == "wind_speed=gap:no_field"
  })
}

test "a producer's own speed is given as it was sent" {
  with_server(() => {
    sign_in("ann")
    own = "own@2027-01-07T00Z"
    load_run(own, "lat=10..10 lon=10..10 hours=0", "u,v,wind_speed", [(0, ["3", "4", "9"])])
    expect_listing("PIN", [own])
    expect cells_at(0, "wind_speed", "10,10") == "wind_speed=9:{own}+0"
  })
}

test "the largest and smallest speeds need no piece of their own, and are there after a restart" {
  with_server(() => {
    sign_in("ann")
    (big, declared) = ("big@2027-01-07T00Z", "lat=20..20 lon=20..20 hours=0..1")
    expect send("ann", "BEGIN {big} {declared} fields=u,v") == "OK 4"
    load_run(big, declared, "u,v", [(0, ["1000000", "-1000000"]), (1, ["0.001", "0.001"])])
    power_loss()
    start([])
    expect_listing("PIN", [big])
    expect cells_at(0, "wind_speed", "20,20") == "wind_speed=1414213.562:{big}+0"
    expect cells_at(1, "wind_speed", "20,20") == "wind_speed=0.001:{big}+1"
  })
}
