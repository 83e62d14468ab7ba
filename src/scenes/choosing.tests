// A reader chooses among its pinned runs.
import tasks
import server/scenarios { wait }
import /src/main { with_server }
import ./clients { cells_at, expect_listing, fetch_cells, open_cursor, send, send_all, sign_in }
import ./samples { fine, load_fine, load_run }

with scenarios

const old_ukv = "ukv@2027-01-05T00Z"
const new_ukv = "ukv@2027-01-07T00Z"
const glob_0 = "glob@2027-01-07T00Z"
const glob_3 = "glob@2027-01-07T03Z"
const from_old_ukv = "temp=9:{old_ukv}+48..54 rain=0:{old_ukv}+48..54"
const glob_3_at_four = "temp=11:{glob_3}+0..3 rain=3:{glob_3}+0..3"

// Each step has a lead, and the temperature and the rain total at all four points.
fn load_level_run(run: Str, declared: Str, steps: [(Int, Int, Int)]) {
  pieces =
    steps.map(((lead, temp, rain)) => (lead, [temp, rain].map(value => " {value}".repeat(4))))
  load_run(run, declared, "temp,rain", pieces)
}

// The reader has pinned two runs of a detailed model, whose feed is late, and two of a global one.
fn with_late_feed(scenario: fn()) {
  with_server(() => {
    sign_in("ann")
    (local, global) = ("lat=50..51 lon=0..1", "lat=48..52/4 lon=0..4/4")
    load_level_run(old_ukv, "{local} hours=48..54/6", [(48, 9, 3), (54, 9, 3)])
    load_level_run(new_ukv, "{local} hours=0..3", [(0, 4, 0), (1, 5, 1), (2, 6, 4), (3, 7, 8)])
    load_level_run(glob_0, "{global} hours=0..6/3", [(0, 0, 0), (3, 3, 6), (6, 6, 21)])
    load_level_run(glob_3, "{global} hours=0..3/3", [(0, 10, 0), (3, 13, 9)])
    expect_listing("PIN", [new_ukv, old_ukv, glob_3, glob_0])
    scenario()
  })
}

test "a window passes over a late feed's old run, at a point or on a route, until the next USE" {
  with_late_feed(() => {
    expect cells_at(4) == from_old_ukv
    expect_listing("USE ukv+0..36 glob", [new_ukv, old_ukv, glob_3, glob_0])
    cells = ["temp=7:{new_ukv}+3 rain=4:{new_ukv}+2..3", glob_3_at_four]
    expect cells_at(3) == cells[0] and cells_at(4) == cells[1]
    route = open_cursor("ROUTE temp,rain 50,0@2027-01-07T03Z 51,1@2027-01-07T04Z")
    expect fetch_cells(route, 2) == cells

    expect_listing("USE", [new_ukv, old_ukv, glob_3, glob_0])
    expect cells_at(4) == from_old_ukv
  })
}

test "each value falls back through the terms, from left to right" {
  with_late_feed(() => {
    expect_listing("USE glob ukv", [glob_3, glob_0, new_ukv, old_ukv])
    expect cells_at(3) == "temp=10:{glob_3}+0 rain=2:{glob_0}+0..3"

    expect_listing("USE ukv+2..2 glob+0..1 ukv", [new_ukv, old_ukv, glob_3, glob_0])
    expect [1, 2, 3, 4, 5].map(hour => cells_at(hour)) == [
      "temp=1:{glob_0}+0..3 rain=2:{glob_0}+0..3",
      "temp=6:{new_ukv}+2 rain=3:{new_ukv}+1..2",
      "temp=10:{glob_3}+0 rain=4:{new_ukv}+2..3",
      glob_3_at_four,
      from_old_ukv,
    ]
  })
}

test "a window inside a run's step gives what the run says there, and nothing on either side" {
  with_late_feed(() => {
    expect_listing("USE {glob_0}+4..4", [glob_0])
    expect cells_at(4) == "temp=4:{glob_0}+3..6 rain=5:{glob_0}+3..6"
    for hour in [3, 5] {
      expect cells_at(hour) == "temp=gap:not_chosen rain=gap:not_chosen"
    }
  })
}

test "runs are left out by name, by model, or by their time of issue" {
  with_late_feed(() => {
    expect_listing("USE glob asof=2027-01-07T03Z", [glob_3, glob_0])
    expect_listing("USE asof=2027-01-07T02Z glob", [glob_0])
    expect cells_at(4) == "temp=4:{glob_0}+3..6 rain=5:{glob_0}+3..6"
    expect_listing("USE -{new_ukv}", [old_ukv, glob_3, glob_0])
    expect cells_at(1) == from_old_ukv
    expect_listing("USE {new_ukv} -ukv", [])
    expect_listing("USE uk", [])
  })
}

test "a gap's reason is judged over all of the pinned runs" {
  with_late_feed(() => {
    expect_listing("USE icon", [])
    expect cells_at(6, "temp,wind") == "temp=gap:not_chosen wind=gap:no_field"
    expect cells_at(7, "temp,wind") == "temp=gap:no_hour wind=gap:no_field"
    expect_listing("USE ukv", [new_ukv, old_ukv])
    expect cells_at(6, "temp", "49,0") == "temp=gap:not_chosen"
    expect cells_at(6, "temp", "60,0") == "temp=gap:no_area"
  })
}

test "each cursor keeps the choice that it was opened with, and a new pin starts with none" {
  with_late_feed(() => {
    open = "POINT temp,rain 50,0 2027-01-07T01Z..2027-01-07T02Z"
    expect_listing("USE glob", [glob_3, glob_0])
    first = open_cursor(open)
    expect fetch_cells(first, 1) == ["temp=1:{glob_0}+0..3 rain=2:{glob_0}+0..3"]
    expect_listing("USE ukv", [new_ukv, old_ukv])
    second = open_cursor(open)

    send_all("ann", ["DROP {glob_0}"])
    expect_listing("USE {glob_0}", [glob_0])
    expect fetch_cells(first, 9) == ["temp=2:{glob_0}+0..3 rain=2:{glob_0}+0..3"]
    from_new_ukv = [
      "temp=5:{new_ukv}+1 rain=1:{new_ukv}+0..1",
      "temp=6:{new_ukv}+2 rain=3:{new_ukv}+1..2",
    ]
    expect fetch_cells(second, 9) == from_new_ukv

    expect_listing("PIN", [new_ukv, old_ukv, glob_3])
    expect cells_at(1) == from_new_ukv[0]
  })
}

test "a bad choice changes nothing, and is reported even with no pin" {
  with_late_feed(() => {
    expect_listing("USE glob", [glob_3, glob_0])
    cursor = open_cursor("POINT temp,rain 50,0 2027-01-07T04Z")
    for words in [
      "ukv+3",
      "ukv+5..4",
      "ukv+0..10000",
      "-*",
      "-ukv+0..3",
      "UKV",
      "ukv,glob",
      "ukv@2027-02-30T00Z",
      "asof=2027-01-07T00Z asof=2027-01-07T00Z",
      "ukv ".repeat(17),
    ] {
      expect send("reader", "USE {words}") == "ERR bad_choice"
    }

    expect cells_at(4) == glob_3_at_four and fetch_cells(cursor, 1) == [glob_3_at_four]
    expect_listing("USE{" ukv".repeat(16)}", [new_ukv, old_ukv])

    send_all("reader", ["UNPIN"])
    expect send("reader", "USE ukv") == "ERR no_pin"
    expect send("reader", "USE ukv+3") == "ERR bad_choice"
  })
}

test "a choice sees no later commit, and doesn't renew its pin" {
  with_late_feed(() => {
    load_fine()
    for _ in 0..3 {
      wait(298s)
      expect_listing("USE fine", [])
    }

    wait(10s)
    expect send("reader", "USE fine") == "ERR no_pin"
  })
}

test "readers who choose at the same time, while a run is dropped, each get their own choice" {
  with_late_feed(() => {
    choices = ["", "glob", "{glob_0}"]
    for words in choices { expect send("reader {words}", "PIN").starts_with("OK 4\n") }

    (rows, drop) = simulate(
      only: [],
      () => tasks.all(
        () => tasks.map(choices, words => {
          _ = send("reader {words}", "USE {words}")
          reply = send("reader {words}", "POINT temp 50,0 2027-01-07T04Z\nFETCH 1 1")
          Text(reply.cut_last('=').1 else reply)
        }),
        () => send("ann", "DROP {glob_3}"),
      ),
    )

    expect drop == "OK"
    expect rows == ["9:{old_ukv}+48..54", "11:{glob_3}+0..3", "4:{glob_0}+3..6"]
  })
}
