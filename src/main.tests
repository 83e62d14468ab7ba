// These tests run the real main on a simulated network, disk and clock.
import runtime
import tasks
import server/scenarios {
  checkpoint, close, power_loss, send_sigterm, set_disk_fault, start, wait, write_bytes,
}
import ./hours
import ./scenes/clients {
  cells_at, expect_listing, fetch_cells, open_cursor, send, send_all, sign_in, start_line, token_of,
}
import ./scenes/samples {
  begin_fine, begin_m, fine, fine_at_seven, last_piece_of_fine, load_fine, load_most_of_fine,
  load_run, m, open_seven,
}

with scenarios

const tokens_setting = "TOKENS=ann:{token_of("ann")},bo:{token_of("bo")}"
const settings: [Str] = [tokens_setting, "--listen", "127.0.0.1:8090"]

pub fn with_server(scenario: fn()) { scenarios.run(main, settings: settings, scenario) }

pub fn with_limits(connections: Int? = none, waypoints: Size? = none, scenario: fn()) {
  limits = listener.Options { ..talk.options, max_connections: connections }
  scenarios.run(() => {
    run(limits, waypoints else memory.route_share())
    0
  }, settings: settings, scenario)
}

// ## Connections

test "a line that isn't a command closes the connection, and the lines after it aren't run" {
  with_server(() => {
    reply = write_bytes("stranger", "HELLO\n{begin_fine}\n", 1s)
    expect reply.bytes() == "ERR unknown_command\n"
    expect reply.is_closed()
  })
}

test "a wrong token closes the connection" {
  with_server(() => {
    reply = write_bytes("stranger", "AUTH guess\nAUTH {token_of("ann")}\n", 1s)
    expect reply.bytes() == "ERR bad_token\n"
    expect reply.is_closed()
  })
}

test "only a producer may send a long line" {
  with_server(() => {
    request = "PUT {fine} temp 0{" 1".repeat(40_000)}"
    expect send("stranger", request) == "ERR too_long"
    sign_in("ann")
    expect send("ann", request) == "ERR no_run"
  })
}

test "a producer's line reads the same wherever its end falls, and with either ending" {
  (size, ending) = (each(65_534..=65_538) + each(0, 65_536), each("", "\r"))
  with_server(() => {
    sign_in("ann")
    put = "PUT {m} t 0 1".pad_end(size - 3) + " 22{ending}"
    send_all("ann", [begin_m, put, "PUT {m} t 1 0 0", "COMMIT {m}"])
    expect_listing("PIN", [m])
    expect cells_at(0, "t", "0,1") == "t=22:{m}+0"
  })
}

test "a long line has two minutes to arrive, however steadily it comes" {
  with_server(() => {
    sign_in("ann")
    start_line("ann", "PUT {m} t 0")
    is_closed = List.filled_by(3, _ => write_bytes("ann", " 1".repeat(40_000), 50s).is_closed())
    expect is_closed == [false, false, true]
  })
}

test "a shutdown doesn't wait for an idle client" {
  with_server(() => {
    expect send("a", "BEGIN") == "ERR bad_arguments"
    since = checkpoint()
    send_sigterm()
    expect since.exit_codes() == [0]
    expect checkpoint().at - since.at < 1000
  })
}

// ## Reading

const coarse = "coarse@2027-01-07T00Z"

fn load_coarse() {
  send_all("ann", [
    "BEGIN {coarse} lat=48..52/4 lon=0..4/4 hours=6..9/3 fields=temp,rain",
    "PUT {coarse} temp 6 -3 -3 -3 -3",
    "PUT {coarse} temp 9 6 6 6 6",
    "PUT {coarse} rain 6 40 40 40 40",
    "PUT {coarse} rain 9 41 41 41 41",
    "COMMIT {coarse}",
  ])
}

test "a point's timeline is stitched from the runs, and names each value's source" {
  with_server(() => {
    load_fine()
    load_coarse()
    expect send("reader", "PIN") == "OK 2\n{fine}\n{coarse}"
    expect send("reader", "POINT temp,rain 50.5,0.25 2027-01-07T06Z..2027-01-07T10Z") == "OK 1 5"
    expect send("reader", "FETCH 1 2").lines() == [
      "OK 2 more",
      "2027-01-07T06Z 50.5,0.25 temp=2.5:{fine}+0 rain=gap:no_hour",
      "2027-01-07T07Z 50.5,0.25 temp=3.5:{fine}+1 rain=2:{fine}+0..1",
    ]
    expect send("reader", "FETCH 1 99").lines() == [
      "OK 3 done",
      "2027-01-07T08Z 50.5,0.25 temp=4.5:{fine}+2 rain=0.5:{fine}+1..2",
      "2027-01-07T09Z 50.5,0.25 temp=6:{coarse}+9 rain=0.333:{coarse}+6..9",
      "2027-01-07T10Z 50.5,0.25 temp=gap:no_hour rain=gap:no_hour",
    ]
    expect send("reader", "FETCH 1 1") == "ERR no_cursor"
  })
}

test "a route changes runs as it leaves a grid, and its rain is taken at one place for each hour" {
  with_server(() => {
    load_fine()
    load_coarse()
    expect send("reader", "PIN").starts_with("OK 2\n")
    waypoints = "50,0@2027-01-07T06:30Z 51,0@2027-01-07T07Z 53,2@2027-01-07T09Z"
    expect send("reader", "ROUTE rain {waypoints}") == "OK 1 4"
    expect send("reader", "FETCH 1 4").lines() == [
      "OK 4 done",
      "2027-01-07T06Z 50,0 rain=gap:no_hour",
      "2027-01-07T07Z 51,0 rain=3:{fine}+0..1",
      "2027-01-07T08Z 52,1 rain=0.334:{coarse}+6..9",
      "2027-01-07T09Z 53,2 rain=gap:no_area",
    ]
  })
}

test "a pin keeps the runs that are dropped, and doesn't see those that are committed" {
  with_server(() => {
    load_fine()
    expect send("reader", "PIN") == "OK 1\n{fine}"
    expect send("reader", open_seven) == "OK 1 1"

    load_coarse()
    send_all("ann", [
      "DROP {fine}",
      "BEGIN {fine} lat=50 lon=0 hours=1 fields=temp",
      "PUT {fine} temp 1 99",
      "COMMIT {fine}",
    ])
    expect send("reader", "FETCH 1 1") == fine_at_seven
    expect send("reader", "POINT temp 50,0 2027-01-07T09Z") == "OK 2 1"
    expect send("reader", "FETCH 2 1") == "OK 1 done\n2027-01-07T09Z 50,0 temp=gap:no_hour"
  })
}

test "cursors end with their pin" {
  with_server(() => {
    expect send("reader", open_seven) == "ERR no_pin"
    send_all("reader", ["PIN", open_seven, "PIN"])
    expect send("reader", open_seven) == "OK 2 1"
    expect send("reader", "FETCH 1 1") == "ERR no_cursor"
    expect send("reader", "UNPIN") == "OK"
    expect send("reader", "FETCH 2 1") == "ERR no_pin"
  })
}

test "a pin ends after a quarter of an hour, however busy it is" {
  with_server(() => {
    send_all("reader", ["PIN", "POINT temp 0,0 2027-01-07T00Z..2027-01-08T00Z"])
    for _ in 0..3 {
      wait(298s)
      expect send("reader", "FETCH 1 1").starts_with("OK 1 more")
    }

    wait(10s)
    expect send("reader", "FETCH 1 1") == "ERR no_pin"
  })
}

test "a timeline can be any length, but cursors and batches are limited" {
  with_server(() => {
    expect send("reader", "PIN") == "OK 0"
    expect send("reader", "POINT temp 0,0 1970-01-01T00Z..9999-12-31T23Z") == "OK 1 70389528"
    expect send("reader", "FETCH 1 9223372036854775807").starts_with("OK 240 more\n")
    for _ in 2..=8 { send_all("reader", [open_seven]) }

    expect send("reader", open_seven) == "ERR too_many_cursors"
    send_all("reader", ["CLOSE 1", open_seven])
    expect send("reader", "CLOSE 1") == "ERR no_cursor"
  })
}

test "a server that has filled past its ceilings can still be read along a long route" {
  with_server(() => {
    waypoints = List.filled_by(3000, i => "0,0@{hours.format(i)}")
    open = "ROUTE temp {waypoints.join(" ")}"
    runtime.simulate_memory_shortage(true)
    expect send("reader", "PIN") == "OK 0"
    expect send("reader", open) == "OK 1 3000"
  })
}

// ## Choosing runs

const old_ukv = "ukv@2027-01-05T00Z"
const new_ukv = "ukv@2027-01-07T00Z"
const glob_0 = "glob@2027-01-07T00Z"
const glob_3 = "glob@2027-01-07T03Z"
const from_old_ukv = "temp=9:{old_ukv}+48..54 rain=0:{old_ukv}+48..54"
const glob_3_at_four = "temp=11:{glob_3}+0..3 rain=3:{glob_3}+0..3"

// Each step has a lead, and the temperature and the rain total at all four points.
fn load_level_run(run: Str, declared: Str, steps: [(Int, Int, Int)]) {
  pieces =
    steps.map(((lead, temp, rain)) => (lead, [temp, rain].map(value => " {value}".repeat(4))))
  load_run(run, declared, "temp,rain", pieces)
}

// The reader has pinned two runs of a detailed model, whose feed is late, and two of a global one.
fn with_late_feed(scenario: fn()) {
  with_server(() => {
    sign_in("ann")
    (local, global) = ("lat=50..51 lon=0..1", "lat=48..52/4 lon=0..4/4")
    load_level_run(old_ukv, "{local} hours=48..54/6", [(48, 9, 3), (54, 9, 3)])
    load_level_run(new_ukv, "{local} hours=0..3", [(0, 4, 0), (1, 5, 1), (2, 6, 4), (3, 7, 8)])
    load_level_run(glob_0, "{global} hours=0..6/3", [(0, 0, 0), (3, 3, 6), (6, 6, 21)])
    load_level_run(glob_3, "{global} hours=0..3/3", [(0, 10, 0), (3, 13, 9)])
    expect_listing("PIN", [new_ukv, old_ukv, glob_3, glob_0])
    scenario()
  })
}

test "a window passes over a late feed's old run, at a point or on a route, until the next USE" {
  with_late_feed(() => {
    expect cells_at(4) == from_old_ukv
    expect_listing("USE ukv+0..36 glob", [new_ukv, old_ukv, glob_3, glob_0])
    cells = ["temp=7:{new_ukv}+3 rain=4:{new_ukv}+2..3", glob_3_at_four]
    expect cells_at(3) == cells[0] and cells_at(4) == cells[1]
    route = open_cursor("ROUTE temp,rain 50,0@2027-01-07T03Z 51,1@2027-01-07T04Z")
    expect fetch_cells(route, 2) == cells

    expect_listing("USE", [new_ukv, old_ukv, glob_3, glob_0])
    expect cells_at(4) == from_old_ukv
  })
}

test "each value falls back through the terms, from left to right" {
  with_late_feed(() => {
    expect_listing("USE glob ukv", [glob_3, glob_0, new_ukv, old_ukv])
    expect cells_at(3) == "temp=10:{glob_3}+0 rain=2:{glob_0}+0..3"

    expect_listing("USE ukv+2..2 glob+0..1 ukv", [new_ukv, old_ukv, glob_3, glob_0])
    expect [1, 2, 3, 4, 5].map(hour => cells_at(hour)) == [
      "temp=1:{glob_0}+0..3 rain=2:{glob_0}+0..3",
      "temp=6:{new_ukv}+2 rain=3:{new_ukv}+1..2",
      "temp=10:{glob_3}+0 rain=4:{new_ukv}+2..3",
      glob_3_at_four,
      from_old_ukv,
    ]
  })
}

test "a window inside a run's step gives what the run says there, and nothing on either side" {
  with_late_feed(() => {
    expect_listing("USE {glob_0}+4..4", [glob_0])
    expect cells_at(4) == "temp=4:{glob_0}+3..6 rain=5:{glob_0}+3..6"
    for hour in [3, 5] {
      expect cells_at(hour) == "temp=gap:not_chosen rain=gap:not_chosen"
    }
  })
}

test "runs are left out by name, by model, or by their time of issue" {
  with_late_feed(() => {
    expect_listing("USE glob asof=2027-01-07T03Z", [glob_3, glob_0])
    expect_listing("USE asof=2027-01-07T02Z glob", [glob_0])
    expect cells_at(4) == "temp=4:{glob_0}+3..6 rain=5:{glob_0}+3..6"
    expect_listing("USE -{new_ukv}", [old_ukv, glob_3, glob_0])
    expect cells_at(1) == from_old_ukv
    expect_listing("USE {new_ukv} -ukv", [])
    expect_listing("USE uk", [])
  })
}

test "a gap's reason is judged over all of the pinned runs" {
  with_late_feed(() => {
    expect_listing("USE icon", [])
    expect cells_at(6, "temp,wind") == "temp=gap:not_chosen wind=gap:no_field"
    expect cells_at(7, "temp,wind") == "temp=gap:no_hour wind=gap:no_field"
    expect_listing("USE ukv", [new_ukv, old_ukv])
    expect cells_at(6, "temp", "49,0") == "temp=gap:not_chosen"
    expect cells_at(6, "temp", "60,0") == "temp=gap:no_area"
  })
}

test "each cursor keeps the choice that it was opened with, and a new pin starts with none" {
  with_late_feed(() => {
    open = "POINT temp,rain 50,0 2027-01-07T01Z..2027-01-07T02Z"
    expect_listing("USE glob", [glob_3, glob_0])
    first = open_cursor(open)
    expect fetch_cells(first, 1) == ["temp=1:{glob_0}+0..3 rain=2:{glob_0}+0..3"]
    expect_listing("USE ukv", [new_ukv, old_ukv])
    second = open_cursor(open)

    send_all("ann", ["DROP {glob_0}"])
    expect_listing("USE {glob_0}", [glob_0])
    expect fetch_cells(first, 9) == ["temp=2:{glob_0}+0..3 rain=2:{glob_0}+0..3"]
    from_new_ukv = [
      "temp=5:{new_ukv}+1 rain=1:{new_ukv}+0..1",
      "temp=6:{new_ukv}+2 rain=3:{new_ukv}+1..2",
    ]
    expect fetch_cells(second, 9) == from_new_ukv

    expect_listing("PIN", [new_ukv, old_ukv, glob_3])
    expect cells_at(1) == from_new_ukv[0]
  })
}

test "a bad choice changes nothing, and is reported even with no pin" {
  with_late_feed(() => {
    expect_listing("USE glob", [glob_3, glob_0])
    cursor = open_cursor("POINT temp,rain 50,0 2027-01-07T04Z")
    for words in [
      "ukv+3",
      "ukv+5..4",
      "ukv+0..10000",
      "-*",
      "-ukv+0..3",
      "UKV",
      "ukv,glob",
      "ukv@2027-02-30T00Z",
      "asof=2027-01-07T00Z asof=2027-01-07T00Z",
      "ukv ".repeat(17),
    ] {
      expect send("reader", "USE {words}") == "ERR bad_choice"
    }

    expect cells_at(4) == glob_3_at_four and fetch_cells(cursor, 1) == [glob_3_at_four]
    expect_listing("USE{" ukv".repeat(16)}", [new_ukv, old_ukv])

    send_all("reader", ["UNPIN"])
    expect send("reader", "USE ukv") == "ERR no_pin"
    expect send("reader", "USE ukv+3") == "ERR bad_choice"
  })
}

test "a choice sees no later commit, and doesn't renew its pin" {
  with_late_feed(() => {
    load_fine()
    for _ in 0..3 {
      wait(298s)
      expect_listing("USE fine", [])
    }

    wait(10s)
    expect send("reader", "USE fine") == "ERR no_pin"
  })
}

test "readers who choose at the same time, while a run is dropped, each get their own choice" {
  with_late_feed(() => {
    choices = ["", "glob", "{glob_0}"]
    for words in choices { expect send("reader {words}", "PIN").starts_with("OK 4\n") }

    (rows, drop) = simulate(
      only: [],
      () => tasks.all(
        () => tasks.map(choices, words => {
          _ = send("reader {words}", "USE {words}")
          reply = send("reader {words}", "POINT temp 50,0 2027-01-07T04Z\nFETCH 1 1")
          Text(reply.cut_last('=').1 else reply)
        }),
        () => send("ann", "DROP {glob_3}"),
      ),
    )

    expect drop == "OK"
    expect rows == ["9:{old_ukv}+48..54", "11:{glob_3}+0..3", "4:{glob_0}+3..6"]
  })
}

// ## The wind's speed

// The reader has pinned a detailed run, whose wind reverses, and a global one.
fn with_winds(scenario: fn()) {
  with_server(() => {
    sign_in("ann")
    load_run(new_ukv, "lat=50..51 lon=0..1 hours=0..2/2", "u,v", [
      (0, ["3 -3 3 -3", "4 4 4 4"]),
      (2, ["-3 -3 -3 -3", "-4 -4 -4 -4"]),
    ])
    load_run(glob_0, "lat=48..52/4 lon=0..4/4 hours=0..6/3", "v,temp,u", [
      (0, ["1 1 1 1", "7 7 7 7", "1 1 1 1"]),
      (3, ["3 3 3 3", "7 7 7 7", "2 2 2 2"]),
      (6, ["12 12 12 12", "7 7 7 7", "5 5 5 5"]),
    ])
    expect_listing("PIN", [new_ukv, glob_0])
    scenario()
  })
}

test "a timeline of the wind's speed passes through a calm, and on to the next run" {
  with_winds(() => {
    expect fetch_cells(open_cursor("POINT wind_speed 50,0 2027-01-07T00Z..2027-01-07T06Z"), 9) == [
      "wind_speed=5:{new_ukv}+0",
      "wind_speed=0:{new_ukv}+0..2",
      "wind_speed=5:{new_ukv}+2",
      "wind_speed=3.606:{glob_0}+3",
      "wind_speed=6.708:{glob_0}+3..6",
      "wind_speed=9.849:{glob_0}+3..6",
      "wind_speed=13:{glob_0}+6",
    ]
  })
}

test "the speed is given between grid points, and counts as one of a request's fields" {
  with_winds(() => {
    expect cells_at(0, "u,wind_speed,temp,v", "50,0.5")
      == "u=0:{new_ukv}+0 wind_speed=4:{new_ukv}+0 temp=7:{glob_0}+0 v=4:{new_ukv}+0"

    others = List.filled_by(31, i => "f{i}").join(",")
    expect cells_at(0, "{others},wind_speed").ends_with(" wind_speed=5:{new_ukv}+0")
    for fields in ["wind_speed", "{others},u"] {
      expect send("reader", "POINT {fields},wind_speed 50,0 2027-01-07T00Z") == "ERR bad_fields"
    }
  })
}

test "a route's speed is taken at the place reached by each hour" {
  with_winds(() => {
    route = open_cursor("ROUTE wind_speed 50,0.5@2027-01-07T00Z 50,3.5@2027-01-07T03Z")
    expect fetch_cells(route, 9) == [
      "wind_speed=4:{new_ukv}+0",
      "wind_speed=2.134:{glob_0}+0..3",
      "wind_speed=2.867:{glob_0}+0..3",
      "wind_speed=3.606:{glob_0}+3",
    ]
  })
}

test "the speed follows the cursor's choice" {
  with_winds(() => {
    expect_listing("USE glob", [glob_0])
    expect cells_at(0, "wind_speed") == "wind_speed=1.414:{glob_0}+0"
    expect_listing("USE ukv", [new_ukv])
    expect cells_at(2, "wind_speed") == "wind_speed=5:{new_ukv}+2"
    expect cells_at(3, "wind_speed") == "wind_speed=gap:not_chosen"
  })
}

test "a gap in the speed has one of the usual reasons" {
  with_winds(() => {
    expect_listing("USE", [new_ukv, glob_0])
    expect cells_at(7, "wind_speed") == "wind_speed=gap:no_hour"
    expect cells_at(0, "wind_speed", "60,0") == "wind_speed=gap:no_area"
    send_all("ann", ["DROP {new_ukv}", "DROP {glob_0}"])
    expect_listing("PIN", [])
    expect cells_at(0, "wind_speed") == "wind_speed=gap:no_field"
  })
}

test "a producer's own speed is given as it was sent" {
  with_server(() => {
    sign_in("ann")
    own = "own@2027-01-07T00Z"
    load_run(own, "lat=10..10 lon=10..10 hours=0", "u,v,wind_speed", [(0, ["3", "4", "9"])])
    expect_listing("PIN", [own])
    expect cells_at(0, "wind_speed", "10,10") == "wind_speed=9:{own}+0"
  })
}

test "the largest and smallest speeds need no piece of their own, and are there after a restart" {
  with_server(() => {
    sign_in("ann")
    (big, declared) = ("big@2027-01-07T00Z", "lat=20..20 lon=20..20 hours=0..1")
    expect send("ann", "BEGIN {big} {declared} fields=u,v") == "OK 4"
    load_run(big, declared, "u,v", [(0, ["1000000", "-1000000"]), (1, ["0.001", "0.001"])])
    power_loss()
    start([])
    expect_listing("PIN", [big])
    expect cells_at(0, "wind_speed", "20,20") == "wind_speed=1414213.562:{big}+0"
    expect cells_at(1, "wind_speed", "20,20") == "wind_speed=0.001:{big}+1"
  })
}

// ## Races and failures

// Pins the runs on a new connection, and returns the temperature at seven o'clock.
fn read_seven(connection: Str) -> Text {
  lines = send(connection, "PIN\n{open_seven}\nFETCH 1 1").lines()
  (lines.last() else "").trim_prefix("2027-01-07T07Z 50,0 temp=")
}

test "when two producers begin the same run at once, one gets it" {
  with_server(() => {
    for name in ["ann", "bo"] { sign_in(name, name) }

    replies = simulate(only: [], () => tasks.map(["ann", "bo"], name => send(name, begin_fine)))
    expect replies.sorted() == ["ERR not_yours", "OK 6"]
  })
}

test "a correction that races the commit is either in the run or refused" {
  with_server(() => {
    load_most_of_fine()
    send_all("ann", [last_piece_of_fine])
    sign_in("corrector")
    (commit, correction, seen) = simulate(
      only: [],
      () => tasks.all(
        () => send("ann", "COMMIT {fine}"),
        () => send("corrector", "PUT {fine} temp 1 9 9 9 9"),
        () => read_seven("early reader"),
      ),
    )

    expect commit == "OK"
    expect correction == "OK" or correction == "ERR committed"
    final = "{if correction == "OK" { 9 } else { 1 }}:{fine}+1"
    expect read_seven("late reader") == final
    expect seen == final or seen == "gap:no_field"
  })
}

test "of a commit and an abort at once, exactly one succeeds" {
  with_server(() => {
    load_most_of_fine()
    send_all("ann", [last_piece_of_fine])
    sign_in("aborter")
    (commit, abort) = simulate(
      only: [],
      () => tasks.all(() => send("ann", "COMMIT {fine}"), () => send("aborter", "ABORT {fine}")),
    )

    outcome = (commit, abort, read_seven("reader"))
    expect outcome == ("OK", "ERR committed", "1:{fine}+1")
      or outcome == ("ERR no_run", "OK", "gap:no_field")
  })
}

test "a commit that can't be saved isn't visible" {
  with_server(() => {
    load_most_of_fine()
    send_all("ann", [last_piece_of_fine])
    set_disk_fault(:full)
    expect send("ann", "COMMIT {fine}") == "ERR not_saved"
    expect send("reader", "PIN") == "OK 0"

    set_disk_fault(:ok)
    expect send("ann", "COMMIT {fine}") == "OK"
    expect send("reader", "PIN") == "OK 1\n{fine}"
  })
}

test "the server starts and serves its runs while the disk is full" {
  with_server(() => {
    load_fine()
    send_sigterm()
    set_disk_fault(:full)
    start([])
    expect read_seven("reader") == "1:{fine}+1"
  })
}

// A write whose connection broke may still be on its way to the disk, and could land between two
// looks at the run.
fn wait_unless_confirmed(reply: Str) {
  if reply != "OK" { wait(10s) }
}

// This runs many times, with a crash, a power loss, a full disk or a failed sync at each write.
test "whatever fails, what was confirmed is kept, and a run is visible whole or not at all" {
  with_server(() => {
    load_most_of_fine()
    (put, commit) = simulate(() => (send("ann", last_piece_of_fine), send("ann", "COMMIT {fine}")))
    wait_unless_confirmed(commit)

    sign_in("ann again")
    missing = send("ann again", "MISSING {fine}")
    expect missing == "OK 0" or (missing == "OK 1\nrain 2" and put != "OK")
    seen = read_seven("reader")
    expect (seen == "1:{fine}+1" and missing == "OK 0")
      or (seen == "gap:no_field" and commit != "OK")
    status = if seen == "gap:no_field" { "open" } else { "committed" }
    expect send("ann again", "LOADS") == "OK 1\n{fine} {status}"

    if missing != "OK 0" { send_all("ann again", [last_piece_of_fine]) }
    send_all("ann again", ["COMMIT {fine}"])
    power_loss()
    start([])
    expect read_seven("last reader") == "1:{fine}+1"
  })
}

test "whatever fails, a confirmed correction is the piece that readers get" {
  with_server(() => {
    load_most_of_fine()
    send_all("ann", [last_piece_of_fine])
    correction = simulate(() => send("ann", "PUT {fine} temp 1 9 9 9 9"))

    power_loss()
    start([])
    sign_in("ann again")
    send_all("ann again", ["COMMIT {fine}"])
    seen = read_seven("reader")
    expect seen == "9:{fine}+1" or (seen == "1:{fine}+1" and correction != "OK")
  })
}

test "a fetch that races the dropping of its run gets the pinned values" {
  with_server(() => {
    load_fine()
    expect send("reader", "PIN\n{open_seven}") == "OK 1\n{fine}\nOK 1 1"
    (fetched, drop, seen) = simulate(
      only: [],
      () => tasks.all(
        () => send("reader", "FETCH 1 1"),
        () => send("ann", "DROP {fine}"),
        () => read_seven("other reader"),
      ),
    )

    expect fetched == fine_at_seven and drop == "OK"
    expect seen == "1:{fine}+1" or seen == "gap:no_field"
  })
}

test "whatever fails, a run is dropped whole or not at all" {
  with_server(() => {
    load_fine()
    drop = simulate(() => send("ann", "DROP {fine}"))
    wait_unless_confirmed(drop)

    sign_in("ann again")
    outcome = (send("ann again", "MISSING {fine}"), read_seven("reader"))
    expect outcome == ("ERR no_run", "gap:no_field")
      or (outcome == ("OK 0", "1:{fine}+1") and drop != "OK")
  })
}

// ## Against a model

type Producer = ann | bo

// Each has a temperature at one point, for the hour of its issue and the next.
table TinyRun | id: Str                | model: Str | issued: Int {
  older       | "older@2027-01-07T00Z" | "older"    | 0
  newer       | "newer@2027-01-07T01Z" | "newer"    | 1
  rerun       | "older@2027-01-07T02Z" | "older"    | 2
}

type ZeroOrOne = Int where 0 <= it <= 1
type Write = begin | put(lead: ZeroOrOne, value: u8) | commit | abort | drop
type RowCount = Int where 1 <= it <= 4

// Each tries these runs in order, as far as that lead.
table TinyChoice | words: Str      | tried: [TinyRun]         | last_lead: Int {
  all            | ""              | [:rerun, :newer, :older] | 1
  older_first    | "older *"       | [:rerun, :older, :newer] | 1
  first_hours    | "*+0..0 -newer" | [:rerun, :older]         | 0
}

// `age` is 0 for the latest cursor, and 1 for the one before it.
type Read = pin | choose(TinyChoice) | open | fetch(age: ZeroOrOne, RowCount)
type Action = write(Producer, TinyRun, Write) | read(Read) | power_cut
type Actions = List<Action> where it.size <= 30

data ModelRun { owner: Producer, values: Map<Int, u8> = Map(), is_committed: Bool = false }

// `cursors` has the next hour and the choice of each open cursor, by its id.
data ModelReader {
  pinned: Map<TinyRun, ModelRun>? = none,
  choice: TinyChoice = :all,
  cursors: Map<Int, (Int, TinyChoice)> = Map(),
  last_id: Int = 0,
}

fn write_text(run: TinyRun, write: Write) -> Text {
  match write {
    :begin => "BEGIN {run.id} lat=0 lon=0 hours=0..1 fields=temp"
    :put(lead, value) => "PUT {run.id} temp {lead} {value}"
    :commit => "COMMIT {run.id}"
    :abort => "ABORT {run.id}"
    :drop => "DROP {run.id}"
  }
}

// Returns the reply that the server should give.
fn model_write(
  edit runs: Map<TinyRun, ModelRun>,
  producer: Producer,
  name: TinyRun,
  write: Write,
) -> Text {
  if write is :begin and not runs.has(name) {
    if runs.any((other, run) => other.model == name.model and run.owner != producer) {
      return "ERR not_yours"
    }

    runs[name] = ModelRun { owner: producer }
  }

  edit run = runs.get(name) else return "ERR no_run"
  if run.owner != producer { return "ERR not_yours" }
  if run.is_committed and write is not :commit | :drop { return "ERR committed" }
  match write {
    :begin => return "OK 2"
    :put(lead, value) => run.values[lead] = value
    :commit if run.values.size < 2 => return "ERR incomplete"
    :commit => run.is_committed = true
    :abort | :drop => _ = runs.swap_remove(name)
  }

  "OK"
}

fn committed_runs(runs: Map<TinyRun, ModelRun>, choice: TinyChoice = :all) -> List<TinyRun> {
  choice.tried.filter(name => runs.get(name)?.is_committed == true)
}

fn model_row(pinned: Map<TinyRun, ModelRun>, choice: TinyChoice, hour: Int) -> Text {
  start = "2027-01-07T0{hour}Z 0,0 temp="
  for name in committed_runs(pinned, choice) {
    lead = hour - name.issued
    if lead > choice.last_lead { continue }
    if pinned[name].values.get(lead) is some(value) { return "{start}{value}:{name.id}+{lead}" }
  }

  if committed_runs(pinned).any(name => pinned[name].values.has(hour - name.issued)) {
    return "{start}gap:not_chosen"
  }

  "{start}gap:{if committed_runs(pinned).is_empty() { "no_field" } else { "no_hour" }}"
}

fn runs_reply(runs: Map<TinyRun, ModelRun>, choice: TinyChoice = :all) -> Text {
  names = committed_runs(runs, choice)
  "OK {names.size}{names.map(name => "\n{name.id}").join("")}"
}

// Returns the request, and the reply that the server should give.
fn ModelReader.read(edit self, runs: Map<TinyRun, ModelRun>, read: Read) -> (Text, Text) {
  match read {
    :pin => {
      @pinned = runs
      @choice = :all
      @cursors.clear()
      ("PIN", runs_reply(runs))
    }
    :choose(choice) => ("USE {choice.words}", @choose(choice))
    :open => ("POINT temp 0,0 2027-01-07T00Z..2027-01-07T03Z", @open())
    :fetch(age, count) => {
      id = max(@last_id - age, 1)
      ("FETCH {id} {count}", @fetch(id, count))
    }
  }
}

fn ModelReader.choose(edit self, choice: TinyChoice) -> Text {
  pinned = @pinned else return "ERR no_pin"
  @choice = choice
  runs_reply(pinned, choice)
}

fn ModelReader.open(edit self) -> Text {
  if @pinned is none { return "ERR no_pin" }
  if @cursors.size == 8 { return "ERR too_many_cursors" }
  @last_id += 1
  @cursors[@last_id] = (0, @choice)
  "OK {@last_id} 4"
}

fn ModelReader.fetch(edit self, id: Int, count: Int) -> Text {
  pinned = @pinned else return "ERR no_pin"
  (first, choice) = @cursors.swap_remove(id) else return "ERR no_cursor"
  end = min(first + count, 4)
  if end < 4 { @cursors[id] = (end, choice) }
  rows = List.filled_by(end - first, i => model_row(pinned, choice, first + i))
  "OK {rows.size} {if end < 4 { "more" } else { "done" }}\n{rows.join("\n")}"
}

// Few random actions would get this far: one run is committed, another is ready to be, and the
// reader has a cursor open.
const opening: List<Action> = [
  :write(:ann, :older, :begin),
  :write(:ann, :older, :put(0, 10)),
  :write(:ann, :older, :put(1, 11)),
  :write(:ann, :older, :commit),
  :write(:bo, :newer, :begin),
  :write(:bo, :newer, :put(0, 20)),
  :write(:bo, :newer, :put(1, 21)),
  :read(:pin),
  :read(:open),
]

// Both producers try for a model's name. The reader finishes its cursor, reads with its latest
// choice, and then reads what they have left.
const closing: List<Action> = [
  :write(:bo, :rerun, :begin),
  :write(:ann, :rerun, :begin),
  :read(:fetch(0, 4)),
  :read(:open),
  :read(:fetch(0, 4)),
  :read(:pin),
  :read(:open),
  :read(:fetch(0, 4)),
]

test "two producers and a reader get the replies that a plain model gives" (actions: Actions) {
  with_server(() => {
    var runs = Map<TinyRun, ModelRun>(), reader = ModelReader {}, connection = "0"
    for step, action in opening + actions + closing {
      match action {
        // They all share a connection, so signing in has to replace the producer and keep the pin.
        :write(producer, run, write) => {
          sign_in(connection, producer.name)
          expect send(connection, write_text(run, write))
            == model_write(edit runs, producer, run, write)
        }
        :read(read) => {
          (request, reply) = reader.read(runs, read)
          expect send(connection, request) == reply
        }
        :power_cut => {
          power_loss()
          start([])
          (reader, connection) = (ModelReader {}, "{step}")
        }
      }

      expect send("onlooker of {connection}", "PIN") == runs_reply(runs)
    }
  })
}

// ## Crowds

// A connection's first request, and its reply if there's room for it.
table Greeting | reply: Str            | stays: Bool {
  token        | "OK ann"              | true
  wrong_token  | "ERR bad_token"       | false
  no_token     | "ERR bad_arguments"   | true
  pin          | "OK 0"                | true
  unsigned     | "ERR not_signed_in"   | true
  unknown      | "ERR unknown_command" | false
  long         | "ERR too_long"        | false
}

fn Greeting.request(self) -> Text {
  match self {
    :token => "AUTH {token_of("ann")}"
    :wrong_token => "AUTH guess"
    :no_token => "AUTH"
    :pin => "PIN"
    :unsigned => "LOADS"
    :unknown => "HELLO"
    :long => "ROUTE{" 1".repeat(40_000)}"
  }
}

type ServerSize = Int where 1 <= it <= 20
type Headcount = Int where 1 <= it <= 9

type Movement =
  | arrive(Greeting, Headcount)
  | stay_silent(Headcount)
  | reader_signs_in
  | reader_leaves
  | reader_is_sent_away(is_too_long: Bool)
  | producer_leaves

type Movements = List<Movement> where it.size <= 12

// The connections that have been served, and are still open.
data Crowd { size: Int, readers: List<Text> = [], producers: List<Text> = [], arrivals: Int = 0 }

fn Crowd.new_connection(edit self) -> Text {
  @arrivals += 1
  "client {@arrivals}"
}

fn Crowd.has_room_for(self, greeting: Greeting) -> Bool {
  kept = if @size < 16 { (@size + 1) / 2 } else { 8 }
  @readers.size + @producers.size < @size
    and (greeting is :token | :wrong_token or @readers.size + kept < @size)
}

fn Crowd.arrive(edit self, greeting: Greeting) {
  connection = @new_connection()
  has_room = @has_room_for(greeting)
  reply = write_bytes(connection, "{greeting.request()}\n", 1s)
  expect reply.bytes().utf8_lossy() == "{if has_room { greeting.reply } else { "ERR busy" }}\n"
  expect reply.is_closed() == not (has_room and greeting.stays)
  if reply.is_closed() { return }
  if greeting is :token { @producers.push(connection) } else { @readers.push(connection) }
}

fn Crowd.move(edit self, movement: Movement) {
  match movement {
    :arrive(greeting, count) => for _ in 0..count { @arrive(greeting) }

    // After ten seconds these mustn't be in anyone's way, so the model doesn't count them.
    :stay_silent(count) => {
      for _ in 0..count { _ = write_bytes(@new_connection(), "", 1ms) }

      wait(9s)
    }
    :reader_signs_in => {
      connection = @readers.pop() else return
      sign_in(connection)
      @producers.push(connection)
    }
    :reader_leaves => close(@readers.pop() else return)
    :reader_is_sent_away(is_too_long) => {
      greeting: Greeting = if is_too_long { :long } else { :unknown }
      expect send(@readers.pop() else return, greeting.request()) == greeting.reply
    }
    :producer_leaves => close(@producers.pop() else return)
  }
}

test "whoever comes and goes, producers have their connections, and nobody who's served is cut off" (
  size: ServerSize,
  movements: Movements,
) {
  with_limits(connections: size, () => {
    var crowd = Crowd { size }
    for _ in 0..size { crowd.arrive(:pin) }

    for movement in movements { crowd.move(movement) }

    for greeting in [Greeting.pin, :token] {
      while crowd.has_room_for(greeting) { crowd.arrive(greeting) }
      crowd.arrive(greeting)
    }

    for connection in crowd.readers + crowd.producers { expect send(connection, "UNPIN") == "OK" }
  })
}

test "of readers who arrive together, only as many as there are seats are served" {
  with_limits(connections: 6, () => {
    replies = simulate(only: [], () => tasks.map_index(6, i => {
      send("client {i}", if i == 0 { "AUTH {token_of("ann")}" } else { "UNPIN" })
    }))

    expect replies.sorted() == ["ERR busy", "ERR busy", "OK", "OK", "OK", "OK ann"]
  })
}

test "a reader who is partway through a request isn't cut off to make room" {
  with_limits(connections: 2, () => {
    expect send("reader", "PIN") == "OK 0"
    sign_in("ann")
    _ = write_bytes("reader", "POINT temp", 1m)
    expect send("bo", "AUTH {token_of("bo")}") == "ERR busy"
    expect send("reader", " 0,0 2027-01-07T00Z") == "OK 1 1"
  })
}

test "a reader who is closed for being idle leaves its seat for another" {
  with_limits(connections: 2, () => {
    expect send("idle reader", "PIN") == "OK 0"
    expect send("early reader", "PIN") == "ERR busy"
    wait(301s)
    expect send("late reader", "PIN") == "OK 0"
  })
}

// ## Long routes

const small_share = 603

// Its waypoints are a minute apart, so one fetch can finish it.
fn route_of(size: Int) -> Text {
  waypoints = List.filled_by(size, i => {
    "0,0@2027-01-07T{(i / 60).zero_pad(2)}:{(i % 60).zero_pad(2)}Z"
  })

  "ROUTE t {waypoints.join(" ")}"
}

table Trip | waypoints: Int | counted: Int {
  short    | 200            | 0
  third    | 201            | 201
  most     | 402            | 402
  whole    | 603            | 603
  too_long | 604            | 604
}

type TravelerId = Int where 0 <= it <= 2
type RouteCount = Int where 1 <= it <= 8
type Errand = open(Trip, RouteCount) | close | fetch_some | fetch_all | pin | unpin | reconnect
type Errands = List<(TravelerId, Errand)> where it.size <= 16

data Traveler {
  connection: Text,
  spacing: Size = 1,
  is_pinned: Bool = true,
  cursors: List<(Int, Trip)> = [],
  last_id: Int = 0,
}

fn Traveler.new(connection: Str) -> Traveler {
  send_all(connection, ["PIN"])
  Traveler { connection }
}

fn Traveler.counted(self) -> Int { @cursors.sum(((_, trip)) => trip.counted) }

// `room` is what the other travelers have left of the share.
fn Traveler.open(edit self, trip: Trip, room: Int) {
  reply = send(@connection, route_of(trip.waypoints).replace(" ", " ".repeat(@spacing)))
  if not @is_pinned {
    expect reply == "ERR no_pin"
  } else if @cursors.size == 8 {
    expect reply == "ERR too_many_cursors"
  } else if @counted() + trip.counted > room {
    expect reply == "ERR busy"
  } else {
    @last_id += 1
    @cursors.push((@last_id, trip))
    expect reply == "OK {@last_id} {(trip.waypoints - 1).ceil_div(60) + 1}"
  }
}

fn Traveler.act(edit self, errand: Errand, room: Int) {
  match errand {
    :open(trip, count) => for _ in 0..count { @open(trip, room) }
    :close | :fetch_all => {
      (id, _) = @cursors.pop() else return
      request = if errand is :close { "CLOSE {id}" } else { "FETCH {id} 240" }
      expect send(@connection, request).starts_with("OK")
    }
    :fetch_some => {
      (id, _) = @cursors.last() else return
      if send(@connection, "FETCH {id} 1").starts_with("OK 1 done") { _ = @cursors.pop() }
    }
    :pin | :unpin => {
      send_all(@connection, [errand.name.upper_ascii()])
      @is_pinned = errand is :pin
      @cursors.clear()
    }
    :reconnect => {
      close(@connection)
      self = Traveler("{@connection} again")
    }
  }
}

test "a route opens exactly when it fits beside the open ones, however the others ended" (
  errands: Errands,
  is_short_of_memory: Bool,
) {
  with_limits(waypoints: small_share, () => {
    sign_in("0")
    runtime.simulate_memory_shortage(is_short_of_memory)
    var travelers = List.filled_by(3, id => Traveler("{id}"))
    travelers[0].spacing = 400  // It has signed in, so its lines may be over 64 KiB.
    for edit traveler in travelers { traveler.open(:third, small_share) }

    for (id, errand) in errands {
      others = travelers.sum(traveler => traveler.counted()) - travelers[id].counted()
      travelers[id].act(errand, small_share - others)
    }
  })
}

test "of routes that are sent together, just those that fit open" {
  with_limits(waypoints: small_share, () => {
    for i in 0..5 { send_all("{i}", ["PIN"]) }

    replies = simulate(only: [], () => tasks.map_index(5, i => send("{i}", route_of(201))))
    expect replies.sorted() == ["ERR busy", "ERR busy", "OK 1 5", "OK 1 5", "OK 1 5"]
  })
}

test "a route's room is free once its pin runs out, though its reader says nothing" {
  with_limits(waypoints: small_share, () => {
    send_all("first", ["PIN", route_of(small_share)])
    for _ in 0..3 {
      wait(290s)
      send_all("first", ["USE"])
    }

    send_all("second", ["PIN"])
    expect send("second", route_of(small_share)) == "ERR busy"
    wait(40s)
    expect send("second", route_of(small_share)) == "OK 1 12"
  })
}

test "a route's room is free once the server has closed its reader's connection" {
  last_words: Greeting? = each(none, some(Greeting.unknown), some(Greeting.long))
  with_limits(waypoints: small_share, () => {
    send_all("first", ["PIN", route_of(small_share)])
    match last_words {
      some(greeting) => expect send("first", greeting.request()) == greeting.reply
      none => wait(301s)
    }

    send_all("second", ["PIN"])
    expect send("second", route_of(small_share)) == "OK 1 12"
  })
}

test "with no room for routes, one that has no pin or would be a ninth cursor is told so" {
  with_limits(waypoints: small_share, () => {
    send_all("first", ["PIN", route_of(small_share)])
    for _ in 2..=8 { send_all("first", [open_seven]) }

    expect send("second", route_of(201)) == "ERR no_pin"
    expect send("first", route_of(201)) == "ERR too_many_cursors"
  })
}

// Returns the first 190 KB of a route's line, and the rest.
fn long_route_in_two() -> (Text, Text) {
  line = "ROUTE t {List.filled_by(11_000, i => "{i % 90},0@{hours.format(i)}").join(" ")}"
  (line[..190_000], line[190_000..])
}

fn with_full_server(producers: [Str], scenario: fn()) {
  with_server(() => {
    for producer in producers {
      sign_in(producer)
      send_all(producer, ["PIN"])
    }

    runtime.simulate_memory_shortage(true)
    scenario()
  })
}

test "on a full server, a route that waits behind a stalled one still has its time to arrive" {
  (first_part, rest) = long_route_in_two()
  with_full_server(["stalled", "waiting", "short"], () => {
    start_line("stalled", first_part)
    start_line("waiting", first_part)
    expect send("short", route_of(200).replace(" ", " ".repeat(900))) == "OK 1 5"
    wait(3m)
    expect send("waiting", rest) == "OK 1 11000"
    expect send("waiting", "FETCH 1 2").ends_with("1970-01-01T01Z 1,0 t=gap:no_field")
    expect write_bytes("stalled", " ", 1s).is_closed()
  })
}

test "a stalled route that's already too long for the share keeps nobody waiting" {
  with_limits(waypoints: small_share, () => {
    for producer in ["stalled", "next"] {
      sign_in(producer)
      send_all(producer, ["PIN"])
    }

    runtime.simulate_memory_shortage(true)
    start_line("stalled", route_of(1200).replace(" ", " ".repeat(200)))
    expect send("next", route_of(small_share).replace(" ", " ".repeat(200))) == "OK 1 12"
  })
}
