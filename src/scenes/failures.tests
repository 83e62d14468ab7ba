// Requests that race, and writes that meet a crash or a failing disk.
import tasks
import server/scenarios { power_loss, send_sigterm, set_disk_fault, start, wait }
import /src/main { with_server }
import ./clients { send, send_all, sign_in }
import ./samples {
  begin_fine, fine, fine_at_seven, last_piece_of_fine, load_fine, load_most_of_fine, open_seven,
}

with scenarios

// Pins the runs on a new connection, and returns the temperature at seven o'clock.
fn read_seven(connection: Str) -> Text {
  lines = send(connection, "PIN\n{open_seven}\nFETCH 1 1").lines()
  (lines.last() else "").trim_prefix("2027-01-07T07Z 50,0 temp=")
}

test "when two producers begin the same run at once, one gets it" {
  with_server(() => {
    for name in ["ann", "bo"] { sign_in(name, name) }

    replies = simulate(only: [], () => tasks.map(["ann", "bo"], name => send(name, begin_fine)))
    expect replies.sorted() == ["ERR not_yours", "OK 6"]
  })
}

test "a correction that races the commit is either in the run or refused" {
  with_server(() => {
    load_most_of_fine()
    send_all("ann", [last_piece_of_fine])
    sign_in("corrector")
    (commit, correction, seen) = simulate(
      only: [],
      () => tasks.all(
        () => send("ann", "COMMIT {fine}"),
        () => send("corrector", "PUT {fine} temp 1 9 9 9 9"),
        () => read_seven("early reader"),
      ),
    )

    expect commit == "OK"
    expect correction == "OK" or correction == "ERR committed"
    final = "{if correction == "OK" { 9 } else { 1 }}:{fine}+1"
    expect read_seven("late reader") == final
    expect seen == final or seen == "gap:no_field"
  })
}

test "of a commit and an abort at once, exactly one succeeds" {
  with_server(() => {
    load_most_of_fine()
    send_all("ann", [last_piece_of_fine])
    sign_in("aborter")
    (commit, abort) = simulate(
      only: [],
      () => tasks.all(() => send("ann", "COMMIT {fine}"), () => send("aborter", "ABORT {fine}")),
    )

    outcome = (commit, abort, read_seven("reader"))
    expect outcome == ("OK", "ERR committed", "1:{fine}+1")
      or outcome == ("ERR no_run", "OK", "gap:no_field")
  })
}

test "a commit that can't be saved isn't visible" {
  with_server(() => {
    load_most_of_fine()
    send_all("ann", [last_piece_of_fine])
    set_disk_fault(:full)
    expect send("ann", "COMMIT {fine}") == "ERR not_saved"
    expect send("reader", "PIN") == "OK 0"

    set_disk_fault(:ok)
    expect send("ann", "COMMIT {fine}") == "OK"
    expect send("reader", "PIN") == "OK 1\n{fine}"
  })
}

test "the server starts and serves its runs while the disk is full" {
  with_server(() => {
    load_fine()
    send_sigterm()
    set_disk_fault(:full)
    start([])
    expect read_seven("reader") == "1:{fine}+1"
  })
}

// A write whose connection broke may still be on its way to the disk, and could land between two
// looks at the run.
fn wait_unless_confirmed(reply: Str) {
  if reply != "OK" { wait(10s) }
}

// This runs many times, with a crash, a power loss, a full disk or a failed sync at each write.
test "whatever fails, what was confirmed is kept, and a run is visible whole or not at all" {
  with_server(() => {
    load_most_of_fine()
    (put, commit) = simulate(() => (send("ann", last_piece_of_fine), send("ann", "COMMIT {fine}")))
    wait_unless_confirmed(commit)

    sign_in("ann again")
    missing = send("ann again", "MISSING {fine}")
    expect missing == "OK 0" or (missing == "OK 1\nrain 2" and put != "OK")
    seen = read_seven("reader")
    expect (seen == "1:{fine}+1" and missing == "OK 0")
      or (seen == "gap:no_field" and commit != "OK")
    status = if seen == "gap:no_field" { "open" } else { "committed" }
    expect send("ann again", "LOADS") == "OK 1\n{fine} {status}"

    if missing != "OK 0" { send_all("ann again", [last_piece_of_fine]) }
    send_all("ann again", ["COMMIT {fine}"])
    power_loss()
    start([])
    expect read_seven("last reader") == "1:{fine}+1"
  })
}

test "whatever fails, a confirmed correction is the piece that readers get" {
  with_server(() => {
    load_most_of_fine()
    send_all("ann", [last_piece_of_fine])
    correction = simulate(() => send("ann", "PUT {fine} temp 1 9 9 9 9"))

    power_loss()
    start([])
    sign_in("ann again")
    send_all("ann again", ["COMMIT {fine}"])
    seen = read_seven("reader")
    expect seen == "9:{fine}+1" or (seen == "1:{fine}+1" and correction != "OK")
  })
}

test "a fetch that races the dropping of its run gets the pinned values" {
  with_server(() => {
    load_fine()
    expect send("reader", "PIN\n{open_seven}") == "OK 1\n{fine}\nOK 1 1"
    (fetched, drop, seen) = simulate(
      only: [],
      () => tasks.all(
        () => send("reader", "FETCH 1 1"),
        () => send("ann", "DROP {fine}"),
        () => read_seven("other reader"),
      ),
    )

    expect fetched == fine_at_seven and drop == "OK"
    expect seen == "1:{fine}+1" or seen == "gap:no_field"
  })
}

test "whatever fails, a run is dropped whole or not at all" {
  with_server(() => {
    load_fine()
    drop = simulate(() => send("ann", "DROP {fine}"))
    wait_unless_confirmed(drop)

    sign_in("ann again")
    outcome = (send("ann again", "MISSING {fine}"), read_seven("reader"))
    expect outcome == ("ERR no_run", "gap:no_field")
      or (outcome == ("OK 0", "1:{fine}+1") and drop != "OK")
  })
}
