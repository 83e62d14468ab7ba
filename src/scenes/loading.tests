// A producer begins, commits and removes its runs.
import tasks
import server/scenarios { power_loss, set_disk_fault, start }
import /src/main { with_server }
import ./clients { expect_listing, send, send_all, sign_in, token_of }
import ./samples {
  begin_at, begin_fine, fine, last_piece_of_fine, load_fine, load_most_of_fine, load_tiny_m, m,
}

with scenarios

// ## Loading

test "a run can be begun again, even after a power failure, but only as it was declared" {
  with_server(() => {
    sign_in("ann")
    expect send("ann", begin_fine) == "OK 6"
    power_loss()
    start([])
    sign_in("ann again")
    expect send("ann again", begin_fine.replace("0..2", "0..3")) == "ERR conflict"
    expect send("ann again", begin_fine) == "OK 6"
  })
}

test "only the producer who began a run can touch it" {
  with_server(() => {
    sign_in("ann")
    sign_in("bo", "bo")
    expect send("ann", begin_fine) == "OK 6"
    for request in [
      begin_fine,
      "PUT {fine} temp 0 1 2 3 4",
      "MISSING {fine}",
      "COMMIT {fine}",
      "ABORT {fine}",
      "DROP {fine}",
    ] {
      expect send("stranger", request) == "ERR not_signed_in"
      expect send("bo", request) == "ERR not_yours"
    }

    expect send("ann", "LOADS") == "OK 1\n{fine} open"
    expect send("bo", "LOADS") == "OK 0"
  })
}

test "pieces come in any order, and a producer can carry on after a power failure" {
  with_server(() => {
    sign_in("ann")
    expect send("ann", begin_fine) == "OK 6"
    for piece in ["rain 2", "temp 1", "temp 0", "temp 1"] {
      expect send("ann", "PUT {fine} {piece} 1 2 3 4") == "OK"
    }

    power_loss()
    start([])
    sign_in("ann again")
    expect send("ann again", "MISSING {fine}") == "OK 3\ntemp 2\nrain 0\nrain 1"
  })
}

test "a saved write is confirmed without waiting for the requests behind it" {
  with_server(() => {
    sign_in("ann")
    set_disk_fault(:slow(4s))
    pieces = List.filled_by(3, lead => "PUT {fine} temp {lead} 1 2 3 4")
    expect send("ann", "{begin_fine}\n{pieces.join("\n")}") == "OK 6"
    set_disk_fault(:ok)
  })
}

test "a piece has to fit the declaration" {
  with_server(() => {
    sign_in("ann")
    expect send("ann", begin_fine) == "OK 6"
    for (piece, rejection) in [
      ("wind 0 1 2 3 4", "undeclared"),
      ("temp 3 1 2 3 4", "undeclared"),
      ("temp 0 1 2 3", "wrong_size"),
      ("temp 0 1 2 3 4 5", "wrong_size"),
      ("temp 0 1 2 3 nan", "bad_value"),
      ("temp x 1 2 3 4", "bad_hours"),
      ("Temp 0 1 2 3 4", "bad_fields"),
      ("temp 0", "bad_arguments"),
    ] {
      expect send("ann", "PUT {fine} {piece}") == "ERR {rejection}"
    }

    expect send("ann", "MISSING {fine}").starts_with("OK 6\n")
  })
}

// ## Committing

test "a run is invisible until it's complete and committed" {
  with_server(() => {
    load_most_of_fine()
    expect send("ann", "COMMIT {fine}") == "ERR incomplete"
    expect send("reader", "PIN") == "OK 0"
    expect send("ann", last_piece_of_fine) == "OK"
    expect send("reader", "PIN") == "OK 0"
    expect send("ann", "COMMIT {fine}") == "OK"
    expect send("reader", "PIN") == "OK 1\n{fine}"
  })
}

test "a run whose rain falls can be corrected before it commits, and not after" {
  with_server(() => {
    load_most_of_fine()
    expect send("ann", "PUT {fine} rain 2 1 1 3 2.999") == "OK"
    expect send("ann", "COMMIT {fine}") == "ERR rain_falls"
    send_all("ann", [last_piece_of_fine, "COMMIT {fine}", "COMMIT {fine}"])
    expect send("ann", last_piece_of_fine) == "ERR committed"
    expect send("ann", begin_fine) == "ERR committed"
  })
}

test "after a power failure, only the committed runs are visible" {
  with_server(() => {
    load_fine()
    other = "other@2027-01-07T00Z"
    send_all("ann", ["BEGIN {other} lat=0 lon=0 hours=0 fields=temp", "PUT {other} temp 0 1"])
    power_loss()
    start([])
    expect send("reader", "PIN") == "OK 1\n{fine}"
  })
}

// ## Removing

test "an aborted run leaves no pieces for the next one of its name" {
  with_server(() => {
    load_most_of_fine()
    expect send("ann", "ABORT {fine}") == "OK"
    expect send("ann", last_piece_of_fine) == "ERR no_run"
    expect send("ann", begin_fine) == "OK 6"
    expect send("ann", "MISSING {fine}").starts_with("OK 6\n")
  })
}

test "a committed run can be dropped for good, but not aborted" {
  with_server(() => {
    load_fine()
    expect send("ann", "ABORT {fine}") == "ERR committed"
    expect send("ann", "LOADS") == "OK 1\n{fine} committed"
    expect send("ann", "DROP {fine}") == "OK"
    expect send("reader", "PIN") == "OK 0"
    power_loss()
    start([])
    expect send("next reader", "PIN") == "OK 0"
  })
}

// ## Models' names

test "a model's name is its producer's from its first run's BEGIN until its last run is gone" {
  with_server(() => {
    for name in ["ann", "bo"] { sign_in(name, name) }

    expect send("ann", begin_at("ukv", 0)) == "OK 2"
    expect send("bo", begin_at("ukv", 1)) == "ERR not_yours"
    expect send("bo", "LOADS") == "OK 0"
    expect send("bo", "DROP ukv@2027-01-07T01Z") == "ERR no_run"
    expect send("bo", begin_at("ukv2", 1)) == "OK 2"

    first = "ukv@2027-01-07T00Z"
    send_all("ann", ["PUT {first} temp 0 5 5 5 5", "PUT {first} temp 1 6 6 6 6", "COMMIT {first}"])
    start([])
    for name in ["ann", "bo"] { sign_in("{name} again", name) }

    expect send("bo again", begin_at("ukv", 1)) == "ERR not_yours"
    expect send("ann again", begin_at("ukv", 1)) == "OK 2"

    expect send("ann again", "DROP {first}") == "OK"
    expect send("bo again", begin_at("ukv", 2)) == "ERR not_yours"
    expect send("ann again", "DROP ukv@2027-01-07T01Z") == "OK"
    expect send("bo again", begin_at("ukv", 2)) == "OK 2"
    expect send("ann again", begin_at("ukv", 3)) == "ERR not_yours"
  })
}

test "a producer who is renamed loses its runs and their model's name until its old name is back" {
  with_server(() => {
    load_tiny_m()
    start(["TOKENS=anna:{token_of("ann")}"])
    expect send("anna", "AUTH {token_of("ann")}") == "OK anna"
    expect send("anna", "LOADS") == "OK 0"
    for request in ["DROP {m}", begin_at("m", 6)] {
      expect send("anna", request) == "ERR not_yours"
    }

    expect_listing("PIN", [m])

    start(["TOKENS=ann:{token_of("ann")}"])
    sign_in("ann again")
    expect send("ann again", "DROP {m}") == "OK"
  })
}

test "when two producers begin runs of the same model at once, one gets its name" {
  with_server(() => {
    for name in ["ann", "bo"] { sign_in(name, name) }

    (ann, bo) = simulate(
      only: [],
      () => tasks.all(
        () => send("ann", begin_at("icon", 0)),
        () => send("bo", begin_at("icon", 6)),
      ),
    )

    expect [ann, bo].sorted() == ["ERR not_yours", "OK 2"]
  })
}
