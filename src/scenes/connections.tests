// What a connection may send, and what ends it.
import server/scenarios { checkpoint, send_sigterm, write_bytes }
import /src/main { with_server }
import ./clients { cells_at, expect_listing, send, send_all, sign_in, start_line, token_of }
import ./samples { begin_fine, begin_m, fine, load_tiny_m, m }

with scenarios

test "a line that isn't a command closes the connection, and the lines after it aren't run" {
  with_server(() => {
    reply = write_bytes("stranger", "HELLO\n{begin_fine}\n", 1s)
    expect reply.bytes() == "ERR unknown_command\n"
    expect reply.is_closed()
  })
}

test "a wrong token closes the connection" {
  with_server(() => {
    reply = write_bytes("stranger", "AUTH guess\nAUTH {token_of("ann")}\n", 1s)
    expect reply.bytes() == "ERR bad_token\n"
    expect reply.is_closed()
  })
}

test "signing in as another producer replaces the first, and keeps the connection's cursors" {
  with_server(() => {
    load_tiny_m()
    for request in ["PIN", "POINT t 0,0 2027-01-07T00Z..2027-01-07T01Z", "FETCH 1 1"] {
      expect send("ann", request).starts_with("OK 1")
    }

    sign_in("ann", "bo")
    expect send("ann", "LOADS") == "OK 0"
    expect send("ann", "DROP {m}") == "ERR not_yours"
    expect send("ann", "FETCH 1 1") == "OK 1 done\n2027-01-07T01Z 0,0 t=2:{m}+1"
  })
}

test "only a producer may send a long line" {
  with_server(() => {
    request = "PUT {fine} temp 0{" 1".repeat(40_000)}"
    expect send("stranger", request) == "ERR too_long"
    sign_in("ann")
    expect send("ann", request) == "ERR no_run"
  })
}

test "a producer's line reads the same wherever its end falls, and with either ending" {
  (size, ending) = (each(65_534..=65_538) + each(0, 65_536), each("", "\r"))
  with_server(() => {
    sign_in("ann")
    put = "PUT {m} t 0 1".pad_end(size - 3) + " 22{ending}"
    send_all("ann", [begin_m, put, "PUT {m} t 1 0 0", "COMMIT {m}"])
    expect_listing("PIN", [m])
    expect cells_at(0, "t", "0,1") == "t=22:{m}+0"
  })
}

test "a long line has two minutes to arrive, however steadily it comes" {
  with_server(() => {
    sign_in("ann")
    start_line("ann", "PUT {m} t 0")
    is_closed = List.filled_by(3, _ => write_bytes("ann", " 1".repeat(40_000), 50s).is_closed())
    expect is_closed == [false, false, true]
  })
}

test "a shutdown doesn't wait for an idle client" {
  with_server(() => {
    expect send("a", "BEGIN") == "ERR bad_arguments"
    since = checkpoint()
    send_sigterm()
    expect since.exit_codes() == [0]
    expect checkpoint().at - since.at < 1000
  })
}
