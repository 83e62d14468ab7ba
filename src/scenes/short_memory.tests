// What a producer is told when the server's memory is short.
import runtime
import server/scenarios
import /src/main { with_server }
import ./clients { send, send_all, sign_in, start_line }
import ./samples { begin_at, begin_fine, begin_m, fine, load_fine, m }

with scenarios

test "when memory is full, nothing is added, but a request can be repeated and a run removed" {
  with_server(() => {
    load_fine()
    send_all("ann", [begin_m, "PUT {m} t 0 1 1", "PUT {m} t 1 2 2"])
    runtime.simulate_memory_shortage(true)
    for (request, reply) in [
      ("PUT {m} t 0 3 3", "ERR full"),
      ("PUT {m} t 0{" 3".repeat(100_000)}", "ERR full"),
      ("PUT {m} t x{" 3".repeat(100_000)}", "ERR bad_hours"),
      ("PUT {m} t 0", "ERR bad_arguments"),
      (begin_at("new", 0), "ERR not_saved"),
      ("COMMIT {m}", "ERR not_saved"),
      (begin_fine, "ERR committed"),
      (begin_m, "OK 2"),
      ("COMMIT {fine}", "OK"),
      ("ABORT {m}", "OK"),
      ("DROP {fine}", "OK"),
    ] {
      expect send("ann", request) == reply
    }
  })
}

test "a lone piece that was skipped for lack of room gets full, even if there's room by its end" {
  with_server(() => {
    sign_in("ann")
    runtime.simulate_memory_shortage(true)
    start_line("ann", "PUT {m} t 0{" 3".repeat(40_000)}")
    runtime.simulate_memory_shortage(false)
    expect send("ann", " 3") == "ERR full"
  })
}

test "however memory comes and goes during a lone line, it gets full or is carried out" (
  shortages: [Bool; 3],
) {
  with_server(() => {
    sign_in("ann")
    start_line("ann", "PUT {m} t 0")
    for is_short in shortages {
      runtime.simulate_memory_shortage(is_short)
      start_line("ann", " 3".repeat(33_000))
    }

    expect send("ann", " 3") == if shortages.has(true) { "ERR full" } else { "ERR no_run" }
  })
}
