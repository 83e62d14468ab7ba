// Pieces that are still arriving while their run changes.
import server/scenarios { set_disk_fault, start }
import /src/main { with_server }
import ./clients { send, send_all, sign_in, start_line, token_of }
import ./samples { begin_m, m, read_m }

with scenarios

// Ann has two connections. On "a" she has begun a run, and a piece for it lacks its last value.
fn with_unfinished_piece(scenario: fn()) {
  with_server(() => {
    for connection in ["a", "b"] { sign_in(connection) }

    send_all("a", [begin_m])
    start_line("a", "PUT {m} t 0 1")
    scenario()
  })
}

test "a piece doesn't land in a run that was begun after it, and can be sent again" {
  with_unfinished_piece(() => {
    send_all("b", ["ABORT {m}", begin_m])
    expect send("a", " 1") == "ERR stale"
    expect send("a", "MISSING {m}") == "OK 2\nt 0\nt 1"
    expect send("a", "PUT {m} t 0 4 4") == "OK"
  })
}

test "a late piece that's refused for another reason keeps that word" {
  (requests, ending, word) = each(
    ("ABORT {m}", " 1", "no_run"),
    ("ABORT {m}\n{begin_m}", " 1 1", "wrong_size"),
    ("ABORT {m}\n{begin_m}", " x", "bad_value"),
    ("ABORT {m}\n{begin_m.replace("=t", "=u")}", " 1", "undeclared"),
    ("ABORT {m}\nAUTH {token_of("bo")}\n{begin_m}", " 1", "not_yours"),
    ("PUT {m} t 0 2 2\nPUT {m} t 1 3 3\nCOMMIT {m}", " 1", "committed"),
  )
  with_unfinished_piece(() => {
    send_all("b", requests.lines())
    expect send("a", ending) == "ERR {word}"
  })
}

test "a piece doesn't undo a correction that was sent after it" {
  with_unfinished_piece(() => {
    send_all("b", ["PUT {m} t 0 2 2"])
    expect send("a", " 1") == "ERR stale"
    send_all("a", ["PUT {m} t 1 3 3", "COMMIT {m}"])
    start([])
    expect read_m(0) == "t=2:{m}+0"
  })
}

test "another piece, a repeated BEGIN and another run don't make a piece stale" {
  with_unfinished_piece(() => {
    other = "n@2027-01-07T00Z"
    send_all("b", ["PUT {m} t 1 3 3", begin_m, begin_m.replace(m, other), "ABORT {other}"])
    expect send("a", " 1") == "OK"
    send_all("a", ["COMMIT {m}"])
    expect read_m(0) == "t=1:{m}+0"
  })
}

test "a correction that couldn't be saved doesn't make a piece stale" {
  with_unfinished_piece(() => {
    set_disk_fault(:full)
    expect send("b", "PUT {m} t 0 2 2") == "ERR not_saved"
    set_disk_fault(:ok)
    expect send("a", " 1") == "OK"
  })
}

test "requests that are sent together on one connection don't make each other stale" {
  with_server(() => {
    sign_in("a")
    send_all("a", [
      begin_m,
      "ABORT {m}",
      begin_m,
      "PUT {m} t 0 1 1",
      "PUT {m} t 1 3 3",
      "PUT {m} t 0 2 2",
      "COMMIT {m}",
    ])
    expect read_m(0) == "t=2:{m}+0"
  })
}

test "a piece is stale if it was started while its run's BEGIN was still arriving" {
  with_server(() => {
    for connection in ["a", "b"] { sign_in(connection) }

    start_line("b", begin_m)
    start_line("a", "PUT {m} t 0 1")
    expect send("b", "") == "OK 2"
    expect send("a", " 1") == "ERR stale"
  })
}

// ## Against a model

type Link = Int where 0 <= it <= 2
type LeadOfM = Int where 0 <= it <= 1

// If the link has a piece under way, any step there finishes it instead.
type Step = start_piece(lead: LeadOfM) | whole_piece(lead: LeadOfM) | begin | abort | begin_anew
type Steps = List<(Link, Step)> where it.size <= 24

// A piece's value is the number of the step that started it, so a reader can tell when that was.
data Sent { lead: Int, started: Int }

// `begun` is the step that began the run, if there's one, and `saved` is all that it has accepted.
data Loader { begun: Int? = none, saved: List<Sent> = [], under_way: Map<Int, Sent> = Map() }

fn Loader.finish(edit self, link: Link, piece: Sent) {
  reply = send("link {link}", " 0")
  begun = @begun else {
    expect reply == "ERR no_run"
    return
  }

  is_late = begun > piece.started
    or @saved.any(other => other.lead == piece.lead and other.started > piece.started)
  expect reply == if is_late { "ERR stale" } else { "OK" }
  if reply == "OK" { @saved.push(piece) }
}

fn Loader.act(edit self, now: Int, link: Link, step: Step) {
  if @under_way.swap_remove(link) is some(piece) { return @finish(link, piece) }
  match step {
    :start_piece(lead) | :whole_piece(lead) => {
      start_line("link {link}", "PUT {m} t {lead} {now}")
      piece = Sent { lead, started: now }
      if step is :start_piece(_) { @under_way[link] = piece } else { @finish(link, piece) }
    }
    :begin => {
      send_all("link {link}", [begin_m])
      @begun = @begun else now
    }
    :abort => {
      expect send("link {link}", "ABORT {m}") == if @begun is none { "ERR no_run" } else { "OK" }
      @begun = none
      @saved.clear()
    }
    :begin_anew => for part in [Step.abort, :begin] { @act(now, link, part) }
  }
}

test "however pieces overlap, a run holds the latest that were started since it was begun" (
  steps: Steps,
) {
  with_server(() => {
    for link in 0..3 { sign_in("link {link}") }

    var loader = Loader {}
    loader.act(0, 0, :begin)
    for i, (link, step) in steps { loader.act(i + 1, link, step) }

    for link in 0..3 { loader.act(steps.size + 1, link, :begin) }

    loader.act(steps.size + 1, 0, :begin)
    latest = [0, 1].map(lead => {
      loader.saved.filter(piece => piece.lead == lead).map(piece => piece.started).max()
    })

    for lead, started in latest {
      if started is none { send_all("link 0", ["PUT {m} t {lead} -1 0"]) }
    }

    send_all("link 0", ["COMMIT {m}"])
    for lead, started in latest { expect read_m(lead) == "t={started else -1}:{m}+{lead}" }
  })
}
