import ./arguments
import ./fixtures { run_of }

const now = MonotonicTime.distant_past()

fn id_of(model: Str) -> RunId {
  arguments.run_id("{model}@2027-01-07T06Z") else panic("a bad model")
}

fn one_point() -> Declaration {
  Declaration {
    grid: arguments.grid_of("50", "0") else panic("a bad grid"),
    leads: [0],
    fields: ["temp"],
  }
}

// Ann has committed the run "done", and has sent all of "done_not" without committing it.
fn two_runs() -> State {
  var state = State {}
  for model in ["done", "done_not"] {
    state.begin("ann", id_of(model), one_point(), now)
    state.put("ann", id_of(model), "temp", 0, Piece([1]), now)
  }

  state.commit("ann", id_of("done"))
  state
}

// It has the name and the declaration of "done", but another value.
fn other_run() -> Frozen<Run> {
  run_of("done@2027-01-07T06Z lat=50 lon=0 hours=0 fields=temp", (_, _, _) => 2)
}

fn is_allowed(make_edit: fn(edit State) fails Rejection) -> Bool {
  before = two_runs()
  var after = copy before, tx = saved_state.fake_tx("", Moment.epoch())
  make_edit(edit after)
  saved_state.run_rules(before, after, edit tx)
  tx.broken_rule is none
}

test "the rules refuse any change to a committed run, other than dropping it" {
  done = id_of("done")
  expect is_allowed(state => state.drop("ann", done))
  expect is_allowed(state => state.pieces.put((id_of("done_not"), "temp", 0), Piece([2])))
  expect not is_allowed(state => state.pieces.put((done, "temp", 0), Piece([2])))
  expect not is_allowed(state => state.pieces.remove((done, "temp", 0)))
  expect not is_allowed(state => {
    _ = state.loads.update(done, load => { load.producer = "bo" })
  })
}

test "the rules keep the visible runs the same as the committed ones" {
  open = id_of("done_not")
  expect is_allowed(state => state.commit("ann", open))
  expect not is_allowed(state => {
    _ = state.loads.update(open, load => { load.is_committed = true })
  })

  expect not is_allowed(state => state.loads.remove(id_of("done")))
}

test "the rules refuse to show or hide a run whose load hasn't changed" {
  expect not is_allowed(state => state.make_visible(id_of("done_not"), one_point()))
  expect not is_allowed(state => state.visible.remove(id_of("done")))
  expect not is_allowed(state => state.visible.put(id_of("never_begun"), other_run()))
}

test "the rules refuse to swap the run that readers see for another" {
  expect not is_allowed(state => state.visible.put(id_of("done"), other_run()))
}

test "the rules refuse to leave a piece that a later run could inherit" {
  open = id_of("done_not")
  expect is_allowed(state => state.abort("ann", open))
  expect not is_allowed(state => state.loads.remove(open))
  expect not is_allowed(state => state.pieces.put((id_of("later"), "temp", 0), Piece([2])))
}

test "the rules refuse to give an open run another producer or declaration" {
  open = id_of("done_not")
  expect not is_allowed(state => {
    _ = state.loads.update(open, load => { load.producer = "bo" })
  })

  expect not is_allowed(state => {
    _ = state.loads.update(open, load => { load.declaration.leads = [6] })
  })
}

test "dropping a run removes its pieces, and no others" {
  var state = two_runs()
  state.drop("ann", id_of("done"))
  expect state.pieces.all().keys() == [(id_of("done_not"), "temp", 0)]
}

test "a run's dates take no room once it's committed or gone" {
  var state = two_runs()
  state.abort("ann", id_of("done_not"))
  expect state.begun.size() == 0 and state.piece_dates.size() == 0
}

test "a full server takes a new run once an old one is gone" {
  var state = State {}
  for i in 0..max_runs { state.begin("ann", id_of("m{i}"), one_point(), now) }

  expect state.begin("ann", id_of("new"), one_point(), now) fails :full
  state.begin("ann", id_of("m0"), one_point(), now)
  state.abort("ann", id_of("m0"))
  state.begin("ann", id_of("new"), one_point(), now)
}

test "a name that's taken gets not_yours even on a full server" {
  var state = State {}
  for i in 0..max_runs { state.begin("ann", id_of("m{i}"), one_point(), now) }

  expect state.begin("bo", RunId { ..id_of("m0"), issued: 0 }, one_point(), now) fails :not_yours
  expect state.begin("bo", id_of("m"), one_point(), now) fails :full
}

test "producers who already share a name may both go on, until one has no run of it left" {
  var state = State {}
  for issued, producer in ["ann", "bo"] {
    state.loads.insert(RunId { model: "ukv", issued }, Load { producer, declaration: one_point() })
  }

  state.begin("ann", RunId { model: "ukv", issued: 2 }, one_point(), now)
  state.begin("bo", RunId { model: "ukv", issued: 3 }, one_point(), now)
  expect state.begin("cy", id_of("ukv"), one_point(), now) fails :not_yours

  for issued in [1, 3] { state.abort("bo", RunId { model: "ukv", issued }) }

  expect state.begin("bo", id_of("ukv"), one_point(), now) fails :not_yours
}
