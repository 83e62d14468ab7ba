// The stored runs, and the changes that producers make to them.
import server/saved_state
import server/store
import ./declaration { Declaration, RunId }
import ./rejection { Rejection }

const max_runs = 500

// A producer's transaction.
data Load { producer: Text, declaration: Declaration }

pub type State { loads: store.Table<RunId, Load> = store.Table() }

pub State is store.Tables

pub const database = saved_state.Database<State>.new()

pub State is saved_state.Stored {
  fn rules(_before: State, _after: State, edit _tx: saved_state.Tx) {}
}

fn State.own_load(self, producer: Str, id: RunId) -> Load? {
  load = try @loads.get(id)
  if load.producer != producer { fail Rejection.not_yours }
  load
}

// Beginning a run again with the same declaration changes nothing, so a producer can retry.
pub fn State.begin(edit self, producer: Str, id: RunId, declaration: Declaration) {
  if @own_load(producer, id) is some(load) {
    if load.declaration != declaration { fail Rejection.conflict }
    return
  }

  if @loads.size() >= max_runs { fail Rejection.full }
  @loads.insert(id, Load { producer, declaration })
}
