// The stored runs, and the changes that producers make to them.
import server/saved_state
import server/store
import ./declaration { Declaration, Name, RunId }
import ./hours { Lead }
import ./rejection { Rejection }
import ./runs { Run }
import ./values { Piece }

const max_runs = 500

// A producer's transaction, which is kept after it commits.
data Load { producer: Text, declaration: Declaration, is_committed: Bool = false }

// A run can be far larger than one change may be, so each piece is a row of its own.
pub type State {
  loads: store.Table<RunId, Load> = store.Table(),
  pieces: store.Table<(RunId, Name, Lead), Piece> = store.Table(),

  // The committed runs, ready for readers. They share their values with `pieces`.
  visible: store.Table<RunId, Frozen<Run>, store.Unsaved> = store.Table(),
}

pub State is store.Tables

pub const database = saved_state.Database<State>.new()

pub State is saved_state.Stored {
  fn rules(_before: State, _after: State, edit _tx: saved_state.Tx) {}
}

fn State.own_load(self, producer: Str, id: RunId) -> Load {
  load = @loads.get(id) else fail Rejection.no_run
  if load.producer != producer { fail Rejection.not_yours }
  load
}

fn State.open_declaration(self, producer: Str, id: RunId) -> Declaration {
  load = @own_load(producer, id)
  if load.is_committed { fail Rejection.committed }
  load.declaration
}

// Beginning a run again with the same declaration changes nothing, so a producer can retry.
pub fn State.begin(edit self, producer: Str, id: RunId, declaration: Declaration) {
  if @loads.has(id) {
    if @open_declaration(producer, id) != declaration { fail Rejection.conflict }
    return
  }

  if @loads.size() >= max_runs { fail Rejection.full }
  @loads.insert(id, Load { producer, declaration })
}

// Replaces the piece if it has been sent before.
pub fn State.put(edit self, producer: Str, id: RunId, field: Name, lead: Lead, piece: Piece) {
  declared = @open_declaration(producer, id)
  if not declared.fields.has(field) or not declared.leads.has(lead) { fail Rejection.undeclared }
  if piece.size != declared.grid.point_count() { fail Rejection.wrong_size }
  @pieces.put((id, field, lead), piece)
}

pub fn State.missing_pieces(self, producer: Str, id: RunId) -> List<(Name, Lead)> {
  declared = @own_load(producer, id).declaration
  var missing = List<(Name, Lead)>()
  for field in declared.fields {
    for lead in declared.leads {
      if not @pieces.has((id, field, lead)) { missing.push((field, lead)) }
    }
  }

  missing
}

// Committing a run again changes nothing, so a producer can retry.
pub fn State.commit(edit self, producer: Str, id: RunId) {
  load = @own_load(producer, id)
  if load.is_committed { return }
  @make_visible(id, load.declaration)
  @loads.put(id, Load { ..load, is_committed: true })
}

// `visible` isn't saved, so this has to run at each start, before any client is served.
pub fn State.restore_visible(edit self) {
  for (id, load) in @loads.all().to_list() {
    if load.is_committed { @make_visible(id, load.declaration) }
  }
}

fn State.make_visible(edit self, id: RunId, declared: Declaration) {
  run = runs.assemble(id, declared, (field, lead) => @pieces.get((id, field, lead)))
  @visible.insert(id, Frozen.of(run))
}

pub fn State.visible_runs(self) -> List<Frozen<Run>> { @visible.all().values() }
