// The stored runs, and the changes that producers make to them.
import server/saved_state
import server/store
import ./declaration { Declaration, Name, RunId }
import ./hours { Lead }
import ./rejection { Rejection }
import ./runs { Run }
import ./values { Piece }

const max_runs = 500

// A producer's transaction, which is kept after it commits.
data Load { producer: Text, declaration: Declaration, is_committed: Bool = false }

// A run can be far larger than one change may be, so each piece is a row of its own.
pub type State {
  loads: store.Table<RunId, Load> = store.Table(),
  pieces: store.Table<(RunId, Name, Lead), Piece> = store.Table(),

  // The committed runs, ready for readers. They share their values with `pieces`.
  visible: store.Table<RunId, Frozen<Run>, store.Unsaved> = store.Table(),
}

pub State is store.Tables

pub const database = saved_state.Database<State>.new()

pub State is saved_state.Stored {
  // This runs after every change, and nothing is saved if a rule is broken.
  fn rules(before: State, after: State, edit tx: saved_state.Tx) {
    loads_are_fixed = after.loads.all_changes(before.loads, (id, _, _) => {
      not before.is_committed(id) or not after.loads.has(id)
    })

    pieces_are_fixed =
      after.pieces.all_changes(before.pieces, ((id, _, _), _, _) => { not after.is_committed(id) })
    visible_is_fixed = after.visible.all_changes(before.visible, (id, _, _) => {
      not before.visible.has(id) or not after.visible.has(id)
    })

    is_fixed = loads_are_fixed and pieces_are_fixed and visible_is_fixed
    tx.guard_rule("a committed run never changes", is_fixed)

    // Either table can get out of step with the other, so this looks at the changes to both.
    visible_matches = after.loads.all_changes(before.loads, (id, _, _) => after.shows_rightly(id))
      and after.visible.all_changes(before.visible, (id, _, _) => after.shows_rightly(id))
    tx.guard_rule("a run is visible exactly while it's committed", visible_matches)

    // Otherwise a run could be completed with pieces that were sent for another of the same name.
    none_is_stray = after.pieces.all_changes(before.pieces, ((id, _, _), _, piece) => {
      piece is none or after.loads.has(id)
    })

    none_is_left = after.loads.all_changes(before.loads, (id, _, _) => {
      after.loads.has(id) or after.pieces.count_under(id) == 0
    })

    tx.guard_rule("a piece lasts no longer than its run", none_is_stray and none_is_left)

    is_as_begun = after.loads.all_changes(before.loads, (_, was, now) => match (was, now) {
      (some(first), some(second)) =>
        first.producer == second.producer and first.declaration == second.declaration
      else => true
    })

    tx.guard_rule("a run keeps its producer and its declaration", is_as_begun)
  }
}

fn State.shows_rightly(self, id: RunId) -> Bool { @visible.has(id) == @is_committed(id) }

fn State.is_committed(self, id: RunId) -> Bool {
  @loads.read(id, load => load.is_committed) else false
}

fn State.own_load(self, producer: Str, id: RunId) -> Load {
  load = @loads.get(id) else fail Rejection.no_run
  if load.producer != producer { fail Rejection.not_yours }
  load
}

fn State.open_declaration(self, producer: Str, id: RunId) -> Declaration {
  load = @own_load(producer, id)
  if load.is_committed { fail Rejection.committed }
  load.declaration
}

pub type Change = begin(Declaration) | put(field: Name, Lead, Piece) | commit | abort | drop

// Every write by a producer goes through here, so these claims also cover one that's added later.
pub fn State.apply(edit self, producer: Str, id: RunId, change: Change) {
  // A run belongs to whoever began it, and nobody else can change or remove any part of it.
  claim if (old @loads).row(id) is some(load) and load.producer != producer {
    fails :not_yours and @has_same_run(id, old self)
  }

  claim if succeeds and @loads.row(id) is some(load) { load.producer == producer }
  claim every other: RunId { other == id or @has_same_run(other, old self) }

  match change {
    :begin(declaration) => @begin(producer, id, declaration)
    :put(field, lead, piece) => @put(producer, id, field, lead, piece)
    :commit => @commit(producer, id)
    :abort => @abort(producer, id)
    :drop => @drop(producer, id)
  }
}

spec fn State.has_same_run(self, id: RunId, was: State) -> Bool {
  @loads.row(id) == was.loads.row(id)
    and @visible.row(id) == was.visible.row(id)
    and every field: Name {
      every lead: Lead {
        @pieces.row((id, field, lead)) == was.pieces.row((id, field, lead))
      }
    }
}

// Beginning a run again with the same declaration changes nothing, so a producer can retry.
fn State.begin(edit self, producer: Str, id: RunId, declaration: Declaration) {
  if @loads.has(id) {
    if @open_declaration(producer, id) != declaration { fail Rejection.conflict }
    return
  }

  if @loads.size() >= max_runs { fail Rejection.full }
  @loads.insert(id, Load { producer, declaration })
}

// Replaces the piece if it has been sent before.
fn State.put(edit self, producer: Str, id: RunId, field: Name, lead: Lead, piece: Piece) {
  declared = @open_declaration(producer, id)
  if not declared.fields.has(field) or not declared.leads.has(lead) { fail Rejection.undeclared }
  if piece.size != declared.grid.point_count() { fail Rejection.wrong_size }
  @pieces.put((id, field, lead), piece)
}

pub fn State.missing_pieces(self, producer: Str, id: RunId) -> List<(Name, Lead)> {
  declared = @own_load(producer, id).declaration
  var missing = List<(Name, Lead)>()
  for field in declared.fields {
    for lead in declared.leads {
      if not @pieces.has((id, field, lead)) { missing.push((field, lead)) }
    }
  }

  missing
}

// Committing a run again changes nothing, so a producer can retry.
fn State.commit(edit self, producer: Str, id: RunId) {
  load = @own_load(producer, id)
  if load.is_committed { return }
  @make_visible(id, load.declaration)
  @loads.put(id, Load { ..load, is_committed: true })
}

// Unlike `drop`, this can't remove a run whose commit succeeded without the producer hearing of it.
fn State.abort(edit self, producer: Str, id: RunId) {
  if @own_load(producer, id).is_committed { fail Rejection.committed }
  @drop(producer, id)
}

// Readers who have pinned the run keep it until their pins end.
fn State.drop(edit self, producer: Str, id: RunId) {
  _ = @own_load(producer, id)
  @loads.remove(id)
  @visible.remove(id)
  _ = @pieces.remove_range(:under(id))
}

// Returns each of the producer's runs, and whether it's committed.
pub fn State.loads_of(self, producer: Str) -> List<(RunId, Bool)> {
  @loads.all().to_list().filter_map(((id, load)) => {
    if load.producer == producer { (id, load.is_committed) } else { none }
  })
}

// `visible` isn't saved, so this has to run at each start, before any client is served.
pub fn State.restore_visible(edit self) {
  for (id, load) in @loads.all().to_list() {
    if load.is_committed { @make_visible(id, load.declaration) }
  }
}

fn State.make_visible(edit self, id: RunId, declared: Declaration) {
  run = runs.assemble(id, declared, (field, lead) => @pieces.get((id, field, lead)))
  @visible.insert(id, Frozen.of(run))
}

pub fn State.visible_runs(self) -> List<Frozen<Run>> { @visible.all().values() }
