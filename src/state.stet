// The stored runs, and the changes that producers make to them.
part state_rules

import server/saved_state
import server/store
import ./declaration { Declaration, Name, RunId }
import ./hours { Lead }
import ./rejection { Rejection }
import ./runs { Run }
import ./values { Piece }

const max_runs = 500

// A producer's transaction, which is kept after it commits.
data Load { producer: Text, declaration: Declaration, is_committed: Bool = false }

// A run can be far larger than one change may be, so each piece is a row of its own.
pub type State {
  loads: store.Table<RunId, Load> = store.Table(),
  pieces: store.Table<(RunId, Name, Lead), Piece> = store.Table(),

  // The committed runs, ready for readers. They share their values with `pieces`.
  visible: store.Table<RunId, Frozen<Run>, store.Unsaved> = store.Table(),

  // When each open run was begun, and the dates of its pieces. They aren't saved, since no request
  // outlasts a restart.
  begun: store.Table<RunId, MonotonicTime, store.Unsaved> = store.Table(),
  piece_dates: store.Table<(RunId, Name), Map<Lead, MonotonicTime>, store.Unsaved> = store.Table(),
}

pub State is store.Tables

pub const database = saved_state.Database<State>.new()

fn State.is_committed(self, id: RunId) -> Bool {
  // The rules and the claims rely on this, so only its own claim would notice a mistake in it.
  claim result == (@loads.row(id) is some(load) and load.is_committed)

  @loads.read(id, load => load.is_committed) else false
}

fn State.own_load(self, producer: Str, id: RunId) -> Load {
  load = @loads.get(id) else fail Rejection.no_run
  if load.producer != producer { fail Rejection.not_yours }
  load
}

fn State.open_declaration(self, producer: Str, id: RunId) -> Declaration {
  load = @own_load(producer, id)
  if load.is_committed { fail Rejection.committed }
  load.declaration
}

// A piece dates from when the server started to read its line.
pub type Change =
  | begin(Declaration)
  | put(field: Name, Lead, Piece, date: MonotonicTime)
  | commit
  | abort
  | drop

// Every write by a producer goes through here, so these claims also cover one that's added later.
pub fn State.apply(edit self, producer: Str, id: RunId, change: Change, now: MonotonicTime) {
  // A run belongs to whoever began it, and nobody else can change or remove any part of it.
  claim if (old @loads).row(id) is some(load) and load.producer != producer {
    fails :not_yours and @has_same_run(id, old self)
  }

  claim if succeeds and @loads.row(id) is some(load) { load.producer == producer }
  claim every other: RunId { other == id or @has_same_run(other, old self) }

  // While I have a run of a model, no producer who has none can get one.
  claim every name: Text {
    if (old self).has_run_of(name, id.model) and @has_run_of(producer, id.model) {
      (old self).has_run_of(producer, id.model)
    }
  }

  // A new run gets `not_yours` exactly when its model's name is taken, even on a full server.
  claim if change is :begin(_) and (old @loads).row(id) is none {
    (fails :not_yours) == (old self).keeps_name_from(producer, id.model)
  }

  // A piece is the last that was sent for its field and hour, for as long as its run lasts.
  claim if succeeds and @loads.row(id) is not none {
    every field: Name {
      every lead: Lead {
        @pieces.row((id, field, lead)) == match change {
          :put(sent_field, sent_lead, piece, _) if (sent_field, sent_lead) == (field, lead) =>
            some(piece)
          else => (old @pieces).row((id, field, lead))
        }
      }
    }
  }

  // A piece never lands in a run that was begun after its date, or replaces a later piece.
  claim if succeeds and change is :put(field, lead, _, date) {
    not (old self).is_late(id, field, lead, date)
  }

  // That's only the reason given if there's no other.
  claim if fails :stale {
    change is :put(field, lead, piece, date)
      and (old self).is_late(id, field, lead, date)
      and (old self).allows(producer, id, :put(field, lead, piece, MonotonicTime.distant_future()))
  }

  // An open run keeps the date of its first BEGIN, and each piece has the date of its own PUT.
  claim if succeeds and change is :begin(_) | :put(..) {
    @begun.row(id) == if (old @loads).row(id) is none { some(now) } else { (old @begun).row(id) }
      and every field: Name {
        every lead: Lead {
          @date_of(id, field, lead) == match change {
            :put(sent_field, sent_lead, _, date) if (sent_field, sent_lead) == (field, lead) =>
              some(date)
            else => (old self).date_of(id, field, lead)
          }
        }
      }
  }

  // Only a COMMIT commits a run, and only a DROP removes it after that.
  claim if succeeds {
    @is_committed(id) == match change {
      :commit => true
      :drop => false
      else => (old self).is_committed(id)
    }
  }

  // A run is as it was declared, and is gone after an ABORT or a DROP.
  claim if succeeds and change is :begin(declaration) {
    @loads.row(id) == Load { producer, declaration }
  }

  claim if succeeds { (@loads.row(id) is none) == (change is :abort | :drop) }

  // A change is accepted exactly when it's valid. An owner's COMMIT is only refused for a reason
  // that's true.
  claim change is :commit or succeeds == (old self).allows(producer, id, change)
  claim if fails and change is :commit and (old @loads).row(id) is some(load) {
    load.producer != producer
      or (fails :incomplete and @lacks_a_piece(id, load.declaration))
      or (fails :rain_falls and @has_falling_rain(id, load.declaration))
  }

  match change {
    :begin(declaration) => @begin(producer, id, declaration, now)
    :put(field, lead, piece, date) => @put(producer, id, field, lead, piece, date)
    :commit => @commit(producer, id)
    :abort => @abort(producer, id)
    :drop => @drop(producer, id)
  }
}

spec fn State.allows(self, producer: Str, id: RunId, change: Change) -> Bool {
  load = @loads.row(id)
    else return change is :begin(_)
      and not @keeps_name_from(producer, id.model)
      and @loads.size() < max_runs

  load.producer == producer and match change {
    :begin(declaration) => not load.is_committed and load.declaration == declaration
    :put(field, lead, piece, date) => not load.is_committed
      and load.declaration.fields.has(field)
      and load.declaration.leads.has(lead)
      and piece.values.size == load.declaration.grid.point_count()
      and not @is_late(id, field, lead, date)
    :abort => not load.is_committed
    :commit | :drop => true
  }
}

spec fn State.date_of(self, id: RunId, field: Name, lead: Lead) -> MonotonicTime? {
  (try @piece_dates.row((id, field))).get(lead)
}

spec fn State.is_late(self, id: RunId, field: Name, lead: Lead, date: MonotonicTime) -> Bool {
  (@begun.row(id) is some(begun) and begun > date)
    or (@date_of(id, field, lead) is some(saved) and saved > date)
}

spec fn State.has_run_of(self, producer: Str, model: Name) -> Bool {
  any id: RunId {
    id.model == model and @loads.row(id) is some(load) and load.producer == producer
  }
}

spec fn State.keeps_name_from(self, producer: Str, model: Name) -> Bool {
  not @has_run_of(producer, model)
    and any id: RunId { id.model == model and @loads.row(id) is not none }
}

spec fn State.has_same_run(self, id: RunId, was: State) -> Bool {
  @loads.row(id) == was.loads.row(id)
    and @visible.row(id) == was.visible.row(id)
    and @begun.row(id) == was.begun.row(id)
    and every field: Name {
      every lead: Lead {
        @pieces.row((id, field, lead)) == was.pieces.row((id, field, lead))
          and @date_of(id, field, lead) == was.date_of(id, field, lead)
      }
    }
}

// Beginning a run again with the same declaration changes nothing, so a producer can retry.
fn State.begin(edit self, producer: Str, id: RunId, declaration: Declaration, now: MonotonicTime) {
  if @loads.has(id) {
    if @open_declaration(producer, id) != declaration { fail Rejection.conflict }
    return
  }

  if not @may_use_name(producer, id.model) { fail Rejection.not_yours }
  if @loads.size() >= max_runs { fail Rejection.full }
  @loads.insert(id, Load { producer, declaration })
  @begun.put(id, now)
}

// In older data several producers may share a name, and each of them may go on.
fn State.may_use_name(self, producer: Str, model: Name) -> Bool {
  claim result == not @keeps_name_from(producer, model)

  ids = @loads.keys_in(:all).filter(id => id.model == model)
  ids.is_empty() or ids.any(id => @loads.get(id)?.producer == producer)
}

// Replaces the piece if it has been sent before.
fn State.put(
  edit self,
  producer: Str,
  id: RunId,
  field: Name,
  lead: Lead,
  piece: Piece,
  date: MonotonicTime,
) {
  declared = @open_declaration(producer, id)
  if not declared.fields.has(field) or not declared.leads.has(lead) { fail Rejection.undeclared }
  if piece.values.size != declared.grid.point_count() { fail Rejection.wrong_size }

  var dates = @piece_dates.get((id, field)) else Map()
  if @begun.get(id) is some(begun) and date < begun { fail Rejection.stale }
  if dates.get(lead) is some(saved) and date < saved { fail Rejection.stale }
  dates[lead] = date
  @piece_dates.put((id, field), dates)
  @pieces.put((id, field, lead), piece)
}

pub fn State.piece_count(self, id: RunId) -> Size {
  @loads.read(id, load => load.declaration.piece_count()) else 0
}

// Whether the change is a BEGIN or a COMMIT, and isn't just a repeat of one.
pub fn State.would_begin_or_commit(self, id: RunId, change: Change) -> Bool {
  match change {
    :begin(_) => not @loads.has(id)
    :commit => not @is_committed(id)
    :put(..) | :abort | :drop => false
  }
}

pub fn State.missing_pieces(self, producer: Str, id: RunId) -> List<(Name, Lead)> {
  declared = @own_load(producer, id).declaration
  var missing = List<(Name, Lead)>()
  for field in declared.fields {
    for lead in declared.leads {
      if not @pieces.has((id, field, lead)) { missing.push((field, lead)) }
    }
  }

  missing
}

// Committing a run again changes nothing, so a producer can retry.
fn State.commit(edit self, producer: Str, id: RunId) {
  load = @own_load(producer, id)
  if load.is_committed { return }
  @make_visible(id, load.declaration)
  @loads.put(id, Load { ..load, is_committed: true })
  @forget_dates(id)
}

// Unlike `drop`, this can't remove a run whose commit succeeded without the producer hearing of it.
fn State.abort(edit self, producer: Str, id: RunId) {
  if @own_load(producer, id).is_committed { fail Rejection.committed }
  @drop(producer, id)
}

// Readers who have pinned the run keep it until their pins end.
fn State.drop(edit self, producer: Str, id: RunId) {
  _ = @own_load(producer, id)
  @loads.remove(id)
  @visible.remove(id)
  _ = @pieces.remove_range(:under(id))
  @forget_dates(id)
}

fn State.forget_dates(edit self, id: RunId) {
  @begun.remove(id)
  _ = @piece_dates.remove_range(:under(id))
}

// Returns each of the producer's runs, and whether it's committed.
pub fn State.loads_of(self, producer: Str) -> List<(RunId, Bool)> {
  @loads.all().to_list().filter_map(((id, load)) => {
    if load.producer == producer { (id, load.is_committed) } else { none }
  })
}

// `visible` isn't saved, so this has to run at each start, before any client is served.
pub fn State.restore_visible(edit self) {
  claim identical(@loads, old @loads) and identical(@pieces, old @pieces)
  claim if (old self).is_valid() { @is_valid() }
  claim if succeeds { @shows_every_commit() }

  loads = @loads.all().to_list()
  for done, (id, load) in loads {
    invariant every (seen, its_load) in loads[..done] {
      not its_load.is_committed or @visible.row(seen) is not none
    }

    if load.is_committed { @make_visible(id, load.declaration) }
  }
}

fn State.make_visible(edit self, id: RunId, declared: Declaration) {
  claim identical(@loads, old @loads) and identical(@pieces, old @pieces)
  claim if fails { identical(@visible, old @visible) }
  claim if fails {
    (fails :incomplete and @lacks_a_piece(id, declared))
      or (fails :rain_falls and @has_falling_rain(id, declared))
  }

  claim if succeeds {
    (old @visible).row(id) is none
      and @visible.differs_only_at(old @visible, id)
      and @visible.row(id) is some(run)
      and @is_saved_as(run.value, id, declared)
  }

  run = runs.assemble(id, declared, (field, lead) => @pieces.get((id, field, lead)))
  @visible.insert(id, Frozen.of(run))
}

spec fn State.lacks_a_piece(self, id: RunId, declared: Declaration) -> Bool {
  any field in declared.fields {
    any lead in declared.leads { @pieces.row((id, field, lead)) is none }
  }
}

spec fn State.has_falling_rain(self, id: RunId, declared: Declaration) -> Bool {
  declared.fields.has(runs.rain) and any totals: List<Piece> {
    totals.size == declared.leads.size
      and every step, lead in declared.leads { @pieces.row((id, runs.rain, lead)) == totals[step] }
      and not runs.is_running_total(totals, declared.grid.point_count())
  }
}

pub fn State.visible_runs(self) -> List<Frozen<Run>> {
  claim if @is_valid() {
    every run in result { @visible.row(run.id) == run }
  }

  claim every id: RunId {
    if @visible.row(id) is some(run) { result.has(run) }
  }

  @visible.all().values()
}
