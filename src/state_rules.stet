// The rules that every change to the stored runs has to keep.
part of state

pub State is saved_state.Stored {
  // This runs after every change, and nothing is saved if a rule is broken.
  fn rules(before: State, after: State, edit tx: saved_state.Tx) {
    loads_are_fixed = after.loads.all_changes(before.loads, (id, _, _) => {
      not before.is_committed(id) or not after.loads.has(id)
    })

    pieces_are_fixed =
      after.pieces.all_changes(before.pieces, ((id, _, _), _, _) => { not after.is_committed(id) })
    visible_is_fixed = after.visible.all_changes(before.visible, (id, _, _) => {
      not before.visible.has(id) or not after.visible.has(id)
    })

    is_fixed = loads_are_fixed and pieces_are_fixed and visible_is_fixed
    tx.guard_rule("a committed run never changes", is_fixed)

    // Either table can get out of step with the other, so this looks at the changes to both.
    visible_matches = after.loads.all_changes(before.loads, (id, _, _) => after.shows_rightly(id))
      and after.visible.all_changes(before.visible, (id, _, _) => after.shows_rightly(id))
    tx.guard_rule("a run is visible exactly while it's committed", visible_matches)

    // Otherwise a run could be completed with pieces that were sent for another of the same name.
    none_is_stray = after.pieces.all_changes(before.pieces, ((id, _, _), _, piece) => {
      piece is none or after.loads.has(id)
    })

    none_is_left = after.loads.all_changes(before.loads, (id, _, _) => {
      after.loads.has(id) or after.pieces.count_under(id) == 0
    })

    pieces_have_runs = none_is_stray and none_is_left
    tx.guard_rule("a piece lasts no longer than its run", pieces_have_runs)

    is_as_begun = after.loads.all_changes(before.loads, (_, was, now) => match (was, now) {
      (some(first), some(second)) =>
        first.producer == second.producer and first.declaration == second.declaration
      else => true
    })

    tx.guard_rule("a run keeps its producer and its declaration", is_as_begun)

    // No change can break one of those. Only the tests that do so on purpose skip this proof.
    if not tx.skips_proof {
      proved require if before.is_valid() { after.is_valid() }
      proved require if before.shows_every_commit() { after.shows_every_commit() }
      proved require if before.is_valid() { is_fixed }
      proved require if before.is_valid() { visible_matches }
      proved require pieces_have_runs
      proved require is_as_begun
    }
  }
}

fn State.shows_rightly(self, id: RunId) -> Bool { @visible.has(id) == @is_committed(id) }

// Readers are shown nothing but committed runs, as they were saved.
spec fn State.is_valid(self) -> Bool {
  every id: RunId { @visible.row(id) is none or @shows_what_was_saved(id) }
}

// This is false from a start until `restore_visible`.
spec fn State.shows_every_commit(self) -> Bool {
  every id: RunId {
    if @loads.row(id) is some(load) and load.is_committed { @visible.row(id) is not none }
  }
}

spec fn State.shows_what_was_saved(self, id: RunId) -> Bool {
  @loads.row(id) is some(load)
    and load.is_committed
    and @visible.row(id) is some(run)
    and @is_saved_as(run.value, id, load.declaration)
}

spec fn State.is_saved_as(self, run: Run, id: RunId, declared: Declaration) -> Bool {
  run.id == id and run.declared == declared and every field in declared.fields {
    every lead in declared.leads {
      @pieces.row((id, field, lead)) is some(piece) and run.piece(field, lead) == piece
    }
  }
}

// `visible` isn't saved, so this is how every start finds it, whatever is on the disk.
pub proof fn starts_valid(state: State) {
  require state.visible.count_in(:all) == 0
  claim state.is_valid()
}
